import ../notebook
import ../rules/nesting { Id }
import ./words

// What lies behind a row: a rail down from each ancestor's bullet, and a band of color for each
// mirrored branch that it's in. `lineage` has the items from the top of the screen down to the row.
pub view Rails(lineage: [Id]) {
  for depth, item in lineage key depth {
    (is_mirror, is_own) = (notebook.atlas.is_mirrored(item), depth == lineage.size - 1)
    if is_mirror {
      <span class="band {words.tint(item)}" class.head={is_own} style.--depth={depth}></span>
    }
    if not is_own {
      <span class="rail {words.tint(item)}" class.tinted={is_mirror} style.--depth={depth}></span>
    }
  }
}

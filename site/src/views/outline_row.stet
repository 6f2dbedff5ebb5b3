import ../notebook
import ../rules/places { Place }
import ../rules/rows { Row }
import ../rules/tally
import ./item_field { ItemField }
import ./tally_badge { TallyBadge }
import ./words

pub view OutlineRow(row: Row) {
  live item = row.place.item()
  live content = notebook.outline.contents[@item]
  live is_mirror = notebook.map.is_mirrored(@item)

  // The items from the top of the screen down to this one.
  live lineage = row.place.steps[notebook.zoom.depth()..].map(step => step.item)

  <li
    class="line {words.tint(@item)}"
    class.mirror={@is_mirror}
    class.done={@content.mark == :done}
    aria-level={@lineage.size}
    data-fold={row.fold.name}
    style.--depth={@lineage.size - 1}
  >
    for depth, above in @lineage key depth {
      is_band = notebook.map.is_mirrored(above)
      if is_band {
        <span
          class="band {words.tint(above)}"
          class.head={above == @item}
          style.--depth={depth}
        ></span>
      }
      if above != @item {
        <span class="rail {words.tint(above)}" class.tinted={is_band} style.--depth={depth}></span>
      }
    }
    <span class="bullet"></span>
    <div class="words"><ItemField place={row.place} aria-label="Bullet"/></div>
    if @is_mirror {
      <span class="places">{words.place_count(notebook.map.place_count(@item))}</span>
    }
    <TallyBadge count={tally.beneath(notebook.outline, @item)}/>
  </li>
}

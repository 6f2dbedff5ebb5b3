import icons { Icon }
import ../commands
import ../editing
import ../notebook
import ../overlay
import ../rules/outline { Content }
import ../rules/nesting { Id }
import ../rules/parents
import ../rules/rows { Row }
import ../rules/tally
import ./item_field { ItemField }
import ./rails { Rails }
import ./row_drag
import ./row_menu
import ./tally_badge { TallyBadge }
import ./words

// A row's buttons all have keys, so they stay out of the tab order and leave the focus alone.
pub view OutlineRow(row: Row) {
  live item = row.place.item()
  live name = words.title(notebook.outline, @item)
  live mark = notebook.outline.mark(@item)
  live is_mirror = notebook.atlas.is_mirrored(@item)
  live lineage = row.place.steps[notebook.zoom.depth()..].map(step => step.item)
  live other_parent = if @is_mirror {
    parents.other_than(row.place.parent().item(), notebook.first_parents[@item])
  } else {
    none
  }

  // Whether the cursor is on this item in some other place.
  live is_echo =
    notebook.cursor.place() is some(place) and place.item() == @item and place != row.place
  live is_selected = (notebook.cursor is :selecting(_, _, _) or overlay.has_row_menu)
    and commands.rows is some(run)
    and run.covers(notebook.outline, row.place)

  <li
    class="line {words.tint(@item)}"
    class.mirror={@is_mirror}
    class.done={@mark == :done}
    class.echo={@is_echo}
    class.selected={@is_selected}
    aria-level={@lineage.size}
    class.refused={row_drag.would_loop}
    data-drop={if row_drag.target is some(target) and target.row == row.place { target.side.name }}
    data-place={row.id}
    data-fold={row.fold.name}
    style.--depth={@lineage.size - 1}
    on.mousedown={
      if event.shift and notebook.cursor.place() != row.place {
        event.prevent_default()
        editing.look(it => it.select_to(row.place))
      }
    }
  >
    <Rails lineage={@lineage}/>
    if row.fold != :leaf { <FoldButton row={row} name={@name}/> }
    <Bullet row={row} name={@name}/>
    if @mark != :note {
      <input
        type="checkbox"
        tabindex="-1"
        aria-label="Done: {@name}"
        checked={@mark == :done}
        on.mousedown.prevent={}
        on.change={editing.change(
          it => it.tick(it.run_between(row.place, row.place)),
          moves_focus: false,
        )}
      />
    }
    <div class="words"><ItemField place={row.place} aria-label="Bullet" tabindex="-1"/></div>
    if @other_parent is not none or row.hidden > 0 {
      <div class="remarks">
        if @other_parent is some(parent) {
          <span class="also">{words.also_in(notebook.outline, parent)}</span>
        }
        if row.hidden > 0 {
          <span class="hidden-count">{words.hidden_count(row.hidden)}</span>
        }
      </div>
    }
    if @is_mirror {
      <PlacesButton item={@item}/>
    }
    <TallyBadge count={tally.beneath(notebook.outline, @item)}/>
    <button
      class="plain more"
      tabindex="-1"
      aria-label="More for {@name}"
      on.click={row_menu.open(row.place, event)}
    >
      <Icon name={icons.ellipsis}/>
    </button>
  </li>
}

// A finger that rests on a bullet is lifting it, so that doesn't open the menu.
view Bullet(row: Row, name: Str) {
  <button
    class="plain bullet"
    tabindex="-1"
    aria-label="Zoom into {name}"
    on.click={editing.look(it => it.zoom_in(row.place))}
    on.pointerdown={row_drag.drag.begin(row.place, event.handle)}
    on.touchmove={if row_drag.drag.is_lifted { event.prevent_default() }}
    on.contextmenu.prevent={if not row_drag.drag.is_pressed { row_menu.open(row.place, event) }}
  ></button>
}

view FoldButton(row: Row, name: Str) {
  live is_open = row.fold == :unfolded

  <button
    class="plain fold"
    tabindex="-1"
    aria-label={if @is_open { "Fold {name}" } else { "Unfold {name}" }}
    on.mousedown.prevent={}
    on.click={editing.look(it => it.set_folded(row.place, @is_open), moves_focus: false)}
  >
    <Icon name={icons.chevron_right}/>
  </button>
}

view PlacesButton(item: Id) {
  <button class="plain places" tabindex="-1" on.click={overlay.open(:whereabouts(item))}>
    {words.place_count(notebook.atlas.place_count(item))}
  </button>
}

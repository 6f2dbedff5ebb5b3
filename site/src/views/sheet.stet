// The branch that's zoomed into: the way to it, its title, and then its rows.
import icons { Icon }
import ../commands { Command }
import ../editing
import ../layout
import ../notebook
import ../rules/rows { most_rows }
import ../rules/tally
import ../saving
import ./item_field { ItemField }
import ./outline_row { OutlineRow }
import ./tally_badge { TallyBadge }
import ./words

pub view Sheet() {
  <main>
    <StorageTrouble/>
    <Breadcrumbs/>
    <Heading/>
    <ul id="rows" aria-label="Outline" tabindex="0">
      for row in layout.drawn_rows row_height 30 { <OutlineRow row={row}/> }
    </ul>
    if layout.drawn_rows.size == most_rows {
      <p class="alert">
        "Only the first {most_rows.with_commas()} rows are shown. Fold or zoom in to see the rest."
      </p>
    }
    <button class="plain add" on.click={editing.change(it => it.add_last_row())}>
      <Icon name={icons.plus}/>
      if notebook.outline.children(notebook.zoom.item()).is_empty() {
        "Nothing here yet. Add the first bullet"
      } else {
        "Add a bullet"
      }
    </button>
    <p class="sr-only" role="status">
      if notebook.cursor is :selecting(_, _, _) and commands.rows is some(run) {
        "Selected {words.rows(notebook.outline, run)}"
      }
    </p>
  </main>
}

view StorageTrouble() {
  if saving.unsaved == :behind {
    <p class="alert danger" role="alert">
      "Another tab has changed your notes, so this one isn’t saving. Copy what you need from here, and then reload."
    </p>
  } else if saving.slot.has_failed {
    <p class="alert danger" role="alert">
      "This browser isn’t saving your changes. Copy your notes out as text before you leave."
    </p>
  } else if saving.unsaved == :cleared {
    <p class="alert danger" role="alert">
      "This browser’s storage was cleared, so these notes are no longer saved. Your next change here will save them all again."
    </p>
  } else if saving.slot.is_unreadable {
    <p class="alert warning" role="alert">
      "Your saved notes couldn’t be read. If you edit what’s shown here, they’ll be set aside in this browser’s storage as “outline.unread”."
    </p>
  }
}

view Breadcrumbs() {
  <nav aria-label="Zoom out">
    for depth in 0..notebook.zoom.depth() {
      name = words.title(notebook.outline, notebook.zoom.ancestor(depth).item())
      <button class="plain" on.click={editing.look(it => it.zoom_out(depth))}>
        {words.shortened(name, 36)}
      </button>
      <Icon name={icons.chevron_right}/>
    }
  </nav>
}

view Heading() {
  live item = notebook.zoom.item()
  live name = words.title(notebook.outline, @item)
  live place_count = notebook.atlas.place_count(@item)

  <title>"{@name} · Mirrored Branches"</title>
  <header>
    <HidingSwitch/>
    <h1 class.done={notebook.outline.mark(@item) == :done}>
      if notebook.zoom.is_top() {
        {@name}
      } else {
        <ItemField
          key={notebook.zoom.key()}
          place={notebook.zoom}
          aria-label="Title"
          placeholder="Untitled"
        />
      }
    </h1>
    <TallyBadge count={tally.beneath(notebook.outline, @item)} tabindex="0"/>
  </header>
  if @place_count > 1 {
    <p class="shared {words.tint(@item)}">
      "This branch is in {words.place_count(@place_count)}. What you change here changes in each."
    </p>
  }
}

// It comes before the title, so that Tab goes on from there to the count and the rows. Pressing it
// leaves the caret where it is.
view HidingSwitch() {
  live nesting = notebook.outline.nesting
  live hidden = @nesting.children(notebook.zoom.item()).size
    - layout.drawn_veil.showing_under(@nesting, notebook.zoom).size

  <div class="hiding">
    <button
      class="small"
      class.primary={notebook.hides_done}
      aria-pressed={notebook.hides_done}
      on.mousedown.prevent={}
      on.click={editing.toggle_hiding(moves_focus: false)}
    >
      <Icon name={if notebook.hides_done { icons.eye_off } else { icons.eye }}/>
      {Command.hide_done.label}
    </button>
    if @hidden > 0 {
      <span class="hidden-count">{words.hidden_count(@hidden)}</span>
    }
  </div>
}

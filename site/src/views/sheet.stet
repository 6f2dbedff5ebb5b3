// The branch that's zoomed into: its title, and then its rows.
import ../notebook
import ../rules/rows { most_rows }
import ../rules/tally
import ./outline_row { OutlineRow }
import ./tally_badge { TallyBadge }
import ./words

pub view Sheet() {
  live item = notebook.zoom.item()

  <main>
    <header>
      <h1>{words.title(notebook.outline, @item)}</h1>
      <TallyBadge count={tally.beneath(notebook.outline, @item)}/>
    </header>
    <ul id="rows" aria-label="Outline" tabindex="0">
      for row in notebook.shown_rows row_height 30 { <OutlineRow row={row}/> }
    </ul>
    if notebook.shown_rows.size == most_rows {
      <p class="alert">
        "Only the first {most_rows.with_commas()} rows are shown. Fold or zoom in to see the rest."
      </p>
    }
  </main>
}

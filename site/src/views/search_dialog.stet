import widgets/combobox { Combobox }
import widgets/dialog { Dialog }
import ../aim
import ../editing
import ../layout
import ../notebook
import ../rules/places { Place }
import ../rules/search
import ./labels { ItemLabel, Trail }
import ./words

const page_size = 100

pub view SearchDialog() {
  var query = ""
  var limit = page_size
  live finished = layout.drawn_veil.finished
  live items = if search.is_blank(@query) {
    []
  } else {
    search.finished_last(search.matches(notebook.outline, notebook.atlas, @query), @finished)
  }

  live paths = search.paths(notebook.atlas, @items, @limit)
  live total = @items.sum(item => notebook.atlas.place_count(item))

  fn go_to(place: Place) {
    aim.close_dialog()
    editing.look(it => it.go_to(place))
  }

  <Dialog class="finder" aria-label="Search" on.close={aim.close_dialog()}>
    <Combobox
      aria-label="Search for"
      placeholder="Search all notes"
      autofocus
      mode={:always_open}
      text={@query}
      options={@paths}
      no_options=""
      on.input={
        @query = value
        @limit = page_size
      }
      on.pick={go_to(value)}
    >
      view heading(place, number) {
        if @paths.get(number - 1)?.item() != place.item() {
          <div class="match"><ItemLabel item={place.item()} query={@query}/></div>
        }
      }
      view row(place) { <Trail to={place}/> }
    </Combobox>
    <footer>
      <span role="status">
        if search.is_blank(@query) {
          "Each match is listed with every path that leads to it."
        } else if @items.is_empty() {
          "No bullet has those words."
        } else {
          "{@items.size.with_noun("bullet", "bullets")} in {words.place_count(@total)}"
        }
      </span>
      if @paths.size < @total {
        <button class="small" on.click={@limit *= 2}>
          "Show more than these {@paths.size.with_commas()}"
        </button>
      }
    </footer>
  </Dialog>
}

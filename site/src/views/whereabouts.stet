import widgets/dialog
import ../aim
import ../editing
import ../notebook
import ../rules/nesting { Id }
import ./labels { Trail }
import ./paths_diagram { PathsDiagram }
import ./words

const most_listed = 20

// All the places of one item, as a drawing and as a list to go to them by.
pub view Whereabouts(item: Id) {
  live count = notebook.atlas.place_count(item)

  <section class="whereabouts">
    <h2>
      "“{words.shortened(words.title(notebook.outline, item), 36)}” is in {words.place_count(@count)}"
    </h2>
    <PathsDiagram item={item}/>
    for place in notebook.atlas.places(item, most_listed) key place.key() {
      <button
        class="plain"
        aria-current={if place == notebook.cursor.place() { "location" }}
        on.click={
          aim.close_dialog()
          editing.look(it => it.go_to(place))
        }
      >
        <Trail to={place}/>
      </button>
    }
    if @count > most_listed { <small>"Search for it to see the rest."</small> }
  </section>
}

pub view WhereaboutsDialog(item: Id) {
  // Another tab may delete the item.
  live is_gone = not notebook.atlas.items.has(item)

  task close_when_gone {
    run while @is_gone

    aim.close_dialog()
  }

  <dialog.Dialog aria-label="Where it appears" on.close={aim.close_dialog()}>
    if not @is_gone { <Whereabouts item={item}/> }
  </dialog.Dialog>
}

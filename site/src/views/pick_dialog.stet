import widgets/combobox { Combobox }
import widgets/dialog { Dialog }
import ../aim
import ../commands
import ../editing
import ../notebook
import ../removing
import ../rules/picking { Choice, Purpose }
import ./labels { ItemLabel, Trail }
import ./words

const most_choices = 60

pub view PickDialog(purpose: Purpose) {
  var query = ""
  live choices = picking.choices(notebook.now(), notebook.atlas, purpose, @query)
  live offered: List<Choice> = @choices[..min(@choices.size, most_choices)]
  live subject = commands.rows.map(run => words.rows(notebook.outline, run)) else "nothing"
  live title = match purpose {
    :mirror_to => "Mirror {@subject} under…"
    :move_to => "Move {@subject} under…"
    :mirror_here(_) => "Which branch should appear here?"
  }

  fn pick(choice: Choice) {
    aim.close_dialog()
    match purpose {
      :mirror_to | :move_to => editing.change(it => picking.apply(edit it, purpose, choice.item))
      :mirror_here(_) => removing.make_way_for(it => picking.apply(edit it, purpose, choice.item))
    }
  }

  <Dialog class="finder" aria-label={@title} on.close={aim.close_dialog()}>
    <h2>{@title}</h2>
    <Combobox
      aria-label="Find a bullet"
      placeholder="Find a bullet"
      autofocus
      mode={:always_open}
      text={@query}
      options={@offered}
      disabled={@offered.filter(choice => choice.would_loop)}
      on.input={@query = value}
      on.pick={pick(value)}
    >
      view row(choice) {
        <span class="choice">
          <ItemLabel item={choice.item} query={@query}/>
          if choice.would_loop {
            <small>"The branch would be inside itself"</small>
          } else if notebook.atlas.places(choice.item, 1).first() is some(place) {
            <Trail to={place}/>
          }
        </span>
      }
    </Combobox>
    if @choices.size > most_choices { <footer>"There are more. Type to narrow them down."</footer> }
  </Dialog>
}

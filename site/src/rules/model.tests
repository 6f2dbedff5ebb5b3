// Generated outlines, and slow, obvious answers about them, for the other tests to compare with.
import ./nesting { Appearance, Id, root }
import ./outline { Content, Outline }
import ./places { Place }

pub type Growth = add(parent: u8, content: Content) | mirror(parent: u8, item: u8)

// Only the first steps are taken, since the number of places can double with each.
pub fn grown(steps: [Growth]) -> Outline {
  var outline = Outline()
  for step in steps[..min(steps.size, 24)] {
    match step {
      :add(parent, content) => _ = outline.add(pick(outline, parent), 0, content)
      :mirror(parent, item) => {
        mirror = Appearance { item: pick(outline, item) }
        outline.nesting.insert(pick(outline, parent), 0, [mirror]) catch _ {}
      }
    }
  }

  outline
}

fn pick(outline: Outline, choice: u8) -> Id { Id(choice) % outline.next_id }

// Every place beneath this one, in reading order, as if each mirror were written out in full.
pub fn all_places(outline: Outline, under: Place = Place {}) -> List<Place> {
  var found = List<Place>()
  for position in 0..outline.children(under.item()).size {
    child = under.child(outline.nesting, position)
    found.push(child)
    found.append(all_places(outline, under: child))
  }

  found
}

pub fn is_finished_at(outline: Outline, place: Place) -> Bool {
  outline.mark(place.item()) == :done
    and all_places(outline, under: place).all(inner => outline.mark(inner.item()) != :open)
}

// Each item appears twice under the one before, so the last has 2 to the power of `levels` places.
pub fn doubling(levels: Int) -> Outline {
  var outline = Outline(), parent = root
  for level in 1..=levels {
    item = outline.add(parent, 0, Content { text: "Level {level}", mark: :open })
    outline.nesting.insert(parent, 1, [Appearance { item }])
    parent = item
  }

  outline
}

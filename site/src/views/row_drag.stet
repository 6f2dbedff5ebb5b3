// Dragging rows by their bullets. A drop moves them, or mirrors them if Alt is held.
import browser
import page { Window }
import extra/sortable/dragging
import ../editing
import ../layout
import ../notebook
import ../rules/editor { Gap, Run, Side }
import ../rules/places { Place }
import ./words

pub data Target { row: Place, side: Side }

// Another tab may change the outline during a drag, so this only keeps places, and works out the
// rows and the gap from them afresh.
var held: Place? = none
pub var target: Target? = none
var is_mirroring = false

pub live drag = dragging.drag<Place>(
  on.lift: lift(value),
  on.follow: aim(),
  on.drop: put_down(),
  on.cancel: let_go(),
)

live run: Run? = if @held is some(row) and exists(row) { notebook.now().run_at(row) } else { none }

live gap: Gap? = if @target is some(target) and exists(target.row) {
  notebook.now().gap_at(target.row, target.side)
} else {
  none
}

live held_items =
  @run.map(rows => notebook.outline.nesting.items_in(rows.appearances(notebook.outline)))

pub live would_loop =
  @held_items is some(items) and @gap is some(gap) and items.has(gap.parent.item())

// A row that has been hidden meanwhile is as good as gone.
fn exists(row: Place) -> Bool {
  row.surviving(notebook.outline.nesting) == row
    and not layout.drawn_veil.hides_way_to(notebook.zoom, row)
}

pub fn note_alt(is_down: Bool) { @is_mirroring = is_down }

// Returns true if a drag has taken the key. Only Escape and Alt mean anything then.
pub fn takes_key(key: KeyEvent) -> Bool {
  if not @drag.is_lifted { return false }
  key.prevent_default()
  note_alt(key.alt)
  if key.key == "Escape" {
    @drag.stop()
    let_go()
  }

  true
}

fn row_list() -> HTMLElement {
  document.get_element_by_id("rows")?.as<HTMLElement>() else panic("the list is always drawn")
}

fn lift(row: Place) {
  @held = row
  @drag.capture_in(row_list())
  aim()
}

fn aim() { @target = target_at(@drag.pointer) }

fn target_at(point: dragging.Point) -> Target? {
  line = try (try document.element_from_point(point.x, point.y)).closest("[data-place]")
  box = line.get_bounding_client_rect()
  down = (point.y - box.top) / box.height
  side: Side = if down < 0.3 { :above } else if down > 0.7 { :below } else { :inside }
  Target { row: Place.from_key(try line.get_attribute("data-place")), side }
}

fn put_down() {
  if @run is some(run) and @gap is some(gap) {
    (rows, to, mirrors) = (copy run, copy gap, @is_mirroring)
    editing.change(it => if mirrors { it.mirror(rows, to) } else { it.move(rows, to) })
  }

  let_go()
}

fn let_go() {
  @held = none
  @target = none
}

task scroll_near_edges {
  run while @held is not none

  var last_frame = await Window.next_frame()
  loop {
    frame = await Window.next_frame()
    @drag.scroll_near_edges(row_list(), frame - last_frame)
    last_frame = frame
    aim()
  }
}

// Follows the pointer, and says what a drop would do.
pub view DragLabel() {
  name = words.rows(notebook.outline, @run else return)

  <div
    class="drag-label"
    class.refused={@would_loop}
    style.left="{@drag.pointer.x}px"
    style.top="{@drag.pointer.y}px"
  >
    if @would_loop {
      "A branch can’t go inside itself"
    } else if @is_mirroring {
      "Mirror {name}"
    } else {
      "Move {name}" <small class="wide-only">"Hold Alt to mirror"</small>
    }
  </div>
}

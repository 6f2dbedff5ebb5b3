// A short way to write an editor's state in a test. Lines are separated by " / ".
import ./copying { whole_text }
import ./editor { Editor, Run }
import ./model { all_places }
import ./pasting { outline_of }
import ./places { Place }

// An editor with the caret at the end of the first row that says `at`.
pub fn editing(text: Str, at: Str) -> Editor {
  var editor = Editor { outline: outline_of(text.replace(" / ", "\n")) }
  editor.type_at_end(place_of(editor, at))
  editor
}

pub fn place_of(editor: Editor, text: Str, skip: Int = 0) -> Place {
  all_places(editor.outline).filter(place => editor.outline.text(place.item()) == text)[skip]
}

// The rows that a command would act on.
pub fn run_of(editor: Editor) -> Run { editor.run() else panic("the test has a cursor") }

pub fn written(editor: Editor) -> Text {
  whole_text(editor.outline).replace("- ", "").lines().join(" / ")
}

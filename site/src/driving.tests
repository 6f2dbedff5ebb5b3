// Helpers for the page tests.
import test_tabs { BrowserTab, css, open_blank_tab, open_tab, role }
import ./rules/places { Place }

// The field at a place, which is given by its items' ids. Those follow the order of the lines that
// the outline was read from, starting at 1.
pub fn field(items: [Int]) -> Text { css("#text-{items.map(item => "{item}_0").join("-")}") }

// The words in each row's field. Behind a dialog, those count as disabled.
pub fn shown(tab: BrowserTab) -> List<Text> {
  screen = tab.screen().replace(`", disabled>`, `">`)
  screen.split_text(`<Bullet: "`).list()[1..].map(rest => Text(rest.cut_text(`">`).0))
}

pub fn type_here(tab: BrowserTab, text: Str) { tab.type(css("textarea:focus"), text) }

pub fn press_all(tab: BrowserTab, keys: Str) {
  for key in keys.words() { tab.press(key) }
}

pub fn as_text(tab: BrowserTab) -> Text {
  tab.click("Copy out as text…")
  text = tab.value("Indented text")
  tab.press("escape")
  text
}

// What the count beside the title says.
pub fn top_count(tab: BrowserTab) -> Text { tab.texts(css("header .tally")).join(", ") }

// What the rows that are right under the title say is hidden and open beneath them.
pub fn said_by_tops(tab: BrowserTab) -> List<Text> {
  tab.texts(css(`[aria-level="1"] :is(.hidden-count, .tally)`))
}

// The words of the rows that match a selector.
pub fn words_in(tab: BrowserTab, rows: Str) -> List<Text> {
  List.filled_by(tab.count(css(rows)), index => {
    tab.value(css(":nth-child({index + 1} of {rows}) textarea"))
  })
}

// The words of the selected rows, and of those that show beneath them.
pub fn selected(tab: BrowserTab) -> List<Text> { words_in(tab, ".selected") }

// Oldest first, and without the button that dismisses each.
pub fn warnings(tab: BrowserTab) -> List<Text> {
  tab.texts(css(`.toast[data-kind="warning"]`)).reversed().map(text => text.replace(" ×", ""))
}

// These two return what's then on the clipboard.
pub fn cut_row(tab: BrowserTab, items: [Int]) -> Text { clip_row(tab, items, "ctrl+x") }

pub fn copy_row(tab: BrowserTab, items: [Int]) -> Text { clip_row(tab, items, "ctrl+c") }

fn clip_row(tab: BrowserTab, items: [Int], key: Str) -> Text {
  tab.press_in(field(items), "escape")
  tab.press(key)
  tab.copied() else panic("the test's browser lets the page copy")
}

pub fn words_at_caret(tab: BrowserTab) -> Text { tab.value(css("textarea:focus")) }

// Opens the page, and puts this text in place of the sample. Its items' ids start at 16.
pub fn open_with(text: Str, browser: Str = "tab") -> BrowserTab {
  tab = open_tab("/", browser: browser)
  tab.press("ctrl+a")
  tab.press("delete")
  tab.paste(css("#rows"), text)
  tab
}

// Text for "Week 1" and so on at the top level, each with this line beneath it.
pub fn weeks(count: Int, child: fn(Int) -> Text) -> Text {
  List.filled_by(count, index => "Week {index + 1}\n  {child(index + 1)}\n").join("")
}

// The simulated browser has no Undo of its own, and no layout for a click to miss in. Measuring
// something moves a test to Chromium.
pub fn open_in_chromium(address: Str = "/") -> BrowserTab {
  tab = open_tab(address)
  _ = tab.bounding_box(css("main"))
  tab
}

pub fn open_on_touch_screen(size: (Int, Int)? = none) -> BrowserTab {
  tab = open_blank_tab()
  tab.add_touch_screen()
  if size is some((width, height)) { tab.resize(width, height) }
  tab.visit("/")
  tab
}

// Takes the first choice for these words, in a picker that's open.
pub fn pick(tab: BrowserTab, query: Str) {
  tab.type("Find a bullet", query)
  tab.press("enter")
}

// Runs the first command for these words, if there is one, while Ctrl K is open.
pub fn type_command(tab: BrowserTab, query: Str) {
  tab.type(css("dialog input"), query)
  tab.press("enter")
}

pub fn run_from_palette(tab: BrowserTab, label: Str) {
  tab.press("ctrl+k")
  option = copy tab.texts(role(:option)).first_where(text => text.starts_with(label))
    else panic("the command isn't offered")
  tab.click(css("[role=option]", text: option))
}

pub type Dialog =
  | palette
  | move_to
  | mirror_to
  | mirror_here
  | search
  | places
  | text
  | help
  | confirm

pub fn open_dialog(tab: BrowserTab, dialog: Dialog) {
  match dialog {
    :palette => tab.press("ctrl+k")
    :move_to => tab.press("ctrl+g")
    :mirror_to => tab.press("ctrl+d")
    :mirror_here => run_from_palette(tab, "Mirror a branch here…")
    :search => tab.press("ctrl+f")
    :places => run_from_palette(tab, "Show its places…")
    :text => tab.click("Copy out as text…")
    :help => tab.press("ctrl+/")
    :confirm => run_from_palette(tab, "Start with an empty outline…")
  }

  expect tab.count(css("dialog[open]")) == 1
}

// The items of the rows that are right under the title.
pub fn top_level(tab: BrowserTab) -> List<Int> {
  List.filled_by(tab.count(css(`[aria-level="1"]`)), index => {
    key = tab.attribute(css(":nth-child({index + 1} of [aria-level='1'])"), "data-place") else ""
    Int(Place.from_key(key).item())
  })
}

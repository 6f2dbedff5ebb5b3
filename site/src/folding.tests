// Folding several rows at once.
import test_tabs { BrowserTab, open_tab }
import ./driving { field, press_all, run_from_palette, selected, shown, words_in }

with test_tabs

const tops: List<Text> = ["Launch the bakery’s website", "Monday meeting", "Someday"]

fn folded(tab: BrowserTab) -> List<Text> { words_in(tab, "[data-fold=folded]") }

test "← and → fold and unfold the selected rows, which stay selected" {
  tab = open_tab("/")
  before = shown(tab)
  tab.focus(field([1]))
  press_all(tab, "escape shift+down left")
  expect shown(tab) == tops and selected(tab) == tops[..2]
  tab.press("right")
  expect shown(tab) == before and selected(tab) == before[..before.size - 1]
  expect folded(tab) == ["Someday"]
}

test "folding everything folds only what's beneath the title" {
  tab = open_tab("/")
  before = shown(tab)
  tab.click("Zoom into Monday meeting")
  run_from_palette(tab, "Fold everything")
  tab.click("All notes")
  expect folded(tab) == ["Launch checklist", "Questions for Noor", "Someday"]
  expect shown(tab) == before[..10] + folded(tab)
}

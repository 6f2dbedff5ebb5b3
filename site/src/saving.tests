// Reloads, other tabs, and storage that's full, damaged or cleared.
import test_tabs { BrowserTab, css, open_tab, wait }
import ./driving { field, shown, top_count }

with test_tabs

test "words, folds and mirrors outlast a reload" {
  tab = open_tab("/")
  tab.type(field([1, 2]), "Kept")
  tab.click("Unfold Someday")
  before = shown(tab)
  tab.reload()
  expect shown(tab) == before
  tab.type(field([9, 3, 5]), "Shared")
  expect tab.value(field([1, 3, 5])) == "Shared"
}

test "two tabs take turns, and Undo in one can't erase the other's work" {
  (first, second) = (open_tab("/"), open_tab("/"))
  first.type(field([1, 2]), "One")
  wait(1s)
  second.type(field([1, 8]), "Two")
  wait(1s)
  first.press("ctrl+z")
  expect shown(first) == shown(second) and shown(first).has("One") and shown(first).has("Two")
}

test "a tab comes out of a branch that another has deleted" {
  (first, second) = (open_tab("/"), open_tab("/"))
  first.press_in(field([9, 11]), "ctrl+.")
  second.press_in(field([9, 11]), "ctrl+shift+backspace")
  wait(1s)
  expect first.value("Title") == "Monday meeting"
}

// Everything that can be open, and have a bullet in mind.
type Opened = field | selection | search | picker | palette | menu | places | text

test "whatever is open, a tab follows another's deleting every bullet" {
  set_time_limit(120s)
  (tab, other) = (open_tab("/"), open_tab("/"))
  tab.focus(field([1, 3]))
  match Opened.all[each(0..Opened.all.size)] {
    :field => tab.press("x")
    :selection => tab.press("escape")
    :search => for key in ["ctrl+f", "e"] { tab.press(key) }
    :picker => tab.press("ctrl+d")
    :palette => tab.press("ctrl+k")
    :menu => tab.click(css(".line:focus-within .more"))
    :places => tab.click(css(".line:focus-within .places"))
    :text => tab.click("Copy out as text…")
  }

  other.press("ctrl+a")
  other.press("delete")
  wait(1s)
  expect not tab.screen().contains("Launch")
}

test "damaged notes are reported, and set aside before anything is saved over them" {
  tab = open_tab("/")
  tab.store(:unsent, "outline", "damaged")
  tab.reload()
  expect tab.has_text(css(".alert"), "couldn’t be read")
  tab.type(field([1, 2]), "New")
  expect tab.stored(:unsent, "outline.unread") == "damaged"
}

test "notes that are open when the saved ones are damaged aren't called the sample" {
  tab = open_tab("/")
  tab.type(field([1, 2]), "Mine")
  tab.store(:unsent, "outline", "damaged")
  expect shown(tab).has("Mine") and tab.has_text(css(".alert"), "couldn’t be read")
  expect not tab.has_text(css(".alert"), "sample")
}

test "when the browser won't save, the page says so and keeps the work on screen" {
  tab = open_tab("/")
  tab.set_storage_full(true)
  tab.type(field([1, 3, 5]), "Unsaved")
  expect tab.value(field([9, 3, 5])) == "Unsaved" and tab.has_text(css(".alert"), "isn’t saving")
}

// The ways for a tab to miss another's save, and what it may do next.
type Lapse = frozen | unable_to_save
const saving_keys = ["x", "ctrl+up", "ctrl+shift+backspace", "ctrl+z"]

test "however a tab has missed another's save, neither one's work is overwritten" {
  set_time_limit(120s)
  (lapse, key) = (Lapse.all[each(0..Lapse.all.size)], saving_keys[each(0..saving_keys.size)])
  (tab, other) = (open_tab("/"), open_tab("/", browser: "elsewhere"))
  tab.set_storage_full(lapse == :unable_to_save)
  tab.type(field([1, 2]), "Ours")
  tab.set_storage_full(false)
  other.type(field([1, 8]), "Theirs")
  tab.store(:unsent, "outline", other.stored(:unsent, "outline"), is_heard: lapse != :frozen)

  tab.press_in(field([1, 3]), key)
  expect tab.stored(:unsent, "outline") == other.stored(:unsent, "outline")
  ours = shown(tab)

  // What couldn't be saved stays on the screen, even if the other tab's next save is heard.
  other.press("x")
  tab.store(:unsent, "outline", other.stored(:unsent, "outline"))
  expect shown(tab) == ours and tab.has_text(css(".alert"), "Another tab")
  tab.reload()
  expect shown(tab) == shown(other) and tab.count(css(".alert")) == 0
}

test "a fold inside a mirrored branch is shared, and outlasts a reload" {
  tab = open_tab("/")
  tab.press_in(field([1, 3, 6]), "tab")
  expect tab.count(field([9, 3, 5, 6])) == 1
  tab.press_in(field([1, 3, 5]), "ctrl+up")
  tab.reload()
  expect tab.count(field([9, 3, 5])) == 1 and tab.count(field([9, 3, 5, 6])) == 0
}

test "a tab that couldn't save doesn't later overwrite what another has saved" {
  (stuck, other) = (open_tab("/"), open_tab("/"))
  stuck.set_storage_full(true)
  stuck.press_in(field([1, 2]), "x")
  stuck.set_storage_full(false)
  other.type(field([1, 8]), "A day’s work")
  wait(1s)
  stuck.press("ctrl+z")
  other.reload()
  expect shown(other).has("A day’s work")
}

test "a tab that couldn't save does so once it can, if no other has saved notes meanwhile" {
  tab = open_tab("/")
  tab.type(field([1, 2]), "Saved")
  tab.set_storage_full(true)
  tab.type(field([1, 8]), "Unsaved")
  tab.set_storage_full(false)
  tab.store(:unsent, "outline", each(tab.stored(:unsent, "outline"), none, "damaged"))
  tab.press("x")
  tab.reload()
  expect shown(tab).has("Saved") and shown(tab).has("Unsavedx")
}

test "the browser asks before leaving just when there are changes that weren't saved" {
  lapse: Lapse? = each(none, some(Lapse.unable_to_save), some(Lapse.frozen))
  (tab, other) = (open_tab("/"), open_tab("/", browser: "elsewhere"))
  other.press_in(field([1, 8]), "x")
  if lapse == :frozen {
    tab.store(:unsent, "outline", other.stored(:unsent, "outline"), is_heard: false)
  }

  tab.set_storage_full(lapse == :unable_to_save)
  tab.press_in(field([1, 2]), "x")
  tab.press("ctrl+.")
  tab.back()
  expect tab.browser_messages().is_empty()
  tab.reload()
  expect tab.browser_messages().has("Leave site?") == (lapse is not none)
}

fn open_cleared() -> BrowserTab {
  tab = open_tab("/")
  tab.type(field([13]), "Later")
  tab.store(:unsent, "outline", none)
  tab
}

test "a tab keeps its notes when the storage is cleared, and its next change saves them all" {
  tab = open_cleared()
  tab.press_in(field([13]), "ctrl+.")
  wait(10s)
  expect tab.value("Title") == "Later" and tab.has_text(css(".alert"), "no longer saved")
  expect tab.stored_keys(:unsent).is_empty()
  tab.click("Done: Try a rye sourdough")
  expect tab.count(css(".alert")) == 0
  tab.press("ctrl+,")
  tab.reload()
  expect shown(tab).has("Later")
    and top_count(tab) == "5 open"
    and tab.browser_messages().is_empty()
}

type Happening = change_here | clearing | save_elsewhere

test "in any order of changes, clearings and others' saves, no notes are lost unawares" {
  set_time_limit(120s)
  happenings = List.filled_by(3, _ => Happening.all[each(0..Happening.all.size)])
  (tab, other) = (open_tab("/"), open_tab("/", browser: "elsewhere"))
  var due = "Someday", alert = "", stored: Text? = none
  for turn, happening in happenings {
    match happening {
      :change_here => {
        due = "Ours {turn}"
        tab.type(field([13]), due)
        if alert != "Another tab" {
          (alert, stored) = ("", tab.stored(:unsent, "outline"))
          expect (stored else "").contains(due)
        }
      }
      :clearing => {
        if due != "Someday" { alert = "no longer saved" }
        stored = none
        tab.store(:unsent, "outline", stored)
      }
      :save_elsewhere => {
        other.type(field([13]), "Theirs {turn}")
        if alert.is_empty() { due = "Theirs {turn}" } else { alert = "Another tab" }
        stored = other.stored(:unsent, "outline")
        tab.store(:unsent, "outline", stored)
      }
    }

    expect tab.value(field([13])) == due and tab.stored(:unsent, "outline") == stored
    expect tab.texts(css(".alert")).map(text => text.contains(alert))
      == if alert.is_empty() { [] } else { [true] }
  }

  tab.reload()
  expect tab.browser_messages().has("Leave site?") == not alert.is_empty()
}

test "two tabs both keep their notes through a clearing, and the second to change is behind" {
  (first, second) = (open_tab("/"), open_tab("/"))
  first.type(field([13]), "Later")
  wait(1s)
  open_tab("/").store(:unsent, "outline", none)
  wait(1s)
  expect [first, second].all(tab => tab.has_text(css(".alert"), "no longer saved"))
  second.type(field([13]), "Sooner")
  wait(1s)
  expect first.value(field([13])) == "Later" and first.has_text(css(".alert"), "Another tab")
  expect second.count(css(".alert")) == 0
}

test "Undo outlasts a clearing, and saves as any change does" {
  tab = open_tab("/")
  tab.type(field([13]), "Later")
  tab.press_in(field([1]), "ctrl+shift+backspace")
  tab.store(:unsent, "outline", none)
  tab.click("Undo")
  tab.reload()
  expect shown(tab).has("Later") and top_count(tab) == "6 open"
}

test "a clearing is noticed after damage, or by a tab that was frozen" {
  tab = open_tab("/")
  tab.type(field([13]), "Later")
  if each(true, false) {
    tab.store(:unsent, "outline", "damaged")
    tab.store(:unsent, "outline", none)
  } else {
    tab.hide()
    tab.store(:unsent, "outline", none, is_heard: false)
    tab.show()
  }

  expect shown(tab).has("Later") and tab.has_text(css(".alert"), "no longer saved")
}

# Reviews

## 2027-01-08, at 35e0dbb

I drove the built page in Chromium with real keys, clicks, drags and the clipboard, and found one bug. I found no break of SPEC.md's three rules, or of a proved one.

What I tried:

- About 20,000 random steps over two tabs, with menus, pickers, Undo, Back and "Hide done". After each, the rows' words, ticks and counts were checked against the saved notes.
- Ungrouping by key and by command, with the switch on and off. Erasing mirrors, and cutting and pasting them after a change.
- Emoji, composed input, very fast typing, odd tags and addresses, and files with other encodings and line endings.
- Storage that's cleared, damaged, full or blocked, a frozen tab, and one that's left and come back to by Back.
- 5,000 bullets, 1,000 levels, 260 mirrors of one checklist, a chain of 365 mirrors, and a bullet of 200 KB. The slowest key took under 2 seconds.

I tried no real phone, and no other browser.

### Bug: a pick panics if another tab has deleted the row that `((` was typed in

- **Input:** In the sample, put the caret at the end of "Someday", press Enter, and type `((`. Leave the picker open. In a second tab, delete the new blank row. Back in the first, type "Questions" and press Enter. It's the same if `((` was typed over words, and the other tab deletes that row's parent.
- **Right answer:** The picker closes and the mirror is added, or the page says why it can't be. README.md allows for the row having gone ("a row that's still there"), and "Mirror a branch here…" does add the mirror after such a deletion.
- **What it did:** It panicked, and said "Something went wrong." No mirror was added, the picker stayed open, and the next pick failed too. Where `((` was typed over words, it also said "your text may not have been saved". Esc gets out, and no notes were lost.

### For the owner to decide

Each of these follows from a rule or a gap in README.md. I saw each happen, and each could hurt someone. The worst are first.

1. **A tab that sleeps through a clearing can lose the only copy of the notes.** Go to another page in the tab that has them, clear the site's data, type in the sample in a second tab, and press Back in the first. It shows the sample, with no warning. A tab that stays open keeps its notes and warns.
2. **An erased mirror's words can be lost from its other places.** Erase "Checklist" in one of its two places, reload or fold something in another tab, and press Backspace. The other place is blank, and Undo can't bring the words back. It's also left blank, with no word of that, if you cut the emptied row or delete its parent.
3. **"Its other places keep their words" may mean just a scrap.** Erase "Checklist" down to "Chec", click another row, come back, and erase the rest and the row. The page says that, and the other place reads "Chec". If you type `(` over the words and press Backspace twice, it reads "(".
4. **A join ticks an open to-do, and says nothing.** Press Delete at the end of `[x] Paid`, above `[ ] Rent`. That gives `[x] PaidRent`, and the count says "all done".
5. **With "Hide done" on, a double click can select a word in the wrong bullet.** Tick a row by Ctrl Enter, and double-click a word in the row below it. The ticked row goes after the first click, so the second lands a row further down, and typing replaces a word there.
6. **A mirror from another browser can join an unrelated bullet, with no warning.** Pasting `[ ] Call {#17}` from one outline's "Home" made it a mirror of another's `[ ] Call` under "Work", which had the same number. The two then count once, and ticking one ticks both.
7. **A pasted mirror can come apart from its branch, and count again.** Copy two rows that each hold "Checklist", change one of its to-dos, and paste. The pasted two show diamonds, but mirror only each other, and there's no warning. A cut mirror comes apart too if another tab ticks something in it before the paste, though the page warns of that.
8. **Damaged notes can only be reached by the developer tools.** The page says that they'll be set aside, and offers no download.

The other gaps that I tried seem unlikely to hurt anyone. Only a script saved from two tabs closely enough to lose keys. Ungrouping nested twin mirrors filled the storage at the 18th press, and the page said so.

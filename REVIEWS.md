# Reviews

## 2027-01-08, at 35e0dbb

I drove the built page in Chromium with real keys, clicks, drags and the clipboard, and found one bug. I found no break of SPEC.md's three rules, or of a proved one.

What I tried:

- About 20,000 random steps over two tabs, with menus, pickers, Undo, Back and "Hide done". After each, the rows' words, ticks and counts were checked against the saved notes.
- Ungrouping by key and by command, with the switch on and off. Erasing mirrors, and cutting and pasting them after a change.
- Emoji, composed input, very fast typing, odd tags and addresses, and files with other encodings and line endings.
- Storage that's cleared, damaged, full or blocked, a frozen tab, and one that's left and come back to by Back.
- 5,000 bullets, 1,000 levels, 260 mirrors of one checklist, a chain of 365 mirrors, and a bullet of 200 KB. The slowest key took under 2 seconds.

I tried no real phone, and no other browser.

### Bug: a pick panics if another tab has deleted the row that `((` was typed in

- **Input:** In the sample, put the caret at the end of "Someday", press Enter, and type `((`. Leave the picker open. In a second tab, delete the new blank row. Back in the first, type "Questions" and press Enter. It's the same if `((` was typed over words, and the other tab deletes that row's parent.
- **Right answer:** The picker closes and the mirror is added, or the page says why it can't be. README.md allows for the row having gone ("a row that's still there"), and "Mirror a branch here…" does add the mirror after such a deletion.
- **What it did:** It panicked, and said "Something went wrong." No mirror was added, the picker stayed open, and the next pick failed too. Where `((` was typed over words, it also said "your text may not have been saved". Esc gets out, and no notes were lost.

### For the owner to decide

Each of these follows from a rule or a gap in README.md. I saw each happen, and each could hurt someone. The worst are first.

1. **A tab that sleeps through a clearing can lose the only copy of the notes.** Go to another page in the tab that has them, clear the site's data, type in the sample in a second tab, and press Back in the first. It shows the sample, with no warning. A tab that stays open keeps its notes and warns.
2. **An erased mirror's words can be lost from its other places.** Erase "Checklist" in one of its two places, reload or fold something in another tab, and press Backspace. The other place is blank, and Undo can't bring the words back. It's also left blank, with no word of that, if you cut the emptied row or delete its parent.
3. **"Its other places keep their words" may mean just a scrap.** Erase "Checklist" down to "Chec", click another row, come back, and erase the rest and the row. The page says that, and the other place reads "Chec". If you type `(` over the words and press Backspace twice, it reads "(".
4. **A join ticks an open to-do, and says nothing.** Press Delete at the end of `[x] Paid`, above `[ ] Rent`. That gives `[x] PaidRent`, and the count says "all done".
5. **With "Hide done" on, a double click can select a word in the wrong bullet.** Tick a row by Ctrl Enter, and double-click a word in the row below it. The ticked row goes after the first click, so the second lands a row further down, and typing replaces a word there.
6. **A mirror from another browser can join an unrelated bullet, with no warning.** Pasting `[ ] Call {#17}` from one outline's "Home" made it a mirror of another's `[ ] Call` under "Work", which had the same number. The two then count once, and ticking one ticks both.
7. **A pasted mirror can come apart from its branch, and count again.** Copy two rows that each hold "Checklist", change one of its to-dos, and paste. The pasted two show diamonds, but mirror only each other, and there's no warning. A cut mirror comes apart too if another tab ticks something in it before the paste, though the page warns of that.
8. **Damaged notes can only be reached by the developer tools.** The page says that they'll be set aside, and offers no download.

The other gaps that I tried seem unlikely to hurt anyone. Only a script saved from two tabs closely enough to lose keys. Ungrouping nested twin mirrors filled the storage at the 18th press, and the page said so.

## 2027-01-08, a second review, at fe56f12

I drove the built page in Chromium, looking where the first review didn't, and found four bugs. None breaks SPEC.md's three rules or a proved one, and Undo takes back what the first two do, if it's noticed in time. The code hasn't changed since the first review, so its bug is still open.

What I tried:

- Ctrl Z inside dialogs, Back with a menu or a picker open, and commands from Ctrl K against their keys, on twin mirrors and hidden rows.
- Editing keys in the title, selections that begin inside a branch, a Russian layout, Caps Lock, and buttons pressed during composed input.
- Killing the browser a second after typing, which lost nothing. Typing in one tab and then at once in another, with 5,000 bullets.
- Downloading the notes, starting empty and adding them back. Several files at once, with a bad one among them.
- Searches in five scripts, typing in a row that's scrolled away, and taps and drags on an emulated phone.
- 30,000 bullets, where a key took 0.4 seconds. The slowest thing was folding 2,500 selected headings, at 4 seconds.

I tried no real phone, and no other browser.

### Bug 1: after Ctrl Z in a dialog, a command deletes or moves the wrong bullet

- **Input:** In the sample, type "!" at the end of "Launch the bakery’s website". Click in "Can we borrow the van on Saturday?". Press Ctrl K and then Ctrl Z, type "delete", and press Enter. It's the same if you type a letter in the dialog, and press Ctrl Z once too often.
- **Right answer:** "Can we borrow the van on Saturday?" is deleted, as it is without the Ctrl Z. That's the row that had the caret, and nobody chose another.
- **What it did:** It deleted "Launch the bakery’s website!", the row that was last typed in, with its whole branch. Only the message afterwards names it. The picker goes wrong too: after Ctrl G and Ctrl Z, its heading changes to the row that was last typed in, and a pick moves that one. And Ctrl Z in Search throws away what Redo had.

### Bug 2: Backspace in the title turns an open to-do into a note, unseen

- **Input:** In the sample, click in "Proofread the menu", and zoom in by Ctrl and full stop. Hold Backspace a moment longer than it takes to clear the title, type "Check prices", and zoom out. Home and one Backspace does it too.
- **Right answer:** It's still an open to-do, and the top says "6 open", or else the page shows or says that the checkbox has gone. In a row you see the box go. But the title draws no checkbox, and its count covers only what's beneath it, so this looks just like renaming. README.md gives no such rule.
- **What it did:** Nothing on the screen showed the loss. The bullet became a plain note in both checklists, and dropped out of every count, so the top said "5 open".

### Bug 3: Ungroup or Undo from Ctrl K can leave nothing selected, and the keys dead

- **Input:** In the sample, click in "Questions for Noor", press Ctrl D, and pick "Monday meeting", so that it's there twice. Click in the first of the two, press Ctrl K, and choose "Ungroup".
- **Right answer:** Its two children are selected, as TICKET.md and README.md say, and as they are after Ctrl Shift G.
- **What it did:** It ungrouped, but showed no selection and no caret, and Ctrl G did nothing. "Delete from here", from Ctrl K, then deletes the heading's other place, though nothing marks that row. Undo does the same without a mirror: select a row by Esc, delete it, click in "Someday", and choose "Undo" from Ctrl K. Ctrl Z selects the row that comes back, but this leaves no selection or caret, and typing is ignored.

### Bug 4: folding a selection drops most of it

- **Input:** In the sample, click in "Write the “About us” page", and Shift-click "Someday". That selects all three top rows. Press ←, and then →.
- **Right answer:** The three fold, stay selected, and unfold, as they do when the selection begins on a top row.
- **What it did:** They folded, but only the first stayed selected, so only that one unfolded.

### For the owner to decide

1. **A picker can't reach a bullet if 60 others with its words come first.** With "Agenda" under each of 70 weeks, Ctrl D and "Agenda" lists weeks 1 to 60, and says "Type to narrow them down". But "Agenda Week 70" finds nothing, so the newest meetings can't be picked. README.md's limits don't mention the 60.
2. **Back, with a picker open, changes which row it moves.** Zoom into a branch, press Ctrl G in one of its rows, go Back, and pick. The whole branch moves, and not the row. The picker's heading does change to say so.

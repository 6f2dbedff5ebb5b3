- Launch the bakery’s website
  - Goal: take orders online before the spring fair
  - Launch checklist {#1}
    - [x] Photograph the bread
    - [ ] Proofread the menu
    - [ ] Test a card payment
    - [ ] Ask Noor about delivery zones {#2}
  - [ ] Write the “About us” page
- Monday meeting
  - Here’s the same checklist again. Tick or type in either one, and both change.
  - Launch checklist {mirror of #1}
  - Questions for Noor
    - [ ] Ask Noor about delivery zones {mirror of #2}
    - [ ] Can we borrow the van on Saturday?
- Someday
  - [ ] Try a rye sourdough
  - [x] Fix the proofing drawer

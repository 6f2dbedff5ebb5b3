// Removing a heading, and keeping what's under it.
part of editor

// The rows that an ungrouping takes away, which are those that have children.
pub fn Run.headings(self, outline: Outline) -> List<Appearance> {
  claim every row: Appearance {
    result.has(row) == (@appearances(outline).has(row) and outline.children(row.item).size > 0)
  }

  @appearances(outline).filter(row => not outline.children(row.item).is_empty())
}

pub fn Editor.ungroup(edit self, run: Run) {
  spec before = old @outline
  spec parent = run.parent.item()
  spec siblings = before.children(parent)
  claim if run.headings(before).is_empty() { identical(self, old self) }

  // Each heading's children take its place, with their folds. No other row moves.
  claim @outline.children(parent)
    == siblings[..run.start]
      + before.nesting.ungrouped(siblings[run.start..run.end], run.skipped_offsets)
      + siblings[run.end..]
  claim keeps_other_children(before.nesting, @outline.nesting, [parent])
  claim gives_words_back(old self, @outline, run.headings(before))

  // Nothing that was under a heading is lost, either here or in the heading's other places.
  claim keeps_words(before, @outline)
  claim every row in siblings {
    keeps_branch(before.nesting, @outline.nesting, row.item) and every inner: Id {
      if before.nesting.holds(row.item, inner) { @outline.nesting.holds(parent, inner) }
    }
  }

  headings = run.headings(@outline)
  if headings.is_empty() { return }

  selection = @selection_after_ungrouping(run)
  @give_all_words_back(headings)
  @outline.nesting.ungroup(run.parent.item(), run.start, run.end, run.skipped_offsets)
  match selection {
    some(lifted) => @select(lifted)
    none => @land_near(Gap { parent: run.parent, at: run.start })
  }
}

// The children that aren't hidden, and the run's rows that stay, at the positions they will have.
// It can't go by their steps, which change when a child comes up beside a twin.
fn Editor.selection_after_ungrouping(self, run: Run) -> Run? {
  veil = @veil()
  steps = steps_under(@outline.nesting, run.parent.item())
  var is_selected = List<Bool>()
  for position in run.start..run.end {
    row = run.parent.then(steps[position])
    if run.has(position) and @child_count(row) > 0 {
      children = steps_under(@outline.nesting, row.item())
      is_selected.append(children.map(child => not veil.hides(row, child)))
    } else {
      is_selected.push(run.has(position))
    }
  }

  (first, last) = (try is_selected.find(true), try is_selected.find_last_where(each => each))
  var skipped_offsets = Set<Int>()
  for offset in 0..last - first {
    if not is_selected[first + offset] { skipped_offsets.add(offset) }
  }

  Run { parent: run.parent, start: run.start + first, end: run.start + last + 1, skipped_offsets }
}

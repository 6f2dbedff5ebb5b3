import ../rules/tally { Tally }

// How many to-dos are open, beside a ring that fills as they're done.
pub view TallyBadge(count: Tally, ...span) {
  if count.total() == 0 { return }

  <span
    class="tally"
    class.finished={count.open == 0}
    data-tip="{count.done} of {count.total()} done"
    ...
  >
    <svg viewBox="0 0 16 16" aria-hidden="true">
      <circle class="track" cx="8" cy="8" r="6"/>
      <circle
        class="progress"
        cx="8"
        cy="8"
        r="6"
        pathLength={count.total()}
        stroke-dasharray="{count.done} {count.total()}"
      />
    </svg>
    if count.open == 0 { "all done" } else { "{count.open.with_commas()} open" }
  </span>
}

// The small pictures of a verdict, which the list and a glitch's screen share.
import icons { Icon }
import ../../share/verdict { Status, Verdict }
import ./words

pub view StatusBadge(status: Status) {
  <span class="badge status-badge is-{status.name}">
    <Icon name={drawing(status)}/>{status.label}
  </span>
}

table drawing(status: Status) -> icons.Drawing {
  :open      => icons.circle_dashed
  :watching  => icons.hourglass
  :confirmed => icons.circle_check
  :reopened  => icons.rotate_ccw
}

// Has a segment for each failure that has to have been expected.
pub view Meter(verdict: Verdict) {
  <div
    class="meter is-{verdict.status.name}"
    role="img"
    aria-label="{verdict.expected.with_commas()} of {words.threshold(verdict.threshold)} expected failures"
  >
    for i in 0..verdict.threshold.units.ceil_div(100) {
      size = min(verdict.threshold.units - 100 * i, 100)
      filled = (verdict.expected.units - 100 * i).clamp(0, size)
      <span style.flex-grow="{size}"><span style.width="{100 * filled / size}%"></span></span>
    }
  </div>
}

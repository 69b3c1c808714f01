// A bar that divides the customers by where they stand on one purpose, and its legend.
import ../../src/coverage_replies { Tally }

pub view CoverageBar(tally: Tally, is_past: Bool) {
  <p class="headline">
    // It isn't known how many customers there were in the past, so that gets no percentage.
    if is_past {
      <strong>{tally.covered.with_commas()}</strong>
      " covered, of {tally.total.with_commas()} who had answered"
    } else {
      // This rounds down, so that it only says 100% if everyone is covered.
      <strong>"{tally.covered * 100 / max(tally.total, 1)}%"</strong>
      " covered: {tally.covered.with_commas()} of {tally.total.with_commas()}"
    }
  </p>
  <div class="bar" aria-hidden="true">
    for share in tally.shares if share.count > 0 {
      <span class="standing-{share.standing.name}" style.flex-grow="{share.count}"></span>
    }
  </div>
  <ul class="legend">
    for share in tally.shares if share.count > 0 {
      <li class="standing standing-{share.standing.name}">
        "{share.standing.label} {share.count.with_commas()}"
      </li>
    }
  </ul>
}

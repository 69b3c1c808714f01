// A bar that divides the customers by where they stand on one purpose, and its legend.
import ../../src/coverage { Tally }

pub view CoverageBar(tally: Tally) {
  <p class="headline">
    // This rounds down, so that it only says 100% if everyone is covered.
    <strong>"{tally.covered * 100 / max(tally.total, 1)}%"</strong>
    " covered: {tally.covered.with_commas()} of {tally.total.with_commas()}"
  </p>
  <div class="bar" aria-hidden="true">
    for share in tally.shares if share.count > 0 {
      <span class="standing-{share.standing.name}" style.flex-grow="{share.count}"></span>
    }
  </div>
  <ul class="legend">
    for share in tally.shares if share.count > 0 {
      <li class="standing standing-{share.standing.name}">
        "{share.standing.label} {share.count.with_commas()}"
      </li>
    }
  </ul>
}

// A load's outage as a bar: solid while it runs, and hatched while it goes short.
import ../rules/reports/track { Track }

// A share of a whole, for a width or a position.
pub fn percent(part: Int, whole: Int) -> F64 {
  if whole == 0 { 0.0 } else { F64(part) * 100.0 / F64(whole) }
}

pub view Strip(track: Track, ...div) {
  length = track.statuses.size

  <div class="strip" aria-hidden="true" ...>
    for span in track.spans() key span.from {
      <span
        class={if span.status is :running { "ran" } else { "missed" }}
        style.left="{percent(span.from, length)}%"
        style.width="{percent(span.until - span.from, length)}%"
      ></span>
    }
  </div>
}

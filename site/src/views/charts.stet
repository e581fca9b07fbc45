// The timeline's charts. Each is drawn in slots across and in its own unit up, and is then
// stretched to fit its row.
import ../rules/estate/load { Priority }
import ../rules/reports/levels { Level, highest }
import ../rules/reports/switching { Switching }
import ../rules/schedule/schedule { Slot }

// The outline of an area that holds each height for a whole slot.
fn stepped(heights: [Int]) -> Text {
  var points = "0,0"
  for at, height in heights { points.add(" {at},{height} {at + 1},{height}") }
  points + " {heights.size},0"
}

// The outline of an area that slopes from each height to the next.
fn sloped(heights: [Int]) -> Text {
  var points = "0,0"
  for at, height in heights { points.add(" {at},{height}") }
  points + " {heights.size - 1},0"
}

view Chart(label: Str, length: Size, top: Int, children: view(), ...svg) {
  <svg
    role="img"
    aria-label={label}
    viewBox="0 0 {length} {max(top, 1)}"
    preserveAspectRatio="none"
    ...
  >
    children()
  </svg>
}

fn watts_through(slot: Slot, through: Priority) -> Int {
  slot.running.sum(load => if Int(load.priority) <= Int(through) { load.watts } else { 0 })
}

pub view PowerChart(slots: [Slot], switchings: [Switching], top: Int) {
  ratings = switchings.map(switching => if switching.to is none { 0 } else { switching.rating })

  <Chart
    label="The power drawn, under the supply's rating"
    length={slots.size}
    top={top}
    class="power"
  >
    <polygon class="rating" points={stepped(ratings)}/>
    for switching in switchings key switching.at {
      if switching.starts.any(load => load.kick() > 0) {
        <line class="surge" x1={switching.at} x2={switching.at} y1="0" y2={switching.peak()}/>
      }
    }
    if slots.any(slot => slot.charging is not none) {
      <polygon
        data-tone="battery"
        points={stepped(switchings.map(switching => switching.watts()))}
      />
    }
    for through in [Priority.comfort, :important, :essential] key through {
      <polygon
        data-tone={through}
        points={stepped(slots.map(slot => watts_through(slot, through)))}
      />
    }
  </Chart>
}

pub view LevelChart(label: Str, levels: [Level]) {
  <Chart label={label} length={levels.size - 1} top={highest(levels)} class="level">
    <polygon class="left" points={sloped(levels.map(level => level.left))}/>
    <polygon class="reserved" points={sloped(levels.map(level => level.reserved))}/>
  </Chart>
}

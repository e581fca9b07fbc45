// The whole outage at a glance: the supply on top, and then a row for each load.
import ../outlook
import ../playback
import ../rules/estate/clock { time_after }
import ../rules/estate/estate { Outage }
import ../rules/estate/supply { Source }
import ../rules/reports/levels { Level, highest }
import ../rules/reports/track { charger_track }
import ../words
import ./charts { LevelChart, PowerChart }
import ./strip { Strip, percent }

pub view Timeline() {
  outage = outlook.plan.outage

  <section id="timeline" class="screen-only" aria-labelledby="timeline-title">
    <div class="section-head"><h2 id="timeline-title">"Timeline"</h2><Legend/></div>
    <div class="timeline panel">
      <Row label="" class="axis"><Axis outage={outage}/></Row>
      <Row label="Source"><Sources/></Row>
      <PowerRow/>
      <LevelRow label="Fuel" source={:generator} levels={outlook.fuel_levels}/>
      <LevelRow label="Battery" source={:battery} levels={outlook.charge_levels}/>
      if outlook.plan.schedule.supply.has_charger() { <ChargerRow/> }
      for track in outlook.tracks key track.load.id {
        if track.load.priority is :off { continue }
        <Row label={track.load.name} class="track" data-tone={track.load.priority}>
          <Strip track={track} data-tip={words.fate(track)}/>
        </Row>
      }
      <div class="overlay">
        <Playhead length={outage.length}/>
        if outlook.plan.first_essential_miss(:no_energy) is some(stop) {
          <div
            class="stop"
            class.late={stop.at * 2 > outage.length}
            style.left="{percent(stop.at, outage.length)}%"
          >
            <span>"Essentials stop"</span>
          </div>
        }
      </div>
    </div>
  </section>
}

view Playhead(length: Size) {
  <div class="playhead" style.left="{percent(playback.at, length)}%"></div>
}

view Legend() {
  <ul class="legend">
    <li><i class="key-missed"></i>"Goes short"</li>
    <li><i class="key-surge"></i>"Starting surge"</li>
    <li><i class="key-rating"></i>"Supply's rating"</li>
    <li><i class="key-reserve"></i>"Solid: reserved for essentials"</li>
  </ul>
}

view Row(label: Str, note: Str = "", children: view(), ...div) {
  <div class="lane" ...>
    <div class="lane-label"><span>{label}</span><small>{note}</small></div>
    <div class="plot">children()</div>
  </div>
}

// The slots between labels. Each choice divides a day, so midnight always has a label.
fn label_spacing(length: Size) -> Int {
  [1, 2, 4, 6, 12, 24].first_where(spacing => length <= spacing * 8) else clock.slots_per_day
}

view Axis(outage: Outage) {
  spacing = label_spacing(outage.length)

  for at in 0..outage.length {
    time = time_after(outage.start, at)
    if time % spacing != 0 { continue }
    <span class="tick" style.left="{percent(at, outage.length)}%">
      if time == 0 and at > 0 {
        <b>"Day {outage.day_of(at)}"</b>
      } else {
        "{words.time_of_day(time)}"
      }
    </span>
  }
}

view Sources() {
  length = outlook.switchings.size
  changes = outlook.switchings.filter(switching => switching.from != switching.to)

  <div class="sources">
    for index, change in changes key change.at {
      source = change.to else continue
      until = changes.get(index + 1)?.at else length
      <span
        data-tone={source}
        style.left="{percent(change.at, length)}%"
        style.width="{percent(until - change.at, length)}%"
      >
        <b>{source.label}</b>
      </span>
    }
  </div>
}

view PowerRow() {
  schedule = outlook.plan.schedule
  top = max(schedule.supply.rating(:generator), schedule.supply.rating(:battery))
  peak = outlook.switchings.map(switching => switching.peak()).max() else 0

  <Row label="Power" note="peak {words.power(peak)}" class="chart">
    <PowerChart slots={schedule.slots} switchings={outlook.switchings} top={top}/>
  </Row>
}

view ChargerRow() {
  track = charger_track(outlook.plan)

  <Row label="Charger" class="track charger" data-tone="battery">
    <Strip track={track} data-tip="Charges for {words.hours(track.ran())}"/>
  </Row>
}

view LevelRow(label: Str, source: Source, levels: [Level]) {
  (first, last) = (levels[0].left, levels[levels.size - 1].left)
  rise = if highest(levels) > max(first, last) {
    ", peak {words.amount(source, highest(levels))}"
  } else {
    ""
  }

  note = "{words.amount(source, first)} to {words.amount(source, last)}{rise}"

  <Row label={label} note={note} class="chart" data-tone={source}>
    <LevelChart label="{label} goes from {note}" levels={levels}/>
  </Row>
}

// Plays the outage out, half an hour at a time.
import icons { Icon }
import ../outlook
import ../playback
import ../rules/estate/clock { time_after }
import ../rules/estate/supply { Source }
import ../rules/reports/levels { Level, highest }
import ../rules/reports/switching { Switching }
import ../words
import ./scene { Scene }
import ./strip { percent }

pub view Player() {
  (outage, at) = (outlook.plan.outage, playback.at)
  switching = outlook.switchings[at]
  is_charging = outlook.plan.schedule.slots[at].charging is not none

  <section class="player screen-only" aria-label="The outage, played out">
    <div class="dials">
      <div class="clock">
        <b>{words.time_of_day(time_after(outage.start, at))}</b>
        <span>"Day {outage.day_of(at)}, {words.hours(at)} in"</span>
      </div>
      <PowerGauge switching={switching}/>
      <LevelGauge label="Fuel" source={:generator} levels={outlook.fuel_levels} at={at}/>
      <LevelGauge label="Battery" source={:battery} levels={outlook.charge_levels} at={at}/>
    </div>
    <Scene at={at}/>
    <div class="transport">
      <button on.click={playback.play_or_pause()}>
        if playback.is_playing {
          <Icon name={icons.pause}/>"Pause"
        } else {
          <Icon name={icons.play}/>"Play the outage"
        }
      </button>
      <input
        type="range"
        aria-label="Time in the outage"
        aria-valuetext={words.moment(outage, at)}
        min="0"
        max={outage.length - 1}
        value={at}
        on.input={playback.seek(value)}
      />
      <p class="news">
        {news(switching)}
        if is_charging { " The battery is charging." }
        if outlook.switching_list.any(entry => entry.at == at) {
          " " <a href="#switching-{at}">"See the steps."</a>
        }
      </p>
    </div>
  </section>
}

// What has just changed. It leaves out the pauses and the order that make a switching safe, so it
// mustn't read as something to do.
fn news(switching: Switching) -> Text {
  Switching { at, from, to, starts, stops, .. } = switching
  started = starts.filter(load => not stops.has(load)).map(load => load.name)
  stopped = stops.filter(load => not starts.has(load)).map(load => load.name)

  var sentences = List<Text>()
  if at == 0 { sentences.push("The grid has failed.") }
  if from != to and to is some(source) { sentences.push("The {source.name} takes over.") }
  if not stopped.is_empty() { sentences.push("Off: {stopped.join(", ")}.") }
  if not started.is_empty() and at > 0 { sentences.push("On: {started.join(", ")}.") }
  if sentences.is_empty() { "Nothing to switch." } else { sentences.join(" ") }
}

view PowerGauge(switching: Switching) {
  watts = switching.watts()

  if switching.to is some(source) {
    <Gauge
      label="On {source.name}"
      figure={words.power(watts)}
      note="peak {words.power(switching.peak())} of {words.power(switching.rating)}"
      pale={percent(switching.peak(), switching.rating)}
      solid={percent(watts, switching.rating)}
    />
  } else {
    <Gauge label="Nothing is on" figure="0 W" note="both sources are off" pale={0.0} solid={0.0}/>
  }
}

view LevelGauge(label: Str, source: Source, levels: [Level], at: Size) {
  (level, full) = (levels[at], highest(levels))

  <Gauge
    label={label}
    figure={words.amount(source, level.left)}
    note="{words.amount(source, level.reserved)} held for essentials"
    pale={percent(level.left, full)}
    solid={percent(level.reserved, full)}
    data-tone={source}
  />
}

view Gauge(label: Str, figure: Str, note: Str, pale: F64, solid: F64, ...div) {
  <div class="gauge" ...>
    <span>{label}</span>
    <b>{figure}</b>
    <div class="bar" aria-hidden="true">
      <i class="pale" style.width="{pale}%"></i>
      <i style.width="{solid}%"></i>
    </div>
    <small>{note}</small>
  </div>
}

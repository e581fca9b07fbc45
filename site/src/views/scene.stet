// The estate as a street, lit by whatever is on in the slot that's being shown.
import ../outlook
import ../rules/estate/clock { TimeOfDay, time_after }
import ../rules/estate/supply { Source }
import ../rules/reports/track { Status }
import ./pictures { LoadPicture, SourcePicture }
import ./strip { percent }

// Lagos is near the equator, so the sun rises at about 06:30 and sets at about 18:30 all year.
const sunrise = 13
const half_day = 24

type Sky = night | twilight | day

table sky_at(time: TimeOfDay) -> Sky {
  12..=14 or 36..=38 => :twilight
  15..=35            => :day
  else               => :night
}

table status_label(status: Status) -> Str {
  :running   => "on"
  :resting   => "off"
  :missed(_) => "going short"
}

pub view Scene(at: Size) {
  time = time_after(outlook.plan.outage.start, at)
  live_source = outlook.switchings[at].to

  <div class="scene" data-sky={sky_at(time)}>
    <SunOrMoon time={time}/>
    <div class="skyline"></div>
    <ul class="street" tabindex="0" aria-label="What's on">
      for source in Source.all key source {
        if outlook.plan.schedule.supply.rating(source) == 0 { continue }
        status: Status = if live_source == source { :running } else { :resting }
        is_charging = source is :battery and outlook.plan.schedule.slots[at].charging is not none
        <Plot name={source.label} status={status} is_charging={is_charging} data-tone={source}>
          <SourcePicture source={source} is_on={status is :running or is_charging}/>
        </Plot>
      }
      for track in outlook.tracks key track.load.id {
        status = track.statuses[at]
        <Plot name={track.load.name} status={status} data-tone={track.load.priority}>
          <LoadPicture kind={track.load.kind} is_on={status is :running}/>
        </Plot>
      }
    </ul>
  </div>
}

view Plot(name: Str, status: Status, is_charging: Bool = false, children: view(), ...li) {
  <li class.on={status is :running or is_charging} class.short={status is :missed(_)} ...>
    children()
    if is_charging {
      <span class="name">"{name} charging"</span>
    } else {
      <span class="name">{name}</span>
      <span class="sr-only">"is {status_label(status)}"</span>
    }
  </li>
}

// Each crosses the sky in an arc, in its own half of the day.
view SunOrMoon(time: TimeOfDay) {
  is_sun = clock.is_within(time, sunrise, half_day)
  across = percent((time - sunrise).floor_mod(half_day), half_day - 1)
  from_middle = across / 50.0 - 1.0

  <div
    key={is_sun}
    class={if is_sun { "sun" } else { "moon" }}
    style.left="{4.0 + across * 0.9}%"
    style.top="{0.5 + from_middle * from_middle * 2.5}rem"
  ></div>
}

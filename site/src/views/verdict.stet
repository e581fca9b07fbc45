// The answer that the caretaker came for: whether the essentials last, and how far the supply goes.
import icons { Icon }
import ../outlook
import ../rules/planner/plan { Plan }
import ../rules/planner/slot/rota { Miss }
import ../rules/reports/noise { noisy_slots }
import ../rules/reports/prognosis { Prognosis }
import ../rules/reports/track { Track }
import ../state
import ../words
import ./strip { percent }

type Mood = calm | good | wary | bad
data Finding { mood: Mood, headline: Text, detail: Text }

fn finding(prognosis: Prognosis, plan: Plan) -> Finding {
  match prognosis {
    :stops(stop, crowded) => running_out(plan, stop, crowded)
    :crowded(miss) => Finding {
      mood: :bad,
      headline: "Not every essential can run",
      detail: "{no_room(plan, miss)} Demote an essential, or change its hours.",
    }
    :waiting(loads) => Finding {
      mood: :wary,
      headline: "Not every essential gets its turn",
      detail: loads.map(load => left_waiting(Track(plan, load))).join("")
        + "Give a load set hours if it can't wait that long. {shortfall(plan)}",
    }
    :nothing_essential => Finding {
      mood: :calm,
      headline: "Nothing is essential yet",
      detail: "Put the loads that mustn't stop in the Essential column, and energy will be reserved for them.",
    }
    :lasts => Finding {
      mood: :good,
      headline: "The essentials last the whole {words.hours(plan.outage.length)}",
      detail: shortfall(plan),
    }
  }
}

fn running_out(plan: Plan, stop: Miss, crowded: Miss?) -> Finding {
  when = "{stop.load.name} goes first, {words.hours(stop.at)} into the {words.hours(plan.outage.length)} outage."
  also = if crowded is some(miss) { " {no_room(plan, miss)}" } else { "" }
  Finding {
    mood: :bad,
    headline: "The essentials would stop at {words.moment(plan.outage, stop.at)}",
    detail: "{when} The other columns stay off, since there's nothing to spare.{also}",
  }
}

fn no_room(plan: Plan, miss: Miss) -> Text {
  "At {words.moment(plan.outage, miss.at)}, starting {miss.load.name} would overload the supply."
}

fn left_waiting(track: Track) -> Text {
  gets = if track.ran() == 0 { "no turn" } else { "only {words.hours(track.ran())}" }
  "{track.load.name} gets {gets} before the grid is back. "
}

fn shortfall(plan: Plan) -> Text {
  first = plan.misses.min_by(miss => miss.at) else return "No other load goes short either."
  count = Set.of(plan.misses.map(miss => miss.load.id)).size
  "{count.with_noun("other load goes", "other loads go")} short, starting with {first.load.name} at {words.moment(plan.outage, first.at)}."
}

// This ends the verdict, whatever it has found.
fn noise_warning(plan: Plan) -> Text {
  noisy = noisy_slots(plan)
  first = noisy.first() else return ""
  " The generator runs for {words.hours(noisy.size)} in quiet hours, starting at {words.moment(plan.outage, first)}."
}

pub view Verdict() {
  live found = finding(outlook.prognosis, outlook.plan)

  <section class="verdict" data-mood={@found.mood} aria-label="Verdict">
    <div class="finding" role="status">
      match @found.mood {
        :calm => <Icon name={icons.info}/>
        :good => <Icon name={icons.shield_check}/>
        :wary => <Icon name={icons.hourglass}/>
        :bad => <Icon name={icons.triangle_alert}/>
      }
      <div><h2>{@found.headline}</h2><p>"{@found.detail}{noise_warning(outlook.plan)}"</p></div>
    </div>
    <Reach/>
  </section>
}

// A bar for each column, against a mark for the length of the outage.
view Reach() {
  length = state.estate.outage.length
  scale = max(length, outlook.reaches.map(reach => reach.lasts.slots).max() else 0)

  <figure class="reach screen-only">
    <figcaption>
      "How long the fuel and battery could carry each. The line is your outage."
    </figcaption>
    <dl>
      for reach in outlook.reaches key reach.through {
        is_raised = reach.cover is :this_outage
        <div data-tone={reach.through}>
          <dt>{words.carried(reach.through)}</dt>
          <dd class="bar" aria-hidden="true">
            <span style.width="{percent(if is_raised { length } else { reach.lasts.slots }, scale)}%"></span>
            <i style.left="{percent(length, scale)}%"></i>
          </dd>
          <dd class="figure" class.short={reach.is_short()}>
            if is_raised { "enough for " }
            {words.reach(reach, outlook.plan.outage)}
          </dd>
        </div>
      }
    </dl>
  </figure>
}

// How long the fuel and the battery would last, and what each demotion would add.
import ../estate/clock { longest_outage }
import ../estate/estate { Estate, Outage, ids_are_distinct }
import ../estate/load { Load, Priority, demoted }
import ../planner/column { draft_column, essential_column }
import ../planner/slot/rota { Miss }
import ../planner/tactic { Tactic }
import ../schedule/schedule { Schedule }
import ../specs/story { Story, order_is_ignored, story_of }

spec fn as_essentials(estate: Estate, through: Priority) -> [Load] {
  carried = estate.loads.filter(load => Int(load.priority) <= Int(through))
  carried.map(load => Load { ..load, priority: :essential })
}

// `slots` is how long the energy lasts. If `is_crowded`, that's only with some load left out at
// times, because the ratings have no room for it.
pub data Endurance { slots: Size, is_crowded: Bool }

// Whether a story has these columns all treated as essential, from when the grid fails, and first
// short of energy after this many slots. Any other shortfall until then must be owned up to.
spec fn shows_endurance(story: Story, estate: Estate, through: Priority, lasts: Endurance) -> Bool {
  stops = story.misses.filter(miss => miss.reason is :no_energy)
  story.supply == estate.supply
    and story.start == estate.outage.start
    and story.is_true(as_essentials(estate, through), min(lasts.slots + 1, longest_outage))
    and (lasts.slots == longest_outage or not stops.is_empty())
    and (every stop in stops { stop.at == lasts.slots })
    and lasts.is_crowded == story.misses.any(miss => miss.reason is not :no_energy)
}

spec fn is_shown(estate: Estate, through: Priority, lasts: Endurance) -> Bool {
  any schedule: Schedule {
    any misses: List<Miss> {
      shows_endurance(story_of(schedule, estate.outage.start, misses), estate, through, lasts)
    }
  }
}

// For how many slots a column and those to its left could all run, with nothing held back. They're
// planned as if they were all essential, so for the essentials this is just when the plan has them
// run out. It looks no further than the longest outage.
pub fn endurance(estate: Estate, through: Priority) -> Endurance {
  spec bare = estate.without_charger()
  claim result.slots <= longest_outage
  claim is_borne_out(estate, through, result) or is_borne_out(bare, through, result)

  plain = best_trial(estate.without_charger(), through)
  if not estate.supply.has_charger() or plain.has_energy_to_spare { return plain.best }
  thrifty = best_trial(estate, through)
  if thrifty.best.beats(plain.best) { thrifty.best } else { plain.best }
}

// A charger never shortens a figure.
pub proof fn charger_never_shortens(estate: Estate, through: Priority) {
  claim if endurance(estate, through) returns lasts
      and endurance(estate.without_charger(), through) returns without {
    not without.beats(lasts)
  }
}

// Quiet hours never shorten the essentials' figure, nor are they why it says that not all fit.
pub proof fn quiet_hours_never_shorten(estate: Estate, through: Priority) {
  spec loud = estate.without_quiet_hours()

  require is_only_essentials(estate, through)

  claim if endurance(estate, through) returns lasts and endurance(loud, through) returns without {
    not without.beats(lasts)
  }
}

spec fn is_borne_out(estate: Estate, through: Priority, lasts: Endurance) -> Bool {
  is_shown(estate, through, lasts)
    or (is_only_essentials(estate, through)
      and is_shown(estate.without_quiet_hours(), through, lasts))
}

// Lasting longer comes first, and then leaving nothing out.
fn Endurance.beats(self, other: Endurance) -> Bool {
  @slots > other.slots or (@slots == other.slots and other.is_crowded and not @is_crowded)
}

// If there's energy to spare for a week, there's no need to play that out with the charger.
data Trial { best: Endurance, has_energy_to_spare: Bool }

// Quiet hours are given up if that does better, as in the essentials' `plan_by`. Unlike there, a
// trial is only judged as far as its first lack, and they're always kept if a lower column is in
// it.
fn best_trial(estate: Estate, through: Priority) -> Trial {
  claim result.best.slots <= longest_outage and is_borne_out(estate, through, result.best)

  quiet = play_out(estate, through)
  is_ample = quiet.slots == longest_outage and not quiet.is_crowded
  if is_ample or not is_only_essentials(estate, through) {
    return Trial { best: quiet, has_energy_to_spare: quiet.slots == longest_outage }
  }

  loud = play_out(estate.without_quiet_hours(), through)
  Trial {
    best: if loud.beats(quiet) { loud } else { quiet },
    has_energy_to_spare: loud.slots == longest_outage,
  }
}

fn is_only_essentials(estate: Estate, through: Priority) -> Bool {
  estate.loads.all(load => load.priority is :essential or Int(load.priority) > Int(through))
}

fn play_out(estate: Estate, through: Priority) -> Endurance {
  claim result.slots <= longest_outage and is_shown(estate, through, result)

  proof ids_are_distinct(estate)
  carried = estate.loads.filter(load => Int(load.priority) <= Int(through))
  promoted =
    carried.sorted_by(load => Int(load.priority)).map(load => Load { ..load, priority: :essential })
  spec wanted = as_essentials(estate, through)
  prove is_permutation(promoted, wanted)

  start = estate.outage.start
  empty = Schedule(estate.supply, longest_outage)
  column = essential_column(promoted, start, empty, estate.supply.generator)
  tactic: Tactic = if estate.supply.has_charger() { :thrifty(0) } else { :rearranging }
  draft = draft_column(empty, column, tactic, column.none_busy(), extent: :until_first_lack)
  lasts = Endurance {
    slots: draft.first_lack else longest_outage,
    is_crowded: draft.misses.any(miss => miss.reason is :no_room),
  }

  spec story = story_of(draft.schedule, start, draft.misses)
  proof order_is_ignored(story, promoted, wanted, draft.planned(:until_first_lack))
  prove shows_endurance(story, estate, through, lasts)
  lasts
}

// `before` and `after` are the endurance of the column that the load would leave.
pub data Demotion { load: Load, to: Priority, before: Endurance, after: Endurance }

// It can be negative, if the load has been crowding out a hungrier one.
pub fn Demotion.gain(self) -> Int { @after.slots - @before.slots }

// What moving each of a column's loads one column to the right would do.
pub fn demotions_from(estate: Estate, priority: Priority) -> List<Demotion> {
  to = demoted(priority) else return []
  before = endurance(estate, priority)
  estate.column(priority).map(load => {
    var changed = estate
    changed.move(load.id, to, none)
    Demotion { load, to, before, after: endurance(changed, priority) }
  })
}

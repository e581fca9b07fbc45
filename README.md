# Backup Power Priority Board

A web page for the caretaker of a Lagos estate, who has to stretch one generator and a battery bank
across pumps, lights, gates and homes. It has no server, and keeps the board in the browser. It's
written in Stet, whose pages are experimental and have been tried mostly in Chromium.

    stet run --watch    # serves it at http://127.0.0.1:8080, and needs Node 22.15 or later
    stet test --scripts
    stet prove
    stet release        # writes the site to site/dist

## Using it

It opens on an example estate. The ⋯ menu starts an empty board or saves one to a file. Undo lasts
until the page is closed or reloaded.

1. Enter your generator, battery and any charger under **Equipment**, and then the outage, the fuel
   and the charge.
2. Add each load with its running power, starting surge and daily hours, and drag it to **Essential**,
   **Important**, **Comfort** or **Off**. From the keyboard, use Space and the arrows on its handle.
   The focus follows a card that's demoted or saved to another column, and after Remove it's on that
   column's "Add a load".
3. **Play the outage** to see what stays on, or read it all at once in the timeline.
4. If something goes short, the arrow on each card says how much longer its demotion would buy.
5. **Print** the switching list, which says what to switch, when, and in what order. Go by the list,
   since the player only says what has changed.

## The rules that it keeps

### Proved

These hold for every board. They're about the plan and its figures, and stop before those are put into
words or drawn. The files are in site/src/rules, apart from app.stet.

**Nothing proves that the plan makes the best use of the fuel and charge.** It may say that the
essentials stop when a cleverer plan would carry them. That it does as well as the yardstick is only
tested, and "Where it falls short" has the limits.

- **No planned start overloads the supply.** If the switching list is followed from the top, each
  line's surges, all at once and on top of what's already on, are within the connected source's rating.
  The source only changes with everything off. Each half hour ends up with just the planned loads on,
  at the power and surge that were entered, and the charger is only ever on the generator. Any charger
  is taken to be on when the grid fails, and the list begins by switching it off, and then every load.
  (steps.stet, plan.stet, schedule.stet)
- **Sharing a line loses no start.** The steps under each time name all of its starts, once each and
  in order. A shared line has up to four small loads of one column, and never the charger. No other
  split that keeps to this and to the rating has fewer lines, or fills an earlier line further.
  (steps.stet, batches.stet)
- **No plan uses fuel or charge that isn't there.** The battery is never below empty or above full,
  and no half hour draws more than it held as that began. The gauges follow just what the plan burns,
  stores and draws. With no generator they never have any fuel, left or held, and with no battery they
  never have any charge. (schedule.stet, bank.stet, levels.stet)
- **A lower column never costs an essential a half hour.** The essentials run and go short in the same
  half hours as if they were alone on the estate, though a lower column may change their source. They
  charge in the same ones too, unless there's an Important load. The one exception is a plan that leaves
  the charger off throughout, and they last as long in that, and are crowded out (left off for lack of
  room) as often. If they run out of energy, nothing else runs at all. A load that's Off never runs.
  (plan.stet, schedule.stet)
- **Comfort never runs in Important's place.** A Comfort load never runs in a half hour in which an
  Important load with no more running power and no more surge is reported off for low energy.
  (plan.stet)
- **"Held for essentials" is what they still need.** For fuel, that's what they and their charging have
  yet to burn. For charge, it's the least that the battery must have, given their charging to come.
  Neither is ever more than there is. If they run out, any leftovers count as held too. (levels.stet)
- **A charger never costs the essentials.** They last at least as long as with none. If it's a tie,
  they're crowded out no more often, and if that's a tie too, the generator runs no longer in quiet
  hours. If nothing is short and quiet hours are kept without it, it stays off and the plan is the same.
  It can leave a lower column with less, and that it ever helps is only tested. (plan.stet)
- **Quiet hours never cost the essentials.** They last at least as long as with none, and if it's a
  tie, they're crowded out no more often. If they would miss nothing without quiet hours, they miss
  nothing with them. (plan.stet)
- **An essential never goes short unreported.** One with set hours runs or is reported in just those
  hours. One that can wait is reported once the rest of its twelve hours is too short for what it's
  owed. Before that it only waits for the end of quiet hours, or while some source could start it on its
  own and run it for half an hour, if need be after charging. That doesn't promise it a turn, and the
  outage may end first. For the lower columns, the whole outage's hours are only tested. (story.stet,
  prospect.stet)
- **The verdict agrees with the plan.** It says that the essentials last just when there are some, none
  misses anything, and none is left waiting. A load is left waiting if it can wait, and gets no turn or
  is half an hour behind its daily hours' share of this outage. An amber verdict counts every such
  load. The verdict gives a stop just when an essential lacks energy in the plan, and gives the first
  such time. (prognosis.stet)
- **No noise is overlooked.** The verdict's warning counts just the half hours in which the plan runs
  the generator in quiet hours, once each. (noise.stet)
- **A shortfall's reason was true when its half hour was planned.** A load is only reported if no
  source that it may use had both the room and the energy, and "low energy" is never blamed if either
  source had both. (rota.stet, story.stet)
  - Room means starting everything from off: the columns to its left, and then its own in any order.
    So a motor that's already running still needs room for its surge. Charging that's booked takes room
    too, and keeps its half hour on the generator, but it never crowds out an essential.
  - Energy means what wasn't yet promised elsewhere, with only the charging booked by then. If the
    essentials run out, the other columns count as having none, and so does a Comfort load that's kept
    off for an Important one. So "low energy" can appear with fuel still in the tank.
  - An essential only lacks energy if no source that could start it could have carried the essentials
    that far by itself, counting the fuel for their charging. So a plan that ran nothing wouldn't pass.
- **"Enough for 27 h"** is when energy first runs short in a trial plan that treats a column and those
  to its left as essential, counted from when the grid fails. It counts as "not all fit" just when that
  trial leaves a load out for lack of room. A charger never shortens the time, for any column. Quiet
  hours never shorten Essential's, and if it's a tie, they aren't why it says "not all fit".
  (endurance.stet)
- **A lower column's heading never contradicts the plan.** It's red just when the plan reports a load
  short in that column or to its left. If its time covers the outage all the same, it adds the earliest
  shortfall. If its time doesn't and nothing is short, it says "this outage". (reach.stet)
- **A column's starting order works whenever any order would,** once the columns to its left are
  running. (starting.stet)
- **Planning an outage always ends.** (plan.stet)
- **The page asks before it replaces the board** with the example, an empty board or a file. (app.stet)

### Only tested

- **That no plan does worse than the yardstick,** for the essentials, their heading and Important. A
  slow model of it is compared with drawn estates.
- That rearranging for Important never has the generator running longer in quiet hours, and that the
  fuel which charging could save reaches it.
- That the first click on Print after typing prints the new list. test/print.mjs does that in Chromium.
- That the list, the player and the timeline say nothing of what a missing source holds.
- **The printed words.** A test caretaker obeys whole lists, of the example and of generated estates,
  checks each start and printed figure against the ratings, and must end up with the plan. The
  verdict must warn of just the quiet hours that the list broke. The player gives no orders of its own.
- That the peaks in the player and the timeline are the list's, and each line's color and wrapping.
- The wording of the verdict, that the page hands the rules the board that's shown, and all that it
  draws and saves. Page tests read the figures, lists and charts back.
- The headings' words and color as they're drawn, and which of two shortfalls at once they name.
- That the essentials' "enough for" is when the plan itself would stop, and only says "but not all
  fit" if a week's plan leaves one out. What each demotion buys.
- Where the focus goes after each button on the board, and each number field's refusals.
- That quiet hours are kept when giving them up wouldn't help. "Where it falls short" has an exception.
- That the board is saved in the area that outlasts a power cut. Killing the browser was tried by hand.
- That the lower columns' hours are all run or reported over the whole outage, that with enough
  supply nothing goes short, and that only an essential starts the generator in quiet hours.
- That a load is never paused just to start one in a lower column.
- That a lower column's charging never takes the room of its own loads, or the charge of a column to
  its left, and never has the generator running in quiet hours. That the essentials' only does that
  for the charger alone if they'd fare worse otherwise.
- When the charger runs, and how few the changeovers are. That it starts last and is paused first.
- The order of turns, the choice of source, and the formulas for fuel, charge, and the inverter's and
  the charger's losses, which the proofs take as given.

### Checked as it runs

Each entry and each board that's opened is checked: a surge is at least the running power, no two
loads share an id, and the figures are limited (1 MW, 100,000 L, seven days) to keep the sums from
overflowing. A number that's refused changes nothing, and the page says what its field takes, with the
range. Nothing proves that the page never panics, and the proofs say nothing of a call that does.

## How it plans

The brief leaves these open, so they're choices.

- **A surge is all that a load draws as it starts,** and not what it adds to its running power.
- **One source is connected at a time,** so the ratings don't add up, and everything is switched off
  and restarted at a changeover. That includes the essentials, even if it's made for a lower column.
- **A source whose rating is 0 isn't there,** and holds nothing. The fuel or charge that was entered for
  it is kept, for when it's back.
- The generator burns fuel just by running, and more for each kWh. The inverter loses 10%.
- The battery carries the generator's **quiet hours**, which only an essential may break. It also
  takes over when that saves fuel which a load needs. If an essential goes short, and would do better
  with no quiet hours, the essentials are planned without them. The essentials outrank quiet hours, so
  that's done even to gain half an hour. It's for the whole outage, unless they're shared out again as
  below. With no generator there are none.
- **Whenever the generator runs in quiet hours, the verdict ends by saying so,** whatever its color,
  and on paper too. It gives the total for the outage, and the first such moment.
- Time goes in half hours. Each column is planned for the whole outage before the next gets anything.
  Within a column, loads with set hours are served from the top down, and then those that can wait.
- **That order only holds within a half hour.** No energy is held back for a higher card, so a load
  that can wait may use up the fuel of one above it that's due later. The top essential doesn't outlast
  the others either, and the verdict names the first that stops.
- **If an essential lacks energy, the other columns stay off,** even if all that it lacks is charge for
  a motor that only the inverter can start, and the tank is full.
- **A running motor keeps needing room for its surge,** so it's switched off as "over the rating" when a
  column to its left takes that room.
- **A load that can wait** is owed half of its daily hours in each twelve, from when the grid fails.
  It avoids quiet hours, and takes turns of two hours or so if there isn't room for all. It only
  counts as short once no turn could make that up, so a short outage may end before its turn.
  Even an essential isn't hurried for that, and lower columns may run while it waits. The verdict is
  then amber, and giving the load set hours makes it run, if there's room for it. The verdict is amber
  and gives that advice even if it could never fit beside the other essentials.
- If loads share a name, the switching list adds each one's place on the board and what it draws.
- The essentials are started first. Within a column, the load whose surge is furthest above its
  running power goes first. Loads later in that order may be paused while a motor starts.
- **"Enough for 27 h"** is how long the fuel and battery could carry a column and those to its left
  if they were all treated as essential. If it leaves out loads that the ratings have no room for, it
  adds "but not all fit". **A demotion buys** the change in that figure for the column that the load
  leaves. If there's none, it "makes room" when the rest would then all fit.
- **For Important and Comfort that's only an estimate,** with no search, so it says "about". It lets
  them start the generator in quiet hours and share the essentials' turns, and the plan allows
  neither. So the plan can leave them short sooner, as it did in about one drawn estate in fifteen,
  typically by two hours but sometimes by days. It can also carry them for longer. The estimate is
  only checked against the chosen outage, so to be sure of another length, enter it.
- **Where the plan disagrees, the heading and the bar go by the plan.** If the estimate covers the
  outage and a load in that column or to its left is short, it's red and adds "but short from 00:00 on
  day 2 (quiet hours)" in place of "but not all fit". A tie goes to the leftmost column, and then to the
  highest card. If the estimate is too low and none is short, it says "enough for this outage". As on the
  cards, a load that's still waiting for its turn isn't short.

### When energy is short

**The yardstick:** the battery carries the half hours that only it can, and then the lightest of those
that it can, until its charge is spent. The generator carries the rest. It applies where the loads all
have set hours, and some source always has room for all that are due.

- **The essentials last at least as long as by the yardstick,** in the plan and in their heading. When
  one would go short of energy, the half hours so far are shared out again in that way, whether or not
  they can wait. That's tried with and without quiet hours, and the plan then keeps as many of those as
  it can. The lower columns' estimates are shared out too.
- **With no quiet hours, Important goes short no sooner than by the yardstick,** with the essentials
  carried to the end. If it goes short on any board, the planner works out all that it would want, and
  finds the sources that carry that furthest. It takes them if Important then goes short later, even
  if its loads get fewer hours in all. If there's no such gain, or it had first gone short for quiet
  hours, it only takes them if it's short no sooner and no longer, and no higher card pays for a lower.
- **Fuel that the essentials could save by charging is Important's.** If it's still short, the planner
  searches for the running and charging that carry it furthest, and then for few changeovers. It takes
  that if Important gains, goes short no sooner, and no load loses hours to the charger's room or for a
  lower card. The essentials keep their half hours, and a generator that's resting stays resting.
- **Comfort is kept off** wherever an Important load that takes no more is off for low energy. It's
  reported as low on energy too, or waits if it can.
- **A column that lacks nothing isn't rearranged.** But the charger's rules come first. It stays off if
  sharing out leaves nothing short or noisy without it, and it never makes the essentials noisier.

### Which loads share a line

- **Small loads of one column share a line of the switching list,** if they start one straight after
  another under the same time. They're switched on at the same moment. A load is small if its running
  power is 1,000 W or less, and a line has four at most. The charger always has a line of its own.
- **A line's peak is all of its surges at once,** on top of what's running. No start may overload the
  supply, so **a line ends early if one more surge would take it over the rating.** Three 500 W pumps
  that surge to 3 kW get two lines on an 8 kW generator. The player and the timeline show these peaks.
- The list has as few lines as that allows, and fills the earlier line first. Sharing never changes
  the plan, the order of the starts, or what's paused for them.

### When it charges

The charger is on or off for a whole half hour. It counts against the generator's rating and burns
fuel like a load with no surge. It stores 90% of what it draws, and any excess is lost. Charging ranks
with the column that it's for, and never takes the room of a load in that column or to its left. The
search for Important, above, places all the charging afresh, so the ways of choosing below don't apply
to it. Once it has had to give Important up, the charging is the essentials'.

- **It only charges for a half hour that lacks it.** That's one in which the battery would carry a
  load that the generator can't, or keep quiet hours, or save fuel. The plan then adds the charging to
  half hours where the column's own loads have left room. It prefers one that doesn't waste charge on
  a full battery. Then it takes one in which the generator is running anyway, then one that lengthens
  a run, and last a new run. Among equals it takes the latest one before.
- **In quiet hours it charges while an essential has the generator running anyway.** If that's
  because the battery is flat, it goes on for as long as the rest of the night needs, and then stops.
- **The essentials' quiet night comes before a lower column.** If charging keeps it quiet, a load that
  only the generator can carry loses those hours, though with no charger it would have had them.
- **The generator may run just to charge in quiet hours only if the essentials would otherwise fare
  worse,** by stopping sooner or being crowded out more often. That takes an unusual board, such as a
  flat battery and a night-time pump that only the inverter can start. The verdict warns of it.
- **To save fuel,** the battery carries any hours that are light enough to cost less that way. The
  generator runs with the charger until the battery is about full, or has enough for the rest of the
  outage. It isn't stopped unless the battery could carry those loads for an hour, or for two if it's
  for a lower column.
- **Each column is drafted several ways:** with no charging, with charging but no fuel saving, and
  saving fuel for the last 12 hours, day, two days, four days or all of the outage. The essentials
  take the first that lasts longest, is least crowded and is quietest. A lower column takes the one
  that leaves it least short, unless that would cost a higher card for the sake of a lower one. Beyond
  four extra changeovers a day, each has to buy it more than an hour of some load.
- **A lower column charges from what those to its left spare,** and may put their light hours on the
  battery to free fuel. If they're already charging, it may also charge just to save changeovers. A
  column to its right only gets any charge that's left over.
- **A lower column may borrow charge that the essentials need later,** if the charging that pays it
  back is booked and held. That charging then counts as the essentials' in what's held for them.
- **"Enough for"** and the demotions take the better of no charging and saving fuel throughout.

### Where it falls short

The planner doesn't look for the best plan, so a cleverer one may exist, and **more fuel or a larger
inverter can still make an estate worse.** These are the counts for 10,000 drawn estates of two to six
loads, from limits.tests. Half have a charger and a third have quiet hours.

| With | 2 L more fuel | 2 kW more inverter |
|-|-:|-:|
| The essentials stop sooner, having all had room | 0 | 19 |
| They stop sooner, where some had been crowded out | 0 | 139 |
| They fare the same, and Important goes short sooner | 14 | 29 |
| They fare the same, and Important is short for longer | 30 | 155 |

- A larger inverter lets in loads that had no room, and lets one that can wait take its turn sooner.
  Either uses energy sooner. It can also move the essentials' night to the battery, as more fuel can,
  and a lower column then can't start the generator.
- The essentials' drafts with a charger aren't shared out again, and don't get Important's search. So
  they're only sure to do as well as the yardstick does with no charging.
- Important's sources are only chosen ahead as far as its first shortfall. If that's an early quiet
  night, it can waste energy after it.
- **Comfort takes the sources as it finds them,** so it can be off for low energy when sharing out again
  would have carried it.
- A load that can wait goes on waiting while it has time to, even if sharing out again would run it now.
- Essentials that lack nothing keep their plan, even if it gives up quiet hours that sharing out again
  could have kept. The example does that at 50 h.
- A draft that saves fuel for only part of the outage is never used to last longer than both of those
  that "enough for" plays out. It would have gained an hour or less on 3 of 4,000 drawn estates.
- **Nothing warns of many changeovers.** A small battery on little fuel can mean one every half hour, if
  the essentials or Important last longer for it. So can a motor that only the inverter can start, under
  a green verdict. Even a large battery may take over for only an hour before the generator is needed.
- The essentials' charging stays in the plan even if a lower column then runs the generator more, and
  so leaves some of it unneeded.
- A load that can wait, and that only the inverter can start, only waits for a flat battery to be
  charged if it's essential. In a lower column it's reported short for that half hour.
- The charger stays off if nothing is short or noisy without it. So the essentials alone may leave it
  off where the whole board uses it, and one that can wait may then take its turn at another time.
- Going short later may cost Important some hours in all.
- A lower column may charge to save a changeover even if it's empty.
- Leaving a field sorts the demotions' table again, so a first click on a Demote there can miss. It does
  on Shop freezers in the example, after typing 30 L without Enter.
- It can't see a start that a thermostat or a float switch makes by itself, so leave a margin in the
  ratings.

Each load's demotion is played out for a week, so a change takes about 0.1 s to plan with 56 loads,
0.4 s with 112 and 2 s with 224. With 56 loads and a charger, a change to a week's outage takes 0.3 to
0.6 s, with the drawing. If all 56 are essential it's nearer 1 s, and up to 1.8 s if they're also
crowded and the fuel lasts for most of the week. The owner has accepted up to twice these times for
56 loads, and sharing out again usually adds a tenth to a third, and at most 80% on the boards tried.

## The code

In site/src, state.stet holds the saved estate, outlook.stet derives the rest, and views/ draws it. The
rules are in site/src/rules, with no page in them.

| Folder | What it does |
|-|-|
| estate | It describes what the caretaker entered. |
| schedule | It records what runs in each half hour, and refuses whatever there's no room or energy for. |
| planner | It drafts each column and chooses among the drafts. Begin with plan.stet. |
| planner/slot | It decides which of a column's loads get one half hour. |
| planner/energy | It proposes the charging, and which source carries each half hour. |
| reports | It works out the verdict, the gauges, "enough for" and the switching list. |
| specs | It says the rules again for the claims, and is never built. |
| testing | It has what the tests share. |

The spec functions, yardstick.tests and caretaker.tests check the code by saying things again, so they
mustn't be merged with it.

It uses Stet's look, sortable board, data table, dialogs, menus, toasts, notices, tooltips, shortcuts,
undo, file button and icons. It leaves out tabs, so that the switching list is always there to print.
The switching list isn't a data table, since it's a sequence of steps that mustn't be sorted, and the
timeline is drawn by hand, since there's no part for charts.

# Backup Power Priority Board

This is a web page for the caretaker of a Lagos estate. When the grid fails, he has to stretch one
generator and a battery bank across pumps, lights, gates and homes. He ranks those loads on a board,
and the page shows what stays on through the outage. It then prints a list of what to switch, when,
and in what order.

The page has no server, and keeps the board in the browser. It's written in Stet, whose pages are
experimental and have been tried mostly in Chromium. It needs Node 22.15 or later.

    stet run --watch       # serves the page at http://127.0.0.1:8080
    stet test --scripts    # runs the tests, some of them in Chromium
    stet prove             # proves the claims
    stet release           # writes the site to site/dist

## An example: a day on five litres

1. Open the page. A first visit shows Palm Grove Estate, where the grid fails at 19:00 for 24 hours.
   If you see another board, choose **Show the example** from the ⋯ menu, and then **Replace**.
   With 35 L of fuel, the verdict at the top is "The essentials last the whole 24 h".
2. Type 5 in **Fuel in the tank**, and press Enter. The verdict becomes "The essentials would stop
   at 07:30 on day 2", and the Essential column says "enough for 12½ h".
3. The arrow on each card says how much longer its column would last without it. Click **+15½ h** on
   Borehole pump. The pump moves to Important, Essential says "enough for 28 h", and the essentials
   last the whole outage again.
4. Click **Play the outage** to watch what stays on, or read it all at once in the timeline. The two
   blocks of flats get "3 h of 13 h: low energy".
5. Scroll down to the switching list, and click **Print**. The list begins like this:

       For 24 h from 19:00, with 5 L of fuel and 21.6 kWh in the battery.

       19:00
       1. Switch every load off.
       2. Start the generator, and change over to it.
       3. Switch on together: Main gate, Clinic fridge, CCTV, Street lights   peak 2.45 kW of 12.8 kW
       4. Switch on Borehole pump                                             peak 9.9 kW of 12.8 kW
       5. Switch on Sewage pump                                               peak 9.3 kW of 12.8 kW
       6. Switch on together: Shop freezers, Block A flats, Block B flats     peak 11.2 kW of 12.8 kW

## Planning your own estate

Choose **Start an empty board** from the ⋯ menu, which can also save a board to a file. Enter your
generator, battery and any charger under **Equipment**, and then the outage, the fuel and the
charge. Add each load with its running power, starting surge and daily hours, and drag it to
**Essential**, **Important**, **Comfort** or **Off**. At the switchboard, go by the printed list,
since the player gives no orders, and only says what has changed.

## What's proved, and what's only tested

The rules below that are marked *Proved* hold for every board. Chief among them are that no planned
start overloads the supply, that no plan spends energy that it doesn't have or that the essentials
need, and that the essentials never stop without the verdict saying when. The proofs are about the
plan and its figures. They stop before those are put into words or drawn, and they take the formulas
for fuel, charge and losses as given. Nothing proves that the page never panics, and the proofs say
nothing of a call that does.

**Nothing proves that the plan makes the best use of the fuel and charge.** It may say that the
essentials stop when a cleverer plan would carry them.

The rules that aren't marked are only tested, in these ways:

- The planner's choices are tested on boards that were worked out by hand, and on drawn estates. A
  slow model checks the yardstick that's described below.
- A test caretaker obeys the printed words of whole lists, checks each start and figure against the
  ratings, and must end up with the plan. The verdict must warn of just the quiet hours that he
  broke.
- Page tests read back the verdict, the headings, the cards, the player, the timeline and what's
  saved. They check the colors, the wrapping, the focus and each field's refusals, and run the
  example above.
- test/print.mjs clicks Print in Chromium, straight after typing. That a board outlasts a killed
  browser was only tried by hand.

## Rules and limits

A load is *short* when it's due and is left off, and *crowded out* when that's for lack of room
under the rating. The essentials *fare worse* if they stop sooner, or stop at the same time and are
crowded out more often. A proof covers the words from the bold ones up to its mark, and its files
are under site/src/rules.

### The supply

- One source is connected at a time, so the ratings don't add up. Everything is switched off and
  restarted at a changeover, including the essentials, even if it's made for a lower column.
- The generator burns fuel just by running, and more for each kWh. The inverter loses 10%. The
  battery takes over when that saves fuel which a load needs.
- **No plan uses fuel or charge that isn't there.** The battery is never below empty or above full,
  and no half hour draws more than it held as that began. The gauges follow just what the plan
  burns, stores and draws. *Proved in schedule.stet, bank.stet and levels.stet.*
- **A source whose rating is 0 isn't there,** so its gauge never has anything left or held. *Proved
  in levels.stet.* The page says nothing of what was entered for it, but keeps that for when it's
  back.
- Nothing warns of many changeovers. A small battery on little fuel can mean one every half hour, if
  the essentials or Important last longer for it. So can a motor that only the inverter can start,
  under a green verdict. Even a large battery may take over for only an hour before the generator is
  needed.

### Starts and the switching list

- A surge is all that a load draws as it starts, and not what it adds to its running power.
- **No planned start overloads the supply.** If the list is followed from the top, each line's
  surges, all at once and on top of what's already on, are within the connected source's rating. The
  source only changes with everything off. Each half hour ends up with just the planned loads on, at
  the power and surge that were entered. Any charger is taken to be on when the grid fails, so the
  list begins by switching it off, and then every load. *Proved in steps.stet, plan.stet and
  schedule.stet.*
- The plan can't see a start that a thermostat or a float switch makes by itself, so leave a margin
  in the ratings.
- The essentials are started first. Within a column, the load whose surge is furthest above its
  running power goes first. **That order works whenever any order would,** once the columns to its
  left are running. *Proved in starting.stet.*
- Loads later in the order may be paused while a motor starts, but never just for a lower column's.
- A running motor keeps needing room for its surge, so it's switched off as "over the rating" when a
  column to its left takes that room.
- **Small loads share a line, and no start is lost by that.** The steps under each time name all of
  its starts, once each and in order. A shared line has up to four loads of one column, each of
  1,000 W or less, and never the charger. No other split that keeps to this and to the rating has
  fewer lines, or fills an earlier line further. *Proved in steps.stet and batches.stet.*
- A line's loads are switched on at the same moment, so it ends early if one more surge would be too
  much. Three 500 W pumps that surge to 3 kW get two lines on an 8 kW generator. The player and the
  timeline show the lines' peaks. Sharing never changes the plan, the order or what's paused.
- If loads share a name, the list adds each one's place on the board and what it draws.

### Who gets power

- Time goes in half hours, and each column is planned for the whole outage before the next gets
  anything. **Planning an outage always ends.** *Proved in plan.stet.*
- **A lower column never costs an essential a half hour.** The essentials run and go short in the
  same half hours as if they were alone on the estate, though a lower column may change their
  source. They charge in the same ones too, unless there's an Important load. The one exception is a
  plan that leaves the charger off throughout, and they fare just the same in that. If they run out
  of energy, nothing else runs at all. A load that's Off never runs. *Proved in plan.stet and
  schedule.stet.*
- The other columns stay off even if all that an essential lacks is charge for a motor that only the
  inverter can start, and the tank is full.
- **"Held for essentials" is what they still need.** For fuel, that's what they and their charging
  have yet to burn. For charge, it's the least that the battery must have, given their charging to
  come. Neither is ever more than there is. If they run out, any leftovers count as held too.
  *Proved in levels.stet.*
- **Comfort never runs in Important's place.** A Comfort load never runs in a half hour in which an
  Important load with no more running power and no more surge is off for low energy. *Proved in
  plan.stet.* It's reported as low on energy too, or waits if it can.
- Within a column, loads with set hours are served from the top down, and then those that can wait.
  That order only holds within a half hour. No energy is held back for a higher card, so a load that
  can wait may use up the fuel of one above it that's due later. Nor does the top essential outlast
  the others.
- With enough supply, nothing goes short.

### Loads that can wait

- A load that can wait is owed half of its daily hours in each twelve, from when the grid fails. It
  takes turns of two hours or so if there isn't room for all.
- It only counts as short once no turn could make up what it's owed, so a short outage may end
  before its turn. Even an essential isn't hurried for that, and lower columns may run while it
  waits. It goes on waiting even if sharing the energy out again would run it now.
- If only the inverter can start it, it only waits for a flat battery to be charged if it's
  essential. In a lower column it's reported short for that half hour.

### Shortfalls and the verdict

- **An essential never goes short unreported.** One with set hours runs or is reported in just those
  hours. One that can wait is reported once the rest of its twelve hours is too short for what it's
  owed. Before that it only waits for the end of quiet hours, or while some source could start it on
  its own and run it for half an hour, if need be after charging. *Proved in plan.stet, by the rules
  in story.stet.* That the lower columns' hours are all run or reported is only tested.
- **A shortfall's reason was true when its half hour was planned.** A load is only reported if no
  source that it may use had both the room and the energy, and "low energy" is never blamed if
  either source had both. *Proved in rota.stet and story.stet, with these meanings:*
  - Room means starting everything from off: the columns to its left, and then its own in any order.
    Charging that's booked takes room too, and keeps its half hour on the generator, but it never
    crowds out an essential.
  - Energy means what wasn't yet promised elsewhere, with only the charging booked by then. If the
    essentials run out, the other columns count as having none, and so does a Comfort load that's
    kept off for an Important one. So "low energy" can appear with fuel still in the tank.
  - An essential only lacks energy if no source that could start it could have carried the
    essentials that far by itself, counting the fuel for their charging. So a plan that ran nothing
    wouldn't pass.
- **The verdict agrees with the plan.** It gives a stop just when an essential lacks energy, and
  gives the first that does. It says that the essentials last just when there are some, none misses
  anything, and none is left waiting. A load is left waiting if it can wait, and gets no turn or is
  half an hour behind its daily hours' share of this outage. An amber verdict counts every such
  load. *Proved in prognosis.stet.*
- An amber verdict advises giving the load set hours, which makes it run if there's room. It does so
  even if the load could never fit beside the other essentials.

### "Enough for", and what a demotion buys

- **"Enough for 27 h" is when energy first runs short** in a trial plan that treats a column and
  those to its left as essential, counted from when the grid fails. It counts as "not all fit" just
  when that trial crowds a load out. A charger never shortens the time, for any column. Quiet hours
  never shorten Essential's, and if it's a tie, they aren't why not all fit. *Proved in
  endurance.stet.* If not all fit, the heading adds "but not all fit".
- The trial looks a week ahead. It takes the better of sharing the energy out with no charging, and
  charging to save fuel throughout.
- Essential's time is when the plan itself would stop, and it only says "but not all fit" if a
  week's plan leaves one out.
- For Important and Comfort it's only an estimate, with no search, so it says "about". It lets them
  start the generator in quiet hours and share the essentials' turns, and the plan allows neither.
  So the plan can carry them for longer, or leave them short sooner. It's sooner in about one drawn
  estate in fifteen, typically by two hours but sometimes by days. The estimate is only checked
  against the chosen outage, so to be sure of another length, enter it.
- **A lower column's heading never contradicts the plan.** It's red just when the plan has a load
  short in that column or to its left. If its time covers the outage all the same, it adds the
  earliest shortfall. If its time doesn't and nothing is short, it says "enough for this outage".
  *Proved in reach.stet.*
- That shortfall reads as "but short from 00:00 on day 2 (quiet hours)", in place of "but not all
  fit". A tie goes to the leftmost column, and then to the highest card. A load that's still waiting
  for its turn isn't short. The bar beside the verdict says the same as the heading.
- A demotion buys the change in the time for the column that the load leaves. If there's no change,
  it "makes room" when the rest would then all fit.

### Quiet hours

- The battery carries the generator's quiet hours, and loads that can wait avoid them. Only an
  essential may start the generator then, and nothing that's done for a lower column has it running
  for longer in them. With no generator there are no quiet hours.
- **Quiet hours never cost the essentials.** They fare no worse than with none, and if they would
  miss nothing without quiet hours, they miss nothing with them. *Proved in promises.stet.*
- So if an essential goes short and would do better without them, even by half an hour, they're
  given up for the whole outage. Otherwise they're kept. Sharing the energy out again is tried both
  ways, and the plan then keeps as many quiet hours as it can.
- Essentials that lack nothing keep their plan, even if it gives up quiet hours that sharing out
  again could have kept. The example does that in an outage of 50 h.
- The charger runs in quiet hours while an essential has the generator running anyway. If that's
  because the battery is flat, it goes on for as long as the rest of the night needs. The generator
  only runs just to charge if the essentials would otherwise fare worse. That takes an unusual
  board, such as a flat battery and a night-time pump that only the inverter can start.
- The essentials' quiet night comes before a lower column. If charging keeps it quiet, a load that
  only the generator can carry loses those hours, though with no charger it would have had them.
- **No noise is overlooked.** The warning counts just the half hours in which the plan runs the
  generator in quiet hours, once each. *Proved in noise.stet.* It ends the verdict, whatever its
  color and on paper too, and gives the total and the first such moment.

### The charger

- The charger is on or off for a whole half hour. It counts against the generator's rating, and
  burns fuel like a load with no surge. It stores 90% of what it draws, and any excess is lost. It
  starts last and is paused first. **It's only ever on the generator.** *Proved in schedule.stet.*
- **A charger never costs the essentials.** They fare no worse than with none, and if they fare the
  same, the generator runs no longer in quiet hours. *Proved in promises.stet.* It can leave a lower
  column with less, and that it ever helps is only tested.
- **It stays off if nothing is short or noisy without it,** and the plan is then the same as with
  none. *Proved in promises.stet.* So the essentials alone may leave it off where the whole board
  uses it, and one that can wait may then take its turn at another time.
- Charging ranks with the column that it's for. It never takes the room of a load in that column or
  to its left, or the charge of a column to its left. A column to its right only gets what's left
  over.
- It only charges for a half hour that lacks it, in which the battery would carry a load that the
  generator can't, or keep quiet hours, or save fuel. It prefers a time that doesn't waste charge on
  a full battery. Then it takes one in which the generator is running anyway, then one that
  lengthens a run, and last a new run. Among equals it takes the latest one before.
- To save fuel, the battery carries any hours that are light enough to cost less that way. The
  generator runs with the charger until the battery is about full, or has enough for the rest of the
  outage. It isn't stopped unless the battery could carry those loads for an hour, or two for a
  lower column.
- Each column is drafted with no charging, with charging but no fuel saving, and saving fuel for the
  last 12 hours, day, two days, four days or all of the outage.
  - The essentials take the first draft that lasts longest, is least crowded and is quietest. One
    that saves fuel for only part of the outage is never used to outlast those that "enough for"
    plays out. That would have gained an hour or less on 3 of 4,000 drawn estates.
  - A lower column takes the draft that leaves it least short, unless a higher card would pay for a
    lower one. Beyond four extra changeovers a day, each has to buy more than an hour of some load.
- A lower column charges from what those to its left spare, and may put their light hours on the
  battery to free fuel. If they're already charging, it may charge just to save a changeover, even
  if it's empty.
- A lower column may borrow charge that the essentials need later, if the charging that pays it back
  is booked. That charging then counts as the essentials' in what's held for them.
- The essentials' charging stays in the plan even if a lower column then runs the generator more,
  and so leaves some of it unneeded.

### When energy is short

The plan is held to a *yardstick*: the battery carries the half hours that only it can, and then the
lightest of those that it can, until its charge is spent. The generator carries the rest. This
applies where the loads all have set hours, and some source always has room for all that are due.

- The essentials last at least as long as by the yardstick, in the plan and in their heading. When
  one would lack energy, the half hours so far are *shared out again* in that way, whether or not
  they can wait. Their drafts with a charger are neither shared out nor searched, so they're only
  sure to do as well as the yardstick does with no charging.
- With no quiet hours, Important goes short no sooner than by the yardstick, with the essentials
  carried to the end. If it goes short on any board, the planner works out all that it would want,
  and finds the sources that carry that furthest. It takes them if Important then goes short later,
  even if that costs it some hours in all. If there's no such gain, or it had first gone short for
  quiet hours, it only takes them if it's short no sooner and no longer, and no higher card pays for
  a lower.
- Fuel that the essentials could save by charging is Important's. If it's still short, the planner
  searches for the running and charging that carry it furthest, and then for few changeovers. This
  places all the charging afresh, and not in the ways above. It's taken if Important gains, goes
  short no sooner, and no load loses hours to the charger's room or for a lower card. Once Important
  has been given up, the charging is the essentials'.
- Important's sources are only chosen ahead as far as its first shortfall. If that's an early quiet
  night, it can waste energy after it.
- Comfort takes the sources as it finds them, so it can be off for low energy when sharing out again
  would have carried it.
- A column that lacks nothing isn't shared out again, though the charger's proved rules come first.

**More fuel or a larger inverter can still make an estate worse.** A larger inverter lets in loads
that had no room, and lets one that can wait take its turn sooner. Either uses energy sooner. It can
also move the essentials' night to the battery, as more fuel can, and a lower column then can't
start the generator. These counts are for 10,000 drawn estates of two to six loads, from
limits.tests. Half have a charger, and a third have quiet hours.

| With | 2 L more fuel | 2 kW more inverter |
|-|-:|-:|
| The essentials stop sooner, having all had room | 0 | 19 |
| They stop sooner, where some had been crowded out | 0 | 139 |
| They fare the same, and Important goes short sooner | 14 | 29 |
| They fare the same, and Important is short for longer | 30 | 155 |

### The page

- Each entry and each board that's opened is checked as the page runs. A surge is at least the
  running power, no two loads share an id, and the figures are limited to 1 MW, 100,000 L and seven
  days, to keep the sums from overflowing. A number that's refused changes nothing, and the page
  says what its field takes, with the range.
- **The page asks before it replaces the board** with the example, an empty board or a file. *Proved
  in site/src/app.stet.*
- The board is saved in the area of the browser that outlasts a power cut. Undo only lasts until the
  page is closed or reloaded.
- To move a card from the keyboard, use Space and the arrows on its handle. The focus follows a card
  that's demoted or saved to another column, and after Remove it's on that column's "Add a load".
- The first click on Print after typing prints the new list. But leaving a field sorts the
  demotions' table again, so a first click on a Demote there can miss. It does on Shop freezers in
  the example, after typing 30 L without Enter.
- Each load's demotion is played out for a week, so a change takes about 0.1 s to plan with 56
  loads, 0.4 s with 112 and 2 s with 224. With 56 loads and a charger, a change to a week's outage
  takes 0.3 to 0.6 s, with the drawing. If all 56 are essential it's nearer 1 s, and up to 1.8 s if
  they're also crowded and the fuel lasts for most of the week. Sharing out again usually adds a
  tenth to a third to these times, and can add 80%.

## The code

In site/src, state.stet holds the saved estate, outlook.stet derives the rest, and views/ draws it.
The rules are in site/src/rules, with no page in them.

| Folder | What it does |
|-|-|
| estate | It describes what the caretaker entered. |
| schedule | It records what runs in each half hour, and refuses what lacks room or energy. |
| planner | It drafts each column and chooses among the drafts. Begin with plan.stet. |
| planner/slot | It decides which of a column's loads get one half hour. |
| planner/energy | It proposes the charging, and which source carries each half hour. |
| reports | It works out the verdict, the gauges, "enough for" and the switching list. |
| specs | It says the rules again, and only claims use it. |
| testing | It has what the tests share. |

The spec functions, yardstick.tests and caretaker.tests check the code by saying things again, so
they mustn't be merged with it. A module's longer lemmas are in the proofs folder beside it.

It uses Stet's look, sortable board, data table, dialogs, menus, toasts, notices, tooltips,
shortcuts, undo, file button and icons. It leaves out tabs, so that the switching list is always
there to print. The switching list isn't a data table, since it's a sequence of steps that mustn't
be sorted, and the timeline is drawn by hand, since there's no part for charts.

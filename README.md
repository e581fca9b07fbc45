# Backup Power Priority Board

A web page for the caretaker of a Lagos estate, who has to stretch one generator and a battery bank
across pumps, lights, gates and homes. It has no server, and keeps the board in the browser. It's
written in Stet, whose pages are experimental and have been tried mostly in Chromium.

    stet run --watch    # serves it at http://127.0.0.1:8080, and needs Node 22.15 or later
    stet test
    stet prove
    stet release        # writes the site to site/dist

## Using it

It opens on an example estate. The ⋯ menu starts an empty board or saves one to a file.

1. Enter your generator and battery under **Equipment**, and then the outage, the fuel and the charge.
2. Add each load with its running power, starting surge and daily hours, and drag it to **Essential**,
   **Important**, **Comfort** or **Off**. From the keyboard, use Space and the arrows on its handle.
3. **Play the outage** to see what stays on, or read it all at once in the timeline.
4. If something goes short, the arrow on each card says how much longer its demotion would buy.
5. **Print** the switching list, which says what to switch, when, and in what order.

## The rules that it keeps

**Open question.** An essential that can wait is only short once no turn could make up its hours. So
a short outage can end while it's still waiting for room or for the end of quiet hours, and the page
then says that the essentials last, adding that the load gets no turn if it has had none. Should that
count as going short? Giving the load set hours makes it count.

### Proved

These hold for every board, of the code in site/src/rules. The proofs are about calls that return.

- **No planned start overloads the supply.** Follow the switching list's steps from the top. Each
  load's surge, on top of all that's on by then, is within the connected source's rating, and the
  step has those figures. The source only changes with everything off, and each half hour ends up
  with just the planned loads on. Those are the board's own, with the power and surge that were
  entered. The proof stops at the steps, before they're put into words. (steps.stet, plan.stet)
- **Lower columns never use the essentials' energy.** The essentials run, go short and stop just as
  they would if they were alone on the estate, and no plan uses more fuel or charge than there is. If
  the essentials run out of energy, nothing else runs. A load that's Off never does. The reserve on
  the gauges is what the essentials have still to draw, and the dregs too if they run out.
  (plan.stet, schedule.stet, levels.stet)
- **An essential never goes short unreported.** One with set hours runs or is reported in just those
  hours. One that can wait is never left owed more than the rest of its twelve hours could give it,
  even if the outage ends partway through them. Unless it's holding out for the end of quiet hours,
  it only waits while some source could start it and pay for half an hour of it. That doesn't promise
  the turn: if the energy goes first, it's reported then. (story.stet, prospect.stet)
- **The verdict is true.** It's that the essentials last just when there are some and none misses
  anything, and then each has its hours as above. It gives a stop just when one lacks energy, and
  that's the first time that one does. (prognosis.stet)
- **The reason for a shortfall is true.** A load is only reported if no source that it may use has
  both the energy, and the room in any order of starting its column. That's judged as its half hour
  is planned, and if the essentials run out, the other columns count as having no energy. For an
  essential it's also proved of the finished plan, so a planner that ran nothing wouldn't pass: a
  lack of energy means that no source which could start it could have carried the essentials that
  far by itself, and quiet hours are never the reason. (rota.stet, story.stet)
- **"Enough for 27 h"** is the first lack of energy in a plan that keeps those promises to a column
  and those to its left, counted from when the grid fails. (endurance.stet)
- A column's starting order works whenever any order would, and planning an outage always ends.

### Only tested

- **The printed words.** A test caretaker obeys whole lists, of the example and of generated estates,
  checks each start and printed figure against the ratings, and must end up with the plan.
- The wording of the verdict, that the page hands the rules the board that's shown, and all that it
  draws and saves. Page tests read the figures, lists and charts back.
- That the times shown are when the plan itself would stop, and what each demotion buys.
- That the lower columns' hours are all run or reported over the whole outage, that with enough
  supply nothing goes short, and that only an essential starts the generator in quiet hours.
- That a load is never paused just to start one in a lower column.
- The order of turns, the choice of source, and the formulas for fuel, charge and the inverter's
  loss, which the proofs take as given.

### Checked as it runs

Each entry and each board that's opened is checked: a surge is at least the running power, no two
loads share an id, and the figures are limited (1 MW, 100,000 L, seven days) to keep the sums from
overflowing. Nothing proves that the page never panics.

## How it plans

The brief leaves these open, so they're choices.

- **A surge is all that a load draws as it starts,** and not what it adds to its running power.
- **One source is connected at a time,** so the ratings don't add up, and everything is switched off
  and restarted at a changeover. That includes the essentials, even if it's made for a lower column.
- The generator burns fuel just by running, and more for each kWh. The inverter loses 10%, and the
  battery is never recharged.
- The battery carries the generator's **quiet hours**, which only an essential may break. It also
  takes over when that saves fuel which a load needs.
- Time goes in half hours. Each column is planned for the whole outage before the next gets anything.
  Within a column, loads with set hours are served from the top down, and then those that can wait.
- **A load that can wait** is owed half of its daily hours in each twelve, from when the grid fails.
  It avoids quiet hours, and takes turns of two hours or so if there isn't room for all. It only
  counts as short once no turn could make that up, so a short outage may end before its turn.
- If loads share a name, the switching list adds each one's place on the board and what it draws.
- The essentials are started first. Within a column, the load whose surge is furthest above its
  running power goes first. Loads later in that order may be paused while a motor starts.
- **"Enough for 27 h"** is how long the fuel and battery could carry a column and those to its left
  if they were all treated as essential. It leaves out loads that the ratings have no room for.
  **A demotion buys** the change in that figure for the column that the load leaves.

The planner is greedy, so a cleverer plan may exist. It can't see a start that a thermostat or a float
switch makes by itself, so leave a margin in the ratings.

## The code

site/src/rules has the rules, with no page in them, and plan.stet is the place to begin. Only
claims use its hours.stet, prospect.stet and story.stet, which say the rules apart from the planner
and mustn't be merged with it. Its proofs/ has the longer lemmas. In site/src, state.stet holds
the saved estate, outlook.stet derives the rest, and views/ draws it.

It uses Stet's look, sortable board, data table, dialogs, menus, toasts, tooltips, shortcuts, undo,
file button and icons. It leaves out tabs, so that the switching list is always there to print. The
switching list isn't a data table, since it's a sequence of steps that mustn't be sorted, and the
timeline is drawn by hand, since there's no part for charts.

# Backup Power Priority Board

A web page for the caretaker of a Lagos estate, who has to stretch one generator and a battery bank
across pumps, lights, gates and homes. It has no server, and keeps the board in the browser. It's
written in Stet, whose pages are experimental and have been tried mostly in Chromium.

    stet run --watch    # serves it at http://127.0.0.1:8080, and needs Node 22.15 or later
    stet test
    stet prove
    stet release        # writes the site to site/dist

## Using it

It opens on an example estate. The ⋯ menu starts an empty board or saves one to a file.

1. Enter your generator and battery under **Equipment**, and then the outage, the fuel and the charge.
2. Add each load with its running power, starting surge and daily hours, and drag it to **Essential**,
   **Important**, **Comfort** or **Off**. From the keyboard, use Space and the arrows on its handle.
3. **Play the outage** to see what stays on, or read it all at once in the timeline.
4. If something goes short, the arrow on each card says how much longer its demotion would buy.
5. **Print** the switching list, which says what to switch, when, and in what order.

## The rules that it keeps

These are proved for every board, of the code in site/src/rules. The proofs are about calls that
finish, and the entries are limited (1 MW, 100,000 L, seven days) to keep the sums from overflowing.

- **No planned start overloads the supply.** In the switching that the list is printed from, each
  load's surge, on top of all that's running by then, is within the rating of the connected source.
  Each switching leads from one half hour's loads to the next's. (switching.stet, schedule.stet)
- **Lower columns never use the essentials' energy.** The essentials run in just the half hours that
  they would if they were alone on the estate, and no plan uses more fuel or charge than there is. If
  the essentials run out of energy, nothing else runs. A load that's Off never does. (plan.stet)
- **An essential with set hours never loses any of them unreported,** and the time given for the
  essentials' stop is the earliest that's reported for lack of energy. (plan.stet)

A planner that ran nothing and reported it all would keep those rules too. So these matter as much,
and are only tested, by examples and on generated estates:

- With enough supply nothing goes short, and each day's hours are all either run or reported, for
  loads that can wait too. The reason that's given for a shortfall is tested by examples.
- A column's starting order works whenever any order would, and a load is never paused just to start
  one in a lower column.
- The time shown for the essentials alone is when the plan has them stop. The turns, the choice of
  source, the other columns' times and the demotions are tested by examples.
- All that the page draws, prints and saves. Page tests read the figures, lists and charts back.

## How it plans

The brief leaves these open, so they're choices.

- **A surge is all that a load draws as it starts,** and not what it adds to its running power.
- **One source is connected at a time,** so the ratings don't add up, and everything is switched off
  and restarted at a changeover. That includes the essentials, even if it's made for a lower column.
- The generator burns fuel just by running, and more for each kWh. The inverter loses 10%, and the
  battery is never recharged.
- The battery carries the generator's **quiet hours**, which only an essential may break. It also
  takes over when that saves fuel which a load needs.
- Time goes in half hours. Each column is planned for the whole outage before the next gets anything.
  Within a column, loads with set hours are served from the top down, and then those that can wait.
- **A load that can wait** is owed half of its daily hours in each twelve, from when the grid fails.
  It avoids quiet hours, and takes turns of two hours or so if there isn't room for all. It only
  counts as short once no turn could make that up, so a short outage may end before its turn.
- The essentials are started first. Within a column, the load whose surge is furthest above its
  running power goes first. Loads later in that order may be paused while a motor starts.
- **"Enough for 27 h"** is how long the fuel and battery could carry a column and those to its left
  if they were all treated as essential. It leaves out loads that the ratings have no room for.
  **A demotion buys** the change in that figure for the column that the load leaves.

The planner is greedy, so a cleverer plan may exist. It can't see a start that a thermostat or a float
switch makes by itself, so leave a margin in the ratings.

## The code

site/src/rules has the rules, with no page in them, and plan.stet is the place to begin. In site/src,
state.stet holds the saved estate, outlook.stet derives the rest, and views/ draws it.

It uses Stet's look, sortable board, data table, dialogs, menus, toasts, tooltips, shortcuts, undo,
file button and icons. It leaves out tabs, so that the switching list is always there to print. The
switching list isn't a data table, since it's a sequence of steps that mustn't be sorted, and the
timeline is drawn by hand, since there's no part for charts.

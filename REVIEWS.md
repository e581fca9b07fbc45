# Reviews

## 2027-01-09, of 3a4dc90

Two bugs, both on boards with a charger. No overload, overdrawn source, panic or lost board was found.

Every case below was seen in the built page, in Chromium. Unless it says otherwise, the generator
burns 0.9 L/h idling and 0.25 L/kWh, there are no quiet hours, and a load runs all day with no surge.

### Bugs, worst first

**1. More fuel in the tank leaves an Important load dark for the whole outage.**

- Input: an 8 kW generator, a full 5 kWh battery, a 3 kW inverter and a 3 kW charger, for 48 h from
  12:00. Essential has Gate (500 W). Important has Flats (500 W, 12 h a day from 18:00). Enter 25 L of
  fuel, and then 30 L.
- Right answer: Flats gets all 24 h with 30 L. It does with 25 L, and that list can be followed just as
  well with 5 L more in the tank.
- What it did: from 25 to 29 L it says "Gets all 24 h". With 30 L it says **"0 h of 24 h: low energy"**,
  holds 29.9 L for Gate alone, and heads the column "enough for about 71½ h, but short from 18:00 (low
  energy)". Flats gets 8 h with 31 L, all 24 h with 38 L, and 19 h with 39 L.
- So a caretaker who buys fuel is told to black out the homes for both nights. Adding 5 L took
  Important from whole to short of energy on 74 of 20,000 small drawn estates.

**2. Comfort runs in full while the same load in Important is off for "low energy".**

- Input: an 8 kW generator with 35 L, a 20 kWh battery at 50%, a 5 kW inverter and a 2 kW charger, for
  72 h from 06:00. Essential has Gate (500 W), Important has Flats (200 W), and Comfort has Shop (200 W).
- Right answer: Flats gets all 72 h, and any shortfall is Shop's. The two are alike, so swapping their
  names in the printed list does it. The board says that Comfort gets "whatever is left".
- What it did: **Flats gets "49 h of 72 h: low energy", and Shop "Gets all 72 h".** From 03:30 on day 3
  Flats is off and Shop stays on. Demoting Shop to Off still leaves Flats with 49 h.
- It happens in one day too. Take a 5 kW generator with 30 L, a flat 20 kWh battery, a 3 kW inverter
  and a 3 kW charger, for 24 h from 06:00. Essential has Gate (500 W). Important has Homes (2,000 W) and
  Freezer, and Comfort has Shop, both of which are 800 W, 6 h a day, and can wait. Freezer gets "3 h of
  6 h: low energy", Shop gets all 6 h, and 8.2 L is left at the end.

### For the owner to decide

README.md or the page allows each of these, but they could hurt.

1. **Should the page say that the essentials stop, when a simple plan would carry them?** Take an 8 kW
   generator with 12 L, a full 10 kWh battery, a 3 kW inverter and no charger, for 32 h from 21:00.
   Essential has CCTV (200 W) and Lights (800 W, 8 h from 18:00). It says that they stop after 28 h.
   Giving the generator the first 10 h of Lights, and the battery all the rest, lasts the 32 h with
   2.4 kWh to spare. Of 579 drawn estates that stop, with set hours and no charger, 38 could last
   longer, one by 17 h. Demoting an essential also shortened the rest's time on 24 of 15,000.
2. **Should everything else stay off because one essential lacks charge?** Take a 3 kW generator with
   100 L, a flat 5 kWh battery, a 5 kW inverter and no charger, for 24 h from 18:00. Essential has Gate
   (200 W) and Pump (1,000 W, surge 4,000 W, 1 h from 07:00), which only the inverter can start.
   Important's Flats (1,000 W) gets nothing, "since there's nothing to spare", and 77.2 L is left.
3. **Should the top essential outlast the others?** With an 8 kW generator, 5 L, a full 5 kWh battery and
   a 5 kW inverter, for 24 h from 12:00, put Clinic fridge (150 W, surge 750 W) above Borehole pump
   (2,200 W, surge 4,000 W, 12 h from 12:00). The pump uses up the energy, and the fridge stops after
   11 h. The verdict names only the pump, and the board says "Higher in a column goes first".
4. **Should a running motor be stopped for a surge that it no longer needs?** Take a 5 kW generator with
   100 L and no battery, for 4 h from 17:00. Important has Pump (1,000 W, surge 4,800 W, 4 h from
   17:00), and Essential has Lights (600 W, 12 h from 18:00). At 18:00 the list switches Pump off as
   "over the rating", though the two would draw 1.6 kW.
5. **Should an essential that can never fit be red?** With that generator, for 8 h from 12:00, Essential
   has Flats (3,000 W) and Pump (2,500 W, 4 h a day, can wait). The verdict is amber, and advises
   giving Pump set hours, which can't help.
6. **Should a charger put quiet hours before a lower column's whole night?** Take a 5 kW generator with
   100 L, quiet from 23:00 to 05:00, a flat 5 kWh battery and a 1 kW inverter, for 6 h from 22:00.
   Essential has Lights (500 W, 12 h from 23:00), and Important has Flats (1,500 W). With no charger
   Flats gets all 6 h, and the generator runs for 5 h of quiet hours. With a 4 kW one Flats gets none.
7. **Should the list begin by switching the charger off?** It names the charger before "Switch every
   load off" at a changeover, but not when the grid fails, where only the footnote says to keep it off.
   If a 4 kW one were left on in the example, the 11.2 kW line at 19:00 would come to 15.2 kW of 12.8.

### What else was tried

- About 90,000 drawn estates through the rules, changing one thing at a time: the fuel, the charge, the
  charger, the battery, or a load. On 25,000 of them, a separate model redid each half hour's surges,
  fuel and charge, and checked that every set hour was run or reported. It agreed throughout. On
  30,000, Essential's heading always agreed with the plan's stop.
- In the page: dragging, double clicks, editing, Undo, two tabs, the same file twice, a file cut short,
  full storage and a crashed browser. Also numbers in six languages, odd and repeated names, a phone's
  width, printing from dark mode, no supply at all, and the largest figures. A change to a week with
  224 loads and a charger took under 3 s.

## 2027-01-09, of 16b20fb

A second look at the same code, mostly at boards with no charger. Four more bugs, of which the first
two matter. Nothing panicked, and no board was lost.

Every case was seen in the built page, in Chromium. Unless it says otherwise, there's **no charger**,
and the other defaults are those of the review above.

### Bugs, worst first

**1. With a larger inverter the essentials stop, where with a smaller one they last.**

- Input: a 5 kW generator with 23 L and a full 10 kWh battery, for 48 h from 12:00. Essential has Gate
  (200 W) and Pump (1,000 W, surge 3,000 W, 6 h from 18:00). Enter a 2 kW inverter, and then a 3 kW one.
- Right answer: they last the 48 h with either. The list for 2 kW can be followed just as well with 3 kW,
  since the inverter's rating doesn't change its losses.
- What it did: with 2 kW, "The essentials last the whole 48 h", "enough for 63½ h", and 3.9 kWh is left.
  With 3 kW or 5 kW, **"The essentials would stop at 01:00 on day 3"**, "enough for 37 h", and the list
  leaves Gate dark for the last 11 h.
- The example also drops from 51 h to 48½ h with a 10 kW inverter. Adding 2 kW to the inverter brought
  the stop forward on 765 of 40,000 drawn estates of up to three essentials, 450 of them with no charger.
  Question 1 above asks whether a cleverer plan is wanted. Here the page has that plan, and loses it.

**2. With no charger too, more fuel blacks out Important, and Comfort runs in its place.** The review
above and README.md only say this of boards with a charger, so mending those may not mend this.

- Input: an 8 kW generator with 15 L, a full 10 kWh battery and a 2 kW inverter, for 24 h from 06:00.
  Essential has Gate (200 W). Important has Flats, and Comfort has Shop, both 2,000 W for 12 h from 18:00.
- Right answer: Flats gets at least the 9½ h that it gets with 14 L, and any shortfall is Shop's first.
  The two are alike, and the board says that Comfort gets "whatever is left".
- What it did: **Flats gets "2 h of 12 h: low energy", and Shop gets 9½ h.** The list says "Switch off
  Flats" at 20:00, and keeps the generator running for Shop until 03:30. With Shop in Off, Flats still
  gets 2 h.
- Two loads are enough. Take that generator and battery with a 3 kW inverter, for 24 h from 00:00, with
  Gate and with Flats at 3,000 W for 6 h from 18:00. With 19 L, Flats "Gets all 6 h". With 20 L it gets
  **"1½ h of 6 h: low energy"**, and 8.8 kWh is left.
- It shows in the example, with 55 L for 48 h. At 09:30 on day 3 the list starts the generator and runs
  Comfort's Block A ACs (3.5 kW), while Important's Shop freezers (900 W) are off for "low energy".

**3. Print does nothing if it's the first click after typing the fuel.**

- Input: in the example, in a window 1,400 px wide, type 30 in "Fuel in the tank" without pressing
  Enter. Scroll down, and click Print.
- Right answer: it prints the list for 30 L.
- What it did: it took the 30 L, the page jumped by 84 px under the pointer, and nothing was printed or
  said. That happened for five of the six amounts that I tried.

**4. An estate with "No battery" is told how much charge it has.**

- Input: in the example, set the inverter to 0, as its hint says ("0 if there's no battery"). Enter 10 L.
- Right answer: no charge is shown or held, since the page itself says "No battery".
- What it did: the printed list is headed "with 10 L of fuel and **21.6 kWh in the battery**", and ends
  with "21.6 kWh of charge left". The player says "21.6 kWh held for essentials", just under the verdict
  that they stop after 7½ h. The plan itself rightly uses none of it.

### For the owner to decide

1. **Should a load that can wait use up the fuel of a higher card with set hours?** Take an 8 kW
   generator with 13 L and no battery, for 12 h from 12:00. Essential has Gate (200 W). Important has
   Flats (1,000 W, 6 h from 18:00) above Pump (2,000 W, 6 h a day, can wait). Pump gets its 3 h at noon,
   and Flats gets "0 h of 6 h". The board says "Higher in a column goes first", and README.md that set
   hours are served before loads that can wait, but both only hold within a half hour.
2. **Should a list with a changeover every half hour come with a warning?** Take a 3 kW generator with
   100 L, a 10 kWh battery at 20%, a 5 kW inverter and a 2 kW charger, for 24 h from 06:00. Essential has
   Gate (200 W) and Pump (1,000 W, surge 4,000 W, 12 h a day, can wait). The verdict is green, and the
   list has 25 changeovers after the first start, most of them half an hour apart, with 84.6 L left.
   README.md only warns of one every hour or two, on a small battery and little fuel.

### What else was tried

- About 170,000 drawn estates through the rules: a larger inverter or generator, a shorter outage, twin
  loads in one column or two, and the lower columns taken away. Comfort never changed how much Important
  went short, and no lower column ever added to the running in quiet hours.
- In the page: printing four pages with a toast or a dialog open, dragging by touch, Undo during a
  keyboard drag and under a dialog, changing the outage while it plays, sorting the demotions, and going
  Back after another tab's change. Also a board in the old storage area, an unreadable one, saving to a
  file, and opening files with a byte order mark, odd ids or two boards. All of those were right.

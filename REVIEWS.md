# Reviews

## 2027-01-09, of 3a4dc90

Two bugs, both on boards with a charger. No overload, overdrawn source, panic or lost board was found.

Every case below was seen in the built page, in Chromium. Unless it says otherwise, the generator
burns 0.9 L/h idling and 0.25 L/kWh, there are no quiet hours, and a load runs all day with no surge.

### Bugs, worst first

**1. More fuel in the tank leaves an Important load dark for the whole outage.**

- Input: an 8 kW generator, a full 5 kWh battery, a 3 kW inverter and a 3 kW charger, for 48 h from
  12:00. Essential has Gate (500 W). Important has Flats (500 W, 12 h a day from 18:00). Enter 25 L of
  fuel, and then 30 L.
- Right answer: Flats gets all 24 h with 30 L. It does with 25 L, and that list can be followed just as
  well with 5 L more in the tank.
- What it did: from 25 to 29 L it says "Gets all 24 h". With 30 L it says **"0 h of 24 h: low energy"**,
  holds 29.9 L for Gate alone, and heads the column "enough for about 71½ h, but short from 18:00 (low
  energy)". Flats gets 8 h with 31 L, all 24 h with 38 L, and 19 h with 39 L.
- So a caretaker who buys fuel is told to black out the homes for both nights. Adding 5 L took
  Important from whole to short of energy on 74 of 20,000 small drawn estates.

**2. Comfort runs in full while the same load in Important is off for "low energy".**

- Input: an 8 kW generator with 35 L, a 20 kWh battery at 50%, a 5 kW inverter and a 2 kW charger, for
  72 h from 06:00. Essential has Gate (500 W), Important has Flats (200 W), and Comfort has Shop (200 W).
- Right answer: Flats gets all 72 h, and any shortfall is Shop's. The two are alike, so swapping their
  names in the printed list does it. The board says that Comfort gets "whatever is left".
- What it did: **Flats gets "49 h of 72 h: low energy", and Shop "Gets all 72 h".** From 03:30 on day 3
  Flats is off and Shop stays on. Demoting Shop to Off still leaves Flats with 49 h.
- It happens in one day too. Take a 5 kW generator with 30 L, a flat 20 kWh battery, a 3 kW inverter
  and a 3 kW charger, for 24 h from 06:00. Essential has Gate (500 W). Important has Homes (2,000 W) and
  Freezer, and Comfort has Shop, both of which are 800 W, 6 h a day, and can wait. Freezer gets "3 h of
  6 h: low energy", Shop gets all 6 h, and 8.2 L is left at the end.

### For the owner to decide

README.md or the page allows each of these, but they could hurt.

1. **Should the page say that the essentials stop, when a simple plan would carry them?** Take an 8 kW
   generator with 12 L, a full 10 kWh battery, a 3 kW inverter and no charger, for 32 h from 21:00.
   Essential has CCTV (200 W) and Lights (800 W, 8 h from 18:00). It says that they stop after 28 h.
   Giving the generator the first 10 h of Lights, and the battery all the rest, lasts the 32 h with
   2.4 kWh to spare. Of 579 drawn estates that stop, with set hours and no charger, 38 could last
   longer, one by 17 h. Demoting an essential also shortened the rest's time on 24 of 15,000.
2. **Should everything else stay off because one essential lacks charge?** Take a 3 kW generator with
   100 L, a flat 5 kWh battery, a 5 kW inverter and no charger, for 24 h from 18:00. Essential has Gate
   (200 W) and Pump (1,000 W, surge 4,000 W, 1 h from 07:00), which only the inverter can start.
   Important's Flats (1,000 W) gets nothing, "since there's nothing to spare", and 77.2 L is left.
3. **Should the top essential outlast the others?** With an 8 kW generator, 5 L, a full 5 kWh battery and
   a 5 kW inverter, for 24 h from 12:00, put Clinic fridge (150 W, surge 750 W) above Borehole pump
   (2,200 W, surge 4,000 W, 12 h from 12:00). The pump uses up the energy, and the fridge stops after
   11 h. The verdict names only the pump, and the board says "Higher in a column goes first".
4. **Should a running motor be stopped for a surge that it no longer needs?** Take a 5 kW generator with
   100 L and no battery, for 4 h from 17:00. Important has Pump (1,000 W, surge 4,800 W, 4 h from
   17:00), and Essential has Lights (600 W, 12 h from 18:00). At 18:00 the list switches Pump off as
   "over the rating", though the two would draw 1.6 kW.
5. **Should an essential that can never fit be red?** With that generator, for 8 h from 12:00, Essential
   has Flats (3,000 W) and Pump (2,500 W, 4 h a day, can wait). The verdict is amber, and advises
   giving Pump set hours, which can't help.
6. **Should a charger put quiet hours before a lower column's whole night?** Take a 5 kW generator with
   100 L, quiet from 23:00 to 05:00, a flat 5 kWh battery and a 1 kW inverter, for 6 h from 22:00.
   Essential has Lights (500 W, 12 h from 23:00), and Important has Flats (1,500 W). With no charger
   Flats gets all 6 h, and the generator runs for 5 h of quiet hours. With a 4 kW one Flats gets none.
7. **Should the list begin by switching the charger off?** It names the charger before "Switch every
   load off" at a changeover, but not when the grid fails, where only the footnote says to keep it off.
   If a 4 kW one were left on in the example, the 11.2 kW line at 19:00 would come to 15.2 kW of 12.8.

### What else was tried

- About 90,000 drawn estates through the rules, changing one thing at a time: the fuel, the charge, the
  charger, the battery, or a load. On 25,000 of them, a separate model redid each half hour's surges,
  fuel and charge, and checked that every set hour was run or reported. It agreed throughout. On
  30,000, Essential's heading always agreed with the plan's stop.
- In the page: dragging, double clicks, editing, Undo, two tabs, the same file twice, a file cut short,
  full storage and a crashed browser. Also numbers in six languages, odd and repeated names, a phone's
  width, printing from dark mode, no supply at all, and the largest figures. A change to a week with
  224 loads and a charger took under 3 s.

// The estate that a first visit shows. Its generator can't carry everything at once, and its fuel
// can't carry everything all day, so there are turns to see and choices to make.
import ./rules/estate/estate { Estate, Outage }
import ./rules/estate/load { DailySlots, Kind, Load, Priority, Timing, Watts }
import ./rules/estate/supply { Battery, Generator, Supply }

pub fn example_estate() -> Estate {
  Estate {
    name: "Palm Grove Estate, Yaba",
    supply: Supply {
      generator: Generator {
        rating: 12_800,
        fuel: 35_000,
        idle_burn: 900,
        load_burn: 250,
        quiet_from: 46,
        quiet_until: 10,
      },
      battery: Battery { rating: 5000, capacity: 24_000, charge: 90 },
    },
    outage: Outage { start: 38, length: 48 },
    loads: Sample.all.map(sample => sample.load()),
  }
}

table Sample | label: Str | kind: Kind | priority: Priority | watts: Watts | surge: Watts
    | slots: DailySlots | timing: Timing {
  clinic   | "Clinic fridge" | :clinic   | :essential | 150  | 750  | 48 | :from(0)
  gate     | "Main gate"     | :gate     | :essential | 150  | 900  | 48 | :from(0)
  cameras  | "CCTV"          | :security | :essential | 200  | 200  | 48 | :from(0)
  lights   | "Street lights" | :lights   | :essential | 600  | 600  | 24 | :from(37)
  borehole | "Borehole pump" | :pump     | :essential | 2200 | 8800 | 8  | :can_wait
  block_a  | "Block A flats" | :homes    | :important | 900  | 1400 | 26 | :from(36)
  block_b  | "Block B flats" | :homes    | :important | 900  | 1400 | 26 | :from(36)
  sewage   | "Sewage pump"   | :pump     | :important | 1500 | 6000 | 6  | :can_wait
  freezers | "Shop freezers" | :freezer  | :important | 900  | 3600 | 24 | :can_wait
  lift     | "Tower lift"    | :lift     | :comfort   | 2500 | 7000 | 6  | :from(13)
  cool_a   | "Block A ACs"   | :cooling  | :comfort   | 3500 | 6500 | 12 | :can_wait
  cool_b   | "Block B ACs"   | :cooling  | :comfort   | 3500 | 6500 | 12 | :can_wait
  heaters  | "Water heaters" | :other    | :off       | 6000 | 6000 | 4  | :from(11)
  court    | "Court lights"  | :lights   | :off       | 2000 | 2000 | 6  | :from(38)
}

fn Sample.load(self) -> Load {
  Load {
    id: Int(self) + 1,
    name: @label,
    kind: @kind,
    priority: @priority,
    watts: @watts,
    surge: @surge,
    daily_slots: @slots,
    timing: @timing,
  }
}

// Time on the board goes in slots of half an hour, which is about as often as someone would walk to
// the switch room.

pub const slots_per_hour = 2
pub const slots_per_day = 48
pub const longest_outage = 7 * slots_per_day

// The number of slots since midnight.
pub type TimeOfDay = Int where 0 <= it < slots_per_day
pub type OutageLength = Int where 1 <= it <= longest_outage

// The time of day that comes this many slots after `start`.
pub fn time_after(start: TimeOfDay, slots: Size) -> TimeOfDay { (start + slots) % slots_per_day }

// Whether a time is in a daily stretch of `length` slots, which may run past midnight.
pub fn is_within(time: TimeOfDay, from: TimeOfDay, length: Int) -> Bool {
  claim result == (from <= time < from + length or time + slots_per_day < from + length)

  (time - from).floor_mod(slots_per_day) < length
}

expect time_after(46, 3) == 1
expect is_within(44, 44, 16) and is_within(11, 44, 16)
expect not is_within(43, 44, 16) and not is_within(12, 44, 16)
expect not is_within(5, 5, 0) and is_within(4, 5, 48)

// The battery's charge through an outage. Once it can be charged, it matters when each watt-hour is
// drawn, and not just how many are.
import ../estate/supply { WattHours }

// What a slot puts into the battery, which is negative if it draws on it.
pub type Flow = Int where -100_000_000 <= it <= 100_000_000

// `levels` and `needs` are as each slot begins, and then as the outage ends. A need is the least
// that the battery must have for all that's planned from then on.
pub type Bank {
  pub readonly capacity: WattHours,
  pub readonly flows: List<Flow>,
  pub readonly levels: List<WattHours>,
  pub readonly needs: List<WattHours>,
}
  claim @levels.size == @flows.size + 1 and @needs.size == @flows.size + 1
  claim every at in 0..@flows.size { @levels[at + 1] == min(@capacity, @levels[at] + @flows[at]) }
  claim every at in 0..@flows.size { @needs[at] == max(0, @needs[at + 1] - @flows[at]) }
  claim @needs[@flows.size] == 0
  claim every at in 0..@levels.size { 0 <= @needs[at] <= @levels[at] <= @capacity }

pub fn Bank.new(capacity: WattHours, stock: WattHours, length: Size) -> Bank {
  require stock <= capacity
  claim result.capacity == capacity and result.levels[0] == stock and result.flows.size == length
  claim every flow in result.flows { flow == 0 }

  Bank {
    capacity,
    flows: List.filled(length, 0),
    levels: List.filled(length + 1, stock),
    needs: List.filled(length + 1, 0),
  }
}

// A bank with these flows, unless one would draw more than there is.
pub fn Bank.with_flows(self, take flows: List<Flow>) -> Bank? {
  claim if result is some(bank) {
    bank.capacity == @capacity and bank.levels[0] == @levels[0] and bank.flows == flows
  }

  var levels = List.filled(flows.size + 1, @levels[0])
  for at, flow in flows {
    if levels[at] + flow < 0 { return none }
    levels[at + 1] = min(@capacity, levels[at] + flow)
  }

  var needs = List.filled(flows.size + 1, WattHours(0))
  for at in reverse 0..flows.size { needs[at] = max(0, needs[at + 1] - flows[at]) }
  Bank { capacity: @capacity, flows, levels, needs }
}

// The most that a slot could draw in all, and leave enough for the later ones.
pub fn Bank.available(self, at: Size) -> Int {
  require at < @flows.size

  @levels[at] - @needs[at + 1]
}

pub fn Bank.set_flow(edit self, at: Size, flow: Flow) {
  proved require at < @flows.size and -flow <= @available(at)
  claim @capacity == old @capacity and @flows.size == old @flows.size
  claim @flows[at] == flow
  claim every other in 0..@flows.size { other == at or @flows[other] == old @flows[other] }
  claim @levels[0] == old @levels[0] and @available(at) == old @available(at)

  if @flows[at] == flow { return }
  @flows[at] = flow
  for later in at..@flows.size {
    level = min(@capacity, @levels[later] + @flows[later])
    if level == @levels[later + 1] { break }
    @levels[later + 1] = level
  }

  for earlier in reverse 0..at + 1 {
    need = max(0, @needs[earlier + 1] - @flows[earlier])
    if need == @needs[earlier] { break }
    @needs[earlier] = need
  }
}

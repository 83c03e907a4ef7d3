// The well, its trough, and how long a herd takes to drink. Water is counted in litres, and time in
// minutes after dawn.

pub const drink = 40            // One camel takes this much, all at once.
pub const drinking_minutes = 1  // It then stands at the trough for this long.

// Leading a herd up takes this long, and the trough refills meanwhile.
pub const gathering_minutes = 6

pub type Camels = Int where 1 <= it <= 30
pub type Capacity = Int where drink <= it <= 1000
pub type Flow = Int where 1 <= it <= drink

// `flow` litres reach the trough each minute, and whatever doesn't fit spills into the sand.
pub data Well { capacity: Capacity, flow: Flow }

pub type Trough {
  pub readonly well: Well,
  pub readonly minute: Int,
  pub readonly level: Int,
  pub readonly given: Int,
  pub readonly spilled: Int,
}
  claim 0 <= @level <= @well.capacity
  claim @minute >= 0 and @given >= 0 and @spilled >= 0
  // Every litre came from the full trough at dawn or from the well since.
  claim @given + @spilled + @level == @well.capacity + @well.flow * @minute

// One herd's turn at the trough.
pub data Turn {
  starts: Int,
  found: Int,   // the water in the trough once the herd has been led up
  waited: Int,  // the minutes that its camels stood waiting for water
  finishes: Int,
}

pub fn Trough.at_dawn(well: Well) -> Trough {
  claim result.well == well and result.minute == 0 and result.given == 0

  Trough { well, minute: 0, level: well.capacity, given: 0, spilled: 0 }
}

fn Trough.refill(edit self, minutes: Int) {
  proved require minutes >= 0

  total = @level + @well.flow * minutes
  @level = min(total, @well.capacity)
  @spilled += total - @level
  @minute += minutes
}

// This is the only way that water leaves the trough for a camel.
fn Trough.give_drink(edit self) {
  proved require @level >= drink

  @level -= drink
  @given += drink
}

// Leads a herd up, and has its camels drink one at a time. Each waits until a whole drink is there.
pub fn Trough.water(edit self, camels: Camels) -> Turn {
  claim @well == old @well
  claim @given == old @given + camels * drink
  claim result.starts == old @minute and result.finishes == @minute
  claim result.waited >= 0
  claim @minute == old @minute + gathering_minutes + result.waited + camels * drinking_minutes

  starts = @minute
  @refill(gathering_minutes)
  found = @level

  var waited = 0
  for served in 0..camels {
    invariant @well == old @well and @given == old @given + served * drink

    if @level < drink {
      wait = (drink - @level).ceil_div(@well.flow)
      @refill(wait)
      waited += wait
    }

    @give_drink()
    @refill(drinking_minutes)
  }

  Turn { starts, found, waited, finishes: @minute }
}

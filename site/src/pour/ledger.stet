// Where the milk is. It's counted in whole specks, so none can be lost to rounding.

pub const specks_per_ml = 150

// What a pitcher starts a cup with, in milliliters.
pub const least_milk = 60
pub const most_milk = 180
pub const milk_step = 10
pub type Milk = Int where least_milk <= it <= most_milk and it % milk_step == 0

pub const full_pitcher = most_milk * specks_per_ml

// A full pitcher holds more than the cup has room for, so a barista has to know when to stop.
pub const room_in_cup = 150 * specks_per_ml

pub type Specks = Int where 0 <= it <= full_pitcher

// What becomes of a speck when it lands.
pub type Fate = floats | dives | spills

// A speck that's still in the air counts as the pitcher's until it lands.
pub type Ledger {
  pub readonly milk: Milk,
  pub readonly in_pitcher: Specks,
  pub readonly below: Specks = 0,
  pub readonly on_top: Specks = 0,
  pub readonly spilled: Specks = 0,
}
  claim @in_pitcher + @below + @on_top + @spilled == @milk * specks_per_ml
  claim @below + @on_top <= room_in_cup

pub fn Ledger.new(milk: Milk = most_milk) -> Ledger {
  claim result.milk == milk and result.in_pitcher == milk * 150

  Ledger { milk, in_pitcher: milk * specks_per_ml }
}

// The same milk poured from a full pitcher. It's only used in proofs.
pub fn Ledger.topped_up(self) -> Ledger {
  Ledger { ..self, milk: most_milk, in_pitcher: full_pitcher - @landed() }
}

pub fn Ledger.in_cup(self) -> Int { @below + @on_top }

pub fn Ledger.landed(self) -> Int { @in_cup() + @spilled }

pub fn Ledger.is_cup_full(self) -> Bool { @in_cup() == room_in_cup }

// Moves one speck from the pitcher to the place where it ended up.
pub fn Ledger.record(edit self, fate: Fate) {
  proved require @in_pitcher > 0
  proved require fate == :spills or not @is_cup_full()
  claim @milk == old @milk and @in_pitcher == old @in_pitcher - 1
  claim @on_top == old @on_top + (if fate == :floats { 1 } else { 0 })
  claim @below == old @below + (if fate == :dives { 1 } else { 0 })
  claim @spilled == old @spilled + (if fate == :spills { 1 } else { 0 })

  @in_pitcher -= 1
  match fate {
    :floats => @on_top += 1
    :dives => @below += 1
    :spills => @spilled += 1
  }
}

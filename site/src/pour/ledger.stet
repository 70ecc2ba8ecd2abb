// Where the milk is. It's counted in whole specks, so none can be lost to rounding.

pub const specks_per_ml = 150
pub const all_milk = 180 * specks_per_ml

// The pitcher holds more than the cup has room for, so a barista has to know when to stop.
pub const room_in_cup = 150 * specks_per_ml

pub type Specks = Int where 0 <= it <= all_milk

// What becomes of a speck when it lands.
pub type Fate = floats | dives | spills

// A speck that's still in the air counts as the pitcher's until it lands.
pub type Ledger {
  pub readonly in_pitcher: Specks = all_milk,
  pub readonly below: Specks = 0,
  pub readonly on_top: Specks = 0,
  pub readonly spilled: Specks = 0,
}
  claim @in_pitcher + @below + @on_top + @spilled == all_milk
  claim @below + @on_top <= room_in_cup

pub fn Ledger.new() -> Ledger {
  claim result.in_pitcher == all_milk

  Ledger {}
}

pub fn Ledger.in_cup(self) -> Int { @below + @on_top }

pub fn Ledger.is_cup_full(self) -> Bool { @in_cup() == room_in_cup }

// Moves one speck from the pitcher to the place where it ended up.
pub fn Ledger.record(edit self, fate: Fate) {
  proved require @in_pitcher > 0
  proved require fate == :spills or not @is_cup_full()
  claim @in_pitcher == old @in_pitcher - 1
  claim @on_top == old @on_top + (if fate == :floats { 1 } else { 0 })
  claim @below == old @below + (if fate == :dives { 1 } else { 0 })
  claim @spilled == old @spilled + (if fate == :spills { 1 } else { 0 })

  @in_pitcher -= 1
  match fate {
    :floats => @on_top += 1
    :dives => @below += 1
    :spills => @spilled += 1
  }
}

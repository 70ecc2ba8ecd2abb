// What she has set at the top of the page. None of it outlasts a reload.
import ./pour/ledger { Milk, most_milk }

pub var shows_guide = true
pub var is_slow = false
pub var milk: Milk = most_milk

// Whether Slow has been on at any moment of the pour that she's making.
pub var has_been_slow = false

pub fn set_guide(is_on: Bool) { @shows_guide = is_on }

pub fn set_slow(is_on: Bool) {
  @is_slow = is_on
  if is_on { @has_been_slow = true }
}

pub fn set_milk(ml: Milk) { @milk = ml }

// Call this between pours, so that the next isn't marked for a Slow that's now off.
pub fn forget_earlier_slow() { @has_been_slow = @is_slow }

// One cup of coffee and the pitcher over it. It has no clock and no chance in it, so what happens
// depends only on the hands that `step` is given.
import shading { Vec2, mix }
import ./hand { Hand }
import ./landing { Depth }
import ./ledger { Fate, Ledger }
import ./pitcher { Drop, Pitcher }
import ./speck
import ./spill { Puddle }
import ./surface { Impact, Surface }

// A speck that dives has mixed into the coffee after this many ticks.
pub const mixing_ticks: F32 = 70

// `sinking` has the specks that dived and haven't mixed in yet. They're only kept to be drawn.
pub type Cup {
  pub readonly ledger: Ledger,
  pub readonly pitcher: Pitcher,
  pub readonly surface: Surface,
  pub readonly falling: List<Drop> = [],
  pub readonly sinking: List<Drop> = [],
  pub readonly puddles: List<Puddle> = [],
}
  // The ledger counts the very specks that make up the pattern and the puddles.
  claim @surface.foam.size == @ledger.on_top
  claim @puddles.sum(puddle => puddle.specks) == @ledger.spilled
  claim @falling.size <= @ledger.in_pitcher

// A cup of espresso, with a full pitcher held high over `aim`.
pub fn Cup.new(aim: Vec2) -> Cup {
  Cup { ledger: Ledger(), pitcher: Pitcher { aim }, surface: Surface() }
}

// How full it is, from 0.0 with only the espresso to 1.0 at the brim.
pub fn Cup.fullness(self) -> F32 { F32(@ledger.in_cup()) / F32(ledger.room_in_cup) }

// The cup is a bowl, so the surface widens as it rises.
pub fn Cup.surface_radius(self) -> F32 { mix(0.89, 1, @fullness()) }

// The point of the surface that's under a place in the cup. Milk runs there from the bare wall.
fn Cup.on_surface(self, place: Vec2) -> Vec2 { speck.inside_wall(place / @surface_radius()) }

pub fn Cup.foam_under(self, place: Vec2) -> Depth { @surface.depth_at(@on_surface(place)) }

pub fn Cup.step(edit self, hand: Hand) {
  // Milk that has been poured stays poured.
  claim @ledger.in_pitcher <= old @ledger.in_pitcher

  @pitcher.follow(hand)
  for edit drop in @falling { drop.age += 1 }
  for edit drop in @sinking { drop.age += 1 }
  @sinking.retain(drop => drop.age - drop.fall_ticks < mixing_ticks)

  var floated = Impact(), dived = Impact()
  while @falling.find_where(drop => drop.has_landed()) is some(index) {
    @land(@falling.swap_remove(index), edit floated, edit dived)
  }

  @surface.step(floated, dived)
  @pour()
}

fn Cup.pour(edit self) {
  claim @ledger == old @ledger

  for _ in 0..@pitcher.flow {
    left = @ledger.in_pitcher - @falling.size
    if left > 0 { @falling.push(@pitcher.release(u16(left))) }
  }
}

// Every speck that leaves the pitcher comes through here.
fn Cup.land(edit self, drop: Drop, edit floated: Impact, edit dived: Impact) {
  proved require @falling.size < @ledger.in_pitcher
  spec stays_in = drop.target.length() <= 1 and old @ledger.in_cup() < ledger.room_in_cup
  spec is_gentle = drop.speed <= 620 + min(old @foam_under(drop.target), 200)
  claim @ledger.in_pitcher == old @ledger.in_pitcher - 1
  claim @ledger.on_top == old @ledger.on_top + (if stays_in and is_gentle { 1 } else { 0 })
  claim @ledger.below == old @ledger.below + (if stays_in and not is_gentle { 1 } else { 0 })

  (place, fate) = (@on_surface(drop.target), @fate_of(drop))
  @ledger.record(fate)
  match fate {
    :floats => {
      @surface.add_foam(place)
      floated.add(place, drop.drift)
    }
    :dives => {
      @sinking.push(drop)
      dived.add(place, drop.drift)
    }
    :spills => spill.add(edit @puddles, drop)
  }
}

fn Cup.fate_of(self, drop: Drop) -> Fate {
  if drop.target.length() <= 1 and not @ledger.is_cup_full() {
    landing.fate(drop.speed, @foam_under(drop.target))
  } else {
    :spills
  }
}

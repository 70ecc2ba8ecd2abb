// One cup of coffee and the pitcher over it. It has no clock and no chance in it, so what happens
// depends only on the hands that `step` is given.
import shading { Vec2, mix }
import ./hand { Hand }
import ./landing { Depth }
import ./ledger { Fate, Ledger, Milk, full_pitcher, most_milk }
import ./pitcher { Drop, Pitcher }
import ./speck
import ./spill { Puddle }
import ./surface { Impact, Surface }

// A speck that dives has mixed into the coffee after this many ticks.
pub const mixing_ticks: F32 = 70

// `sinking` has the specks that dived and haven't mixed in yet. They're only kept to be drawn.
pub type Cup {
  pub readonly ledger: Ledger,
  pub readonly pitcher: Pitcher,
  pub readonly surface: Surface,
  pub readonly falling: List<Drop> = [],
  pub readonly sinking: List<Drop> = [],
  pub readonly puddles: List<Puddle> = [],
}
  // The ledger counts the very specks that make up the pattern and the puddles.
  claim @surface.foam.size == @ledger.on_top
  claim @puddles.sum(puddle => puddle.specks) == @ledger.spilled
  claim @falling.size <= @ledger.in_pitcher
  // The specks in the air are on their way down, and each has a higher number than the next to
  // pour.
  claim every drop in @falling { drop.will_land() }
  claim every drop in @falling {
    drop.number > full_pitcher - @ledger.landed() - @falling.size
  }

// A cup of espresso, with a pitcher of milk held high over `aim`.
pub fn Cup.new(aim: Vec2, milk: Milk = most_milk) -> Cup {
  claim result.ledger.milk == milk and result.ledger.in_pitcher == milk * 150
  claim result.is_at_rest()

  Cup { ledger: Ledger(milk), pitcher: Pitcher { aim }, surface: Surface() }
}

// A fresh cup of espresso, under a pitcher that's held just as this one is.
pub fn Cup.refilled(self, milk: Milk) -> Cup { Cup(@pitcher.aim, milk).under(@pitcher) }

pub fn Cup.under(take self, held: Pitcher) -> Cup { Cup { ..self, pitcher: held } }

// How full it is, from 0.0 with only the espresso to 1.0 at the brim.
pub fn Cup.fullness(self) -> F32 { fullness_with(@ledger.in_cup()) }

pub fn Cup.surface_radius(self) -> F32 { radius_with(@ledger.in_cup()) }

pub fn Cup.foam_under(self, place: Vec2) -> Depth {
  @surface.depth_at(on_surface(place, @ledger.in_cup()))
}

fn fullness_with(in_cup: Int) -> F32 { F32(in_cup) / F32(ledger.room_in_cup) }

// The cup is a bowl, so the surface widens as it rises.
fn radius_with(in_cup: Int) -> F32 { mix(0.89, 1, fullness_with(in_cup)) }

// The point of the surface that's under a place in the cup. Milk runs there from the bare wall.
fn on_surface(place: Vec2, in_cup: Int) -> Vec2 { speck.inside_wall(place / radius_with(in_cup)) }

// The rule for a speck that comes down when the cup has this surface, and holds this many.
spec fn fate_by_rule(drop: Drop, beneath: Surface, in_cup: Int) -> Fate {
  if not (drop.target.length() <= 1 and 0 <= in_cup < 22_500) { return :spills }
  foam = beneath.depth_at(on_surface(drop.target, in_cup))
  if drop.speed <= 620 + min(foam, 200) { :floats } else { :dives }
}

// The same for specks that come down in turn. Each that stays in raises the level for the next.
spec fn fates_by_rule(drops: [Drop], beneath: Surface, in_cup: Int) -> [Fate] {
  if drops.is_empty() { return [] }
  earlier = fates_by_rule(drops[..drops.size - 1], beneath, in_cup)
  level = in_cup + earlier.count_of(:floats) + earlier.count_of(:dives)
  earlier + [fate_by_rule(drops[drops.size - 1], beneath, level)]
}

spec fn has_gained(now: Ledger, was: Ledger, fates: [Fate]) -> Bool {
  now.on_top == was.on_top + fates.count_of(:floats)
    and now.below == was.below + fates.count_of(:dives)
    and now.spilled == was.spilled + fates.count_of(:spills)
}

// The specks that haven't left the spout.
pub fn Cup.unpoured(self) -> Int { @ledger.in_pitcher - @falling.size }

// A speck's number decides how it falls. So the numbers count down from a full pitcher's, however
// much milk this one started with.
pub fn Cup.next_number(self) -> Int { full_pitcher - @ledger.landed() - @falling.size }

pub spec fn Cup.has_no_stream(self) -> Bool {
  @falling.is_empty() and (@pitcher.flow == 0 or @ledger.in_pitcher == 0)
}

pub spec fn Cup.is_at_rest(self) -> Bool { @has_no_stream() and @surface.is_still() }

// Whether every speck that has landed is in the same place in both, wherever their pitchers are.
pub spec fn Cup.has_same_milk(self, other: Cup) -> Bool {
  @ledger == other.ledger
    and identical(@surface, other.surface)
    and identical(@puddles, other.puddles)
}

pub fn Cup.step(edit self, hand: Hand) {
  // Milk that has been poured stays poured, and what has floated, dived or spilled stays so.
  claim @ledger.milk == old @ledger.milk and @ledger.in_pitcher <= old @ledger.in_pitcher
  claim @ledger.below >= old @ledger.below and @ledger.on_top >= old @ledger.on_top
  claim @ledger.spilled >= old @ledger.spilled

  // Each speck in the air falls for a tick, and lands if its time is up.
  spec fallen = (old @falling).map(drop => drop.a_tick_later())
  spec landed = fallen.filter(drop => drop.has_landed())
  spec aloft = fallen.filter(drop => not drop.has_landed())
  claim @ledger.in_pitcher == old @ledger.in_pitcher - landed.size

  // Those land one at a time, and each floats, dives or spills just as the rule says.
  claim any order: List<Drop> {
    is_permutation(order, landed)
      and has_gained(@ledger, old @ledger, fates_by_rule(order, old @surface, old @ledger.in_cup()))
  }

  // The rest are joined by a tick's flow, which falls from where her hand has moved the spout.
  claim identical(@pitcher, (old @pitcher).following(hand))
  claim @falling.size == aloft.size + min(@pitcher.flow, old @unpoured())
  claim is_permutation(@falling[..aloft.size], aloft)
  claim every k, drop in @falling[aloft.size..] {
    identical(drop, @pitcher.release(u16(old @next_number() - k)))
  }

  // Once the stream has stopped it settles, and then an upright pitcher can't disturb it.
  claim if old @falling.is_empty() {
    @surface.restless_ticks == max(old @surface.restless_ticks - 1, 0)
  }

  claim if old @is_at_rest() and hand.grip == :upright {
    @is_at_rest() and @has_same_milk(old self)
  }

  @pitcher.follow(hand)
  @fall()

  var floated = Impact(), dived = Impact()
  @land_all(edit floated, edit dived)
  @surface.step(floated, dived)
  @pour()
}

fn Cup.fall(edit self) {
  claim identical(@falling, (old @falling).map(drop => drop.a_tick_later()))
  claim identical(@sinking, (old @sinking).map(drop => drop.a_tick_later()).filter(is_unmixed))

  for edit drop in @falling { drop.age += 1 }
  for edit drop in @sinking { drop.age += 1 }
  prove identical(@sinking, (old @sinking).map(drop => drop.a_tick_later()))
  @sinking.retain(is_unmixed)
}

fn is_unmixed(drop: Drop) -> Bool { drop.age - drop.fall_ticks < mixing_ticks }

fn Cup.land_all(edit self, edit floated: Impact, edit dived: Impact) {
  claim is_permutation(@falling, (old @falling).filter(drop => not drop.has_landed()))
  claim @ledger.in_pitcher
    == old @ledger.in_pitcher - (old @falling).filter(drop => drop.has_landed()).size
  claim @unpoured() == old @unpoured() and @next_number() == old @next_number()
  claim @ledger.below >= old @ledger.below and @ledger.on_top >= old @ledger.on_top
  claim @ledger.spilled >= old @ledger.spilled
  claim any order: List<Drop> {
    is_permutation(order, (old @falling).filter(drop => drop.has_landed()))
      and has_gained(@ledger, old @ledger, fates_by_rule(order, old @surface, old @ledger.in_cup()))
  }

  // They land just as they would from a full pitcher.
  spec start = ((old self).topped_up(), old floated, old dived)
  claim identical(
    (@topped_up(), floated, dived),
    after_landings(start, old @falling.size - @falling.size),
  )

  claim if old @falling.is_empty() {
    identical(self, old self) and identical(floated, old floated) and identical(dived, old dived)
  }

  spec var landed: [Drop] = []
  while @falling.find_where(drop => drop.has_landed()) is some(index) {
    invariant is_permutation(@falling + landed, old @falling)
    invariant every drop in landed { drop.has_landed() }
    invariant every at: Vec2 { @surface.depth_at(at) == (old @surface).depth_at(at) }
    invariant has_gained(
      @ledger,
      old @ledger,
      fates_by_rule(landed, old @surface, old @ledger.in_cup()),
    )
    invariant @ledger.in_pitcher == old @ledger.in_pitcher - landed.size
    invariant identical((@topped_up(), floated, dived), after_landings(start, landed.size))

    spec landed = landed + [@falling[index]]
    spec next = with_one_landed((@topped_up(), floated, dived))
    @land(index, edit floated, edit dived)
    prove identical((@topped_up(), floated, dived), next)
  }

  proof sorted_out(old @falling, @falling, landed)
}

proof fn sorted_out(drops: [Drop], aloft: [Drop], landed: [Drop]) {
  require is_permutation(aloft + landed, drops)
  require aloft.all(drop => not drop.has_landed()) and landed.all(drop => drop.has_landed())
  claim is_permutation(aloft, drops.filter(drop => not drop.has_landed()))
  claim is_permutation(landed, drops.filter(drop => drop.has_landed()))
}

fn Cup.pour(edit self) {
  claim @ledger == old @ledger
  claim @falling.size == old @falling.size + min(@pitcher.flow, old @unpoured())
  claim identical(@falling[..old @falling.size], old @falling)
  claim every k, drop in @falling[old @falling.size..] {
    identical(drop, @pitcher.release(u16(old @next_number() - k)))
  }

  for _ in 0..@pitcher.flow {
    if @unpoured() > 0 { @falling.push(@pitcher.release(u16(@next_number()))) }
  }
}

// Every speck that leaves the pitcher comes through here.
fn Cup.land(edit self, index: Int, edit floated: Impact, edit dived: Impact) {
  proved require 0 <= index < @falling.size
  spec due = old @falling[index]
  spec stays_in = due.target.length() <= 1 and old @ledger.in_cup() < ledger.room_in_cup
  spec is_gentle = due.speed <= 620 + min((old self).foam_under(due.target), 200)
  claim is_permutation(@falling + [due], old @falling)
  claim every at: Vec2 { @surface.depth_at(at) == (old @surface).depth_at(at) }
  claim @ledger.in_pitcher == old @ledger.in_pitcher - 1
  claim @ledger.on_top == old @ledger.on_top + (if stays_in and is_gentle { 1 } else { 0 })
  claim @ledger.below == old @ledger.below + (if stays_in and not is_gentle { 1 } else { 0 })

  (place, fate) = (on_surface(@falling[index].target, @ledger.in_cup()), @fate_of(@falling[index]))
  drop = @falling.swap_remove(index)
  @ledger.record(fate)
  match fate {
    :floats => {
      @surface.add_foam(place)
      floated.add(place, drop.drift)
    }
    :dives => {
      @sinking.push(drop)
      dived.add(place, drop.drift)
    }
    :spills => spill.add(edit @puddles, drop)
  }
}

fn Cup.fate_of(self, drop: Drop) -> Fate {
  if drop.target.length() <= 1 and not @ledger.is_cup_full() {
    landing.fate(drop.speed, @foam_under(drop.target))
  } else {
    :spills
  }
}

// ## For the proof in any_amount.stet. The page never calls these.

// This cup, as if its pitcher had started full.
pub fn Cup.topped_up(self) -> Cup { Cup { ..self, ledger: @ledger.topped_up() } }

spec fn after_landings(start: (Cup, Impact, Impact), count: Int) -> (Cup, Impact, Impact) {
  if count <= 0 { start } else { with_one_landed(after_landings(start, count - 1)) }
}

fn with_one_landed(take before: (Cup, Impact, Impact)) -> (Cup, Impact, Impact) {
  var cup = before.0, floated = before.1, dived = before.2
  if cup.falling.find_where(drop => drop.has_landed()) is some(index) {
    cup.land(index, edit floated, edit dived)
  }

  (cup, floated, dived)
}

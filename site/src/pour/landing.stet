// Whether a speck floats or dives. Only its landing speed and the foam beneath it have a say.
import ./ledger { Fate }

// The spout's height above the coffee, in millimeters.
pub const lowest = 8
pub const highest = 80
pub type Height = Int where lowest <= it <= highest

// Speeds are in millimeters a second.
pub type Speed = Int where 0 <= it <= 2000
pub const gravity = 9810

// Specks leave the spout at different speeds, so at a middling height some float and some dive.
pub const fastest_launch = 300
pub type Launch = Int where 0 <= it <= fastest_launch

// The depth of foam, in hundredths of an unbroken layer.
pub type Depth = Int where 0 <= it

const crema_holds = 620
const deepest_cushion = 200

pub fn speed_after_fall(height: Height, launch: Launch) -> Speed {
  spec energy = launch * launch + 2 * gravity * height
  claim result * result <= energy < (result + 1) * (result + 1)

  (launch * launch + 2 * gravity * height).isqrt()
}

// Whether a speck can land at this speed, if it left the spout at 0 to 300 mm/s and fell freely.
pub spec fn fits_fall(speed: Int, height: Int) -> Bool {
  2 * 9810 * height < (speed + 1) * (speed + 1) and speed * speed <= 300 * 300 + 2 * 9810 * height
}

// The fastest landing that the surface can bear. Foam cushions it, up to two layers deep.
pub fn speed_limit(foam: Depth) -> Speed { crema_holds + min(foam, deepest_cushion) }

pub fn fate(speed: Speed, foam: Depth) -> Fate {
  claim (result == :floats) == (speed <= 620 + min(foam, 200))
  claim result != :spills

  if speed <= speed_limit(foam) { :floats } else { :dives }
}

// Practice would teach the wrong thing if a gentler pour could sink where a rougher one floats.
pub proof fn gentler_never_sinks(slow: Speed, fast: Speed, thin: Depth, thick: Depth) {
  require slow <= fast and thin <= thick
  claim if fate(fast, thin) == :floats { fate(slow, thick) == :floats }
}

// She can count on both ends of the pitcher's travel, whatever is in the cup.
pub proof fn low_floats_and_high_dives(launch: Launch, foam: Depth) {
  claim fate(speed_after_fall(lowest, launch), foam) == :floats
  claim fate(speed_after_fall(highest, launch), foam) == :dives
}

// Only between these heights do a speck's launch and the foam beneath it matter.
pub proof fn height_decides_at_the_ends(speed: Speed, height: Height, foam: Depth) {
  require fits_fall(speed, height)
  claim if height <= 15 { fate(speed, foam) == :floats }
  claim if height >= 35 { fate(speed, foam) == :dives }
}

pub proof fn foam_decides_in_the_middle(speed: Speed, height: Height) {
  require fits_fall(speed, height) and 20 <= height <= 29
  claim fate(speed, 0) == :dives and fate(speed, 200) == :floats
}

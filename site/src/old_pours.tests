// Pours such as people already have on their shelves, and the cups that they made.
//
// A saved pour holds only the hand's movements. So if a test here fails after a change to the
// physics, every pour that anyone has saved now replays as a different cup. Don't just update the
// numbers: undo the change, or have each recording say which physics it was poured with.
import crc
import json
import ./portrait { Portrait }
import ./pour/cup { Cup }
import ./pour/replay { Recording }

// `specks` has those in the pitcher, below, on top and spilled.
pub table OldPour | specks: [Int; 4]          | fingerprint: u32 {
  wiggle          | [23_647, 320, 3033, 0]    | 3_147_337_465
  high_stroke     | [23_323, 1254, 2423, 0]   | 975_591_696
  pause           | [23_830, 523, 2647, 0]    | 1_718_438_581
  spill           | [24_295, 311, 1357, 1037] | 1_525_252_493
  overflow        | [0, 20_166, 2334, 4500]   | 1_173_805_880
}

// The hand goes straight to x and y, in thousandths, over this many ticks.
data Leg { grip: Text, ticks: Int, x: Int, y: Int }

fn leg(grip: Str, ticks: Int, x: Int, y: Int) -> Leg { Leg { grip, ticks, x, y } }

fn OldPour.legs(self) -> List<Leg> {
  match self {
    :wiggle => [
      leg("low", 30, 0, 200),
      leg("low", 8, 250, 150),
      leg("low", 15, -250, 50),
      leg("low", 15, 220, -80),
      leg("low", 15, -190, -210),
      leg("low", 15, 150, -340),
    ]
    :high_stroke => [leg("low", 80, 0, -180), leg("high", 20, 0, -360), leg("high", 40, 0, 700)]
    :pause => [
      leg("low", 50, 0, 200), leg("upright", 8, 0, 200), leg("upright", 80, 1230, 60),
      leg("low", 1, 0, -400), leg("low", 50, 0, -100),
    ]
    :spill => [leg("low", 40, -600, 300), leg("low", 20, -1250, 300), leg("low", 20, -1250, 300)]
    :overflow => [leg("low", 30, 200, 0), leg("high", 1300, 200, 0), leg("low", 220, -100, -300)]
  }
}

// The recording as the page saves it. It's spelled out here, so that it doesn't follow a change to
// the program's types.
pub fn OldPour.saved_text(self) -> Text {
  legs = @legs()
  var hands = List<Text>(), x = legs[0].x, y = legs[0].y
  for next in legs {
    for tick in 1..=next.ticks {
      (across, down) = ((next.x - x) * tick / next.ticks, (next.y - y) * tick / next.ticks)
      hands.push(hand_text(x + across, y + down, next.grip))
    }

    (x, y) = (next.x, next.y)
  }

  hands.grow_by(120, hand_text(x, y, "upright"))
  "\{\"start\":{hands[0]},\"hands\":[{hands.join(",")}]}"
}

fn hand_text(x: Int, y: Int, grip: Str) -> Text { "\{\"x\":{x},\"y\":{y},\"grip\":\"{grip}\"}" }

// A whole record, as the page saved it before there were cards, with a blank portrait.
pub fn record(number: Int, recording: Str) -> Text {
  pixels = List.filled(96 * 96, "0").join(",")
  "\{\"number\":{number},\"recording\":{recording},\"portrait\":\{\"pixels\":[{pixels}]}}"
}

pub fn OldPour.recording(self) -> Recording {
  json.try_decode<Recording>(@saved_text()) else panic("a saved pour can't be read")
}

// A checksum of the exact place and shape of everything that's left to see in a cup.
fn fingerprint_of(cup: Cup) -> u32 {
  var numbers = List<F32>()
  for speck in cup.surface.foam + cup.surface.flecks {
    numbers.extend([speck.at().x, speck.at().y, speck.elongation(), speck.grain().y, speck.stain])
  }

  for puddle in cup.puddles {
    numbers.extend([puddle.at.x, puddle.at.y, F32(puddle.specks)])
  }

  var bytes = Portrait(cup.surface).pixels.map(whiteness => u8(whiteness))
  for number in numbers { bytes.put_le32(number.bits()) }
  crc.crc32(0, bytes)
}

test "a pour that's already saved still replays as the cup that it made" {
  set_time_limit(120s)
  pour = each(OldPour.all)
  cup = pour.recording().outcome()
  milk = cup.ledger
  expect [milk.in_pitcher, milk.below, milk.on_top, milk.spilled] == pour.specks
  expect fingerprint_of(cup) == pour.fingerprint
}

test "a pour is still saved as it always was" {
  pour = each(OldPour.all)
  expect json.encode(pour.recording()) == pour.saved_text()
}

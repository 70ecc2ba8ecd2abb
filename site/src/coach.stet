// What the page tells her about her own pour, as it happens.
import ./pour/cup { Cup }
import ./pour/landing
import ./practice { Practice }

pub table Hint | text: Str {
  begin        | "Press and hold over the cup to start pouring."
  floating     | "Low, so it floats. Let go to lift the spout."
  diving       | "High, so it dives. Leave the cup to finish."
  missing      | "That's missing the cup!"
  full         | "The cup is full. Take the pitcher away."
  empty        | "The pitcher is empty. Let go to serve."
  paused       | "Pour again now, or wait to serve it."
}

// A finger that lets go stops the milk, where a mouse lifts the spout.
pub fn Hint.touch_text(self) -> Str {
  match self {
    :floating => "Low, so it floats. To pour high, lift and swipe."
    :empty => "The pitcher is empty. Lift to serve."
    else => @text
  }
}

pub fn hint(session: Practice) -> Hint {
  if session.is_pouring() { hint_for(session.cup()) } else { :begin }
}

fn hint_for(cup: Cup) -> Hint {
  if cup.ledger.in_pitcher == 0 { return :empty }
  if cup.ledger.is_cup_full() { return :full }
  if cup.pitcher.flow == 0 { return :paused }
  if cup.pitcher.aim.length() > 1 { return :missing }

  speed = landing.speed_after_fall(cup.pitcher.height, landing.fastest_launch / 2)
  if landing.fate(speed, cup.foam_under(cup.pitcher.aim)) == :floats { :floating } else { :diving }
}

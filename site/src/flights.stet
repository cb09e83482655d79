// A tossed bead's way through the air.
import shading { Vec2, saturate }

// `turns` are the places that it has yet to pass, with the last first. It's in the air for
// `seconds`, of which it has `flown` some.
pub data Flight { turns: List<Vec2>, speed: F32, seconds: F32, flown: F32 = 0.0 }

// However long the way is, it takes the same time.
pub fn Flight.new(from: Vec2, route: [Vec2], seconds: F32) -> Flight {
  var length: F32 = 0.0, at = from
  for turn in route {
    length += (turn - at).length()
    at = turn
  }

  Flight { turns: route.reversed(), speed: max(length, 1.0) / seconds, seconds }
}

// This rises from 0.0 to 1.0 in the middle of the flight, and falls again.
pub fn Flight.height(self) -> F32 {
  share = saturate(@flown / @seconds)
  4.0 * share * (1.0 - share)
}

pub fn Flight.is_over(self) -> Bool { @turns.is_empty() and @flown >= @seconds }

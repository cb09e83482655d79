// A tossed bead's way through the air.
import shading { Vec2 }

// `turns` are the places that it has yet to pass, with the last first. It's in the air for
// `seconds`, of which it has `flown` some.
pub data Flight { turns: List<Vec2>, speed: F32, seconds: F32, flown: F32 = 0.0 }

// However long the way is, it takes the same time.
pub fn Flight.new(from: Vec2, route: [Vec2], seconds: F32) -> Flight {
  var length: F32 = 0.0, at = from
  for turn in route {
    length += (turn - at).length()
    at = turn
  }

  Flight { turns: route.reversed(), speed: max(length, 1.0) / seconds, seconds }
}

pub fn Flight.is_over(self) -> Bool { @turns.is_empty() and @flown >= @seconds }

// Sightings along one straight road, and their times, for the tests of single modules.
import json
import ./geo { Point }
import ./holes { Reach, Sighting }
import ./lines { Wording }
import ./sides { Direction, Side }
import ./streets { Street }

pub const usual_reach = Reach { max_radius: 5000, tolerance: 500 }

pub fn day(n: Int) -> Moment { Moment.epoch() + 24h * n }

// The position and the uncertainty are in meters.
pub fn seen_at(
  position: Int,
  uncertainty: Int = 10,
  street: Str = "",
  going: Direction? = none,
  is_divided: Bool = true,
) -> Sighting {
  Sighting {
    point: Point { x: position * 100, y: 0, z: 0 },
    uncertainty: uncertainty * 100,
    street: Street.read(street),
    side: going.map(direction => Side { direction, is_divided }),
  }
}

// Every field is the line's number, so that a test can see which line each was copied from.
pub fn worded(line_number: Int) -> Wording {
  raw = json.encode_raw(line_number)
  Wording { time: raw, lat: raw, lon: raw, street: raw }
}

// Sightings along one straight road, and their times, for the tests of single modules.
import json
import ./geo { Point }
import ./lines { Wording }
import ./sides { Direction, Side }
import ./sightings { Position, Reach, Sighting }
import ./streets { Street }

pub const usual_reach = Reach { max_radius: 5000, tolerance: 500 }

pub fn day(n: Int) -> Moment { Moment.epoch() + 24h * n }

// Both are in meters.
pub fn position_at(along: Int, uncertainty: Int) -> Position {
  Position { point: Point { x: along * 100, y: 0, z: 0 }, uncertainty: uncertainty * 100 }
}

pub fn seen_at(
  along: Int,
  uncertainty: Int = 10,
  street: Str = "",
  going: Direction? = none,
  is_divided: Bool = true,
) -> Sighting {
  Sighting {
    position: position_at(along, uncertainty),
    street: Street.read(street),
    side: going.map(direction => Side { direction, is_divided }),
  }
}

// Every field is the line's number, so that a test can see which line each was copied from.
pub fn worded(line_number: Int) -> Wording {
  raw = json.encode_raw(line_number)
  Wording { time: raw, lat: raw, lon: raw, street: raw }
}

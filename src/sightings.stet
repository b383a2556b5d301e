// The plain values that the code and its rules both speak of.
import ./geo { Length, Point }
import ./sides { Side }
import ./streets { Street }

// A point, and how far off it may be.
pub data Position { point: Point, uncertainty: Length }

// Where one line of input says that a hole is.
pub data Sighting { position: Position, street: Street?, side: Side? }

pub data Reach {
  max_radius: Length,  // from a hole's first location
  tolerance: Length,   // added to the uncertainties of two sightings
}

// Whether the two are no farther apart than their uncertainties plus the margin.
pub fn Position.is_near(self, other: Position, margin: Length) -> Bool {
  @point.is_within(@uncertainty + other.uncertainty + margin, other.point)
}

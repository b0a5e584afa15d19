// Works out how high a telescope reaches, from its dimensions and where it points.
import json { Json }

// No amateur's telescope comes near 100 m, so a larger number is a mistake in the file.
pub type Millimeters = Int where 0 <= it <= 100_000

// Degrees from the horizon or the equator: an altitude, a declination or a latitude.
pub type Elevation = F64 where -90.0 <= it <= 90.0
pub type Azimuth = F64 where 0.0 <= it <= 360.0
pub type HourAngle = F64 where -12.0 <= it <= 12.0  // in hours, positive to the west

// The side of the pier that the tube would be on, if it were turned back to hour angle 0 about the
// polar axis alone.
pub type PierSide = east | west

// Where a tube points, in the terms of its kind of mount.
pub type Pose =
  | altaz(altitude: Elevation, azimuth: Azimuth)
  | equatorial(hour_angle: HourAngle, declination: Elevation, side: PierSide)

// A cylinder around the tube and all that rides on it. Its two lengths are measured from the axis
// that it swings on.
pub data Tube { front_mm: Millimeters, back_mm: Millimeters, radius_mm: Millimeters }

// A cylinder around the counterweights and their shaft, which starts at the pivot.
pub data Counterweight { length_mm: Millimeters, radius_mm: Millimeters }

// The pivot is where a mount's two axes cross, and its height is measured from the floor.
pub data AltAz { pivot_mm: Millimeters, tube: Tube }

pub data Equatorial {
  pivot_mm: Millimeters,
  tube: Tube,
  tube_offset_mm: Millimeters,  // from the pivot to the tube's center line, which is 0 on a fork
  counterweight: Counterweight,
}

pub type Mount = altaz(AltAz) | equatorial(Equatorial)
pub Mount is Json { tag = :member("type") }

// How far a unit length rises, and how far it runs along the floor. Both are kept, since working
// out the run from the rise loses precision near the zenith.
data Slope { rise: F64, run: F64 }

// Returns the height of the highest moving part, rounded up to a millimeter. Returns none if the
// pose is for the other kind of mount.
pub fn Mount.top_mm(self, latitude: Elevation, pose: Pose) -> Int? {
  height = match (self, pose) {
    (:altaz(mount), :altaz(altitude, _)) => mount.top(altitude)
    (:equatorial(mount), :equatorial(hour_angle, declination, side)) => {
      mount.top(latitude, hour_angle * 15.0, declination, side)
    }
    else => return none
  }

  height.ceil().to_int() else panic("bounded lengths and angles give a finite height")
}

fn AltAz.top(self, altitude: F64) -> F64 {
  (rise, run) = sin_cos(altitude)
  F64(@pivot_mm) + @tube.reach(Slope { rise, run })
}

// All of the angles are in degrees.
fn Equatorial.top(self, latitude: F64, hour_angle: F64, declination: F64, side: PierSide) -> F64 {
  // The declination axis leads from the pivot to the tube, a quarter turn from where the tube
  // points. The counterweights hang opposite.
  quarter_turn = match side {
    :east => -90.0
    :west => 90.0
  }

  to_tube = slope_toward(latitude, hour_angle + quarter_turn, 0.0)
  to_weights = Slope { ..to_tube, rise: -to_tube.rise }
  pointing = slope_toward(latitude, hour_angle, declination)
  tube_top = F64(@tube_offset_mm) * to_tube.rise + @tube.reach(pointing)
  weight_top = cylinder_reach(@counterweight.length_mm, 0, @counterweight.radius_mm, to_weights)
  F64(@pivot_mm) + max(tube_top, weight_top)
}

// Returns the slope of the line to a point in the sky.
fn slope_toward(latitude: F64, hour_angle: F64, declination: F64) -> Slope {
  (sin_latitude, cos_latitude) = sin_cos(latitude)
  (sin_hour, cos_hour) = sin_cos(hour_angle)
  (sin_declination, cos_declination) = sin_cos(declination)
  up = sin_latitude * sin_declination + cos_latitude * cos_declination * cos_hour
  north = cos_latitude * sin_declination - sin_latitude * cos_declination * cos_hour
  west = cos_declination * sin_hour
  Slope { rise: up, run: north.hypot(west) }
}

fn sin_cos(degrees: F64) -> (F64, F64) { (degrees.to_radians().sin(), degrees.to_radians().cos()) }

fn Tube.reach(self, slope: Slope) -> F64 { cylinder_reach(@front_mm, @back_mm, @radius_mm, slope) }

// Returns how far a cylinder reaches above the point that its lengths are measured from. Its
// highest part is on the rim of its higher end.
fn cylinder_reach(front: Millimeters, back: Millimeters, radius: Millimeters, slope: Slope) -> F64 {
  max(F64(front) * slope.rise, -F64(back) * slope.rise) + F64(radius) * slope.run
}

// A short telescope stays more than a millimeter below the roof's path, however it points. Squares
// are compared, so nothing is rounded.
pub fn Mount.is_short(self, roof_path_mm: Millimeters) -> Bool {
  claim result == match self {
    :altaz(mount) => tube_fits(mount.tube, 0, roof_path_mm - 1 - mount.pivot_mm)
    :equatorial(mount) => {
      room = roof_path_mm - 1 - mount.pivot_mm
      tube_fits(mount.tube, mount.tube_offset_mm, room)
        and is_nearer(mount.counterweight.length_mm, mount.counterweight.radius_mm, room)
    }
  }

  // However it's turned, no part can rise above the pivot by more than its distance from it. That's
  // never enough for a part of a short telescope to reach the path.
  claim every spot: Spot {
    if result and @covers(spot) {
      @pivot_mm() < roof_path_mm and spot.distance_squared() < squared(roof_path_mm - @pivot_mm())
    }
  } by {
    if self is :equatorial(mount) { within_rim(mount.tube, mount.tube_offset_mm, spot) }
  }

  (pivot_mm, reach_squared) = match self {
    :altaz(mount) => (mount.pivot_mm, mount.tube.farthest_squared(0))
    :equatorial(mount) => (
      mount.pivot_mm,
      max(
        mount.tube.farthest_squared(mount.tube_offset_mm),
        mount.counterweight.farthest_squared(),
      ),
    )
  }

  headroom = roof_path_mm - 1 - pivot_mm
  headroom > 0 and reach_squared < square(headroom)
}

// Returns the square of the distance from the pivot to the tube's farthest part, which is on the
// rim of its longer end.
fn Tube.farthest_squared(self, offset_mm: Millimeters) -> Int {
  square(max(@front_mm, @back_mm)) + square(@radius_mm + offset_mm)
}

fn Counterweight.farthest_squared(self) -> Int { square(@length_mm) + square(@radius_mm) }

fn square(length: Int) -> Int { length * length }

// A point that's measured from the pivot: the way that the tube points, along the axis that it
// swings on, and square to both.
data Spot { ahead: Int, out: Int, across: Int }

spec fn Spot.distance_squared(self) -> Int { squared(@ahead) + squared(@out) + squared(@across) }

spec fn Mount.covers(self, spot: Spot) -> Bool {
  match self {
    :altaz(mount) => mount.tube.covers(0, spot)
    :equatorial(mount) =>
      mount.tube.covers(mount.tube_offset_mm, spot) or mount.counterweight.covers(spot)
  }
}

spec fn Tube.covers(self, offset_mm: Int, spot: Spot) -> Bool {
  -@back_mm <= spot.ahead <= @front_mm
    and squared(spot.out - offset_mm) + squared(spot.across) <= squared(@radius_mm)
}

spec fn Counterweight.covers(self, spot: Spot) -> Bool {
  -@length_mm <= spot.out <= 0 and squared(spot.ahead) + squared(spot.across) <= squared(@radius_mm)
}

// No part of a tube is farther from the pivot than the outer edge of its longer end.
proof fn within_rim(tube: Tube, offset_mm: Millimeters, spot: Spot) {
  claim if tube.covers(offset_mm, spot) {
    spot.distance_squared()
      <= squared(max(tube.front_mm, tube.back_mm)) + squared(tube.radius_mm + offset_mm)
  }

  if tube.covers(offset_mm, spot) {
    prove spot.out - offset_mm <= tube.radius_mm

    // Seen end on, the tube lies within a circle about the pivot.
    prove squared(spot.out) + squared(spot.across) <= squared(tube.radius_mm + offset_mm)
  }
}

// Both of the tube's rims are less than `limit` from the pivot.
spec fn tube_fits(tube: Tube, offset_mm: Int, limit: Int) -> Bool {
  width = tube.radius_mm + offset_mm
  is_nearer(tube.front_mm, width, limit) and is_nearer(tube.back_mm, width, limit)
}

// The square root of length² + width² is less than `limit`.
spec fn is_nearer(length: Int, width: Int, limit: Int) -> Bool {
  limit > 0 and squared(length) + squared(width) < squared(limit)
}

spec fn squared(length: Int) -> Int { length * length }

spec fn Mount.pivot_mm(self) -> Int {
  match self {
    :altaz(mount) => mount.pivot_mm
    :equatorial(mount) => mount.pivot_mm
  }
}

import math { tau }

const tube = Tube { front_mm: 800, back_mm: 400, radius_mm: 150 }
const dobsonian: Mount = :altaz(AltAz { pivot_mm: 1000, tube })

const german: Mount = :equatorial(Equatorial {
  pivot_mm: 1000,
  tube,
  tube_offset_mm: 300,
  counterweight: Counterweight { length_mm: 600, radius_mm: 100 },
})

test "a tube reaches highest at the rim of its higher end" {
  expect dobsonian.top_mm(31.0, :altaz(0.0, 180.0)) == 1150
  expect dobsonian.top_mm(31.0, :altaz(30.0, 180.0)) == 1530
  expect dobsonian.top_mm(31.0, :altaz(80.0, 0.0)) == 1814  // higher than at the zenith
  expect dobsonian.top_mm(31.0, :altaz(90.0, 0.0)) == 1800
  expect dobsonian.top_mm(31.0, :altaz(-90.0, 0.0)) == 1400
}

test "a level tube can have its counterweights in the air" {
  // It points at the western horizon both times: first from above the pivot, and then from below.
  expect german.top_mm(31.0, :equatorial(6.0, 0.0, :east)) == 1408
  expect german.top_mm(31.0, :equatorial(6.0, 0.0, :west)) == 1566
}

test "a pose for the other kind of mount has no height" {
  expect dobsonian.top_mm(31.0, :equatorial(0.0, 0.0, :east)) is none
  expect german.top_mm(31.0, :altaz(0.0, 0.0)) is none
}

test "a tube that points at the zenith has a height at every latitude" {
  for tenths in -900..=900 {
    latitude = Elevation(F64(tenths) / 10.0)
    expect german.top_mm(latitude, :equatorial(0.0, latitude, :east)) is some(1800 | 1801)
  }
}

test "a tube that's a hair from the zenith still counts its rim" {
  disc = Equatorial {
    pivot_mm: 0,
    tube: Tube { front_mm: 0, back_mm: 0, radius_mm: 106 },
    tube_offset_mm: 0,
    counterweight: Counterweight { length_mm: 0, radius_mm: 0 },
  }

  pose: Pose = :equatorial(0.000001, 87.91866253895697, :west)
  expect Mount.equatorial(disc).top_mm(87.91866253895697, pose) == 1
}

test "a short telescope has more than a millimeter to spare, and its reach isn't rounded" {
  expect dobsonian.is_short(1815) and not dobsonian.is_short(1814)  // It reaches 1813.94 mm.
  expect german.is_short(1919) and not german.is_short(1918)        // 1917.88 mm

  exact = AltAz { pivot_mm: 1000, tube: Tube { front_mm: 100, back_mm: 400, radius_mm: 300 } }
  expect Mount.altaz(exact).is_short(1502) and not Mount.altaz(exact).is_short(1501)
}

test "a telescope whose pivot is at or above the path isn't short" {
  expect not each(dobsonian, german).is_short(each(0, 1, 999, 1000))
}

// Returns the greatest height in a search of the poses. The tube swings about one axis, and an
// equatorial mount's other axis is tilted by the latitude, so that any part can come uppermost.
fn highest_top(mount: Mount) -> Int {
  angles = List.filled_by(181, step => Elevation(F64(step - 90)))
  tops = match mount {
    :altaz(_) => angles.filter_map(altitude => mount.top_mm(0.0, :altaz(altitude, 0.0)))
    :equatorial(_) => [Elevation(-90.0), 90.0].flat_map(declination => {
      PierSide.all.flat_map(side => {
        angles.filter_map(latitude => mount.top_mm(latitude, :equatorial(6.0, declination, side)))
      })
    })
  }

  tops.max() else panic("no poses")
}

// With these, no height is over the limit for a path, and the search misses the top by under 1 mm.
type Length = Int where 0 <= it <= 10_000

test "a telescope is short under a path that's clear of its highest pose, and never otherwise" (
  is_altaz: Bool,
  sizes: [Length; 7],
  path: Millimeters,
) {
  [pivot_mm, front_mm, back_mm, radius_mm, tube_offset_mm, length_mm, weight_radius] = sizes
  shape = Tube { front_mm, back_mm, radius_mm }
  counterweight = Counterweight { length_mm, radius_mm: weight_radius }
  mount: Mount = if is_altaz {
    :altaz(AltAz { pivot_mm, tube: shape })
  } else {
    :equatorial(Equatorial { pivot_mm, tube: shape, tube_offset_mm, counterweight })
  }

  top = highest_top(mount)
  expect not mount.is_short(Millimeters(top)) and mount.is_short(Millimeters(top + 3))
  expect path > top or not mount.is_short(path)
}

test "no pose takes a short telescope into the path" (
  mount: Mount,
  latitude: Elevation,
  elevation: Elevation,
  hours: HourAngle,
  side: PierSide,
) {
  pose: Pose = if mount is :altaz(_) {
    :altaz(elevation, 0.0)
  } else {
    :equatorial(hours, elevation, side)
  }

  for top in [mount.top_mm(latitude, pose) else panic("no height"), highest_top(mount)] {
    expect not mount.is_short(Millimeters.of(top) else 100_000)  // the highest path that it touches
  }
}

// The rest builds each mount in three dimensions, turns it as its motors would, and looks for the
// highest of many points on the rims. It shares no formula with the code.
data Point { x: F64, y: F64, z: F64 }  // east, north and up

fn turn_pair(a: F64, b: F64, degrees: F64) -> (F64, F64) {
  angle = degrees.to_radians()
  (a * angle.cos() - b * angle.sin(), a * angle.sin() + b * angle.cos())
}

// Lifts what is to the north.
fn Point.about_x(self, degrees: F64) -> Point {
  (y, z) = turn_pair(@y, @z, degrees)
  Point { x: @x, y, z }
}

// Tips what is overhead to the west.
fn Point.about_y(self, degrees: F64) -> Point {
  (x, z) = turn_pair(@x, @z, degrees)
  Point { x, y: @y, z }
}

fn circle(radius: Int) -> List<(F64, F64)> {
  List.filled_by(720, step => {
    angle = tau * F64(step) / 720.0
    (F64(radius) * angle.cos(), F64(radius) * angle.sin())
  })
}

// The rims of a tube that points straight up, with its center line `east` of the pivot.
fn upright_rims(shape: Tube, east: Int) -> List<Point> {
  [Int(shape.front_mm), -shape.back_mm].flat_map(z => {
    circle(shape.radius_mm).map(((x, y)) => Point { x: x + F64(east), y, z: F64(z) })
  })
}

// The answer is rounded up, and the sampled points can miss the very top by under a millimeter.
fn expect_top(top: Int?, pivot: Int, points: [Point]) {
  highest = F64(pivot) + (points.max_by(point => point.z) else panic("no points")).z
  expect top is some(found) and highest - 1e-6 <= F64(found) < highest + 2.0
}

test "an alt-azimuth mount agrees with a model" (mount: AltAz, altitude: Elevation, to: Azimuth) {
  points = upright_rims(mount.tube, 0).map(point => point.about_x(altitude - 90.0))
  expect_top(Mount.altaz(mount).top_mm(0.0, :altaz(altitude, to)), mount.pivot_mm, points)
}

test "an equatorial mount agrees with a model" (
  mount: Equatorial,
  latitude: Elevation,
  hours: HourAngle,
  declination: Elevation,
  side: PierSide,
) {
  // It starts on the equator, with its polar axis pointing north and its tube at the zenith.
  to_tube = if side is :east { 1 } else { -1 }
  tube_points = upright_rims(mount.tube, to_tube * mount.tube_offset_mm)
    .map(point => point.about_x(-declination))
  weight_points = [0, -to_tube * mount.counterweight.length_mm].flat_map(x => {
    circle(mount.counterweight.radius_mm).map(((y, z)) => Point { x: F64(x), y, z })
  })

  points = (tube_points + weight_points).map(point => point.about_y(hours * 15.0).about_x(latitude))
  top = Mount.equatorial(mount).top_mm(latitude, :equatorial(hours, declination, side))
  expect_top(top, mount.pivot_mm, points)
}

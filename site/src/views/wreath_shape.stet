// The wreath's geometry. Its center is at (0, 0), and angles are in degrees, clockwise from the
// right.

pub const radius = 190.0
pub const ribbon_radius = 163.0
pub const label_radius = 224.0

// The first of `count` evenly spaced things is at the top.
pub fn angle(position: Int, count: Int) -> F64 { 360.0 * F64(position) / F64(max(count, 1)) - 90.0 }

pub fn point(degrees: F64, distance: F64) -> (F64, F64) {
  radians = degrees.to_radians()
  ((distance * radians.cos()).round(), (distance * radians.sin()).round())
}

pub fn bauble_size(count: Int) -> F64 { min(2.3 * radius / F64(max(count, 1)), 13.0) }

// An SVG path that dips toward the center, and dips further the farther apart its ends are.
pub fn ribbon(from: F64, to: F64) -> Text {
  spread = ((from - to).to_radians() / 2.0).sin().abs()
  dip = ribbon_radius * (0.8 - 0.55 * spread)
  "M{spot(from, ribbon_radius + 12.0)}C{spot(from, dip)} {spot(to, dip)} {spot(to, ribbon_radius)}"
}

fn spot(degrees: F64, distance: F64) -> Text {
  (x, y) = point(degrees, distance)
  "{x.to_int_clamped(-999, 999)},{y.to_int_clamped(-999, 999)}"
}

expect [0, 1, 2].map(position => angle(position, 4)) == [-90.0, 0.0, 90.0]
expect ribbon(-90.0, 90.0) == "M0,-175C0,-41 0,41 0,163"

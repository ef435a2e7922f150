// Where things are in the picture, in which a panel is 100 units long.
import math { pi }
import ./circuits { Circuit }
import ./grid { Gap, Heading, Post, Side }

pub const panel_length = 100.0
pub const margin = 55.0
pub const picture_width = F64(grid.columns) * panel_length + 2.0 * margin
pub const picture_height = F64(grid.rows) * panel_length + 2.0 * margin

// How far from its wall a circuit runs. It's the quarter of a panel that visitors.stet measures
// from.
const lane = panel_length / 4.0

pub data Point { x: F64 = 0.0, y: F64 = 0.0 }
pub Point is vector

pub fn Point.distance_to(self, other: Point) -> F64 { (@x - other.x).hypot(@y - other.y) }

// Angles are in degrees, clockwise from the east.
fn direction(degrees: F64) -> Point {
  radians = degrees * pi / 180.0
  Point { x: radians.cos(), y: radians.sin() }
}

table bearing(heading: Heading) -> F64 {
  :east  => 0.0
  :south => 90.0
  :west  => 180.0
  :north => 270.0
}

pub fn post_point(post: Post) -> Point { Point { x: F64(post.x), y: F64(post.y) } * panel_length }

pub fn gap_point(gap: Gap) -> Point {
  (post_point(gap.front().start()) + post_point(gap.front().end())) / 2.0
}

// Where a side's chime hangs, and its visitor stands.
pub fn side_point(side: Side) -> Point {
  gap_point(side.gap) + direction(bearing(side.heading().left())) * lane
}

pub fn is_in_picture(point: Point) -> Bool {
  0.0 <= point.x + margin <= picture_width and 0.0 <= point.y + margin <= picture_height
}

// Where the picture is drawn in the window. `corner` and `width` are in the page's pixels, each of
// which is `pixel_ratio` of the screen's.
pub data Frame { corner: Point, width: F64, pixel_ratio: F64 }

// A place is in the screen's own pixels, which stay put when the page is scrolled or zoomed.
pub fn Frame.point_under(self, place: Point) -> Point {
  offset = place / @pixel_ratio - @corner
  offset * (picture_width / @width) - Point { x: margin, y: margin }
}

pub fn post_near(point: Point) -> Post {
  Post {
    x: (point.x / panel_length).round().to_int_clamped(0, grid.columns),
    y: (point.y / panel_length).round().to_int_clamped(0, grid.rows),
  }
}

// The closest side to a point, whether or not its wall stands.
pub fn side_near(point: Point) -> Side {
  gap = grid.all_gaps.min_by(other => gap_point(other).distance_to(point)) else panic("no gaps")
  middle = gap_point(gap)
  Side { gap, is_front: if gap.is_upright { point.x > middle.x } else { point.y < middle.y } }
}

pub data Pose { at: Point, degrees: F64 }

pub fn side_pose(side: Side) -> Pose {
  Pose { at: side_point(side), degrees: bearing(side.heading()) }
}

// An SVG transform that takes a figure at the origin, facing east, to this pose.
pub fn Pose.transform(self) -> Text { "translate({@at.coordinates()}) rotate({@degrees})" }

fn Pose.forward(self, distance: F64) -> Pose {
  Pose { ..self, at: @at + direction(@degrees) * distance }
}

// Goes round a bend, which is to the right if `turn` is positive.
fn Pose.bend(self, turn: F64) -> Pose {
  inward = if turn > 0.0 { 90.0 } else { -90.0 }
  center = @at + direction(@degrees + inward) * lane
  Pose { at: center - direction(@degrees + turn + inward) * lane, degrees: @degrees + turn }
}

// The way from the middle of one panel to the middle of the next: a straight run, a bend, and
// another run of the same length.
data Stride { run: F64, turn: F64 }

fn stride(from: Side, to: Side) -> Stride {
  if to.heading() == from.heading().left() { return Stride { run: 0.0, turn: -90.0 } }
  turn = (bearing(to.heading()) - bearing(from.heading()) + 360.0) % 360.0
  Stride { run: panel_length / 2.0, turn }
}

// Where a visitor is when they've gone this fraction of the way from one panel to the next.
pub fn pose_between(from: Side, to: Side, fraction: F64) -> Pose {
  Stride { run, turn } = stride(from, to)
  arc = turn.abs() * pi / 180.0 * lane
  gone = fraction * (2.0 * run + arc)
  if gone <= run { return side_pose(from).forward(gone) }
  corner = side_pose(from).forward(run)
  if gone < run + arc { return corner.bend(turn * (gone - run) / arc) }
  corner.bend(turn).forward(gone - run - arc)
}

// Whole units are exact for everything that stands still.
pub fn Point.coordinates(self) -> Text { "{whole(@x)} {whole(@y)}" }

fn whole(number: F64) -> Int {
  number.round().to_int() else panic("a point is off the scale")
}

pub fn wall_path(gap: Gap) -> Text {
  "M{post_point(gap.front().start()).coordinates()} L{post_point(gap.front().end()).coordinates()}"
}

pub fn circuit_path(circuit: Circuit) -> Text {
  var path = "M{side_point(circuit.panels[0]).coordinates()}"
  for i, from in circuit.panels {
    to = circuit.panels[(i + 1) % circuit.beats()]
    Stride { run, turn } = stride(from, to)
    corner = side_pose(from).forward(run)
    if turn > 0.0 { path += " L{corner.at.coordinates()}" }
    if turn != 0.0 {
      path += " A{whole(lane)} {whole(lane)} 0 0 {Int(turn > 0.0)} {corner.bend(turn).at.coordinates()}"
    }

    if run > 0.0 { path += " L{side_point(to).coordinates()}" }
  }

  path + " Z"
}

// A circuit's color depends only on its length. It runs through the rainbow, from red for the
// shortest to magenta for the longest, and changes fastest among the lengths that are common.
pub fn hue(beats: Int) -> Int { 15 + 385 * (beats - 2) / (beats + 18) }

// Lengths are always even, and neighboring ones have nearly the same hue. So they take turns at
// four shades, which are given in percent.
pub fn lightness(beats: Int) -> Int { [61, 92, 82, 71][beats / 2 % 4] }

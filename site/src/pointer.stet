// Follows a mouse, a finger or a pen over the maze, and passes on what it does to the editor.
import browser
import page { Rect }
import ./editor
import ./shapes { Frame, Point, side_near, side_point }

// Where the pointer is on the screen, while it's on the maze.
var place: Point? = none

// A pointer that goes down within this many of the screen's pixels of where it was last seen hasn't
// moved. A browser may round the two places differently.
const resting_pixels = 2.0

fn place_of(event: PointerEvent) -> Point {
  Point { x: event.client_x, y: event.client_y } * window.device_pixel_ratio
}

fn frame_at(x: F64, y: F64, width: F64) -> Frame {
  Frame { corner: Point { x, y }, width, pixel_ratio: window.device_pixel_ratio }
}

fn frame_of(event: PointerEvent) -> Frame {
  frame_at(event.client_x - event.x, event.client_y - event.y, event.width)
}

// While one pointer is down, any other is ignored.
fn is_second_finger(event: PointerEvent) -> Bool {
  editor.hand.held_by is some(id) and id != event.id
}

// A browser sends no move when the maze scrolls or shifts under a pointer that's at rest.
task follow_maze {
  run while @place is not none

  await page.watch_rect("#maze", drawn => {
    keys_have_hand = editor.is_steering and editor.hand.over is not none
    if drawn is some(box) and @place is some(place) and not keys_have_hand {
      editor.move_hand(place, frame_at(box.x, box.y, box.width))
    }
  })
}

// A finger or a pen may enter just as it lands, and mustn't count as having rested there.
pub fn enter(event: PointerEvent) {
  if event.touch or event.pen or is_second_finger(event) { return }
  @place = place_of(event)
}

pub fn down(event: PointerEvent) {
  if event.button != 0 or event.ctrl or is_second_finger(event) { return }
  editor.press(event.id, place_of(event), pressed_point(event))
  @place = place_of(event)
}

// A pointer that hasn't moved presses on what's previewed, even if that's somewhere else, as it is
// after the arrow keys, or for a frame after a scroll.
fn pressed_point(event: PointerEvent) -> Point {
  point = frame_of(event).point_under(place_of(event))
  (some(last_seen), some(side), none) = (@place, editor.hand.over, editor.report) else return point
  is_at_rest = last_seen.distance_to(place_of(event)) < resting_pixels
  if is_at_rest and side != side_near(point) { side_point(side) } else { point }
}

pub fn move(event: PointerEvent) {
  if is_second_finger(event) { return }
  @place = place_of(event)
  editor.move_hand(place_of(event), frame_of(event))
}

pub fn up(event: PointerEvent) {
  if editor.hand.held_by == event.id { editor.release() }
}

pub fn leave(event: PointerEvent) {
  if is_second_finger(event) { return }
  @place = none

  // A finger leaves whenever it lifts, and what it did should stay there to be read.
  editor.cancel_and_leave(keeps_report: event.touch)
}

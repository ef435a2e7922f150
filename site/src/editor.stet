// Connects the pointer and the keyboard to the minotaur's hand, and the hand to the song.
import browser
import page { Rect }
import ./chime { Chime }
import ./forecast { Tense }
import ./hand { Hand, Steer, Tool, drag_threshold }
import ./piece { Edit }
import ./player
import ./shapes { Point, margin, picture_width, side_near, side_point }
import ./song { Song }
import ./studio
import ./words { advice, describe, newcomer_news }

pub var hand = Hand(:walls)
pub var chosen_chime = Chime { material: :bronze, pitch: 7 }

// Whether the keyboard moved the hand last.
pub var is_steering = false

// Where the pointer is in the window, while it's on the maze. It's in the screen's own pixels,
// which stay put when the page is zoomed.
var pointer_place: Point? = none

// The pointer that's down, and the place where it went down. Any other finger is ignored until it
// lifts.
data Press { id: Int, place: Point }
var press: Press? = none

// What the last edit did. It shows until the hand moves on, since a preview there would only offer
// to undo the edit, and would hide its result.
var report: Text? = none

pub live intent = if @report is none {
  @hand.intent(studio.song.piece, @chosen_chime)
} else {
  none
}

pub live speech = match (@report, @intent) {
  (some(report), _) => "Done. {report}"
  (none, some(change)) => news_of(change, :coming)
  (none, none) if @hand.is_dragging() => "Letting go here changes nothing."
  (none, none) => advice(@hand.tool, not studio.maze.walls.is_empty(), studio.song.piece.is_full())
}

fn news_of(change: Edit, tense: Tense) -> Text {
  describe(change, studio.song.piece, studio.mode, tense)
    + newcomer_news(studio.outcome(change), tense)
}

pub fn choose_tool(tool: Tool) {
  let_go()
  @hand = Hand(tool, over: @hand.over)
}

pub fn choose_chime(chime: Chime) {
  choose_tool(:chimes)
  @chosen_chime = chime
  player.try_out(chime)
}

// These three change the maze under the hand, so it first lets go of whatever it holds.
pub fn undo() {
  let_go()
  studio.undo_change()
}

pub fn redo() {
  let_go()
  studio.redo_change()
}

pub fn open(song: Song) {
  let_go()
  studio.open_song(song)
}

fn place_of(event: PointerEvent) -> Point {
  Point { x: event.client_x, y: event.client_y } * window.device_pixel_ratio
}

fn maze_box(event: PointerEvent) -> Rect {
  (x, y) = (event.client_x - event.x, event.client_y - event.y)
  Rect { x, y, width: event.width, height: event.height }
}

// The point of the picture that's at this place, when the maze is drawn in this box.
fn point_under(place: Point, box: Rect) -> Point {
  offset = place / window.device_pixel_ratio - Point { x: box.x, y: box.y }
  offset * (picture_width / box.width) - Point { x: margin, y: margin }
}

fn is_second_finger(event: PointerEvent) -> Bool { (@press?.id else event.id) != event.id }

// A browser sends no move when the maze scrolls or shifts under a pointer that's at rest.
task follow_maze {
  run while @pointer_place is not none

  await page.watch_rect("#maze", drawn => {
    keys_have_hand = @is_steering and @hand.over is not none
    if drawn is some(box) and not keys_have_hand { follow_pointer(box) }
  })
}

fn follow_pointer(box: Rect) {
  point = point_under(@pointer_place else return, box)

  // Only the pointer's own travel makes a press into a drag, and never the maze's.
  if @hand.is_pressing() and @press is some(press) {
    if point.distance_to(point_under(press.place, box)) < drag_threshold { return }
  }

  move_hand(point)
}

// A finger or a pen may enter just as it lands, and mustn't count as having rested there.
pub fn pointer_enter(event: PointerEvent) {
  if event.touch or event.pen or is_second_finger(event) { return }
  @pointer_place = place_of(event)
}

pub fn pointer_down(event: PointerEvent) {
  if event.button != 0 or event.ctrl or is_second_finger(event) { return }
  @hand.press(pressed_point(event), studio.song.piece)
  @pointer_place = place_of(event)
  @press = Press { id: event.id, place: place_of(event) }
  @report = none
}

// A pointer that hasn't moved presses on what's previewed, even if that's somewhere else, as it is
// after the arrow keys, or for a frame after a scroll.
fn pressed_point(event: PointerEvent) -> Point {
  point = point_under(place_of(event), maze_box(event))
  (some(place), some(side), none) = (@pointer_place, @hand.over, @report) else return point
  is_at_rest = place.distance_to(place_of(event)) < 2.0
  if is_at_rest and side != side_near(point) { side_point(side) } else { point }
}

pub fn pointer_move(event: PointerEvent) {
  if is_second_finger(event) { return }
  @pointer_place = place_of(event)
  follow_pointer(maze_box(event))
}

pub fn pointer_up(event: PointerEvent) {
  if @press?.id == event.id { release() }
}

pub fn pointer_gone(event: PointerEvent) {
  if is_second_finger(event) { return }

  // A finger leaves whenever it lifts, and what it did should stay there to be read.
  if not event.touch { @report = none }
  @pointer_place = none
  @press = none
  @hand = Hand(@hand.tool)
}

fn move_hand(point: Point) {
  @is_steering = false
  was = @hand.over
  @hand.move_to(point, studio.song.piece)
  has_moved_on = if @hand.tool == :walls { was?.gap != @hand.over?.gap } else { was != @hand.over }
  if has_moved_on { @report = none }
}

pub fn steer(how: Steer) {
  @is_steering = true
  @report = none
  @hand.steer(how, studio.song.piece)
}

// The keyboard's click.
pub fn confirm() {
  @report = none
  release()
}

fn release() {
  planned = @intent
  let_go()
  if planned is some(change) { make(change) }
}

fn make(change: Edit) {
  @report = news_of(change, :done)
  studio.apply(change)
  if change is :hang(_, chime) and not player.is_playing { player.try_out(chime) }
}

pub fn withdraw() {
  let_go()
  @hand = Hand(@hand.tool)
}

// Opens the hand without changing anything.
pub fn let_go() {
  @hand = Hand(@hand.tool, over: @hand.over)
  @press = none
  @report = none
}

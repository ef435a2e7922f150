// Connects the pointer and the keyboard to the minotaur's hand, and the hand to the song.
import browser
import page { Rect }
import ./chime { Chime }
import ./forecast { Tense }
import ./hand { Hand, Steer, Tool }
import ./piece { Edit }
import ./player
import ./shapes { Point, margin, picture_width, side_near, side_point }
import ./song { Song }
import ./studio
import ./words { advice, describe, newcomer_news }

pub var hand = Hand(:walls)
pub var chosen_chime = Chime { material: :bronze, pitch: 7 }

// Whether the keyboard moved the hand last.
pub var is_steering = false

// Where the pointer is in the window, while it's on the maze. It's in the screen's own pixels,
// which stay put when the page is zoomed.
var pointer_place: Point? = none

// The pointer that's down. Any other finger is ignored until it lifts.
var pressing_pointer: Int? = none

// What the last edit did. It shows until the hand moves on, since a preview there would only offer
// to undo the edit, and would hide its result.
var report: Text? = none

pub live intent = if @report is none {
  @hand.intent(studio.song.piece, @chosen_chime)
} else {
  none
}

pub live speech = match (@report, @intent) {
  (some(report), _) => "Done. {report}"
  (none, some(change)) => news_of(change, :coming)
  (none, none) if @hand.is_dragging() => "Letting go here changes nothing."
  (none, none) => advice(@hand.tool, not studio.maze.walls.is_empty(), studio.song.piece.is_full())
}

fn news_of(change: Edit, tense: Tense) -> Text {
  describe(change, studio.song.piece, studio.mode, tense)
    + newcomer_news(studio.outcome(change), tense)
}

pub fn choose_tool(tool: Tool) {
  let_go()
  @hand = Hand(tool, over: @hand.over)
}

pub fn choose_chime(chime: Chime) {
  choose_tool(:chimes)
  @chosen_chime = chime
  player.try_out(chime)
}

// These three change the maze under the hand, so it first lets go of whatever it holds.
pub fn undo() {
  let_go()
  studio.undo_change()
}

pub fn redo() {
  let_go()
  studio.redo_change()
}

pub fn open(song: Song) {
  let_go()
  studio.open_song(song)
}

fn place_of(event: PointerEvent) -> Point {
  Point { x: event.client_x, y: event.client_y } * window.device_pixel_ratio
}

// `offset` is in pixels from the corner of a maze that's drawn this wide.
fn picture_point(offset: Point, width: F64) -> Point {
  offset * (picture_width / width) - Point { x: margin, y: margin }
}

fn point_of(event: PointerEvent) -> Point {
  picture_point(Point { x: event.x, y: event.y }, event.width)
}

fn is_second_finger(event: PointerEvent) -> Bool { (@pressing_pointer else event.id) != event.id }

// A browser sends no move when the maze scrolls or shifts under a pointer that's at rest.
task follow_maze {
  run while @pointer_place is not none

  await page.watch_rect("#maze", drawn => if drawn is some(box) { maze_moved(box) })
}

fn maze_moved(box: Rect) {
  place = @pointer_place else return
  if @is_steering and @hand.over is not none { return }
  offset = place / window.device_pixel_ratio - Point { x: box.x, y: box.y }
  move_hand(picture_point(offset, box.width))
}

pub fn pointer_enter(event: PointerEvent) {
  if not is_second_finger(event) { @pointer_place = place_of(event) }
}

pub fn pointer_down(event: PointerEvent) {
  if event.button != 0 or event.ctrl or is_second_finger(event) { return }
  point = pressed_point(event)
  @pressing_pointer = event.id
  @report = none
  @hand.press(point, studio.song.piece)
}

// A pointer that hasn't moved presses on what's previewed, even if that's somewhere else, as it is
// after the arrow keys, or for a frame after a scroll.
fn pressed_point(event: PointerEvent) -> Point {
  point = point_of(event)
  (some(place), some(side), none) = (@pointer_place, @hand.over, @report) else return point
  is_at_rest = place.distance_to(place_of(event)) < 2.0
  if is_at_rest and side != side_near(point) { side_point(side) } else { point }
}

pub fn pointer_move(event: PointerEvent) {
  if is_second_finger(event) { return }
  @pointer_place = place_of(event)
  move_hand(point_of(event))
}

pub fn pointer_up(event: PointerEvent) {
  if @pressing_pointer == event.id { release() }
}

pub fn pointer_gone(event: PointerEvent) {
  if is_second_finger(event) { return }

  // A finger leaves whenever it lifts, and what it did should stay there to be read.
  if not event.touch { @report = none }
  @pointer_place = none
  @pressing_pointer = none
  @hand = Hand(@hand.tool)
}

fn move_hand(point: Point) {
  @is_steering = false
  was = @hand.over
  @hand.move_to(point, studio.song.piece)
  has_moved_on = if @hand.tool == :walls { was?.gap != @hand.over?.gap } else { was != @hand.over }
  if has_moved_on { @report = none }
}

pub fn steer(how: Steer) {
  @is_steering = true
  @report = none
  @hand.steer(how, studio.song.piece)
}

// The keyboard's click.
pub fn confirm() {
  @report = none
  release()
}

fn release() {
  planned = @intent
  let_go()
  if planned is some(change) { make(change) }
}

fn make(change: Edit) {
  @report = news_of(change, :done)
  studio.apply(change)
  if change is :hang(_, chime) and not player.is_playing { player.try_out(chime) }
}

pub fn withdraw() {
  let_go()
  @hand = Hand(@hand.tool)
}

// Opens the hand without changing anything.
pub fn let_go() {
  @hand = Hand(@hand.tool, over: @hand.over)
  @pressing_pointer = none
  @report = none
}

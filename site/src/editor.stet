// Holds the minotaur's hand, which the pointer and the keys move, and makes the edits it means.
import ./chime { Chime }
import ./hand { Hand, Steer, Tool }
import ./newcomers { Outcome }
import ./piece { Edit }
import ./player
import ./shapes { Frame, Point }
import ./song { Song }
import ./studio

pub var hand = Hand(:walls)
pub var chosen_chime = Chime { material: :bronze, pitch: 7 }

// Whether the keyboard moved the hand last.
pub var is_steering = false

// What an edit did, and to which song.
pub data Report { change: Edit, before: Song, outcome: Outcome }

// The last edit's report stays until the hand moves on, since a preview there would only offer to
// undo the edit, and would hide its result.
pub var report: Report? = none

pub live intent = if @report is none {
  @hand.intent(studio.song.piece, @chosen_chime)
} else {
  none
}

pub fn choose_tool(tool: Tool) {
  cancel_and_stay()
  @hand = Hand(tool, over: @hand.over)
}

pub fn choose_chime(chime: Chime) {
  choose_tool(:chimes)
  @chosen_chime = chime
  player.try_out(chime)
}

pub fn press(pointer: Int, place: Point, at: Point) {
  @hand.press(pointer, place, at, studio.song.piece)
  @report = none
}

pub fn move_hand(place: Point, frame: Frame) {
  was = @hand.over
  if not @hand.move_to(place, frame, studio.song.piece) { return }
  @is_steering = false
  has_moved_on = if @hand.tool == :walls { was?.gap != @hand.over?.gap } else { was != @hand.over }
  if has_moved_on { @report = none }
}

pub fn steer(how: Steer) {
  @is_steering = true
  @report = none
  @hand.steer(how, studio.song.piece)
}

// The keyboard's click.
pub fn confirm() {
  @report = none
  release()
}

pub fn release() {
  planned = @intent
  cancel_and_stay()
  if planned is some(change) { make(change) }
}

fn make(change: Edit) {
  @report = Report { change, before: studio.song, outcome: studio.outcome(change) }
  studio.apply(change)
  if change is :hang(_, chime) and not player.is_playing { player.try_out(chime) }
}

// Ends any press or drag without an edit. The hand stays where it is, with a fresh preview.
pub fn cancel_and_stay() {
  @hand = Hand(@hand.tool, over: @hand.over)
  @report = none
}

// The same, but the hand goes off the maze, so nothing is previewed.
pub fn cancel_and_leave(keeps_report: Bool = false) {
  @hand = Hand(@hand.tool)
  if not keeps_report { @report = none }
}

// All that the minotaur says, and the label of a preview.
import ./chime { Chime, Mode }
import ./circuits { Circuit }
import ./forecast { Forecast }
import ./hand { Tool }
import ./line { LineError }
import ./melody { RangeError }
import ./newcomers { Outcome }
import ./piece { Edit, Piece, edited, max_visitors, preview }
import ./song { Song }

// Whether a change is still to come, or has been made.
pub type Tense = coming | done

pub fn Tense.pick(self, coming: Str, done: Str) -> Text {
  if self == :coming { coming } else { done }
}

pub table advice(tool: Tool, has_walls: Bool, is_full: Bool) -> Text {
  :walls    | false | _     => "Click between two posts to build a wall, or drag to lay a whole run."
  :walls    | true  | _     => "Point at a gap to see what a wall there would do. Click to build or remove one, or drag one to move it."
  _         | false | _     => "Chimes and visitors need walls. Choose Walls, and build some first."
  :chimes   | true  | _     => "Click either side of a wall to hang a chime. Click it again to take it down, or drag it to move it."
  :visitors | true  | false => "Click beside a wall to invite a visitor, or click a visitor to send them home."
  :visitors | true  | true  => "My maze holds only {max_visitors} visitors. Click one to send them home."
}

// What an edit would do to this piece, or what it did to it.
pub fn describe(change: Edit, piece: Piece, mode: Mode, tense: Tense) -> Text {
  match change {
    :build(gaps) => {
      count = gaps.count(gap => not piece.maze.walls.has(gap))
      subject = if count == 1 {
        tense.pick("A wall here", "The new wall")
      } else {
        "{tense.pick("A", "The")} run of {count} walls"
      }

      wall_news(subject, change, piece, tense)
    }
    :remove(_) =>
      wall_news(tense.pick("Removing this wall", "Removing that wall"), change, piece, tense)
    :move_wall(_, _) =>
      wall_news(tense.pick("Moving the wall here", "Moving that wall"), change, piece, tense)
    :hang(side, chime) => match piece.maze.chime_on(side) {
      some(other) =>
        "The {name(chime, mode)} {tense.pick("replaces", "replaced")} the {name(other, mode)}."
      none => "The {name(chime, mode)} {tense.pick("goes", "went")} on this panel."
    }
    :take_down(_) => tense.pick("This chime comes down.", "That chime came down.")
    :move_chime(_, to) if piece.maze.chime_on(to) is none =>
      "The chime {tense.pick("moves", "moved")} to this panel."
    :move_chime(_, _) => "The two chimes {tense.pick("change", "changed")} places."
    :invite(_) => "A new visitor {tense.pick("starts", "started")} here."
    :dismiss(_) => tense.pick("This visitor goes home.", "That visitor went home.")
  }
}

fn wall_news(subject: Str, change: Edit, piece: Piece, tense: Tense) -> Text {
  news = "{subject} {effect_in_words(preview(piece.maze, change), tense)}."
  after = edited(piece.maze, change)
  displaced = piece.visitors.count(visitor => not after.has(visitor))
  if displaced == 0 { return news }
  if after.walls.is_empty() {
    wait = tense.pick(
      displaced.with_noun("visitor waits", "visitors wait"),
      displaced.with_noun("visitor is waiting", "visitors are waiting"),
    )
    return "{news} {wait} for a new wall."
  }

  move = tense.pick(
    displaced.with_noun("visitor moves", "visitors move"),
    displaced.with_noun("visitor moved", "visitors moved"),
  )
  "{news} {move} to the nearest wall."
}

// The end of a sentence, such as "splits a tune of 14 beats into 12 and 4".
pub fn effect_in_words(forecast: Forecast, tense: Tense) -> Text {
  Forecast { lost, gained } = forecast
  match forecast.effect() {
    :starts => "{tense.pick("starts", "started")} {tunes_of(gained)}"
    :ends => "{tense.pick("ends", "ended")} {tunes_of(lost)}"
    :splits => "{tense.pick("splits", "split")} {tunes_of(lost)} into {listed(gained)}"
    :joins => "{tense.pick("joins", "joined")} {tunes_of(lost)} into {listed(gained)}"
    :reshapes => "{tense.pick("turns", "turned")} {tunes_of(lost)} into {listed(gained)}"
  }
}

// A label to go beside the pointer, such as "Split 14 → 12 + 4".
pub fn effect_in_short(forecast: Forecast) -> Text {
  (lost, gained) = (lengths(forecast.lost).join(" + "), lengths(forecast.gained).join(" + "))
  match forecast.effect() {
    :starts => "New {gained}"
    :ends => "End {lost}"
    :splits => "Split {lost} → {gained}"
    :joins => "Join {lost} → {gained}"
    :reshapes => "{lost} → {gained}"
  }
}

fn lengths(circuits: [Circuit]) -> List<Text> {
  circuits.sorted_by(circuit => -circuit.beats()).map(circuit => "{circuit.beats()}")
}

fn listed(circuits: [Circuit]) -> Text {
  var numbers = lengths(circuits)
  last = numbers.pop() else return "no"
  if numbers.is_empty() { last } else { "{numbers.join(", ")} and {last}" }
}

fn tunes_of(circuits: [Circuit]) -> Text {
  "{if circuits.size == 1 { "a tune" } else { "tunes" }} of {listed(circuits)} beats"
}

// What to add about an edit's newcomers, if anything. Each sentence has a space before it.
pub fn newcomer_news(outcome: Outcome, tense: Tense) -> Text {
  (count, shut_out) = (outcome.newcomers.size, outcome.shut_out)
  var news = ""
  if count > 0 {
    come = tense.pick(
      count.with_noun("new visitor comes", "new visitors come"),
      count.with_noun("new visitor came", "new visitors came"),
    )
    news += " {come}."
  }

  if shut_out > 0 {
    fall = tense.pick(
      shut_out.with_noun("tune falls", "tunes fall"),
      shut_out.with_noun("tune fell", "tunes fell"),
    )
    news += " My maze is full, so {fall} silent."
  }

  news
}

// Songs have no titles, so this tells them apart, as in "12 walls and 5 chimes, at 200".
pub fn summary(song: Song) -> Text {
  maze = song.piece.maze
  walls = maze.walls.size.with_noun("wall", "walls")
  chimes = maze.sides().count(side => maze.chime_on(side) is not none).with_noun("chime", "chimes")
  "{walls} and {chimes}, at {song.tempo}"
}

fn name(chime: Chime, mode: Mode) -> Text { "{chime.material.name} {mode.note_name(chime.pitch)}" }

pub fn line_refusal(error: LineError, line: Str, tune_beats: Int) -> Text {
  match error {
    :stray(at) => {
      stray = line[at..].chars.list()[0]
      "I can't read “{stray}” there. Use cdefgab, CDEFGAB, C' and dots."
    }
    :too_long(beats) => "That line has {beats} beats, and this tune has only {tune_beats}."
  }
}

pub fn range_refusal(error: RangeError) -> Text {
  match error {
    :too_high(beat) => "The top C on beat {beat + 1} can't go any higher."
    :too_low(beat) => "The low C on beat {beat + 1} can't go any lower."
  }
}

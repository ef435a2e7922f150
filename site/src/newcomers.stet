// Finds the tunes that a change of walls would silence, and the new visitors who keep them playing.
import ./circuits { Circuit, trace_circuits }
import ./grid { Side }
import ./maze { Maze }
import ./piece { Edit, Piece, max_visitors }

// What an edit comes to. `piece` has the newcomers in it, and `shut_out` counts those who would
// have come too if the maze had had room.
pub data Outcome { piece: Piece, newcomers: List<Side> = [], shut_out: Int = 0 }

// The preview, the minotaur's words and the edit itself all come from this.
pub fn outcome_of(before: Piece, change: Edit, keeps_playing: Bool) -> Outcome {
  var piece = before
  piece.apply(change)
  if not keeps_playing or change is not :build(_) | :remove(_) | :move_wall(_, _) {
    return Outcome { piece }
  }

  starts = silenced_tunes(before, change, piece).map(tune => tune.panels[tune.beats() - 1])
  room = max_visitors - piece.visitors.size
  newcomers = starts[..min(starts.size, room)]
  for side in newcomers { piece.apply(:invite(side)) }
  Outcome { piece, newcomers, shut_out: starts.size - newcomers.size }
}

// The tunes that have a chime that was being heard, and nobody to ring it. The longest comes first.
fn silenced_tunes(before: Piece, change: Edit, after: Piece) -> List<Circuit> {
  playing = trace_circuits(before.maze).filter(tune => tune.has_any(before.visitors))
  var silenced = List<Circuit>()
  for tune in trace_circuits(after.maze) {
    if tune.has_any(after.visitors) { continue }
    chimes = tune.panels.filter(side => after.maze.chime_on(side) is not none)
    origins = chimes.map(side => origin(before.maze, change, side))
    if playing.any(other => other.has_any(origins)) { silenced.push(tune) }
  }

  silenced.sort_by(tune => -tune.beats())
  silenced
}

// Where a panel was before an edit. Only those of a dragged wall were somewhere else.
fn origin(before: Maze, change: Edit, side: Side) -> Side {
  match change {
    :move_wall(from, _) if not before.has(side) => Side { ..side, gap: from }
    else => side
  }
}

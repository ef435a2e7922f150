// Chooses what the minotaur is saying now. The words themselves are in words.stet.
import ./editor
import ./newcomers { Outcome }
import ./piece { Edit }
import ./song { Song }
import ./studio
import ./words { Tense, advice, describe, newcomer_news }

pub live text = match (editor.report, editor.intent) {
  (some(report), _) => "Done. {news_of(report.change, report.before, report.outcome, :done)}"
  (none, some(change)) => news_of(change, studio.song, studio.outcome(change), :coming)
  (none, none) if editor.hand.is_dragging() => "Letting go here changes nothing."
  (none, none) =>
    advice(editor.hand.tool, not studio.maze.walls.is_empty(), studio.song.piece.is_full())
}

fn news_of(change: Edit, before: Song, outcome: Outcome, tense: Tense) -> Text {
  describe(change, before.piece, before.mode, tense) + newcomer_news(outcome, tense)
}

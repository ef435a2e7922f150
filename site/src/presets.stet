// The mazes that come with the page.
import ./chime { Material, Mode }
import ./grid { Column, Gap, Row }
import ./line { read_line }
import ./song { Part, Song, Tempo }

pub table Preset | title: Str {
  thread         | "Ariadne's thread"
  round          | "Frère Jacques, as a round"
  seikilos       | "The song of Seikilos"
  bull           | "The bull dance"
  bare           | "A bare floor"
}

pub fn Preset.song(self) -> Song {
  match self {
    :thread => ariadnes_thread()
    :round => frere_jacques()
    :seikilos => song_of_seikilos()
    :bull => bull_dance()
    :bare => Song {}
  }
}

// In a plan, posts are three characters apart and two lines apart.
fn compose(plan: Str, mode: Mode, tempo: Tempo, parts: [Part]) -> Song {
  lines = plan.lines()
  walls = grid.all_gaps.filter(gap => if gap.is_upright {
    lines[gap.y * 2 + 1].bytes.get(gap.x * 3) == '|'
  } else {
    lines[gap.y * 2].bytes.get(gap.x * 3 + 1) == '-'
  })

  var song = Song { mode, tempo }
  song.piece.apply(:build(walls))
  for part in parts { song.add_part(part) }
  song
}

// A part that starts above the wall that runs east from a post.
fn part_at(x: Column, y: Row, material: Material, line: Str, visitors: Int = 1) -> Part {
  notes = read_line(line) catch _ { panic("a preset's line has a stray character") }
  Part { start: Gap { x, y, is_upright: false }.front(), material, notes, visitors }
}

fn ariadnes_thread() -> Song {
  plan = """
    +--+--+--+--+  +--+--+--+--+
    |                          |
    +  +  +--+--+--+--+  +--+  +
    |  |  |           |  |     |
    +--+  +  +--+--+  +  +--+--+
    |     |  |     |  |
    +  +  +  +  +--+  +  +--+--+
    |  |  |  |        |  |     |
    +--+  +  +--+--+--+  +--+--+
          |
    +--+  +--+--+--+--+  +--+--+
    |                          |
    +--+--+--+--+  +--+--+--+--+
    """

  compose(plan, :aeolian, 200, [
    part_at(2, 1, :bronze, "G.EC.E F.Db.. C.EAGE F..... E.Cg.C b.FD.b E.Ca.C D..b..", visitors: 2),
    part_at(0, 0, :gong, "C..... b..... a..... b..f.."),
    part_at(5, 0, :glass, "..G... ...C.. ..g... .."),
    part_at(0, 5, :wood, "C.G.G. C.G..G"),
    part_at(7, 3, :drum, "c..G.g"),
  ])
}

fn frere_jacques() -> Song {
  plan = """
    +  +  +  +  +  +  +  +  +  +

    +--+--+--+  +  +--+--+--+  +
    |        |     |        |
    +  +--+  +  +  +  +--+  +  +
    |  |     |     |  |     |
    +  +--+--+  +  +  +--+--+  +
    |              |
    +--+--+--+--+--+--+--+--+  +

    +  +  +  +  +  +  +  +  +  +

    +--+--+--+--+  +  +--+--+  +
    """

  melody = "C.D.E.C. C.D.E.C. E.F.G... E.F.G... GAGFE.C. GAGFE.C. C.g.C... C.g.C..."
  compose(plan, :ionian, 240, [
    part_at(0, 1, :bronze, melody, visitors: 4),
    part_at(0, 6, :wood, "C.g.C..."),
    part_at(6, 6, :drum, ".B"),
  ])
}

// The oldest song that has survived whole. It was cut into a Greek tombstone.
fn song_of_seikilos() -> Song {
  plan = """
    +  +  +  +  +  +  +  +  +  +
       |                 |
    +  +--+--+--+--+--+--+  +  +
       |     |     |     |
    +  +  +  +  +  +  +  +  +  +
       |     |     |     |
    +  +  +  +  +  +  +  +  +  +
       |     |     |     |
    +  +  +  +  +  +  +  +  +  +
       |     |     |     |
    +  +  +  +  +  +  +  +  +  +

    +  +--+--+--+--+--+--+  +  +
    """

  compose(plan, :mixolydian, 170, [
    part_at(1, 1, :bronze, "CG.G.. EFGF.. E.FGFE DC.Db. CEGFEF EC.Db. CEDFGE CC.Cag"),
    part_at(1, 6, :gong, "C..... g....."),
  ])
}

fn bull_dance() -> Song {
  plan = """
    +  +  +  +  +  +  +  +  +  +
       |                    |
    +  +--+--+--+--+--+--+--+  +
          |              |
    +  +--+  +--+  +--+  +--+  +
          |              |
    +  +  +  +  +  +  +  +  +  +
          |              |
    +  +  +--+  +--+  +--+  +  +
             |  |  |  |
    +  +  +  +  +--+  +  +  +  +
             |        |
    +  +  +  +--+--+--+  +  +  +
    """

  compose(plan, :phrygian, 320, [
    part_at(2, 1, :wood, "C.CDE.DC G.GAG.FE F.FGF.ED C.DbC.g.", visitors: 2),
    part_at(3, 6, :gong, "c... .... g... ..c. ...."),
    part_at(4, 4, :drum, "c..g"),
    part_at(4, 5, :drum, "..A."),
  ])
}

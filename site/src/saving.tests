import random
import test_tabs { BrowserTab, css, open_blank_tab, open_tab }
import ./page_helpers {
  click_at, first_maze_lengths, first_maze_walls, lengths, link_from, open_maze, press_keys_in_maze,
  wall_count,
}
import ./presets { Preset }

with test_tabs

test "the maze is still there after a reload, and so is an Undo" {
  tab = open_tab("/")
  open_maze(tab, "The song of Seikilos")
  tab.type("Tempo", "90")
  open_maze(tab, "A bare floor")
  tab.click("Undo")
  tab.reload()
  expect lengths(tab) == "48 12" and tab.value("Tempo") == "90"
}

test "of two open tabs, the one that changed last is kept, and neither disturbs the other" {
  (first, second) = (open_tab("/"), open_tab("/"))
  open_maze(first, "The song of Seikilos")
  open_maze(second, "The bull dance")
  expect lengths(first) == "48 12" and lengths(open_tab("/")) == "32 20 4 4 2 2"
  first.type("Tempo", "90")
  expect lengths(second) == "32 20 4 4 2 2" and lengths(open_tab("/")) == "48 12"
}

test "a maze that you made can be had back after a preset, a link or an older tab replaces it" {
  (older, tab) = (open_tab("/"), open_tab("/"))
  press_keys_in_maze(tab, "left left left enter")
  match each(0..3) {
    0 => open_maze(tab, "The bull dance")
    1 => open_tab("/#{encode(Preset.bull.song())}").type("Tempo", "90")
    else => older.type("Tempo", "90")
  }

  tab.reload()
  expect lengths(tab) != "26 24 24 20 14 12 6 6"
  open_maze(tab, "Your earlier mazes")
  tab.click("66 walls and 44 chimes, at 200")
  expect lengths(tab) == "26 24 24 20 14 12 6 6"
}

test "Undo from a link to the maze that another tab saved doesn't erase it" {
  (tab, other) = (open_tab("/"), open_tab("/"))
  click_at(other, 350, 300)
  link = link_from(other)
  other.close()
  tab.visit(link)
  expect wall_count(tab) == 66
  tab.click("Undo")
  expect wall_count(tab) == first_maze_walls

  tab.reload()
  open_maze(tab, "Your earlier mazes")
  tab.click("66 walls and 44 chimes, at 200")
  expect wall_count(tab) == 66
}

test "neither editing your maze nor looking through the presets adds to the earlier ones" {
  tab = open_tab("/")
  open_maze(tab, "The song of Seikilos")
  open_maze(tab, "The bull dance")
  tab.type("Tempo", "90")
  tab.click("Play one beat")
  tab.type("Tuning", "Ionian, sunny")
  tab.click("Undo")
  expect tempos_kept(tab) == [90]
  open_maze(tab, "A bare floor")
  expect tempos_kept(tab) == [90, 200] and tab.is_visible("Your earlier maze is kept under Mazes.")
}

test "a shared maze becomes your own if you open another from Mazes, and undo that" {
  tab = open_tab("/#{encode(Song { ..Preset.bull.song(), tempo: 90 })}")
  open_maze(tab, "A bare floor")
  expect tempos_kept(tab) == [200]
  tab.click("Undo")
  expect tempos_kept(tab) == [90]
}

test "a maze that can't be set aside isn't written over" {
  tab = open_tab("/")
  tab.type("Tempo", "90")
  tab.set_storage_full(true)
  open_maze(tab, "A bare floor")
  expect tempos_kept(tab) == [90] and tab.count(css(".toast", showing: "can't save")) == 1
  tab.set_storage_full(false)
  tab.type("Tempo", "100")
  expect tempos_kept(tab) == [90, 100]
}

// The tempo of each maze that the browser has, whether it's the latest or an earlier one.
fn tempos_kept(tab: BrowserTab) -> List<Int> {
  var codes = json.decode<SavedShelf>(tab.stored(:local, "earlier") else "\{}").codes
  codes.push(tab.stored(:local, "song") else "")
  codes.filter_map(code => Int((try decode(code)).tempo))
}

type Move =
  | change
  | open_preset
  | open_earlier
  | follow_link
  | follow_own_link
  | back
  | undo
  | redo
  | reload

// What a test knows of one tab. `changes` has each tempo that was changed there, with those that it
// went on to have, since a run of changes may be one step of Undo.
data Sitting { tab: BrowserTab, changes: List<(Int, Int)> = [], links_behind: Int = 0 }

fn Sitting.tempo(self) -> Int { @tab.value("Tempo").to_int() else panic("no tempo") }

fn Sitting.change(edit self, tempo: Int) {
  from = @tempo()
  origins = [from] + @changes.filter(change => change.1 == from).map(change => change.0)
  for origin in origins { @changes.push((origin, tempo)) }
  @tab.type("Tempo", "{tempo}")
}

fn Sitting.follow(edit self, link: Str) {
  if @tab.address() != link { @links_behind += 1 }
  @tab.visit(link)
}

// Makes each move in tab 0 or 1. Each change makes a maze with a tempo of its own, which no preset
// has. It has to be kept until it's changed itself, or until Undo or Redo goes across a change.
fn expect_nothing_lost(turns: [(Int, Move)]) {
  var sittings = [Sitting { tab: open_tab("/") }, Sitting { tab: open_tab("/") }]
  var unused = List.filled_by(30, i => 60 + 10 * i)
  unused.retain(tempo => not Preset.all.any(preset => preset.song().tempo == tempo))
  var made = List<Int>()
  for (which, move) in turns {
    edit sitting = sittings[which]
    (tab, before) = (sitting.tab, sitting.tempo())
    owed = tempos_kept(tab).filter(tempo => made.has(tempo))
    match move {
      :change => {
        tempo = unused.pop() else panic("out of tempos")
        sitting.change(tempo)
        made.push(tempo)
        expect tempos_kept(tab).has(tempo)
      }
      :open_preset => open_maze(tab, "The bull dance")
      :open_earlier => if tempos_kept(tab).size > 1 {
        open_maze(tab, "Your earlier mazes")
        tab.click(css("[role=menuitem]", showing: ", at {tempos_kept(tab)[0]}"))
      }
      :follow_link => sitting.follow("/#{encode(Preset.seikilos.song())}")
      :follow_own_link => if tab.stored(:local, "song") is some(code) { sitting.follow("/#{code}") }
      :back => if sitting.links_behind > 0 {
        sitting.links_behind -= 1
        tab.back()
      }
      :undo => tab.press("ctrl+z")
      :redo => tab.press("ctrl+shift+z")
      :reload => tab.reload()
    }

    after = sitting.tempo()
    is_change = move is :change | :undo | :redo
      and (sitting.changes.has((before, after)) or sitting.changes.has((after, before)))
    kept = tempos_kept(tab)
    expect owed.filter(tempo => not kept.has(tempo) and not (is_change and tempo == before)) == []
  }
}

test "whatever two tabs do, a maze is kept until it's changed or its change is undone" {
  set_time_limit(120s)
  var rng = random.new(u32(each(0..8)))
  expect_nothing_lost(List.filled_by(20, _ => (rng.below(2), Move.all[rng.below(Move.all.size)])))
}

test "neither Undo nor Redo loses a maze across any way of opening one, whichever tab made it" {
  set_time_limit(120s)
  var moves: List<Move> =
    each([:open_preset], [:open_earlier], [:follow_link], [:follow_own_link], [:follow_link, :back])
  if each(false, true) { moves.push(:change) }
  moves += List.filled(moves.size, Move.undo) + List.filled(moves.size, Move.redo)
  tab = each(0..2)
  expect_nothing_lost([(0, Move.change), (1, Move.change)].list() + moves.map(move => (tab, move)))
}

test "a save that can't be read gives the first maze" {
  tab = open_blank_tab()
  tab.store(:local, "song", "moo")
  tab.visit("/")
  expect lengths(tab) == first_maze_lengths
}

test "a browser that can't save says so once, and the page goes on" {
  tab = open_tab("/")
  tab.set_storage_full(true)
  open_maze(tab, "The bull dance")
  open_maze(tab, "The song of Seikilos")
  expect lengths(tab) == "48 12" and tab.count(css(".toast", showing: "can't save")) == 1
}

import random
import test_tabs { BrowserTab, css, open_blank_tab, open_tab }
import ./page_helpers {
  click_at, first_maze_lengths, first_maze_walls, lengths, open_maze, wall_count,
}
import ./presets { Preset }

with test_tabs

test "the maze is still there after a reload, and so is an Undo" {
  tab = open_tab("/")
  open_maze(tab, "The song of Seikilos")
  tab.type("Tempo", "90")
  open_maze(tab, "A bare floor")
  tab.click("Undo")
  tab.reload()
  expect lengths(tab) == "48 12" and tab.value("Tempo") == "90"
}

test "of two open tabs, the one that changed last is kept, and neither disturbs the other" {
  (first, second) = (open_tab("/"), open_tab("/"))
  open_maze(first, "The song of Seikilos")
  open_maze(second, "The bull dance")
  expect lengths(first) == "48 12" and lengths(open_tab("/")) == "32 20 4 4 2 2"
  first.type("Tempo", "90")
  expect lengths(second) == "32 20 4 4 2 2" and lengths(open_tab("/")) == "48 12"
}

test "a maze that you made can be had back after a preset, a link or an older tab replaces it" {
  (older, tab) = (open_tab("/"), open_tab("/"))
  for key in ["left", "left", "left", "enter"] { tab.press_in(css("#maze"), key) }
  match each(0..3) {
    0 => open_maze(tab, "The bull dance")
    1 => open_tab("/#{encode(Preset.bull.song())}").type("Tempo", "90")
    else => older.type("Tempo", "90")
  }

  tab.reload()
  expect lengths(tab) != "26 24 24 20 14 12 6 6"
  open_maze(tab, "Your earlier mazes")
  tab.click("66 walls and 44 chimes, at 200")
  expect lengths(tab) == "26 24 24 20 14 12 6 6"
}

fn link_from(tab: BrowserTab) -> Text {
  tab.click("Share")
  link = "/#{tab.value("Link").cut('#').1 else ""}"
  tab.click("Close")
  link
}

test "Undo from a link to the maze that another tab saved doesn't erase it" {
  (tab, other) = (open_tab("/"), open_tab("/"))
  click_at(other, 350, 300)
  link = link_from(other)
  other.close()
  tab.visit(link)
  expect wall_count(tab) == 66
  tab.click("Undo")
  expect wall_count(tab) == first_maze_walls

  tab.reload()
  open_maze(tab, "Your earlier mazes")
  tab.click("66 walls and 44 chimes, at 200")
  expect wall_count(tab) == 66
}

test "neither editing your maze nor looking through the presets adds to the earlier ones" {
  tab = open_tab("/")
  open_maze(tab, "The song of Seikilos")
  open_maze(tab, "The bull dance")
  tab.type("Tempo", "90")
  tab.click("Play one beat")
  tab.type("Tuning", "Ionian, sunny")
  tab.click("Undo")
  expect tempos_kept(tab) == [90]
  open_maze(tab, "A bare floor")
  expect tempos_kept(tab) == [90, 200] and tab.is_visible("Your earlier maze is kept under Mazes.")
}

test "a maze that can't be set aside isn't written over" {
  tab = open_tab("/")
  tab.type("Tempo", "90")
  tab.set_storage_full(true)
  open_maze(tab, "A bare floor")
  expect tempos_kept(tab) == [90] and tab.count(css(".toast", showing: "can't save")) == 1
  tab.set_storage_full(false)
  tab.type("Tempo", "100")
  expect tempos_kept(tab) == [90, 100]
}

// The tempo of each maze that the browser has, whether it's the latest or an earlier one.
fn tempos_kept(tab: BrowserTab) -> List<Int> {
  var codes = json.decode<SavedShelf>(tab.stored(:local, "earlier") else "\{}").codes
  codes.push(tab.stored(:local, "song") else "")
  codes.filter_map(code => Int((try decode(code)).tempo))
}

type Move = change | open_preset | follow_link | undo | redo | reload

// Each change makes a maze with a tempo of its own, which no preset has.
test "whatever two tabs do, a maze is kept until it's changed or undone" {
  set_time_limit(120s)
  var rng = random.new(u32(each(0..8)))
  tabs = [open_tab("/"), open_tab("/")]
  var unused: List<Int> = [60, 70, 80, 90, 100, 110, 120, 130, 140, 150, 160, 180, 190]
  var made = List<Int>()
  for _ in 0..20 {
    tab = tabs[rng.below(2)]
    move = Move.all[rng.below(Move.all.size)]
    if move is :change | :undo | :redo { made.retain(tempo => "{tempo}" != tab.value("Tempo")) }
    match move {
      :change => if unused.pop() is some(tempo) {
        tab.type("Tempo", "{tempo}")
        made.push(tempo)
      }
      :open_preset => open_maze(tab, "The bull dance")
      :follow_link => tab.visit("/#{encode(Preset.seikilos.song())}")
      :undo => tab.press("ctrl+z")
      :redo => tab.press("ctrl+shift+z")
      :reload => tab.reload()
    }

    kept = tempos_kept(tab)
    expect made.filter(tempo => not kept.has(tempo)) == []
  }
}

test "a save that can't be read gives the first maze" {
  tab = open_blank_tab()
  tab.store(:local, "song", "moo")
  tab.visit("/")
  expect lengths(tab) == first_maze_lengths
}

test "a browser that can't save says so once, and the page goes on" {
  tab = open_tab("/")
  tab.set_storage_full(true)
  open_maze(tab, "The bull dance")
  open_maze(tab, "The song of Seikilos")
  expect lengths(tab) == "48 12" and tab.count(css(".toast", showing: "can't save")) == 1
}

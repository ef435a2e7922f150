import test_tabs { css, open_tab, wait }
import ./page_helpers {
  chime_at, chime_count, click_at, drag, first_maze_walls, has_wall, label, lengths, open_maze,
  point, press_at, said, visitor_count, visitors_at, wall_count,
}

with test_tabs

test "the split that's previewed is the one that a click makes" {
  tab = open_tab("/")
  point(tab, 350, 300)
  expect said(tab) == "A wall here splits a tune of 48 beats into 44 and 6. 1 new visitor comes."
  expect label(tab) == "Split 48 → 44 + 6"
  expect tab.count(css(".thread.going")) == 1 and tab.count(css(".coming-thread")) == 2
  promised = [275, 79].map(
    hue => (hue, tab.attribute(css(".coming-thread[style*=' {hue};'] .line"), "d") else "")
  )
  expect wall_count(tab) == first_maze_walls

  click_at(tab, 350, 300)
  expect said(tab)
    == "Done. The new wall split a tune of 48 beats into 44 and 6. 1 new visitor came."
  expect has_wall(tab, "M300 300 L400 300")
  expect tab.count(css(".thread")) == 8 and tab.count(css(".coming-thread")) == 0
  for (hue, path) in promised {
    expect tab.count(css(".thread[style*=' {hue};'] .line[d='{path}']")) == 1
  }
}

test "a wall between two groups joins their tunes, and the preview goes with the pointer" {
  tab = open_tab("/")
  point(tab, 450, 0)
  expect said(tab) == "A wall here joins tunes of 24 and 20 beats into 46."
  expect tab.attribute(css(".coming-wall"), "d") == "M400 0 L500 0"
  tab.hover("Play")
  expect tab.count(css(".coming-wall")) == 0 and said(tab).starts_with("Point at a gap")
}

test "a visitor whose wall is removed steps to the nearest one" {
  tab = open_tab("/")
  expect visitors_at(tab, 675, 350) == 1
  click_at(tab, 700, 350)
  expect said(tab)
    == "Done. Removing that wall joined tunes of 6 and 6 beats into 10. 1 visitor moved to the nearest wall."
  expect visitors_at(tab, 750, 325) == 1 and visitor_count(tab) == 6
}

test "a wall is dragged with its chimes, and the music doesn't miss a beat" {
  tab = open_tab("/")
  tab.type("Tempo", "60")
  tab.click("Play")
  press_at(tab, 450, 100)
  wait(1s)
  point(tab, 650, 300)
  wait(1s)
  tab.pointer_up()
  wait(1s)
  tab.click("Pause")
  expect has_wall(tab, "M600 300 L700 300") and not has_wall(tab, "M400 100 L500 100")
  expect chime_at(tab, 650, 275) == "E♭" and chime_at(tab, 650, 325) == "C"
  expect visitors_at(tab, 250, -25) == 1
}

test "a drag changes nothing if it ends on a wall, off the floor or after Escape" {
  tab = open_tab("/")
  press_at(tab, 450, 100)
  point(tab, 650, 300)
  match each(0..3) {
    0 => point(tab, 450, 200)
    1 => point(tab, 450, 690)
    else => tab.press("escape")
  }

  tab.pointer_up()
  expect has_wall(tab, "M400 100 L500 100") and wall_count(tab) == first_maze_walls
}

test "a run of walls counts only the new ones" {
  tab = open_tab("/")
  press_at(tab, 640, 400)
  point(tab, 800, 400)
  point(tab, 800, 500)
  tab.pointer_up()
  expect said(tab) == "Done. The run of 2 walls joined tunes of 48, 14 and 6 beats into 72."
  expect wall_count(tab) == first_maze_walls + 2
}

test "a finger previews while it's down, and neither a second finger nor an interruption builds" {
  tab = open_tab("/")
  tab.finger_down(css("#maze"), 350.0, 300.0)
  tab.finger_down(css("#maze"), 450.0, 0.0, finger: 2)
  tab.finger_up(finger: 2)
  expect said(tab) == "A wall here splits a tune of 48 beats into 44 and 6. 1 new visitor comes."
  tab.cancel_touch()
  expect wall_count(tab) == first_maze_walls

  tab.finger_down(css("#maze"), 350.0, 300.0)
  tab.finger_up()
  expect has_wall(tab, "M300 300 L400 300") and said(tab).starts_with("Done.")
}

test "a double click on a wall removes it and builds a bare one, which is two steps of Undo" {
  tab = open_tab("/")
  point(tab, 450, 100)
  tab.double_click(css("#maze"))
  expect said(tab) == "Done. The new wall joined tunes of 26 and 20 beats into 48."
  expect (wall_count(tab), chime_count(tab)) == (65, 42)
  for counts in [(64, 42), (65, 44)] {
    tab.click("Undo")
    expect (wall_count(tab), chime_count(tab)) == counts
  }
}

test "a run from near a post includes whichever gap was nearest" {
  tab = open_tab("/")
  open_maze(tab, "A bare floor")
  run = ["M200 200 L300 200", "M300 200 L400 200", "M400 200 L500 200"]
  drag(tab, (200, 185), (500, 200))
  expect run.all(wall => has_wall(tab, wall)) and has_wall(tab, "M200 100 L200 200")
  expect wall_count(tab) == 4 and lengths(tab) == "8"

  tab.click("Undo")
  drag(tab, (250, 200), (500, 200))
  expect run.all(wall => has_wall(tab, wall)) and wall_count(tab) == 3 and lengths(tab) == "6"
}

test "neither the right button nor a click with Ctrl builds" {
  tab = open_tab("/")
  point(tab, 350, 300)
  tab.right_click(css("#maze"))
  expect wall_count(tab) == first_maze_walls and tab.is_disabled("Undo")
  tab.key_down("ctrl")
  click_at(tab, 350, 300)
  tab.key_up("ctrl")
  expect wall_count(tab) == first_maze_walls and tab.is_disabled("Undo")
}

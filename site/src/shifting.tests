// A click or a tap does what its preview showed, however the maze has moved in the window.
import random
import test_tabs { BrowserTab, css, open_tab, wait }
import ./page_helpers { chime_count, has_wall, label, point, press_keys_in_maze, said, wall_count }
import ./score_helpers {
  cell, open_score, scored_tab_of_size, tab_with_score, touch_tab_with_score,
}
import ./shapes { Point, is_in_picture, margin, picture_width, side_near, wall_path }
import ./window_helpers { click_in_place, on_page, point_in_window, scroll, tab_of_size }

with test_tabs

// Gives the preview time to follow.
fn turn_wheel(tab: BrowserTab, pixels: Int) {
  scroll(tab, F64(pixels))
  wait(50ms)
}

// The mouse points at the gap from (3, 3) to (4, 3), and then the page is scrolled under it.
fn scrolled_tab(width: Int, height: Int, has_score: Bool) -> BrowserTab {
  tab = tab_of_size(width, height)
  if has_score { open_score(tab, 12) }
  point(tab, 350, 300)
  expect label(tab) == "Split 48 → 44 + 6"
  turn_wheel(tab, 100)
  tab
}

test "the preview follows to what's under the pointer when the wheel turns" {
  (width, height, has_score) =
    each((1440, 800, true), (1280, 720, true), (1920, 950, true), (800, 700, false))
  tab = scrolled_tab(width, height, has_score)
  expect label(tab) == "Split 48 → 34 + 12"
  click_in_place(tab)
  expect (wall_count(tab), chime_count(tab)) == (64, 43) and not has_wall(tab, "M300 400 L400 400")
}

test "the preview follows back when the wheel turns back" {
  tab = scrolled_tab(1440, 800, true)
  turn_wheel(tab, -100)
  expect label(tab) == "Split 48 → 44 + 6"
  click_in_place(tab)
  expect (wall_count(tab), chime_count(tab)) == (66, 44) and has_wall(tab, "M300 300 L400 300")
}

// The path of the wall that a click would build or remove.
fn previewed_wall(tab: BrowserTab) -> Text? {
  wall = css(".coming-wall, .wall.going")
  if tab.count(wall) == 0 { none } else { tab.attribute(wall, "d") }
}

fn expect_only_change(tab: BrowserTab, wall: Text?, steps: fn()) {
  (count, stood) = (wall_count(tab), has_wall(tab, wall else ""))
  steps()
  change = if wall is none { 0 } else if stood { -1 } else { 1 }
  expect wall_count(tab) == count + change and has_wall(tab, wall else "") == (change == 1)
}

// `place` is in pixels from the window's top left corner.
fn wall_under(tab: BrowserTab, place: Point) -> Text? {
  maze = tab.bounding_box(css("#maze"))
  at = (place - Point { x: maze.x, y: maze.y }) * (picture_width / maze.width)
    - Point { x: margin, y: margin }
  if is_in_picture(at) { wall_path(side_near(at).gap) } else { none }
}

// The mouse is at `place`, and after each turn the preview has to be of what's under it.
fn turn_wheel_to_end(tab: BrowserTab, pixels: Int, place: Point) {
  loop {
    was = on_page(tab, place)
    turn_wheel(tab, pixels)
    expect previewed_wall(tab) == wall_under(tab, place)
    if on_page(tab, place) == was { return }
  }
}

test "the preview follows the wheel to the bottom of the page, and back" {
  set_time_limit(2m)
  tab = scored_tab_of_size(1366, 650)
  maze = tab.bounding_box(css("#maze"))
  place = Point { x: maze.x, y: maze.y }
    + Point { x: 350.0 + margin, y: 300.0 + margin } * (maze.width / picture_width)
  point_in_window(tab, place)
  expect label(tab) == "Split 48 → 44 + 6"

  turn_wheel_to_end(tab, 50, place)
  expect previewed_wall(tab) != "M300 300 L400 300"
  turn_wheel_to_end(tab, -50, place)
  expect label(tab) == "Split 48 → 44 + 6"
  click_in_place(tab)
  expect wall_count(tab) == 66 and has_wall(tab, "M300 300 L400 300")
}

type Shift = wheel | resize | score_by_keys

fn shift_page(tab: BrowserTab, edit rng: random.Rng) {
  match Shift.all[rng.below(Shift.all.size)] {
    :wheel => scroll(tab, F64(rng.below(300) - 150))
    :resize => tab.resize(1000 + rng.below(500), 600 + rng.below(200))
    :score_by_keys => tab.press_in(
      if tab.is_visible("Close the score") {
        "Close the score"
      } else {
        css(".tune:first-child .opener")
      },
      "enter",
    )
  }

  wait(50ms)
}

// A session takes seconds, which is too long for generated seeds.
test "however the page shifts, the preview is what's under the mouse, and a click makes it" {
  set_time_limit(2m)
  var rng = random.new(u32(each(0..4)))
  tab = tab_with_score(12)
  for _ in 0..5 {
    // Whatever the layout, this is over the maze or just outside it.
    place = Point { x: F64(150 + rng.below(300)), y: F64(100 + rng.below(230)) }
    point_in_window(tab, place)
    for _ in 0..2 {
      shift_page(tab, edit rng)
      expect previewed_wall(tab) == wall_under(tab, place)
    }

    expect_only_change(tab, previewed_wall(tab), () => click_in_place(tab))
    tab.press("ctrl+z")
  }
}

test "a maze that's scrolled in under the mouse shows its preview" {
  tab = tab_with_score(12)
  place = Point { x: 300.0, y: tab.bounding_box(css("#maze")).y - 5.0 }
  point_in_window(tab, place)
  expect previewed_wall(tab) is none
  turn_wheel(tab, 60)
  expect previewed_wall(tab) is not none and previewed_wall(tab) == wall_under(tab, place)
}

test "a click does what's previewed, even if the keys put the preview there" {
  tab = open_tab("/")
  tab.focus(css("#maze"))
  point(tab, 350, 300)
  tab.press("left")
  expect_only_change(tab, "M200 300 L300 300", () => click_in_place(tab))
}

test "a finger has a preview of its own, wherever the keys had put one" {
  tab = open_tab("/")
  tab.press_in(css("#maze"), "left")
  tab.finger_down(css("#maze"), 350.0, 300.0)
  expect_only_change(tab, "M300 300 L400 300", () => tab.finger_up())
}

test "the panel that's lit is the one that a click writes on, after the grid is scrolled sideways" {
  tab = tab_with_score(48)
  tab.hover(cell(5, "low D"))
  tab.scroll_by(css("#staff"), F64(each(50, 200)), 0.0)
  wait(50ms)
  lit = tab.attribute(css(".lit"), "transform")
  click_in_place(tab)
  expect tab.attribute(css(".lit"), "transform") == lit
  expect tab.attribute(cell(5, "low D"), "aria-pressed") == "false" and tab.is_enabled("Undo")
}

test "on a phone that's on its side, the maze stays still under a finger, and the wall goes" {
  set_time_limit(2m)
  tab = touch_tab_with_score(each(740, 800), 360)
  tab.scroll_by(css("#score-top"), 0.0, 5000.0)
  maze = tab.bounding_box(css("#maze"))
  tab.finger_down(css("#maze"), 200.0, 150.0)
  expect tab.bounding_box(css("#maze")) == maze
  expect said(tab)
    == "Removing this wall splits a tune of 48 beats into 32 and 14. 1 visitor moves to the nearest wall. 1 new visitor comes."

  slip = F64(each(0, 1, 3)) * picture_width / maze.width
  tab.finger_move(css("#maze"), 200.0 + slip, 150.0)
  tab.finger_up()
  expect said(tab)
    == "Done. Removing that wall split a tune of 48 beats into 32 and 14. 1 visitor moved to the nearest wall. 1 new visitor came."
  expect wall_count(tab) == 64 and not has_wall(tab, "M200 100 L200 200")
}

test "in any window, the minotaur's words fit their place, and never move the maze" {
  set_time_limit(2m)
  (width, height) = each((568, 320), (740, 360), (320, 640), (390, 1100), (900, 540), (1280, 720))
  tab = touch_tab_with_score(width, height)
  for has_score in [true, false] {
    if not has_score { tab.click("Close the score") }

    // These keys bring the hand to the wall from (2, 1) to (2, 2), of which he has much to say.
    press_keys_in_maze(tab, "left left left up up t")
    scroll(tab, 5000.0)
    (maze, host) = (tab.bounding_box(css("#maze")), tab.bounding_box(css(".host")))
    for key in ["v", "c", "w"] {
      tab.press(key)
      expect tab.bounding_box(css("#maze")) == maze and tab.bounding_box(css(".host")) == host
      expect tab.bounding_box(css(".speech")).height <= host.height
    }

    expect said(tab).starts_with("Removing this wall splits a tune of 48 beats into 32 and 14.")
    tab.focus("Play")
  }
}

test "a press that barely slips is still a click, however the page shifts while it's down" {
  set_time_limit(2m)
  (is_finger, by_wheel) = (each(false, true), each(false, true))
  var rng = random.new(u32(2 * Int(is_finger) + Int(by_wheel)))
  tab = tab_with_score(12)
  for round in 0..3 {
    place = Point { x: F64(150 + rng.below(300)), y: F64(130 + rng.below(200)) }
    if is_finger {
      at = on_page(tab, place)
      tab.finger_down(css("body"), at.x, at.y)
    } else {
      point_in_window(tab, place)
      tab.pointer_down()
    }

    wall = previewed_wall(tab)
    expect wall == wall_under(tab, place)
    if by_wheel {
      scroll(tab, if round % 2 == 0 { 70.0 } else { -70.0 })
    } else {
      tab.resize(if round % 2 == 0 { 1500 } else { 1280 }, 800)
    }

    wait(50ms)
    slipped = place + Point { x: F64(rng.below(4)), y: 1.0 }
    expect_only_change(tab, wall, () => if is_finger {
      to = on_page(tab, slipped)
      tab.finger_move(css("body"), to.x, to.y)
      tab.finger_up()
    } else {
      point_in_window(tab, slipped)
      tab.pointer_up()
    })

    tab.press("ctrl+z")
  }
}

import random
import test_tabs { open_tab }
import ./page_helpers { first_maze_lengths, lengths, link_from, open_maze, visitors_at }
import ./presets { Preset }

with test_tabs

fn link_to_seikilos() -> Text {
  tab = open_tab("/", browser: "sender")
  open_maze(tab, "The song of Seikilos")
  tab.click("Share")
  tab.click("Copy the link")
  expect tab.is_visible("Copied.") and tab.copied() == tab.value("Link")
  tab.click("Close")
  link_from(tab)
}

test "a friend can listen to a shared maze without losing their own" {
  link = link_to_seikilos()
  tab = open_tab("/")
  open_maze(tab, "The bull dance")
  expect lengths(open_tab(link)) == "48 12"
  tab.reload()
  expect lengths(tab) == "32 20 4 4 2 2"
}

test "neither playing a shared maze nor opening the same one again replaces your own" {
  set_time_limit(120s)
  link = link_to_seikilos()
  open_maze(open_tab("/"), "The bull dance")
  tab = open_tab(link)
  open_maze(tab, "The song of Seikilos")
  tab.click("Play one beat")
  expect lengths(tab) == "48 12" and lengths(open_tab("/")) == "32 20 4 4 2 2"
}

fn link_to(preset: Preset) -> Text { "/#{encode(preset.song())}" }

test "coming back to a shared maze by Redo doesn't replace your own" {
  open_maze(open_tab("/"), "The bull dance")
  tab = open_tab(link_to(:seikilos))
  tab.click("Undo")
  tab.click("Redo")
  expect lengths(tab) == "48 12" and lengths(open_tab("/")) == "32 20 4 4 2 2"
}

test "Back from a shared maze shows your own" {
  tab = open_tab("/")
  open_maze(tab, "The bull dance")
  tab.visit(link_to(:seikilos))
  tab.back()
  expect tab.address() == "/" and lengths(tab) == "32 20 4 4 2 2"
}

type Move = follow_link | undo | redo | back | reload

// A session takes seconds, which is too long for generated ones.
test "no way of going to and fro among links replaces your own maze" {
  set_time_limit(120s)
  var rng = random.new(u32(each(0..8)))
  tab = open_tab("/")
  open_maze(tab, "The bull dance")
  tab.reload()
  var links_behind = 0
  for _ in 0..25 {
    match Move.all[rng.below(Move.all.size)] {
      :follow_link => {
        link = link_to(if rng.below(2) == 0 { :seikilos } else { :round })
        if tab.address() != link { links_behind += 1 }
        tab.visit(link)
      }
      :undo => tab.press("ctrl+z")
      :redo => tab.press("ctrl+shift+z")
      :back => if links_behind > 0 {
        links_behind -= 1
        was_at_link = tab.address() != "/"
        tab.back()
        if was_at_link and tab.address() == "/" { expect lengths(tab) == "32 20 4 4 2 2" }
      }
      :reload => tab.reload()
    }

    saved = decode(tab.stored(:local, "song") else "")
    expect saved?.piece.maze == Preset.bull.song().piece.maze
  }
}

test "a link has the visitors where they had walked to" {
  set_time_limit(120s)
  sender = open_tab("/", browser: "sender")
  for _ in 0..2 { sender.click("Play one beat") }
  tab = open_tab(link_from(sender))
  expect visitors_at(tab, 150, -25) == 1 and visitors_at(tab, 850, 275) == 1
}

test "a change to a shared maze outlasts a reload" {
  tab = open_tab(link_to_seikilos())
  expect tab.value("Tempo") == "170"
  tab.type("Tempo", "90")
  tab.reload()
  expect lengths(tab) == "48 12" and tab.value("Tempo") == "90"
}

test "undoing a change to a shared maze outlasts a reload too" {
  tab = open_tab(link_to(:seikilos))
  tab.type("Tempo", "90")
  tab.click("Undo")
  tab.reload()
  expect lengths(tab) == "48 12" and tab.value("Tempo") == "170"
}

test "a link that was cut short says so" {
  tab = open_tab(link_to_seikilos().first_bytes(42))
  expect tab.is_visible("That link doesn't hold a whole maze.")
  expect lengths(tab) == first_maze_lengths
}

import ./grid { Gap }
import ./helpers { level, maze_of, room, scattered_maze, upright }
import ./maze { Wall }
import ./words { effect_in_short, effect_in_words }

fn both(before: [Gap], after: [Gap]) -> (Text, Text) {
  forecast = compare(maze_of(before), maze_of(after))
  (effect_in_words(forecast, :coming), effect_in_short(forecast))
}

test "a wall on its own starts or ends a tune, and leaves the others out of it" {
  (without, with_wall) = (room(5, 5), room(5, 5) + [level(0, 0)])
  expect both(without, with_wall) == ("starts a tune of 2 beats", "New 2")
  expect both(with_wall, without) == ("ends a tune of 2 beats", "End 2")
}

test "closing a room splits a tune, and opening it joins the two again" {
  closed = room(1, 1) + [level(2, 1)]
  expect both(closed[1..], closed) == ("splits a tune of 8 beats into 6 and 4", "Split 8 → 6 + 4")
  expect both(closed, closed[1..]) == ("joins tunes of 6 and 4 beats into 8", "Join 6 + 4 → 8")
}

test "a wall with one free end only lengthens a tune" {
  expect both([level(0, 0)], [level(0, 0), upright(1, 0)])
    == ("turns a tune of 2 beats into 4", "2 → 4")
}

test "a wall that's moved can join three tunes at once" {
  before = room(1, 1) + [level(3, 1)]
  expect both(before, before[1..] + [level(2, 1)]).0 == "joins tunes of 4, 4 and 2 beats into 10"
}

test "one new wall adds two beats, and splits or joins only when both its ends touch walls" (
  seed: u32,
  gap: Gap,
) {
  var before = scattered_maze(seed)
  before.walls.swap_remove(gap)
  var after = copy before
  after.walls[gap] = Wall {}
  Forecast { lost, gained } = compare(before, after)

  expect gained.sum(circuit => circuit.beats()) == lost.sum(circuit => circuit.beats()) + 2
  ends = [gap.front().start(), gap.front().end()]
  match ends.count(post => before.sides().any(side => side.end() == post)) {
    0 => expect (lost.size, gained.size) == (0, 1)
    1 => expect (lost.size, gained.size) == (1, 1)
    else => expect (lost.size, gained.size) is (1, 2) | (2, 1)
  }
}

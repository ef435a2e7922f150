import ./circuits { circuit_from }
import ./helpers { level, maze_of, room, scattered_maze, upright }

expect side_point(level(1, 2).front()).coordinates() == "150 175"
expect side_point(upright(1, 2).front()).coordinates() == "125 250"
expect wall_path(upright(1, 2)) == "M100 200 L100 300"

test "a lone wall's circuit goes round both of its ends" {
  circuit = circuit_from(maze_of([level(0, 0)]), level(0, 0).front())
  expect circuit_path(circuit)
    == "M50 -25 L100 -25 A25 25 0 0 1 100 25 L50 25 L0 25 A25 25 0 0 1 0 -25 L50 -25 Z"
}

test "the circuit inside the smallest room is a circle" {
  circuit = circuit_from(maze_of(room(0, 0)), level(0, 0).back())
  expect circuit_path(circuit).replace(" A25 25 0 0 0", ",")
    == "M50 25, 25 50, 50 75, 75 50, 50 25 Z"
}

test "a visitor gets from each panel to the next without a jump" (seed: u32, side: Side) {
  next = scattered_maze(seed).next(side)
  var at = side_point(side)
  for step in 0..=20 {
    reached = pose_between(side, next, F64(step) / 20.0).at
    expect reached.distance_to(at) < 9.0
    at = reached
  }

  expect at.distance_to(side_point(next)) < 0.001
}

// The longest circuit goes round a tree of walls that reaches all 70 posts.
test "longer circuits are further along the rainbow, which never wraps round" {
  for beats in 2..100 by 2 { expect hue(beats) < hue(beats + 2) }
  expect hue(138) < 360
}

test "no two lengths that a circuit can have share a color" {
  lengths = List.filled_by(69, i => 2 * (i + 1))
  expect Set.of(lengths.map(beats => (hue(beats), lightness(beats)))).size == lengths.size
}

expect (lightness(44) - lightness(48)).abs() >= 20

test "lengths within six beats of each other differ plainly in shade" {
  for beats in 2..=138 by 2 {
    for more in [2, 4, 6] {
      expect (lightness(beats) - lightness(beats + more)).abs() >= 10
    }
  }
}

test "pointing at a chime finds its side" (side: Side) {
  expect side_near(side_point(side)) == side
}

import ./helpers { level, scattered_maze }
import ./maze { Maze }
import ./piece { preview }
import ./presets { Preset }
import ./shapes { is_in_picture, pose_between, side_point }

fn click_forecast(maze: Maze, gap: Gap) -> Forecast {
  preview(maze, if maze.walls.has(gap) { :remove(gap) } else { :build([gap]) })
}

// This follows the thread itself, with 12 on each side for its glow.
fn expect_clear_label(maze: Maze, gap: Gap) {
  forecast = click_forecast(maze, gap)
  area = label_area(gap, forecast, [])
  expect is_in_picture(Point { x: area.left, y: area.top })
  expect is_in_picture(Point { x: area.left + area.width, y: area.top + area.height })

  for tune in forecast.lost + forecast.gained {
    if tune.beats() > 24 { continue }
    for beat, side in tune.panels {
      for tenth in 0..10 {
        at = pose_between(side, tune.panels[(beat + 1) % tune.beats()], F64(tenth) / 10.0).at
        expect not area.overlaps(Area {
          left: at.x - 12.0,
          top: at.y - 12.0,
          width: 24.0,
          height: 24.0,
        })
      }
    }
  }
}

test "no click in a preset has a label that covers a small tune, or leaves the picture" {
  maze = each(Preset.all).song().piece.maze
  for gap in grid.all_gaps { expect_clear_label(maze, gap) }
}

test "nor does a click in a random maze" (seed: u32, gap: Gap) {
  expect_clear_label(scattered_maze(seed), gap)
}

test "a label goes just above its gap, unless that would cover a small tune" {
  gap = level(3, 3)
  (bare, spiral) = (Maze {}, Preset.thread.song().piece.maze)
  expect label_area(gap, click_forecast(bare, gap), []).middle().coordinates() == "350 217"
  expect label_area(gap, click_forecast(spiral, gap), []).middle().coordinates() == "350 383"
}

test "a label keeps clear of a newcomer, wherever they start on a long tune" {
  gap = level(2, 3)
  forecast = click_forecast(Preset.thread.song().piece.maze, gap)
  for side in forecast.gained.flat_map(tune => tune.panels) {
    at = side_point(side)
    figure = Area { left: at.x - 20.0, top: at.y - 20.0, width: 40.0, height: 40.0 }
    expect not label_area(gap, forecast, [side]).overlaps(figure)
  }
}

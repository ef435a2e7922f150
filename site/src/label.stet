// Finds a place in the picture for a preview's label.
import ./forecast { Forecast }
import ./grid { Gap, Side }
import ./shapes { Point, gap_point, margin, picture_height, picture_width, post_point }
import ./words { effect_in_short }

pub data Area { left: F64, top: F64, width: F64, height: F64 }

fn Area.overlaps(self, other: Area) -> Bool {
  @left < other.left + other.width
    and other.left < @left + @width
    and @top < other.top + other.height
    and other.top < @top + @height
}

fn Area.middle(self) -> Point { Point { x: @left + @width / 2.0, y: @top + @height / 2.0 } }

const label_height = 36.0

// A label covers only a few panels, which leaves a tune that's longer than this plain to see.
const small_tune_beats = 24

// How far from its wall a tune's thread and chimes are drawn.
const reach = 45.0

// The label goes as near to the gap as it can without covering a newcomer, or a small tune that it
// announces.
pub fn label_area(gap: Gap, forecast: Forecast, newcomers: [Side]) -> Area {
  small_tunes = (forecast.lost + forecast.gained).filter(tune => tune.beats() <= small_tune_beats)
  panels = small_tunes.flat_map(tune => tune.panels)
  surrounds =
    (panels + newcomers.filter(side => not panels.has(side))).map(side => surround(side.gap))
  width = min(F64(effect_in_short(forecast).char_count()) * 10.5 + 28.0, picture_width)
  middle = gap_point(gap)
  places(middle, width).min_by(
    place => (surrounds.count(area => area.overlaps(place)), place.middle().distance_to(middle))
  ) else panic("the picture has no room for a label")
}

fn surround(gap: Gap) -> Area {
  (from, to) = (post_point(gap.front().start()), post_point(gap.front().end()))
  Area {
    left: from.x - reach,
    top: from.y - reach,
    width: to.x - from.x + 2.0 * reach,
    height: to.y - from.y + 2.0 * reach,
  }
}

// These are inside the picture, and clear of the gap. Those above it come first, and so win a tie.
fn places(middle: Point, width: F64) -> List<Area> {
  var found = List<Area>()
  for up in [1.0, -1.0] {
    for row in 0..=2 * grid.rows {
      top = middle.y - up * (83.0 + 50.0 * F64(row)) - label_height / 2.0
      if not (0.0 <= top + margin <= picture_height - label_height) { break }
      for column in -4..=4 {
        centered = middle.x + 100.0 * F64(column) - width / 2.0
        left = centered.clamp(-margin, picture_width - margin - width)
        found.push(Area { left, top, width, height: label_height })
      }
    }
  }

  found
}

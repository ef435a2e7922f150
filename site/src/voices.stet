// What each material sounds like, as a sum of sine waves that die away.
import ./chime { Material }

// `ratio` multiplies the note's frequency.
pub data Partial { ratio: F64, volume: F64, seconds: F64 }

// `attack` is how many seconds the sound takes to swell. It starts at `bend` times its pitch and
// falls quickly, as a drum's skin does.
pub data Voice { partials: List<Partial>, attack: F64 = 0.003, bend: F64 = 1.0 }

fn partial(ratio: F64, volume: F64, seconds: F64) -> Partial { Partial { ratio, volume, seconds } }

pub fn voice_of(material: Material) -> Voice {
  match material {
    :bronze => Voice {
      partials: [
        partial(1.0, 0.2, 2.4), partial(2.003, 0.07, 1.5), partial(3.01, 0.035, 0.8),
        partial(5.4, 0.02, 0.25),
      ],
    }
    // Two waves that are almost in tune make glass shimmer.
    :glass => Voice {
      partials: [partial(1.0, 0.07, 2.8), partial(1.004, 0.035, 2.2), partial(2.76, 0.015, 0.5)],
    }
    :wood => Voice {
      partials: [partial(1.0, 0.26, 0.7), partial(3.98, 0.07, 0.18), partial(9.2, 0.025, 0.05)],
    }
    // The upper partials carry a gong on speakers that are too small for its lowest.
    :gong => Voice {
      partials: [
        partial(1.0, 0.24, 4.0), partial(2.005, 0.12, 3.2), partial(2.99, 0.06, 2.4),
        partial(4.03, 0.03, 1.4),
      ],
      attack: 0.02,
    }
    :drum => Voice {
      partials: [
        partial(1.0, 0.34, 0.4), partial(1.59, 0.12, 0.16), partial(2.3, 0.08, 0.09),
        partial(5.1, 0.04, 0.04),
      ],
      bend: 1.9,
    }
  }
}

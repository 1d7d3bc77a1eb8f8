// Where things go on the screen, in the units of its viewBox.

pub data Layout {
  width: F64,
  height: F64,
  frame_width: F64,
  gate_x: F64,
  ringer_gap: F64,
  // The transforms that put the conductor, his poster and his sign in their places.
  podium: Literal,
  poster: Literal,
  sign: Literal,
  // Where the top of a villain's frame rises to, and its scale there.
  villain_mark: (F64, F64, F64),
}

const wide = Layout {
  width: 1280.0,
  height: 664.0,
  frame_width: 88.0,
  gate_x: 596.0,
  ringer_gap: 124.0,
  podium: "translate(1140 362) scale(1.12)",
  poster: "translate(1140 62) rotate(3) scale(1.08)",
  sign: "translate(1142 322) rotate(-3) scale(1.08)",
  villain_mark: (146.0, 152.0, 1.3),
}

// There's no room beside the ringers here, so the conductor meets his villains below the film.
const narrow = Layout {
  width: 600.0,
  height: 880.0,
  frame_width: 62.0,
  gate_x: 120.0,
  ringer_gap: 97.0,
  podium: "translate(470 852) scale(0.94)",
  poster: "translate(302 752) rotate(-3)",
  sign: "translate(304 836) rotate(2)",
  villain_mark: (110.0, 746.0, 0.75),
}

pub const belfry_height = 392.0
pub const strip_top = 402.0
pub const strip_height = 178.0

pub var current = fitting_the_window()

fn fitting_the_window() -> Layout {
  (width, height) = Window.size()
  if width <= height { narrow } else { wide }
}

task follow_the_window {
  loop {
    await Window.wait_for(["resize"])
    @current = fitting_the_window()
  }
}

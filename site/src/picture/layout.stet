// Where things go on the screen, in the units of its viewBox.

// `podium` is the transform that puts the conductor in his place.
pub data Layout {
  width: F64,
  height: F64,
  frame_width: F64,
  gate_x: F64,
  ringer_gap: F64,
  reel_width: F64,
  reel_height: F64,
  podium: Literal,
}

const wide = Layout {
  width: 1280.0,
  height: 664.0,
  frame_width: 88.0,
  gate_x: 596.0,
  ringer_gap: 124.0,
  reel_width: 1224.0,
  reel_height: 30.0,
  podium: "translate(1140 362) scale(1.12)",
}

const narrow = Layout {
  width: 600.0,
  height: 760.0,
  frame_width: 62.0,
  gate_x: 120.0,
  ringer_gap: 97.0,
  reel_width: 410.0,
  reel_height: 115.0,
  podium: "translate(520 742) scale(0.62)",
}

pub const belfry_height = 392.0
pub const strip_top = 402.0
pub const strip_height = 178.0

pub var current = fitting_the_window()

fn fitting_the_window() -> Layout {
  (width, height) = Window.size()
  if width < height { narrow } else { wide }
}

task follow_the_window {
  loop {
    await Window.wait_for(["resize"])
    @current = fitting_the_window()
  }
}

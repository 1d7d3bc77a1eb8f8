// Where things go on the screen, in the units of its viewBox.

pub table Layout | width: F64 | height: F64 | frame_width: F64 | gate_x: F64 | ringer_gap: F64 {
  wide           | 1280.0     | 664.0       | 88.0             | 596.0       | 124.0
  narrow         | 600.0      | 740.0       | 62.0             | 124.0       | 97.0
}

pub const belfry_height = 392.0
pub const strip_top = 402.0
pub const strip_height = 178.0

pub var current = fitting_the_window()

fn fitting_the_window() -> Layout {
  (width, height) = Window.size()
  if width < height { :narrow } else { :wide }
}

task follow_the_window {
  loop {
    await Window.wait_for(["resize"])
    @current = fitting_the_window()
  }
}

// Which stage suits the window.
import ../scene/scene { Stage, narrow_stage, wide_stage }

// app.css moves the placard below the stage at the same width.
const narrow_below = 860

pub var stage = fitting_stage()

fn fitting_stage() -> Stage {
  (width, _) = Window.size()
  if width < narrow_below { narrow_stage } else { wide_stage }
}

task follow_window {
  loop {
    await Window.wait_for(["resize"])
    @stage = fitting_stage()
  }
}

// Which stage suits the window.
import ../scene/scene { Stage, narrow_stage, wide_stage }

// The style sheets tighten their layout at the same sizes.
const roomy_width = 860
const roomy_height = 480

pub var stage = fitting_stage()

fn fitting_stage() -> Stage {
  (width, height) = Window.size()
  if width < roomy_width or height < roomy_height { narrow_stage } else { wide_stage }
}

task follow_window {
  loop {
    await Window.wait_for(["resize"])
    @stage = fitting_stage()
  }
}

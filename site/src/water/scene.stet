// The pond as it is now, and the clock that moves it.
import math { tau }
import page
import ../rules/design { Design }
import ../rules/examples
import ../rules/frame { Frame }
import ../rules/petal { longest_step }

pub var box = Frame { width: 900.0, height: 620.0 }
pub var pond = examples.welcoming_pond(@box.reach())

task fit_the_window {
  loop {
    await next_draw()
    if page.rect("#water") is some(rect) and rect.width > 0.0 and rect.height > 0.0 {
      @box = Frame { width: rect.width, height: rect.height }
      @pond.resize(@box.reach())
    }

    await Window.wait_for(["resize"])
  }
}

task keep_time {
  var last_frame = await Window.next_frame()
  loop {
    now = await Window.next_frame()

    // A hidden tab gets no frames, so nobody comes back to find that they've missed the opening.
    var left = (now.floor() - last_frame.floor()).to_int_clamped(0, 250)
    last_frame = now
    while left > 0 {
      @pond.advance(min(left, longest_step))
      left -= longest_step
    }
  }
}

pub fn float(design: Design) {
  _ = @pond.float(design, F64(Random.below(360)) / 360.0 * tau)
}

// Where the camera is, and the three ways in which it moves along the street.
import ./camera { Camera }
import ./frames { animate }
import ./game
import ./motion

var window_size = Window.size()
pub var focus = game.player.child.center().y

pub live camera = Camera { width: F64(@window_size.0), height: F64(@window_size.1), focus: @focus }

task follow_window_size {
  loop {
    await Window.wait_for(["resize"])
    @window_size = Window.size()
  }
}

pub fn jump_to(y: Int) { @focus = y }

// Closes some of the gap, so that the street glides by and doesn't jerk with each hop.
pub fn drift_toward(y: Int, seconds: F64) {
  @focus = y - (F64(y - @focus) * (-7.0 * seconds).exp()).to_int_clamped()
}

pub fn pan_to(y: Int) {
  from = copy @focus
  await animate(motion.pan_seconds(from, y), share => @focus = motion.mid_pan(from, y, share))
}

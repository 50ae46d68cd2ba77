// The state of the game that's being played.
import ./camera { Camera }
import ./route { reachable_squares }
import ./run { Run }

pub var run = Run(7)
var window_size = Window.size()

pub live camera = Camera {
  width: F64(@window_size.0),
  height: F64(@window_size.1),
  focus: @run.child.center().y,
}

pub live reachable = reachable_squares(@run.course, @run.child)

task follow_window_size {
  loop {
    await Window.wait_for(["resize"])
    @window_size = Window.size()
  }
}

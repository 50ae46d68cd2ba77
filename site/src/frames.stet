// Loops that run once for each frame of the screen.

// Calls `advance` with the seconds since the frame before, for as long as it returns true.
pub fn each_frame(advance: fn(F64) -> Bool) {
  var last_frame = await Window.next_frame()
  loop {
    now = await Window.next_frame()

    // A hidden tab gets no frames, so a long gap counts as a short one.
    if not advance(min(now - last_frame, 100.0) / 1000.0) { return }
    last_frame = now
  }
}

// Calls `show` with the share of the time that has passed, from 0 at once to 1 at the end.
pub fn animate(duration: F64, show: fn(F64)) {
  show(0.0)
  var passed = 0.0
  await each_frame(seconds => {
    passed += seconds
    show(min(passed / duration, 1.0))
    passed < duration
  })
}

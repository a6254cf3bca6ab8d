// Calls `show` on each frame with a share that eases from 0 up to exactly 1. For someone who has
// asked for less motion, it goes straight to the end.
pub fn animate(milliseconds: F64, show: fn(F64)) {
  if not Window.matches_media("(prefers-reduced-motion: reduce)") {
    start = await Window.next_frame()
    loop {
      left = 1.0 - ((await Window.next_frame()) - start) / milliseconds
      if left <= 0.0 { break }
      show(1.0 - left * left)
    }
  }

  show(1.0)
}

// The frame clock, which moves the animation on.
import ./exhibit

task keep_time {
  var last_frame = await Window.next_frame()
  loop {
    now = await Window.next_frame()

    // A hidden tab gets no frames, so a long gap counts as a short one.
    seconds = min(now - last_frame, 250.0) / 1000.0
    exhibit.pass_time(seconds, Window.matches_media("(prefers-reduced-motion: reduce)"))
    last_frame = now
  }
}

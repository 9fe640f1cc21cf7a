pub type Frames { last_ms: F64? }

pub fn Frames.new() -> Frames { Frames { last_ms: none } }

// Waits for a frame, and returns the time since the one before. A hidden tab gets no frames, so a
// long gap counts as a short one.
pub fn Frames.next(edit self) -> Duration {
  now = (await Window.next_frame()).round()
  gap = now - (@last_ms else now)
  @last_ms = now
  Duration.from_ms(gap.to_int_clamped(0, 250))
}

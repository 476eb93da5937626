// A gate's camera, which sometimes reads one car twice, and so remembers the reads that were kept.
import ./passage { Passage }

// For how many seconds after a kept read another can be its double. 0 ignores nothing.
pub type Window = Int where 0 <= it <= 60

pub type Camera {
  pub readonly window: Window,
  last_kept: Map<Text, Passage> = Map(),  // by plate
}

pub fn Camera.new(window: Window) -> Camera { Camera { window } }

// If the passage is a double, this returns the kept read that it repeats.
pub fn Camera.screen(edit self, passage: Passage) -> Passage? {
  if @window == 0 or passage.source != :camera { return none }
  if @last_kept.get(passage.plate) is some(last)
      and last.direction == passage.direction
      and 0 <= passage.time - last.time <= @window {
    return last
  }

  @last_kept[passage.plate] = passage
  none
}

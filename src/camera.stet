// A gate's camera, which sometimes reads one car twice, and so remembers the reads that were kept.
import ./passage { Passage }

// For how many seconds after a kept read another can be its double. 0 ignores nothing.
pub type Window = Int where 0 <= it <= 60

pub type Camera {
  pub readonly window: Window,
  last_kept: Map<Text, Passage> = Map(),  // by plate
  pub readonly kept: ProofOnly<List<Passage>> = proof_only([]),
}
  claim every plate: Text { @last_kept.get(plate) == last_read(@kept, plate) }

spec fn last_read(reads: [Passage], plate: Text) -> Passage? {
  claim if result is some(found) { reads.has(found) and found.plate == plate }

  last = try reads.last()
  if last.plate == plate { last } else { last_read(reads[..reads.size - 1], plate) }
}

// The kept read that this passage would be a double of.
pub spec fn Camera.original_of(self, passage: Passage) -> Passage? {
  last = try last_read(@kept, passage.plate)
  is_double = @window > 0
    and passage.source == :camera
    and passage.direction == last.direction
    and last.time <= passage.time <= last.time + @window
  if is_double { last } else { none }
}

// This is the earlier camera, one passage later. Neither a double nor a slip counts as kept.
pub spec fn Camera.has_screened(self, earlier: Camera, passage: Passage) -> Bool {
  is_kept = @window > 0 and passage.source == :camera and earlier.original_of(passage) is none
  @window == earlier.window and @kept == earlier.kept + if is_kept { [passage] } else { [] }
}

pub fn Camera.new(window: Window) -> Camera { Camera { window } }

// If the passage is a double, this returns the kept read that it repeats.
pub fn Camera.screen(edit self, passage: Passage) -> Passage? {
  claim result == (old self).original_of(passage)
  claim @has_screened(old self, passage)

  if @window == 0 or passage.source != :camera { return none }
  if @last_kept.get(passage.plate) is some(last)
      and last.direction == passage.direction
      and 0 <= passage.time - last.time <= @window {
    return last
  }

  @last_kept[passage.plate] = passage
  @kept = proof_only(@kept + [passage])
  none
}

// Pairs one car's entries with its exits.
import ./passage { Passage }

// What a car's passages amount to. An entry with nothing after it isn't a finding yet, since the
// car may still be parked.
pub type Finding =
  | stay(entry: Passage, exit: Passage)
  | no_exit(entry: Passage)  // The car entered again, with no exit in between.
  | no_entry(exit: Passage)  // The car left, and wasn't known to be inside.

// The passage that a finding begins with.
pub fn Finding.first(self) -> read Passage {
  match self {
    :stay(entry, _) | :no_exit(entry) => entry
    :no_entry(exit) => exit
  }
}

// What one more passage does to the findings. It can contradict one of them at most.
pub data Addition { withdrawn: Finding?, added: List<Finding> }

// One car's passages at one garage, in order.
pub type History { pub readonly passages: List<Passage> = [] }
  claim every i in 0..@passages.size {
    every j in i + 1..@passages.size { @passages[i].rank() < @passages[j].rank() }
  }

pub fn History.new() -> History { History {} }

// Both passages are known, and the car has no other between them.
pub spec fn are_adjacent(known: [Passage], first: Passage, second: Passage) -> Bool {
  known.has(first) and known.has(second) and first.rank() < second.rank() and every other in known {
    other.rank() <= first.rank() or other.rank() >= second.rank()
  }
}

// The pairing rule: whether a finding follows from the known passages of a car, in whatever order
// they became known.
pub spec fn follows(known: [Passage], finding: Finding) -> Bool {
  match finding {
    :stay(entry, exit) =>
      entry.direction == :entry and exit.direction == :exit and are_adjacent(known, entry, exit)
    :no_exit(entry) => entry.direction == :entry and any next in known {
      next.direction == :entry and are_adjacent(known, entry, next)
    }
    :no_entry(exit) => exit.direction == :exit
      and known.has(exit)
      and not any last in known { last.direction == :entry and are_adjacent(known, last, exit) }
  }
}

pub spec fn mentions(finding: Finding, passage: Passage) -> Bool {
  match finding {
    :stay(entry, exit) => passage == entry or passage == exit
    :no_exit(entry) => passage == entry
    :no_entry(exit) => passage == exit
  }
}

// **Never counted twice.** No entry or exit is part of two findings, even if it was reported twice.
pub proof fn counted_once(history: History, a: Finding, b: Finding, one: Passage, twin: Passage) {
  require follows(history.passages, a), follows(history.passages, b)
  require mentions(a, one), mentions(b, twin)
  require one.time == twin.time, one.direction == twin.direction
  claim a == b
}

// **Never lost.** Every passage is part of a finding, except the entry of a car that's still
// inside.
pub proof fn accounted_for(history: History, at: Size) {
  require at < history.passages.size
  claim (at == history.passages.size - 1 and history.passages[at].direction == :entry)
    or any finding: Finding {
      follows(history.passages, finding) and mentions(finding, history.passages[at])
    }

  // Name the finding, which comes from the passage's neighbor.
  known = history.passages
  if known[at].direction == :entry and at + 1 < known.size {
    prove follows(known, :stay(known[at], known[at + 1])) or follows(known, :no_exit(known[at]))
  } else if known[at].direction == :exit and at > 0 {
    prove follows(known, :stay(known[at - 1], known[at])) or follows(known, :no_entry(known[at]))
  }
}

// What a passage changes, given the car's passages just before and just after it.
fn addition_between(before: Passage?, new: Passage, after: Passage?) -> Addition {
  open = if before is some(last) and last.direction == :entry { before } else { none }
  match (open, new.direction, after) {
    (some(entry), :exit, none) => Addition { withdrawn: none, added: [:stay(entry, new)] }
    (some(entry), :exit, some(next)) => match next.direction {
      :entry => Addition { withdrawn: :no_exit(entry), added: [:stay(entry, new)] }
      :exit => Addition {
        withdrawn: :stay(entry, next),
        added: [:stay(entry, new), :no_entry(next)],
      }
    }
    (none, :exit, _) => Addition { withdrawn: none, added: [:no_entry(new)] }
    (some(entry), :entry, none) => Addition { withdrawn: none, added: [:no_exit(entry)] }
    (none, :entry, none) => Addition { withdrawn: none, added: [] }
    (_, :entry, some(next)) if next.direction == :entry => Addition {
      withdrawn: none,
      added: [:no_exit(new)],
    }
    (some(entry), :entry, some(exit)) => Addition {
      withdrawn: :stay(entry, exit),
      added: [:no_exit(entry), :stay(new, exit)],
    }
    (none, :entry, some(exit)) => Addition { withdrawn: :no_entry(exit), added: [:stay(new, exit)] }
  }
}

// Puts a passage in its place, however old it is. One that's known already changes nothing.
pub fn History.add(edit self, passage: Passage) -> Addition {
  // The passage is kept unless it's a repeat, and no other is lost or made up.
  claim every other: Passage {
    @passages.has(other)
      == ((old @passages).has(other)
        or (other == passage and every known in old @passages { known.rank() != passage.rank() }))
  }

  claim @passages.size
    == old @passages.size
      + if any known in old @passages { known.rank() == passage.rank() } { 0 } else { 1 }

  // The addition is exactly the difference that the passage makes under the pairing rule.
  claim every finding: Finding {
    (result.withdrawn == finding)
      == (follows(old @passages, finding) and not follows(@passages, finding))
  }

  claim every finding: Finding {
    result.added.has(finding)
      == (follows(@passages, finding) and not follows(old @passages, finding))
  }

  claim every finding in result.added { result.added.count_of(finding) == 1 }

  // Only a passage that's out of order contradicts anything, and it's part of the replacement.
  claim if result.withdrawn is not none {
    (any known in old @passages { passage.rank() < known.rank() })
      and any finding in result.added { mentions(finding, passage) }
  }

  at = @passages.partition_point(known => known.rank() < passage.rank())
  if @passages.get(at) is some(next) and next.rank() == passage.rank() {
    return Addition { withdrawn: none, added: [] }
  }

  addition = addition_between(@passages.get(at - 1), passage, @passages.get(at))
  @passages.insert(at, passage)
  addition
}

// Where the passage of this rank is, if there is one.
pub fn History.find(self, rank: Int) -> Size? {
  claim (result is none) == every known in @passages { known.rank() != rank }
  claim if result is some(at) { at < @passages.size and @passages[at].rank() == rank }

  at = @passages.partition_point(known => known.rank() < rank)
  if (try @passages.get(at)).rank() == rank { at } else { none }
}

// What taking a passage out does to the findings. Those withdrawn are in the order of their
// passages.
pub data Removal { withdrawn: List<Finding>, added: Finding? }

pub fn History.remove(edit self, at: Size) -> Removal {
  require at < @passages.size
  claim every other: Passage {
    @passages.has(other)
      == ((old @passages).has(other) and other.rank() != (old @passages)[at].rank())
  }

  claim @passages.size == old @passages.size - 1

  // The removal is exactly the difference that this makes under the pairing rule.
  claim every finding: Finding {
    result.withdrawn.has(finding)
      == (follows(old @passages, finding) and not follows(@passages, finding))
  }

  claim every finding: Finding {
    (result.added == finding)
      == (follows(@passages, finding) and not follows(old @passages, finding))
  }

  claim result.withdrawn.size <= 2 and (result.added is none or result.withdrawn.size > 0)
  claim if result.withdrawn is [one, two] { one.first().rank() < two.first().rank() }

  passage = @passages.remove(at)

  // This undoes whatever adding it back would do.
  addition = addition_between(@passages.get(at - 1), passage, @passages.get(at))
  Removal { withdrawn: addition.added, added: addition.withdrawn }
}

// The entry of a car that's still inside, as far as this history knows.
pub fn History.open_entry(self) -> Passage? {
  last = try @passages.last()
  if last.direction == :entry { last } else { none }
}

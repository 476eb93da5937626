// A garage's final lines. They can only be added to, so evidence or an edit that contradicts one
// becomes a correction that points back to it.
import ./edits { Edit }
import ./pairing { Finding, History, follows, mentions }
import ./passage { EventKey, Passage }

// A finding, and the position in the ledger of the line that stated it.
pub data Reference { line: Size, finding: Finding }

// What came of an edit at its turn. Only one that's applied changes anything.
pub type Verdict =
  | applied
  | no_such_event
  | already_there  // The new plate has that event too, and they may be two cars.

// An edit that has had its turn. Edits are rare and large, so a pointer keeps the other lines
// small.
pub data Ruling { change: Frozen<Edit>, verdict: Verdict }

pub spec fn Ruling.strikes(self, event: EventKey) -> Bool {
  @verdict == :applied and @change.target() == event
}

pub spec fn Ruling.adds(self, event: EventKey) -> Bool {
  @verdict == :applied and @change.replacement() == event
}

// A line states some findings. If it's a correction, they replace the one that it `corrects`. An
// edit's line has only its `ruling`.
pub data Line { findings: List<Finding>, corrects: Reference? = none, ruling: Ruling? = none }

pub spec fn Line.cites(self, passage: Passage) -> Bool {
  any finding in @findings { mentions(finding, passage) }
}

pub type Ledger {
  pub readonly lines: List<Line> = [],
  pub readonly histories: Map<Text, History> = Map(),  // by plate
  pub readonly standing: Map<Finding, Size> = Map(),  // each uncorrected finding, and its line
  pub readonly rulings: ProofOnly<List<Ruling>> = proof_only([]),  // those in the lines
}
  claim @rulings == rulings_in(@lines)

  // **Once each.** Read with their corrections, the lines count a finding once if it follows from
  // the filed passages, and otherwise not at all.
  claim every finding: Finding {
    @standing.has(finding) == follows(filed(@histories, finding.first().plate), finding)
  }
  claim every finding: Finding {
    times_counted(@lines, finding) == if @standing.has(finding) { 1 } else { 0 }
  }

  // **Corrections point back,** to an earlier line that stated what they withdraw.
  claim every at, line in @lines {
    if line.corrects is some(earlier) {
      earlier.line < at and @lines[earlier.line].findings.has(earlier.finding)
    }
  }

  // The lines make nothing up.
  claim every line in @lines {
    every finding in line.findings {
      every passage: Passage {
        if mentions(finding, passage) {
          filed(@histories, passage.plate).has(passage) or was_struck(@rulings, passage.key())
        }
      }
    }
  }

  claim every finding, at in @standing { at < @lines.size and @lines[at].findings.has(finding) }
  claim every plate, history in @histories {
    every passage in history.passages { passage.plate == plate }
  }

pub fn Ledger.new() -> Ledger { Ledger {} }

// The passages of one car that have been filed.
pub spec fn filed(histories: Map<Text, History>, plate: Str) -> [Passage] {
  if histories.get(plate) is some(history) { history.passages } else { [] }
}

spec fn rulings_in(lines: [Line]) -> [Ruling] {
  lines.flat_map(line => if line.ruling is some(ruling) { [ruling] } else { [] })
}

// An edit has struck the event out, though an amendment may have brought it back since.
pub spec fn was_struck(rulings: [Ruling], event: EventKey) -> Bool {
  any ruling in rulings { ruling.strikes(event) }
}

// How many events these rulings have voided.
pub spec fn voids_in(rulings: [Ruling]) -> Int {
  rulings.count(ruling => ruling.verdict == :applied and ruling.change.new_plate is none)
}

// How often the lines state a finding, less how often they withdraw it.
pub spec fn times_counted(lines: [Line], finding: Finding) -> Int {
  lines.sum(
    line => line.findings.count_of(finding) - if line.corrects?.finding == finding { 1 } else { 0 }
  )
}

// Files a passage for good. That adds a line, unless it's a repeat or leaves the car parked.
pub fn Ledger.file(edit self, passage: Passage) {
  // **Never rewritten.**
  claim (old @lines).is_prefix_of(@lines)

  // The passage is filed unless it's a repeat, and no other is lost or made up.
  claim every other: Passage {
    @has(other)
      == ((old self).has(other) or (other == passage and not (old self).knows(passage.key())))
  }

  claim every event: EventKey {
    @knows(event) == (event == passage.key() or (old self).knows(event))
  }

  claim @size() == (old self).size() + if (old self).knows(passage.key()) { 0 } else { 1 }
  claim @rulings == old @rulings

  // **Late evidence gets a correction of its own,** which points to the line that last stated what
  // it contradicts. Nothing else makes one.
  claim @lines.size <= old @lines.size + 1
  claim every finding, at in old @standing {
    @standing.get(finding) == at
      or (@lines.size > old @lines.size
        and @lines[old @lines.size].corrects == Reference { line: at, finding })
  }

  claim every at in old @lines.size..@lines.size {
    @lines[at].corrects is none or (@lines[at].cites(passage) and (old self).has_later(passage))
  }

  addition = @histories.get_or_insert(passage.plate, History()).add(passage)
  prove every finding in addition.added { finding.first().plate == passage.plate }
  prove if addition.withdrawn is some(finding) { finding.first().plate == passage.plate }
  prove every finding: Finding {
    follows(filed(@histories, finding.first().plate), finding)
      == (((old @standing).has(finding) and addition.withdrawn != finding)
        or addition.added.has(finding))
  } by {
    cases finding.first().plate == passage.plate
  }

  if addition.added.is_empty() { return }
  add_line(edit @lines, edit @standing, addition.withdrawn, addition.added)
}

// Gives an edit its line. If it's applied, the caller then has to strike its event.
pub fn Ledger.add_ruling(edit self, ruling: Ruling) {
  // **Never rewritten.**
  claim (old @lines).is_prefix_of(@lines) and @lines.size == old @lines.size + 1
  claim @lines.last() is some(own) and own.ruling == ruling and own.corrects is none
  claim @rulings == old @rulings + [ruling]
  claim identical(@histories, old @histories)

  @lines.push(Line { findings: [], ruling })
  @rulings = proof_only(@rulings + [ruling])
}

// Strikes out a filed event, and returns its passage.
pub fn Ledger.strike(edit self, event: EventKey) -> Passage {
  // Only an edit that has its line can do that.
  proved require @knows(event) and was_struck(@rulings, event)

  // **Never rewritten.**
  claim (old @lines).is_prefix_of(@lines)
  claim @rulings == old @rulings

  // The event is gone, and no other.
  claim every other: Passage {
    @has(other) == ((old self).has(other) and other.key() != event)
  }

  claim every other: EventKey {
    @knows(other) == ((old self).knows(other) and other != event)
  }

  claim (old self).has(result) and result.key() == event
  claim @size() == (old self).size() - 1

  // Any new lines are corrections of that car's findings.
  claim every at in old @lines.size..@lines.size {
    @lines[at].corrects is some(earlier) and earlier.finding.first().plate == event.plate
  }

  at = @find(event) else panic("only a filed event is struck")
  edit history = @histories[event.plate]
  struck = history.passages[at]
  removal = history.remove(at)
  prove every finding in removal.withdrawn { finding.first().plate == event.plate }
  prove if removal.added is some(finding) { finding.first().plate == event.plate }
  prove every finding: Finding {
    follows(filed(@histories, finding.first().plate), finding)
      == (((old @standing).has(finding) and not removal.withdrawn.has(finding))
        or removal.added == finding)
  } by {
    cases finding.first().plate == event.plate
  }

  // Each withdrawn finding gets a correction, and the last gives the new finding.
  for done, was in removal.withdrawn {
    is_last = done == removal.withdrawn.size - 1
    now: List<Finding> = if is_last and removal.added is some(finding) { [finding] } else { [] }
    add_line(edit @lines, edit @standing, was, now)
  }

  prove every finding: Finding {
    @standing.has(finding)
      == (((old @standing).has(finding) and not removal.withdrawn.has(finding))
        or removal.added == finding)
  }

  prove if removal.added is some(finding) { not (old @standing).has(finding) }
  struck
}

// Adds a line that states the findings `now`. If they replace the finding `was`, it's a correction
// of the line that stated that.
fn add_line(
  edit lines: List<Line>,
  edit standing: Map<Finding, Size>,
  take was: Finding?,
  take now: List<Finding>,
) {
  claim lines.size == old lines.size + 1 and (old lines).is_prefix_of(lines)
  claim lines.last() is some(last)
    and last.findings == old now
    and last.corrects?.finding == old was
    and if last.corrects is some(earlier) { (old standing).get(earlier.finding) == earlier.line }

  claim rulings_in(lines) == rulings_in(old lines)
  claim every finding: Finding {
    times_counted(lines, finding)
      == times_counted(old lines, finding)
        + (old now).count_of(finding)
        - if old was == finding { 1 } else { 0 }
  }

  claim every finding: Finding {
    if (old now).has(finding) {
      standing.get(finding) == old lines.size
    } else if old was == finding {
      not standing.has(finding)
    } else {
      standing.get(finding) == (old standing).get(finding)
    }
  }

  var corrects: Reference? = none
  if take was is some(finding) {
    line = standing.swap_remove(finding) else panic("only a standing finding is withdrawn")
    corrects = Reference { line, finding }
  }

  for finding in now { standing[finding] = lines.size }
  lines.push(Line { findings: now, corrects })
}

// Where a filed event is in its car's history.
pub fn Ledger.find(self, event: EventKey) -> Size? {
  claim (result is not none) == @knows(event)

  (try @histories.get(event.plate)).find(event.rank)
}

pub spec fn Ledger.has(self, passage: Passage) -> Bool {
  filed(@histories, passage.plate).has(passage)
}

// How many passages are filed.
pub spec fn Ledger.size(self) -> Int { @histories.values().sum(history => history.passages.size) }

// Some passage for this event is filed.
pub spec fn Ledger.knows(self, event: EventKey) -> Bool {
  any known in filed(@histories, event.plate) { known.rank() == event.rank }
}

// A later passage of the same car is filed already.
pub spec fn Ledger.has_later(self, passage: Passage) -> Bool {
  any known in filed(@histories, passage.plate) { passage.rank() < known.rank() }
}

// A later passage of any car is. An amendment may give that one to this car.
pub spec fn Ledger.has_any_later(self, passage: Passage) -> Bool {
  any known: Passage { @has(known) and passage.rank() < known.rank() }
}

// The entries of the cars that are still inside.
pub fn Ledger.parked(self) -> List<Passage> {
  @histories.filter_map((_, history) => history.open_entry())
}

// An audit that passed everything would be worthless, so these forge each kind of violation.
import ./ledger { Line, Reference }
import ./network { Faults }
import ./protocol { Record }
import ./runs { scenario_of }
import ./samples { edit_of, seen, watermark }
import ./simulation

// It has two lines: a stay, and a correction of it.
const story: Str = """
  garage harbor on r1 has north south
  0:01 north entry CAR
  0:05 north exit CAR
  0:09 south exit CAR written 0:03
  """

fn audit_after(forge: fn(edit Outcome), played: Str = story) -> Violation? {
  scenario = scenario_of(played)
  var outcome = simulation.run(scenario, Faults {}, 1)
  forge(edit outcome)
  check(scenario.layout, outcome) catch violation { return violation }
  none
}

fn edit_first_posting(edit outcome: Outcome, forge: fn(edit Posting)) {
  if edit outcome.notices[0].1 is :posted(posting) { forge(edit posting) }
}

test "an honest run passes" {
  expect audit_after(_ => {}) is none
}

test "a line that came one report too soon" {
  expect audit_after(
    outcome => edit_first_posting(edit outcome, posting => posting.journal_size -= 1)
  ) == :too_soon
}

test "a line whose watermark covers a record that never arrived" {
  expect audit_after(outcome => outcome.journals[0].retain(report => report is not :record(1, _)))
    == :too_soon
}

test "a line with no exit that came too soon, at the last garage" {
  two_entries = """
    garage mill on r1 has door
    garage harbor on r2 has north
    0:01 north entry CAR
    0:02 north entry CAR
    """
  expect audit_after(_ => {}, two_entries) is none
  expect audit_after(
    outcome => edit_first_posting(edit outcome, posting => posting.journal_size = 0),
    two_entries,
  ) == :too_soon
}

test "a watermark vouches only once the last of its records is in, whichever that is" {
  early = Report.record(1, :passage(seen(:exit, 2)))
  overtaken = Report.record(0, :passage(seen(:entry, 1)))
  expect vouched_times([watermark(0, 60, 2), early, overtaken], [0, 1, 2])
    == [Vouched { journal_size: 0, until: 0 }, Vouched { journal_size: 3, until: 60 }]
}

test "a line that changed" {
  expect audit_after(
    outcome => edit_first_posting(edit outcome, posting => posting.line.findings.clear())
  ) == :rewritten
}

test "an event that the ledger left out" {
  lost = seen(:exit, 1, "LOST")
  expect audit_after(outcome => {
    outcome.gate_logs[lost.gate].push(:passage(lost))
    outcome.journals[0].push(:record(2, :passage(lost)))
  }) == :wrong_findings
}

test "a number that was given to two records" {
  other = seen(:exit, 1, "OTHER")
  expect audit_after(outcome => outcome.gate_logs[other.gate][0] = :passage(other)) == :wrong_record
}

fn posted(lines: [Line]) -> List<Posting> {
  List.filled_by(lines.size, position => Posting {
    garage: 0,
    position,
    line: lines[position],
    journal_size: 0,
  })
}

test "a finding that's stated twice, or corrected at the wrong line" {
  finding = Finding.no_entry(seen(:exit, 1))
  line = Line { findings: [finding] }
  expect read_ledger(posted([line, line])) fails :counted_twice
  expect read_ledger(posted([
    line,
    Line { findings: [], corrects: Reference { line: 1, finding } },
  ])) fails :bad_correction
}

// Its only line is the void's.
const voided: Str = """
  garage harbor on r1 has north south
  0:01 north entry CAR
  0:05 south void entry CAR at 0:01
  """

test "an edit that came one report too soon" {
  expect audit_after(_ => {}, voided) is none
  expect audit_after(
    outcome => edit_first_posting(edit outcome, posting => posting.journal_size -= 1),
    voided,
  ) == :too_soon
}

test "an edit that the ledger left out, even one that would find nothing" {
  lost = edit_of(seen(:exit, 300, each("CAR", "OTHER")), 400)
  expect audit_after(outcome => {
    outcome.gate_logs[lost.gate].push(:edit(lost))
    outcome.journals[0].push(:record(2, :edit(lost)))
  }) == :wrong_edits
}

// Puts another record in place of the first that its gate logged.
fn replace_first_record(edit outcome: Outcome, record: Record) {
  outcome.gate_logs[record.gate()][0] = record
  for edit report in outcome.journals[0] {
    if report is :record(0, _) and report.sender() == record.gate() { report = :record(0, record) }
  }
}

test "an edit that struck an event that wasn't there, or that nobody made" {
  other = seen(:entry, 60, "OTHER", lane: each(0, 1))
  expect audit_after(outcome => replace_first_record(edit outcome, :passage(other)), voided)
    == :wrong_edits
}

test "an edit that isn't the one in its gate's log" {
  other = edit_of(seen(:entry, 60, lane: 1), 301)
  expect audit_after(outcome => outcome.gate_logs[other.gate][0] = :edit(other), voided)
    == :wrong_record
}

test "an amendment that was applied, though the new plate had that event" {
  amended = """
    garage harbor on r1 has north south
    0:01 north entry OTHER
    0:01 south entry CAR
    0:05 south amend entry CAR at 0:01 to NEW
    """
  expect audit_after(_ => {}, amended) is none
  new = seen(:entry, 60, "NEW")
  expect audit_after(outcome => replace_first_record(edit outcome, :passage(new)), amended)
    == :wrong_edits
}

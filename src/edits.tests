// Whole runs of drawn scripts with edits, compared with a plain reading of the script.
import random
import ./audit { pair_all }
import ./clock { show }
import ./ledger { Verdict }
import ./network { Faults }
import ./runs { audited_run, bad_network, crash_line, pick, scenario_of, standing_visits }
import ./scenario { Scenario }

// There are so few plates and times that ties, repeats and edits of amended events are common. If
// `is_timely`, no edit comes before the line that records its event, and no amendment is timed
// before the first slip of that event under its new plate.
fn tangle(seed: Int, is_timely: Bool) -> Scenario {
  var rng = random.new(seed), story = "garage g on r has a b\n"
  var recorded = List<(Text, Text, Text)>(), first_added = Map<(Text, Text, Text), Int>()
  for beat in 1..=8 {
    now = show(90 * beat)
    for _ in 0..8 {
      gate = pick(edit rng, "a b")
      var event =
        (pick(edit rng, "entry exit"), pick(edit rng, "A B C"), show(90 * rng.between(1, beat)))
      if rng.below(2) == 0 {
        is_overtaken =
          not recorded.has(event) and first_added.get(event) is some(then) and then < beat
        if is_timely and is_overtaken { continue }
        story.add("{now} {gate} {event.0} {event.1} written {event.2}\n")
        recorded.push(event)
      } else if rng.below(8) == 0 {
        until = 90 * beat + rng.between(1, 200)
        story.add(crash_line(edit rng, "a b r", 90 * beat, until))
      } else {
        if is_timely { event = rng.choice(recorded) else continue }
        named = "{event.0} {event.1} at {event.2}"
        plate = pick(edit rng, "A B C")
        words = if plate == event.1 { "void {named}" } else { "amend {named} to {plate}" }
        story.add("{now} {gate} {words}\n")
        _ = first_added.get_or_insert((event.0, plate, event.2), beat)
      }
    }
  }

  scenario_of(story)
}

// A plain model, with no nodes and no network. It returns each edit in its turn, with what came
// of it, and the passages that are left. It doesn't trust the edits' `order`.
fn read_plainly(scenario: Scenario) -> (List<(Edit, Verdict)>, List<Passage>) {
  var passages = List<Passage>(), changes = List<Edit>(), results = List<(Edit, Verdict)>()
  for (_, incident) in scenario.incidents {
    if incident is :passage(passage) { passages.push(passage) }
    if incident is :edit(change) { changes.push_unique(Edit { ..change.value, order: 0 }) }
  }

  for change in changes.sorted_by(change => (change.time, change.gate.lane)) {
    named = (change.direction, change.plate, change.event_time)
    struck = passages.filter(passage => (passage.direction, passage.plate, passage.time) == named)
    is_taken = passages.any(
      passage => change.new_plate == passage.plate
        and (passage.direction, passage.time) == (change.direction, change.event_time)
    )
    if is_taken and not struck.is_empty() {
      results.push((change, :already_there))
      continue
    }

    results.push((change, if struck.is_empty() { :no_such_event } else { :applied }))
    passages.retain(passage => not struck.has(passage))
    if change.new_plate is some(plate) and struck.first() is some(passage) {
      passages.push(Passage { ..passage, plate })
    }
  }

  (results, passages)
}

test "timely edits end as the script says, whatever crashes and on any network" (seed: Int) {
  set_time_limit(120s)
  scenario = tangle(seed, is_timely: true)
  (results, passages) = read_plainly(scenario)
  for faults in [Faults {}, bad_network] {
    garage = audited_run(scenario, faults, seed).garages[0]
    rulings = garage.ledger.lines.filter_map(line => line.ruling)
    expect rulings.map(ruling => (Edit { ..ruling.change.value, order: 0 }, ruling.verdict))
      == results
    expect standing_visits(garage) == pair_all(passages)

    filed = garage.ledger.histories.values().flat_map(history => history.passages)
    expect Set.of(filed.map(passage => passage.key()))
      == Set.of(passages.map(passage => passage.key()))
  }
}

test "at any moment the audit passes, and each edit is applied, waiting or to arrive" (
  seed: Int,
  tens_of_seconds: u8,
) {
  set_time_limit(120s)
  until = 10 * Int(tens_of_seconds)
  scenario = tangle(seed, is_timely: false)
  var made = Set<Edit>(), recorded = Set<EventKey>()
  for (time, incident) in scenario.incidents {
    if time > until { continue }
    if incident is :edit(change) { made.add(Edit { ..change.value, order: 0 }) }
    if incident is :passage(passage) { recorded.add(passage.key()) }
  }

  for faults in [Faults {}, bad_network] {
    outcome = audited_run(scenario, faults, seed, until)
    rulings = outcome.garages[0].ledger.lines.filter_map(line => line.ruling)

    // Passages are to arrive too, until a report or an amendment has brought them.
    var on_their_way = copy recorded
    for report in outcome.journals[0] {
      if report is :record(_, :passage(passage)) { on_their_way.swap_remove(passage.key()) }
    }

    for ruling in rulings {
      if ruling.verdict == :applied and ruling.change.replacement() is some(event) {
        on_their_way.swap_remove(event)
      }
    }

    expect rulings.size + outcome.garages[0].waiting_edits.size + outcome.undelivered(0)
      == made.size + on_their_way.size
  }
}

test "the drawn scripts really have each verdict, and edits that correct lines and are logged twice" {
  outcomes = [1, 2, 3].map(seed => audited_run(tangle(seed, is_timely: true), Faults {}, seed))
  lines = outcomes.flat_map(outcome => outcome.garages[0].ledger.lines)
  expect Set.of(lines.filter_map(line => line.ruling?.verdict)) == Set.of(Verdict.all)
  expect lines.any(line => line.corrects is not none and line.findings.is_empty())

  logs = outcomes.flat_map(outcome => outcome.gate_logs.values())
  expect logs.any(
    log => log.any(record => record is :edit(_) and log.count(other => other == record) > 1)
  )
}

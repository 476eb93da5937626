// Reads a scenario that someone wrote by hand. README.md describes the lines.
import unicode
import ./clock { Time }
import ./edits { Edit }
import ./passage { Direction, GateId, Passage }
import ./scenario { Incident, Layout, Node, Scenario, Site }

pub type Problem =
  | unprintable
  | stray_line_break
  | hash_in_word
  | bad_garage
  | name_taken
  | bad_time
  | unknown_node
  | not_a_gate
  | bad_incident
  | slip_from_future
  | outage_backward
  | bad_edit
  | edit_of_future
  | same_plate
  | invisible_in_plate(Char)

pub fn Problem.message(self) -> Text {
  match self {
    :unprintable => "it has a control character"
    :stray_line_break => "lines have to end with LF or CR LF"
    :hash_in_word => "a comment needs a space before its #"
    :bad_garage => "expected: garage NAME on RECONCILER has GATE..."
    :name_taken => "a garage, gate or reconciler already has that name"
    :bad_time => "expected a time, such as 08:30 or 08:30:15"
    :unknown_node => "no garage line above declares that gate or reconciler"
    :not_a_gate => "that can only happen to a gate"
    :bad_incident => "expected entry, exit, void, amend, cut or crash, as in \"08:30 north exit AB123\" or \"09:00 north cut until 10:00\""
    :slip_from_future => "a slip can't be keyed in before the time that's written on it"
    :outage_backward => "an outage has to end after it begins"
    :bad_edit => "expected an edit, as in \"void exit AB123 at 08:20\" or \"amend entry AB1O8 at 08:00 to AB108\""
    :edit_of_future => "an edit can't name a time after its own"
    :same_plate => "an amendment has to give a different plate"
    :invisible_in_plate(char) =>
      "a plate has the invisible character U+{Int(char).hex(4).upper_ascii()}"
  }
}

pub data Error { line_number: Int, problem: Problem }

// The plates that an incident names.
spec fn plates_in(incident: Incident) -> [Text] {
  match incident {
    :passage(passage) => [passage.plate]
    :edit(change) => [change.plate] + if change.new_plate is some(plate) { [plate] } else { [] }
    else => []
  }
}

spec fn has_invisible(plate: Str) -> Bool {
  any char in plate.chars.remaining() { unicode.is_default_ignorable(char) }
}

pub fn parse(text: Str) -> Scenario {
  // **No plate is cut short.** Each is a whole word of the script, in capitals.
  claim if succeeds {
    every (_, incident) in result.incidents {
      every plate in plates_in(incident) {
        any line in text.lines() {
          any word in unicode.words(line) { plate == unicode.nfc(unicode.upper(word)) }
        }
      }
    }
  }

  // **Nor does any hold an invisible character.**
  claim if succeeds {
    every (_, incident) in result.incidents {
      every plate in plates_in(incident) { not has_invisible(plate) }
    }
  }

  var scenario = Scenario {}, orders = Map<Edit, Size>()
  for at, line in text.lines() {
    add_line(edit scenario, edit orders, line) catch problem {
      fail Error { line_number: at + 1, problem }
    }
  }

  scenario
}

fn add_line(edit scenario: Scenario, edit orders: Map<Edit, Size>, line: Str) {
  // What an editor shows as the next line mustn't pass for more of a comment, or for more gates.
  if line.trim().chars.any(is_line_break) { fail Problem.stray_line_break }

  words = words_before_comment(line)
  if words.any(word => word.chars.any(char => char.is_unsafe_to_print())) {
    fail Problem.unprintable
  }

  match words {
    [] => {}
    ["garage", name, "on", reconciler, "has", _, ..] =>
      add_site(edit scenario.layout, name, reconciler, words[5..])
    ["garage", ..] => fail Problem.bad_garage
    [time, name, ..] => {
      now = read_time(time)
      node = scenario.layout.find(name) else fail Problem.unknown_node
      scenario.incidents.push((now, read_incident(now, node, words[2..], edit orders)))
    }
    else => fail Problem.bad_incident
  }
}

// The line is split before the comment is looked for, so that no word can be cut short.
fn words_before_comment(line: Str) -> List<Str> {
  var words = unicode.words(line)
  if words.find_where(word => word.has('#')) is some(at) {
    if not words[at].starts_with("#") { fail Problem.hash_in_word }
    words.truncate(at)
  }

  words
}

fn is_line_break(char: Char) -> Bool { char is '\n'..='\r' | '\u{85}' | '\u{2028}' | '\u{2029}' }

fn add_site(edit layout: Layout, name: Str, reconciler_name: Str, gates: [Str]) {
  if layout.sites.any(site => site.name == name) { fail Problem.name_taken }
  if layout.find(reconciler_name) is none { layout.reconcilers.push(reconciler_name) }
  some(:reconciler(reconciler)) = layout.find(reconciler_name) else fail Problem.name_taken
  if Set.of(gates).size < gates.size or gates.any(gate => layout.find(gate) is not none) {
    fail Problem.name_taken
  }

  layout.sites.push(Site { name, reconciler, gates: gates.map(gate => copy gate) })
}

fn read_incident(now: Time, node: Node, words: [Str], edit orders: Map<Edit, Size>) -> Incident {
  match words {
    ["cut", ..] => :cut(as_gate(node), read_until(now, words[1..]))
    ["crash", "before-saving", ..] => :crash(node, :before_saving, read_until(now, words[2..]))
    ["crash", "after-saving", ..] => :crash(node, :after_saving, read_until(now, words[2..]))
    ["crash", ..] => :crash(node, :at_once, read_until(now, words[1..]))
    ["void" | "amend", ..] => :edit(Frozen.of(in_order(read_edit(now, node, words), edit orders)))
    else => :passage(read_passage(now, node, words))
  }
}

fn read_passage(now: Time, node: Node, words: [Str]) -> Passage {
  [verb, plate, ..] = words else fail Problem.bad_incident
  direction = Direction.from_name(verb) else fail Problem.bad_incident
  seen = Passage {
    plate: read_plate(plate),
    direction,
    time: now,
    gate: as_gate(node),
    source: :camera,
  }

  if words.size == 2 { return seen }

  ["written", written] = words[2..] else fail Problem.bad_incident
  time = read_time(written)
  if time > now { fail Problem.slip_from_future }
  Passage { ..seen, time, source: :handwritten }
}

fn read_edit(now: Time, node: Node, words: [Str]) -> Edit {
  [verb, way, old_plate, "at", at, ..] = words else fail Problem.bad_edit
  direction = Direction.from_name(way) else fail Problem.bad_edit
  plate = read_plate(old_plate)
  new_plate: Text? = match (verb, words[5..]) {
    ("void", []) => none
    ("amend", ["to", word]) => read_plate(word)
    else => fail Problem.bad_edit
  }

  event_time = read_time(at)
  if event_time > now { fail Problem.edit_of_future }
  if new_plate == plate { fail Problem.same_plate }
  Edit { plate, direction, event_time, new_plate, time: now, gate: as_gate(node), order: 0 }
}

// Gives an edit the next order in the script, unless one just like it has an order already.
fn in_order(change: Edit, edit orders: Map<Edit, Size>) -> Edit {
  Edit { ..change, order: orders.get_or_insert(change, orders.size) }
}

// An invisible character would make another car, whose plate prints alike.
fn read_plate(word: Str) -> Text {
  claim if succeeds {
    result == unicode.nfc(unicode.upper(word)) and not has_invisible(result)
  }

  plate = unicode.nfc(unicode.upper(word))
  if plate.char_list().first_where(unicode.is_default_ignorable) is some(char) {
    fail Problem.invisible_in_plate(char)
  }

  plate
}

fn read_until(now: Time, words: [Str]) -> Time? {
  if words.is_empty() { return none }
  ["until", time] = words else fail Problem.bad_incident
  until = read_time(time)
  if until <= now { fail Problem.outage_backward }
  until
}

fn read_time(word: Str) -> Time { clock.parse(word) else fail Problem.bad_time }

fn as_gate(node: Node) -> GateId {
  :gate(gate) = node else fail Problem.not_a_gate
  gate
}

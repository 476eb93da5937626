const harbor: Str = "garage harbor on r1 has north south\n"

test "every kind of line" {
  scenario = parse("""
    garage harbor on r1 has north south  # a comment
    garage mill on r1 has ramp

    0:01 south entry ab1
    0:09 south exit AB1 written 0:02
    0:03 south cut
    0:04 r1 crash after-saving until 0:05
    """)
  expect scenario.layout == Layout {
    reconcilers: ["r1"],
    sites: [
      Site { name: "harbor", reconciler: 0, gates: ["north", "south"] },
      Site { name: "mill", reconciler: 0, gates: ["ramp"] },
    ],
  }

  gate = GateId { garage: 0, lane: 1 }
  entry = Passage { plate: "AB1", direction: :entry, time: 60, gate, source: :camera }
  expect scenario.incidents == [
    (60, :passage(entry)),
    (540, :passage(Passage { ..entry, direction: :exit, time: 120, source: :handwritten })),
    (180, :cut(gate, none)),
    (240, :crash(:reconciler(0), :after_saving, 300)),
  ]
}

fn problem_in(line: Str) -> Problem? {
  _ = parse("{harbor}{line}") catch e { return e.problem }
  none
}

test problem_in {
  "garage mill on r1 has"                       => :bad_garage
  "garage harbor on r2 has ramp"                => :name_taken
  "garage mill on north has ramp"               => :name_taken
  "garage mill on r2 has r2"                    => :name_taken
  "garage mill on r2 has ramp ramp"             => :name_taken
  "noon north entry A"                          => :bad_time
  "1:00 west entry A"                           => :unknown_node
  "1:00 r1 entry A"                             => :not_a_gate
  "1:00 r1 cut"                                 => :not_a_gate
  "1:00"                                        => :bad_incident
  "1:00 north entry"                            => :bad_incident
  "1:00 north leave A"                          => :bad_incident
  "1:00 north exit A at 0:30"                   => :bad_incident
  "1:00 north crash soon"                       => :bad_incident
  "1:00 north exit A written 1:01"              => :slip_from_future
  "1:00 north cut until 1:00"                   => :outage_backward
  "1:00 north entry \u{1b}[2J"                  => :unprintable
  "1:00 north exit A#1 written 0:30"            => :hash_in_word
  "1:00 north exit A\u{200b}# a comment"        => :hash_in_word
  "1:00 north exit #1"                          => :bad_incident
  "1:00 r1 void exit A at 0:30"                 => :not_a_gate
  "1:00 north void exit A"                      => :bad_edit
  "1:00 north void stay A at 0:30"              => :bad_edit
  "1:00 north void exit A at 0:30 to B"         => :bad_edit
  "1:00 north amend exit A at 0:30"             => :bad_edit
  "1:00 north amend exit A at 0:30 to B C"      => :bad_edit
  "1:00 north void exit A at noon"              => :bad_time
  "1:00 north void exit A at 1:00:01"           => :edit_of_future
  "1:00 north void exit A at 1:00"              => none
  "1:00 north amend exit Ö at 0:30 to o\u{308}" => :same_plate
}

test "a garage can have a reconciler of its own, and a slip can be keyed in at once" {
  scenario = parse("{harbor}garage mill on r2 has ramp\n1:00 ramp exit A written 1:00")
  expect scenario.layout.sites.map(site => site.reconciler) == [0, 1]
  expect scenario.incidents is [(3600, :passage(slip))] and slip.source == :handwritten
}

fn plate_in(line: Str) -> Text? {
  scenario = parse("{harbor}{line}") catch _ { return none }
  [(_, :passage(passage))] = scenario.incidents else return none
  passage.plate
}

// However a plate is typed, it's the same car.
test plate_in {
  "1:00 north exit GÖ1"             => "GÖ1"
  "1:00 north exit gö1"             => "GÖ1"
  "1:00 north exit go\u{308}1"      => "GÖ1"
  "1:00 north exit GÖ1\u{a0}"       => "GÖ1"
  "1:00\tnorth\u{3000}exit\tа123вс" => "А123ВС"
}

test "a script whose lines end in CR alone isn't read as one long garage line" {
  expect parse("garage g on r has a\r1:00 b entry X\r") fails Error { line_number: 1, .. }
}

// These are all the ways in which Unicode ends a line.
test "what an editor shows as a line is either read or refused, and never skipped" {
  ending = each("\n", "\r\n", "\r", "\u{b}", "\u{c}", "\u{85}", "\u{2028}", "\u{2029}")
  first = each("garage mill on r1 has ramp", "1:00 north cut # a comment", "# a comment")
  text = "{harbor}{first}{ending}2:00 west entry A{ending}"

  // There's no gate named west, so reading that line shows as an error on it.
  if ending.ends_with("\n") {
    expect parse(text) fails Error { line_number: 3, problem: :unknown_node }
  } else {
    expect parse(text) fails Error { line_number: 2, problem: :stray_line_break }
  }
}

test "edits are given their order, and those that are alike come out equal" {
  scenario = parse("""
    {harbor}
    1:00 south amend entry ab1o8 at 0:01 to ab108
    1:00 south void exit CD at 0:02
    1:00:00 south amend entry AB1O8 at 00:01 to AB108
    """)
  expect scenario.incidents is [(3600, :edit(amend)), (3600, :edit(void)), (3600, :edit(again))]
    and amend.value == Edit {
      plate: "AB1O8",
      direction: :entry,
      event_time: 60,
      new_plate: "AB108",
      time: 3600,
      gate: GateId { garage: 0, lane: 1 },
      order: 0,
    }
    and (void.direction, void.new_plate, void.order) == (:exit, none, 1)
    and again == amend
}

// These are all of Unicode's spaces that don't end a line.
const spaces: Str = " \t\u{a0}\u{1680}\u{2000}\u{2001}\u{2002}\u{2003}\u{2004}\u{2005}\u{2006}\u{2007}\u{2008}\u{2009}\u{200a}\u{202f}\u{205f}\u{3000}"

// The scenario that one more line makes, or none if it's refused.
fn read_line(line: Str) -> Scenario? {
  parse("{harbor}{line}") catch _ { none }
}

test "wherever a # is put, it's refused or it drops only whole words" {
  words = each(
    "garage mill on r2 has ramp chute",
    "1:00 north exit AB12 written 0:30:15",
    "1:00 north void exit AB12 at 0:30:15",
    "1:00 north amend exit AB12 at 0:30 to CD34",
    "1:00 north cut until 2:00",
  )
  for space in spaces.chars {
    line = words.replace(" ", "{space}").char_list()
    for at in 0..=line.size {
      (before, after) = (text_of(line[..at]), text_of(line[at..]))
      marked = "{before}#{after}#1"
      if at == 0 or line[at - 1] == space {
        expect read_line(marked) == read_line(before)
      } else {
        expect read_line(marked) is none
      }
    }
  }
}

fn text_of(chars: [Char]) -> Text { chars.map(char => "{char}").join("") }

// Unicode's Default_Ignorable_Code_Point, from DerivedCoreProperties.txt.
const ignorable: List<(u32, u32)> = [
  (0xad, 0xad),
  (0x34f, 0x34f),
  (0x61c, 0x61c),
  (0x115f, 0x1160),
  (0x17b4, 0x17b5),
  (0x180b, 0x180f),
  (0x200b, 0x200f),
  (0x202a, 0x202e),
  (0x2060, 0x206f),
  (0x3164, 0x3164),
  (0xfe00, 0xfe0f),
  (0xfeff, 0xfeff),
  (0xffa0, 0xffa0),
  (0xfff0, 0xfff8),
  (0x1bca0, 0x1bca3),
  (0x1d173, 0x1d17a),
  (0xe0000, 0xe0fff),
]

test "every default ignorable character is refused in any plate, and its neighbors aren't" {
  template = each(
    "1:00 north entry _A",
    "1:00 north exit A_B written 0:30",
    "1:00 north void exit A_ at 0:30",
    "1:00 north amend exit _ at 0:30 to B",
    "1:00 north amend exit A at 0:30 to A_",
  )
  for (first, last) in ignorable {
    for code in first - 1..=last + 1 {
      char = Char(code)
      if char.is_space() { continue }
      expect (read_line(template.replace("_", "{char}")) is none) == (first <= code <= last)
    }
  }
}

test "the message gives the line's first invisible character, with all of its digits" {
  expect problem_in("1:00 north amend exit A\u{e0041}\u{200b} at 0:30 to B\u{ad}")?.message()
    == "a plate has the invisible character U+E0041"
}

test "a name may hold a default ignorable character" {
  scenario = parse("garage g\u{ad} on r\u{200b} has a\u{fe0f}\n1:00 a\u{fe0f} entry A")
  expect scenario.layout == Layout {
    reconcilers: ["r\u{200b}"],
    sites: [Site { name: "g\u{ad}", reconciler: 0, gates: ["a\u{fe0f}"] }],
  }
}

import ./network { Faults }
import ./runs { scenario_of }
import ./simulation

// Plays a script on a perfect network, and returns what `view` makes of the outcome.
pub fn played(story: Str, until: Str, view: fn(Layout, Outcome) -> Text) -> Text {
  scenario = scenario_of(story)
  end = clock.parse(until) else panic("bad time")
  view(scenario.layout, simulation.run(scenario, Faults {}, 1, end))
}

// Each of the pier's totals is a different number, so that no column can pass for another.
const two_garages: Str = """
  garage mill on r2 has door
  garage pier on r1 has north south ramp

  # Two stays, one of them corrected, which also makes one of four exits with no entry.
  0:01 north entry A
  0:01 north entry B
  0:04 south exit A
  0:05 south exit B
  0:07 south exit B written 0:03
  0:08 south exit C
  0:08 south exit D
  0:08 south exit E

  # Three entries with no exit, and five cars still parked.
  0:10 north entry F
  0:11 north entry F
  0:12 north entry F
  0:13 north entry F
  0:14 north entry G
  0:14 north entry H
  0:14 north entry I
  0:14 north entry J

  # Six events wait for the ramp, and three of them for the south gate too.
  0:20 ramp cut
  0:22 north exit G
  0:21 north exit F
  0:23 north exit H
  0:25 south crash
  0:26 north exit I
  0:27 north exit J
  0:28 north entry K

  # Seven are still to arrive: three in the ramp's log, and four on slips.
  0:30 ramp entry L
  0:30 ramp entry M
  0:30 ramp entry N
  0:31 south entry O
  0:31 south entry P
  0:31 south entry Q
  0:31 south entry R
  """

test "the summary has each garage's own totals, and the gate that's furthest behind first" {
  expect played(two_garages, "0:32", summary) == """

    At 00:32:00
      garage  final before  stays  no exit  no entry  corrections  parked  waiting  to arrive
      mill        00:31:30      0        0         0            0       0        0          0
      pier        00:19:30      2        3         4            1       5        6          7

    Held up
      pier by gate ramp: no watermark since 00:19:30, 6 events wait for it
      pier by gate south: no watermark since 00:24:30, 3 events wait for it

    Down
      gate south

    Messages: 270 sent, 28 lost, 0 repeated

    """
}

test "unmatched lines are listed in the ledger's order, and the rest oldest first" {
  expect played(two_garages, "0:32", loose_ends) == """

    Still unmatched
      pier #3  no entry  B  out 00:05:00 south
      pier #4  no entry  C  out 00:08:00 south
      pier #5  no entry  D  out 00:08:00 south
      pier #6  no entry  E  out 00:08:00 south
      pier #7  no exit   F  in 00:10:00 north
      pier #8  no exit   F  in 00:11:00 north
      pier #9  no exit   F  in 00:12:00 north

    Still parked
      pier  F  in 00:13:00 north
      pier  G  in 00:14:00 north
      pier  H  in 00:14:00 north
      pier  I  in 00:14:00 north
      pier  J  in 00:14:00 north

    Not final yet
      pier  F  out 00:21:00 north
      pier  G  out 00:22:00 north
      pier  H  out 00:23:00 north
      pier  I  out 00:26:00 north
      pier  J  out 00:27:00 north
      pier  K  in 00:28:00 north

    """
}

test "the timeline tells of each crash once, when it strikes" {
  story = """
    garage mill on r1 has door
    garage pier on r2 has north
    0:01 north crash before-saving until 0:03
    0:02 north exit A
    0:04 r2 crash after-saving until 0:05
    0:04 north entry B
    0:06 r1 crash until 0:09
    0:07 r1 crash until 0:08
    0:09 door crash after-saving until 0:10  # It writes nothing, so it never crashes.
    0:11 door cut
    """
  expect played(story, "0:12", timeline) == """
    00:02:00  gate north crashes
    00:03:00  gate north restarts
    00:04:01  reconciler r2 crashes
    00:05:00  reconciler r2 restarts
    00:06:00  reconciler r1 crashes
    00:08:01  pier #1  no entry  A  out 00:02:00 north (handwritten)
    00:09:00  reconciler r1 restarts
    00:11:00  gate door loses its link for good

    """
}

test "a reconciler that's down is blamed at its own garages only" {
  expect played("{two_garages}\n0:31 r2 crash", "0:32", summary).contains("""
    Held up
      pier by gate ramp: no watermark since 00:19:30, 6 events wait for it
      pier by gate south: no watermark since 00:24:30, 3 events wait for it
      mill by reconciler r2: it's down

    """)
  expect played("{two_garages}\n0:31 r1 crash", "0:32", summary)
    .contains("Held up\n  pier by reconciler r1: it's down\n\n")
}

test "an unmatched line keeps its place when an earlier one is corrected" {
  story = """
    garage pier on r1 has north
    0:02 north exit A
    0:03 north exit B
    0:04 north exit C
    0:05 north exit E
    0:06 north entry A written 0:01
    0:08 north exit D
    """
  expect played(story, "0:09", loose_ends) == """

    Still unmatched
      pier #2  no entry  B  out 00:03:00 north
      pier #3  no entry  C  out 00:04:00 north
      pier #4  no entry  E  out 00:05:00 north
      pier #6  no entry  D  out 00:08:00 north

    """
}

// The gate crashes just after saving the exit, so the attendant writes a slip for it too.
const recorded_twice: Str = """
  garage pier on r1 has north ramp
  0:01 north entry A
  0:02 north crash after-saving until 0:04
  0:03 north exit A
  """

test "an exit that a crash had recorded twice is one event, wherever it's counted" {
  // It's in the log and on the slip, and it's final once the slip has been keyed in.
  expect played(recorded_twice, "0:03", summary).contains("1        0          1\n")
  expect played(recorded_twice, "0:05", summary).contains("1        0          1\n")
  expect played(recorded_twice, "0:10", summary).contains("0        0          0\n")

  another_slip = "{recorded_twice}\n0:10 north crash\n0:11 north exit A written 0:03"
  expect played(another_slip, "0:12", summary).contains("0        0          0\n")

  held_up = "{recorded_twice}\n0:02 ramp cut"
  expect played(held_up, "0:10", summary).contains("1 event waits for it")
  expect played(held_up, "0:10", loose_ends) == """

    Still parked
      pier  A  in 00:01:00 north

    Not final yet
      pier  A  out 00:03:00 north (handwritten)

    """
}

test "parked cars are listed by the time of their entry, and then by code point" {
  story = """
    garage pier on r1 has north
    0:01 north entry BACK
    0:02 north exit BACK
    0:03 north entry 𐐀
    0:03 north entry Ａ
    0:03 north entry Ä
    0:03 north entry Z9
    0:03 north entry Z10
    0:03 north entry GONE
    0:04 north entry BACK
    0:06 north entry SLIP written 0:02
    0:06 north exit GONE written 0:04
    """
  expect played(story, "0:07", loose_ends) == """

    Still parked
      pier  SLIP  in 00:02:00 north (handwritten)
      pier  Z10  in 00:03:00 north
      pier  Z9  in 00:03:00 north
      pier  Ä  in 00:03:00 north
      pier  Ａ  in 00:03:00 north
      pier  𐐀  in 00:03:00 north
      pier  BACK  in 00:04:00 north

    """
}

test "waiting edits are listed after their garage's events: by time, gate and then script order" {
  story = """
    garage pier on r1 has north south ramp
    garage mill on r1 has door chute
    0:00 ramp cut
    0:00 chute cut
    0:03 north void exit LAST at 0:01
    0:02 south void exit Z at 0:01
    0:02 south amend exit A at 0:01 to B
    0:02 south void exit Z at 0:01
    0:02 north void exit Z at 0:01
    0:04 north entry C
    0:01 door entry D
    """
  expect played(story, "0:05", loose_ends) == """

    Not final yet
      pier  C  in 00:04:00 north
      pier  void      Z  out 00:01:00, made 00:02:00 north
      pier  void      Z  out 00:01:00, made 00:02:00 south
      pier  amend     A  out 00:01:00 to B, made 00:02:00 south
      pier  void      LAST  out 00:01:00, made 00:03:00 north
      mill  D  in 00:01:00 door

    """
}

test "an amended slip is marked as amended alone, whether it was waiting or final" {
  story = """
    garage pier on r1 has north south
    0:01 north entry A written 0:01
    {each("0:01", "0:03")} south amend entry A at 0:01 to B
    """
  expect played(story, "0:05", loose_ends)
    == "\nStill parked\n  pier  B  in 00:01:00 north (amended)\n"
}

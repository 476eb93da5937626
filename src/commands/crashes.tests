// What becomes of stays when a node crashes.
import server/scenarios { CommandResult }
import /src/main { play }

with scenarios

test "a car that left and came back by a crashed gate has two stays, and no correction" {
  input = """
    garage harbor on r1 has north south
    08:00 north entry A
    08:10 south crash until 09:00
    08:20 south exit A
    08:30 south entry A
    08:45 north exit A
    """
  stdout = """
    08:10:00  gate south crashes
    08:20:00  HELD UP at harbor by gate south: no watermark since 08:09:30, 0 events wait for it
    09:00:00  gate south restarts
    09:05:01  harbor #1  stay      A  in 08:00:00 north, out 08:20:00 south (handwritten)
    09:05:01  harbor #2  stay      A  in 08:30:00 south (handwritten), out 08:45:00 north
    09:06:00  gate south has caught up

    At 10:00:04
      garage  final before  stays  no exit  no entry  corrections  parked  waiting  to arrive
      harbor      10:00:00      2        0         0            0       0        0          0

    Messages: 2296 sent, 0 lost, 0 repeated
    The audit passed.

    """
  expect play(input) == CommandResult { stdout }
}

test "a gate that goes down for good with its slips makes no wrong stay final" {
  input = """
    garage harbor on r1 has north south
    08:00 north entry A
    08:10 south crash until 09:00
    08:20 south exit A
    08:30 south entry A
    08:45 north exit A
    09:02 south entry B
    09:03 south crash
    """
  stdout = """
    08:10:00  gate south crashes
    08:20:00  HELD UP at harbor by gate south: no watermark since 08:09:30, 0 events wait for it
    09:00:00  gate south restarts
    09:03:00  gate south crashes

    Still parked
      harbor  A  in 08:00:00 north

    Not final yet
      harbor  A  out 08:45:00 north
      harbor  B  in 09:02:00 south

    At 09:30:00
      garage  final before  stays  no exit  no entry  corrections  parked  waiting  to arrive
      harbor      08:09:30      0        0         0            0       1        2          2

    Held up
      harbor by gate south: no watermark since 08:09:30, 2 events wait for it

    Down
      gate south

    Messages: 2124 sent, 0 lost, 0 repeated
    The audit passed.

    """
  expect play(input, "--until 09:30") == CommandResult { stdout }
}

test "a restarted gate waits for a slip of any kind, and doesn't wait if it has none" {
  input = """
    garage one on r1 has a
    garage two on r1 has b
    garage three on r1 has c
    08:00 a entry A
    08:00 b entry B
    08:00 c entry C
    08:10 a crash until 08:12
    08:10 b crash after-saving until 08:12
    08:10 c crash until 08:16
    08:11 b exit B
    08:11 c exit C written 08:05
    08:13 a exit A
    """
  stdout = """
    08:10:00  gate a crashes
    08:10:00  gate c crashes
    08:11:00  gate b crashes
    08:12:00  gate a restarts
    08:12:00  gate b restarts
    08:13:31  one #1  stay      A  in 08:00:00 a, out 08:13:00 a
    08:16:00  gate c restarts
    08:17:03  two #1  stay      B  in 08:00:00 b, out 08:11:00 b (handwritten)
    08:20:00  HELD UP at three by gate c: no watermark since 08:09:30, 0 events wait for it
    08:21:01  three #1  stay      C  in 08:00:00 c, out 08:05:00 c (handwritten)
    08:22:00  gate c has caught up

    At 08:30:00
      garage  final before  stays  no exit  no entry  corrections  parked  waiting  to arrive
      one         08:29:30      1        0         0            0       0        0          0
      two         08:29:30      1        0         0            0       0        0          0
      three       08:29:30      1        0         0            0       0        0          0

    Messages: 3033 sent, 0 lost, 0 repeated
    The audit passed.

    """
  expect play(input, "--until 08:30") == CommandResult { stdout }
}

test "a slip misses its turn if its gate restarts again in that very second" {
  input = """
    garage harbor on r1 has north south
    # The slip misses its turn at 09:15, when the gate restarts again.
    08:00 north entry A
    08:50 south crash until 09:10
    08:55 south crash until 09:00
    09:00 south exit A
    09:14 south crash until 09:15
    """
  stdout = """
    08:50:00  gate south crashes
    09:00:00  HELD UP at harbor by gate south: no watermark since 08:49:30, 0 events wait for it
    09:10:00  gate south restarts
    09:14:00  gate south crashes
    09:15:00  gate south restarts
    09:20:01  harbor #1  stay      A  in 08:00:00 north, out 09:00:00 south (handwritten)
    09:21:00  gate south has caught up

    At 10:15:04
      garage  final before  stays  no exit  no entry  corrections  parked  waiting  to arrive
      harbor      10:15:00      1        0         0            0       0        0          0

    Messages: 2404 sent, 0 lost, 0 repeated
    The audit passed.

    """
  expect play(input) == CommandResult { stdout }
}

test "a line that a reconciler saved as it went down for good is shown at the end" {
  input = """
    garage harbor on r1 has north south
    # The reconciler saves the last watermark that the stay needs, and never comes back.
    08:00 north entry A
    08:30 south cut until 10:00
    08:40 south cut until 08:50
    09:00 north exit A
    09:30 north cut
    09:59 r1 crash after-saving
    """
  stdout = """
    08:30:00  gate south loses its link until 10:00:00
    08:40:00  HELD UP at harbor by gate south: no watermark since 08:29:30, 0 events wait for it
    09:30:00  gate north loses its link for good
    09:40:00  HELD UP at harbor by gate north: no watermark since 09:29:30, 0 events wait for it
    10:00:01  reconciler r1 crashes
    10:30:00  harbor #1  stay      A  in 08:00:00 north, out 09:00:00 north

    At 10:30:00
      garage  final before  stays  no exit  no entry  corrections  parked  waiting  to arrive
      harbor      09:29:30      1        0         0            0       0        0          0

    Held up
      harbor by reconciler r1: it's down

    Down
      reconciler r1

    Messages: 2524 sent, 301 lost, 0 repeated
    The audit passed.

    """
  expect play(input, "--until 10:30") == CommandResult { stdout }
}

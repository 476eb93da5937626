// Voids and amendments.
import server/scenarios { CommandResult }
import /src/main { lategate, play }

with scenarios

test "misread plates are amended, and voiding a double read corrects two lines" {
  input = """
    garage harbor on r1 has north south
    # A misread exit, and a misread entry.
    08:00 north entry AB108
    09:00 south exit AB1O8
    09:30 north entry CD4S6
    10:00 south exit CD456
    12:00 north amend exit ab1o8 at 09:00 to ab108
    12:05 south amend entry CD4S6 at 09:30 to CD456
    # A double read: voiding the second corrects two lines.
    13:00:00 north entry EF789
    13:00:02 north entry EF789
    14:00 south exit EF789
    15:00 north void entry EF789 at 13:00:02
    """
  stdout = """
    09:00:31  harbor #1  no entry  AB1O8  out 09:00:00 south
    10:00:31  harbor #2  no entry  CD456  out 10:00:00 south
    12:00:31  harbor #3  amend     AB1O8  out 09:00:00 to AB108, made 12:00:00 north
    12:00:31  harbor #4  CORRECTS #1
                was  no entry  AB1O8  out 09:00:00 south
                now  withdrawn
    12:00:31  harbor #5  stay      AB108  in 08:00:00 north, out 09:00:00 south (amended)
    12:05:31  harbor #6  amend     CD4S6  in 09:30:00 to CD456, made 12:05:00 south
    12:05:31  harbor #7  CORRECTS #2
                was  no entry  CD456  out 10:00:00 south
                now  stay      CD456  in 09:30:00 north (amended), out 10:00:00 south
    13:00:31  harbor #8  no exit   EF789  in 13:00:00 north
    14:00:31  harbor #9  stay      EF789  in 13:00:02 north, out 14:00:00 south
    15:00:31  harbor #10  void      EF789  in 13:00:02, made 15:00:00 north
    15:00:31  harbor #11  CORRECTS #8
                was  no exit   EF789  in 13:00:00 north
                now  withdrawn
    15:00:31  harbor #12  CORRECTS #9
                was  stay      EF789  in 13:00:02 north, out 14:00:00 south
                now  stay      EF789  in 13:00:00 north, out 14:00:00 south

    At 16:00:04
      garage  final before  stays  no exit  no entry  corrections  parked  waiting  to arrive
      harbor      16:00:00      3        0         0            4       0        0          0

    Messages: 3852 sent, 0 lost, 0 repeated
    The audit passed.

    """
  expect play(input) == CommandResult { stdout }
}

test "a struck event stays struck, and a void that finds nothing changes nothing" {
  input = """
    garage harbor on r1 has north south
    # A mistyped slip is voided, keyed in again, and voided again.
    08:00 north entry AB123
    08:45 south exit AB123
    10:00 south exit AB123 written 08:20
    11:00 north void exit AB123 at 08:20
    11:30 north exit AB123 written 08:20
    11:45 north void exit AB123 at 08:20
    # This car is parked again, and the next one never came.
    12:00 north entry CD456
    12:30 south exit CD456
    13:00 south void exit CD456 at 12:30
    13:10 north entry EF789
    13:20 north void entry EF789 at 13:10
    # A void that found nothing doesn't strike a later slip.
    14:00 south void exit CD456 at 13:40
    15:00 south exit CD456 written 13:40
    """
  stdout = """
    08:45:31  harbor #1  stay      AB123  in 08:00:00 north, out 08:45:00 south
    10:00:01  harbor #2  CORRECTS #1
                was  stay      AB123  in 08:00:00 north, out 08:45:00 south
                now  stay      AB123  in 08:00:00 north, out 08:20:00 south (handwritten)
                now  no entry  AB123  out 08:45:00 south
    11:00:31  harbor #3  void      AB123  out 08:20:00, made 11:00:00 north
    11:00:31  harbor #4  CORRECTS #2
                was  stay      AB123  in 08:00:00 north, out 08:20:00 south (handwritten)
                now  withdrawn
    11:00:31  harbor #5  CORRECTS #2
                was  no entry  AB123  out 08:45:00 south
                now  stay      AB123  in 08:00:00 north, out 08:45:00 south
    11:45:31  harbor #6  void      AB123  out 08:20:00, made 11:45:00 north: no such event
    12:30:31  harbor #7  stay      CD456  in 12:00:00 north, out 12:30:00 south
    13:00:31  harbor #8  void      CD456  out 12:30:00, made 13:00:00 south
    13:00:31  harbor #9  CORRECTS #7
                was  stay      CD456  in 12:00:00 north, out 12:30:00 south
                now  withdrawn
    13:20:31  harbor #10  void      EF789  in 13:10:00, made 13:20:00 north
    14:00:31  harbor #11  void      CD456  out 13:40:00, made 14:00:00 south: no such event
    15:00:01  harbor #12  stay      CD456  in 12:00:00 north, out 13:40:00 south (handwritten)

    At 16:00:04
      garage  final before  stays  no exit  no entry  corrections  parked  waiting  to arrive
      harbor      16:00:00      2        0         0            4       0        0          0

    Messages: 3855 sent, 0 lost, 0 repeated
    The audit passed.

    """
  expect play(input) == CommandResult { stdout }
}

test "a silent gate keeps edits waiting, even those of final events" {
  input = """
    garage harbor on r1 has north south
    # A silent gate keeps edits waiting, even those of final events.
    08:00 north entry AB108
    08:30 north exit AB1O8
    09:00 south cut
    09:05 north amend exit AB1O8 at 08:30 to AB108
    09:20 north entry CD456
    09:25 north void entry CD456 at 09:20
    09:30 south void entry AB108 at 08:00
    """
  stdout = """
    08:30:31  harbor #1  no entry  AB1O8  out 08:30:00 north
    09:00:00  gate south loses its link for good
    09:10:00  HELD UP at harbor by gate south: no watermark since 08:59:30, 1 event waits for it

    Still unmatched
      harbor #1  no entry  AB1O8  out 08:30:00 north

    Still parked
      harbor  AB108  in 08:00:00 north

    Not final yet
      harbor  CD456  in 09:20:00 north
      harbor  amend     AB1O8  out 08:30:00 to AB108, made 09:05:00 north
      harbor  void      CD456  in 09:20:00, made 09:25:00 north

    At 10:00:00
      garage  final before  stays  no exit  no entry  corrections  parked  waiting  to arrive
      harbor      08:59:30      0        0         1            0       1        3          1

    Held up
      harbor by gate south: no watermark since 08:59:30, 3 events wait for it

    Messages: 2408 sent, 122 lost, 0 repeated
    The audit passed.

    """
  expect play(input, "--until 10:00") == CommandResult { stdout }
}

test "edits of events that are still waiting make no correction" {
  input = """
    garage harbor on r1 has north south
    # The edits arrive before their events, and nothing needs correcting.
    08:00 north entry AB108
    08:10 south cut until 10:00
    08:30 south exit AB1O8
    08:40:00 south entry CD456
    08:40:02 south entry CD456
    08:50 north exit CD456
    09:00 north amend exit AB1O8 at 08:30 to AB108
    09:05 north void entry CD456 at 08:40:02
    """
  stdout = """
    08:10:00  gate south loses its link until 10:00:00
    08:20:00  HELD UP at harbor by gate south: no watermark since 08:09:30, 0 events wait for it
    10:00:03  harbor #1  amend     AB1O8  out 08:30:00 to AB108, made 09:00:00 north
    10:00:03  harbor #2  void      CD456  in 08:40:02, made 09:05:00 north
    10:00:03  harbor #3  stay      AB108  in 08:00:00 north, out 08:30:00 south (amended)
    10:00:03  harbor #4  stay      CD456  in 08:40:00 south, out 08:50:00 north
    10:01:00  gate south has caught up

    At 11:00:04
      garage  final before  stays  no exit  no entry  corrections  parked  waiting  to arrive
      harbor      11:00:00      2        0         0            0       0        0          0

    Messages: 2653 sent, 223 lost, 0 repeated
    The audit passed.

    """
  expect play(input) == CommandResult { stdout }
}

test "edits take their turns by gate, and can be undone or change nothing" {
  input = """
    garage harbor on r1 has north south
    # Two gates amend one exit in the same second, and north goes first.
    08:00 north entry A
    08:10 north entry B
    09:00 south exit A
    10:00 south amend exit A at 09:00 to C
    10:00 north amend exit A at 09:00 to B
    # That's undone.
    11:00 south amend exit B at 09:00 to A
    # A slip has already put this misread right.
    12:00 south exit 8
    12:30 north exit B written 12:00
    13:00 north amend exit 8 at 12:00 to B
    """
  stdout = """
    09:00:31  harbor #1  stay      A  in 08:00:00 north, out 09:00:00 south
    10:00:31  harbor #2  amend     A  out 09:00:00 to B, made 10:00:00 north
    10:00:31  harbor #3  CORRECTS #1
                was  stay      A  in 08:00:00 north, out 09:00:00 south
                now  withdrawn
    10:00:31  harbor #4  stay      B  in 08:10:00 north, out 09:00:00 south (amended)
    10:00:31  harbor #5  amend     A  out 09:00:00 to C, made 10:00:00 south: no such event
    11:00:31  harbor #6  amend     B  out 09:00:00 to A, made 11:00:00 south
    11:00:31  harbor #7  CORRECTS #4
                was  stay      B  in 08:10:00 north, out 09:00:00 south (amended)
                now  withdrawn
    11:00:31  harbor #8  stay      A  in 08:00:00 north, out 09:00:00 south (amended)
    12:00:31  harbor #9  no entry  8  out 12:00:00 south
    12:30:01  harbor #10  stay      B  in 08:10:00 north, out 12:00:00 north (handwritten)
    13:00:31  harbor #11  amend     8  out 12:00:00 to B, made 13:00:00 north: B has that event already

    Still unmatched
      harbor #9  no entry  8  out 12:00:00 south

    At 14:00:04
      garage  final before  stays  no exit  no entry  corrections  parked  waiting  to arrive
      harbor      14:00:00      2        0         1            2       0        0          0

    Messages: 3371 sent, 0 lost, 0 repeated
    The audit passed.

    """
  expect play(input) == CommandResult { stdout }
}

test "an edit takes effect once, whichever node crashes on it" {
  input = """
    garage harbor on r1 has north south
    # One edit is saved twice, one goes on a slip, and one meets a crashed reconciler.
    08:00 north entry A
    08:30 south exit X
    09:00 north crash after-saving until 09:20
    09:05 north amend exit X at 08:30 to Y
    09:10 north amend exit Y at 08:30 to A
    10:00 south exit B
    10:55 r1 crash before-saving until 11:10
    11:00 south void exit B at 10:00
    """
  stdout = """
    08:30:31  harbor #1  no entry  X  out 08:30:00 south
    09:05:00  gate north crashes
    09:15:00  HELD UP at harbor by gate north: no watermark since 09:04:30, 0 events wait for it
    09:20:00  gate north restarts
    09:25:03  harbor #2  amend     X  out 08:30:00 to Y, made 09:05:00 north
    09:25:03  harbor #3  CORRECTS #1
                was  no entry  X  out 08:30:00 south
                now  withdrawn
    09:25:03  harbor #4  no entry  Y  out 08:30:00 south (amended)
    09:25:03  harbor #5  amend     Y  out 08:30:00 to A, made 09:10:00 north
    09:25:03  harbor #6  CORRECTS #4
                was  no entry  Y  out 08:30:00 south (amended)
                now  withdrawn
    09:25:03  harbor #7  stay      A  in 08:00:00 north, out 08:30:00 south (amended)
    09:26:00  gate north has caught up
    10:00:31  harbor #8  no entry  B  out 10:00:00 south
    10:55:01  reconciler r1 crashes
    11:10:00  reconciler r1 restarts
    11:10:03  harbor #9  void      B  out 10:00:00, made 11:00:00 south
    11:10:03  harbor #10  CORRECTS #8
                was  no entry  B  out 10:00:00 south
                now  withdrawn

    At 12:10:04
      garage  final before  stays  no exit  no entry  corrections  parked  waiting  to arrive
      harbor      12:10:00      1        0         0            3       0        0          0

    Messages: 2892 sent, 0 lost, 0 repeated
    The audit passed.

    """
  expect play(input) == CommandResult { stdout }
}

test "amending a car to another's plate, and then back, leaves both stays" {
  input = """
    garage g on r has a b
    8:00 a entry AB123
    8:00 b entry AB128
    9:00 a amend entry AB123 at 8:00 to AB128
    9:10 a amend entry AB128 at 8:00 to AB123
    10:00 a exit AB123
    10:01 b exit AB128
    """
  stdout = """
    09:00:31  g #1  amend     AB123  in 08:00:00 to AB128, made 09:00:00 a: AB128 has that event already
    09:10:31  g #2  amend     AB128  in 08:00:00 to AB123, made 09:10:00 a: AB123 has that event already
    10:00:31  g #3  stay      AB123  in 08:00:00 a, out 10:00:00 a
    10:01:31  g #4  stay      AB128  in 08:00:00 b, out 10:01:00 b

    At 11:01:04
      garage  final before  stays  no exit  no entry  corrections  parked  waiting  to arrive
      g           11:01:00      2        0         0            0       0        0          0

    Messages: 2652 sent, 0 lost, 0 repeated
    The audit passed.

    """
  expect play(input) == CommandResult { stdout }
}

test "a slip that follows a mistaken amendment is a repeat, so amending back takes its event" {
  input = """
    garage g on r has a b
    # AB128's own slip comes after the mistaken amendment, and so is a repeat.
    8:00 a entry AB123
    9:00 a amend entry AB123 at 8:00 to AB128
    9:05 b entry AB128 written 8:00
    9:10 a amend entry AB128 at 8:00 to AB123
    10:00 a exit AB123
    10:01 b exit AB128
    """
  stdout = """
    09:00:31  g #1  amend     AB123  in 08:00:00 to AB128, made 09:00:00 a
    09:10:31  g #2  amend     AB128  in 08:00:00 to AB123, made 09:10:00 a
    10:00:31  g #3  stay      AB123  in 08:00:00 a (amended), out 10:00:00 a
    10:01:31  g #4  no entry  AB128  out 10:01:00 b

    Still unmatched
      g #4  no entry  AB128  out 10:01:00 b

    At 11:01:04
      garage  final before  stays  no exit  no entry  corrections  parked  waiting  to arrive
      g           11:01:00      1        0         1            0       0        0          0

    Messages: 2652 sent, 0 lost, 0 repeated
    The audit passed.

    """
  expect play(input) == CommandResult { stdout }
}

test "a waiting event stands in an amendment's way, and a struck one doesn't" {
  input = """
    garage harbor on r1 has north south
    # Both exits are still waiting at the first amendment's turn.
    08:00 north entry A
    08:50 south cut until 09:08
    09:00 north exit X
    09:00 south exit A
    09:05 north amend exit X at 09:00 to A
    09:06 north void exit X at 09:00
    09:07 north amend exit X at 09:00 to A
    # X's struck exit doesn't stand in the way.
    10:00 south amend exit A at 09:00 to X
    """
  stdout = """
    08:50:00  gate south loses its link until 09:08:00
    09:00:00  HELD UP at harbor by gate south: no watermark since 08:49:30, 0 events wait for it
    09:08:03  harbor #1  amend     X  out 09:00:00 to A, made 09:05:00 north: A has that event already
    09:08:03  harbor #2  void      X  out 09:00:00, made 09:06:00 north
    09:08:03  harbor #3  amend     X  out 09:00:00 to A, made 09:07:00 north: no such event
    09:08:03  harbor #4  stay      A  in 08:00:00 north, out 09:00:00 south
    09:09:00  gate south has caught up
    10:00:31  harbor #5  amend     A  out 09:00:00 to X, made 10:00:00 south
    10:00:31  harbor #6  CORRECTS #4
                was  stay      A  in 08:00:00 north, out 09:00:00 south
                now  withdrawn
    10:00:31  harbor #7  no entry  X  out 09:00:00 south (amended)

    Still unmatched
      harbor #7  no entry  X  out 09:00:00 south (amended)

    Still parked
      harbor  A  in 08:00:00 north

    At 11:00:04
      garage  final before  stays  no exit  no entry  corrections  parked  waiting  to arrive
      harbor      11:00:00      0        0         1            1       1        0          0

    Messages: 2651 sent, 37 lost, 0 repeated
    The audit passed.

    """
  expect play(input) == CommandResult { stdout }
}

test "an edit can't name a later time, or amend to the same plate" {
  start = "garage harbor on r1 has north south\n08:00 north entry AB123\n"
  too_early = "{start}07:59:59 north void entry AB123 at 08:00\n"
  expect play(too_early) == CommandResult {
    exit_code: 2,
    stderr: "lategate: line 3: an edit can't name a time after its own\n",
  }

  in_time = "{start}08:00 north void entry AB123 at 08:00\n"
  same_plate = "{in_time}09:00 north amend entry AB123 at 08:00 to ab123\n"
  expect play(same_plate) == CommandResult {
    exit_code: 2,
    stderr: "lategate: line 4: an amendment has to give a different plate\n",
  }
}

test "--misread is a percentage, and 0 by default" {
  command = "run --visits 5 --hours 1 --missed 0"
  expect lategate("{command} --misread 0") == lategate(command)
  result = lategate("{command} --misread 100")
  expect result.exit_code == 0 and result.stdout.count("  amend     BAD") == 10
  expect lategate("{command} --misread 101").exit_code == 2
  expect lategate("{command} --misread -1").exit_code == 2
}

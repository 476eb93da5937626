// When the operator is alerted, and who is named under "Held up".
import server/scenarios { CommandResult }
import /src/main { lategate, play }

with scenarios

test "stopping early shows what's waiting, and for which gate" {
  output = lategate("play harbor --until 10:00").stdout
  expect output.contains(
    "Not final yet\n  harbor  CD456  in 09:10:00 north\n  harbor  CD456  out 09:40:00 south\n"
  )
  expect output.contains(
    "Held up\n  harbor by gate ramp: no watermark since 08:59:30, 2 events wait for it\n\n"
  )
}

test "a garage's only gate is named, though nothing has reached the reconciler" {
  input = "garage g on r has only\n1:00 only cut\n2:00 only entry A\n3:00 only exit A\n"
  output = lategate("play - --loss 0 --max-delay 1s", input: input).stdout
  expect output.contains("01:10:00  HELD UP at g by gate only: no watermark since 00:59:30")
  expect output.contains("Held up\n  g by gate only: no watermark since 00:59:30")
}

test "a gate whose watermark has overtaken its event is named for that" {
  input = """
    garage g on r has a
    # The watermark of 01:01:00 overtakes the entry that the cut lost.
    1:00 a cut until 1:01
    1:00:10 a entry X
    1:01 a entry Y
    """
  stdout = """
    01:00:00  gate a loses its link until 01:01:00

    Not final yet
      g  Y  in 01:01:00 a

    At 01:01:01
      garage  final before  stays  no exit  no entry  corrections  parked  waiting  to arrive
      g           00:59:30      0        0         0            0       0        1          1

    Held up
      g by gate a: its watermark of 01:01:00 covers 1 missing event, 1 event waits for it

    Messages: 126 sent, 3 lost, 0 repeated
    The audit passed.

    """
  expect play(input, "--until 1:01:01") == CommandResult { stdout }
}

test "a gate that has just caught up isn't blamed, though the operator hasn't been told yet" {
  expect lategate("play harbor --until 10:59:59").stdout.contains("Held up")
  output = lategate("play harbor --until 11:00:50").stdout
  expect output.contains("11:00:08  harbor #2") and not output.contains("has caught up")
  expect not output.contains("Held up")
}

test "a silent gate is reported though its reconciler keeps restarting" {
  input = """
    garage h on r has a b
    1:00 b cut until 3:00
    1:01 a entry A
    1:02 a exit A
    1:05 r crash until 1:06
    1:14 r crash until 1:15
    1:23 r crash until 1:24
    1:32 r crash until 1:33
    """
  stdout = """
    01:00:00  gate b loses its link until 03:00:00
    01:05:00  reconciler r crashes
    01:06:00  reconciler r restarts
    01:11:00  HELD UP at h by gate b: no watermark since 00:59:30, 2 events wait for it
    01:14:00  reconciler r crashes
    01:15:00  reconciler r restarts
    01:23:00  reconciler r crashes
    01:24:00  reconciler r restarts
    01:32:00  reconciler r crashes
    01:33:00  reconciler r restarts

    Not final yet
      h  A  in 01:01:00 a
      h  A  out 01:02:00 a

    At 01:40:00
      garage  final before  stays  no exit  no entry  corrections  parked  waiting  to arrive
      h           00:59:30      0        0         0            0       0        2          0

    Held up
      h by gate b: no watermark since 00:59:30, 2 events wait for it

    Messages: 404 sent, 81 lost, 0 repeated
    The audit passed.

    """
  expect play(input, "--until 1:40") == CommandResult { stdout }
}

test "neither time spent down nor a spell of under a minute counts against a gate" {
  input = """
    garage h on r has a b
    1:00 b cut until 4:00
    1:04 r crash until 2:00
    2:00:59 r crash until 2:10
    2:10:59 r crash until 2:20
    2:21 r crash until 3:00
    """
  stdout = """
    01:00:00  gate b loses its link until 04:00:00
    01:04:00  reconciler r crashes
    02:00:00  reconciler r restarts
    02:00:59  reconciler r crashes
    02:10:00  reconciler r restarts
    02:10:59  reconciler r crashes
    02:20:00  reconciler r restarts
    02:21:00  reconciler r crashes
    03:00:00  reconciler r restarts
    03:05:00  HELD UP at h by gate b: no watermark since 00:59:30, 0 events wait for it
    04:01:00  gate b has caught up

    At 04:05:00
      garage  final before  stays  no exit  no entry  corrections  parked  waiting  to arrive
      h           04:04:30      0        0         0            0       0        0          0

    Messages: 982 sent, 360 lost, 0 repeated
    The audit passed.

    """
  expect play(input, "--until 4:05") == CommandResult { stdout }
}

test "a reconciler that's down is blamed, and not its gates" {
  output = lategate("play harbor --quiet --until 15:10").stdout
  expect output.contains("Held up\n  harbor by reconciler r1: it's down\n\n")
  expect output.contains("Down\n  reconciler r1\n")
}

test "a reconciler that has just restarted is named, and not its sound gates" {
  input = """
    garage g on r has a b
    7:59:50 a entry X
    8:00 r crash until 10:00:05
    """
  stdout = """
    08:00:00  reconciler r crashes
    10:00:05  reconciler r restarts

    Not final yet
      g  X  in 07:59:50 a

    At 10:00:20
      garage  final before  stays  no exit  no entry  corrections  parked  waiting  to arrive
      g           07:59:30      0        0         0            0       0        1          0

    Held up
      g by reconciler r: it restarted at 10:00:05

    Messages: 2403 sent, 0 lost, 0 repeated
    The audit passed.

    """
  expect play(input, "--until 10:00:20") == CommandResult { stdout }
}

test "a reported gate that caught up unannounced before its reconciler crashed is still named" {
  input = """
    garage g on r has a b
    # Gate b is heard at 08:00:31, but r crashes before its next check.
    7:00 b cut until 8:00:10
    8:00:40 a entry X
    8:00:45 r crash until 10:00:05
    """
  stdout = """
    07:00:00  gate b loses its link until 08:00:10
    07:10:00  HELD UP at g by gate b: no watermark since 06:59:30, 0 events wait for it
    08:00:45  reconciler r crashes
    10:00:05  reconciler r restarts

    Not final yet
      g  X  in 08:00:40 a

    At 10:00:20
      garage  final before  stays  no exit  no entry  corrections  parked  waiting  to arrive
      g           08:00:30      0        0         0            0       0        1          0

    Held up
      g by gate b: no watermark since 08:00:30, 1 event waits for it
      g by reconciler r: it restarted at 10:00:05

    Messages: 2403 sent, 121 lost, 0 repeated
    The audit passed.

    """
  expect play(input, "--until 10:00:20") == CommandResult { stdout }
}

test "holdups are listed furthest behind first, across all garages" {
  input = """
    garage one on r1 has a b
    garage two on r2 has c
    garage three on r3 has d e
    garage four on r4 has f g
    # r1 restarts a full minute before the end, so its silent gate is named.
    8:55 b cut
    8:56 a entry A
    8:58 r1 crash until 8:59:20
    # r2 is down.
    8:30 r2 crash
    # r3 has just restarted. Gate e was reported before that, and d is sound.
    7:00 e cut
    8:39:50 d entry D
    8:40 r3 crash until 9:00:05
    # These two tie with r2.
    8:30 g cut
    8:30 f cut
    """
  stdout = """
    At 09:00:20
      garage  final before  stays  no exit  no entry  corrections  parked  waiting  to arrive
      one         08:54:30      0        0         0            0       0        1          0
      two         08:29:30      0        0         0            0       0        0          0
      three       06:59:30      0        0         0            0       0        1          0
      four        08:29:30      0        0         0            0       0        0          0

    Held up
      three by gate e: no watermark since 06:59:30, 1 event waits for it
      three by reconciler r3: it restarted at 09:00:05
      two by reconciler r2: it's down
      four by gate f: no watermark since 08:29:30, 0 events wait for it
      four by gate g: no watermark since 08:29:30, 0 events wait for it
      one by gate b: no watermark since 08:54:30, 1 event waits for it

    Down
      reconciler r2

    Messages: 7569 sent, 374 lost, 0 repeated
    The audit passed.

    """
  expect play(input, "--until 9:00:20 --quiet") == CommandResult { stdout }
}

test "a gate that has been silent for hours comes before those of earlier garages" {
  output = lategate("run --quiet --silence G3.1 --until 9:00 --visits 5000").stdout
  expect output.contains("Held up\n  G3 by gate G3.1: ") and output.contains("G1 by gate")
}

// Whole reports on nights of long turns.
import ./script { report_of, scripted }

// Stays of several samples.

test "equal turns of three samples each are taking turns" {
  script = "a10 a10 a10 b10 b10 b10 c10 c10 c10 a10 a10 a10 b10 b10 b10 c10 c10 c10"
  expect report_of(scripted([200, 200, 200], script)) == """
    3 inputs in /n/, 19 samples over 18.000s

    Best fit: taking turns (no input is read twice while another waits)

    habit                 explains  of  share
    taking turns                18  18   100%
    favoring the fullest        10  18    55%
    favoring the first           6  18    33%
    favoring the last            6  18    33%
    draining one file            3  18    16%

    input  fd  read  unread  longest wait  if fair  longest lag  if fair
    a.dat   3    60     140        6.000s   2.000s      18.000s  18.000s
    b.dat   4    60     140        6.000s   2.000s      18.000s  18.000s
    c.dat   5    60     140        6.000s   2.000s      18.000s  18.000s

    Under fair turns of 10 bytes, the longest wait would be 2.000s.
    Left waiting far longer: nobody

    """
}

test "a turn may pause, and share an interval with the next" {
  script = "a20 . a10,b10 b20 c20 . a10,c10 a10 a10 b20"
  expect report_of(scripted([200, 200, 200], script)) == """
    3 inputs in /n/, 11 samples over 10.000s

    Best fit: taking turns (no input is read twice while another waits)

    habit                 explains  of  share
    taking turns                 8   8   100%
    favoring the fullest         4   8    50%
    favoring the first           3   8    37%
    draining one file            1   8    12%
    favoring the last            1   8    12%

    input  fd  read  unread  longest wait  if fair  longest lag  if fair
    a.dat   3    60     140        3.000s   2.000s      10.000s  10.000s
    b.dat   4    50     150        5.000s   2.000s      10.000s  10.000s
    c.dat   5    30     170        4.000s   2.000s      10.000s  10.000s

    Under fair turns of 10 bytes, the longest wait would be 2.000s.
    Left waiting far longer: nobody

    """
}

test "a limit that shows late applies to earlier intervals, whatever size a fair turn is given" {
  script = "a10 a10 a10 b10 b10 b10 b10 c10 c10 a+30,b10 b10 b10 b10 a10 a10 a10 b10 b10"
  expect report_of(scripted([30, 200, 20], script), turn: 40) == """
    3 inputs in /n/, 19 samples over 18.000s

    Best fit: taking turns (no input is read twice while another waits)

    habit                 explains  of  share
    taking turns                15  15   100%
    draining one file           10  15    66%
    favoring the first          10  15    66%
    favoring the fullest         7  15    46%
    favoring the last            5  15    33%

    input  fd  read  unread  longest wait  if fair  longest lag  if fair
    a.dat   3    60       0        3.000s   0.000s       5.000s   2.000s
    b.dat   4   100     100        3.000s   5.000s      18.000s  18.000s
    c.dat   5    20       0        7.000s   7.000s       8.000s   8.000s

    Under fair turns of 40 bytes, the longest wait would be 7.000s.
    Left waiting far longer: nobody

    """
}

test "a second long turn within a wait counts against taking turns" {
  script = "a10 a10 b10 b10 a10 a10 b10 b10 a10 a10,c+1"
  expect report_of(scripted([200, 200, 200], script)) == """
    3 inputs in /n/, 11 samples over 10.000s

    Best fit: favoring the first (it reads the lowest descriptor that has unread bytes)
    That's a poor fit, so the collector may follow none of these habits.

    habit                 explains  of  share
    favoring the first           6  10    60%
    taking turns                 4  10    40%
    draining one file            2  10    20%
    favoring the fullest         2  10    20%
    favoring the last            0  10     0%

    input  fd  read  unread  longest wait  if fair  longest lag  if fair
    a.dat   3    60     140        2.000s   2.000s      10.000s  10.000s
    b.dat   4    40     160        2.000s   2.000s      10.000s  10.000s
    c.dat   5     0     201       10.000s   2.000s      10.000s  10.000s  never read

    Under fair turns of 10 bytes, the longest wait would be 2.000s.
    Left waiting far longer: c.dat

    """
}

test "a stay counts against taking turns once it's past the limit" {
  script = "a10 a10 b10 b10 a10 a10 a10 a10 a10 a10 b10 b10"
  expect report_of(scripted([80, 200], script)) == """
    2 inputs in /n/, 13 samples over 12.000s

    Best fit: favoring the first (it reads the lowest descriptor that has unread bytes)
    That's a poor fit, so the collector may follow none of these habits.

    habit                 explains  of  share
    favoring the first           8  10    80%
    taking turns                 6  10    60%
    draining one file            2  10    20%
    favoring the last            2  10    20%
    favoring the fullest         2  10    20%

    input  fd  read  unread  longest wait  if fair  longest lag  if fair
    a.dat   3    80       0        2.000s   1.000s       9.000s  12.000s
    b.dat   4    40     160        6.000s   1.000s      12.000s  12.000s

    Under fair turns of 10 bytes, the longest wait would be 1.000s.
    Left waiting far longer: nobody

    """
}

test "long stays that all empty their files are draining" {
  script = "a10 a10 a10 b10 b10 b10 b10 c10 c10 c10"
  expect report_of(scripted([30, 40, 30], script)) == """
    3 inputs in /n/, 11 samples over 10.000s

    Best fit: a tie between draining one file and favoring the first

    habit                 explains  of  share
    draining one file            7   7   100%
    favoring the first           7   7   100%
    taking turns                 2   7    28%
    favoring the fullest         2   7    28%
    favoring the last            0   7     0%

    input  fd  read  unread  longest wait  if fair  longest lag  if fair
    a.dat   3    30       0        0.000s   2.000s       2.000s   6.000s
    b.dat   4    40       0        3.000s   2.000s       6.000s   9.000s
    c.dat   5    30       0        7.000s   2.000s       9.000s   8.000s

    Under fair turns of 10 bytes, the longest wait would be 2.000s.
    Left waiting far longer: nobody

    """
}

// Stays that go on while their file is empty.

test "a file that refills as fast as it's read has one turn, like the others" {
  script = "a10 a+10,a10 a+10,a10 b10 b10 a+10,b10 c10 c10 c10 a10 a+10,a10 a+10,a10 b10 b10 b10"
  expect report_of(scripted([10, 200, 200], script)) == """
    3 inputs in /n/, 16 samples over 15.000s

    Best fit: taking turns (no input is read twice while another waits)

    habit                 explains  of  share
    taking turns                15  15   100%
    favoring the first          12  15    80%
    draining one file            6  15    40%
    favoring the fullest         5  15    33%
    favoring the last            3  15    20%

    input  fd  read  unread  longest wait  if fair  longest lag  if fair
    a.dat   3    60       0        3.000s   2.000s       3.000s   3.000s
    b.dat   4    60     140        6.000s   2.000s      15.000s  15.000s
    c.dat   5    30     170        6.000s   2.000s      15.000s  15.000s

    Under fair turns of 10 bytes, the longest wait would be 2.000s.
    Left waiting far longer: nobody

    """
}

test "what a stay read before its file was seen empty counts toward the limit" {
  script = "a10 a+50,a10 a10 b10 b10 b10 a10"
  expect report_of(scripted([10, 30], script)) == """
    2 inputs in /n/, 8 samples over 7.000s

    Best fit: taking turns (no input is read twice while another waits)

    habit                 explains  of  share
    taking turns                 6   6   100%
    draining one file            3   6    50%
    favoring the first           3   6    50%
    favoring the last            3   6    50%
    favoring the fullest         3   6    50%

    input  fd  read  unread  longest wait  if fair  longest lag  if fair
    a.dat   3    40      20        3.000s   1.000s       5.000s   5.000s
    b.dat   4    30       0        3.000s   1.000s       5.000s   5.000s

    Under fair turns of 10 bytes, the longest wait would be 1.000s.
    Left waiting far longer: nobody

    """
}

test "a stay that keeps emptying its file counts against taking turns once it's past the limit" {
  script = "b10 b10 b10 a10 a+10,a10 a+10,a10 a+10,a10 a+10,a10 b10"
  expect report_of(scripted([10, 200], script)) == """
    2 inputs in /n/, 10 samples over 9.000s

    Best fit: taking turns (no input is read twice while another waits)
    That's a poor fit, so the collector may follow none of these habits.

    habit                 explains  of  share
    taking turns                 6   8    75%
    favoring the first           5   8    62%
    draining one file            3   8    37%
    favoring the last            3   8    37%
    favoring the fullest         3   8    37%

    input  fd  read  unread  longest wait  if fair  longest lag  if fair
    a.dat   3    50       0        3.000s   1.000s       3.000s   1.000s
    b.dat   4    40     160        5.000s   1.000s       9.000s   9.000s

    Under fair turns of 10 bytes, the longest wait would be 1.000s.
    Left waiting far longer: nobody

    """
}

test "a refilled file has a second turn if another was read meanwhile" {
  script = "a10 a+10,a10 b10 b10 b10 a+10,a10 a+10,a10 c10"
  expect report_of(scripted([10, 200, 200], script)) == """
    3 inputs in /n/, 9 samples over 8.000s

    Best fit: favoring the first (it reads the lowest descriptor that has unread bytes)
    That's a poor fit, so the collector may follow none of these habits.

    habit                 explains  of  share
    favoring the first           7   8    87%
    taking turns                 6   8    75%
    draining one file            5   8    62%
    favoring the fullest         2   8    25%
    favoring the last            1   8    12%

    input  fd  read  unread  longest wait  if fair  longest lag  if fair
    a.dat   3    40       0        0.000s   1.000s       0.000s   1.000s
    b.dat   4    30     170        3.000s   2.000s       8.000s   8.000s
    c.dat   5    10     190        7.000s   2.000s       8.000s   8.000s

    Under fair turns of 10 bytes, the longest wait would be 2.000s.
    Left waiting far longer: nobody

    """
}

test "stays through refills change no score, if none ends with bytes left" {
  script = "a10 a+10,a10 a+10,a10 a+10,a10 b10 b10"
  expect report_of(scripted([10, 20], script)) == """
    2 inputs in /n/, 7 samples over 6.000s

    Best fit: a tie between draining one file and favoring the first

    habit                 explains  of  share
    draining one file            4   4   100%
    favoring the first           4   4   100%
    taking turns                 1   4    25%
    favoring the last            0   4     0%
    favoring the fullest         0   4     0%

    input  fd  read  unread  longest wait  if fair  longest lag  if fair
    a.dat   3    40       0        0.000s   1.000s       0.000s   1.000s
    b.dat   4    20       0        4.000s   1.000s       5.000s   3.000s

    Under fair turns of 10 bytes, the longest wait would be 1.000s.
    Left waiting far longer: nobody

    """
}

test "a stay goes on while the collector is idle" {
  script = "a20 . . a+50,b+40 a10 a10 b10 b10 b10 b10 a10"
  expect report_of(scripted([20, 0], script)) == """
    2 inputs in /n/, 12 samples over 11.000s

    Best fit: taking turns (no input is read twice while another waits)

    habit                 explains  of  share
    taking turns                 6   6   100%
    favoring the last            4   6    66%
    favoring the fullest         4   6    66%
    draining one file            2   6    33%
    favoring the first           2   6    33%

    input  fd  read  unread  longest wait  if fair  longest lag  if fair
    a.dat   3    50      20        4.000s   1.000s       7.000s   7.000s
    b.dat   4    40       0        2.000s   1.000s       5.000s   6.000s

    Under fair turns of 10 bytes, the longest wait would be 1.000s.
    Left waiting far longer: nobody

    """
}

test "a stay ends with its history" {
  script = "a20 a=50 a10 a10 b10 b10 b10 a10"
  expect report_of(scripted([20, 30], script)) == """
    2 inputs in /n/, 9 samples over 8.000s

    Best fit: taking turns (no input is read twice while another waits)
    That's a poor fit, so the collector may follow none of these habits.

    habit                 explains  of  share
    taking turns                 5   6    83%
    draining one file            3   6    50%
    favoring the first           3   6    50%
    favoring the last            3   6    50%
    favoring the fullest         3   6    50%

    input  fd  read  unread  longest wait  if fair  longest lag  if fair
    a.dat   3    50      20        3.000s   1.000s       6.000s   6.000s  2 histories
    b.dat   4    30       0        4.000s   2.000s       6.000s   5.000s

    Under fair turns of 10 bytes, the longest wait would be 2.000s.
    Left waiting far longer: nobody

    """
}

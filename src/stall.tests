import ./script { report_of, scripted }

test "files that an idle collector overlooks are named" {
  script = "a10,b+10,d+10 . c+10 . . . b10,c10,d10"
  expect report_of(scripted([10, 0, 0, 0], script)) == """
    4 inputs in /n/, 8 samples over 7.000s

    Best fit: all habits are tied. No sample shows an input being passed over.

    input  fd  read  unread  longest wait  if fair  longest lag  if fair
    a.dat   3    10       0        0.000s   0.000s       0.000s   0.000s
    b.dat   4    10       0        5.000s   5.000s       5.000s   5.000s
    c.dat   5    10       0        3.000s   3.000s       3.000s   3.000s
    d.dat   6    10       0        5.000s   5.000s       5.000s   5.000s

    Under fair turns of 10 bytes, the longest wait would be 5.000s.
    Left waiting far longer: nobody
    The collector read nothing for 5.000s while b.dat, d.dat waited.

    """
}

test "a collector that never reads has no size of turn, and one long stall" {
  expect report_of(scripted([0, 0], "a+10 . a+10,b+4 . . a+10")) == """
    2 inputs in /n/, 7 samples over 6.000s

    Best fit: all habits are tied. No sample shows an input being passed over.

    input  fd  read  unread  longest wait  if fair  longest lag  if fair
    a.dat   3     0      30        5.000s   5.000s       5.000s   5.000s  never read
    b.dat   4     0       4        3.000s   3.000s       3.000s   3.000s  never read

    Under fair turns, the longest wait would be 5.000s.
    Left waiting far longer: nobody
    The collector read nothing for 5.000s while a.dat waited.

    """
}

test "four idle intervals aren't worth a line" {
  expect report_of(scripted([10, 0], "a10,b+10 . . . . b10")) == """
    2 inputs in /n/, 7 samples over 6.000s

    Best fit: all habits are tied. No sample shows an input being passed over.

    input  fd  read  unread  longest wait  if fair  longest lag  if fair
    a.dat   3    10       0        0.000s   0.000s       0.000s   0.000s
    b.dat   4    10       0        4.000s   4.000s       4.000s   4.000s

    Under fair turns of 10 bytes, the longest wait would be 4.000s.
    Left waiting far longer: nobody

    """
}

test "the earliest of equal stalls is named, without an input that was cut during it" {
  samples = scripted([10, 10, 10, 0], ". . . . b=5 a10,b5,c10,d+10 . . . . . d10")
  expect report_of(samples).ends_with("read nothing for 5.000s while a.dat, c.dat waited.\n")
}

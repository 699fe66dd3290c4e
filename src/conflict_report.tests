import ./helpers { plan_of }

test "a cycle through an inclusion leaves out the lines that aren't to blame" {
  plan = plan_of("""
    procedure pass
      step rise
      step set
      include dump
      set 5m..6m after rise
      dump.begin 20s.. after rise
      dump.stop 0s.. before set
      rise 0s..9s after start
    procedure dump
      step begin
      step stop
      stop 6m..7m after begin
    """)

  expect text(plan) == """
    pass can't be carried out. These constraints form a cycle:

    line  says                         so                                            adds  total
    f:6   dump.begin 20s.. after rise  dump.begin is at least 20s after rise         +20s   +20s
    f:12  stop 6m..7m after begin      dump.stop is at least 360s after dump.begin  +360s  +380s
    f:7   dump.stop 0s.. before set    set is no earlier than dump.stop                0s  +380s
    f:5   set 5m..6m after rise        rise is at most 360s before set              -360s   +20s

    Together they put rise at least 20s after itself.

    """
}

test "a step can't come before start" {
  expect text(plan_of("procedure p\nstep a\na 3s before start")).lines()[3..5] == [
    "f:2   step a             a is no earlier than start      0s     0s",
    "f:3   a 3s before start  start is at least 3s after a   +3s    +3s",
  ]
}

test "one line can contradict itself" {
  expect text(plan_of("procedure p\nstep a\nstep b\n" + each("b 9..5 after a", "a 4 after a")))
    .ends_with("Together they put a at least 4s after itself.\n")
}

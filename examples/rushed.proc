# The satellite sets too soon for the dump.
procedure rushed
  step rise
  step set
  include dump

  set 2m..3m after rise
  dump.begin 20s.. after rise
  dump.stop 0s.. before set

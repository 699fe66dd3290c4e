procedure acquire
  step point
  step lock
  lock 20s..1m after point

procedure dump
  step begin
  step stop
  stop 3m..4m after begin

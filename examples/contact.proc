procedure contact
  step rise
  include dump as science
  rise 30s..40s after start
  science.begin 5s..45s after rise
  science.stop ..4m after rise

procedure dump
  step begin
  step stop
  stop 3m.. after begin

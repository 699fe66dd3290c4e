# One pass, in which two recorders are dumped in turn. Times count from `start`.
procedure pass
  step rise
  step set
  include acquire
  include dump as science
  include dump as health

  rise 30s..40s after start
  set 8m after rise
  acquire.point 5s.. before rise
  acquire.lock 5s..45s after rise
  science.begin 0s..20s after acquire.lock
  health.begin 2s..10s after science.stop
  health.stop 1m.. before set
  health.stop 1m.. after acquire.lock  # The other gaps already imply this.

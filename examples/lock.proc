# The satellite picks when it locks.
procedure lock
  step sweep
  expect lock 2s..45s after sweep
  step record
  step send

  sweep 10s..40s after start
  record -20s..5s after lock
  send 1s..30s after lock
  send ..70s after start

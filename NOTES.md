# Notes

## Open questions
SPEC.md is a short brief, so these were decided without the owner.

- **Does a gap of zero fix the order within a second?** Here it does for dispatch, and not for a
  log. With `b 0s..10s after a`, b isn't enabled until a is done, or "transmit" would be offered
  before "lock". But a log that gives both the same time may list them in either order.
- **What is time zero?** Here it's `start`, which every procedure shares, and no step comes before
  it. A step that has to precede the satellite's rise needs the rise to be a later step.
- **Should a replay go on after a broken constraint?** Here it stops, since no window after that
  point could promise a valid finish.
- **Are some times out of the operator's hands?** Here none are. The promise of a valid finish
  doesn't say that the satellite will lock inside its window.

## Rules that must always hold
1. If I do an enabled step inside its window, without passing another step's deadline, I can still
   finish the pass with every constraint met.
2. A time that could lead to a valid finish is never refused, and never left out of a window.
3. Windows are exact: each second in one is part of some valid finish.
4. The table is enough to dispatch from, and holds no limit that the rest of it makes needless.
5. A procedure is called contradictory only if it can't be carried out. Then I'm shown a cycle of
   my own constraints whose seconds add up to the conflict.
6. Each inclusion of a procedure brings all of its constraints, on its own copy of the steps.

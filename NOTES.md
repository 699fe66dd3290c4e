# Notes

## Open questions
None.

## Rules that must always hold
1. If I do an enabled step inside its window, without passing another step's deadline, I can still
   finish the pass with every constraint met.
2. A time that could lead to a valid finish is never refused, and never left out of a window.
3. Windows are exact: each second in one is part of some valid finish.
4. The table is enough to dispatch from, and holds no gap that the rest of it makes needless.
5. A procedure is called contradictory only if it can't be carried out. Then I'm shown a cycle of
   my own constraints whose seconds add up to the conflict.
6. Each inclusion of a procedure brings all of its constraints, on its own copy of the steps.
7. However tight the timing, I'm never offered a step while one that my gaps put before it isn't
   done.
8. On standard input, a line that can't be understood leaves the pass as it was.

## Other rules
- Every step's time is the operator's to choose. The promise of a valid finish doesn't say that the
  satellite will lock inside its window.
- Lines end with LF or CR LF. A carriage return in the middle of a line is a mistake.
- A name has letters from a to z in either case, digits, `_` and `-`. It can't be `start`, and a
  procedure uses it for only one step or inclusion.
- A gap may name a step that's declared below it, or one at any depth of inclusion, but not one of
  the procedure that includes it. No procedure may include itself, directly or not.
- Every procedure in the files has to parse, but names are only looked up in those that are used.
- A gap is at most 999,999,999 seconds either way, and a logged time at most 10^18, so sums fit.
- A range that's written backward, such as `9s..5s`, is a contradiction and not a syntax error.
- If there are several contradictions, one is reported.
- A step that's logged ahead of one that it waits for is held, if some valid finish has both in
  that second. It's a violation if none does, or if the log then ends or moves to another second.
- A held step counts as logged: later windows allow for its time, and nothing asks for it again. A
  line that releases held steps gets a heading for each, and then one set of windows.
- A log may stop before the pass is finished, which exits with 0. It doesn't list `start`.
- Contradictions and violations go to standard output, and mistakes in the input to standard error.

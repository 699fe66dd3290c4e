// Procedures that are refused with exit code 2.
import server/scenarios { CommandResult }
import /src/main { bad_input, library, pass, run_on }

test "a bare number opposite minutes is a mistake, and other ranges stay" with scenarios {
  source = """
    procedure p
      step a
      step b
      step c
      step d
      a 30..40s after start
      b 1s..2m after a
      c 0..2m after b
      d 30..40 after c
    """

  stdout = """
    p: 4 steps, 3 gaps kept

    step  window     gaps
    a     30s..40s
    b     31s..160s  1s..120s after a  (waits)
    c     31s..280s  0s..120s after b  (waits)
    d     61s..320s  30s..40s after c  (waits)

    """

  expect run_on(source, "compile p.proc") == CommandResult { stdout }
  expect run_on("procedure p\n  step a\n  step b\n  b 1..2m after a\n", "compile p.proc")
    == bad_input("p.proc:4: `1..2m` has minutes at one end, so give the other a unit: s or m")
}

test "an expected step that could share its anchor's second exits with 2" with scenarios {
  source = """
    procedure p
      step sweep
      expect lock 2s..45s after sweep
      expect ack 0s..5s after lock
    """

  expect run_on(source, "compile p.proc") == bad_input(
    "p.proc:4: `0s..5s` can't be an expected step's range: give both ends, the first at least 1s"
  )
}

test "a circle of inclusions is refused at the line that closes it" with scenarios {
  source = "procedure p\n  include q\nprocedure q\n  include r\nprocedure r\n  include q\n"
  expect run_on(source, "compile p.proc") == bad_input("p.proc:6: `q` includes itself: q -> r -> q")
}

// Each procedure includes the next twice, and the last has the given lines.
fn doubling(levels: Int, last: Str) -> Text {
  var source = ""
  for level in 0..levels {
    source.add("procedure p{level}\n  include p{level + 1} as a\n  include p{level + 1} as b\n")
  }

  "{source}procedure p{levels}\n{last}"
}

test "a short file that expands too far is refused" with scenarios {
  command = each("compile", "replay")
  expect run_on(doubling(11, "  step s\n"), "{command} p.proc")
    == bad_input("p.proc:1: procedure `p0` is too large: more than 2,000 steps")
  expect run_on(doubling(32, ""), "{command} p.proc")
    == bad_input("p.proc:1: procedure `p0` is too large: more than 10,000 inclusions")
}

test "a damaged file never crashes the compiler" (position: u16, new_byte: u8?) with scenarios {
  var damaged = copy "{pass}\n{library}".bytes
  index = Int(position) % damaged.size
  if new_byte is some(byte) { damaged[index] = byte } else { damaged.truncate(index) }
  expect run_on(damaged, "compile p.proc").exit_code is 0 | 1 | 2
}

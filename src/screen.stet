// Works out what a replay shows after a line: what remains, given every step that's done or held.
import ./dispatch { Deadline }
import ./forecast { Window }
import ./guarantee { Guarantee }
import ./logbook { Logbook }
import ./notation { Span }
import ./outlook { Outlook }
import ./sure_forecast

// What a screen says about one step. It can't be next until its first chance.
pub data Row { step: Size, window: Window, first_chance: Int, awaited: List<Size> }

pub data Screen { rows: List<Row>, deadline: Deadline?, is_at_risk: Bool = false }

// There's no outlook if no expected step is still to come.
pub fn Screen.new(logbook: Logbook, outlook: Outlook?) -> Screen {
  ahead = outlook else return plain_screen(logbook)
  if ahead.guarantee() is some(sure) { return sure_screen(logbook, sure) }
  Screen { ..plain_screen(logbook), is_at_risk: true }
}

fn plain_screen(logbook: Logbook) -> Screen {
  windows = forecast.windows_with(logbook.dispatch, logbook.held.keys())
  rows = logbook.unlogged().map(step => {
    window = windows[step]
    Row { step, window, first_chance: window.earliest, awaited: logbook.awaited(step) }
  })

  Screen { rows, deadline: logbook.next_deadline() }
}

fn sure_screen(logbook: Logbook, sure: Guarantee) -> Screen {
  (windows, first_chances) = (sure_forecast.windows(sure), sure_forecast.first_chances(sure))
  plain = logbook.dispatch.table.distances
  pending = logbook.unlogged()
  rows = pending.map(step => {
    awaited = sure_forecast.awaited(sure.distances, plain, step, logbook.awaited(step), pending)
    Row { step, window: windows[step], first_chance: first_chances[step], awaited }
  })

  var deadline = logbook.next_deadline()
  for step in pending {
    time = windows[step].latest else continue
    if deadline is some(soonest) and soonest.time <= time { continue }
    deadline = Deadline { step, time }
  }

  Screen { rows, deadline }
}

pub fn Screen.span(self, step: Size) -> Span {
  row = @rows.first_where(each => each.step == step) else panic("each unlogged step has a row")
  Span { opens: row.window.earliest, due: @deadline?.time }
}

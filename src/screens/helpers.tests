// Draws the view with no terminal, and reads back what it shows.
import extra/term_ui as ui
import extra/tui
import /src/app { App }
import /src/bill { Bill }
import /src/fixtures { day, period_of }
import /src/rate { DayCount }
import /src/view

pub const up = "\x1b[A"
pub const down = "\x1b[B"
pub const right = "\x1b[C"
pub const back = "\x1b[D"
pub const home = "\x1b[H"
pub const end = "\x1b[F"
pub const page_up = "\x1b[5~"
pub const page_down = "\x1b[6~"

// The keys that lead to each kind of page.
pub const every_page = ["", "s", "g", "c", "x", "\r", "\r\r\r\r"]

// The keys that generated tests choose from.
pub const steps = [down, up, end, home, "\r", back, "p", "s", "g", "c", "x", "u", "w"]

pub fn keys_for(choices: [u8], keys: [Str] = steps) -> Text {
  choices.map(choice => keys[choice % keys.size]).join("")
}

// The sizes of screen that generated tests choose from.
pub type Width = Int where 40 <= it <= 160
pub type Height = Int where 16 <= it <= 40

// Returns what the screen shows after these keys. Most tests need nothing else.
pub fn screen_of(
  bill: Bill,
  keys: Str = "",
  from: Str? = none,
  until: Str? = none,
  recent_days: DayCount = 30,
  size: (Size, Size) = (80, 24),
) -> Text {
  frame_of(app_of(bill, from, until, recent_days), keys, size).text()
}

pub fn app_of(
  bill: Bill,
  from: Str? = none,
  until: Str? = none,
  recent_days: DayCount = 30,
) -> App {
  period = period_of(bill, from.map(text => day(text)), until.map(text => day(text)))
  App.new(bill, recent_days, period)
}

// A frame also says which row is highlighted.
pub fn frame_of(take app: App, keys: Str, size: (Size, Size) = (80, 24)) -> tui.Frame {
  var session = ui.Session.new(size)
  press(edit app, edit session, keys)
}

// This is for a test that looks at the app too, or at the screen after each key.
pub fn press(edit app: App, edit session: ui.Session, keys: Str) -> tui.Frame {
  session.send_keys(keys)
  session.render((edit provider) => with ui.View = edit provider { view.show(edit app) })
}

// The text's words, however its lines are wrapped.
pub fn unwrapped(text: Str) -> Text { text.words().list().join(" ") }

// Returns the first line that starts with these words, with one space between its cells.
pub fn row(screen: Str, start: Str) -> Text {
  lines = screen.lines().map(text => unwrapped(text))
  lines.first_where(text => text.starts_with(start)) else panic("no {start} in\n{screen}")
}

// The lines between the table and the keys.
pub fn described(screen: Str) -> Text {
  lines = screen.lines()
  rule = lines.find_last_where(text => text.starts_with("──")) else panic("it has no rule")
  lines[rule + 1..lines.size - 1].join("\n")
}

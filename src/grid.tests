fn laid_out(name: Str, room: Size) -> Text {
  columns = [
    Column { title: ("", "Name"), content: :name, priority: 3 },
    Column { title: ("Actual", "cash"), content: :number, priority: 1 },
    Column { title: ("", "From"), content: :words, priority: 2 },
  ]
  cells = [Run { text: name }, Run { text: "1.00" }, Run { text: "May" }]
  slots = fit(columns, [copy cells[..]], room)
  line(columns, slots, cells).map(run => run.text).join("")
}

test "numbers are aligned right, and words left" {
  expect laid_out("Blog", 80) == "Blog    1.00  May "
}

test "a long name is shortened before a column is dropped" {
  expect laid_out("Volunteer rota pages", 34) == "Volunteer rota pages    1.00  May "
  expect laid_out("Volunteer rota pages", 28) == "Volunteer rot…    1.00  May "
  expect laid_out("Volunteer rota pages", 27) == "Volunteer rota pages  May "
  expect laid_out("Volunteer rota pages", 3) == ""
}

test "wide characters are measured in cells" {
  expect laid_out("日本語のウェブサイト", 28) == "日本語のウェ…     1.00  May "
}

test "a row is never wider than its room" (name: Text, room: u8) {
  expect tui.display_width(laid_out(name, room)) <= room
}

test "whatever is in a name, the number after it is drawn under its heading" (
  before: Text,
  after: Text,
  indent: u8,
) {
  columns = [
    Column { title: ("", "Date"), content: :words, priority: 1 },
    Column { title: ("", "Name"), content: :name, priority: 1 },
    Column { title: ("", "Cash"), content: :number, priority: 1 },
  ]
  name = before + each("", "\t", "\n", "\r\n", "\x1b", "\u{202e}", "\u{301}", "日") + after
  cells = [Run { text: "-".repeat(indent % 12) }, Run { text: name }, Run { text: "1.00" }]
  slots = fit(columns, [copy cells[..]], 40)
  var frame = tui.Frame.new((40, 2))
  frame.put_row(0, 0, heading(columns, slots)[1])
  frame.put_row(0, 1, line(columns, slots, cells))
  [top, bottom] = frame.text().lines() else panic("it has two rows")
  expect bottom.ends_with(" 1.00") and tui.display_width(bottom) == tui.display_width(top)
}

fn laid_out(name: Str, room: Size) -> Text {
  columns = [
    Column { title: ("", "Name"), content: :name, priority: 3 },
    Column { title: ("Actual", "cash"), content: :number, priority: 1 },
    Column { title: ("", "From"), content: :words, priority: 2 },
  ]
  cells = [Run { text: name }, Run { text: "1.00" }, Run { text: "May" }]
  slots = fit(columns, [copy cells[..]], room)
  line(columns, slots, cells).map(run => run.text).join("")
}

test "numbers are aligned right, and words left" {
  expect laid_out("Blog", 80) == "Blog    1.00  May "
}

test "a long name is shortened before a column is dropped" {
  expect laid_out("Volunteer rota pages", 34) == "Volunteer rota pages    1.00  May "
  expect laid_out("Volunteer rota pages", 28) == "Volunteer rot…    1.00  May "
  expect laid_out("Volunteer rota pages", 27) == "Volunteer rota pages  May "
  expect laid_out("Volunteer rota pages", 3) == ""
}

test "wide characters are measured in cells" {
  expect laid_out("日本語のウェブサイト", 28) == "日本語のウェ…     1.00  May "
}

test "a row is never wider than its room" (name: Text, room: u8) {
  expect tui.display_width(laid_out(name, room)) <= room
}

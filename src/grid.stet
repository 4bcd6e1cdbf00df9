// Fits a table's columns to the screen. A number that's cut short would be misread, or could lose
// its mark, so names are shortened first, and then whole columns are dropped.
import extra/tui { Run, Style }

pub type Content = name | words | number

pub data Column {
  title: (Text, Text),  // It has two lines.
  content: Content,
  // Those with the lowest priority are dropped first.
  priority: Int,
  style: Style = Style {},
}

const gap = 2
const shortest_name = 14

// A column that's shown, by its position among all of them.
pub data Slot { column: Size, width: Size }

// `rows` have a cell for each column, and should include the widest of each.
pub fn fit(columns: [Column], rows: [List<Run>], room: Size) -> List<Slot> {
  var wanted = List<Size>(), slots = List<Slot>()
  for at, column in columns {
    var width = max(tui.display_width(column.title.0), tui.display_width(column.title.1))
    for row in rows { width = max(width, cell_width(row[at].text)) }
    wanted.push(width)
    if column.content is :name { width = min(width, shortest_name) }
    slots.push(Slot { column: at, width })
  }

  while width_of(slots) > room {
    least = slots.find_min_by(slot => columns[slot.column].priority) else panic("it has a width")
    _ = slots.remove(least)
  }

  // Names take back what room is left, a cell at a time so that they share it.
  while width_of(slots) < room {
    shortened = slots.filter(slot => slot.width < wanted[slot.column])
    narrowest = shortened.min_by(slot => slot.width) else break
    for edit slot in slots {
      if slot.column == narrowest.column { slot.width += 1 }
    }
  }

  slots
}

// A tab's width would depend on where its column begins.
fn without_tabs(text: Str) -> Text { text.replace("\t", " ") }

pub fn cell_width(text: Str) -> Size { tui.display_width(without_tabs(text)) }

fn width_of(slots: [Slot]) -> Int {
  if slots.is_empty() { 0 } else { slots.sum(slot => slot.width + gap) - gap }
}

// Lays out one row's cells.
pub fn line(columns: [Column], slots: [Slot], cells: [Run]) -> List<Run> {
  var runs = List<Run>()
  for at, slot in slots {
    cell = cells[slot.column]
    text = tui.truncate(without_tabs(cell.text), slot.width)
    padding = " ".repeat(slot.width - tui.display_width(text))
    padded = if columns[slot.column].content is :number { padding + text } else { text + padding }
    if at > 0 { runs.push(Run { text: " ".repeat(gap) }) }
    runs.push(Run { text: padded, style: cell.style })
  }

  runs
}

pub fn heading(columns: [Column], slots: [Slot]) -> [List<Run>; 2] {
  [
    line(columns, slots, columns.map(column => Run { text: column.title.0, style: column.style })),
    line(columns, slots, columns.map(column => Run { text: column.title.1, style: column.style })),
  ]
}

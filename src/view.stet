// What the screen shows, and what each key does.
import extra/term_ui as ui
import extra/tui { Run, Style }
import ./app { App }
import ./columns { Field }
import ./figures { date }
import ./grid { Column }

const bold = Style { bold: true }

// This runs again after every key, so change the state only inside a handler.
pub fn show(edit app: App) {
  bill = app.bill
  ui.row(gap: 2, () => {
    ui.label("When the Credits Run Out", style: bold)
    ui.spacer()
    ui.label("Actual to {date(:actual, bill.last_day).text}")
  })

  ui.separator()
  ui.with_size((width, _) => breakdown(edit app, width))
  if ui.is_pressed(:char('q'), help: "quit") { ui.quit() }
  ui.key_help()
}

fn breakdown(edit app: App, width: Size) {
  cells = app.page.rows.map(row => Field.all.map(field => columns.cell(field, row, app.bill)))
  total = Field.all.map(field => columns.cell(field, app.page.total, app.bill))
  shown = Field.all.map(field => columns.column(field))
  slots = grid.fit(shown, cells + [total], room_beside_scrollbar(width))
  ui.column(style: bold, () => {
    for runs in grid.heading(shown, slots) { line(runs) }
  })

  selected =
    ui.list("rows", cells.size, app.selected, at => line(grid.line(shown, slots, cells[at])))
  app.select(selected)
  ui.column(style: bold, () => line(grid.line(shown, slots, total)))
}

fn room_beside_scrollbar(width: Size) -> Size { max(width - 1, 0) }

fn line(take runs: List<Run>) { ui.styled_text(runs, wraps: false) }

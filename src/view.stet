// What the screen shows, and what each key does.
import extra/term_ui as ui
import extra/tui { Run, Style }
import ./app { App }
import ./columns
import ./detail
import ./figures { date, money, plain }
import ./grid

const least_height_for_detail = 20

const bold = Style { bold: true }
const dim = Style { dim: true }

// This runs again after every key, so change the state only inside a handler.
pub fn show(edit app: App) {
  ui.with_size((width, height) => {
    heading(app)
    ui.separator()
    ui.label(location(app), style: bold)
    breakdown(edit app, width)
    ui.separator()
    if height >= least_height_for_detail { detail_panel(app, height / 5) }
  })

  ui.label("Enter open  Esc back  p s g group  q quit", style: dim)
  handle_keys(edit app)
}

fn handle_keys(edit app: App) {
  if ui.is_pressed(:enter) or ui.is_pressed(:right) { app.descend() }
  if ui.is_pressed(:escape) or ui.is_pressed(:left) or ui.is_pressed(:backspace) { app.go_back() }
  if ui.is_pressed(:char('p')) { app.group_by(:project) }
  if ui.is_pressed(:char('s')) { app.group_by(:service) }
  if ui.is_pressed(:char('g')) { app.group_by(:grant) }
  if ui.is_pressed(:char('q')) { ui.quit() }
}

fn heading(app: App) {
  ui.row(gap: 2, () => {
    ui.label("When the Credits Run Out", style: bold)
    ui.spacer()
    ui.label("Actual to {date(:actual, app.report.bill.last_day).text}")
  })

  usage = app.report.usage
  ui.label(
    "~ marks what's projected to {date(:actual, usage.horizon).text}, "
      + "from the last {usage.days.with_noun("day", "days")} of use",
    style: figures.style_of(:projected),
  )
  line([
    plain("Credit expired unused: "),
    money(:actual, app.report.total_unused(:actual)),
    plain("    Still to expire unused: "),
    money(:projected, app.report.total_unused(:projected)),
  ])
}

// Says where the treasurer is, as in "All › Blog, by service".
fn location(app: App) -> Text {
  var text = "All"
  for above in app.trail {
    name = app.place.scope.name(above.grouping, app.report.bill) else panic("one was opened")
    text.add(" › {name}")
  }

  "{text}, by {app.place.grouping.name}"
}

fn breakdown(edit app: App, width: Size) {
  fields = columns.fields(app.place.scope, app.place.grouping)
  cells = app.page.rows.map(row => fields.map(field => columns.cell(field, row, app.report.bill)))
  total = fields.map(field => columns.cell(field, app.page.total, app.report.bill))
  shown = fields.map(field => columns.column(field))
  slots = grid.fit(shown, cells + [total], room_beside_scrollbar(width))
  ui.column(style: bold, () => {
    for runs in grid.heading(shown, slots) { line(runs) }
  })

  selected = ui.list("rows", cells.size, app.place.selected, at => {
    line(grid.line(shown, slots, cells[at]))
  })

  app.select(selected)
  ui.column(style: bold, () => line(grid.line(shown, slots, total)))
}

// Its height doesn't depend on the row, so that the list stays still as the selection moves.
fn detail_panel(app: App, height: Size) {
  ui.column(height: :fixed(height), () => {
    row = app.selected_row() else app.page.total
    for sentence in detail.of_row(row, app.report.bill) { ui.styled_text(sentence) }
  })
}

fn room_beside_scrollbar(width: Size) -> Size { max(width - 1, 0) }

fn line(take runs: List<Run>) { ui.styled_text(runs, wraps: false) }

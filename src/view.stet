// What the screen shows, and what each key does.
import extra/term_ui as ui
import extra/tui { Run, Style }
import ./app { App }
import ./charge_columns
import ./columns
import ./detail
import ./figures { date, money, plain }
import ./grid
import ./layout { Layout }
import ./ledger { Basis }
import ./prose
import ./report { Entry, Report }
import ./scope { Grouping }
import ./warnings

const help = """
  Up, Down, Page Up, Page Down, Home, End   choose a row
  Enter or Right           open the row
  Esc, Left or Backspace   go back
  p, s, g                  group by project, service or grant
  c                        list each charge, and what paid it
  x                        preview without this project, or put it back
  u                        put every project back
  w                        set the plan aside, or bring it back
  q                        quit

  ~ marks what's projected. It's never part of an actual total.
  Projected credit, cash, paid and charges stop at the heading's date.
  Cash dates, "Date moves", the day that a grant is used up and what
  expires unused don't stop there, and may be beyond it.
  A name that's "only in the plan" has no charge in the bill.
  Under "Costs cash from":
  ~DATE            credit covers the row until the day before
  ~DATE, some now  part of it costs cash already, and more will then
  since DATE       it costs cash already
  ~never           its projected charges end before any costs cash
  no recent use    there's nothing to project
  none planned     it has recent use, but the plan leaves it no charge
  """

const bold = Style { bold: true }
const dim = Style { dim: true }

// This runs again after every key, so change the state only inside a handler.
pub fn show(edit app: App) {
  ui.with_size((width, height) => {
    legend = [about_marks(app.report), about_unused(app.report)].flat_map(
      sentence => prose.wrap(sentence, width)
    )
    room = Layout.new(app, width, height, legend.size)

    title(app.report, room.has_dates_line)
    for runs in legend + warnings.lines(app.report, width, room.warnings_height) { line(runs) }
    if app.report.is_preview() { preview_banner(app.report) } else { ui.separator() }
    ui.label(location(app), style: bold)
    match app.place.listing {
      :by(grouping) => breakdown(edit app, grouping, width)
      :charges => charge_list(edit app, width)
    }

    if room.has_lower_rule { ui.separator() }
    if room.description_height is some(lines) { description_panel(app, width, lines) }
  })

  ui.label(key_hints(app), style: dim)
  handle_keys(edit app)
  if app.is_showing_help { help_dialog(edit app) }
}

fn handle_keys(edit app: App) {
  if ui.is_pressed(:enter) or ui.is_pressed(:right) { app.descend() }
  if ui.is_pressed(:escape) or ui.is_pressed(:left) or ui.is_pressed(:backspace) { app.go_back() }
  if ui.is_pressed(:char('p')) { app.list(:by(:project)) }
  if ui.is_pressed(:char('s')) { app.list(:by(:service)) }
  if ui.is_pressed(:char('g')) { app.list(:by(:grant)) }
  if ui.is_pressed(:char('c')) { app.list(:charges) }
  if ui.is_pressed(:char('x')) { app.toggle_project() }
  if ui.is_pressed(:char('u')) { app.preview_without(Set()) }
  if ui.is_pressed(:char('w')) { app.toggle_plan() }
  if ui.is_pressed(:char('?')) { app.is_showing_help = true }
  if ui.is_pressed(:char('q')) { ui.quit() }
}

fn help_dialog(edit app: App) {
  ui.dialog("help", "Help (Esc closes it)", width: :fixed(76), () => {
    ui.text(help)
    if ui.is_pressed(:escape) or ui.is_pressed(:char('?')) { app.is_showing_help = false }
    if ui.is_pressed(:char('q')) { ui.quit() }
  })
}

fn key_hints(app: App) -> Text {
  toggle = match app.selected_project() {
    some(project) if app.report.excludes(project) => "x put back  "
    some(_) => "x exclude  "
    none => ""
  }

  plan = if app.report.bill.has_plan { "w plan  " } else { "" }
  "Enter open  Esc back  p s g group  c charges  {toggle}{plan}? help  q quit"
}

fn title(shown: Report, has_dates_line: Bool) {
  ui.row(gap: 2, () => {
    ui.label("When the Credits Run Out", style: bold, width: :fill)
    if shown.bill.has_plan { plan_status(shown) }
    if not has_dates_line { ui.label(actual_days(shown)) }
  })

  if has_dates_line { ui.label(actual_days(shown)) }
}

fn about_unused(shown: Report) -> prose.Sentence {
  var unused: prose.Sentence = [
    plain("Credit expired unused: "),
    money(:actual, shown.expired_unused()),
    plain("  Still to expire unused: "),
    money(:projected, shown.still_to_expire()),
  ]
  if shown.is_preview() {
    unused.extend([plain(", was "), money(:projected, shown.still_to_expire_without_preview())])
  }

  unused
}

// Either wording takes two lines of the smallest screen, which has none to spare.
fn about_marks(shown: Report) -> prose.Sentence {
  style = figures.style_of(:projected)
  recent = "from the last {shown.recent.days.with_noun("day", "days")}"
  if shown.period.until > shown.bill.last_day {
    end = date(:actual, shown.period.until).text
    return [Run { text: "~ marks what's projected to {end}, {recent} of use", style }]
  }

  [
    plain("Bill ends on {date(:actual, shown.bill.last_day).text}. "),
    Run { text: "~ marks what's projected, {recent}", style },
  ]
}

fn actual_days(shown: Report) -> Text {
  last = date(:actual, shown.last_actual_day()).text
  match shown.period.from {
    some(first) => "Actual {date(:actual, first).text} to {last}"
    none => "Actual to {last}"
  }
}

// It shares the title's line, since the smallest screen has none to spare.
fn plan_status(shown: Report) {
  status = if shown.plan_applies {
    plain("Plan applies")
  } else {
    figures.warning("Plan set aside")
  }

  ui.label(status.text, style: status.style)
}

fn preview_banner(shown: Report) {
  names = shown.excluded.map(project => shown.bill.projects[project])
  line([figures.preview("Preview (u ends it) without {names.join(", ")}")])
}

// Says where the treasurer is, as in "All › Blog, by service".
fn location(app: App) -> Text {
  var text = "All"
  for above in app.trail {
    if above.scope == app.place.scope { continue }
    :by(grouping) = above.listing else panic("a charge can't be opened")
    name = app.place.scope.name(grouping, app.report.bill) else panic("one was opened")
    text.add(" › {name}")
  }

  match app.place.listing {
    :by(grouping) => "{text}, by {grouping.name}"
    :charges => "{text}, each charge"
  }
}

fn breakdown(edit app: App, grouping: Grouping, width: Size) {
  fields = columns.fields(app.place.scope, grouping, app.report.is_preview())
  rows = app.page.rows.map(row => fields.map(field => columns.cell(field, row, app.report.bill)))
  total = fields.map(field => columns.cell(field, app.page.total, app.report.bill))
  shown = fields.map(field => columns.column(field))
  slots = grid.fit(shown, rows + [total], room_beside_scrollbar(width))
  app.select(scrolling_table(shown, slots, rows.size, app.place.selected, [total], at => rows[at]))
}

fn charge_list(edit app: App, width: Size) {
  page = app.page
  fields = charge_columns.fields(app.place.scope)
  totals = Basis.all.map(basis => {
    fields.map(field => charge_columns.total_cell(field, basis, page.total))
  })

  widest = fields.map(field => charge_columns.widest_cell(field, page.largest_charge, app.report))
  shown = fields.map(field => charge_columns.column(field))
  divided = page.divided.map(entry => charge_cells(fields, entry, app))
  slots = grid.fit(shown, totals + [widest] + divided, room_beside_scrollbar(width))
  selected = scrolling_table(shown, slots, page.entries.size, app.place.selected, totals, at => {
    charge_cells(fields, page.entries[at], app)
  })

  app.select(selected)
}

fn charge_cells(fields: [charge_columns.Field], entry: Entry, app: App) -> List<Run> {
  fields.map(field => charge_columns.cell(field, entry, app.place.scope, app.report))
}

// Draws rows that scroll between a heading and totals, and returns the one that's selected.
fn scrolling_table(
  shown: [grid.Column],
  slots: [grid.Slot],
  count: Size,
  selected: Size,
  totals: [List<Run>],
  cells_at: fn(Size) -> List<Run>,
) -> Size {
  ui.column(style: bold, () => {
    for runs in grid.heading(shown, slots) { line(runs) }
  })

  chosen = ui.list("rows", count, selected, at => line(grid.line(shown, slots, cells_at(at))))
  ui.column(style: bold, () => {
    for cells in totals { line(grid.line(shown, slots, cells)) }
  })

  chosen
}

// Its height doesn't depend on the row, so that the list stays still as the selection moves.
fn description_panel(app: App, width: Size, height: Size) {
  ui.column(height: :fixed(height), () => {
    for runs in prose.fit(description(app), width, height) { line(runs) }
  })
}

fn description(app: App) -> List<prose.Sentence> {
  if app.selected_entry() is some(entry) { return detail.of_charge(entry, app.report) }
  if app.selected_row() is some(row) and app.place.listing is :by(grouping) {
    return detail.of_chosen_row(row, grouping, app.report)
  }

  detail.of_row(app.page.total, app.report)
}

fn room_beside_scrollbar(width: Size) -> Size { max(width - 1, 0) }

fn line(take runs: List<Run>) { ui.styled_text(runs, wraps: false) }

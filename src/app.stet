// The state of the interface, and what the treasurer can do to it. It knows nothing of the screen.
import ./bill { Bill }
import ./period { Period }
import ./rate { DayCount }
import ./report { Entry, Listing, Page, Report, Row }
import ./scope { Grouping, Scope }

pub data Place { scope: Scope, listing: Listing, selected: Size = 0 }

spec fn can_be_shown(place: Place) -> Bool {
  place.listing is not :by(grouping) or not place.scope.is_within_one(grouping)
}

// The state is copied at each key, so whatever is large is Frozen.
pub type App {
  pub readonly report: Report,
  pub readonly place: Place,
  // The places that led here, from the top down.
  pub readonly trail: List<Place> = [],
  pub readonly page: Frozen<Page>,
  pub is_showing_help: Bool = false,
}
  // The page is never left over from another place or preview, or from before the plan was toggled.
  claim @report.is_page(@page, @place.scope, @place.listing)

  // A scope is never grouped by what it has only one of, so its rows always divide it.
  claim can_be_shown(@place) and every place in @trail { can_be_shown(place) }

  // No key changes the bill, its plan, the recent usage or the period.
  claim every method {
    identical(@report.bill, old @report.bill)
      and identical(@report.recent, old @report.recent)
      and @report.period == old @report.period
  }

pub fn App.new(take bill: Bill, recent_days: DayCount, period: Period) -> App {
  // It shows this bill for this period, and projects from the days that were asked for.
  claim identical(result.report.bill, old bill) and not result.report.is_preview()
  claim result.report.period == period
  claim result.report.plan_applies == result.report.bill.has_plan
  claim result.report.recent.days
    == min(recent_days, result.report.bill.last_day - result.report.bill.first_day + 1)

  whole = Report.new(bill, recent_days, period)
  place = Place { scope: Scope {}, listing: :by(:project) }
  App { report: whole, place, page: Frozen.of(whole.page(place.scope, place.listing)) }
}

fn App.go_to(edit self, place: Place) {
  proved require can_be_shown(place)

  @place = place
  @page = Frozen.of(@report.page(place.scope, place.listing))
}

pub fn App.select(edit self, row: Size) { @place.selected = row }

pub fn App.selected_row(self) -> read Row? { @page.rows.get(@place.selected) }

pub fn App.selected_entry(self) -> Entry? { @page.entries.get(@place.selected) }

// Lists the same scope in another way.
pub fn App.list(edit self, listing: Listing) {
  if listing == @place.listing { return }
  if listing is :by(grouping) and @place.scope.is_within_one(grouping) { return }

  // Charges are a step down, from which going back returns to the rows. Regrouping undoes it too.
  if listing is :charges {
    @trail.push(@place)
  } else if @trail.last()?.scope == @place.scope {
    _ = @trail.pop()
  }

  @open(@place.scope, listing)
}

pub fn App.descend(edit self) {
  scope = @selected_row()?.scope else return
  @trail.push(@place)
  @open(scope, match Grouping.all.first_where(grouping => not scope.is_within_one(grouping)) {
    some(grouping) => :by(grouping)
    none => :charges
  })
}

// A list of charges opens at its latest actual one, where the projected ones take over.
fn App.open(edit self, scope: Scope, listing: Listing) {
  proved require can_be_shown(Place { scope, listing })

  @go_to(Place { scope, listing })
  if @page.entries.find_last_where(entry => entry.basis is :actual) is some(at) { @select(at) }
}

pub fn App.go_back(edit self) {
  if @trail.pop() is some(place) { @go_to(place) }
}

// The project of the selected row, or else the one that the page is within.
pub fn App.selected_project(self) -> Size? { (@selected_row()?.scope else @place.scope).project }

// Excludes the selected project, or puts it back.
pub fn App.toggle_project(edit self) {
  project = @selected_project() else return
  var projects = @report.excluded
  if not projects.add(project) { _ = projects.swap_remove(project) }
  @preview_without(projects)
}

pub fn App.preview_without(edit self, take projects: Set<Size>) {
  claim identical(@report.excluded, old projects) and @place == old @place

  @report.preview_without(projects)
  @page = Frozen.of(@report.page(@place.scope, @place.listing))
}

// Sets the plan aside, or brings it back.
pub fn App.toggle_plan(edit self) {
  if not @report.bill.has_plan { return }
  @report.toggle_plan()
  @page = Frozen.of(@report.page(@place.scope, @place.listing))
}

// The state of the interface, and what the treasurer can do to it. It knows nothing of the screen.
import ./bill { Bill }
import ./forecast { DayCount }
import ./report { Page, Report, Row }
import ./scope { Grouping, Scope }

pub data Place { scope: Scope, grouping: Grouping, selected: Size = 0 }

// The state is copied at each key, so whatever is large is Frozen.
pub type App {
  pub readonly report: Frozen<Report>,
  pub readonly place: Place,
  // The places that led here, from the top down.
  pub readonly trail: List<Place> = [],
  pub readonly page: Frozen<Page>,
}

pub fn App.new(take bill: Bill, recent_days: DayCount) -> App {
  whole = Frozen.of(Report.new(bill, recent_days))
  place = Place { scope: Scope {}, grouping: :project }
  App { report: whole, place, page: Frozen.of(whole.page(place.scope, place.grouping)) }
}

fn App.go_to(edit self, place: Place) {
  @place = place
  @page = Frozen.of(@report.page(place.scope, place.grouping))
}

pub fn App.select(edit self, row: Size) { @place.selected = row }

pub fn App.selected_row(self) -> read Row? { @page.rows.get(@place.selected) }

pub fn App.group_by(edit self, grouping: Grouping) {
  if grouping != @place.grouping and not @place.scope.is_within_one(grouping) {
    @go_to(Place { scope: @place.scope, grouping })
  }
}

pub fn App.descend(edit self) {
  scope = @selected_row()?.scope else return
  grouping = Grouping.all.first_where(next => not scope.is_within_one(next)) else return
  @trail.push(@place)
  @go_to(Place { scope, grouping })
}

pub fn App.go_back(edit self) {
  if @trail.pop() is some(place) { @go_to(place) }
}

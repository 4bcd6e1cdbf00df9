// Shares out the screen's lines. The table's rows get all that nothing else takes.
import ./app { App }

// These are on every page, in this order from the top.
const title_height = 1
const banner_height = 1  // It's a rule, unless there's a preview.
const location_height = 1
const column_titles_height = 2
const least_rows_height = 1
const totals_height = 2  // A list of charges has two totals, and any other table has one.
const key_hints_height = 1

const least_height_for_description = 21

// The title, the plan's status and the period's two dates fit on a line of this width.
const least_width_for_both_dates = 73

// What depends on the screen's size, in order from the top.
pub data Layout {
  // Whether the period's dates have a line of their own, below the title.
  has_dates_line: Bool,
  // The most that the warnings may take, between the legend and the banner.
  warnings_height: Size,
  // These two are between the totals and the key hints.
  has_lower_rule: Bool,
  description_height: Size?,
}

// `above_key_hints` is the height that the view is given. The legend is below the title, and says
// what `~` marks and how much credit goes unused.
pub fn Layout.new(app: App, width: Size, above_key_hints: Size, legend_height: Size) -> Layout {
  has_dates_line = app.report.period.from is not none and width < least_width_for_both_dates
  has_description = above_key_hints + key_hints_height >= least_height_for_description

  // The smallest screen has no line to spare, so there the dates take the lower rule's.
  has_lower_rule = has_description or not has_dates_line

  heading = title_height + one_if(has_dates_line) + legend_height + banner_height + location_height
  least_table = column_titles_height + least_rows_height + totals_height
  description = if has_description { above_key_hints / 5 } else { 0 }
  spare = above_key_hints - heading - least_table - one_if(has_lower_rule) - description

  // Where there's no second total, its line goes to the description, for the row's name.
  name = one_if(app.place.listing is :by(_))
  Layout {
    has_dates_line,
    warnings_height: max(spare, 1),  // They get a line even if there's none to spare.
    has_lower_rule,
    description_height: if has_description { description + name } else { none },
  }
}

fn one_if(is_shown: Bool) -> Size {
  if is_shown { 1 } else { 0 }
}

import ./comparison
import ./example_days { whole_day }
import ./page { Page }
import ./walk { each_move }

test "nothing is achieved from the basket" {
  expect not each(Goal.all).is_achieved(Situation.of(whole_day([])))
}

test "a goal is achieved just when what if says so" {
  set_time_limit(120s)
  basket_day = whole_day([])
  each_move(day => {
    if not day.is_over() or day == basket_day { return }
    var page = Page.new()
    comparison.tell_what_if(edit page, day, 0)
    reported = [
      as_it_was(page, "Martin's job") == "owned up to",
      as_it_was(page, "Ruth's letter") is "yes" | "yes, tomorrow",
      as_it_was(page, "Nell's cello") == "kept",
      as_it_was(page, "Albert's suitcase") == "staying",
    ]

    at_supper = Situation.of(day)
    expect stakes.map(goal => goal.is_achieved(at_supper)) == reported
    expect Goal.happy_ending.is_achieved(at_supper) == not reported.has(false)
  })
}

// After its indent, a row of the report has three columns: a label, "As it was" and "In the
// basket".
const indent = 2
const column_width = 24

fn as_it_was(report: Page, label: Str) -> Text {
  row = report.lines.first_where(line => line.starts_with("  {label}")) else panic("it has a row")
  row[indent + column_width..indent + 2 * column_width].trim()
}

// Tells the player how the goals stand.
import ./cat_words { spot_label }
import ./days { Day, time_of_nap }
import ./goals { Goal, stakes }
import ./page { Page, clock_text, listed, o_clock }
import ./prospects { Chart }
import ./standings { Standing, standing_of }

// Gives away no spot.
pub fn tell_standings(edit page: Page, day: Day) {
  var chart = Chart.new()
  page.paragraph("You open one eye.")
  for goal in stakes {
    page.row([goal.label, summary(standing_of(goal, day, edit chart))])
  }

  ending = standing_of(:happy_ending, day, edit chart)
  if ending is :open(_) {
    page.paragraph("There's still time for a happy ending. (Try \"hint all\".)")
  } else {
    page.paragraph(advice(:happy_ending, ending, day))
  }
}

pub fn tell_hint(edit page: Page, day: Day, goal: Goal) {
  var chart = Chart.new()
  page.paragraph(advice(goal, standing_of(goal, day, edit chart), day))
}

fn summary(standing: Standing) -> Text {
  match standing {
    :safe(since) => "safe since your {clock_text(time_of_nap(since))} nap"
    :lost(since) => "lost since your {clock_text(time_of_nap(since))} nap"
    :open(_) => "open"
  }
}

fn advice(goal: Goal, standing: Standing, day: Day) -> Text {
  match standing {
    :safe(_) => "Nothing more is needed for {goal.label}."
    :lost(since) => "It's too late for {goal.label}. (Try \"back {o_clock(time_of_nap(since))}\".)"
    :open(spots) if spots == day.spots() => "For {goal.label}, anywhere will do this hour."
    :open(spots) => "For {goal.label}, try {listed(spots.map(spot_label), conjunction: "or")}."
  }
}

// What the cat can tell of people's plans, so that the player needn't choose blindly.
import ./days { Day }
import ./errand_words { aim_of }
import ./errands { Errand, Need, needs_of }
import ./house { Spot, Time, Who, half_hour, supper_time }
import ./page { Page }
import ./people { Person }

// A fallback can begin as the next nap does, so it helps to see just beyond this one.
const horizon = 3 * half_hour

// Those who would run into the cat in the next hour, if it slept on this spot.
pub fn who_would_mind(day: Day, spot: Spot) -> List<Who> {
  var trial = day
  if not trial.sleep(spot) { panic("only a spot that's on offer is asked about") }
  lived = trial.scenes()
  Who.all.filter(who => lived.last_items(2).any(scene => scene.acts[Int(who)].deed.is_obstacle()))
}

// Tells what everyone means to do next, if the cat keeps out of it.
pub fn tell_plans(edit page: Page, day: Day) {
  require not day.is_over()

  page.paragraph("You turn one ear. They are very easy to predict.")
  household = day.household()
  for who in Who.all {
    page.paragraph("{who.label} means to:")
    tell_plan(edit page, household.person(who), day.time())
  }
}

fn tell_plan(edit page: Page, start: Person, now: Time) {
  var person = start
  for time in now..min(now + horizon, supper_time) by half_hour {
    act = person.act(time, :basket)
    entry = if act.deed == :begins {
      intention(act.errand) + needs_of(act.errand).map(fallback_note).join("")
    } else {
      "stay {whereabouts(act.errand)}"
    }

    page.timed(time, [entry])
    person = act.person
  }
}

fn whereabouts(errand: Errand) -> Text {
  match errand.place {
    :room(room) => room.within()
    :town => "in town"
  }
}

fn intention(errand: Errand) -> Text { "{aim_of(errand)} ({whereabouts(errand)})" }

fn fallback_note(need: Need) -> Text {
  instead = if need.fallback == :supper { "give it up" } else { intention(need.fallback) }
  ", or without {need.thing.label}, {instead}"
}

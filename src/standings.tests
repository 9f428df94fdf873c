import ./example_days { begun_with, picked_day }
import ./goals { stakes }

fn standing(goal: Goal, day: Day) -> Standing {
  var chart = Chart.new()
  standing_of(goal, day, edit chart)
}

test "a goal can be safe before its conversation happens" {
  day = begun_with([:on(:coat), :on(:newspaper), :on(:recipe_book)])
  expect not day.household().said.has(:burden) and standing(:suitcase, day) == :safe(2)
}

test "a happy ending can be lost while none of the four is" {
  day = begun_with([
    :on(:coat),
    :on(:recipe_book),
    :on(:bread_bin),
    :on(:letter),
    :on(:typewriter),
    :on(:jigsaw),
  ])
  expect standing(:happy_ending, day) == :lost(5)
  expect standing(:cello, day) == :open([:on(:cello), :knees(:martin)])
  expect stakes.all(goal => standing(goal, day) is not :lost(_))
}

test "taking any suggested spot, hour after hour, achieves the goal" (goal: Goal, picks: [u8; 10]) {
  var day = Day.new(), chart = Chart.new()
  for pick in picks {
    spots = match standing_of(goal, day, edit chart) {
      :open(suggested) => suggested
      :safe(_) => day.spots()
      :lost(_) => panic("a hint was wrong")
    }

    expect spots == day.spots().filter(spot => spots.has(spot))  // They're in menu order.
    expect day.sleep(spots[Int(pick) % spots.size])
  }

  expect goal.is_achieved(Situation.of(day))
}

test "a settled goal ends as it was said to, and is open again before its nap" (picks: [u8; 10]) {
  day = picked_day(picks)
  var chart = Chart.new()
  for goal in Goal.all {
    at_supper = standing_of(goal, day, edit chart)
    expect (at_supper is :safe(_)) == goal.is_achieved(Situation.of(day))
    since = match at_supper {
      :safe(nap) | :lost(nap) => nap
      :open(_) => panic("nothing is open at supper")
    }

    for slept in 0..day.naps.size {
      earlier = standing_of(goal, day.as_of(slept), edit chart)
      expect if slept <= since { earlier is :open(_) } else { earlier == at_supper }
    }
  }
}

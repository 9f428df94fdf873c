import ./days { Day }
import ./example_days { begun_with, picked_day }
import ./walk { each_move }

test "everything is open at breakfast" {
  var chart = Chart.new()
  expect chart.prospect(each(Goal.all), Situation.of(Day.new())) == :open
}

test "three of the four opening naps lose Ruth's letter" {
  var chart = Chart.new()
  spot = each(Day.new().spots())
  expect chart.prospect(:letter, Situation.of(begun_with([spot])))
    == if spot == :on(:coat) { :open } else { :lost }
}

test "1,290 of the 6,303,852 days end happily" {
  set_time_limit(120s)
  var ways = Map.of_pairs([(Situation.of(Day.new()), 1)])
  for _ in 0..10 {
    var later = Map<Situation, Int>()
    for situation, count in ways {
      for spot in situation.spots() { later.get_or_insert(situation.after_nap(spot), 0) += count }
    }

    ways = later
  }

  expect ways.values().sum() == 6_303_852
  var chart = Chart.new()
  ways.retain((situation, _) => chart.prospect(:happy_ending, situation) == :safe)
  expect ways.values().sum() == 1_290
}

// The slow way: really plays the day out in every way that there is.
fn suppers_after(day: Day) -> List<Situation> {
  if day.is_over() { return [Situation.of(day)] }
  day.spots().flat_map(spot => {
    var next = copy day
    expect next.sleep(spot)
    suppers_after(next)
  })
}

type LateInTheDay = Int where 7 <= it <= 10

test "a prospect agrees with playing the day out" (picks: [u8; 10], slept: LateInTheDay) {
  day = picked_day(picks).as_of(slept)
  suppers = suppers_after(day)
  var chart = Chart.new()
  for goal in Goal.all {
    wins = suppers.count(supper => goal.is_achieved(supper))
    expect chart.prospect(goal, Situation.of(day))
      == if wins == suppers.size { :safe } else if wins == 0 { :lost } else { :open }
  }
}

test "no move unsettles a goal, and none is open at supper" {
  set_time_limit(120s)
  var chart = Chart.new()
  each_move(day => {
    before = Situation.of(day.as_of(day.naps.size - 1))
    after = Situation.of(day)
    for goal in Goal.all {
      expect chart.prospect(goal, before) == :open
        or chart.prospect(goal, after) == chart.prospect(goal, before)
      expect not day.is_over() or chart.prospect(goal, after) != :open
    }
  })
}

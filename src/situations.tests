import ./example_days { picked_day }
import ./walk { each_move }

fn expect_latest_nap_foreseen(day: Day) {
  earlier = day.as_of(day.naps.size - 1)
  before = Situation.of(earlier)
  expect before.spots() == earlier.spots()
  after = before.after_nap(day.cat())
  expect after == Situation.of(day) and after.is_over() == day.is_over()
}

test "a situation goes on just as its day does, after every move" {
  set_time_limit(120s)
  each_move(expect_latest_nap_foreseen)
}

test "it makes no difference how a situation came about" (picks: [u8; 10]) {
  day = picked_day(picks)
  for count in 1..=day.naps.size { expect_latest_nap_foreseen(day.as_of(count)) }
}

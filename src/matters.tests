import ./example_days { begun_with, perfect_day, whole_day }
import ./house { Spot }

test "everything is given up on the basket day, and saved on a perfect one" {
  matter = each(Matter.all)
  expect matter.outcome(whole_day([]).scenes()) == :given_up
  expect matter.outcome(perfect_day().scenes()) == :saved
}

test "a cat that stays on the letter all day only puts the answer off" {
  day = whole_day(List.filled(3, Spot.basket) + List.filled(7, Spot.on(:letter)))
  expect Matter.letter.outcome(day.scenes()) == :put_off
}

test "a matter isn't saved until the answer is given" {
  day = begun_with([:on(:coat), :on(:bread_bin)])
  expect Matter.cello.outcome(day.scenes()) == :told
}

test "a talk after the answer is too late" {
  late = whole_day([:on(:coat)] + List.filled(7, Spot.basket) + [Spot.on(:cardigan), :on(:coat)])
  expect Matter.letter.outcome(late.scenes()) == :told_too_late
}

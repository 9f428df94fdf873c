import ./example_days { perfect_day, whole_day }
import ./house { Spot }

test "the sun moves on from a cat that stays put" {
  expect hours_of_sun(whole_day([]).scenes()) == 0
  expect hours_of_sun(perfect_day().scenes()) == 10
  expect hours_of_sun(whole_day(List.filled(10, Spot.on(:coat))).scenes()) == 2
  expect hours_of_sun(
    whole_day([Spot.basket, :basket] + List.filled(8, Spot.knees(:albert))).scenes()
  ) == 1
}

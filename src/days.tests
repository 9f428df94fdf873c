import ./example_days { begun_with, perfect_day, whole_day }
import ./talks { Talk }

test "the cat may follow the sun, stay put or go to the basket" {
  expect Day.new().spots() == [:on(:coat), :on(:boots), :on(:bag), :basket]
  expect begun_with([:on(:coat)]).spots()
    == [:on(:bread_bin), :on(:newspaper), :on(:recipe_book), :on(:coat), :basket]
}

test "while Albert sits with the newspaper, his knees are on offer and the paper isn't" {
  expect begun_with([:basket, :basket]).spots()
    == [:on(:bread_bin), :on(:recipe_book), :knees(:albert), :basket]
}

test "a spot that's out of reach, or a nap after supper, is refused" {
  var day = Day.new()
  expect not day.sleep(:on(:letter)) and not day.sleep(:knees(:ruth)) and day.naps.is_empty()
  day = whole_day([])
  expect not day.sleep(:basket)
}

test "left alone, the household has one talk, and with help it has them all" {
  expect whole_day([]).household().said == [:rock_pools]
  expect perfect_day().household().said.size == Talk.all.size
}

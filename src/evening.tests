import ./example_days { perfect_day, whole_day }
import ./walk { each_move }

fn evening(day: Day) -> Text {
  var page = Page.new()
  tell_evening(edit page, day)
  page.prose()
}

test "on the basket day, everybody is fine" {
  prose = evening(whole_day([]))
  expect prose.contains("Somebody else will count the limpets.")
  expect prose.contains("Everybody's day was fine. They had 1 of the 7 conversations")
  expect prose.contains("You had 0 of the 10 hours of sun")
}

test "on a perfect day, the cat gets no credit" {
  expect evening(perfect_day()).contains("has done nothing all day.\" They had 7 of the 7")
}

test "supper depends on the shopping bag and the recipe book" {
  expect supper_of(whole_day([]).scenes()) == :fish_pie
  expect supper_of(whole_day([:basket, :basket, :on(:recipe_book)]).scenes()) == :chowder
  expect supper_of(whole_day([:on(:bag)]).scenes()) == :turnip_pie
  expect supper_of(whole_day([:on(:bag), :basket, :on(:recipe_book)]).scenes()) == :onion_soup
}

test "the ending is happy just when all three have talked, and nothing has been given up" {
  set_time_limit(120s)
  each_move(day => {
    if not day.is_over() { return }
    prose = evening(day)
    said = day.household().said
    has_regret = ["said no", "Harbottle's window", "has signed"].any(words => prose.contains(words))
    expect prose.contains("Everybody talks at once")
      == (said.has(:offer) and said.has(:park) and said.has(:burden) and not has_regret)
  })
}

test "Martin is kicked just when he lies in front of somebody who has told him that they know" {
  set_time_limit(120s)
  each_move(day => {
    if not day.is_over() { return }
    said = day.household().said
    expect evening(day).contains("kicked under the table")
      == (not said.has(:job) and said.any(talk => talk.involves(:martin)))
  })
}

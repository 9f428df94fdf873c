import ./example_days { perfect_day, whole_day }
import ./house { Spot }

fn what_if(day: Day, first: NapCount) -> Text {
  var page = Page.new()
  tell_what_if(edit page, day, first)
  page.prose()
}

test "the basket day shows what a perfect day prevented" {
  prose = what_if(perfect_day(), 0)
  expect prose.contains("12:00 At the post office Ruth writes that she is honoured")
  expect prose.contains("never have happened: 8:30 Martin and Albert, about park benches")
  expect not prose.contains("rock pools") and not prose.contains("porridge")
  expect prose.contains("Nell's cello kept sold")
  expect prose.contains("Conversations 7 1")
}

test "the cat can prevent a conversation, too" {
  expect what_if(whole_day([:basket, :basket, :basket, :on(:homework)]), 0)
    .contains("but for you: 11:30 Ruth and Nell, about rock pools")
}

test "a comparison from later on keeps what had already happened" {
  prose = what_if(perfect_day(), 5)
  expect prose.starts_with("Suppose that you had slept in the basket from 1:00 on.")
  expect prose.contains("Albert's suitcase staying staying Conversations")
  expect not prose.contains("park benches")
}

test "naps that were in nobody's way make no difference" {
  expect what_if(whole_day([:basket, :on(:recipe_book)]), 0)
    .contains("Nobody would have done anything")
  expect what_if(whole_day([]), 0) == "You did sleep in the basket all day. This is what happened."
}

test "a suitcase that the cat lay on until supper hasn't been unpacked" {
  morning: List<Spot> = [:on(:coat), :on(:newspaper), :on(:recipe_book)]
  day = whole_day(morning + List.filled(4, Spot.basket) + List.filled(3, Spot.on(:suitcase)))
  expect what_if(day, 0).contains("Albert's suitcase staying leaving")
}

import ./example_days { perfect_day, picked_day, whole_day }
import ./house { Spot }

fn what_if(day: Day, first: NapCount) -> Text {
  var page = Page.new()
  tell_what_if(edit page, day, first)
  page.prose()
}

test "the basket day shows what a perfect day prevented" {
  prose = what_if(perfect_day(), 0)
  expect prose.contains("12:00 At the post office Ruth writes that she is honoured")
  expect prose.contains("never have happened: 8:30 Martin and Albert, about park benches")
  expect not prose.contains("rock pools") and not prose.contains("porridge")
  expect prose.contains("Nell's cello kept sold")
  expect prose.contains("Conversations 7 1")
}

test "the cat can prevent a conversation, too" {
  expect what_if(whole_day([:basket, :basket, :basket, :on(:homework)]), 0)
    .contains("but for you: 11:30 Ruth and Nell, about rock pools")
}

test "a comparison from later on keeps what had already happened" {
  prose = what_if(perfect_day(), 5)
  expect prose.starts_with("Suppose that you had slept in the basket from 1:00 on.")
  expect prose.contains("Albert's suitcase staying staying Conversations")
  expect not prose.contains("park benches")
}

test "naps that were in nobody's way make no difference" {
  expect what_if(whole_day([:basket, :on(:recipe_book)]), 0)
    .contains("Nobody would have done anything")
  expect what_if(whole_day([]), 0) == "You did sleep in the basket all day. This is what happened."
}

test "a suitcase that the cat lay on until supper hasn't been unpacked" {
  morning: List<Spot> = [:on(:coat), :on(:newspaper), :on(:recipe_book)]
  day = whole_day(morning + List.filled(4, Spot.basket) + List.filled(3, Spot.on(:suitcase)))
  expect what_if(day, 0).contains("Albert's suitcase staying leaving")
}

fn without(day: Day, number: NapNumber) -> Text {
  var page = Page.new()
  tell_without(edit page, day, number)
  page.prose()
}

test "one nap is shown by itself, with the later ones still doing their work" {
  prose = without(perfect_day(), 1)
  expect prose.starts_with(
    "Suppose that you had spent just your 9:00 nap in the basket. 9:30 Albert"
  )
  expect prose.contains("Nell's cello kept kept Albert's suitcase staying leaving")
}

test "later naps that couldn't have been taken are owned up to, and get no sun" {
  boots = without(whole_day(List.filled(3, Spot.on(:boots))), 0)
  expect boots.contains(
    "nap in the basket. At 9:00, somebody would have got the boots already. You would have spent that hour in the basket too. 8:00 Albert"
  )

  knees = without(whole_day([Spot.basket, :basket] + List.filled(3, Spot.knees(:albert))), 2)
  expect knees.contains(
    "At 11:00 and 12:00, Albert wouldn't have been sitting down. You would have spent those hours in the basket too."
  )

  paper = without(whole_day([:basket, :on(:newspaper), :on(:newspaper)]), 1)
  expect paper.contains("At 10:00, somebody") and paper.contains("Hours of sun 2 0")
}

test "after their first sentences, without 5 and what if 5 say the same" (picks: [u8; 10]) {
  day = picked_day(picks)
  expect without(day, 9).cut('.').1 == what_if(day, 9).cut('.').1
}

test "a nap on the cardigan is lost once Martin has changed into it" {
  day = whole_day(List.filled(8, Spot.basket) + List.filled(2, Spot.on(:cardigan)))
  expect without(day, 8).contains(
    "At 5:00, somebody would have got the cardigan already. You would have spent that hour in the basket too. 4:00 Martin changes"
  )
}

import ./example_days { begun_with }
import ./house { Spot }
import ./telling { latest_hour_page }

fn told(naps: List<Spot>) -> Text { latest_hour_page(begun_with(naps)).prose() }

test "an obstacle is told first, and its fallback half an hour later" {
  prose = told([:on(:coat)])
  expect prose.starts_with("You pull the coat off its chair")
  expect prose.contains("8:00 Martin means to leave for the office, and comes for the coat.")
  expect prose.cut_text("8:30").1?.contains("Martin goes down to the shed") == true
}

test "an errand is told only as it begins" { expect told([:basket]).count("Martin") == 1 }

test "staying put is told differently in and out of the sun" {
  expect told([:on(:coat), :on(:coat)]).starts_with("The sun has moved on. You keep the coat")
  expect told([:basket, :on(:newspaper), :on(:newspaper)]).starts_with("You turn round once")
}

test "somebody under the cat gives up one errand after another" {
  var naps: List<Spot> = [:basket, :basket, :knees(:albert)]
  expect told(naps).contains("10:30 Albert means to wash flowerpots, but that would involve")
  naps.push(:knees(:albert))
  expect not told(naps).contains("flowerpots")
  naps.extend([:knees(:albert), :knees(:albert)])
  expect told(naps).contains("1:00 Albert can't make a sandwich either.")
}

test "a talk is told where it happens, and only once" {
  expect told([:on(:coat)]).contains("Martin and Albert are alone in the shed. \"Which bench?\"")
  expect not told([:on(:coat), :basket]).contains("bench")
}

test "a talk gives way to small talk if it isn't ready, and to the weather if it's overheard" {
  expect told([:basket, :basket, :knees(:albert)]).contains("until somebody younger makes him")
  expect told([:on(:coat), :basket, :basket, :on(:letter), :on(:typewriter), :basket])
    .contains("Ruth and Martin have something to say, but not in front of Albert.")
}

test "a talk that comes too late says so" {
  naps = [Spot.on(:coat)] + List.filled(7, Spot.basket) + [Spot.on(:cardigan), :on(:coat)]
  expect told(naps).contains("I've already posted it")
}

test "Nell can't play the sarabande while the cat is on the cello, or on the music" {
  prose = told(List.filled(5, Spot.basket) + [Spot.on(each(:cello, :music))])
  expect prose.contains("1:00 Nell means to play the sarabande, and comes for the")
  expect not prose.contains("Nell plays")
}

test "a cat that stays in the basket at eight doesn't get into it" {
  expect told([:basket]).starts_with("You remain in the basket.")
}

test "Albert, held in the kitchen until five, doesn't return to a landing that he never came to" {
  prose = told([Spot.basket, :basket] + List.filled(7, Spot.knees(:albert)) + [Spot.basket])
  expect prose.contains("his best suit") and not prose.contains("returns to the landing")
}

test "Albert can't go to the shed or to Fairlawns while the cat is on his boots" {
  (hours, aim) = each(
    (3, "10:30 Albert means to wash flowerpots"),
    (9, "4:00 Albert means to call at Fairlawns"),
  )
  expect told(List.filled(hours, Spot.on(:boots))).contains("{aim}, and comes for the boots.")
}

test "Ruth can't go to the post office while the cat is in her bag" {
  expect told(List.filled(5, Spot.on(:bag)))
    .contains("12:00 Ruth means to post her answer, and comes for the shopping bag.")
}

test "Ruth addresses an envelope at five, having been kept from it at half past eleven" {
  naps = List.filled(3, Spot.basket) + [Spot.on(:letter)] + List.filled(6, Spot.basket)
  expect told(naps).contains(
    "Ruth goes back to the study, addresses a clean envelope, and checks it against the letter, twice."
  )
}

test "Nell asks only once whether limpets have faces" {
  naps = List.filled(4, Spot.basket) + List.filled(5, Spot.knees(:nell)) + [Spot.basket]
  expect told(naps[..8]).contains("whether limpets have faces")
  expect told(naps).ends_with("5:30 Ruth moves saucepans about in the kitchen.")
}

test "Albert doesn't hunt through the suitcase that he has emptied" {
  naps = List.filled(10, Spot.on(:boots))
  expect told(naps[..8]).contains("out of the suitcase, and then everything else.")
  expect told(naps).contains(
    "On the landing, Albert puts on his best suit, and stands the suitcase on end. Nobody could sleep on that."
  )
}

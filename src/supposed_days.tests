import ./example_days { begun_with, perfect_day, picked_day, whole_day }
import ./interruptions { is_anybody_interrupted }

test "the day that what if supposes is one that could have been played" (
  picks: [u8; 10],
  first: NapCount,
) {
  day = picked_day(picks)
  expect day.in_basket_from(first) == whole_day(copy day.naps[..first])
}

test "without one nap, the others are taken where they were" {
  var naps = copy perfect_day().naps
  number = each(0..naps_in_a_day)
  naps[number] = :basket
  expect perfect_day().without_nap(number) == whole_day(naps)
}

test "a later nap is kept even where the sun has gone" {
  day = whole_day([:on(:bag), :on(:bread_bin), :on(:bread_bin), :on(:bread_bin)])
  expect day.without_nap(2).naps[..4] == [:on(:bag), :on(:bread_bin), :basket, :on(:bread_bin)]
}

test "a later nap on knees follows their owner to another room" {
  morning: List<Spot> = [:on(:coat), :on(:bread_bin), :on(:bread_bin), :on(:letter), :on(:letter)]
  day = begun_with(morning + [Spot.on(:music), :on(:music), :on(:laundry), :knees(:ruth)])
  other = day.without_nap(7)
  expect day.household().person(:ruth).place == :room(:landing)
  expect other.cat() == :knees(:ruth) and other.household().person(:ruth).place == :room(:study)
}

test "a later nap is spent in the basket for just as long as its thing is in use" {
  // Albert has his boots on from eight until half past nine.
  day = whole_day(List.filled(3, Spot.on(:boots)))
  expect day.without_nap(0).naps[..3] == [:basket, :basket, :on(:boots)]
}

test "a later nap is spent in the basket for just as long as its knees are on their feet" {
  // Albert gets up at half past ten, and is next found sitting at two.
  day = whole_day([Spot.basket, :basket] + List.filled(5, Spot.knees(:albert)))
  expect day.without_nap(2).naps[..7] == List.filled(6, Spot.basket) + [Spot.knees(:albert)]
}

test "without a nap, the cat still takes nothing from anybody, and lies only on a lap" (
  picks: [u8; 10],
) {
  day = picked_day(picks)
  for number in 0..naps_in_a_day {
    lived = day.without_nap(number).scenes()
    expect lived[..2 * number] == day.scenes()[..2 * number]
    for scene in lived {
      if scene.cat is :knees(who) {
        expect scene.after.person(who).is_seated and scene.after.person(who).place != :town
      }

      expect not is_anybody_interrupted(scene, lived)
    }
  }
}

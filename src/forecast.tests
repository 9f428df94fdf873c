import ./example_days { begun_with }
import ./page { clock_text }
import ./reader { entries }
import ./walk { each_move }

fn plans(naps: List<Spot>) -> Text {
  var page = Page.new()
  tell_plans(edit page, begun_with(naps))
  page.prose()
}

test "the cat knows who wants what in the next hour" {
  expect who_would_mind(Day.new(), :on(:bag)) == [:ruth]
  expect who_would_mind(Day.new(), :basket) == []
  expect who_would_mind(begun_with([:basket]), :on(:recipe_book)) == []
  expect who_would_mind(begun_with([:basket, :basket]), :knees(:albert)) == [:albert]
}

test "plans come with their places and fallbacks" {
  expect plans([]).contains(
    "8:30 buy fish (in town), or without the shopping bag, search the larder (in the kitchen) 9:00 stay in town"
  )
}

test "an errand that needs two things has a fallback for each" {
  expect plans(List.filled(5, Spot.basket)).contains(
    "or without the sheet music, take the cello to Harbottle's (in town), or without the cello case, lie on her floor"
  )
}

test "plans stop at supper" {
  prose = plans(List.filled(9, Spot.basket))
  expect prose.contains("5:30") and not prose.contains("6:00")
}

test "Martin doesn't plan to fake his homecoming once he has owned up" {
  naps: List<Spot> = [:on(:coat), :basket, :basket, :on(:letter), :on(:typewriter)]
  expect begun_with(naps).household().said.has(:job)
  expect not plans(naps).contains("so as to come home")
}

test "the plans are always what people go on to do if the cat keeps out of it" {
  set_time_limit(120s)
  each_move(day => {
    if day.is_over() { return }
    var page = Page.new(), later = copy day
    tell_plans(edit page, day)
    while later.sleep(:basket) {}
    coming = copy later.scenes()[2 * day.naps.size..].first_items(3)
    heard = entries(page)
    expect heard.size == Who.all.size * coming.size
    for at, entry in heard {
      scene = coming[at % coming.size]
      act = scene.acts[at / coming.size]
      place = if act.person.place is :room(room) { room.within() } else { "in town" }
      expect entry.clock == clock_text(scene.time)
      expect entry.text.starts_with(
        if act.deed == :begins { "{aim_of(act.errand)} ({place})" } else { "stay {place}" }
      )
    }
  })
}

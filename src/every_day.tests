// Checks the story after every move of the walk.
import ./cat_words { refusal_line }
import ./comparison
import ./errand_words { doing_line }
import ./errands { Errand, needs_of }
import ./evening { tell_evening }
import ./forecast
import ./house { Room, Thing, Who }
import ./interruptions { is_anybody_interrupted }
import ./matters { Matter, Outcome }
import ./page { clock_text, width }
import ./reader { Entry, entries }
import ./scenes { Scene }
import ./sunshine { hours_of_sun }
import ./talks { Talk }
import ./telling { doing_in, latest_hour_page }
import ./telltales { things_shown_in_use }
import ./walk { each_move }

fn things_in_use(scene: Scene) -> List<Thing> {
  scene.acts
    .filter(act => not act.deed.is_obstacle())
    .flat_map(act => needs_of(act.errand).map(need => need.thing))
}

test "the house always makes physical sense" {
  set_time_limit(120s)
  each_move(day => {
    for scene in day.scenes().last_items(2) {
      used = things_in_use(scene)
      expect Set.of(used).size == used.size
      expect not scene.acts.any(act => act.errand == :supper)
      match scene.cat {
        :on(thing) => {
          expect not used.has(thing)

          // The cat never snatches a thing from somebody who had begun with it.
          expect not is_anybody_interrupted(scene, day.scenes())
        }
        :knees(who) => {
          expect scene.after.person(who).is_seated and scene.after.person(who).place != :town
        }
        :basket => {}
      }
    }
  })
}

test "every errand, outcome and obstacle that was written can be reached" {
  set_time_limit(120s)
  var errands = Set<Errand>(), found = Set<Thing>(), held = Set<Who>()
  var outcomes = Set<(Matter, Outcome)>(), talk_counts = Set<Int>()
  each_move(day => {
    lived = day.scenes()
    for scene in lived.last_items(2) {
      for act in scene.acts {
        match act.deed {
          :begins => errands.add(act.errand)
          :finds_cat(thing) => found.add(thing)
          :is_held => held.add(act.person.who)
          :carries_on => {}
        }
      }
    }

    if day.is_over() {
      for matter in Matter.all { outcomes.add((matter, matter.outcome(lived))) }
      talk_counts.add(day.household().said.size)
    }
  })

  expect Errand.all.filter(errand => not errands.has(errand)) == [:supper]
  expect found.size == Thing.all.size and held.size == Who.all.size
  expect Matter.all
      .flat_map(matter => Outcome.all.map(outcome => (matter, outcome)))
      .filter(pair => not outcomes.has(pair))
    == []

  // No day has none: keeping Nell from her talk with Ruth sends her to Albert.
  expect talk_counts == Set.of([1, 2, 3, 4, 5, 6, 7])
}

test "every hour and every evening can be told, and fits the page" {
  set_time_limit(120s)
  each_move(day => {
    var page = latest_hour_page(day)
    if day.is_over() {
      tell_evening(edit page, day)
      comparison.tell_what_if(edit page, day, 0)
    } else {
      forecast.tell_plans(edit page, day)
    }

    expect page.lines.all(line => line.size <= width)
  })
}

// The report has no words for more sun. Only knees could bring it, since things stay in their
// rooms.
test "going without a nap never gets the cat more sun" {
  set_time_limit(120s)
  each_move(day => {
    if day.cat() is not :knees(_) { return }
    for number in 0..day.naps.size {
      expect hours_of_sun(day.without_nap(number).scenes()) <= hours_of_sun(day.scenes())
    }
  })
}

test "what's said in town agrees with how the day ends" {
  set_time_limit(120s)
  each_move(day => {
    lived = day.scenes()
    for scene in lived.last_items(2) {
      for matter in Matter.all {
        act = scene.acts[Int(matter.owner)]
        if act.deed == :begins and act.errand.gives_answer() {
          is_retold = doing_in(scene, matter.owner) != doing_line(act, [])
          expect is_retold == (matter.outcome(lived) == :saved)
        }
      }
    }
  })
}

test "a talk has its regret just when something has been given up" {
  set_time_limit(120s)
  regrets: List<(Talk, Matter, Str)> = [
    (:offer, :letter, "already posted it"),
    (:park, :cello, "takes an envelope"),
    (:edie, :cello, "goes white"),
    (:burden, :suitcase, "has signed for it"),
  ]

  each_move(day => {
    for scene in day.scenes().last_items(2) {
      for (talk, matter, regret) in regrets {
        if not scene.talks.has(talk) { continue }
        is_given_up =
          scene.after.person(matter.owner).has_answered and matter.outcome(day.scenes()) != :saved
        expect latest_hour_page(day).prose().contains(regret) == is_given_up
      }
    }
  })
}

test "nobody answers twice, and a second try goes to just those who missed their first" {
  set_time_limit(120s)
  chances: List<(Who, List<Errand>, Errand)> = [
    (:ruth, [:post], :address_again),
    (:nell, [:harbottles, :harbottles_early], :polish_again),
    (:albert, [:fairlawns], :suit_again),
  ]

  each_move(day => {
    if not day.is_over() { return }
    lived = day.scenes()
    for (who, first_chances, retry) in chances {
      acts = lived.map(scene => scene.acts[Int(who)])
      begun = acts.filter(act => act.deed == :begins).map(act => act.errand)
      expect begun.count(errand => errand.gives_answer()) <= 1
      expect acts.any(act => act.errand == retry) != begun.any(errand => first_chances.has(errand))
    }
  })
}

test "an errand's line names whoever does it, and nobody else" {
  set_time_limit(120s)
  each_move(day => {
    for scene in day.scenes().last_items(2) {
      for doer in Who.all {
        line = doing_in(scene, doer) else continue
        expect Who.all.filter(who => line.contains(who.label)) == [doer]
      }
    }
  })
}

// Visits all that the player can be told during the day, with the scene at the time in its margin.
fn each_entry(visit: fn(Entry, Scene)) {
  each_move(day => {
    told = entries(latest_hour_page(day))
    latest = copy day.scenes().last_items(2)
    expect Set.of(told.map(entry => entry.clock))
      == Set.of(latest.map(scene => clock_text(scene.time)))
    for scene in latest {
      for entry in told.filter(entry => entry.clock == clock_text(scene.time)) {
        visit(entry, scene)
      }
    }
  })
}

test "the player never reads of anyone using what the cat is on" {
  set_time_limit(120s)
  var seen = Set<(Text, Thing)>()
  each_entry((entry, scene) => {
    if scene.cat is :on(thing) and not entry.is_obstacle() and not entry.is_set_apart {
      seen.add((entry.text, thing))
    }
  })

  expect Thing.all.all(thing => seen.any(pair => pair.1 == thing))
  expect seen.keys().filter(((text, thing)) => things_shown_in_use(text).has(thing)) == []
}

// Those who are named together are in one room, and whoever speaks has a listener there. Those who
// are said to be alone in a room really are.
fn is_within_earshot(entry: Entry, scene: Scene) -> Bool {
  people = entry.people()
  is_speech = entry.has_speech() and not entry.is_obstacle()  // Anyone may address the cat.
  if people.size < 2 and not is_speech { return true }
  Room.all.any(room => {
    company = scene.after.who_is_in(room)
    company.size >= 2
      and people.all(who => company.has(who))
      and (not entry.text.contains(" are alone ")
        or (company == people and entry.text.contains(room.label)))
  })
}

test "the player never reads of anyone talking to somebody who isn't there" {
  set_time_limit(120s)
  var unheard = Set<Text>()
  each_entry((entry, scene) => {
    if not is_within_earshot(entry, scene) { unheard.add(entry.text) }
  })

  expect unheard.keys() == []
}

test "what's said to be holding up a talk really is" {
  set_time_limit(120s)
  each_entry((entry, scene) => {
    said = scene.after.said
    if entry.text.contains("a man who'd been through it") { expect not said.has(:bench) }
    if entry.text.contains("until somebody younger") { expect not said.has(:edie) }
    if entry.text.cut_text(" have something to say") is (pair, some(_)) {
      expect Talk.all.any(
        talk => talk.is_ready(said) and pair == "{talk.first.label} and {talk.second.label}"
      )
    }
  })
}

test "whoever comes for a thing finds the cat on that thing" {
  set_time_limit(120s)
  each_entry((entry, scene) => {
    if entry.text.cut_text(", and comes for ") is (_, some(found)) {
      expect scene.cat is :on(thing) and found == "{thing.label}. {refusal_line(thing)}"
    }
  })
}

// Tells what happened while the cat slept. It hears everything, and cares about none of it.
import ./cat_words { refusal_line, settling_line, spot_label }
import ./days { Day }
import ./dialogue
import ./errand_words { aim_of, doing_line }
import ./house { Room, Who }
import ./page { Page, listed, margin }
import ./people { Act }
import ./scenes { Scene }
import ./small_talk { new_company, small_talk_in }
import ./sunshine { is_in_the_sun }
import ./talks { Talk }

// Tells the day's latest hour.
pub fn tell_hour(edit page: Page, day: Day) {
  require not day.naps.is_empty()

  // What's told is this day's own latest hour.
  claim before tell_scene(_, told) {
    told.size > 2 * day.naps.size - 2 and told == day.scenes().first_items(told.size)
  }

  lived = day.scenes()
  first = lived.size - 2
  page.paragraph(nap_line(lived[first], lived.get(first - 1)))
  for count in first + 1..=lived.size { tell_scene(edit page, lived[..count]) }
}

fn nap_line(scene: Scene, previous: read Scene?) -> Text {
  if (previous?.cat else :basket) != scene.cat { return settling_line(scene.cat) }
  if scene.cat == :basket {
    return "You remain in the basket. Events are left to themselves."
  }

  if is_in_the_sun(scene) {
    return "You turn round once, and go on with {spot_label(scene.cat)}."
  }

  "The sun has moved on. You keep {spot_label(scene.cat)}, on principle."
}

spec fn are_together(lived: [Scene], a: Who, b: Who) -> Bool {
  lived.last() is some(scene) and scene.after.share_a_room(a, b)
}

// Tells the last of these scenes. Those before it say what is already old news.
fn tell_scene(edit page: Page, lived: [Scene]) {
  // People talk only when they share a room, whether it's small talk or one of the conversations.
  claim before dialogue.small_talk_line(small_talk) {
    are_together(lived, small_talk.first, small_talk.second)
  }

  claim before dialogue.weather_line(talk, _) { are_together(lived, talk.first, talk.second) }
  claim before dialogue.talk_lines(talk, _) {
    are_together(lived, talk.first, talk.second) and lived[lived.size - 1].talks.has(talk)
  }

  // No small talk is told if it came up earlier in the day.
  claim before dialogue.small_talk_line(small_talk) {
    every at in 0..lived.size - 1, room: Room { small_talk_in(room, lived, at) != small_talk }
  }

  scene = lived[lived.size - 1]
  previous = lived.get(lived.size - 2)
  said = scene.said_before()
  var lines = scene.acts
    .sorted_by(act => not act.deed.is_obstacle())
    .filter_map(act => act_line(act, previous?.acts[Int(act.person.who)], said))

  lines.extend(Room.all.filter_map(room => company_line(room, lived)))
  if lines.is_empty() {
    lines.push(
      if scene.talks.is_empty() {
        "Everyone goes on as they were. So do you."
      } else {
        "Nobody leaves."
      }
    )
  }

  page.gap()
  page.timed(scene.time, lines)
  for talk in scene.talks { tell_talk(edit page, talk, lived) }
}

fn tell_talk(edit page: Page, talk: Talk, lived: [Scene]) {
  :room(room) =
    lived[lived.size - 1].after.person(talk.first).place else panic("a talk is in a room")
  page.gap()
  page.hang(margin, "{talk.first.label} and {talk.second.label} are alone {room.within()}.")
  for line in dialogue.talk_lines(talk, lived) { page.hang(margin, line) }
}

// Remarks on people who have just come together in this room, and have no conversation. Small talk
// that came up earlier in the day is left out, with nothing in its place.
fn company_line(room: Room, lived: [Scene]) -> Text? {
  now = lived.size - 1
  match small_talk_in(room, lived, now) {
    some(small_talk) if small_talk.is_a_repeat(lived, now) => none
    some(small_talk) => dialogue.small_talk_line(small_talk)
    none => weather_line_in(room, lived, now)
  }
}

// The weather comes up whenever new company keeps two people from their conversation.
fn weather_line_in(room: Room, lived: [Scene], now: Int) -> Text? {
  company = new_company(room, lived, now)
  talk = try Talk.all.first_where(talk => {
    talk.is_ready(lived[now].after.said) and company.has(talk.first) and company.has(talk.second)
  })

  others: List<Text> = company.filter(who => not talk.involves(who)).map(who => who.label)
  dialogue.weather_line(talk, listed(others))
}

fn act_line(act: Act, previous: Act?, said: [Talk]) -> Text? {
  name = act.person.who.label
  aim = aim_of(act.errand)
  match act.deed {
    :begins | :carries_on => doing_line(act, said)
    :finds_cat(thing) => "{name} means to {aim}, and comes for {thing.label}. {refusal_line(thing)}"
    :is_held if previous?.deed != :is_held =>
      "{name} means to {aim}, but that would involve standing up. It's out of the question."
    :is_held if previous?.errand != act.errand => "{name} can't {aim} either. You are still there."
    :is_held => none
  }
}

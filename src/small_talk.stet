// When small talk comes up: two people have just been left alone, and have no conversation to have.
import ./house { Room, Who }
import ./scenes { Scene }
import ./talks { Talk }

// The two are in Who's order, and `waiting` is the next conversation that they have yet to have.
// Each SmallTalk has a line of its own in dialogue.stet.
pub data SmallTalk { first: Who, second: Who, waiting: Talk? }

// Those who come together in this room in scene number `at`, unless they have a conversation.
pub fn new_company(room: Room, lived: [Scene], at: Int) -> List<Who> {
  company = lived[at].after.who_is_in(room)
  if lived.get(at - 1) is some(earlier) and earlier.after.who_is_in(room) == company { return [] }
  if lived[at].talks.any(talk => company.has(talk.first)) { return [] }
  company
}

// The small talk that comes up there and then, whether or not it's told.
pub fn small_talk_in(room: Room, lived: [Scene], at: Int) -> SmallTalk? {
  [first, second] = new_company(room, lived, at) else return none
  waiting = Talk.all.first_where(talk => {
    talk.involves(first) and talk.involves(second) and not lived[at].after.said.has(talk)
  })

  SmallTalk { first, second, waiting }
}

// Whether it came up anywhere before scene number `now`.
pub fn SmallTalk.is_a_repeat(self, lived: [Scene], now: Int) -> Bool {
  for at in 0..now {
    if Room.all.any(room => small_talk_in(room, lived, at) == self) { return true }
  }

  false
}

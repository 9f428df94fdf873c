// Half an hour of the whole household: everyone acts, and then those who are alone together talk.
import ./house { Place, Room, Spot, Time, Who, breakfast_time, half_hour }
import ./people { Act, Person }
import ./talks { Talk }

pub type Household { pub readonly time: Time, people: [Person; 4], pub readonly said: List<Talk> }
  claim every who: Who { @people[Int(who)].who == who }

pub fn Household.at_breakfast() -> Household {
  Household {
    time: breakfast_time,
    people: [
      Person.at_breakfast(:ruth),
      Person.at_breakfast(:martin),
      Person.at_breakfast(:nell),
      Person.at_breakfast(:albert),
    ],
    said: [],
  }
}

pub fn Household.person(self, who: Who) -> Person { @people[Int(who)] }

pub spec fn Household.share_a_room(self, a: Who, b: Who) -> Bool {
  a != b and @person(a).place is :room(room) and @person(b).place == :room(room)
}

pub fn Household.who_is_in(self, room: Room) -> List<Who> {
  Who.all.filter(who => @person(who).place == :room(room))
}

pub fn Household.are_alone(self, talk: Talk) -> Bool {
  claim result
    == (@share_a_room(talk.first, talk.second)
      and every who: Who { who == talk.second or not @share_a_room(talk.first, who) })

  place = @person(talk.first).place
  place != :town and Who.all.all(who => (@person(who).place == place) == talk.involves(who))
}

// The narration is made from these.
pub type Scene {
  pub readonly time: Time,
  pub readonly cat: Spot,
  pub readonly acts: [Act; 4],
  pub readonly talks: List<Talk>,
  pub readonly after: Household,
}
  // Everyone ends up as their act left them.
  claim every who: Who { @after.person(who) == @acts[Int(who)].person }
  // Nobody uses a thing while the cat is on it.
  claim if @cat is :on(thing) {
    every act in @acts { not act.uses(thing) }
  }
  // People talk only when they share a room.
  claim every talk in @talks {
    @acts[Int(talk.first)].person.place is :room(room)
      and @acts[Int(talk.second)].person.place == :room(room)
  }

pub fn Scene.new(before: Household, cat: Spot) -> Scene {
  claim result.time == before.time and result.cat == cat
  claim result.after.time == before.time + half_hour

  // What each person does depends on nothing but their own plan, the time and the cat.
  claim every who: Who {
    result.acts[Int(who)] == before.person(who).act(before.time, cat)
      and result.after.person(who) == result.acts[Int(who)].person
  }

  // Nobody moves a sleeping cat.
  claim if cat is :knees(who) { result.after.person(who).place == before.person(who).place }

  // A talk happens as soon as it can, is remembered, and never happens again.
  claim every talk: Talk {
    result.talks.has(talk) == (talk.is_ready(before.said) and result.after.are_alone(talk))
  }

  claim result.after.said == before.said + result.talks
  claim every talk in result.talks { not before.said.has(talk) }

  time = before.time
  acts = [
    before.people[0].act(time, cat),
    before.people[1].act(time, cat),
    before.people[2].act(time, cat),
    before.people[3].act(time, cat),
  ]

  people = [acts[0].person, acts[1].person, acts[2].person, acts[3].person]
  var after = Household { time: time + half_hour, people, said: before.said }
  talks = Talk.all.filter(talk => talk.is_ready(before.said) and after.are_alone(talk))
  after.said.extend(talks)
  Scene { time, cat, acts, talks, after }
}

pub fn Scene.said_before(self) -> List<Talk> { @after.said.filter(talk => not @talks.has(talk)) }

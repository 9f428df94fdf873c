// What one person does with half an hour. Nothing here knows about the other people or what has
// been said, so only the cat can bend a plan.
import ./errands { Errand, first_errand, needs_of, put_on_by, second_try }
import ./house { Place, Spot, Thing, Time, Who, half_hour }

pub type Person {
  pub readonly who: Who,
  pub readonly plan: Errand,
  pub readonly has_begun: Bool = false,
  pub readonly place: Place,
  pub readonly is_seated: Bool = false,
  pub readonly has_answered: Bool = false,
  pub readonly wearing: Thing? = none,
}
  claim if @has_begun { @place == @plan.place and @is_seated == @plan.is_seated }
  claim if @has_begun and @plan.gives_answer() { @has_answered }

pub type Deed =
  | begins
  | carries_on
  | finds_cat(Thing)  // They came for the thing, and spent the half hour looking at the cat.
  | is_held           // They meant to get up, but the cat is on their knees.

// What somebody did about an errand in one half hour, and how that left them.
pub data Act { errand: Errand, deed: Deed, person: Person }

pub fn Deed.is_obstacle(self) -> Bool {
  claim result == (self is not :begins | :carries_on)

  self is :finds_cat(_) | :is_held
}

pub spec fn Act.uses(self, thing: Thing) -> Bool {
  @deed is :begins | :carries_on and needs_of(@errand).any(need => need.thing == thing)
}

// Their plan is the errand after this one, or its second try if they still owe their answer.
spec fn Person.has_moved_on_from(self, errand: Errand) -> Bool {
  match second_try(errand.next) {
    some(retry) if not @has_answered => @plan == retry
    else => @plan == errand.next
  }
}

pub fn Person.at_breakfast(who: Who) -> Person {
  claim result.plan == first_errand(who) and not result.has_begun and not result.has_answered
  claim result.place == :room(:kitchen) and not result.is_seated and result.wearing is none

  Person { who, plan: first_errand(who), place: :room(:kitchen) }
}

// Whether they're wearing this thing or in the middle of using it, so that the cat can't get at it.
pub fn Person.has_got(self, thing: Thing) -> Bool {
  @wearing == thing or (@has_begun and @plan.needs(thing))
}

fn Person.take_up(self, errand: Errand) -> Person {
  plan = if @has_answered { errand } else { second_try(errand) else errand }
  Person { ..self, plan, has_begun: false }
}

pub fn Person.act(self, now: Time, cat: Spot) -> Act {
  claim result.errand == @plan and result.person.who == @who

  // Nobody uses a thing while the cat is on it.
  claim if cat is :on(thing) { not result.uses(thing) }

  // Nobody moves a sleeping cat.
  claim if cat == :knees(@who) {
    result.person.place == @place and result.person.is_seated == @is_seated
  }

  // They sit just if their errand is done sitting, and stand to look at the cat.
  claim if result.deed != :is_held {
    result.person.is_seated == (result.deed is :begins | :carries_on and @plan.is_seated)
  }

  // An obstacle is real, and is discovered in person.
  claim if result.deed is :finds_cat(thing) {
    cat == :on(thing) and @plan.needs(thing) and result.person.place == :room(thing.room)
  }

  // They're held just when they'd have to get up, and finish what they were doing until then.
  claim (result.deed == :is_held) == (cat == :knees(@who) and not @has_begun)

  // Whoever finds the cat on what they need turns to their fallback.
  claim if result.deed is :finds_cat(thing) {
    needs_of(@plan).any(need => need.thing == thing and result.person.plan == need.fallback)
  }

  // Whoever is held waits until the errand's time is up. They then turn to its fallback, or move on
  // if it has none.
  claim if result.deed == :is_held {
    if now + half_hour < @plan.until {
      result.person == self
    } else if needs_of(@plan).first() is some(need) {
      result.person.plan == need.fallback
    } else {
      result.person.has_moved_on_from(@plan)
    }
  }

  // Without an obstacle, they keep to their errand until it's time for the next one.
  claim if result.deed is :begins | :carries_on {
    result.person.place == @plan.place
      and if now + half_hour < @plan.until {
        result.person.plan == @plan
      } else {
        result.person.has_moved_on_from(@plan)
      }
  }

  // An errand is begun, and so told, before it's carried on.
  claim if result.deed is :begins | :carries_on { (result.deed == :carries_on) == @has_begun }
  claim result.person.has_begun
    == (result.deed is :begins | :carries_on and now + half_hour < @plan.until)

  // An answer is given by getting to town with it, and in no other way. It's never taken back.
  claim result.person.has_answered
    == (@has_answered or (result.deed == :begins and @plan.gives_answer()))
  claim if result.person.has_answered != @has_answered { result.person.place == :town }

  // The cardigan is put on by changing into it, and is never taken off. Nothing else is kept on.
  claim result.person.wearing
    == if @plan == :changing and result.uses(:cardigan) { :cardigan } else { @wearing }

  errand = @plan
  needs = needs_of(errand)
  is_time_up = now + half_hour >= errand.until

  if cat == :knees(@who) and not @has_begun {
    // They wait while there's still time for the errand, and then give it up.
    person = if is_time_up { @take_up(needs.first()?.fallback else errand.next) } else { self }
    return Act { errand, deed: :is_held, person }
  }

  if needs.first_where(need => cat == :on(need.thing)) is some(wanted) {
    place: Place = :room(wanted.thing.room)
    person = Person { ..@take_up(wanted.fallback), place, is_seated: false }
    return Act { errand, deed: :finds_cat(wanted.thing), person }
  }

  busy = Person {
    ..self,
    has_begun: true,
    place: errand.place,
    is_seated: errand.is_seated,
    has_answered: @has_answered or errand.gives_answer(),
    wearing: put_on_by(errand) else @wearing,
  }

  Act {
    errand,
    deed: if @has_begun { :carries_on } else { :begins },
    person: if is_time_up { busy.take_up(errand.next) } else { busy },
  }
}

// Nobody is psychic: unless they run into the cat, they act as if it were in its basket.
pub proof fn an_undiscovered_cat_changes_nothing(person: Person, now: Time, cat: Spot) {
  claim person.act(now, cat).deed.is_obstacle() or person.act(now, cat) == person.act(now, :basket)
  claim not person.act(now, :basket).deed.is_obstacle()
}

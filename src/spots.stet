// Where each spot is, which are free, and which the cat is offered.
import ./house { Room, Spot, Who, every_spot, sunlit_room }
import ./scenes { Household, Scene }

// The free spots in the sunlit room, then where the cat already is, and then the basket.
pub fn spots_on_offer(household: Household, cat: Spot) -> List<Spot> {
  var spots = free_spots(sunlit_room(household.time), household)
  spots.push_unique(cat)
  spots.push_unique(:basket)
  spots
}

fn free_spots(room: Room, household: Household) -> List<Spot> {
  claim every spot: Spot { result.has(spot) == is_free_in(room, spot, household) }

  every_spot.filter(spot => is_in(room, spot, household) and is_free(spot, household))
}

// Knees go where their owner does, and the basket is in no room.
pub fn is_in(room: Room, spot: Spot, household: Household) -> Bool {
  match spot {
    :basket => false
    :on(thing) => thing.room == room
    :knees(who) => household.person(who).place == :room(room)
  }
}

// Whether the cat could lie down here, sun or no sun, without disturbing anybody.
pub fn is_free(spot: Spot, household: Household) -> Bool {
  claim result == (spot == :basket or any room: Room { is_free_in(room, spot, household) })

  match spot {
    :basket => true
    :on(thing) => not Who.all.any(who => household.person(who).has_got(thing))
    :knees(who) => household.person(who).is_seated and household.person(who).place != :town
  }
}

// The spot is in this room, and is a thing that nobody is using or wearing, or the knees of
// somebody sitting. The claims check the functions above against this, so it mustn't call them.
pub spec fn is_free_in(room: Room, spot: Spot, household: Household) -> Bool {
  match spot {
    :basket => false
    :on(thing) => thing.room == room and every who: Who {
      not (household.person(who).has_begun and household.person(who).plan.needs(thing))
        and household.person(who).wearing != thing
    }
    :knees(who) => household.person(who).place == :room(room) and household.person(who).is_seated
  }
}

// A cat that lies down where it's free interrupts nobody: whoever is in the middle of an errand
// carries on with it, and whoever is under the cat stays sitting in a room.
pub proof fn a_free_spot_interrupts_nobody(before: Household, spot: Spot, who: Who) {
  require is_free(spot, before)
  claim if Scene.new(before, spot) returns scene {
    (not before.person(who).has_begun or scene.acts[Int(who)].deed == :carries_on)
      and (spot != :knees(who)
        or (scene.after.person(who).is_seated and scene.after.person(who).place != :town))
  }
}

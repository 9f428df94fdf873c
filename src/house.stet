// The fixed facts of the house: its clock, rooms, people and things, and where the sun falls.

// Minutes since midnight. People act each half hour, and the cat stirs each hour.
pub type Time = Int where 0 <= it <= 24 * 60

pub const half_hour = 30
pub const hour = 60
pub const breakfast_time = 8 * hour
pub const supper_time = 18 * hour

pub table Room | label: Str {
  hall         | "the hall"
  kitchen      | "the kitchen"
  study        | "the study"
  parlour      | "the parlour"
  landing      | "the landing"
  attic        | "the attic"
  shed         | "the shed"
}

pub fn Room.within(self) -> Text {
  if self == :landing { "on {@label}" } else { "in {@label}" }
}

// Town isn't a room, so two people who are both out don't meet.
pub type Place = room(Room) | town

pub table Who | label: Str {
  ruth        | "Ruth"
  martin      | "Martin"
  nell        | "Nell"
  albert      | "Albert"
}

// A thing's room is where it's kept, and so where the cat can lie on it.
pub table Thing | room: Room | label: Str {
  coat          | :hall      | "the coat"
  boots         | :hall      | "the boots"
  bag           | :hall      | "the shopping bag"
  bread_bin     | :kitchen   | "the bread bin"
  newspaper     | :kitchen   | "the newspaper"
  recipe_book   | :kitchen   | "the recipe book"
  letter        | :study     | "the letter"
  homework      | :study     | "the homework"
  typewriter    | :study     | "the typewriter"
  music         | :parlour   | "the sheet music"
  wireless      | :parlour   | "the wireless"
  jigsaw        | :parlour   | "the jigsaw"
  cello         | :parlour   | "the cello case"
  laundry       | :landing   | "the laundry"
  suitcase      | :landing   | "the suitcase"
  cardigan      | :landing   | "the cardigan"
}

// Where the cat can sleep. The basket is in nobody's way, and never in the sun.
pub type Spot = basket | on(Thing) | knees(Who)

// A menu lists the free spots in this order.
pub const every_spot: List<Spot> =
  Thing.all.map(thing => Spot.on(thing)) + Who.all.map(who => Spot.knees(who)) + [Spot.basket]

pub fn sunlit_room(time: Time) -> Room {
  match time / hour {
    9 | 10 => :kitchen
    11 | 12 => :study
    13 | 14 => :parlour
    15 | 16 => :landing
    else => :hall
  }
}

expect sunlit_room(breakfast_time) == :hall
expect sunlit_room(10 * hour + half_hour) == :kitchen
expect sunlit_room(11 * hour) == :study

test "the sun reaches every thing at some time of day" {
  var lit = Set<Room>()
  for time in breakfast_time..supper_time by hour { lit.add(sunlit_room(time)) }
  expect Thing.all.all(thing => lit.has(thing.room))
}

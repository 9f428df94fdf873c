// How much sun the cat has had, which is the figure that matters.
import ./house { hour, sunlit_room }
import ./scenes { Scene }
import ./spots { is_in }

pub fn is_in_the_sun(scene: Scene) -> Bool {
  is_in(sunlit_room(scene.time), scene.cat, scene.after)
}

// An hour counts if its first half is spent in the sun.
pub fn hours_of_sun(lived: [Scene]) -> Int {
  lived.count(scene => scene.time % hour == 0 and is_in_the_sun(scene))
}

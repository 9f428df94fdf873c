// A check that the tests of played days and of supposed days share.
import ./scenes { Scene }

// Whether, in this scene of the day, the cat keeps somebody from an errand that they had begun.
pub fn is_anybody_interrupted(scene: Scene, lived: [Scene]) -> Bool {
  scene.acts.any(act => {
    act.deed.is_obstacle() and lived.any(earlier => {
      earlier.time < scene.time
        and earlier.acts.any(done => done.errand == act.errand and done.deed == :begins)
    })
  })
}

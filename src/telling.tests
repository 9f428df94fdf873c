// What the player is told of a day, for several modules' tests.
import ./days { Day }
import ./errand_words { doing_line }
import ./house { Who }
import ./narration
import ./page { Page }
import ./scenes { Scene }

pub fn latest_hour_page(day: Day) -> Page {
  var page = Page.new()
  narration.tell_hour(edit page, day)
  page
}

// The line for the errand that they begin in this scene, if they begin one.
pub fn doing_in(scene: Scene, who: Who) -> Text? {
  doing_line(scene.acts[Int(who)], scene.said_before())
}

// The conversation with the player: a line comes in, and a page goes out.
import ./cat_words { spot_label }
import ./commands { Command }
import ./comparison
import ./days { Day, NapCount }
import ./evening
import ./forecast
import ./hints
import ./house { Spot, sunlit_room }
import ./narration
import ./page { Page, capitalized, clock_text, listed }

pub type Game { pub readonly day: Day, pub readonly is_finished: Bool = false }

pub fn Game.new() -> Game { Game { day: Day.new() } }

pub fn Game.opening(self) -> Page {
  var page = Page.new()
  page.paragraph("THE CAT IS ON IT")
  page.paragraph(
    "You are the cat. Nobody in this house would ever move you while you're asleep, and you are always asleep."
  )
  page.paragraph(
    "There are four of them. Ruth opens the tins, and has had a letter that she keeps rereading. Martin leaves for the office every morning, and comes back smelling of ducks. Nell, their daughter, has been measuring her cello. Albert, Ruth's father, has been quietly packing."
  )
  page.paragraph(
    "They have arranged the day so as to be alone together as little as possible. This is no concern of yours. You are following the sun."
  )
  page.paragraph(
    "(Type a number or a name to sleep there for an hour, \"listen\" to hear their plans, or \"help\".)"
  )
  @tell_prompt(edit page)
  page
}

pub fn Game.respond(edit self, line: Str) -> Page {
  // The line is obeyed once, as it was understood, and nothing else is done or said.
  claim Game.obey.calls.size == 1
  claim before Game.obey(game, command) {
    game == old self and commands.parse(line) returned command
  }

  claim any Game.obey(game, _) returned answer { self == game and result == answer }

  @obey(commands.parse(line, @day.spots(), @day.cat()))
}

fn Game.obey(edit self, command: Command) -> Page {
  // The cat's only power is choosing where to sleep. The player may also go back, or start over.
  claim match command {
    :sleep(spot) => if not (old @day).is_over() and (old @day).spots().has(spot) {
      @day.naps == old @day.naps + [spot]
    } else {
      @day == old @day
    }
    :back(some(first)) => @day.naps == (old @day.naps).first_items(first)
    :back(none) => @day.naps == (old @day.naps).first_items(max(old @day.naps.size - 1, 0))
    :again => @day.naps.is_empty()
    else => @day == old @day
  }

  // Until the player leaves, the game remembers nothing but the day.
  claim command == :quit or self == Game { ..old self, day: @day }

  // After supper, "what if" is answered for the day that was played and the hour that was asked.
  claim before comparison.tell_what_if(_, day, first) {
    command == :what_if(first) and day == old @day and day.is_over()
  }

  claim if command is :what_if(_) and @day.is_over() {
    any comparison.tell_what_if(answer, _, _) returned _ { result == answer }
  }

  // So is "without".
  claim before comparison.tell_without(_, day, number) {
    command == :without(number) and day == old @day and day.is_over()
  }

  claim if command is :without(_) and @day.is_over() {
    any comparison.tell_without(answer, _, _) returned _ { result == answer }
  }

  // A hint is about the day that's being played, and the goal that was asked about.
  claim before hints.tell_standings(_, day) { command == :hint(none) and day == old @day }
  claim before hints.tell_hint(_, day, goal) { command == :hint(goal) and day == old @day }

  var page = Page.new()
  match command {
    :sleep(spot) => @sleep(edit page, spot)
    :what_if(_) | :without(_) if not @day.is_over() =>
      page.paragraph("It's too early to wonder. Ask after supper.")
    :what_if(first) => comparison.tell_what_if(edit page, @day, first)
    :without(number) => comparison.tell_without(edit page, @day, number)
    :hint(none) => hints.tell_standings(edit page, @day)
    :hint(some(goal)) => hints.tell_hint(edit page, @day, goal)
    :back(named) => @go_back(edit page, named)
    :look => @tell_prompt(edit page)
    :listen => @listen(edit page)
    :again => @start_over(edit page)
    :help => tell_help(edit page)
    :quit => @quit(edit page)
    :unclear =>
      page.paragraph("You ignore that, as you would anything. (Try \"look\" or \"help\".)")
  }

  page
}

fn Game.sleep(edit self, edit page: Page, spot: Spot) {
  if not @day.sleep(spot) {
    page.paragraph(why_not(@day, spot))
    return
  }

  narration.tell_hour(edit page, @day)
  if @day.is_over() { evening.tell_evening(edit page, @day) }
  @tell_prompt(edit page)
}

fn Game.go_back(edit self, edit page: Page, named: NapCount?) {
  first = first_nap_to_take_back(@day, named) else {
    page.paragraph("You haven't slept that far.")
    return
  }

  @day = @day.as_of(first)
  page.paragraph("You must have dreamt it.")
  @tell_prompt(edit page)
}

// The nap that was named, or else the latest. It's none if no such nap has been slept.
fn first_nap_to_take_back(day: Day, named: NapCount?) -> NapCount? {
  match named {
    some(number) if number < day.naps.size => number
    none if not day.naps.is_empty() => day.naps.size - 1
    else => none
  }
}

fn Game.listen(self, edit page: Page) {
  if @day.is_over() {
    page.paragraph("Cutlery.")
    return
  }

  forecast.tell_plans(edit page, @day)
  @tell_prompt(edit page)
}

fn Game.start_over(edit self, edit page: Page) {
  @day = Day.new()
  page.paragraph("It's morning. For a cat, it is always the same one.")
  @tell_prompt(edit page)
}

fn Game.quit(edit self, edit page: Page) {
  @is_finished = true
  page.paragraph("You leave, without saying why.")
}

fn Game.tell_prompt(self, edit page: Page) {
  if @day.is_over() {
    page.paragraph(
      "The day is over. Ask \"what if\" you had slept in the basket (or \"what if 2\", from two o'clock on), take a \"hint\", go \"back\", go round \"again\", or \"quit\"."
    )
    return
  }

  time = @day.time()
  sun = sunlit_room(time)
  page.paragraph("It's {clock_text(time)}. The sun is {sun.within()}. Where will you sleep?")
  for at, spot in @day.spots() {
    stay = if spot == @day.cat() { " (stay)" } else { "" }
    page.row(["{at + 1}  {spot_label(spot)}{stay}", demand_note(@day, spot)], column_width: 30)
  }
}

fn demand_note(day: Day, spot: Spot) -> Text {
  names: List<Text> = forecast.who_would_mind(day, spot).map(who => who.label)
  if names.is_empty() { return "" }
  if spot is :knees(_) {
    "{listed(names)} will want to get up"
  } else {
    "wanted by {listed(names)}"
  }
}

fn why_not(day: Day, spot: Spot) -> Text {
  if day.is_over() {
    return "The sun has gone, and the day with it. (Try \"again\".)"
  }

  sun = sunlit_room(day.time())
  match spot {
    :on(thing) if thing.room == sun =>
      "Somebody has got {thing.label} already. One doesn't scuffle."
    :on(thing) => "{capitalized(thing.label)} would be {thing.room.within()}, and the sun isn't."
    :knees(who) => "{who.label} isn't sitting {sun.within()}, and so has no knees to speak of."
    :basket => panic("the basket is always on offer")
  }
}

fn tell_help(edit page: Page) {
  page.paragraph(
    "Each hour, choose somewhere to sleep in the sunlit room. Whoever needs what you're lying on will do something else instead, and whoever you're lying on will stay put. Two people who are left alone in a room may finally talk."
  )
  page.gap()
  page.hang("  2, or coat  ", "sleep there for an hour")
  page.hang("  stay        ", "sleep on where you are, sun or no sun")
  page.hang("  basket      ", "sleep in nobody's way")
  page.hang("  listen      ", "hear everyone's plans and fallbacks; takes no time")
  page.hang("  look        ", "see the choices again")
  page.hang("  what if     ", "after supper, compare the day with one in the basket")
  page.hang("  what if 2   ", "the same, going to the basket at two o'clock")
  page.hang("  without 9   ", "the same, with just the nine o'clock nap in the basket")
  page.hang("  hint        ", "see what's safe, lost or still open; takes no time")
  page.hang("  hint Ruth   ", "where to sleep for Ruth's sake, or anyone else's")
  page.hang("  hint all    ", "where to sleep for a happy ending")
  page.hang("  back        ", "take back the last nap")
  page.hang("  back 11     ", "take back the eleven o'clock nap, and all later ones")
  page.hang("  again       ", "start the day over")
  page.hang("  quit        ", "leave")
}

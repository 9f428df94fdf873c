// What people say when they're alone together, and what they nearly say.
import ./matters { Matter }
import ./scenes { Scene }
import ./small_talk { SmallTalk }
import ./talks { Talk }

// Ends a talk's title in a report, as in "Martin and Albert, about park benches".
pub table topic(talk: Talk) -> Str {
  :bench      => "park benches"
  :job        => "the office"
  :offer      => "the marine station"
  :park       => "the price of a cello"
  :rock_pools => "rock pools"
  :edie       => "Edie"
  :burden     => "being in the way"
}

// The talk's paragraphs. `lived` ends with the scene that it happens in.
pub fn talk_lines(talk: Talk, lived: [Scene]) -> List<Text> {
  match talk {
    :bench => [
      "\"Which bench?\" says Albert. Martin says he doesn't know what he means.",
      "\"When the foundry let me go, I had the one by the bandstand. Eleven weeks, with sandwiches.\"",
      "\"By the duck pond,\" says Martin, eventually. \"Since the third.\"",
      "\"Draughty. Tell Ruth, lad. Her mother never minded about the job. She minded about the sandwiches.\"",
      "There were ducks all this time, and he brought back nothing.",
    ]
    :job => [
      "\"There isn't any office,\" says Martin. \"Well, there is. I'm just not in it.\"",
      "Ruth asks how long. He tells her. \"I have been ironing those shirts,\" she says, and then something is muffled by one of them.",
      "\"So there's nothing to keep us here,\" she says slowly. \"Martin, I've had a...\" But that will take another half hour alone.",
      "Neither of them has mentioned how this affects the tins.",
    ]
    :offer => [
      "Ruth tells Martin that the marine station on Skerra wants her for three years, to count limpets. \"I thought you couldn't leave the office.\"",
      "\"I've left it extremely,\" says Martin. \"Ruth, I can look at ducks anywhere.\"",
      if is_lost(:letter, lived) {
        "\"I've already posted it,\" she says. \"I said no.\" They look at the clock, as though it might help."
      } else {
        "She laughs until she has to hold on to something. You fold one ear down."
      },
    ]
    :park => [
      "\"I go through the park on Tuesdays, Dad,\" says Nell. \"I've seen you. It's all right. Mr Harbottle says he'll give nine hundred for the cello.\"",
      if is_lost(:cello, lived) {
        "\"Don't you dare,\" says Martin. She takes an envelope out of her pocket, and he stops."
      } else {
        "\"Don't you dare,\" says Martin, in a voice that he has never even used about you and the butter. \"I would sooner sell the roof.\""
      },
      "Somebody's nose runs. It isn't yours.",
    ]
    :rock_pools => [
      "\"I read your letter,\" says Nell. \"I didn't know you knew things.\"",
      "Ruth says that it was all a long time ago, and then talks about rock pools for twenty minutes, with her hands.",
      "\"Whatever happens,\" says Nell, \"don't ever say you stayed because of me.\"",
      "You wake briefly at the word \"prawn\".",
    ]
    :edie => [
      "\"You always go out when I play,\" says Nell. \"I know I'm not very good.\"",
      "\"You hurry the same bar that Edie did,\" says Albert. \"It was her cello. I go to the shed because I can hear it from there, and nobody can see my face.\"",
      if is_lost(:cello, lived) {
        "Nell goes white. She asks about the suitcase, to change the subject, and says that he has to tell Mum."
      } else {
        "After a while Nell asks about the suitcase, and says that he has to tell Mum, or she will."
      },
      "You remember Edie. She dropped things, on purpose, mostly ham.",
    ]
    :burden => [
      "\"There's a room come free at Fairlawns,\" says Albert. \"You'd have one less to think about.\"",
      "\"I like thinking about you,\" says Ruth. \"You stupid, stupid old man. Wherever I live, you live. Who do you suppose would do the tomatoes?\"",
      if is_lost(:suitcase, lived) {
        "He says that he has signed for it. She says that they'll see about that."
      } else {
        "Albert gets out his handkerchief, and finds a great deal to do with it."
      },
      "Imagine worrying about being in the way.",
    ]
  }
}

fn is_lost(matter: Matter, lived: [Scene]) -> Bool { matter.outcome(lived).is_lost() }

// If a conversation is waiting, the line gives a clue to what it needs.
pub fn small_talk_line(small_talk: SmallTalk) -> Str {
  match (small_talk.first, small_talk.second, small_talk.waiting) {
    (:ruth, :martin, some(:job)) => "Ruth asks how things are at the office. \"Oh, you know,\" says Martin. He would have to hear it from a man who'd been through it, first."
    (:ruth, :martin, none) => "Martin bumps his head against Ruth's. So they can be taught."
    (:ruth, :nell, none) => "Nell asks Ruth whether limpets have faces. It seems that they do."
    (:ruth, :albert, some(:burden)) => "\"Ruth,\" says Albert, and then, \"it looks like rain.\" He won't say it until somebody younger makes him."
    (:ruth, :albert, none) => "Ruth picks a thread off Albert, and goes on picking after it's gone."
    (:martin, :nell, none) => "Nell leans on Martin in passing, as you would on a table leg."
    (:martin, :albert, none) => "Martin and Albert say nothing, side by side. It's nearly feline."
    (:nell, :albert, none) => "Albert hums a bar at Nell, too fast. She hums it back."
    else => panic("no other talk keeps two people waiting when they're alone")
  }
}

// For two people whose conversation is ready, but who aren't alone.
pub fn weather_line(talk: Talk, others: Str) -> Text {
  "{talk.first.label} and {talk.second.label} have something to say, but not in front of {others}. The weather is gone into."
}

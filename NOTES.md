# Notes

## Open questions about the spec

None.

## Rules that must always hold

1. Nobody uses a thing while the cat is on it, even in a supposed day. Wearing the cardigan counts.
2. Nobody moves a sleeping cat: whoever is under it stays where they are.
3. Nobody changes a plan until they have come to the cat's room and found it in their way.
4. People talk only when they share a room, small talk included, and nobody has the same
   conversation twice. No line of small talk is told twice in one day.
5. The comparison day differs from yours only through where the cat slept.
6. The cat's only power is choosing where to sleep. Looking, listening, asking and taking a hint
   change nothing. `again` and `back` are the player's powers, and nobody in the house remembers.
7. A hint is never wrong. Whoever keeps taking any spot suggested for an open goal achieves it by
   supper. No choice of naps achieves a lost goal or misses a safe one.
8. After going back, the game answers every line exactly as if only the naps that were kept had ever
   been slept.
9. After `without`, the game answers every line as if it had never been asked.
10. Until the hour that `without` names, the two days are the same.
11. After their first sentences, `without 5` and `what if 5` give the same report.

## Other rules that a player would notice

- There is no chance in the game: every day starts the same way, and nothing is saved.
- The cat may settle only in the sunlit room, but may always sleep on where it is, or go to the basket.
- Once Martin has changed into his cardigan, he wears it until supper. Every other thing, even the coat
  or the boots, is free as soon as the errand that needs it has ended.
- Knees are on offer only when their owner is sitting in the sunlit room.
- Finding the cat on a thing costs half an hour in that room. The fallback then goes ahead, even if
  the cat has left.
- Someone under the cat waits until their errand's time is up, and then gives it up for its first
  fallback, or for their next errand if it has none.
- Whether or not a sentence says so, Ruth needs her bag for every trip to town, Martin his coat (unless
  he's in the mackintosh), and Albert his boots, which he needs for the shed too.
- Nell's sarabande needs both the sheet music and the cello, and she has a fallback for each.
- A conversation needs its two people alone. Town isn't a room, and someone who only picks a thing up
  on their way out doesn't count as being in the room.
- A conversation never changes where anyone goes or what they use, only what they say when they get
  there: Ruth goes to the post office either way, but writes yes instead of no.
- Small talk is the line for two people who have just been left alone with no conversation to have. Each
  line is told the first time that it comes up in a day, and is then left out, with nothing in its
  place. A different line for the same two is still told. "The weather is gone into" may recur.
- Speaking to the cat, or to a stranger in town, isn't talking, and anyone may do it.
- Martin tells Ruth about his job only after talking to Albert, and she tells him about her letter
  only in a later half hour. Albert talks to Ruth only after talking to Nell.
- Ruth, Nell and Albert each give up something when they take their answer to town, unless the right
  conversation came first. Whoever misses their first chance to go has one more, late in the day.
- The hour of a `what if` may be in figures or words, and has to be one when a nap begins, so `9pm` and
  `2.30` make an unclear line. Before supper, a question that would be answered is told that it's too
  early, and any other is an unclear line.
- `what if` lists the errands and conversations that your day never had. One that merely comes earlier
  or later goes unmentioned.
- `without` is answered only after supper, and its hour is spelled as for `back`. With no hour, a time
  when no nap begins, or other words, as in `without to 9`, it's an unclear line at any time of day.
- A hint's goal is named by `all`, the person, the thing, or both as in `Ruth's letter`. Anything else,
  even `hint the letter`, is an unclear line.
- A hint for an open goal names every spot that wouldn't lose it, in menu order, or says that anywhere
  will do.
- The number after `back` is always a time, spelled any way that `what if` accepts, so `back 1` is one
  o'clock. A nap that hasn't been slept is refused. A time when no nap begins is an unclear line, and so
  are other words, as in `back to the basket` or `undo 11`.

# Notes

## Open questions about the spec

None.

## Rules that must always hold

1. Nobody uses a thing while the cat is on it, even in a supposed day. Wearing the cardigan counts.
2. Nobody moves a sleeping cat: whoever is under it stays where they are.
3. Nobody changes a plan until they have come to the cat's room and found it in their way.
4. People talk only when they share a room, small talk included. No conversation is had twice in one
   day, and no line of small talk is told twice.
5. A supposed day differs from yours only through where the cat slept. So the two are the same until
   the hour that you ask about, and `without 5` and `what if 5` give the same report after their first
   sentences.
6. The cat's only power is choosing where to sleep, and the game remembers nothing but its naps. After
   looking, listening, asking or taking a hint, it answers every line as if you hadn't. `back` and
   `again` are the player's powers, and it then answers as if only the naps that were kept had ever
   been slept.
7. A hint is never wrong. Whoever keeps taking any spot suggested for an open goal achieves it by
   supper. No choice of naps achieves a lost goal or misses a safe one.

## Other rules that a player would notice

### Errands

- Finding the cat on a thing costs half an hour in that room. The fallback then goes ahead, even if
  the cat has left.
- Whether or not a sentence says so, Ruth needs her bag for every trip to town, Martin his coat (unless
  he's in the mackintosh), and Albert his boots, which he needs for the shed too.
- Nell's sarabande needs both the sheet music and the cello, and she has a fallback for each.
- Ruth, Nell and Albert each give up something when they take their answer to town, unless the right
  conversation came first. Whoever misses their first chance to go has one more, late in the day.

### Talk

- Town isn't a room, and someone who only picks a thing up on their way out doesn't count as being in
  the room.
- A conversation never changes where anyone goes or what they use, only what they say when they get
  there: Ruth goes to the post office either way, but writes yes instead of no.
- Martin tells Ruth about his job only after talking to Albert, and she tells him about her letter
  only in a later half hour. Albert talks to Ruth only after talking to Nell.
- Small talk is the line for two people who have just been left alone with no conversation to have. If
  it comes up again, nothing is told in its place. A different line for the same two is still told, and
  "The weather is gone into" may recur.
- Speaking to the cat, or to a stranger in town, isn't talking, and anyone may do it.

### Typed lines

- An hour may be in figures or words, and is spelled the same way for `what if`, `without` and `back`.
  It has to be one when a nap begins, so `9pm` and `2.30` make an unclear line.
- `without` needs an hour, and `back` may have one, with or without "to". Other words make an unclear
  line, as in `without to 9`, `back to the basket` or `undo 11`. Unlike a bare `what if`, these two
  overlook a stray "in" or "the", as in `without 2 in the` or `back to the 2`.
- The number after `back` is always a time, so `back 1` is one o'clock. A nap that hasn't been slept is
  refused.
- Before supper, a `what if` or a `without` that would be answered is told that it's too early. Any
  other is an unclear line at any time of day.
- A hint's goal is named by `all`, the person, the thing, or both as in `Ruth's letter`. Anything else,
  even `hint the letter`, is an unclear line. If no spot would lose an open goal, the hint says that
  anywhere will do.

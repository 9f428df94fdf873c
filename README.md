# The Cat Is on It

This is a short puzzle game for the terminal. You are a cat, and your only power is choosing where to
sleep.

Nobody in this house would ever move a sleeping cat. Lie on a coat, a letter or someone's knees, and
they'll have to do something else, somewhere else, perhaps with someone they've been avoiding. There
are seven conversations waiting to happen, and three people who are about to give something up for
nothing.

Four things can be put right by supper: Martin's job, Ruth's letter, Nell's cello and Albert's suitcase.
A happy ending is all four in one day. There is no chance in the game, so every day starts the same
way, and nothing is saved.

## Playing a day

Build the game and start it:

    stet build
    tmp/main

A day is ten naps, from eight until six. Each hour, you choose a spot by typing its number or its name:

    It's 8:00. The sun is in the hall. Where will you sleep?
      1  the coat                   wanted by Martin
      2  the boots                  wanted by Albert
      3  the shopping bag           wanted by Ruth
      4  the basket (stay)

You may settle in the sunlit room, sleep on where you are, or go to the basket. The cat settles before
anyone acts. So you can take a thing that somebody is just about to use, but not one that they're
already using or wearing, and you can take somebody's knees only if they're already sitting there.

The game reads and prints whole lines, so a day can also be piped in. This one has ten naps, and then
asks what would have happened had you slept in the basket:

    printf '%s\n' coat newspaper basket letter typewriter \
      basket basket basket basket basket 'what if' | tmp/main

Here is some of what it prints. Each `...` stands for lines that are left out.

    You pull the coat off its chair and lie in it. It smells of park bench.

     8:00  Martin means to leave for the office, and comes for the coat. He
             lifts one sleeve, sees your ear move, and lays it down again.
    ...
           Martin and Albert are alone in the shed.
           "Which bench?" says Albert. Martin says he doesn't know what he
             means.
    ...
    Six o'clock. You wake, of your own accord. Supper is fish pie. You are given
    the skin, which is the point of it.

    Martin has two helpings. He hasn't set his alarm.
    ...
    Suppose that you had slept in the basket all day.
    ...
                              As it was               In the basket
      Martin's job            owned up to             pretended
      Ruth's letter           no                      no
      Nell's cello            sold                    sold
      Albert's suitcase       staying                 leaving
      Conversations           5                       1
      Supper                  fish pie                fish pie
      Hours of sun            4                       0

    You would have had less sun. It doesn't bear thinking about.

That day puts two of the four things right. You can do better.

## What you can type

| Type | To |
|-|-|
| `1`, `coat` or `sleep on the coat` | sleep there for an hour |
| `stay` | sleep on where you are, sun or no sun |
| `basket` | sleep in nobody's way |
| `listen` | hear everyone's plans and fallbacks, which takes no time |
| `look` | see the choices again |
| `hint` | see what's safe, lost or still open, and which nap settled it |
| `hint Ruth`, `hint letter` | learn where to sleep for Ruth's letter, and likewise for the other three |
| `hint all` | learn where to sleep for a happy ending |
| `back`, `go back` or `undo` | take back the last nap, even after supper |
| `back 11` or `go back to eleven` | take back the eleven o'clock nap, and all later ones |
| `what if` | after supper, compare the day with one spent in the basket |
| `what if 2` | do the same, going to the basket at two o'clock |
| `without 9` | do the same, with just the nine o'clock nap in the basket |
| `again`, `help`, `quit` | start over, list the commands, or leave |

### Hints

The four things and the happy ending are the five goals. A goal is *safe* if every way of finishing the
day achieves it, *lost* if none does, and otherwise *open*. A plain `hint` gives away no spot. A hint
for an open goal names every spot that wouldn't lose it, and a hint for a lost goal says how far to go
`back`. Hints take no time, and work after supper too.

### Asking after supper

`what if` and `without` each suppose another day. They list the errands that your day never had, and the
conversations that only one of the two days had. One that merely comes earlier or later goes
unmentioned.

`without` shows what one nap did by itself, since your other naps stay where you took them. Now and
then a later one is impossible as its hour begins, because somebody would have got the thing already, or
wouldn't have been sitting down. That hour goes to the basket too, and you're told so. A nap that's
merely out of the sun is kept, and one on knees follows their owner to any room.

`what if` always supposes the basket, all day or from some hour on. It answers two kinds of question,
and ignores any other:

- You may ask a bare `what if` or `what would have happened`, or add only an hour. The hour may have
  "from" or "at" before it, and "on", "onward" or "onwards" after it.
- You may name the basket, in words that the game knows, so long as you don't give an hour along with
  "just", "only" or "nap".

That rule goes by the words, and not by their sense. So `what if I had slept in the basket at 9` is
answered for 9:00 on, even if you meant one nap, while `what if I'd just stayed in the basket from 2` is
ignored. An answer's first sentence says which day it supposes.

## What's proved, and what's only tested

These rules are proved, for any choice of naps:

- Nobody uses a thing while the cat is on it.
- People change their plans only on an obstacle, and nobody moves a sleeping cat.
- People talk only when they share a room, and no conversation is repeated.
- A supposed day differs from yours only through the cat's choices.
- The cat's only power is choosing where to sleep.
- The search behind a hint is never wrong.
- Going back leaves no trace.

The proofs are mostly about what happens in the house. Understanding what you type, and putting what
happened into words, are only tested. So is much of what's in the tables of errands and conversations.
It isn't proved that the game never panics. A few conditions, such as that an evening is told only of a
finished day, are checked as it runs.

### Where each proof stops

**Things.** It's proved that nobody does an errand that needs what the cat is on, and that no errand's
sentence shows that thing in use. Going out counts as using the boots, bag or coat that's taken along. A
thing is taken to be put back as soon as its errand ends, except for the cardigan, which Martin keeps on
until supper. It's proved that he never wears it while the cat is on it, even in a supposed day. The
proof reads a sentence by the lists of words in src/telltales.stet, so it would miss a use that's put in
other words. The rest of an hour's page, and that each sentence names the right person, are only tested.

**Plans.** It's proved that people act as if the cat were in its basket until they run into it. Whoever
finds it on a thing that they need turns to their fallback. Whoever is under it waits until their
errand's time is up, and then turns to its first fallback, or moves on if it has none. Ruth, Nell and
Albert give their answers only in town, never take them back, and use a second chance just if they still
owe one. How each ends follows from the answer, the talk, and which came first. It's only tested which
errands give an answer, which talk saves what, that nobody answers twice, and that everyone who misses a
first chance comes to a second.

**Talk.** It's proved that a conversation happens just when its two people are alone in a room, it
hasn't been had, and any that it waits for has. The words of a conversation, of small talk and of talk
about the weather are fetched only for two people who share a room. Small talk that came up earlier in
the day is never fetched again. It's only tested when small talk comes up, that it's told the first
time, and that no two pieces have the same words. The test that the printed page agrees with all this
knows speech only by a few verbs, such as "says" and "asks", or by two names in one line.

**Supposed days.** It's proved that `what if` and `without` compare your day with the one that's
described above, for the hour that the game picks out of your question, and that asking changes nothing.
Each hour of either clock stands for the right nap or for none. Two days are the same for as long as
their naps are, and a nap that `without` keeps interrupts no errand. Picking out the hour, turning other
questions away, what the report says, and that the other day never has more sun are only tested. Reports
are checked against really playing the other day. Where no player could, because a nap is out of the sun
or on knees that aren't on offer, only the naps and a few examples are checked.

**The cat's power.** It's proved that the spots on offer are exactly those described above, and that
choosing one before supper adds that nap. No other command changes the day, except for going back or
starting over. People sit just during an errand that's done sitting, or while the cat keeps them there.
It's only tested where the sun is at each hour, and that whoever is told of as sitting counts as seated.

**Hints.** It's proved that a goal is found to be safe, lost or open just when it is, despite the
search's shortcuts, and that the nap that's picked out is the one that settled it. The spots for an open
goal are exactly those on offer that wouldn't lose it, in menu order. There's always one, and nothing is
open at supper, so following them achieves the goal. It's only tested that the goals mean what `what if`
says, and that all are open at breakfast. Reading the goal that you typed, and wording the hint, are
only tested too.

**Going back.** It's proved that `back` keeps exactly the naps before the one that it names, or all but
the last, and changes nothing if there's no such nap. Until you quit, the game remembers nothing but its
naps. Reading the hour that you typed, and what `back` prints, are only tested.

### How far the tests go

Many tests use *the walk*, which makes every move in every state that a player can bring the story to.
Where several days lead to one state, it follows just one of them, and it doesn't cover the days that
only `without` can suppose. It checks that every hour can be told and fits the page, that no two people
use one thing at once, that every errand and every fate can come about, and that the menu and `listen`
agree with what then happens. It also checks that what's told agrees with the earlier part of the day,
but by the lists of phrases in src/continuity.tests, so it would miss a slip in other words.

## The code

The modules are in src/, with their tests beside them.

- `house`, `errands` and `talks` are the household as tables.
- `people`, `scenes`, `spots`, `days`, `supposed_days`, `sunshine`, `small_talk` and `matters` are the
  rules.
- `situations`, `goals`, `prospects` and `standings` look ahead for the hints.
- `commands`, `hours`, `game` and `main` talk to the player.
- `telltales` and `wearing` only serve the checks, and the rest is the telling.

The walk is in src/walk.tests, and src/transcripts/ has sessions that are replayed to the letter. To
check a change, run `stet prove --thorough` and then `stet test --thorough --scripts`. NOTES.md has the
finer rules, and spoilers.

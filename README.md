# The Cat Is on It

A game for the terminal. You are a cat, and your only power is choosing where to sleep.

Nobody in this house would ever move a sleeping cat. Lie on a coat, a letter or someone's knees, and
they'll have to do something else, somewhere else, perhaps with someone they've been avoiding. There
are seven conversations waiting to happen, and three people who are about to give something up for
nothing. One day is enough to put it all right. Not that you care.

## Playing

    stet build
    tmp/main

A day is ten naps, from eight until six. Each hour you're offered the spots in the sunlit room:

    It's 8:00. The sun is in the hall. Where will you sleep?
      1  the coat                   wanted by Martin
      2  the boots                  wanted by Albert
      3  the shopping bag           wanted by Ruth
      4  the basket (stay)

| Type | To |
|-|-|
| `1`, `coat` or `sleep on the coat` | sleep there for an hour |
| `stay` | sleep on where you are, sun or no sun |
| `basket` | sleep in nobody's way |
| `listen` | hear everyone's plans and fallbacks, which takes no time |
| `look` | see the choices again |
| `what if` | after supper, compare the day with one spent in the basket |
| `what if 2` | the same, going to the basket at two o'clock |
| `without 9` | the same, with just the nine o'clock nap in the basket |
| `hint` | see what's safe, lost or still open, and which nap settled it |
| `hint Ruth`, `hint letter` | learn where to sleep for Ruth's letter, and likewise for the other three |
| `hint all` | learn where to sleep for a happy ending |
| `back`, `go back` or `undo` | take back the last nap, even after supper |
| `back 11` or `go back to eleven` | take back the eleven o'clock nap, and all later ones |
| `again`, `help`, `quit` | start over, list the commands, or leave |

`what if` always supposes the basket, all day or from some hour on. It answers two kinds of question,
and ignores any other:

- A bare `what if` or `what would have happened`, or one that adds only an hour. The hour may have
  "from" or "at" before it, and "on", "onward" or "onwards" after it.
- One that names the basket, in words that the game knows, unless it has an hour along with "just",
  "only" or "nap".

That rule goes by the words, and not by their sense. So `what if I had slept in the basket at 9` is
answered for 9:00 on, even if you meant one nap, while `what if I'd just stayed in the basket from 2` is
ignored. An answer's first sentence says which day it supposes. For one nap, ask `without`.

The cat settles before anyone acts. So you can take a thing that somebody is just about to use, but not
one that they're already using or wearing, nor the knees of somebody who is only about to sit down.

`without` shows what one nap did by itself, since your other naps stay where you took them. Now and
then a later one is impossible as its hour begins, because somebody would have got the thing already, or
wouldn't have been sitting down. That hour goes to the basket too, and you're told so. A nap that's
merely out of the sun is kept, and one on knees follows their owner to any room.

Four things can be put right by supper: Martin's job, Ruth's letter, Nell's cello and Albert's suitcase.
A happy ending is all four in one day. Each of these five goals is *safe* if every way of finishing the
day achieves it, *lost* if none does, and otherwise *open*. Hints take no time, and work after supper
too. A plain `hint` gives away no spot, and a hint for a lost goal says how far to go `back`.

It reads and prints whole lines, so a day can be piped in:

    printf '%s\n' coat newspaper listen quit | tmp/main

## What's proved, and where each proof stops

The proofs hold for any choice of naps. Where one stops, a test takes over. Several of those use *the
walk*, which makes every move in every situation that a player can reach. Where several days lead to
one situation, it follows just one of them. It doesn't cover those days that only `without` can suppose.

Throughout, a thing counts as *in use* during an errand that needs it, and the cardigan also from when
Martin changes into it until supper. Everything else is taken to be put back when its errand ends.

**Nobody uses a thing while the cat is on it.**

- Proved: nobody does an errand that needs what the cat is on, and no errand's sentence shows that
  thing in use. Going out counts as using the boots, bag or coat that's taken along, mentioned or not.
- The proof reads a sentence by the lists of words in src/telltales.stet, so it would miss a use that's
  put in other words.
- Proved: in every day, whether it's played or supposed, nobody wears the cardigan while the cat is on
  it. Whoever changes into it never takes it off.
- Only tested: that each sentence names the right person, and that no other line of an hour's page,
  outside a conversation or an obstacle, shows the cat's thing in use.

**Plans change only on an obstacle, and nobody moves a sleeping cat.**

- Proved: until people find the cat on a thing that they need, in its room, or have to get up from
  under it, they act just as if it were in its basket. Whoever finds it on a thing turns to their
  fallback. Whoever is under it stays where they are. If that keeps them from an errand, they wait
  until its time is up, and then turn to its fallback, or move on if it has none.
- Proved: Ruth, Nell and Albert each give their answer, about the letter, the cello or the suitcase,
  only by taking it to town, and never take it back. Whoever comes to a second chance tries again just
  if they still owe the answer. How each of the three ends follows from whether there was an answer,
  whether there was a talk, and which came first.
- Only tested: the tables that these rules read. That is, which errands give an answer, which talk
  saves what, that nobody answers twice, and that everyone who misses a first chance comes to a second.

**People talk only when they share a room.**

- Proved: each of the seven conversations happens just when its two people are alone in a room, it
  hasn't been had, and any that it waits for has. None is repeated later in the day. The words of a
  conversation, of small talk and of talk about the weather are only ever fetched for two people who
  share a room in the half hour that's being told.
- Proved: the words of a piece of small talk are never fetched if it came up earlier in the day.
- Only tested: when small talk comes up, that it's told the first time, and that no two pieces have the
  same words. Whole days are read back for that.
- Only tested: that the printed page agrees, that nobody speaks to an empty room in some other
  sentence, and that a sentence names the room that its people are really in. The test knows speech by
  a few verbs, such as "says" and "asks", or by two names in one line.

**The comparison day differs only through the cat's choices.**

- Proved: after supper, `what if` is answered for the day that you played and the hour that the
  game picks out of your question. Each hour of either clock, am or pm, stands for the right nap or for
  none. The other day has your naps before that hour, and the basket from then on. Two days are the
  same for as long as their naps are.
- Only tested: picking the hour out of what you typed, turning other questions away, and what the
  report says. For the best day and for generated ones, at every hour, the report is checked against
  really playing the other day.
- Proved: after supper, `without` is likewise answered for your day and the hour that's picked out,
  and asking changes nothing. The other day has the basket at that hour, and is the same as yours until
  then. Each later nap is where you took it, or in the basket if, as it begins, the thing is in use or
  the knees' owner isn't sitting in a room. A nap that's kept interrupts no errand that's under way.
  `without 5` supposes the same day as `what if 5`, and the same code reports on it.
- Only tested: again the typed hour and the words, including those about a nap that couldn't be taken,
  and that the other day never has more sun. For generated days the report is checked against really
  playing the other day, except where that has a nap out of the sun that no player could get to, or on
  knees that aren't on offer. There, only the naps and a few examples are checked.

**The cat's only power is choosing where to sleep.**

- Proved: the spots on offer are exactly the basket, where the cat already is, and, in the sunlit room,
  the things that nobody is using and the knees of whoever is sitting. Choosing one before supper adds
  that nap. No other command changes the day, except for going back or starting over. People sit just
  during an errand that's done sitting, or while the cat keeps them there.
- Only tested: where the sun is at each hour, and that an errand whose sentence says "sits" is one of
  those.

**A hint is never wrong.**

- Proved: a goal is found to be safe just if every way of finishing the day achieves it, and lost just
  if none does. The nap that's picked out is the first after which it was no longer open. The spots
  that are picked for an open goal are exactly those on offer that wouldn't lose it, in menu order.
  There's always one, and nothing is open at supper, so following them achieves the goal.
- Proved: the search's shortcuts are sound. Looking ahead gives just what really sleeping would, and a
  remembered answer holds for every day that comes to the same situation.
- Only tested: that the five goals mean what `what if` says, that all are open at breakfast, picking the
  goal out of what you typed, and putting the answer into words. Generated games do as the printed hints
  say, going back when told to, and have to read the good news at supper.

**Going back leaves no trace.**

- Proved: `back` keeps exactly the naps before the one that it names, or all but the last, and changes
  nothing if there's no such nap. Until you quit, the game remembers nothing but its naps, so it then
  answers as if you had never slept the others.
- Only tested: picking the hour out of what you typed, and what `back` itself prints.

## What else is only tested, or checked as it runs

The rest of the prose, the understanding of typed lines, the menu, `listen` and the evening's words are
only tested. The walk also checks that every hour can be told and fits the page, that no two people use
one thing at once, that every errand and every fate can come about, and that the menu and `listen`
agree with what then happens. It checks that what's told agrees with the earlier part of the day, by
the lists of phrases in continuity.tests. Among other things, no errand takes for granted what was never
done, or relies on what an earlier one has undone. A slip in other words would be missed.

It isn't proved that the game never panics. A few conditions, such as that an evening is told only of a
finished day, are checked as it runs.

## The code

In src/, `house`, `errands` and `talks` are the household as tables. `people`, `scenes`, `days` and
`matters` are the rules. `situations`, `goals`, `prospects` and `standings` look ahead for the hints.
`commands`, `game` and `main` talk to the player, and the rest is the telling, except for `telltales`,
which only serves the checks. The walk is in walk.tests, and src/transcripts/ has sessions that
main.tests replays to the letter.
NOTES.md has the finer rules, and spoilers.

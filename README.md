# The Cat Is on It

A game for the terminal. You are a cat, and your only power is choosing where to sleep.

Nobody in this house would ever move a sleeping cat. Lie on a coat, a letter or someone's knees, and
they'll have to do something else, somewhere else, perhaps with someone they've been avoiding. There
are seven conversations waiting to happen, and three people who are about to give something up for
nothing. One day is enough to put it all right. Not that you care.

## Playing

    stet build
    tmp/main

A day is ten naps, from eight until six. Each hour you're offered the spots in the sunlit room:

    It's 8:00. The sun is in the hall. Where will you sleep?
      1  the coat                   wanted by Martin
      2  the boots                  wanted by Albert
      3  the shopping bag           wanted by Ruth
      4  the basket (stay)

| Type | To |
|-|-|
| `1`, `coat` or `sleep on the coat` | sleep there for an hour |
| `stay` | sleep on where you are, sun or no sun |
| `basket` | sleep in nobody's way |
| `listen` | hear everyone's plans and fallbacks, which takes no time |
| `look` | see the choices again |
| `what if` | after supper, compare the day with one spent in the basket |
| `what if 2` | the same, going to the basket at two o'clock |
| `again`, `help`, `quit` | start over, list the commands, or leave |

It reads and prints whole lines, so a day can be piped in:

    printf '%s\n' coat newspaper listen quit | tmp/main

## What's proved

These hold of the simulation that the story is told from, for any choice of naps:

- Nobody does an errand that needs a thing while the cat is on it.
- Whoever has the cat on their knees stays where they are.
- People keep to their plans unless they find the cat on the thing that they need, in its room, or
  on their own knees. Until then they act just as if it were in its basket. Whoever finds it on a
  thing turns to their fallback.
- Two people have one of the seven conversations only when they share a room, and never repeat it
  later in the day.
- The comparison day has your naps up to the hour that you ask about, and the basket after that. Two
  days are the same for as long as their naps are.
- No command changes the day, except by adding a nap or starting over.

## What's only tested

The prose, the commands, the spots on offer, the endings and the comparison's report are only tested,
as is the table of who needs what. A test walks through every situation that a player can reach. It
checks that each can be told, that no two people use one thing at once, and that every errand, and
every fate of the letter, the cello and the suitcase, can come about. Whether a sentence mentions
only what its errand uses was checked by reading.

## The code

In src/, `house`, `errands` and `talks` are the household as tables. `people`, `scenes`, `days` and
`matters` are the rules. `commands`, `game` and `main` talk to the player, and the rest is the telling.
NOTES.md has the finer rules, and spoilers.

# Reviews

## 2027-01-08, at 3155ab4

Tried:

- 4,000 random days through the built program, against a separate model that shares only its tables.
  The menus, the hints, and the goals, conversations and sun in the table of every `what if` and
  `without` all agreed. Going back and replaying printed the same again. Nothing panicked.
- About fifty odd wordings and times, bytes that aren't text, a 50 MB line, a folder as input, and
  piping the game into itself.
- Reading a whole day, and the reports on days that only `without` can suppose, for sense.

In the inputs below, each word of a day is typed on its own line.

### Bugs, worst first

**1. `without` leaves the cat on the cardigan while Martin is wearing it.**

- Input: `basket` eight times, `cardigan`, `stay`, and then `without 4`.
- Right: without that nap, Martin puts the cardigan on at 4:00, and he never takes it off. So the 5:00
  nap can't be on it: nobody uses an object while the cat is on it (SPEC.md, and rule 1 in NOTES.md).
  README.md says that such an hour "goes to the basket too, and you're told so". That's what happens
  with the coat: "somebody would have got the coat already".
- Seen: the report has "4:00 Martin changes into his cardigan on the landing", but no sentence about
  the 5:00 nap, so that nap stands. The table isn't affected.

**2. `what if` takes some other questions for its own, and answers that instead.**

- Input: `coat newspaper recipe letter typewriter wireless jigsaw cardigan stay boots`, and then
  `what if I had spent just my 9:00 nap in the basket`, which is the game's own wording for one nap.
  Likewise `what if I had slept in the basket only at 9`, and `what if I had stayed at 9`, which asks
  about staying on the coat.
- Right: an unclear line. NOTES.md says that `what if` is for the basket, all day or from an hour, and
  that "a question about anything else" is ignored. The true answer about that one nap, which
  `without 9` gives, is that only Albert's suitcase is lost.
- Seen: all three get the report for "the basket from 9:00 on", in which the job, the letter, the cello
  and the suitcase are all lost. Its first sentence does say which day it supposes.

### For the owner to decide

- `without` can seem to contradict itself. After `basket` four times, `Nell`, and `stay` five times,
  `without 12` says "At 1:00, 2:00, 3:00, 4:00 and 5:00, Nell wouldn't have been sitting down", and
  then "5:00 Nell sits at the parlour window". It follows from the rule that the cat settles before
  anyone acts, but the player isn't told that rule.
- Both open questions in NOTES.md still stand. Under the first, the report on "just" one nap can be
  about six, as in that example. It says so, but TICKET.md keeps all the other naps.
- Under the second, the cat can return to a spot after hours in the basket, and the report doesn't say
  so. After `basket basket Albert`, and `stay` seven times, `without 10` gives up the naps from 11:00
  to 1:00. The cat is then back on his knees from 2:00, out of the sun, and so his suitcase is "still
  packed". No player could play that day.

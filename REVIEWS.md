# Reviews

## 2027-01-08, at 3155ab4

Tried:

- 4,000 random days through the built program, against a separate model that shares only its tables.
  The menus, the hints, and the goals, conversations and sun in the table of every `what if` and
  `without` all agreed. Going back and replaying printed the same again. Nothing panicked.
- About fifty odd wordings and times, bytes that aren't text, a 50 MB line, a folder as input, and
  piping the game into itself.
- Reading a whole day, and the reports on days that only `without` can suppose, for sense.

In the inputs below, each word of a day is typed on its own line.

### Bugs, worst first

**1. `without` leaves the cat on the cardigan while Martin is wearing it.**

- Input: `basket` eight times, `cardigan`, `stay`, and then `without 4`.
- Right: without that nap, Martin puts the cardigan on at 4:00, and he never takes it off. So the 5:00
  nap can't be on it: nobody uses an object while the cat is on it (SPEC.md, and rule 1 in NOTES.md).
  README.md says that such an hour "goes to the basket too, and you're told so". That's what happens
  with the coat: "somebody would have got the coat already".
- Seen: the report has "4:00 Martin changes into his cardigan on the landing", but no sentence about
  the 5:00 nap, so that nap stands. The table isn't affected.

**2. `what if` takes some other questions for its own, and answers that instead.**

- Input: `coat newspaper recipe letter typewriter wireless jigsaw cardigan stay boots`, and then
  `what if I had spent just my 9:00 nap in the basket`, which is the game's own wording for one nap.
  Likewise `what if I had slept in the basket only at 9`, and `what if I had stayed at 9`, which asks
  about staying on the coat.
- Right: an unclear line. NOTES.md says that `what if` is for the basket, all day or from an hour, and
  that "a question about anything else" is ignored. The true answer about that one nap, which
  `without 9` gives, is that only Albert's suitcase is lost.
- Seen: all three get the report for "the basket from 9:00 on", in which the job, the letter, the cello
  and the suitcase are all lost. Its first sentence does say which day it supposes.

### For the owner to decide

- `without` can seem to contradict itself. After `basket` four times, `Nell`, and `stay` five times,
  `without 12` says "At 1:00, 2:00, 3:00, 4:00 and 5:00, Nell wouldn't have been sitting down", and
  then "5:00 Nell sits at the parlour window". It follows from the rule that the cat settles before
  anyone acts, but the player isn't told that rule.
- Both open questions in NOTES.md still stand. Under the first, the report on "just" one nap can be
  about six, as in that example. It says so, but TICKET.md keeps all the other naps.
- Under the second, the cat can return to a spot after hours in the basket, and the report doesn't say
  so. After `basket basket Albert`, and `stay` seven times, `without 10` gives up the naps from 11:00
  to 1:00. The cat is then back on his knees from 2:00, out of the sun, and so his suitcase is "still
  packed". No player could play that day.

## 2027-01-08, at ffb2e44

The code hasn't changed since the review above, so its two bugs still stand. This one looked mostly at
whether the story agrees with itself, and at `listen`. Tried:

- Every move in each of the 2,147 situations that a player can reach before supper, through the built
  program. `listen`, the menu's notes on who wants a spot, and the reason for refusing each other spot
  all agreed with a separate model that shares the program's tables. Nothing panicked.
- The same moves again for each different set of earlier sentences, out of about thirty that might
  clash, making 25,000 in all. I looked among them for eighteen likely contradictions.
- In the model alone, `without` at every hour of all 6,303,852 days. The other day never has more sun.
- 106,000 reports on random days, looking for a false "Nobody would have done anything that they didn't
  do anyway". The table then differs only through conversations, which the report lists.
- About 100 typed lines, mostly names of spots. A real terminal with Ctrl-D, Windows line ends, a
  closed input and a full disk. 3,000 rounds of a nap, `hint`, `listen` and `back`, with steady memory.

In the inputs below, each word of a day is typed on its own line.

### Bugs, worst first

Both are small slips in the story. Neither changes a goal, a hint or the table.

**1. Ruth checks an address that the cat stopped her from copying.**

- Input: `basket` three times, `letter`, and `basket` six times.
- Right: at 11:30 "Ruth means to copy out the address", but the cat is on the letter, and she cleans
  the oven instead. She doesn't come back to it until 5:00, so she then has the address still to copy.
  README.md says that what's told is checked to agree with the earlier part of the day.
- Seen: "5:00 Ruth goes back to the study, and checks her envelope against the letter, twice." That's
  the day's first word of an envelope. She posts it at 5:30, without ever having addressed it.

**2. Albert hunts through a suitcase that he has emptied.**

- Input: `boots`, and `stay` nine times.
- Right: at 3:30 "Albert gets his best suit out of the suitcase, and then everything else", which is how
  the player learns that he's staying. Nothing is put back, so the suitcase should stay empty.
- Seen: at 5:00 he "puts on his best suit, and hunts through the suitcase for a tie", as if it were
  still packed.

### More inputs for the earlier review's bug 2

After the day that it gives, these should be unclear lines too. Neither names an hour.

- `what if I had spent one nap in the basket` is answered for "the basket from 1:00 on".
- `what if I had stayed up` is answered for "the basket all day".

### For the owner to decide

- `without` can move a nap to another room without saying so. Play
  `coat bread stay letter stay music stay laundry Ruth stay`, and ask `without 3`. The 4:00 nap was on
  Ruth's knees, on the sunlit landing. In the other day she's in the study, so the cat goes there, where
  no player could. The only sign is that two hours of sun are lost for one nap. NOTES.md allows it, but
  its second open question covers only `stay`, and TICKET.md says "where I really took them".
- Small talk is repeated word for word. After `basket` four times, `Nell`, `stay` four times and
  `basket`, "Nell asks Ruth whether limpets have faces" at 3:30, is told, and asks again at 5:30.
  Rule 4 in NOTES.md says that nobody has the same conversation twice, but may mean only the seven.

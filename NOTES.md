# Notes

## Rules that must always hold
1. A coconut is accepted when its stamps add up exactly to the rate for its weight with those stamps
   on, and at no other time.
2. No stamp is used twice, and none is lost.
3. Every deal can be finished from the drawer provided, and has just one answer.
4. No patch holds more than it has room for, and stamps that can fit are never refused.
5. A hint never misleads me, and following the hints always finishes the deal.
6. A line with a command that's mistyped or refused changes nothing, not even the notebook, and
   shows no hint, reveal or notes. Its reply is either true of the game that I'm left with, or
   begins by saying that nothing was done.
7. Only the stamps that I name go on or come off a coconut, and a peel never takes a stamp off one
   coconut when I said that it was on another. `look`, `hint`, `help`, `notes` and `reveal` move
   nothing.
8. The notebook is never wrong: its counts are exact, it never crosses off a way of the answer, and
   every settled stamp is where the answer has it. When nothing is still to find, only the answer is
   left.
9. The notebook gives away only its counts. Every way that it shows was found, and every need
   follows from those ways and my hints.
10. Commands that are obeyed on one line leave the stamps, the notebook and the count of hints just
    as they would on separate lines.
11. Nothing below a board was said about an earlier deal.

## Other rules
These are the ones that neither SPEC.md nor README.md gives.

### Deals
- Every deal has dead ends, which are ways to pay for one coconut that leave the rest impossible: at
  least 1 on easy, 3 on normal and 7 on hard.
- A deal's number is from 0 to 2^63 - 1.
- `new` drops the deal without asking, and keeps the level unless it's given one. Nothing is saved.

### Moves and hints
- A peel that names stamps and a coconut takes off just those stamps, and is refused unless they're
  all on it. If it also names a different coconut, it gets `Peel stamps off one coconut at a time,
  or name just the stamps.`, even after the finish. Only a complaint about an unknown word, coconut
  or stamp comes before that one.
- Hints are unlimited, and the ending says how many were taken.

### Typing and leaving
- Commands ignore case and small words such as "on". A comma or a plus sign counts as a space. A
  stamp is `12` or `12c`.
- A stick that says "off" or "from" is refused, and so is a peel that says "onto" or "to".
- The example of a move, in the opening and in a complaint, names a stamp that fits on A. After a
  line is taken back, it fits the board that I'm left with.
- Quitting or the end of the input exits with 0, unreadable input with 1, and a wrong option with 2.
  If output is lost the exit code is 101, and a closed pipe ends the game quietly, by SIGPIPE.

### Several commands on a line
- A semicolon needs no spaces around it. A part that's empty or only spaces is skipped, and if every
  part is, the line is a `look`. A part with only small words, commas or plus signs is a `look`, as
  such a line is.
- The board is drawn if any of the commands shows it. The commands' other lines keep their order,
  with nothing added between them. Those that go above the board come before the blank line that
  starts it.
- A count of accepted coconuts is left out if a later command on the line shows the board. The
  ending is never left out, so a `look` after the last move repeats it.
- `quit` prints the reply so far and leaves. The rest of the line isn't read, even if it's mistyped.
- Nothing after the first refusal is carried out, not even `quit`.
- Commands are numbered from 1, not counting skipped parts. A later command's complaint follows the
  line `Nothing on that line was done. At command 2, you would have been told:`, with its number.
- If that complaint would be "already in the post", and a move on the same line finished the deal,
  the reply is `Nothing on that line was done. The deal would be finished before command 2.` and
  then `To finish it, type the line again and stop before that command.`

### The notebook
- A way is made of the deal's stamps, wherever they are now. It's written cheapest first, as
  `8+14+26`. Ways are ordered by their first stamp's value, then their second's, and so on, and one
  that runs out comes first.
- A move finds each accepted coconut's way, whichever coconut was named, and even if it's crossed
  off. Each new one gets a line such as `Noted for B: 10+26.`, in the coconuts' order, just before
  the count of accepted coconuts or the ending.
- A hint settles its stamp for the coconut that needs it, or as a spare. A settled stamp keeps its
  place in the order of settling, and can still be stuck anywhere.
- A way, found or not, is crossed off if it has a stamp settled as a spare or for another coconut,
  or lacks one settled for its own. The other ways are left.
- After each move, hint or reveal, stamps are settled one after another until no more can be.
  Finishing a deal settles nothing by itself.
- `notes` shows no board. Each coconut's heading has its count, and lists its settled stamps,
  cheapest first. Its found ways follow. The last line lists the spares that hints have named,
  cheapest first, if there are any.
- A found way that's crossed off ends in `(no: A needs the 26c)`, `(no: the 17c is a spare)` or
  `(no: it lacks the 8c)`.
- `reveal A` says only that its way pays for A but may not be the answer. If there's none to find,
  it says so.
- A `reveal` that doesn't name just one of the deal's coconuts, and nothing else, gets `Name one
  coconut to reveal.`, even after the finish. So does `reveal A A`.

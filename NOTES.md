# Notes

## Open questions about the spec
None.

## Rules that must always hold
1. A coconut is accepted when its stamps add up exactly to the rate for its weight with those stamps
   on, and at no other time.
2. No stamp is used twice, and none is lost.
3. Every deal can be finished from the drawer provided, and has just one answer.
4. No patch holds more than it has room for, and stamps that can fit are never refused.
5. A hint never misleads me, and following the hints always finishes the deal.
6. A move that's refused, or a line that's mistyped, changes nothing, not even the notebook. Nor do
   the other commands on its line.
7. Only the stamps that I name go on or come off a coconut. `look`, `hint`, `help`, `notes` and
   `reveal` move nothing.
8. The notebook is never wrong: its counts are exact, it never crosses off a way of the answer, and
   every settled stamp is where the answer has it. When nothing is still to find, only the answer is
   left.
9. The notebook gives away only its counts. Every way that it shows was found, and every need
   follows from those ways and my hints.
10. Commands that are obeyed on one line leave the stamps, the notebook and the count of hints just
    as they would on separate lines.
11. A line with no semicolon gets just its one command's reply, with nothing added or left out.
12. A refused line shows no hint, reveal or notes. Its reply is either true of the game that I'm
    left with, or begins by saying that nothing was done.
13. Nothing below a board was said about an earlier deal.
14. A peel never takes a stamp off one coconut when I said that it was on another.

## Other rules
- A stamp never lies across two patches. The player names only the coconut, and the game shifts that
  coconut's other stamps if that makes room.
- A coconut needs the stamps that it carries in the deal's one answer.
- No two stamps in a deal have the same value, and two stamps are spare.
- In every deal's answer, the stamps' weight raises the rate of at least one coconut.
- Every deal has ways to pay for one coconut that leave the rest impossible: at least 1 on easy, 3
  on normal and 7 on hard.
- Sticking a stamp that's on another coconut moves it, and the game says so.
- The stamps on one line all go on, or none does.
- If a peel names stamps and a coconut, only those stamps come off, and it's refused unless they're
  all on that coconut.
- A peel that names a stamp and two or more different coconuts gets `Peel stamps off one coconut at
  a time, or name just the stamps.`, even after the finish. Only a complaint about an unknown word,
  coconut or stamp comes first.
- An accepted coconut can still be changed, until all are accepted. Then stick, peel, hint and
  reveal are refused, and `notes` still works.
- A hint names a stamp on the wrong coconut first, then a spare that's stuck on, and then a stamp in
  the drawer. It moves nothing. Hints are unlimited, and the ending says how many were taken.
- The example of a move, in the opening and after a mistyped one, names a stamp that fits on A,
  as it stands once the mistyped line is taken back.
- `new` drops the deal without asking, and keeps the level unless it's given one. It empties the
  notebook, even for the same deal. Nothing is saved.
- A deal's number is from 0 to 2^63 - 1, and a random one is from 1 to 99,999.
- Commands ignore case and small words such as "on". A comma or a plus sign counts as a space. A
  stamp is `12` or `12c`.
- A stick that says "off" or "from" is refused, and so is a peel that says "onto" or "to".
- Quitting or the end of the input exits with 0, unreadable input with 1, and a wrong option with 2.
  If output is lost the exit code is 101, and a closed pipe ends the game quietly, by SIGPIPE.

### Several commands on a line
- A semicolon separates commands, with or without spaces around it. They're carried out from left
  to right, and each sees what the one before it did.
- A part that's empty or only spaces is skipped, and if every part is, the line is a `look`. A part
  with only small words, commas or plus signs is a `look`, as such a line is.
- If any of the commands shows the board, it's drawn once, as it stands at the end of the line. The
  commands' other lines keep their order, with nothing added between them. Those of the commands
  before the line's last `new` go above the blank line that starts the board, and the rest below it.
- A count of accepted coconuts is left out if a later command on the line shows the board. The
  ending is never left out, so a `look` after the last move repeats it.
- `quit` prints the reply so far and leaves. The rest of the line isn't read, even if it's mistyped.
- The first refusal takes back the whole line. Nothing after it is carried out, not even `quit`, and
  a hint or a reveal before it is neither shown nor counted.
- Commands are numbered from 1, not counting skipped parts. If command 1 is refused, the reply is
  its complaint alone. A later one's complaint follows the line `Nothing on that line was done. At
  command 2, you would have been told:`, with its number.
- If that complaint would be "already in the post", and a move on the same line finished the deal,
  the reply is `Nothing on that line was done. The deal would be finished before command 2.` and
  then `To finish it, type the line again and stop before that command.`

### The notebook
- A way for a coconut is a set of the deal's stamps that fits it and pays for it exactly, wherever
  those stamps are now. It's written cheapest first, as `8+14+26`. Ways are ordered by their first
  stamp's value, then their second's, and so on, and one that runs out comes first.
- After every stick or peel, each accepted coconut's way is found, whichever coconut was named, and
  even if it's crossed off. Each new one gets a line such as `Noted for B: 10+26.`, in the coconuts'
  order, just before the count of accepted coconuts or the ending.
- A hint settles its stamp, for the coconut that needs it or as a spare. A settled stamp stays
  settled, keeps its place in the order of settling, and can still be stuck anywhere.
- A way, found or not, is crossed off if it has a stamp settled as a spare or for another coconut,
  or lacks one settled for its own. The other ways are left.
- Once all the ways left for a coconut are found, an unsettled stamp that's in all of them can be
  settled for it. After each move, hint or reveal, the cheapest such stamp of any coconut is
  settled, again and again until there's none. Finishing a deal settles nothing by itself.
- `notes` is free, and shows no board. Each coconut's heading counts its ways that are left and not
  found, and lists its settled stamps, cheapest first. Its found ways follow, in order. The last
  line lists the spares that hints have named, cheapest first, if there are any.
- A found way that's crossed off ends in `(no: A needs the 26c)`, `(no: the 17c is a spare)` or
  `(no: it lacks the 8c)`. Of the stamps that rule it out, that's the one settled earliest.
- `reveal A` finds the first of A's ways that's left and not found, says only that it pays for A but
  may not be the answer, and counts as one hint. If there's none, it says so and doesn't count.
- A `reveal` that doesn't name just one of the deal's coconuts, and nothing else, gets `Name one
  coconut to reveal.`, even after the finish. So does `reveal A A`.

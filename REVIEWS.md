# Reviews

## 2027-01-06, at ebb7e8b
No bug found. Two things that look deliberate could mislead a player, and are listed for the owner.

### For the owner to decide
All of these start from `tmp/main --level easy --deal 3`.

1. **A refused line is taken back without a word, and its complaint can be untrue of the game
   that's left.** This is the open question in NOTES.md.
   - Type `A 8 14 26`, and then try a way for B and take it off again, with `B 1 35; peel B`. The
     whole reply is `These coconuts are already in the post. Type new for more.` They aren't: `look`
     shows 1 of 2 accepted, and `notes` doesn't have 1+35. A player who types `new`, as told, drops
     the unfinished deal and its notebook, and never sees the ending. On separate lines, the same
     commands win the deal.
   - Type `A 8`, and then `peel A; peel 8`. The reply is `The 8c is already in the drawer.`, and the
     8c is still on A.

   Rule 6 asks for the line to be taken back, and the ticket for complaints to keep their wording,
   so neither is counted as a bug. Should the reply also say that nothing on the line was done?
2. **What was said about the old deal is printed under the new deal's board.** `hint; new easy 1`
   draws easy deal 1, and right below it says `Save the 26c for A, which needs it.` In that deal, B
   needs the 26c. The only sign is that `A fresh row of coconuts rolls in.` comes next. The ticket
   asks for this order, but rule 5 says that a hint never misleads. Should such lines stay?

### What was tried
- 600 random games, on all levels and with deal numbers up to 2^63 - 1, against a separate model
  that reads only the screen. In 90,000 commands, it agreed on the stamps, rates, room, remarks,
  hints, reveals, notes and endings. Each deal had one answer, two spares, its dead ends and a raised
  rate.
- 15,000 lines with semicolons, 8,275 of them refused, against the same commands on separate lines.
  The replies, the final boards and the notes were as NOTES.md says.
- Every deal from 0 to 99,999 on each level. All were dealt, the slowest in 0.22 s. None was drawn
  wider than 79 columns, and each complaint's example move could be played.
- The 14 given cases, which match byte for byte, and the README's example.
- Empty parts, CRLF, NUL, bytes that aren't UTF-8, odd spaces and numbers, `quit` and `new` in the
  middle of a line, commands after the finish, wrong options, and the game piped into itself.
- Single lines of up to 10 MB or a million commands. Each took under 0.4 s and about 256 MB at most.

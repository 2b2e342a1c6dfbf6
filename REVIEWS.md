# Reviews

## 2027-01-06, at ebb7e8b
No bug found. Two things that look deliberate could mislead a player, and are listed for the owner.

### For the owner to decide
All of these start from `tmp/main --level easy --deal 3`.

1. **A refused line is taken back without a word, and its complaint can be untrue of the game
   that's left.** This is the open question in NOTES.md.
   - Type `A 8 14 26`, and then try a way for B and take it off again, with `B 1 35; peel B`. The
     whole reply is `These coconuts are already in the post. Type new for more.` They aren't: `look`
     shows 1 of 2 accepted, and `notes` doesn't have 1+35. A player who types `new`, as told, drops
     the unfinished deal and its notebook, and never sees the ending. On separate lines, the same
     commands win the deal.
   - Type `A 8`, and then `peel A; peel 8`. The reply is `The 8c is already in the drawer.`, and the
     8c is still on A.

   Rule 6 asks for the line to be taken back, and the ticket for complaints to keep their wording,
   so neither is counted as a bug. Should the reply also say that nothing on the line was done?
2. **What was said about the old deal is printed under the new deal's board.** `hint; new easy 1`
   draws easy deal 1, and right below it says `Save the 26c for A, which needs it.` In that deal, B
   needs the 26c. The only sign is that `A fresh row of coconuts rolls in.` comes next. The ticket
   asks for this order, but rule 5 says that a hint never misleads. Should such lines stay?

### What was tried
- 600 random games, on all levels and with deal numbers up to 2^63 - 1, against a separate model
  that reads only the screen. In 90,000 commands, it agreed on the stamps, rates, room, remarks,
  hints, reveals, notes and endings. Each deal had one answer, two spares, its dead ends and a raised
  rate.
- 15,000 lines with semicolons, 8,275 of them refused, against the same commands on separate lines.
  The replies, the final boards and the notes were as NOTES.md says.
- Every deal from 0 to 99,999 on each level. All were dealt, the slowest in 0.22 s. None was drawn
  wider than 79 columns, and each complaint's example move could be played.
- The 14 given cases, which match byte for byte, and the README's example.
- Empty parts, CRLF, NUL, bytes that aren't UTF-8, odd spaces and numbers, `quit` and `new` in the
  middle of a line, commands after the finish, wrong options, and the game piped into itself.
- Single lines of up to 10 MB or a million commands. Each took under 0.4 s and about 256 MB at most.

## 2027-01-06, at 2400c0e
A second look at the same code, where the first review didn't go. No bug found. The two questions
above are still open, and here are two smaller ones.

### For the owner to decide
Both start from `tmp/main --level easy --deal 3`.

1. **`h` takes a hint, and nothing says so.** A player who types `h` for help, as `-h` is on the
   command line, gets `Save the 26c for A, which needs it.` That gives away part of the answer,
   settles the stamp, and makes the ending say `You took 1 hint.` A test expects this, so it's
   deliberate, but `help`, README.md and NOTES.md don't mention `h`. Nor do they mention `p`, `s`,
   `put`, `?`, `q` or `exit`, and the last two leave at once. Should `help` list the short forms, or
   should `h` mean help?
2. **A peel doesn't check which stamp is paired with which coconut.** Type `A 8` and `B 10 26`.
   `peel 8 off B` is refused with `The 8c is on A.`, and `peel 26 off A` with `The 26c is on B.` But
   `peel 8 off B and 26 off A` is obeyed without a remark: the 8c comes off A, and the 26c off B,
   which is no longer accepted. NOTES.md allows this, and only the named stamps move, though
   README.md says that a move does what its words say. Should such a line be refused?

### What was tried
- Earlier releases, built from the history. In 1,000 random games of 400 lines with no semicolon,
  every reply matched 4d38121's byte for byte. Without `notes`, `reveal` and the `Noted` lines, they
  also matched ce46131's, from before the notebook. `help` was left out.
- 30,000 random deal numbers of up to 63 bits, which gave the same boards as the first release,
  084dfd6. No two numbers gave the same board, nor did any of those around the powers of two.
- Every way of 1,500 deals from 100,000 up, 13,855 in all, found by a separate solver and typed in.
  Each was noted, in the right order, and only the answer was left. They included weights on a
  band's limit and 1g over, ways of one stamp and of five or more, and one way inside another.
- On the same deals, 778 finishes by one move that pays for two coconuts, and following the hints
  from a scrambled board. All 72,766 pictures had each stamp to scale, on the drawer's coconut.
- A real terminal: erasing, arrow keys, pasting, Ctrl-C, Ctrl-D in the middle of a line, Ctrl-S,
  stopping and resuming, resizing, hanging up, and non-blocking mode with a slow reader.
- Closed standard streams, input that comes a byte at a time, lines that end around a buffer's edge,
  20 spellings of the options, and about 80 ways that a person might phrase a command.
- Random deal numbers, from 2,000 starts and 50,000 `new`s. They were in range, and the `new`s
  were evenly spread.
- A session of a million lines, which used no more memory than a short one.

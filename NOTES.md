# Notes

## Open questions about the spec
- **Can stamps share a patch?** The spec doesn't say. Here they can, if their sizes add up to no
  more than the patch's. A stamp never lies across two patches.
- **Who chooses the patch?** Here the player names only the coconut. The game finds the patch, and
  shifts that coconut's other stamps if that makes room.
- **What does it mean that a coconut "needs" a stamp?** Here every deal has exactly one answer, so a
  coconut needs the stamps that it carries in that answer.
- **May a hint name a stamp that no coconut needs?** The spec's hints point out a stamp that another
  coconut needs. Here one can also say that a stuck stamp is a spare, since it may be in the way.
  The alternative is to name only needed stamps, and leave the player to find the spare.
- **Does the drawer have to end up empty?** Here it doesn't, and every deal has spare stamps.

## Rules that must always hold
1. A coconut is accepted when its stamps add up exactly to the rate for its weight with those stamps
   on, and at no other time.
2. No stamp is used twice, and none is lost.
3. Every deal can be finished from the drawer provided, and has just one answer.
4. No patch holds more than it has room for, and stamps that can fit are never refused.
5. A hint never misleads me, and following the hints always finishes the deal.
6. A move that's refused, or a line that's mistyped, changes nothing.
7. Only the stamps that I name go on or come off a coconut. `look`, `hint` and `help` move nothing.

## Other rules
- No two stamps in a deal have the same value, and two stamps are spare.
- In every deal's answer, the stamps' weight raises the rate of at least one coconut.
- Every deal has ways to pay for one coconut that leave the rest impossible: at least 1 on easy, 3
  on normal and 7 on hard.
- Sticking a stamp that's on another coconut moves it, and the game says so.
- The stamps on one line all go on, or none does.
- If a peel names stamps and coconuts, only those stamps come off. It's refused unless each stamp is
  on one of the coconuts, and each coconut has one of the stamps.
- An accepted coconut can still be changed, until all are accepted. Then stick, peel and hint are
  refused.
- A hint names a stamp on the wrong coconut first, then a spare that's stuck on, and then a stamp in
  the drawer. It moves nothing. Hints are unlimited, and the ending says how many were taken.
- The example of a move, in the opening and after a mistyped one, names a stamp that fits on A.
- `new` drops the deal without asking, and keeps the level unless it's given one. Nothing is saved.
- A deal's number is from 0 to 2^63 - 1, and a random one is from 1 to 99,999.
- Commands ignore case and small words such as "on". A comma or a plus sign counts as a space. A
  stamp is `12` or `12c`.
- A stick that says "off" or "from" is refused, and so is a peel that says "onto" or "to".
- Quitting or the end of the input exits with 0, unreadable input with 1, and a wrong option with 2.
  If output is lost the exit code is 101, and a closed pipe ends the game quietly, by SIGPIPE.

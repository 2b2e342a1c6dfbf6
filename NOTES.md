# Notes

## Open questions about the spec
- **Can stamps share a patch?** The spec doesn't say. Here they can, if their sizes add up to no
  more than the patch's. A stamp never lies across two patches.
- **Who chooses the patch?** Here the player names only the coconut. The game finds the patch, and
  shifts that coconut's other stamps if that makes room.
- **What does it mean that a coconut "needs" a stamp?** Here every deal has exactly one answer, so a
  coconut needs the stamps that it carries in that answer.
- **Does the drawer have to end up empty?** Here it doesn't, and every deal has spare stamps.

## Rules that must always hold
1. A coconut is accepted when its stamps add up exactly to the rate for its weight with those stamps
   on, and at no other time.
2. No stamp is used twice, and none is lost.
3. Every deal can be finished from the drawer provided.
4. No patch holds more than it has room for, and stamps that can fit are never refused.
5. A hint never misleads me, and following the hints always finishes the deal.
6. A move that's refused, or a line that's mistyped, changes nothing.

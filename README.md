# Stamps on a Coconut

A mental arithmetic puzzle for the terminal. Put exact postage on a row of bare coconuts, from one
shared drawer. Each stamp takes up scarce husk, and its weight can tip a coconut into a dearer rate.
A coconut can often be paid in several ways, but only one answer pays for them all, and it can be
found without guessing.

    stet build
    tmp/main                          # a random deal of three coconuts
    tmp/main --level easy --deal 3    # easy has two coconuts, normal three and hard four

In that second deal, type `A 8`, `B 10 26` and `hint`:

    RATES  up to 500g  up to 525g  up to 550g  up to 575g  heavier
                  20c         29c         36c         40c      48c

       _.-""""""-._        _.-""""""-._
     .'   o __ o   '.    .'   ^ () ^   '.
    | 3  . . .       |  | 2 [26]         |
    | 4 [  8   ]     |  | 5 [  10  ] .   |
    | 5  . . . . .   |  |                |
     '.     A      .'    '.     B      .'
       '-.______.-'        '-.______.-'
       575+6 = 581g       529+10 = 539g
     owes 48c, has 8c   owes 36c, has 36c
        40c short         ** ACCEPTED **

    DRAWER    1c  8c  10c  14c  17c  26c  35c
    size       2   4    4    5    5    2    3
    weight    7g  6g   7g  12g  13g   3g   7g
    stuck on   -   A    B    -    -    B    -

    Noted for B: 10+26.
    1 of 2 coconuts accepted.
    Peel the 26c off B: A needs it.

Each dotted row is a patch, with its size beside it. Stamps can share a patch if their sizes fit.

| Type | To |
|-|-|
| `A 8 14`, or `stick 8 14 on A` | stick stamps on a coconut. The game finds the patches |
| `peel 8`, `peel A`, `peel all` | put stamps back in the drawer |
| `hint` | be told of a stamp that a coconut needs, or a spare that's in the way |
| `notes` | see the ways to pay that you've found, and how many are still to find |
| `reveal A` | be told one more way to pay for A. It counts as a hint |
| `new`, `new hard`, `new hard 7` | start another deal. A level and a number always give the same one |
| `look`, `help`, `quit` | see the board, read the rules, or leave |
| `peel B; B 1 35; notes` | do several commands, from left to right, and get one reply |

A peel that names a stamp can name only one coconut, as in `peel 10 26 off B`. To peel from several
at once, name just the stamps, as in `peel 8 26`, or just the coconuts, as in `peel A B`.

Some commands have short forms or other words:

| Command | Also |
|-|-|
| `stick` | `s`, `put`, or no word at all |
| `peel` | `p` |
| `look` | an empty line |
| `help` | `h`, `?` |
| `quit` | `q`, `exit` |

A line with semicolons draws the board at most once, as it stands at the end. Whatever was said
before the line's last `new` comes above that board, and the rest below it.

If one of a line's commands is mistyped or refused, the whole line changes nothing. If that's the
first command, you get just its complaint. If it's a later one, the reply begins `Nothing on that
line was done.`, and says which command it was and why.

## The notebook
A way is a set of stamps that fits a coconut and pays for it exactly. You do the arithmetic, and the
game notes each way that you find. Type `A 14 26` and `notes` after the example above:

    A: 0 still to find; needs 8c, 14c, 26c
      8+14+26
    B: 1 still to find
      10+26 (no: A needs the 26c)

A stamp is settled when a hint names it, or when you've found all the ways that are left for a
coconut and it's in every one. Ways that disagree with a settled stamp are crossed off, and no
longer count as still to find. [NOTES.md](NOTES.md) has the exact rules.

## What's proved
The proofs cover what a command does to the game, once it has been read. They don't rule out a panic
or an endless search. Except where it says so below, writing the reply is only tested, and so is
reading the line: cutting it at its semicolons, finding the stamps and coconuts that it names, and
refusing a move that makes no sense, such as peeling a stamp that's in the drawer.

### Postage
- A coconut is accepted exactly when its stamps add up to the table's rate for its weight with those
  stamps on. A deal is finished exactly when every coconut is accepted.
- No stamp pays twice or goes missing: the coconuts and the drawer always add up to what was dealt.
- No patch holds more than it has room for. Stamps are refused for lack of room only if they can't
  fit, however the coconut's stamps are rearranged.

### Commands
- Sticking puts the stamps that you name on the coconut, and peeling puts them in the drawer. No
  other stamp goes on or comes off a coconut.
- A peel that names a stamp takes nothing off one coconut if it names another. Cutting the command
  into words, and telling what each word names, are only tested.
- `hint` and `reveal` change only the notebook and the count of hints. `notes`, `look` and `help`
  change nothing. `new` starts afresh, with an empty notebook.
- A line's commands are obeyed from left to right, up to the first `quit`. Each starts from what the
  one before it left, and follows the same rules as on a line of its own.
- A line is refused only if one of its commands is. Then the whole line changes nothing.
- A refused line's reply begins by saying that nothing was done, unless the game that you're left
  with refuses its first command. The rest of the reply's words are only tested.
- Once a command has been read, it's refused only for lack of room, or because it's a stick, a peel,
  a hint or a reveal after the deal is finished.

### Deals
- The drawer is cheapest first, and no two of its stamps have the same value.
- No deal has a second answer: however you finish it, the same stamps are on the same coconuts.
- No deal needs guessing. Keep crossing off the ways that use a stamp which another coconut can't do
  without. In whatever order you do it, each coconut ends up with one way.
- When the dealer draws a deal's number, it's from 1 to 99,999.

### Hints
- There's a hint until the deal is finished. Its stamp is out of place, and belongs where the hint
  says.
- A hint names a stamp that's on one coconut and needed by another, if there is one. Next come
  spares that are stuck on, and last, stamps in the drawer.
- From any position, there's room to do what each hint asks, and doing so finishes the deal within
  two hints for each stamp.

### Notes
- The count of ways still to find is exact. It counts, once each, all of a coconut's ways that are
  neither found nor crossed off.
- A way is found when a move leaves it on an accepted coconut, or when `reveal` picks it, and at no
  other time. The notebook lists just the found ways, in order.
- `reveal` picks the first way that's still to find, and counts as a hint. If there's none, it
  doesn't count.
- A stamp is settled when a hint names it, or when you've found all the ways that are left for a
  coconut and it's in every one. If several stamps could be settled, the cheapest goes first.
  Nothing else settles a stamp, and it stays settled for the rest of the deal.
- If several settled stamps rule out a way, the reason for crossing it off is the one settled first.
- The notebook never crosses off a way of the answer, and every settled stamp is where the answer
  has it. When nothing is still to find for any coconut, only the answer is left.

## What's checked as it runs
Every deal can be finished. The dealer plays its answer by the player's own moves before it offers
the deal, and it's proved that no deal skips that check.

## What's only tested
- The dealer always comes up with a deal. It has its level's coconuts and dead ends, two spares, and
  a rate that the stamps' weight raises. Tests try a few hundred deals.
- The text of `notes`, of a reveal and of the `Noted` lines says what the notebook holds, and gives
  away no more. Tests compare it with a slow notebook's, on random games.
- A line with semicolons leaves the very same game as separate lines would, down to which patch each
  stamp is on, and its reply is theirs put together with one board. Tests compare the two, on
  random games.
- Nothing below a board was said about an earlier deal.
- A level and a number keep their deal from one release to the next. Tests hold over 400 deals, and
  the example above, to what they are today.
- A move does what its words say and nothing else, and the examples in the opening and in
  complaints can be typed as they stand, until the deal is finished.
- The table of short forms and other words is right, and leaves none out.
- Reading commands, drawing the board, putting hints and remarks into words, and the exit codes.

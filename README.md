# Stamps on a Coconut

This is a puzzle for people who like mental arithmetic, and it's played in a terminal. You have a
row of bare coconuts to post, and one drawer of stamps to share among them. Each coconut has to
carry exactly the postage that it owes. But every stamp takes up scarce husk, and its weight can tip
the coconut into a dearer rate.

A coconut can often be paid for in several ways, but only one answer pays for them all, and you can
always find it without guessing.

## Playing a deal
Build the game, and start a deal:

```
stet build
tmp/main --level easy --deal 3
```

An easy deal has two coconuts, a normal one has three, and a hard one has four. With no options, you
get a random normal deal.

This example shows everything that the game prints, from start to finish. A line that begins with
`>` is one that you type, without the `>`.

```
Stamps on a Coconut

Put exact postage on every coconut, from one drawer that has one of each stamp.
A coconut owes the rate for its weight WITH its stamps on, so mind the glue.
Each dotted row is a smooth patch, with its size beside it. Stamps can share a
patch if their sizes fit, but can't lie across two.
Each deal has just one answer, and it leaves some stamps in the drawer.

=== easy deal 3 ===
RATES  up to 500g  up to 525g  up to 550g  up to 575g  heavier
              20c         29c         36c         40c      48c

   _.-""""""-._        _.-""""""-._
 .'   o __ o   '.    .'   o __ o   '.
| 3  . . .       |  | 2  . .         |
| 4  . . . .     |  | 5  . . . . .   |
| 5  . . . . .   |  |                |
 '.     A      .'    '.     B      .'
   '-.______.-'        '-.______.-'
    575g bare           529g bare
 owes 40c, has 0c    owes 36c, has 0c
  no stamps yet       no stamps yet

DRAWER    1c  8c  10c  14c  17c  26c  35c
size       2   4    4    5    5    2    3
weight    7g  6g   7g  12g  13g   3g   7g
stuck on   -   -    -    -    -    -    -

To stick the 1c on coconut A, type: A 1. For more, type help.
```

The rates are at the top. Coconut B weighs 529g, so it owes 36c for as long as it stays within 550g.
The 10c and the 26c make 36c, weigh 10g together, and fit its two patches. Name the coconut and the
stamps, and the game finds the patches. It shifts the coconut's other stamps if that makes room.

```
> B 10 26

=== easy deal 3 ===
RATES  up to 500g  up to 525g  up to 550g  up to 575g  heavier
              20c         29c         36c         40c      48c

   _.-""""""-._        _.-""""""-._
 .'   o __ o   '.    .'   ^ () ^   '.
| 3  . . .       |  | 2 [26]         |
| 4  . . . .     |  | 5 [  10  ] .   |
| 5  . . . . .   |  |                |
 '.     A      .'    '.     B      .'
   '-.______.-'        '-.______.-'
    575g bare         529+10 = 539g
 owes 40c, has 0c   owes 36c, has 36c
  no stamps yet       ** ACCEPTED **

DRAWER    1c  8c  10c  14c  17c  26c  35c
size       2   4    4    5    5    2    3
weight    7g  6g   7g  12g  13g   3g   7g
stuck on   -   -    B    -    -    B    -

Noted for B: 10+26.
1 of 2 coconuts accepted.
```

B is accepted, but the stamps that are left can't pay for A. If you're stuck, ask for a hint.

```
> hint
Peel the 26c off B: A needs it.
```

A coconut needs the stamps that it carries in the deal's one answer. A already weighs 575g, so any
stamp will tip it into the 48c rate, and 8 + 14 + 26 is 48. You can still change a coconut that's
accepted, and sticking one of its stamps somewhere else moves that stamp.

```
> A 8 14 26

=== easy deal 3 ===
RATES  up to 500g  up to 525g  up to 550g  up to 575g  heavier
              20c         29c         36c         40c      48c

   _.-""""""-._        _.-""""""-._
 .'   ^ () ^   '.    .'   o __ o   '.
| 3 [26] .       |  | 2  . .         |
| 4 [  8   ]     |  | 5 [  10  ] .   |
| 5 [   14   ]   |  |                |
 '.     A      .'    '.     B      .'
   '-.______.-'        '-.______.-'
  575+21 = 596g        529+7 = 536g
owes 48c, has 48c   owes 36c, has 10c
  ** ACCEPTED **        26c short

DRAWER    1c  8c  10c  14c  17c  26c  35c
size       2   4    4    5    5    2    3
weight    7g  6g   7g  12g  13g   3g   7g
stuck on   -   A    B    A    -    A    -

The 26c came off B.
At 596g, A tips the scale: its rate is up from 40c to 48c.
Noted for A: 8+14+26.
1 of 2 coconuts accepted.
```

The game keeps a notebook of the ways to pay that you've found, and counts the ones that you
haven't.

```
> notes
A: 0 still to find; needs 8c, 14c, 26c
  8+14+26
B: 1 still to find
  10+26 (no: A needs the 26c)
```

So there's one more way to make 36c for B. Peel off the 10c, and stick on the 1c and the 35c. A
semicolon lets you do both on one line.

```
> peel 10; B 1 35

=== easy deal 3 ===
RATES  up to 500g  up to 525g  up to 550g  up to 575g  heavier
              20c         29c         36c         40c      48c

   _.-""""""-._        _.-""""""-._
 .'   ^ () ^   '.    .'   ^ () ^   '.
| 3 [26] .       |  | 2 [1 ]         |
| 4 [  8   ]     |  | 5 [ 35 ] . .   |
| 5 [   14   ]   |  |                |
 '.     A      .'    '.     B      .'
   '-.______.-'        '-.______.-'
  575+21 = 596g       529+14 = 543g
owes 48c, has 48c   owes 36c, has 36c
  ** ACCEPTED **      ** ACCEPTED **

DRAWER    1c  8c  10c  14c  17c  26c  35c
size       2   4    4    5    5    2    3
weight    7g  6g   7g  12g  13g   3g   7g
stuck on   B   A    -    A    -    A    B

Noted for B: 1+35.
Thump! Every coconut is exact, and off they roll. You took 1 hint.
Type new for another deal, or quit.
```

The deal is finished, and the 10c and the 17c were its two spares. The coconuts are now in the post,
so you can't stick, peel or take hints any more, but you can still read your notes.

## The notebook
A way is a set of stamps that fits a coconut and pays for it exactly. You do the arithmetic, and the
game notes each way that you find. Reading your notes is free. If you can't find another way for A,
`reveal A` tells you one, at the cost of a hint.

A stamp is settled once you know where the answer has it. That happens when a hint names it, or when
you've found all the ways that are left for a coconut and it's in every one. Ways that disagree with
a settled stamp are crossed off, and no longer count as still to find.

In the example, the hint settled the 26c for A, which crossed off B's 10+26. Finding A's only way
then settled the 8c and the 14c. [NOTES.md](NOTES.md) has the finer rules.

## Commands
| Type | To |
|-|-|
| `A 8 14`, or `stick 8 14 on A` | stick stamps on a coconut. The game finds the patches |
| `peel 8`, `peel A`, `peel all` | put stamps back in the drawer |
| `hint` | be told of a stamp that a coconut needs, or a spare that's in the way |
| `notes` | see the ways to pay that you've found, and how many are still to find |
| `reveal A` | be told one more way to pay for A. It counts as a hint |
| `new`, `new hard`, `new hard 7` | start another deal. A level and a number always give the same one |
| `look`, `help`, `quit` | see the board, read the rules, or leave |
| `peel B; B 1 35; notes` | do several commands, from left to right, and get one reply |

Some commands have short forms or other words:

| Command | Also |
|-|-|
| `stick` | `s`, `put`, or no word at all |
| `peel` | `p` |
| `look` | an empty line |
| `help` | `h`, `?` |
| `quit` | `q`, `exit` |

A peel that names a stamp can name only one coconut, as in `peel 10 26 off B`. To peel from several
at once, name just the stamps, as in `peel 8 26`, or just the coconuts, as in `peel A B`.

A line with semicolons draws the board at most once, as it stands at the end. Whatever was said
before the line's last `new` comes above that board, and the rest below it.

If one of a line's commands is mistyped or refused, the whole line changes nothing. If that's the
first command, you get just its complaint. If it's a later one, the reply begins `Nothing on that
line was done.`, and says which command it was and why.

## What's proved
The compiler proves these rules for every deal and every position. They cover what a command does
to the game, once it has been read. They don't rule out a crash or an endless search.

### Postage
- A coconut is accepted exactly when its stamps add up to the table's rate for its weight with those
  stamps on. A deal is finished exactly when every coconut is accepted.
- No stamp pays twice or goes missing: the coconuts and the drawer always add up to what was dealt.
- No patch holds more than it has room for. Stamps are refused for lack of room only if they can't
  fit, however the coconut's stamps are rearranged.

### Commands
- Sticking puts the stamps that you name on the coconut, and peeling puts them in the drawer. No
  other stamp goes on or comes off a coconut.
- A peel that names a stamp takes nothing off one coconut if it names another.
- `hint` and `reveal` change only the notebook and the count of hints. `notes`, `look` and `help`
  change nothing. `new` starts afresh, with an empty notebook.
- A line's commands are obeyed from left to right, up to the first `quit`. Each starts from what the
  one before it left, and follows the same rules as on a line of its own.
- A line is refused only if one of its commands is. Then the whole line changes nothing.
- A refused line's reply begins by saying that nothing was done, unless the game that you're left
  with refuses its first command.
- Once a command has been read, it's refused only for lack of room, or because it's a stick, a peel,
  a hint or a reveal after the deal is finished.

### Deals
- The drawer is cheapest first, and no two of its stamps have the same value.
- No deal has a second answer: however you finish it, the same stamps are on the same coconuts.
- No deal needs guessing. Keep crossing off the ways that use a stamp which another coconut can't do
  without. In whatever order you do it, each coconut ends up with one way.
- When the dealer draws a deal's number, it's from 1 to 99,999.

### Hints
- There's a hint until the deal is finished. Its stamp is out of place, and belongs where the hint
  says.
- A hint names a stamp that's on one coconut and needed by another, if there is one. Next come
  spares that are stuck on, and last, stamps in the drawer.
- From any position, there's room to do what each hint asks, and doing so finishes the deal within
  two hints for each stamp.

### The notebook
- The count of ways still to find is exact. It counts, once each, all of a coconut's ways that are
  neither found nor crossed off.
- A way is found when a move leaves it on an accepted coconut, or when `reveal` picks it, and at no
  other time. The notebook lists just the found ways, in order.
- `reveal` picks the first way that's still to find, and counts as a hint. If there's none, it
  doesn't count.
- A stamp is settled when a hint names it, or when you've found all the ways that are left for a
  coconut and it's in every one. If several stamps could be settled, the cheapest goes first.
  Nothing else settles a stamp, and it stays settled for the rest of the deal.
- If several settled stamps rule out a way, the reason for crossing it off is the one settled first.
- The notebook never crosses off a way of the answer, and every settled stamp is where the answer
  has it. When nothing is still to find for any coconut, only the answer is left.

## What's checked as it runs
Every deal can be finished. The dealer plays its answer by the player's own moves before it offers
the deal, and it's proved that no deal skips that check.

## What's only tested
- Reading a line is only tested. That includes cutting it into commands and words, telling which
  stamp or coconut each word names, and refusing a move that makes no sense, such as peeling a stamp
  that's in the drawer. Tests check that a move does what its words say, and nothing else.
- Drawing the board is only tested, and so are the words of hints, remarks and complaints, apart
  from a refused line's saying that nothing was done.
- The dealer always comes up with a deal. It has its level's coconuts and dead ends, and two spares.
  In its answer, the stamps' weight raises at least one coconut's rate. Tests try a few hundred
  deals.
- A level and a number keep their deal from one release to the next. Tests hold over 400 deals to
  what they are today.
- The text of `notes`, of a reveal and of the `Noted` lines says what the notebook holds, and gives
  away no more. Tests compare it with a slow notebook's, on random games.
- A line with semicolons leaves the very same game as separate lines would, down to which patch each
  stamp is on, and its reply is theirs put together with one board. Tests compare the two, on
  random games.
- Nothing below a board was said about an earlier deal.
- The examples in the opening and in complaints can be typed as they stand, until the deal is
  finished.
- The deal on this page runs as shown, and its other examples of commands are obeyed. The table of
  short forms and other words is right, and leaves none out.
- The game exits with the codes that NOTES.md gives.

## Finding your way in the code
A line goes through these modules in src/, in this order. The longer spec functions and proofs are
in src/proofs/.

| Module | Its job |
|-|-|
| line.stet | It runs a line's commands, and takes them all back if one is refused. |
| command.stet | It reads one command, or fails with a `Mistake`. |
| game.stet | It obeys one command and gives a `CommandOutcome`, or fails with a `Refusal`. |
| wording.stet, help.stet, view.stet, notebook_view.stet | They supply the words and the pictures. |
| reply.stet | It puts the outcomes together as one `LineReply`. |
| complaint.stet | If the line was refused, it words the `Refusal` as a `Complaint` instead. |

The puzzle itself is in postage, board, solver, deal, dealer, hints and notebook. A test belongs
beside the module that it's about, or if it plays a game, under its subject:

| Subject | Worked games, and rules to hold | Compared with a slow model |
|-|-|-|
| Sticking and peeling | moves.tests | |
| Hints | hints.tests | |
| The notebook, `notes` and `reveal` | notebook.tests | notebook_model.tests |
| The finish, `new`, `look` and `help` | game.tests | |
| Semicolons and `quit` | line.tests | line_model.tests |
| Refused lines, and examples of a move | complaint.tests | line_model.tests |
| Options, exit codes and this page's examples | main.tests | |

Those tests play through player.tests, and get random commands from random_commands.tests.
test/play.py tries the built program, with its own solver and with huge input.

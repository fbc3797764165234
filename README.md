# Poles for the Big Top
This is a deduction puzzle that you play in a terminal. Before daybreak, you have to raise a circus tent from a ground plan that gives only a few roof heights. You're given poles of different heights, and you work out where each one stands. Every plan has one solution, and you never have to guess.

The canvas drops one unit for each step from a pole. Steps go along rows and columns, so a diagonal neighbour is two steps away. Where several poles reach a square, the highest support wins, and where none does, the canvas lies on the ground, at 0.

## Your first game
You need Stet, and a UTF-8 terminal of at least 80 columns by 24 rows. Color helps, but isn't needed. In this folder, build the game and open the first small plan:

    stet build
    tmp/main small 1

The left of the screen shows this plan. Below it are your poles, which are a 6, a 4 and a 3.

```text
    a   b   c   d   e   f
1 [ ·]  ·   ·   ·   ·   ·
   =1
2   ·   · ░ ·░░ ·░  ·   ·
          ░≥3 ░≥3  =5
3   ·   · ░ ·░░ ·░  ·   ·
          ░░░░░░░░
4   ·   ·   ·   ·   ·   ·
   =0✓
5   ·   ·   ·   ·   ·   ·
   =1      =1
6   ·   ·   ·   ·   ·   ·
```

Each square takes two lines. The upper one shows how high the roof is now, with a dot for 0, and the brackets on a1 are your cursor. The lower one shows what the plan asks for, which is called a measurement.
- `=5` on e2 means that the roof has to be exactly 5 high there.
- `░` is the ring, where no pole may stand.
- `≥3` is the trapeze, which spans the ring and needs a roof of at least 3 over each of its squares.
- `✓` follows a measurement that's met, and `!` follows one where the roof is too high.

Now raise the tent.
1. Only the 6 is tall enough for the `=5` on e2, so it has to stand one step from there. d2 is in the ring. From e1 it would lift a1 too high, and from e3 it would lift a4 off the ground. That leaves f2. Press Right five times, Down once, and then **6**. The trapeze now has room too.
2. The 4 gives a1 its height of 1 from three steps away, on d1. Press Left twice, Up once, and then **4**.
3. The 3 has to be two steps from both a5 and c5, without lifting a4, so it goes on b6. Press Left twice, Down five times, and then **3**.

The side view on the right rises as you work, and the finished tent looks like this:

```text
POLES FOR THE BIG TOP                                         small tent, plan 1
    a   b   c   d   e   f
1   1   2   3  ▲4   4   5               8▔                                ▗██▖
   =1✓                                                                    ▝██▘
2   1   2 ░ 3░░ 4░  5  ▲6                                              ▶
          ░≥3✓░≥3✓ =5✓                  6▔                           ▂▅┃▅
3   ·   1 ░ 2░░ 3░  4   5                                         ▁▄▇██┃▒
          ░░░░░░░░                                             ▶▃▆█▒▒██┃▒
4   ·   1   1   2   3   4               4▔             ▶     ▂▅┃▒██▒▒██┃▒
   =0✓                                                ▁┃▄▄▄▄▇██┃▒██▒▒██┃▒
5   1   2   1   1   2   3                           ▃▆█┃▒██▒▒██┃▒██▒▒██┃▒
   =1✓     =1✓                          2▔       ▂▅▒▒██┃▒██ │o│ ▒██▒▒██┃▒
6   2 [▲3]  2   1   1   2                        ██▒▒██┃▒██ ╰Λ╯ ▒██▒▒██┃▒
                                                 ██▒▒██┃▒██▂▂▂▂▂▒██▒▒██┃▒
                                        ▀▀▀▀▀▀▀▀▀▀▀▀▀▀▀▀▀▀▀▀▀▀▀▀▀▀▀▀▀▀▀▀▀▀▀▀▀▀▀▀
                                                   a   b   c   d   e   f
▲ pole   =4 roof exactly 4   ≥4 trapeze, roof 4 or more   ░ ring   × ruled out
Poles  △6  △4 [△3]                                Roof 5 of 5   Trapeze has room

The tent is up! Every measurement is met, and the show can go on. Press n for a
new plan.
```

Press n and then s for another small plan, or q to quit. If you're ever stuck, press h, and a hint crosses out some squares and says why.

## How to play
A small tent has 3 poles on a ground of 6 by 6, a medium one has 4 on 7 by 7, and a large one has 6 on 9 by 7. A size and a number always give the same plan, and the top line shows both.
- `tmp/main large 1` opens that plan, even if you've finished it.
- `tmp/main medium` opens the unfinished medium plan that you played last, or else deals a new one.
- `tmp/main` opens the unfinished plan of any size that you played last, or else deals a new small one.

One pole is always picked, and has brackets round it in the list under the plan. The plan shows where that pole can't go, with `×` or `✗` for a hint's cross and `x` for a pencil mark, which is your own note.

| Key | What it does |
|-|-|
| Arrows | Move the cursor |
| 1 to 9 | Put up the pole of that height |
| Tab, Shift-Tab | Pick another pole, and see the squares that are ruled out for it |
| Space, Enter | Put up the picked pole, or take down the one that's there |
| Backspace, Delete | Take a pole down |
| c | Take down every pole, as one move. The pencil marks stay |
| x | Mark a square as wrong for the picked pole, or rub the mark out |
| t | On a roof height such as `=4`, mark every square outside the ring from which a pole would lift the roof there too high, for all of the poles. One u rubs out the marks that it added |
| u, r | Undo the last move, or redo it. Hints stay taken |
| h | Take a hint. Move onto one of its crosses to see why that square is out |
| n | Take a new plan (s, m, l), go back to an unfinished one (1 to 5), or wipe this one and start it again (a, then y) |
| ? | Show the rules |
| q | Quit |

## Your work is kept
Each plan keeps its own poles, pencil marks, hints, cursor, picked pole, and all that can be undone and redone. The game saves whenever you make a move, undo, redo or take a hint, and again when you leave. Each plan has a file such as `large-1.work`, in the folder that `BIGTOP_SAVES` names, or else in `~/.local/state/bigtop`. If a file is damaged, that plan starts afresh when you open it by number, and says so.

If saving fails, as it does on a full disk, you can play on. The game remembers that work, and tries again at each save and whenever you leave a plan. Until it's all saved, the top line shows "Not saved" on every plan. If the game ends first, it prints a line such as `bigtop: small 1 wasn't saved` for each plan, and q exits with 1.

You can run the game in several windows at once. Suppose that you open a plan in one window, and then play it or wipe it in a second. Closing the first window doesn't undo what you did in the second, and nor does its next try at a save that had failed. The first window's own work is dropped, with no warning.

Saving has four limits:
- A move, undo, redo or hint is saved at once, even from an old window, so the window where you played last wins. Starting a plan again likewise wipes it from any window.
- If a plan's very first save fails, and you then play and wipe that plan in another window, the first window may still save its work afterwards.
- If you start a plan again while the folder has been moved away, the game finds nothing to wipe and gives no warning. The old work is back when the folder is.
- A plan's file can't be a symbolic link, though the folder can. The game says that the work couldn't be read, can't save that plan, and leaves the linked file alone.

## What's proved
Stet's compiler proves the rules below for every plan and every move, where a test can try only some. The proofs cover the puzzle and the moves that you make in it. What the screen shows, which move each key makes, and how work gets to the disk and back are only tested.

- **The roof.** Its height on a square is exactly the greatest that any pole gives it, and never below the ground.
- **The plans.** No plan that's dealt has a second solution, counting equal poles as interchangeable, and no pole of its solution is on a measured square. It has a trapeze, which is over the ring and needs a height of at least 3.
- **The hints.** A hint never rules out a pole's square in any solution. Each one rules out some new square, and working them out always ends. They're worked out from the plan alone, without the solution or the poles that you've placed.
- **Their reasons.** The measurements that a hint cites are on the plan, and the poles that it cites are just those that can still reach them. It crosses out a square for one of two reasons. Either the pole would lift the roof above a cited height from there, or each cited pole has to hold up one of the cited measurements, and from there this one couldn't. src/reasons.stet says this in full.
- **The crosses.** Until the tent is up, asking for a hint gives the next one, or says that they've run out. While that reply is showing, or the picked pole is still to be placed, the hints' crosses are on just the squares that your hints so far rule out for that pole. After the last hint, the only squares outside the ring with no such cross are those where a pole of its height belongs.
- **Placing a pole.** No pole gets into the ring or onto another's square, and only the given poles are used. A spare pole can go on any square outside the ring, and replaces any pole that's there. The only pole of its height moves when you place it again, but if both of a pair are up, you have to take one down to move it. No other pole goes up or comes down. A refusal changes nothing, and its reason is true.
- **Pencilling in a measurement.** For each of the plan's poles, t marks just the squares outside the ring from which that pole would lift the roof above the printed height. On a square with no roof height, it marks nothing. It never marks a pole's square in any solution, rubs out a mark, or changes the poles, the hints taken, the cursor or the picked pole. It's a move exactly when it adds a mark.
- **Winning.** The game counts as won exactly when the given poles are all up, the ring is clear, the trapeze has room and every measurement is met.
- **Undo and redo.** Undo gives exactly the poles and pencil marks from before a move, and redo exactly those from after it. Neither changes the hints taken. You can undo as far back as the empty ground, and redo all that you undid until you make a new move.
- **Loading work.** Decoding a file and replaying its moves never crash the game, whatever the file holds. Work is loaded whole or not at all, and gives only a position that legal moves lead to, with the cursor on the ground and one of the plan's poles picked. If your work is read back unchanged and accepted, you get the poles, marks and hints that you left, and all that could be undone and redone. That it is kept, read back and accepted is only tested, and so is putting back the cursor and the picked pole.

## What's checked as each plan is made
The generator throws away a plan that fails any of these, and it's proved that none gets past.
- Its hints leave one square for each pole, and those squares are a solution.
- It has at most one measurement on a square, nothing off the ground and at most 7 rows, which is what the screen has room for.
- It has at most two roof heights for each pole.

The search for measurements to weigh together has no proof, so each group that it proposes is checked before it becomes a hint.

## What's only tested
Tests check each of these on examples, and nothing proves them.
- The generator finds a plan of the right difficulty, with no roof height to spare. A large one usually takes a fraction of a second, and the slowest of 400 took under two.
- A size and a number give the same plan in every version. src/golden/plans.txt has 41 of them.
- The screen shows the whole plan. The tests read dealt plans back from it, and win by the crosses that they see there.
- No pole or pencil mark hides a hint's cross, and no text has the color of its background, in 16 colors or 256.
- The side view of a finished tent has the heights of its poles and its roof.
- The hints' sentences are true. The tests check each distance, square, pole and count in them against the plan on the screen.
- Each key does what the table above says, t explains itself when it's refused, u and r put the cursor on the move, and the hints come in order. The tests press random keys, and compare the poles, marks, cursor, picked pole, roof heights, signs and win on the screen with a simple model of the game. All else that's drawn is likewise only tested.
- Good work is read back and accepted, and a file is refused if it's cut short or has a bit changed. A 32-bit checksum catches garbling.
- Work is saved when it should be, the right plan opens, n lists the right plans, and starting again wipes one. The tests run the whole game in several windows on a simulated disk, with kills, signals and a full disk, and they cut the power during a save.
- A window replaces another's newer work only if you play or wipe the plan there. It keeps what failed to save, and says so. Two windows take random steps beside a simple model of those rules, while the drive fills up or goes away and the clock jumps about. What's printed at the end is tested for q, Ctrl-C, SIGHUP and SIGTERM.

The tests also compare plans and hints with a separate solver that tries every arrangement, and play a large tent to the end in the built program, which they kill on the way.

## The code
`stet prove --thorough` checks the proofs, and `stet test --thorough --scripts` runs the tests. A module's own tests are beside it, in a .tests file of the same name.

| In src/ | What it has |
|-|-|
| main | The command line, and what's printed as the game ends |
| canvas, plan | The roof's height, and the rules of the puzzle |
| deduce | The hints, and the squares that t marks |
| reasons | What it takes for a hint's reason to be true, and for t to mark a square |
| puzzle, generate | Plans that have one solution, and how they're made |
| game | The player's poles, marks and hints, the five moves, and undo and redo |
| history | What a game's history has to be, and what's proved of undo and redo |
| proofs/ | The lemmas for deduce and game |
| app | The state of the interface |
| visits | Opening a plan, saving it as it's played, and leaving it |
| work, save_folder | A plan's work as it's saved, and reading and writing its file |
| save_rules | When a change is written, kept for later or dropped |
| saves | One window's saves, which follow those rules |
| view, words | The screen, its keys and its sentences |
| ground_view, side_view, skyline, paints | The two pictures |
| scenes/ | Tests of the whole game on a simulated disk, with a file for each subject |
| windows.tests, exhaustive.tests | The model of two windows, and the separate solver |
| screens.tests, sketches.tests | The tests' ways to play, to read the screen and to write down a plan |

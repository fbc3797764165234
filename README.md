# Poles for the Big Top
A deduction puzzle for the terminal. Before daybreak, you have to raise a circus tent from a ground plan that gives only a few roof heights. Canvas drops one unit for each step from a pole, along rows and columns, and the highest support wins. Put up every pole so that the roof meets each measurement (`=4`), the trapeze has room (`≥3`) and the ring (`░`) stays clear. A side view rises as you work.

    stet build
    tmp/main             # your last unfinished plan, or a new small one: 3 poles on 6 by 6
    tmp/main medium      # your last unfinished medium plan, or a new one: 4 poles on 7 by 7
    tmp/main large 1     # 6 poles on 9 by 7, and plan number 1

It needs a UTF-8 terminal of at least 80 by 24. Color helps, but isn't needed.

| Key | What it does |
|-|-|
| Arrows | Move the cursor |
| 1 to 9 | Put up the pole of that height |
| Tab, Shift-Tab | Pick another pole, and see the squares that are ruled out for it |
| Space, Enter | Put up the picked pole, or take down the one that's there |
| Backspace, Delete | Take a pole down |
| c | Take down every pole, as one move. The pencil marks stay |
| x | Mark a square as wrong for the picked pole, or rub the mark out |
| t | On a roof height such as `=4`, mark every square outside the ring from which a pole would lift the roof there too high, for all of the poles. One u rubs out the marks that it added |
| u, r | Undo the last move, or redo it. Hints stay taken |
| h | Take a hint. Move onto one of its crosses to see why that square is out |
| n | Take a new plan (s, m, l), go back to an unfinished one (1 to 5), or wipe this one and start it again (a, then y) |
| ? | Show the rules |
| q | Quit |

## Your work is kept
Each size and number keeps its own poles, pencil marks, hints, cursor, picked pole, and all that can be undone and redone. It's saved whenever you move, undo, redo or take a hint, and when you leave. It goes in the folder that `BIGTOP_SAVES` names, or else in `~/.local/state/bigtop`, in a file such as `large-1.work`.

If saving fails, you can play on. The window holds that work, and tries again at each save and whenever you leave a plan. Until it's all saved, the top line shows "Not saved" on every plan. If the game ends first, it prints a line such as `bigtop: small 1 wasn't saved` for each plan, and q exits with 1.

Several windows can share the folder. Leaving a plan, or trying a failed save or wipe again, never replaces readable work that the window hasn't seen, or brings back work that another window has wiped. The window's own work is then dropped, with no warning. There are four limits:
- A move, undo, redo or hint is saved at once, even from an old window, so the last play wins. Starting a plan again likewise wipes it from any window.
- Held work may still be saved if its plan had no saved work before and has none now, though another window played and wiped it in between.
- If you start a plan again while the folder has been moved away, the game finds nothing to wipe and gives no warning. The old work is back when the folder is.
- A plan's file can't be a symbolic link, though the folder can. The game says that the work couldn't be read, can't save that plan, and leaves the linked file alone.

Damaged work is never loaded: that plan starts afresh when you open it by number, and says so.

## What's proved
The proofs cover the puzzle and the moves that you make in it. What the screen shows, which move each key makes, and how work gets to the disk and back are only tested.

- **The roof.** Its height on a square is exactly the greatest that any pole gives it, and never below the ground.
- **The plans.** No plan that's dealt has a second solution, counting equal poles as interchangeable, and no pole of its solution is on a measured square. It has a trapeze, which is over the ring and needs a height of at least 3.
- **The hints.** A hint never rules out a pole's square in any solution. Each one rules out some new square, and working them out always ends. They're worked out from the plan alone, without the solution or the poles that you've placed.
- **Their reasons.** The measurements that a hint cites are on the plan, and the poles that it cites are just those that can still reach them. It crosses out a square for one of two reasons. Either the pole would lift the roof above a cited height from there, or each cited pole has to hold up one of the cited measurements, and from there this one couldn't. src/reasons.stet says this in full.
- **The crosses.** Until the tent is up, asking for a hint gives the next one, or says that they've run out. While that reply is showing, or the picked pole is still to be placed, the hints' crosses are on just the squares that your hints so far rule out for that pole. After the last hint, the only squares outside the ring with no such cross are those where a pole of its height belongs.
- **Placing a pole.** No pole gets into the ring or onto another's square, and only the given poles are used. A spare pole can go on any square outside the ring, and replaces any pole that's there. The only pole of its height moves when you place it again, but if both of a pair are up, you have to take one down to move it. No other pole goes up or comes down. A refusal changes nothing, and its reason is true.
- **Pencilling in a measurement.** For each of the plan's poles, t marks just the squares outside the ring from which that pole would lift the roof above the printed height. On a square with no roof height, it marks nothing. It never marks a pole's square in any solution, rubs out a mark, or changes the poles, the hints taken, the cursor or the picked pole. It's a move exactly when it adds a mark.
- **Winning.** The game counts as won exactly when the given poles are all up, the ring is clear, the trapeze has room and every measurement is met.
- **Undo and redo.** Undo gives exactly the poles and pencil marks from before a move, and redo exactly those from after it. Neither changes the hints taken. You can undo as far back as the empty ground, and redo all that you undid until you make a new move.
- **Loading work.** Decoding a file and replaying its moves never crash the game, whatever the file holds. Work is loaded whole or not at all, and gives only a position that legal moves lead to, with the cursor on the ground and one of the plan's poles picked. If your work is read back unchanged and accepted, you get the poles, marks and hints that you left, and all that could be undone and redone. That it is kept, read back and accepted is only tested, and so is putting back the cursor and the picked pole.

## What's checked as each plan is made
The generator throws away a plan that fails any of these, and it's proved that none gets past.
- Its hints leave one square for each pole, and those squares are a solution.
- It has at most one measurement on a square, nothing off the ground and at most 7 rows, which is what the screen has room for.
- It has at most two roof heights for each pole.

The search for measurements to weigh together has no proof, so each group that it proposes is checked before it becomes a hint.

## What's only tested
- That the generator finds a plan, of the right difficulty and with no roof height to spare. A large one usually takes a fraction of a second, and the slowest of 400 took under two.
- That a size and a number give the same plan in every version. src/golden/plans.txt holds 41 of them.
- That the screen shows the whole plan. The tests read dealt plans back from it, and win by the crosses that they see there.
- That no pole or pencil mark hides a hint's cross, and that no text has the color of its background, in 16 colors or 256.
- That the side view of a finished tent has the heights of its poles and its roof.
- The hints' sentences. The tests check each distance, square, pole and count in them against the plan on the screen.
- The keys, what t says when it's refused, where u and r put the cursor, the order of the hints and all else that's drawn. After generated keys, including t, u, r and c, the poles, marks, cursor, picked pole, roof heights, signs and win on the screen are compared with a plain model.
- That good work is read back and accepted, and that a file is refused if it's cut short or has a bit changed. Garbling is caught by a 32-bit checksum.
- When work is saved, which plan opens, the list under n and starting again. The tests run the real `main` in several windows on a simulated disk, with kills, signals and a full disk, and cut the power during a save.
- That a window never saves over work that it hasn't seen except by playing, keeps what failed to save, and says so. Two windows take drawn steps beside a plain model of those rules, while the drive fills up or goes away and the clock jumps about. What's printed at the end is tested for q, Ctrl-C, SIGHUP and SIGTERM.

The tests also compare plans and hints with a separate solver that tries every arrangement, and play a large tent to the end in the built program, which they kill on the way.

## The code
| In src/ | What it has |
|-|-|
| canvas, plan | The roof's height, and the rules of the puzzle |
| deduce | The hints, with their lemmas in proofs/, and the squares that t marks |
| reasons | What it takes for a hint's reason to be true, and for t to mark a square |
| puzzle, generate | Plans that have one solution, and how they're made |
| game, app | The player's poles, marks, hints and moves, and the state of the interface |
| work, saves | A plan's work as it's saved, the folder that holds it, and what's held when saving fails |
| visits | Opening a plan, saving it as it's played, and leaving it |
| view, words | The screen, its keys and its sentences |
| ground_view, side_view, skyline, paints | The two pictures |

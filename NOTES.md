# Notes

## Rules that must always hold
1. The roof on every square is exactly the greatest height that any pole gives it, and never below the ground.
2. Every plan that I'm dealt has exactly one solution, counting equal poles as interchangeable.
3. A hint never rules out a square where that pole belongs, and uses only what's printed on the plan. Its reason is true, and the screen shows me the whole plan.
4. I never have to guess: the hints alone lead to the solution.
5. I win exactly when all of the given poles are up, the ring is clear, the trapeze has room and every measurement is met.
6. I can't put a pole in the ring, put two on one square or use a pole that I wasn't given.
7. Undo gives me exactly the poles and marks that I had before a move, and redo exactly those after it.
8. I come back to exactly the work that I left, whatever I did on other plans.
9. No saved work, however damaged, crashes the game or gives me a position that I couldn't reach by playing.
10. t never marks a square for a pole that belongs there.
11. t on a printed roof height marks, for each of the plan's poles, just the squares outside the ring from which it would lift the roof there above that height. It never rubs a mark out, and never puts up or takes down a pole.
12. Only playing or wiping a plan replaces saved work that my window hasn't seen.
13. Work that failed to save is kept until it's saved or gives way, whatever the clock says.
14. While a window holds unsaved work, it says so, on the screen and as it ends.

## Other rules
- Distance is counted along rows and columns, so a diagonal neighbour is two squares away.
- The trapeze spans the ring, and the plan prints the least height that the roof must have over each of its squares.
- A hint may use all that the plan prints: the roof heights, the trapeze's height, the ring and the list of poles. It never looks at the answer, or at the poles that I've placed.
- Esc and a key within 50 ms are read as Alt and that key, which does nothing.
- A plan prints at most two roof heights for each pole, and none that its hints could do without.
- A pole may be put on a measured square, but no dealt plan has one there in its solution.
- The trapeze needs a height of at least 3.
- The hardest step weighs one measurement in a small tent, two together in a medium one and three in a large one.
- Hints come in a fixed order, simplest first, and cost nothing. There are none once the tent is up.
- A hint's crosses are hidden while every pole of the picked height is up, unless the answer to h is showing. A pole on a square that a hint has ruled out turns red.
- A cross on a square that has a pole is drawn below the pole, and is still about the picked one. With the cursor there, the remark is about the standing pole if that's ruled out too, and otherwise about the cross.
- A pole replaces the one on its square. The only pole of its height moves when it's placed again, but one of a pair has to be taken down first.
- A size and a number always give the same plan, in every version, and the top line shows both.
- In a window under 80 by 24, the game waits, and only q works.

### Pencilling in a measurement
- t works on a roof height in the ring too, for poles that are up as well as spare ones, and on squares that have a pole. Like x, it works while the tent is up, though marks are hidden then.
- Its marks are ordinary pencil marks. It takes no hint, and changes neither the cursor nor the picked pole.
- With no mark to add, it says "Nothing more to mark here." On a square with no roof height, the trapeze's included, it says "Press t on a roof height, such as =4." Neither is a move. Both go away as other refusals do, and neither shows while the tent is up.

### Undo
- A move is a key that changes the poles or pencil marks. Refusals, hints, placing a pole where it already stands and c on an empty ground aren't moves.
- u undoes the last move, whole, as far back as the plan's start, and r redoes it. Only a new move ends what could be redone.
- Both put the cursor on that move's square, and pick the pole that it placed, took down or marked. c is one move, and neither it nor undoing or redoing it changes the cursor or the picked pole.
- t is one move. Undoing or redoing it puts the cursor on the measurement, and leaves the picked pole alone. u after t rubs out only the marks that t added.
- Hints that I've taken stay taken. Undoing the winning move leaves the tent unfinished.
- With no move to undo or redo, the game says "Nothing to undo." or "Nothing to redo.", unless the tent is up.

### Saving
- Each size and number keeps its own poles, pencil marks, hints taken, cursor, picked pole, and all that can be undone and redone.
- To play a plan is to move, undo, redo or take a hint. It's saved each time, at once. A plan that I never played isn't saved.
- Work goes in the folder that BIGTOP_SAVES names or, if that's unset or empty, in .local/state/bigtop under my home folder. The folder is made when needed, and nothing is written elsewhere.
- If saving fails, play goes on. The window holds on to that play or wipe, even if I go to another plan, and tries again at each save and on leaving.
- A window has seen the work that it opened, when it last opened that plan from the folder, and all that it has saved there since. Another window's change of cursor or picked pole isn't new work.
- Leaving a plan in any way, or trying a failed save or wipe again, never replaces readable saved work that the window hasn't seen, and never brings back saved work that another window has wiped. The window's own work then gives way: it's dropped, with no warning. A folder that's out of reach isn't a wipe, and nor is a deleted one, or an empty one that stands in its place.
- Leaving saves the cursor and the picked pole, if nothing above forbids it. Where I only looked, it never makes a file or replaces a damaged one. If leaving can't save them, they're held and tried again too, but with no warning.
- The top line shows "Not saved", on every plan, for as long as the window holds any plan's unsaved play or wipe.
- If the game ends still holding some, it puts the terminal back, and prints a line such as `bigtop: small 1 wasn't saved` on standard error for each such plan, by size and then number. Then q exits with 1. Ctrl-C and signals keep their statuses.

### Coming back
- A plan with saved work opens as I left it, and says "Welcome back.", unless its tent is up. That stays while I move the cursor or pick a pole. It goes for good when I play, when a key is refused, or when I place a pole where it already stands.
- A size and a number open that plan, even a finished one. A size alone opens the unfinished plan of that size that I played last, and no arguments that of any size. If there's none, a new plan is dealt.
- "Played last" goes by the computer's clock. Opening a plan, or leaving it, doesn't count as playing it.
- In the box that n opens, s, m and l deal a plan with no saved work, and 1 to 5 open the other unfinished plans, last played first.
- There, a asks whether to start the present plan again. Then y wipes all its work, as if I had never played it, and Esc goes back to the game.
- n, a and y wipe a plan from any window, even one where I haven't played it, and whichever window saved it.
- Saved work that's cut short, garbled or impossible for its plan is never loaded, even in part, and that plan is passed over in the list and when I give no number. Opened by number, it starts afresh and says that its work couldn't be read. The damaged file stays until I play that plan or start it again.

# Notes
These add to SPEC.md and README.md, and use four words in a special sense.
- A *move* is a key that changes the poles or pencil marks. Refusals, hints, placing a pole where it already stands and c on an empty ground aren't moves.
- To *play* a plan is to move, undo, redo or take a hint. Opening or leaving it isn't playing.
- A window *holds* a change that it hasn't yet saved or dropped.
- A window has *seen* the work that it opened, when it last opened that plan from the folder, and all that it has saved there since. Another window's change of cursor or picked pole isn't new work.

## Rules that must always hold
1. The roof on every square is exactly the greatest height that any pole gives it, and never below the ground.
2. Every plan that I'm dealt has exactly one solution, counting equal poles as interchangeable.
3. A hint never rules out a square where that pole belongs, and uses only what's printed on the plan. Its reason is true, and the screen shows me the whole plan.
4. I never have to guess: the hints alone lead to the solution.
5. I win exactly when all of the given poles are up, the ring is clear, the trapeze has room and every measurement is met.
6. I can't put a pole in the ring, put two on one square or use a pole that I wasn't given.
7. Undo gives me exactly the poles and marks that I had before a move, and redo exactly those after it.
8. I come back to exactly the work that I left, whatever I did on other plans.
9. No saved work, however damaged, crashes the game or gives me a position that I couldn't reach by playing.
10. t on a printed roof height marks, for each of the plan's poles, just the squares outside the ring from which it would lift the roof there above that height. It never marks a square for a pole that belongs there, rubs a mark out, or puts up or takes down a pole.
11. Only playing or wiping a plan replaces saved work that my window hasn't seen.
12. Work that failed to save is kept until it's saved or gives way, whatever the clock says.
13. While a window holds unsaved work, it says so, on the screen and as it ends.

## Other rules
### Plans and hints
- A pole may be put on a measured square.
- The hardest step weighs one measurement in a small tent, two together in a medium one and three in a large one.
- A hint may use all that the plan prints: the roof heights, the trapeze's height, the ring and the list of poles.
- Hints come in a fixed order, simplest first, and cost nothing. There are none once the tent is up.
- A hint's crosses are hidden while every pole of the picked height is up, unless the answer to h is showing. A pole on a square that a hint has ruled out turns red.
- A cross on a square that has a pole is drawn below the pole, and is still about the picked one. With the cursor there, the remark is about the standing pole if that's ruled out too, and otherwise about the cross.

### Keys
- Esc and a key within 50 ms are read as Alt and that key, which does nothing.
- In a window under 80 by 24, the game waits, and only q works.
- Esc or n goes back to the game from the box that n opens, and from its question about starting again.
- t makes ordinary pencil marks. It works on a roof height in the ring too, for poles that are up as well as spare ones, and on squares that have a pole.
- x and t work under a hint's cross and while the tent is up, though the marks are hidden then.
- With no mark to add, t says "Nothing more to mark here." On a square with no roof height, the trapeze's included, it says "Press t on a roof height, such as =4." With no move to undo or redo, u and r say "Nothing to undo." and "Nothing to redo." These go away as other refusals do, and none shows while the tent is up.
- u and r put the cursor on that move's square, and pick the pole that it placed, took down or marked. For t, they go to the measurement and leave the picked pole alone. Neither c, nor undoing or redoing it, changes the cursor or the picked pole.
- Undoing the winning move leaves the tent unfinished.

### Saving
- A plan that I never played isn't saved, and a wiped one is as if I had never played it.
- An empty BIGTOP_SAVES counts as unset. The folder is made when needed, and nothing is written elsewhere.
- Held work gives way to readable work that its window hasn't seen, and to another window's wipe. A play or a wipe never gives way to a damaged file.
- A folder that's out of reach isn't a wipe, and nor is a deleted one, or an empty one that stands in its place.
- Leaving saves the cursor and the picked pole, unless another window has played or wiped the plan. Where I only looked, it never makes a file or replaces a damaged one. If leaving can't save them, they're held and tried again too, but with no warning.
- The lines about unsaved plans go to standard error once the terminal is put back, by size and then number. Ctrl-C and signals keep their statuses.

### Coming back
- A plan with saved work says "Welcome back." as it opens, unless its tent is up. That stays while I move the cursor or pick a pole. It goes for good when I play, when a key is refused, or when I place a pole where it already stands.
- "Played last" goes by the computer's clock.
- In the box that n opens, s, m and l deal a plan with no saved work, and the other unfinished plans are listed last played first.
- A plan whose saved work is cut short, garbled or impossible is passed over in that list and when I give no number. The damaged file stays until I play that plan or start it again.

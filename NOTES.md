# Notes

## Open questions
- **How far away is a diagonal neighbour?** The spec says "each square away". Here distance is counted along rows and columns, so a diagonal neighbour is two squares away.
- **What is "room for the trapeze"?** Here the trapeze spans the ring, and the plan prints the least height that the roof must have over each of its squares.
- **What counts as a printed measurement, for a hint?** Here it's all that the plan prints: the roof heights, the trapeze's height, the ring and the list of poles. A hint never looks at the answer, or at the poles that the player has placed.
- **Should Esc and a key within 50 ms be two keys?** Here they're read as Alt and that key, which does nothing, so keys that are typed ahead can leave a dialog open. As two keys, Alt-q would quit, and Alt-4 would place a pole.

## Rules that must always hold
1. The roof on every square is exactly the greatest height that any pole gives it, and never below the ground.
2. Every plan that I'm dealt has exactly one solution, counting equal poles as interchangeable.
3. A hint never rules out a square where that pole belongs, and uses only what's printed on the plan. Its reason is true, and the screen shows me the whole plan.
4. I never have to guess: the hints alone lead to the solution.
5. I win exactly when all of the given poles are up, the ring is clear, the trapeze has room and every measurement is met.
6. I can't put a pole in the ring, put two on one square or use a pole that I wasn't given.

## Other rules
- A plan prints at most two roof heights for each pole, and none that its hints could do without.
- A pole may be put on a measured square, but no dealt plan has one there in its solution.
- The trapeze needs a height of at least 3.
- The hardest step weighs one measurement in a small tent, two together in a medium one and three in a large one.
- Hints come in a fixed order, simplest first, and cost nothing. There are none once the tent is up.
- A hint's crosses are hidden while every pole of the picked height is up, unless the answer to h is showing. A pole on a square that a hint has ruled out turns red.
- A cross on a square that has a pole is drawn below the pole, and is still about the picked one. With the cursor there, the remark is about the standing pole if that's ruled out too, and otherwise about the cross.
- A pole replaces the one on its square. The only pole of its height moves when it's placed again, but one of a pair has to be taken down first.
- A size and a number always give the same plan, in every version, and the top line shows both. Nothing is saved.
- In a window under 80 by 24, the game waits, and only q works.

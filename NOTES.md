# Notes

## Open questions
- **How far away is a diagonal neighbour?** The spec says "each square away". Here distance is counted along rows and columns, so a diagonal neighbour is two squares away.
- **What is "room for the trapeze"?** Here the trapeze spans the ring, and the plan prints the least height that the roof must have over each of its squares.
- **What counts as a printed measurement, for a hint?** Here it's all that the plan prints: the roof heights, the trapeze's height, the ring and the list of poles. A hint never looks at the answer, or at the poles that the player has placed.

## Rules that must always hold
1. The roof on every square is exactly the greatest height that any pole gives it, and never below the ground.
2. Every plan that I'm dealt has exactly one solution, counting equal poles as interchangeable.
3. A hint never rules out a square where that pole belongs, and uses only what's printed on the plan.
4. I never have to guess: the hints alone lead to the solution.
5. I win exactly when all of the given poles are up, the ring is clear, the trapeze has room and every measurement is met.
6. I can't put a pole in the ring, put two on one square or use a pole that I wasn't given.

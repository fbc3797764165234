# Poles for the Big Top
A deduction puzzle for the terminal. Before daybreak, you have to raise a circus tent from a ground plan that gives only a few roof heights. Canvas drops one unit for each step from a pole, along rows and columns, and the highest support wins. Put up every pole so that the roof meets each measurement (`=4`), the trapeze has room (`≥3`) and the ring (`░`) stays clear. A side view rises as you work.

    stet build
    tmp/main             # a small tent: 3 poles on 6 by 6
    tmp/main medium      # 4 poles on 7 by 7
    tmp/main large 1     # 6 poles on 9 by 7, and plan number 1

It needs a UTF-8 terminal of at least 80 by 24. Color helps, but isn't needed.

| Key | What it does |
|-|-|
| Arrows | Move the cursor |
| 1 to 9 | Put up the pole of that height |
| Tab, Shift-Tab | Pick another pole, and see the squares that are ruled out for it |
| Space, Enter | Put up the picked pole, or take down the one that's there |
| Backspace, Delete | Take a pole down |
| x | Mark a square as wrong for the picked pole, or rub the mark out |
| h | Take a hint. Move onto one of its crosses to see why that square is out |
| n | Start a new plan, of any size |
| ? | Show the rules |
| q | Quit |

## What's proved
- The roof height on a square is exactly the greatest that any pole gives it, and never below the ground.
- A hint never rules out a pole's square in any solution. Hints are worked out by a function that's given the printed plan, and no answer or placed poles.
- No plan that's dealt has a second solution, counting equal poles as interchangeable, and its hints rule out every other square for every pole. That it has a first solution is checked as each plan is made.
- The game counts as won exactly when the given poles are all up, the ring is clear, the trapeze has room and every measurement is met.
- No pole gets into the ring or onto another's square, and only the given poles are used. A spare pole can go on any square outside the ring.

## What's only tested
- That the generator finds a plan, with few measurements and of the right difficulty. A large one usually takes a fraction of a second, and the slowest of 400 took under two.
- The wording of the hints, the keys and all that's drawn.

The tests also compare plans and hints with a separate solver that tries every arrangement, and play a large tent to the end in the built program.

## The code
| In src/ | What it has |
|-|-|
| canvas, plan | The roof's height, and the rules of the puzzle |
| deduce | The hints, with their lemmas in proofs/ |
| puzzle, generate | Plans that have one solution, and how they're made |
| game, app | The player's poles and hints, and the state of the interface |
| view, words | The screen, its keys and its sentences |
| ground_view, side_view, skyline, paints | The two pictures |

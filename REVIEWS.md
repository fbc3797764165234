# Reviews

## 2027-01-07, of 5b30019
One bug, in saving. None was found in the puzzle, the hints, t or undo.

### What I tried
All of it was in the built program, on a terminal of 80 by 24.
- Plans 5000 to 5149 of each size, read from the screen and given to a solver of my own. Each had one solution, every hint crossed out just the squares that its sentence accounts for, and the hints led to the win. The slowest opened in 0.8 s.
- 2,880 random keys (poles, Backspace, x, t, c, u and r) on 24 plans, against a model of my own, with SIGKILL, SIGHUP or SIGTERM and a restart after every 20. The poles, marks and roof heights agreed.
- 600 saves that were altered and then given a good checksum. None crashed the game.
- Plan numbers 0, -1 and both ends of their range, 25 odd settings of BIGTOP_SAVES and HOME, a locked folder, and 30 unfinished large plans.
- A pipe, links, a copied save and a 64 GB file in the folder.
- Two windows on one plan, with failed saves and wipes.

### Bug 1: going back to look at unsaved work lets it overwrite another window's newer work
Input:
1. Let BIGTOP_SAVES name an ordinary file, so that saving fails.
2. In window A, open `small 1` and press 6. It shows "Not saved". Press n and s for another plan, and then n and 1 to go back to small 1. Play nothing more in A.
3. Remove that file, so that saving works.
4. In window B, open `small 1`, put the 6 on f2 and the 4 on d1, take two hints and quit. That work is saved.
5. Quit A, and open `small 1`.

The right answer: B's work, with the 6 on f2, the 4 on d1 and hint 3 next. NOTES.md says that work that failed to save is tried again "unless another window has played that plan since". It also says that where I haven't played since I opened the plan, leaving saves nothing over a window where I did.

What it did: it says "Welcome back. Your work is as you left it.", with only A's 6 on a1. r says "Nothing to redo.", and h gives hint 1. B's work is gone, with no warning. The same happens if A is hung up, or leaves by n and s. Without the n and 1 of step 2, B's work is kept.

### For the owner to decide
NOTES.md allows each of these, or doesn't say. I saw them all, and they're listed worst first.
1. **Closing a forgotten window throws away later work.** Open `small 1` in A and press h. In B, put up two poles on that plan and quit. Now quit A, or close its terminal: both poles are gone for good. If B wipes the plan instead, closing A brings A's work back. An old window where I never played overwrites B too, on one press of h. Should a window save over newer work with no warning, even when it has nothing unsaved?
2. **Work that's out of reach is taken for no work, and then replaced.** Let BIGTOP_SAVES be a link to a folder where small 1 has two poles up, and move that folder away, as if its drive were unplugged. `small 1` opens empty, and says nothing of it. Press x, which shows "Not saved". Put the folder back and quit: the two poles are gone.
3. **"Not saved" goes away while a plan is still unsaved.** Make `small-1.work` a folder, so that only that plan can't be saved. In `small 1`, press 6, then n, s and x, and then n and 1. It says "Welcome back. Your work is as you left it.", with no "Not saved". Then q loses that work, prints nothing and exits with 0. Should the warning stay until all work is saved, and should q say so?
4. **A good save isn't read through a link.** Move `small-1.work` elsewhere, and leave a symbolic link to it. The plan is passed over when I give no number. By number, it says that its work couldn't be read, and a move shows "Not saved". A link to the whole folder works.

I also tried the open question in NOTES.md. After t on a1, t on a4 and u in small 1, the first t's marks stay. That loses no work.

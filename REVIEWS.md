# Reviews
The ticket "Five ways that I lose my work" has since settled bugs 1 and 2, the first review's cases 1 to 3 and the second's case 1. Bug 3 is now a limit that README.md gives. The other cases stay as they are.

## 2027-01-07, of 5b30019
One bug, in saving. None was found in the puzzle, the hints, t or undo.

### What I tried
All of it was in the built program, on a terminal of 80 by 24.
- Plans 5000 to 5149 of each size, read from the screen and given to a solver of my own. Each had one solution, every hint crossed out just the squares that its sentence accounts for, and the hints led to the win. The slowest opened in 0.8 s.
- 2,880 random keys (poles, Backspace, x, t, c, u and r) on 24 plans, against a model of my own, with SIGKILL, SIGHUP or SIGTERM and a restart after every 20. The poles, marks and roof heights agreed.
- 600 saves that were altered and then given a good checksum. None crashed the game.
- Plan numbers 0, -1 and both ends of their range, 25 odd settings of BIGTOP_SAVES and HOME, a locked folder, and 30 unfinished large plans.
- A pipe, links, a copied save and a 64 GB file in the folder.
- Two windows on one plan, with failed saves and wipes.

### Bug 1: going back to look at unsaved work lets it overwrite another window's newer work
Input:
1. Let BIGTOP_SAVES name an ordinary file, so that saving fails.
2. In window A, open `small 1` and press 6. It shows "Not saved". Press n and s for another plan, and then n and 1 to go back to small 1. Play nothing more in A.
3. Remove that file, so that saving works.
4. In window B, open `small 1`, put the 6 on f2 and the 4 on d1, take two hints and quit. That work is saved.
5. Quit A, and open `small 1`.

The right answer: B's work, with the 6 on f2, the 4 on d1 and hint 3 next. NOTES.md says that work that failed to save is tried again "unless another window has played that plan since". It also says that where I haven't played since I opened the plan, leaving saves nothing over a window where I did.

What it did: it says "Welcome back. Your work is as you left it.", with only A's 6 on a1. r says "Nothing to redo.", and h gives hint 1. B's work is gone, with no warning. The same happens if A is hung up, or leaves by n and s. Without the n and 1 of step 2, B's work is kept.

### For the owner to decide
NOTES.md allows each of these, or doesn't say. I saw them all, and they're listed worst first.
1. **Closing a forgotten window throws away later work.** Open `small 1` in A and press h. In B, put up two poles on that plan and quit. Now quit A, or close its terminal: both poles are gone for good. If B wipes the plan instead, closing A brings A's work back. An old window where I never played overwrites B too, on one press of h. Should a window save over newer work with no warning, even when it has nothing unsaved?
2. **Work that's out of reach is taken for no work, and then replaced.** Let BIGTOP_SAVES be a link to a folder where small 1 has two poles up, and move that folder away, as if its drive were unplugged. `small 1` opens empty, and says nothing of it. Press x, which shows "Not saved". Put the folder back and quit: the two poles are gone.
3. **"Not saved" goes away while a plan is still unsaved.** Make `small-1.work` a folder, so that only that plan can't be saved. In `small 1`, press 6, then n, s and x, and then n and 1. It says "Welcome back. Your work is as you left it.", with no "Not saved". Then q loses that work, prints nothing and exits with 0. Should the warning stay until all work is saved, and should q say so?
4. **A good save isn't read through a link.** Move `small-1.work` elsewhere, and leave a symbolic link to it. The plan is passed over when I give no number. By number, it says that its work couldn't be read, and a move shows "Not saved". A link to the whole folder works.

I also tried the open question in NOTES.md. After t on a1, t on a4 and u in small 1, the first t's marks stay. That loses no work.

## 2027-01-07, second review, of b3c894a
Two more bugs, both in work that's held after a save fails. The code hasn't changed since the review above, so its bug 1 is still open, and the numbers here go on from it.

### What I tried
All of it was in the built program, and I looked where the review above didn't.
- A disk that can be read but not written, with eight plans unsaved at once, wipes, and a save stamped later than the clock.
- The folder deleted, swapped or relinked during play, links at each level of `~/.local/state/bigtop`, and 14 odd file names beside a save.
- 12 saves made by the version before t (4df0d13). Both versions showed the same screens from them, through redo, undo and a hint.
- A plan with 20,000 moves. It opened in under 0.1 s, and keys stayed quick.
- 25 odd inputs, such as a paste, function keys, mouse reports and bytes that aren't UTF-8. The game's keys behind each box, resizing, Ctrl-Z, Ctrl-C, closing the terminal, and seven terminal settings.
- 1,000 random plans of each size. No two were alike, no hint was cut off, the squares that the hints named won each one, and the slowest opened in 0.6 s.
- 880 columns of the side view of unfinished tents, without color, against heights that I worked out myself. They agreed.

### Bug 2: after the clock is set back, work that failed to save is thrown away, with only one window open
Input:
1. With the clock ten minutes fast, open `small 1`, press 6 and quit. Put the clock right. (I left the machine's clock alone, and instead added ten minutes to the save's `played_at` and mended its checksum.)
2. Open `small 1`, and make writing fail as on a full disk. (I limited the process's file size to 10 bytes, as `prlimit --pid PID --fsize=10:` does.)
3. Put the 4 on d1 and the 6 on f2. It shows "Not saved".
4. Press n and s for another plan, and then n. The list has "small tent, plan 1, 2 of 3 poles up". Press 1.

The right answer: the 4 on d1 and the 6 on f2. NOTES.md says that the window holds on to that work, "even if I go to another plan", and tries again "unless another window has played that plan since". No other window has. Rule 8 also says that I come back to exactly the work that I left.

What it did: it says "Welcome back. Your work is as you left it.", with only the 6 on a1, and r says "Nothing to redo." The work of step 3 is gone. It's lost too if, after n and s, I let writing work again and quit. With the save's time left alone, it's kept both ways.

### Bug 3: old unsaved work comes back after another window has played the plan and wiped it
Input:
1. Let BIGTOP_SAVES name an ordinary file, so that saving fails.
2. In window A, open `small 1` and press 6. It shows "Not saved". Press n and s for another plan, and don't go back.
3. Remove that file, so that saving works.
4. In window B, open `small 1` and put the 4 on d1, which is saved. Press n, a and y, and quit.
5. Quit A, and open `small 1`.

The right answer: an empty plan. NOTES.md says that A tries again "unless another window has played that plan since", and B has. It also says that y wipes all of a plan's work, "as if I had never played it".

What it did: it says "Welcome back. Your work is as you left it.", with A's 6 on a1. Without B's wipe, A's work is rightly dropped. This undoes a wipe, but loses no work.

### For the owner to decide
I saw each of these, and they're listed worst first.
1. **Ctrl-Z loses later work, with one terminal and no fault.** In `small 1`, put up a pole and press Ctrl-Z. Start the game again in the same shell, move the poles and quit. Now close the terminal: the suspended game wakes up and saves, and the later work is gone for good. This is case 1 of the review above, but the player has no second window to see. Should a window with nothing unsaved ever save over newer work?
2. **A wipe is dropped with no warning if the folder is out of reach.** Open a plan that has saved work, move the folder away, and press n, a and y. The plan is empty, and there's no "Not saved". Put the folder back and quit: the work is all there again. Should that wipe be held and tried again, as other failed wipes are?
3. **x on a hint's cross makes a move that can't be seen.** In `small 1`, press h, put the 6 on b1, and press u and x. Nothing on the screen changes, but r now says "Nothing to redo." Should x be refused there, or its mark be shown?
4. **"Welcome back." can go before I play.** NOTES.md says that it stays until I play, but a refusal ends it for good, and so does placing a pole where it stands. That does no harm, and the note could say so.

# Reviews

## 2027-01-09, of 5cb4066

I found three bugs, all on the page. None loses saved data, leaks anything, or judges a program wrongly.

### Bugs, worst first

**1. Help takes a correctly placed line out of her program, and leaves the wrong one in.**
- Input: in the sample "Fetch the gem", a learner walks one square too far before turning. She checks *step forward, step forward, step forward, turn left, step forward, step forward, pick up the gem*. She's pointed to line 3, and has a decoy removed.
- Right answer: line 3 goes, since it's the one copy too many, and the other six lines are a correct program. The dialog promises "One line that isn't needed will go", and SPEC.md says that help never removes a needed line.
- What happened: a "step forward" after the turn went, where both are needed. She was left with *step forward* three times, *turn left, step forward, pick up the gem*, with line 3 still marked. So she gave up "unaided", and the second half of her walk, which was right, is now wrong. Her pile is right, and she can still solve it by moving line 3.
- Likewise with the lines *fill, boil, pour* and the decoy *pour*: help turns *pour, fill, boil, pour* into *pour, fill, boil*.

**2. A line that begins with "otherwise," or "end." doesn't end the indentation.**
- Input: a puzzle with the six lines below, which a learner puts in the right order.
- Right answer: lines 3, 5 and 6 are at the margin. NOTES.md says that a colon indents "until one that begins with 'end', 'otherwise' or 'else'".
- What happened: her finished program was drawn as below, which tells a beginner that she only goes outside if it's raining. Without the comma, line 3 is at the margin. "end." in place of "end if" is missed too.

      if it is raining:
        take an umbrella
        otherwise, if it is sunny:
          take a hat
        end if
        go outside

**3. A double click on "Put back" takes two lines, if the next one is identical.**
- Input: with the program *hop, hop, rest*, a learner double-clicks the cross on line 1.
- Right answer: *hop, rest*. With *hop, skip, rest*, the same double click takes one line, as it does in the editor.
- What happened: only *rest* was left. She can pick the line again, so it's a small thing.

### For the owner to decide
These three are new:
- **Two samples refuse a program that does their task,** though the welcome screen says "Every order that works is accepted". "Morning chores" says "Water every plant from a full can", and refuses *fill the can* inside the plants' loop. "Draw a square" refuses *put the pen down* as the first line inside its loop. Both follow the samples' constraints, so the question is whether those, or the tasks' wording, should change.
- **A clue that can't be seen still counts as a clue.** One of spaces and a pasted direction mark (U+200E) is saved and offered, and asking for a clue costs a learner "unaided". A line's unseen characters are dropped, but a clue's aren't.
- **Straight and curly apostrophes make different lines.** With *say it's hot, wait, say it’s hot*, swapping the first and last is refused. The same goes for ❤ with and without its emoji mark. A mentor who pastes one line and types the other gets no warning.

These are gaps that README.md or NOTES.md already names. I tried each, and each could mislead a mentor or expose the answers:
- **Following the pointers blindly solves every sample "unaided",** in 7 to 22 tries. My script never read a line, and just moved the marked one to the end.
- **Help doesn't carry between a puzzle and its copy, in either direction.** A learner had the clue and a decoy removed, and then solved the copy "unaided". She also read a copy's clue, and then solved the original "unaided". Making a copy is the only way to correct a tried puzzle, so this will happen in ordinary use.
- **A second account starts afresh.** ann+2@example.com joined beside ann@example.com, and solved "unaided" the puzzle that Ann had had help with.
- **A former mentor is "unaided"** at a puzzle whose clue she was sent as a mentor.
- **A mentor's sign-in still opened the answers after 29 idle days,** which matters on the club's shared computers.

### What I tried, and found nothing in
- **Judging,** on the built server: 2,405 checks of 600 random puzzles with identical lines, blocks, decoys and clues, against a model that lists every order. The verdicts, pointers, piles, results and totals of mistakes all agreed.
- **The largest work:** 131 tries at a puzzle of 24 full-length lines, with help after the 99th, and then a restart. The slowest check took 13 ms. The editor took about half a second for a keystroke with 14 identical, unconstrained lines.
- **Strangers and races:** a learner and a visitor calling mentors' exports, 32 requests for help, 16 at a time, and inviting an address that has an account.
- **The editor:** 24 random series of edits, moves and blocks, with reloads and a save. Also two mentors at once, a draft that outlasts another's save, and a first try in the middle of an edit.
- **An upgrade,** in Chromium: unsaved drafts from the build before clues come back whole, and saving one keeps a clue that was added meanwhile.
- **The rest of the page:** Back after signing out, Back with the help dialog open, hiding a puzzle while it's being solved, markup in a clue, and six screens at a phone's width.

I didn't try a real mail relay, backups, or tries that were saved before "Placed X too early" existed.

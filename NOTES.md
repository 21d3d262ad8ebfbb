# Notes

## Open questions
There are none.

## Rules that must always hold
Who may see and do what:
- A **visitor** can only join, sign in or reset a password.
- A **learner** sees the published puzzles, with their lines shuffled, and her own tries. She can check a program, and ask for help, which is to have a decoy removed or to be shown the clue.
- A **mentor** writes, edits, publishes, hides and deletes any of the club's puzzles, and sees every learner's tries. Mentors can invite learners and disable them.
- An **admin** is a mentor who also gives out roles.

The rules:
1. Every order that meets the mentor's constraints and keeps each block together is accepted, after any amount of help, and nothing else is.
2. Identical lines are interchangeable, even across blocks, or if the mentor marked one of them as a decoy.
3. After a wrong try, the learner is pointed to one line, and it really is misplaced or missing. A pointer never passes over a dead end: the lines above a misplaced line can always be finished into a correct program.
4. Help never removes a needed line, so a puzzle can always still be solved.
5. A puzzle finished with help never counts as unaided. Help can't be given back, and a result is final.
6. A learner can't see the constraints, the blocks, or which lines are decoys, beyond what her own pointers, her help and a solved puzzle's clue tell her.
7. A learner can't see or change anyone else's tries.
8. Only mentors can change puzzles, or write, change or take away a clue.
9. Once someone has tried a puzzle, its lines, constraints, blocks and decoys stay as they are, and it can't be deleted.
10. A try is saved with the mistake that it really has, and is never rewritten or miscounted.
11. A clue never changes which programs are accepted, or which line a wrong try is pointed to.
12. A learner doesn't see a clue until she has asked for it after a wrong try, or has solved the puzzle.
13. Help never takes away a line above the one that's marked. Which copy leaves her program depends only on what she can already see.
14. Whatever a learner does to a line of her program happens to that line alone, even if another is identical.
15. A mentor's unsaved puzzle is never erased without her say, because of a Save or a Cancel in another tab.

## Other rules
README.md gives more, among them the known limits and which copy of a line help takes.

### Lines and blocks
- A puzzle has 2 to 16 needed lines and up to 8 decoys. A line has up to 120 characters.
- Lines are identical if they differ only in the amount of space around their words, in how an accent is encoded, or in characters that can't be seen. Those are dropped whenever the editor saves an untried puzzle, except for the marks that shape an emoji or a joined letter, which stay after any character that isn't ASCII. Capitals matter.
- A mentor writes the lines in one order that works, so a line can only be made to come after lines above it, and constraints can't form a circle.
- A block is two or more lines that are next to each other in the mentor's order. One may lie inside another, to any depth. Inside a block, and between blocks, only the constraints decide the order. Blocks that partly overlap, a block of one line and the same block twice are refused, with a reason.
- A line that ends in a colon indents those below it, until one that begins with "end", "otherwise" or "else", in any capitals, with no letter or digit straight after it. No line is drawn more than four levels in. Indentation is only for show, and isn't judged.

### Writing and publishing
- In the editor, a line that's moved between two lines of a block joins it, and one that's moved away or removed leaves it. One that only goes to the top or the bottom of its own block stays in it. A new line is in no block. A block goes if it's left with one line, or with the same lines as another. "Allow only this order" changes no block.
- Each tab of the editor has its own unsaved puzzle, and lists the other tabs'. "Continue here" moves one of those to this tab, and "Discard" erases it. One whose tab has left the editor comes back when she next opens it, unless she left by Cancel.
- To correct a tried puzzle's lines, a mentor makes a copy. Its title ends in " (copy)", if that fits in a title's 80 characters.
- Published puzzles are numbered from the oldest, and can be done in any order. Hiding one keeps its results, and publishing it again brings back each learner's progress.

### Solving
- A learner is told how many lines the program needs, and gets a shuffle of her own.
- On a phone, the pile is in two columns, to bring the program closer. Picking a line or putting one back never moves another in the pile.
- A program that she hasn't checked yet is kept on her device, unless it's only practice. It stays there even if she makes a later try on another device.
- Checking the same program twice in a row counts as one try. A mentor's tries, and a learner's once she has solved the puzzle, are practice, which is judged but not saved.
- A misplaced line is the first that no correct program could go on with. So a line that begins a block is misplaced if any of the block's lines must wait for an outside line that isn't placed yet.
- The pointer doesn't say where a missing line goes, nor whether a misplaced line is a decoy, is too early or interrupts a block. A needed line is never called misplaced while another is missing, though, so in a program that's too short, a misplaced line is always a decoy or a spare copy.

### Help
- She's asked to confirm her first help at a puzzle, of either kind, and no later one.
- A decoy that she used in her last try is removed first. It's marked "One copy removed" while her pile still has an identical line, whether or not that one is needed.
- A puzzle may have one clue, of up to 300 characters, and a longer one is refused, with a reason. Mentors see it with the answer, and can show it at any time while they try the puzzle.
- After a wrong try at a puzzle with a clue, a learner is offered "Show the clue". Asking leaves her program, her pointer and her pile as they are, and she can still have a decoy removed for the same try. Asking twice is the same as asking once, and it counts as help even if the clue is later taken away.
- Once she has asked, the puzzle's clue stays near her program on any device, even if it's a new one in place of one that was taken away. Once she has solved the puzzle, the clue is shown with her finished program and while she practices, which isn't help.

### What mentors read
- "Help used" says how many decoys a learner had removed, and whether she asked for the clue, which sorts as one more. Her tries show which one each help followed, and how many tries weren't kept.
- Someone who is disabled or becomes a mentor is still listed under the puzzles that she tried, but not on the Progress screen. When she tries one of those as a mentor, the decoys that she had removed are still gone.
- Each wrong try that's kept counts for the one mistake that was pointed out. The six most common are shown, until a mentor asks for all.
- Mentors read "Put X inside the block Y" if X is needed, the lines above it have begun a block and not finished it, and that block has no X left. Y is the first line, in the mentor's order, of the innermost such block. With identical lines, that has to be so, with the same words for Y, whichever way the lines above are read.
- Otherwise, they read "Placed X before Y" only if, after the lines above it, no correct program gets to X without another Y first. Where identical lines leave a choice of what to put first, they read "Placed X too early".
- They read "Left out X" if X is needed once, and "Used X too few times" if it's needed more often.

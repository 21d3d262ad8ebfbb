# Notes

## Open questions
There are none.

## Rules that must always hold
Who may see and do what:
- A **visitor** can only join, sign in or reset a password.
- A **learner** sees the published puzzles, with their lines shuffled, and her own tries. She can check a program, and ask for help, which is to have a decoy removed or to be shown the clue.
- A **mentor** writes, edits, publishes, hides and deletes any of the club's puzzles, and sees every learner's tries. Mentors can invite learners and disable them.
- An **admin** is a mentor who also gives out roles.

The rules:
1. Every order that meets the mentor's constraints and keeps each block together is accepted, after any amount of help, and nothing else is.
2. Identical lines are interchangeable, even across blocks, or if the mentor marked one of them as a decoy.
3. After a wrong try, the learner is pointed to one line, and it really is misplaced or missing. A pointer never passes over a dead end: the lines above a misplaced line can always be finished into a correct program.
4. Help never removes a needed line, so a puzzle can always still be solved.
5. A puzzle finished with help never counts as unaided. Help can't be given back, and a result is final.
6. A learner can't see the constraints, the blocks, or which lines are decoys, beyond what her own pointers, her help and a solved puzzle's clue tell her.
7. A learner can't see or change anyone else's tries.
8. Only mentors can change puzzles, or write, change or take away a clue.
9. Once someone has tried a puzzle, its lines, constraints, blocks and decoys stay as they are, and it can't be deleted.
10. A try is saved with the mistake that it really has, and is never rewritten or miscounted.
11. A clue never changes which programs are accepted, or which line a wrong try is pointed to.
12. A learner doesn't see a clue until she has asked for it after a wrong try, or has solved the puzzle.
13. Help never takes away a line above the one that's marked. Which copy leaves her program depends only on what she can already see.
14. Whatever a learner does to a line of her program happens to that line alone, even if another is identical.
15. A mentor's unsaved puzzle is never erased without her say, because of a Save or a Cancel in another tab.

## Other rules
- A puzzle has 2 to 16 needed lines and up to 8 decoys. A line has up to 120 characters.
- Lines are identical if they differ only in the amount of space around their words, in how an accent is encoded, or in characters that can't be seen. Those are dropped, except for the marks that shape an emoji or a joined letter, which stay after any character that isn't ASCII. Capitals matter, and so do letters from different alphabets that look alike, straight and curly apostrophes, and an emoji's marks.
- A puzzle that has been tried keeps its lines exactly as they were saved. A copy's are tidied when it's saved in the editor.
- A mentor writes the lines in one order that works, so a line can only be made to come after lines above it. Constraints can't form a circle.
- A block is two or more lines that are next to each other in the mentor's order. One may lie inside another, to any depth. Blocks that partly overlap, a block of one line and the same block twice are refused, with a reason.
- Inside a block, and between blocks, only the constraints decide the order.
- In the editor, a line that's moved between two lines of a block joins it, and one that's moved away or removed leaves it. One that only goes to the top or the bottom of its own block stays in it. A new line is in no block. A block goes if it's left with one line, or with the same lines as another. "Allow only this order" leaves the blocks as they are.
- A copy keeps the blocks. A puzzle that was saved before blocks existed has none.
- A line that ends in a colon indents those below it, until one that begins with "end", "otherwise" or "else", in any capitals, with no letter or digit straight after it. Indentation stops at four levels. It's only for show, and isn't judged.
- A learner is told how many lines the program needs. Each learner gets her own shuffle, which takes no account of the answer, so it can happen to be a correct order.
- A misplaced line is the first that no correct program could go on with. So a line that begins a block is misplaced if any of the block's lines must wait for an outside line that isn't placed yet.
- The pointer isn't help, and "unaided" has no limit on tries, though enough pointers give the whole answer away, and checking each line by itself shows which are decoys.
- The pointer doesn't say where a missing line goes, nor whether a misplaced line is a decoy, is too early or interrupts a block. A needed line is never called misplaced while another is missing, though, so in a program that's too short, a misplaced line is always a decoy or a spare copy.
- Each wrong try lets a learner have one decoy removed, and these don't add up. A decoy that she used in that try goes first.
- A puzzle may have one clue, of up to 300 characters, which mentors see with its answer. A blank one is no clue, and a longer one is refused, with a reason. Its unseen characters aren't dropped, so one that has nothing else still counts as a clue. A copy keeps it. The samples, and puzzles that were saved before clues existed, have none.
- After a wrong try at a puzzle with a clue, a learner is offered "Show the clue". The server refuses before her first try, and for a puzzle that has none or is hidden. Until that try, she can't tell whether it has one.
- Once she has asked, the clue stays near her program, on any device, in the mentor's latest wording. That goes for a new one too, if it was taken away.
- Asking for the clue isn't a try, and asking twice is the same as asking once. It leaves her program, her pointer and her pile as they are, and she can still have a decoy removed for the same wrong try.
- Asking for the clue is help, even if the clue is later taken away. She's asked to confirm her first help at a puzzle, of either kind, and no later one.
- Once she has solved a puzzle, its clue is shown with her finished program and while she practices, which isn't help. A mentor who is trying a puzzle can show its clue at any time.
- Under "Help used", mentors read how many decoys a learner had removed, and whether she asked for the clue. Her tries show which one she asked after.
- A removed line is marked "One copy removed" while her pile still has an identical one, whether or not that one is needed.
- Checking the same program twice in a row counts as one try.
- Every try is counted, but only a learner's first 99 at a puzzle and her latest are kept. Mentors are told how many weren't, and still see all her help.
- A mentor's tries, and a learner's once she has solved the puzzle, are practice. They're judged, but not saved.
- Anyone who can reach the site and has an email address may join, as a learner. Help that she took in another account doesn't count against her.
- A person's name stays as it was first typed, even if it's very long, can't be seen or is someone else's too.
- A sign-in lasts 30 days, whether or not it's used.
- A tried puzzle's title and task can still be changed, and its clue added, reworded or taken away. To correct its lines, a mentor makes a copy. That's a new puzzle, so help with the original doesn't count against it.
- A former mentor counts like any learner, though she has seen the answers.
- On a phone, the pile is in two columns, to bring the program closer. A picked line keeps its place there, so picking a line or putting one back never moves another in the pile.
- A new puzzle is hidden until a mentor publishes it. Published puzzles are numbered from the oldest, and can be done in any order.
- The sample puzzles can only be added while the club has none. Those that it has added stay as they are when a release corrects the samples.
- Someone who is disabled or becomes a mentor is still listed under the puzzles that she tried. When she tries one of those as a mentor, the decoys that she had removed are still gone.
- A program that a learner hasn't checked yet is kept on her device, unless it's only practice. It stays there even if she makes a later try on another device.
- Once she has changed her program, she can't get back the one that she last checked. "Start over" doesn't ask first.
- Each tab of the editor has its own unsaved puzzle, and lists the other tabs'. "Continue here" moves one of those to this tab, and "Discard" erases it. One whose tab has left the editor comes back when she next opens it.
- Signing out erases a program that hasn't been checked, and a mentor's unsaved puzzle, from the device without asking.
- Hiding a puzzle keeps its results, and publishing it again brings back each learner's progress.
- Mistakes are ranked by how many learners made them, and then by how often. Each wrong try that's kept counts for the one mistake that was pointed out.
- A misplaced line that's needed interrupts a block if the lines above have begun that block and not finished it, and it has no such line left. Mentors then read "Put X inside the block Y", where Y is the first line, in the mentor's order, of the innermost such block. With identical lines, that has to be so, with the same words for Y, whichever way the lines above are read.
- Otherwise, mentors read "Placed X before Y" only if, after the lines above it, no correct program gets to X without another Y first. Where identical lines leave a choice of what to put first, they read "Placed X too early".
- Mentors read "Left out X" if X is needed once, and "Used X too few times" if it's needed more often.

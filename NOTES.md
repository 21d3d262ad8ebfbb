# Notes

## Open questions
- **Does the pointer after a wrong try count as help?** We say no. Everyone gets it without asking, so only having a decoy removed counts. But the pointers give the whole answer away. Following them blindly solves each sample "unaided" in about 3 to 30 tries, and checking one line by itself tells her whether it's a decoy. Mentors see her number of tries beside "Unaided". The alternatives are to allow only so many tries for "unaided", or to check only programs of the full length, which would slow this down but not stop it.
- **Who may join?** Anyone who can reach the site and has an email address, as a learner. So a learner could take help in a second account, and then solve the puzzle unaided in her first. A club that minds can turn joining off in share/joining.stet, and invite each learner.
- **May a mentor correct a puzzle that has been tried?** Only its title and its task. Changing its lines would change what the earlier results mean, and could make a removed decoy a needed line. The mentor makes a copy instead, and hides the old one. A copy is a new puzzle, so a learner who had help with the original can solve even an exact copy "unaided". The alternative is for her help to carry over to copies.
- **Should someone who has seen the answers count as unaided?** A mentor who is made a learner counts like any other. The alternative is to treat her tries at the puzzles that existed then as practice.
- **Should a session end when it's left idle?** It lasts 30 days. On a shared computer, a mentor who forgets to sign out leaves the answers to the next learner. `idle_timeout`, in src/state.stet's options, would limit that, but would also sign people out of their own devices.

## Rules that must always hold
Who may see and do what:
- A **visitor** can only join, sign in or reset a password.
- A **learner** sees the published puzzles, with their lines shuffled, and her own tries. She can check a program, and ask to have a decoy removed.
- A **mentor** writes, edits, publishes, hides and deletes any of the club's puzzles, and sees every learner's tries. Mentors can invite learners and disable them.
- An **admin** is a mentor who also gives out roles.

The rules:
1. Every order that satisfies the mentor's constraints is accepted, and nothing else is.
2. Identical lines are interchangeable, even if the mentor marked one of them as a decoy.
3. After a wrong try, the learner is pointed to one line, and it really is misplaced or missing.
4. Help never removes a needed line, so a puzzle can always still be solved.
5. A puzzle finished with help never counts as unaided. Help can't be given back, and a result is final.
6. A learner can't see the constraints, or which lines are decoys, beyond what her own pointers and help tell her.
7. A learner can't see or change anyone else's tries.
8. Only mentors can change puzzles.
9. Once someone has tried a puzzle, its lines, constraints and decoys stay as they are, and it can't be deleted.
10. A try is saved with the mistake that it really has, and is never rewritten or miscounted.

## Other rules
- A puzzle has 2 to 16 needed lines and up to 8 decoys. A line has up to 120 characters.
- Lines are identical if they differ only in the amount of space around their words, in how an accent is encoded, or in characters that can't be seen. Those are dropped, except for the marks that shape an emoji or a joined letter, which stay after any character that isn't ASCII. Capitals matter, and so do letters from different alphabets that look alike.
- A puzzle that has been tried keeps its lines exactly as they were saved. A copy's are tidied when it's saved in the editor.
- A mentor writes the lines in one order that works, so a line can only be made to come after lines above it. Constraints can't form a circle.
- A line that ends in a colon indents those below it, until one that begins with "end", "otherwise" or "else". That's only for show, and isn't judged.
- A learner is told how many lines the program needs. Each learner gets her own shuffle, which takes no account of the answer.
- The pointer doesn't say where a missing line goes, nor whether a misplaced line is a decoy or only too early. A line is never called too early while another is missing, though, so in a program that's too short, a misplaced line is always a decoy or a spare copy.
- Each wrong try lets a learner have one decoy removed, and these don't add up. A decoy that she used in that try goes first.
- A removed line is marked "One copy removed" while her pile still has an identical one, whether or not that one is needed.
- Checking the same program twice in a row counts as one try.
- Every try is counted, but only a learner's first 99 at a puzzle and her latest are kept. Mentors are told how many weren't, and still see all her help.
- A mentor's tries, and a learner's once she has solved the puzzle, are practice. They're judged, but not saved.
- A new puzzle is hidden until a mentor publishes it. Published puzzles are numbered from the oldest, and can be done in any order.
- The sample puzzles can only be added while the club has none.
- Someone who is disabled or becomes a mentor is still listed under the puzzles that she tried. When she tries one of those as a mentor, the decoys that she had removed are still gone.
- A program that a learner hasn't checked yet is kept on her device, unless it's only practice.
- Signing out erases that, and a mentor's unsaved puzzle, from the device.
- Hiding a puzzle keeps its results, and publishing it again brings back each learner's progress.
- Mistakes are ranked by how many learners made them, and then by how often. Each wrong try that's kept counts for the one mistake that was pointed out.
- Mentors read "Placed X before Y" only if, after the lines above it, no correct program gets to X without another Y first. Where identical lines leave a choice of what to put first, they read "Placed X too early".
- Mentors read "Left out X" if X is needed once, and "Used X too few times" if it's needed more often.

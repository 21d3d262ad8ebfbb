# Reviews

## 2027-01-09, of 5cb4066

I found three bugs, all on the page. None loses saved data, leaks anything, or judges a program wrongly.

### Bugs, worst first

**1. Help takes a correctly placed line out of her program, and leaves the wrong one in.**
- Input: in the sample "Fetch the gem", a learner walks one square too far before turning. She checks *step forward, step forward, step forward, turn left, step forward, step forward, pick up the gem*. She's pointed to line 3, and has a decoy removed.
- Right answer: line 3 goes, since it's the one copy too many, and the other six lines are a correct program. The dialog promises "One line that isn't needed will go", and SPEC.md says that help never removes a needed line.
- What happened: a "step forward" after the turn went, where both are needed. She was left with *step forward* three times, *turn left, step forward, pick up the gem*, with line 3 still marked. So she gave up "unaided", and the second half of her walk, which was right, is now wrong. Her pile is right, and she can still solve it by moving line 3.
- Likewise with the lines *fill, boil, pour* and the decoy *pour*: help turns *pour, fill, boil, pour* into *pour, fill, boil*.

**2. A line that begins with "otherwise," or "end." doesn't end the indentation.**
- Input: a puzzle with the six lines below, which a learner puts in the right order.
- Right answer: lines 3, 5 and 6 are at the margin. NOTES.md says that a colon indents "until one that begins with 'end', 'otherwise' or 'else'".
- What happened: her finished program was drawn as below, which tells a beginner that she only goes outside if it's raining. Without the comma, line 3 is at the margin. "end." in place of "end if" is missed too.

      if it is raining:
        take an umbrella
        otherwise, if it is sunny:
          take a hat
        end if
        go outside

**3. A double click on "Put back" takes two lines, if the next one is identical.**
- Input: with the program *hop, hop, rest*, a learner double-clicks the cross on line 1.
- Right answer: *hop, rest*. With *hop, skip, rest*, the same double click takes one line, as it does in the editor.
- What happened: only *rest* was left. She can pick the line again, so it's a small thing.

### For the owner to decide
These three are new:
- **Two samples refuse a program that does their task,** though the welcome screen says "Every order that works is accepted". "Morning chores" says "Water every plant from a full can", and refuses *fill the can* inside the plants' loop. "Draw a square" refuses *put the pen down* as the first line inside its loop. Both follow the samples' constraints, so the question is whether those, or the tasks' wording, should change.
- **A clue that can't be seen still counts as a clue.** One of spaces and a pasted direction mark (U+200E) is saved and offered, and asking for a clue costs a learner "unaided". A line's unseen characters are dropped, but a clue's aren't.
- **Straight and curly apostrophes make different lines.** With *say it's hot, wait, say it’s hot*, swapping the first and last is refused. The same goes for ❤ with and without its emoji mark. A mentor who pastes one line and types the other gets no warning.

These are gaps that README.md or NOTES.md already names. I tried each, and each could mislead a mentor or expose the answers:
- **Following the pointers blindly solves every sample "unaided",** in 7 to 22 tries. My script never read a line, and just moved the marked one to the end.
- **Help doesn't carry between a puzzle and its copy, in either direction.** A learner had the clue and a decoy removed, and then solved the copy "unaided". She also read a copy's clue, and then solved the original "unaided". Making a copy is the only way to correct a tried puzzle, so this will happen in ordinary use.
- **A second account starts afresh.** ann+2@example.com joined beside ann@example.com, and solved "unaided" the puzzle that Ann had had help with.
- **A former mentor is "unaided"** at a puzzle whose clue she was sent as a mentor.
- **A mentor's sign-in still opened the answers after 29 idle days,** which matters on the club's shared computers.

### What I tried, and found nothing in
- **Judging,** on the built server: 2,405 checks of 600 random puzzles with identical lines, blocks, decoys and clues, against a model that lists every order. The verdicts, pointers, piles, results and totals of mistakes all agreed.
- **The largest work:** 131 tries at a puzzle of 24 full-length lines, with help after the 99th, and then a restart. The slowest check took 13 ms. The editor took about half a second for a keystroke with 14 identical, unconstrained lines.
- **Strangers and races:** a learner and a visitor calling mentors' exports, 32 requests for help, 16 at a time, and inviting an address that has an account.
- **The editor:** 24 random series of edits, moves and blocks, with reloads and a save. Also two mentors at once, a draft that outlasts another's save, and a first try in the middle of an edit.
- **An upgrade,** in Chromium: unsaved drafts from the build before clues come back whole, and saving one keeps a clue that was added meanwhile.
- **The rest of the page:** Back after signing out, Back with the help dialog open, hiding a puzzle while it's being solved, markup in a clue, and six screens at a phone's width.

I didn't try a real mail relay, backups, or tries that were saved before "Placed X too early" existed.

## 2027-01-09, a second review, of d375619

I looked where the review above didn't, on the built server and in Chromium. I found two more bugs, both on the page. Neither loses saved data, leaks anything, or judges a program wrongly. The code hasn't changed since that review, so its three bugs are still open.

### Bugs, worst first

**1. On a local network, a second tab erases the puzzle that a mentor is writing in the first.**
- Input: the server runs with `HOSTS=nas.lan` and `STET_BEHIND_PROXY=none`, as README.md offers, and is opened at http://nas.lan. A mentor opens "New puzzle", and types a title and a line. She opens "New puzzle" in a second tab too, finds that it has the same text, and presses Cancel there.
- Right answer: the first tab keeps her puzzle, since she didn't cancel that one. With the same steps on the same server at 127.0.0.1, it does.
- What happened: the first tab's form went blank, with no message, and a reload didn't bring it back. It also goes blank if she writes another puzzle in the second tab and saves that. The second tab only says "You typed this earlier", and not that the text is open elsewhere.

**2. Moving a line by its handle, with the keys, goes on to move a different line if it has passed an identical one.**
- Input: in "Fetch the gem", a learner has *step forward, step forward, turn left, pick up the gem*. On line 1's handle she presses Space, Down, Down, Space, which drops it at line 3. To move it one further, she presses Space, Down, Space.
- Right answer: *step forward, turn left, pick up the gem, step forward*. The focus should stay with the line that she dropped, as it does if line 1 is "turn right", and as it does with the arrow buttons.
- What happened: after the first drop the focus was on line 1, so she got *turn left, step forward, step forward, pick up the gem*. She can move it back, so it's a small thing.

### For the owner to decide
These are new:
- **A learner can't get back the program that she last checked.** "Start over" empties it without asking, and a reload leaves it empty. Also, if she moves a line down and up again on one device, and then makes a later try on another, the first keeps showing the older program. It said "Last try: “turn right” doesn't fit at line 6" under a program of two lines. The try is still saved, but she has no way to see it.
- **A learner's name is whatever she first typed, and nobody can change it.** One of 100 letters with no space pushes every other column of a puzzle's results out of view at 1280 px, until the mentor scrolls sideways. Disabling her doesn't mend that for a puzzle that she has tried. A name that's only U+200E gives a blank row, with nothing to click for her tries. Two learners called Ann have no address beside them on the Progress screen.
- **A third sample refuses a program that does its task.** "A cup of tea" says that there's more than one right order, and refuses pouring the water before the tea bag goes in. It's the first puzzle that a beginner meets.
- **Indentation stops at four levels,** though NOTES.md gives no limit. The fifth nested "if you have a seed:", its body and its "end if" are drawn level with each other. The limit does help on a phone.

These follow from rules or gaps that README.md or NOTES.md already gives:
- **A learner can find every decoy without help.** She checks each line by itself: a decoy "doesn't fit", and any other line gets "is missing". Nine such tries showed both decoys of "Find the average", and she finished "unaided". One who has a single decoy removed doesn't.
- **The shuffle can be the answer.** With three lines and no decoys, 12 of 60 learners were dealt the correct order, so picking from top to bottom would solve it "unaided" at the first try.
- **Signing out erases a mentor's unsaved puzzle without asking.**
- **A mistake from before "Placed X too early" existed is counted apart from the same one today.** One wrong program, checked by one learner on 171a8d3 and by another now, gave two rows of one learner each, "Placed x before a" and "Placed x too early". It takes identical lines, and data from that first release.

### What I tried, and found nothing in
- **Mail,** through a small SMTP relay on this machine: rejected, deferred and slow addresses among good ones, an outage with a restart, missing settings, and 40 learners joining and signing in at once from one address.
- **Saved data:** eight kills while six learners were checking lost no try that had been answered. The server wouldn't start on a journal that was cut short or missing, or beside another server on the same folder. The release from before clues refused data in which a clue had been asked for and then taken away. The first release's data opened, and its tried puzzle took a clue.
- **People:** two admins demoting each other at once, 60 times, a mentor inviting an invited mentor again, a disabled person's invitation link, joining again once disabled, and an ADMIN_EMAIL that's a learner's.
- **A shared computer:** a mentor's session ending with a learner's tries open, and in the middle of a draft, with a learner signing in next. The page's scripts don't hold the samples' lines.
- **A large club:** 120 learners, 60 puzzles and 43,200 tries. The mentors' lists took under 0.1 s, and a restart 0.2 s. The results table kept its page as results came in, and sorted rightly with a smaller club.
- **The page:** double clicks on Hide, Disable, a role, "Make a copy", "Check my program" and "Remove decoy". Also Enter while composing Japanese, a puzzle deleted during an edit, and lines with quotes, markup, emoji and Hebrew, from the editor through to solving.

I couldn't try backups or the Dockerfile. This machine's toolchain lacks the extra tools that `stet deploy docker` and `stet release --verify` need, so the release built but wasn't verified. I didn't try a relay with TLS or a login, or any browser but Chromium.

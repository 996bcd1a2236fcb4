# Reviews

## 2027-01-08, of 34f4bed

### What was tried

All of it was on the built server, with the page in Chromium.
- 9,000 random entries, corrections, grades, merges and changes of unit or authors, by six people and with kills between. Each refusal, grade, status and average matched a separate model in exact fractions.
- Visitors, calls above one's role, repeated invitations, a call repeated across a restart, and 150 races of opposite merges with an entry and a grade. A log that's cut short opens as it was at the cut, and the server logs a warning.
- Numbers from 1e-60 to 1e60, odd spellings, ties and the edges of rounding, on the page and in the history, and some in the exports. The LaTeX wasn't typeset.
- Forms with a change under them, double clicks, dragged parts, a reload and Back.
- 1,500 graded results of ten parts each. A grade took 0.08 s, a merge of them all 0.3 s, and the chart 4 s.

The merge and the budget's figures showed no bug. These are elsewhere.

### Bugs, worst first

**1. An author who's typed into the form is dropped, and can then grade their own result.**
- Input: an editor enters a result, types `rita`, a reviewer's whole name, in "Authors in the group", and moves on by Tab without picking her from the list. The field still shows "rita", and looks like any other that's filled in. The editor presses Save result.
- Right: Rita is saved as an author, or the form stops and says that she hasn't been chosen. SPEC.md says that members can't grade a result that they coauthored, and the field says "They won't be able to grade it."
- Seen: it's saved without a warning, "with no authors in the group". Rita's green is accepted, and puts her result in the average. It's the same if the editor clicks Save result straight from that field. Pressing Enter there does choose her.

**2. After Back or a reload, the review form has only the first grade that was chosen.**
- Input: a result has the criteria Spacing and Volume, and Rita has graded both green. She chooses Amber for Spacing and Red for Volume. Before writing her reason, she follows the link to the quantity, goes Back, and presses Save grades.
- Right: both choices come back, so she's asked why it's red. Or else the page says that her choices were lost. It shouldn't restore half of a review as if that were the whole.
- Seen: the form has Amber for Spacing and *Green* for Volume, with no notice. It says "Your grades have been saved", and the result stays in the average. On a first review with four greens chosen, one comes back and three are blank. If she had typed a reason, a notice quotes that, but doesn't mention the lost grades.

**3. A reload carries a green over to numbers that it wasn't chosen for.**
- Input: a result is 10 ± 1 MeV, with one criterion. Rita chooses Green and doesn't save yet. An editor changes the value to 99. Rita reloads, and presses Save grades.
- Right: the press is stopped once, or the green isn't put back. NOTES.md says that such a change "stops a review form that was opened before". It does with no reload, and after a link and Back.
- Seen: the page shows 99 with Green already chosen, and no notice. The first press saves it, and the average becomes 99.0 ± 1.0 MeV. A change of unit to GeV does the same.

**4. A member can take a name that reads exactly as a colleague's.**
- Input: there's a reviewer called rita. Bo saves his name as U+202E, `atir`, U+202C. Those two characters are invisible, and reverse the letters between them.
- Right: it's refused, or isn't shown as "rita". NOTES.md says that no rename gives someone another account's name, and that names are compared as they read. Its only exception is another alphabet.
- Seen: it's accepted, and the history shows his next grade as "**rita** graded B red on Spacing". Only the avatar differs. Without the U+202C, the rest of each of his lines is drawn backwards. `rita` followed by U+2800, a blank, is accepted too, and so is U+2800 alone.

**5. Correcting a date can change the recommended average's last digit.**
- Input: A is 49.6 ± 1.5 from 2010, and B is 50.3 ± 1.5 from 2011. Both are green, and neither replaces anything. An editor corrects A's date to 2012.
- Right: the average is exactly 49.95, and is shown the same way before and after, whichever way a tie is rounded. NOTES.md says that the value comes from the weights alone.
- Seen: 49.9 ± 1.1 becomes 50.0 ± 1.1, and the history marks the change of date with "Average became 50.0 ± 1.1 MeV".

**6. A red is accepted with a reason that can't be seen.**
- Input: a red whose whole reason is a soft hyphen (U+00AD), or a left-to-right mark (U+200E).
- Right: "Say why Spacing is red", as for a zero-width space. NOTES.md says that a red needs a reason.
- Seen: it's saved, and the history reads: graded B red on Spacing (“”).

### For the owner to decide

README.md or NOTES.md allows each of these. Each was tried, and could hurt.
1. **One editor can still change an average alone, by its unit.** Ed changed MeV to GeV, and graded green a result that someone else had entered. The average went from 10.0 ± 1.0 MeV to 10.0 ± 1.0 GeV. Should a change of unit bar its editor, as a change of numbers does?
2. **An editor can bring their own result into the average.** Ed's A (10) was replaced by B (20). He cleared B's "Replaces", and the average went from 20.0 ± 1.0 to 15.00 ± 0.71 with no new grade. He also got a half-graded result of his in by deleting its ungraded criterion, and let a coauthor grade one by deleting it and entering it again without her. Only the history shows these. Should they take another editor?
3. **An editor can take a result out by naming its reviewer as an author.** That left the quantity with no average.
4. **A merge can put a superseded result back in the average.** B (20) replaced A (10). Merging B's source suspended B's green, and the average became 10.0 ± 1.0. The dialog says that B leaves, but not that A returns. Conversely, a merge that restores the source that a green was given for puts its result straight in, though the dialog says that it will be out. Both belong with NOTES.md's second open question.
5. **Grades outlast their reviewer's account.** After both reviewers were disabled, one's green still held a result in, and the other's red held one out. Nobody else can remove such a red, even if the account was stolen or its owner can't be reached.
6. **Two updates of one result are averaged as independent,** unless they're given a shared source. Two of 10 ± 1 gave 10.00 ± 0.71.
7. **"The results agree" can be wrong when they share a source.** 10 and 11, each with 1 from one source and 0.1 unshared, are 7σ apart. Their χ² per degree of freedom is given as 0.50, and the page calls anything up to 1 agreement.
8. **A lookalike letter gets a colleague's name.** `ritа`, with a Cyrillic а, was accepted beside `rita`. Mending bug 4 alone would leave that way open.

# Reviews

## 2027-01-08, of 34f4bed

### What was tried

All of it was on the built server, with the page in Chromium.
- 9,000 random entries, corrections, grades, merges and changes of unit or authors, by six people and with kills between. Each refusal, grade, status and average matched a separate model in exact fractions.
- Visitors, calls above one's role, repeated invitations, a call repeated across a restart, and 150 races of opposite merges with an entry and a grade. A log that's cut short opens as it was at the cut, and the server logs a warning.
- Numbers from 1e-60 to 1e60, odd spellings, ties and the edges of rounding, on the page and in the history, and some in the exports. The LaTeX wasn't typeset.
- Forms with a change under them, double clicks, dragged parts, a reload and Back.
- 1,500 graded results of ten parts each. A grade took 0.08 s, a merge of them all 0.3 s, and the chart 4 s.

The merge and the budget's figures showed no bug. These are elsewhere.

### Bugs, worst first

**1. An author who's typed into the form is dropped, and can then grade their own result.**
- Input: an editor enters a result, types `rita`, a reviewer's whole name, in "Authors in the group", and moves on by Tab without picking her from the list. The field still shows "rita", and looks like any other that's filled in. The editor presses Save result.
- Right: Rita is saved as an author, or the form stops and says that she hasn't been chosen. SPEC.md says that members can't grade a result that they coauthored, and the field says "They won't be able to grade it."
- Seen: it's saved without a warning, "with no authors in the group". Rita's green is accepted, and puts her result in the average. It's the same if the editor clicks Save result straight from that field. Pressing Enter there does choose her.

**2. After Back or a reload, the review form has only the first grade that was chosen.**
- Input: a result has the criteria Spacing and Volume, and Rita has graded both green. She chooses Amber for Spacing and Red for Volume. Before writing her reason, she follows the link to the quantity, goes Back, and presses Save grades.
- Right: both choices come back, so she's asked why it's red. Or else the page says that her choices were lost. It shouldn't restore half of a review as if that were the whole.
- Seen: the form has Amber for Spacing and *Green* for Volume, with no notice. It says "Your grades have been saved", and the result stays in the average. On a first review with four greens chosen, one comes back and three are blank. If she had typed a reason, a notice quotes that, but doesn't mention the lost grades.

**3. A reload carries a green over to numbers that it wasn't chosen for.**
- Input: a result is 10 ± 1 MeV, with one criterion. Rita chooses Green and doesn't save yet. An editor changes the value to 99. Rita reloads, and presses Save grades.
- Right: the press is stopped once, or the green isn't put back. NOTES.md says that such a change "stops a review form that was opened before". It does with no reload, and after a link and Back.
- Seen: the page shows 99 with Green already chosen, and no notice. The first press saves it, and the average becomes 99.0 ± 1.0 MeV. A change of unit to GeV does the same.

**4. A member can take a name that reads exactly as a colleague's.**
- Input: there's a reviewer called rita. Bo saves his name as U+202E, `atir`, U+202C. Those two characters are invisible, and reverse the letters between them.
- Right: it's refused, or isn't shown as "rita". NOTES.md says that no rename gives someone another account's name, and that names are compared as they read. Its only exception is another alphabet.
- Seen: it's accepted, and the history shows his next grade as "**rita** graded B red on Spacing". Only the avatar differs. Without the U+202C, the rest of each of his lines is drawn backwards. `rita` followed by U+2800, a blank, is accepted too, and so is U+2800 alone.

**5. Correcting a date can change the recommended average's last digit.**
- Input: A is 49.6 ± 1.5 from 2010, and B is 50.3 ± 1.5 from 2011. Both are green, and neither replaces anything. An editor corrects A's date to 2012.
- Right: the average is exactly 49.95, and is shown the same way before and after, whichever way a tie is rounded. NOTES.md says that the value comes from the weights alone.
- Seen: 49.9 ± 1.1 becomes 50.0 ± 1.1, and the history marks the change of date with "Average became 50.0 ± 1.1 MeV".

**6. A red is accepted with a reason that can't be seen.**
- Input: a red whose whole reason is a soft hyphen (U+00AD), or a left-to-right mark (U+200E).
- Right: "Say why Spacing is red", as for a zero-width space. NOTES.md says that a red needs a reason.
- Seen: it's saved, and the history reads: graded B red on Spacing (“”).

### For the owner to decide

README.md or NOTES.md allows each of these. Each was tried, and could hurt.
1. **One editor can still change an average alone, by its unit.** Ed changed MeV to GeV, and graded green a result that someone else had entered. The average went from 10.0 ± 1.0 MeV to 10.0 ± 1.0 GeV. Should a change of unit bar its editor, as a change of numbers does?
2. **An editor can bring their own result into the average.** Ed's A (10) was replaced by B (20). He cleared B's "Replaces", and the average went from 20.0 ± 1.0 to 15.00 ± 0.71 with no new grade. He also got a half-graded result of his in by deleting its ungraded criterion, and let a coauthor grade one by deleting it and entering it again without her. Only the history shows these. Should they take another editor?
3. **An editor can take a result out by naming its reviewer as an author.** That left the quantity with no average.
4. **A merge can put a superseded result back in the average.** B (20) replaced A (10). Merging B's source suspended B's green, and the average became 10.0 ± 1.0. The dialog says that B leaves, but not that A returns. Conversely, a merge that restores the source that a green was given for puts its result straight in, though the dialog says that it will be out. Both belong with NOTES.md's second open question.
5. **Grades outlast their reviewer's account.** After both reviewers were disabled, one's green still held a result in, and the other's red held one out. Nobody else can remove such a red, even if the account was stolen or its owner can't be reached.
6. **Two updates of one result are averaged as independent,** unless they're given a shared source. Two of 10 ± 1 gave 10.00 ± 0.71.
7. **"The results agree" can be wrong when they share a source.** 10 and 11, each with 1 from one source and 0.1 unshared, are 7σ apart. Their χ² per degree of freedom is given as 0.50, and the page calls anything up to 1 agreement.
8. **A lookalike letter gets a colleague's name.** `ritа`, with a Cyrillic а, was accepted beside `rita`. Mending bug 4 alone would leave that way open.

## 2027-01-08, a second review, of 557ef7e

The code hasn't changed since the review above, so its bugs and questions still stand. They aren't repeated here.

### What was tried

All of it was on the built server, with the page in Chromium. These showed no bug:
- Accounts: invitations that are repeated, disabled or differ only in case, a reset link after a change of password, restarts with another ADMIN_EMAIL, and 60 races of two admins demoting each other.
- Mail: a relay that refuses or defers some addresses, a restart with mail unsent, and three forms of SITE_URL.
- A result's form after Cancel, Back or a reload, with and without another editor's change. It never overwrote that change without stopping.
- Nine tabs at once, a restart under an open page, and another person signing in over an unsaved review.
- The history's order, pages and averages while six reviewers graded at once, and a review of 50 criteria with the longest reasons.
- The downloaded CSV and the LaTeX with odd labels and signs, links to papers, dates west of UTC, the table's sorting, and charts of values with nine to twelve digits.

Backups, upgrades from old data and an invitation's expiry weren't tried. The LaTeX still hasn't been typeset, and the links weren't followed.

### Bugs, worst first

**1. Signing in again carries a green over to numbers that it wasn't chosen for.**
- Input: a result is 10 ± 1 MeV, with one criterion. Rita chooses Green and doesn't save yet. Her session ends, because she changes her password on another device. While her page says "Your session has ended", an editor changes the value to 99. She signs in there, and presses Save grades.
- Right: the press is stopped once. NOTES.md says that such a change "stops a review form that was opened before". It does if the change comes before her session ends.
- Seen: the form comes back with 99, Green still chosen, and no notice. The first press saves it, and the average becomes 99.0 ± 1.0 MeV. A change of unit to GeV does the same. The page isn't reloaded, so this is another way to the harm of bug 3 above.
- The merge dialog has the same fault. It was open and named only B when the session ended, and meanwhile C was entered with the spare source and graded green. After the sign-in it listed both, and the first press merged both, which left no average. NOTES.md says that the editor is asked again.

**2. Enter in "Authors in the group" can save the result without its author, who can then grade it.**
- Input: there's a reviewer called Zoë Müller. An editor fills in a new result, types `Z. Müller` in that field, as the paper has it, and presses Enter to add her.
- Right: the form stays open, since nobody has been chosen. SPEC.md says that members can't grade a result that they coauthored.
- Seen: the list says "No matches", and Enter saves the whole result, "with no authors in the group". Zoë's green is accepted, and puts it in the average. `Müller, Zoë` is dropped in the same way. This is close to bug 1 above, but the editor never leaves the field or presses Save result.

**3. A member's whole name and Enter can choose someone else.**
- Input: there are reviewers called Ed, and Ann Lee, whose address is ann@mit.edu. An editor types `Ed` in "Authors in the group", presses Enter, and saves.
- Right: Ed is chosen, since that's exactly his name.
- Seen: Ann Lee is chosen, and Ed's green on his own result is accepted. `rita` chooses Marita in the same way. The form does show the wrong name, so a careful editor would catch it.

**4. The table's search doesn't find a value that ends in a decimal zero.**
- Input: a result's value is 1.1930. On the Grades tab, search for `1.1930`.
- Right: that row, which shows exactly those digits. A search for `1.1916` or `7.1e-8` finds its row.
- Seen: "No results". It's the same for `156.0` and `0.750`, though `0.75` finds that one.

### For the owner to decide

Nothing in SPEC.md, README.md or NOTES.md rules these out. Each was tried, and could hurt.
1. **One paper that's entered twice is averaged twice.** "HPQCD 13" and "HPQCD 13A" had the same reference, date and numbers, 10 ± 1. They gave 10.00 ± 0.71, with no warning. Should a repeated reference be pointed out?
2. **An invitation to a mistyped address can let an author grade their own result.** Ivy was invited at a wrong address, and named as an author. That invitation couldn't be withdrawn, and her name couldn't be used again. So the admin invited "Ivy B" at the right address, and that account's green put her result in the average. Nothing says to move her results to the new account first.
3. **Inviting an address again replaces its name and its role without asking.** The pending reviewer Ivy became the member Bob, and her result then listed Bob as its author, with no line in the history. The invitation form is also how a link is sent again, and it starts on Member.
4. **An author can keep their own result in the average by grading its update red.** Ann coauthored A (10), but not B (20), which replaced it. Her red on B moved the average from 20.0 to 10.0, and only she can remove it. Should she be barred from grading what replaces her result?
5. **Grades stay when a result becomes another paper, or a quantity another quantity.** A green still counted after its result's label, reference and date were all changed, and after the quantity's name and description were. The description is where the scheme and scale go. Only the history shows it.
6. **A change of unit doesn't stop a result's form, as it does a review's.** An editor typed 156 under "Value (MeV)", and another then changed the unit to GeV. The field's label changed, and the first press saved 156 GeV. Only a reviewer would catch it.

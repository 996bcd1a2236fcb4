# Notes

## Open questions

None.

## Rules that always hold

### Who may see and do what

Each role may also do all that the ones above it may.

| Who | May |
|-|-|
| A visitor | Sign in, or reset a password. They see none of the group's work, and can't join uninvited |
| A member | See every quantity, source, result, grade and average, and their history. Be named as an author |
| A reviewer | Grade results, and change or withdraw their own grades |
| An editor | Add, correct and delete quantities, criteria, sources and results, and merge sources. See email addresses, and invite members |
| An admin | Give roles, disable accounts and withdraw invitations |

No rename or invitation gives someone the name of another account, whatever its case, even if that one is only invited or is disabled. Namesakes that are already saved keep their name, and may change its case. An admin who's added at start-up is always called Admin, even if another is.

### Parts and sources

- A result's uncertainty is one total, or one to ten parts. A total alone counts as one part with no source.
- A part has a name, a size, and at most one source, which is one of its own quantity's. Within a result, no name or source comes twice.
- The total is the sizes added in quadrature.
- A source can't be deleted while any result uses it, even one that's left out, and never moves to another quantity. Deleting a quantity deletes its sources.
- Merging a spare source into another of its quantity gives each of the spare one's parts to the kept one, with the same name, size and place, even in a result that's left out. The spare one is gone and its name is free. The kept one has the same name and place in the list.
- A merge changes no result's value or total uncertainty.
- A merge happens whole or not at all, and leaves no result with a source that's gone.
- A merge is refused, with a reason, if the two are the same source or belong to different quantities, or if either has gone.
- A merge is refused while any result has a part from each of the two sources, and names those results for an editor to correct first.
- Grades don't carry over a merge. It suspends the greens and ambers of each result that it moves until they're confirmed, and bars its editor from grading those results. The page warns of both.

### Grading

- A result's *numbers* are its value, and its parts' sizes and sources. Changing one, or adding or removing a part, corrects them even if the total stays the same. A merge corrects the numbers of each result that it moves.
- Nobody gives or confirms a grade on a result that they coauthored, entered or have ever changed the numbers of, whatever their role.
- Someone who has changed a result's numbers may still withdraw a grade that they gave earlier, which doesn't confirm their others.
- Renaming or reordering parts, renaming a source, rewriting a total as one unshared part, and retyping 10 as 10.0 aren't corrections of numbers. They suspend no grade and stop no review form.
- Nor is it a correction if two unshared parts trade sizes, which is the same as renaming both. The history shows it.
- Only a correction of numbers bars an editor. Entries and corrections from before that rule bar nobody, and their grades stand.
- If someone is named as an author after grading, then for as long as they're named, their greens and ambers don't count, and they can't change or withdraw any grade.
- A red keeps its result out of the average until its own reviewer changes or withdraws it, even if they're named as an author or have left.
- An editor whom a result names, before or after their edit, can't take anyone's name off it, or add someone else who has graded it. An editor who isn't an author has to make either change.
- No review or merge is saved for something that has changed since it was chosen, until the person has been told. The first press saves nothing and says so, and the second saves. That holds across a sign-in, and for any choices that come back to a form.
- Part of an unsaved review is never put back as if it were the whole.
- Nobody gives, changes or removes a grade in someone else's name.
- A grade is saved with the numbers and the unit that its result has at the time. One from a release that saved no unit is for the unit that its quantity had at the upgrade.
- A green or an amber counts only for the value, sizes, sources and unit that it was given for. A change to any of those suspends it until its reviewer confirms it, or the change is undone, and stops a review form that was opened before. Changing a unit bars nobody from grading.
- An editor's own earlier green or amber counts again if the numbers are changed back, even by that editor.
- A result or a criterion that has grades can't be deleted, and none ever moves to another quantity. A criterion that has none can be, even if that brings a waiting result into the average.
- Rewording a criterion keeps its grades.
- Reviewers are named. Every member sees who gave each grade.

### The average

- A result's grade on a criterion is the worst that counts.
- A result with a red or an ungraded criterion never enters the average. Any other *qualifies*, provided that its quantity has criteria.
- A result that qualifies is in the average, unless a result that replaces it qualifies too.
- Replacing carries down a chain. If C replaces B and B replaces A, then A drops out when C qualifies, even if B doesn't.
- A result is never averaged together with one that replaces it. Two updates of one result are both averaged.
- A smaller uncertainty has more weight: each result is weighted by 1/σ², where σ is its unrounded total. The value and χ² come from those weights alone.
- Parts with the same source are fully correlated, and all others are independent. With each weight as a fraction of the whole, a source contributes the sum of weight × size over its parts, and the parts with no source together contribute each weight × size, added in quadrature.
- The recommended uncertainty is those contributions added in quadrature, even if that exceeds the best result's own.
- For the same averaged results, sharing never moves the value or shrinks the uncertainty.
- A result that's left out has no effect on the average or its budget, whatever it shares.
- The recommended uncertainty isn't stretched. If χ² per degree of freedom is over 1, the page also shows it multiplied by the square root of that.
- If two or more averaged results use the same source, the page says "χ² ignores shared sources" under that figure, and never that the results agree.

### The record

- Only editors change quantities, criteria, sources and results.
- Every author of a result is a member.
- A result is never saved while an author's name is typed but not chosen. While that field has any text but spaces, the form stays filled in, and says there to choose a member or clear the text.
- A result replaces one other at most, which is of the same quantity and was published on an earlier day. So replacements never go in a circle.
- Every change to a quantity, its criteria, its sources, its results or their grades is in its history, which nobody can rewrite.
- A change to a result's parts is there with their sizes and sources before and after.
- A merge is one line, which names both sources, and each result that was moved with the name and size of the part that was.
- An average has moved just if a digit that's shown has, even if that's only in its uncertainty. So 11.00 ± 0.91 becoming 11.00 ± 0.86 is a move, and 0.906 becoming 0.908 isn't.
- A line keeps the name that its maker had at the time, and also shows their name today if that's different. The oldest lines, which were saved without a name, only show today's.
- The history has the numbers and authors of each result that's entered or deleted, and says when an editor deletes their own or a reviewer withdraws a grade.

## Other rules that a user would notice

- A red grade needs a reason.
- A reviewer's unsaved grades and reasons all come back after a link, Back, a reload, a closed tab or a sign-in, and the form says that they aren't saved. They stay on that device, for that account, until they're saved or discarded, or for six months. If a criterion that they graded has been deleted meanwhile, either all the others come back, or none does and the form lists them as not put back.
- Any change to a unit's text is a change of unit, even of its case or its spaces. No number is converted.
- A reviewer may grade only some of the criteria, and one grade on each is enough.
- A result may have no authors among the members.
- Authors are found by any part of a name or an address. A member whose whole name is typed, whatever its case, is listed first, and Enter chooses them. If they're already chosen, the list begins by saying so, and Enter only clears the text. That's so even if they have a namesake, who comes next.
- If a new release changes which grades count, the history shows the new average on that quantity's next line.
- A very long line of the history, such as a merge of hundreds of results, scrolls in its place.
- The history says so if an author is swapped for a namesake.
- A publication date can't be in the future.
- The CSV and the LaTeX table have all of a quantity's results, however the table on the screen is filtered. Both end with the average, and with its χ² per degree of freedom and its stretched uncertainty when the page has them.
- The CSV rounds nothing, and its last column has each result's parts and their sources. The LaTeX table gives each part after its own ±, and rounds the average as the page does.
- If an averaged result uses a source, the quantity's page has a budget: each contribution above zero, largest first, and what the uncertainty would be with nothing shared.
- If the average is written with no power of ten, so is each of the budget's figures, unless it's under a thousandth of the average's uncertainty. Both are compared unrounded. Any other figure has a power if it's under 0.0001, or is a million or more.
- The page offers a merge when a quantity has two or more sources. It names the results that use the spare one, and asks first. If the spare one is renamed meanwhile, or the results that use it change, the editor is asked again. A new name for the kept one only shows in the dialog.
- A source that's added under the name of a deleted or merged one is another source, so it doesn't bring back a grade that was given for the first. Such a grade is shown as given for "a deleted source".
- Two results of a quantity can't share a label, nor two of its criteria or two of its sources a name, whatever their case. Two quantities can't share a name either, but there case counts.
- Names and labels are compared as they read, so invisible characters and kinds of space make no difference. One that can't be seen at all is refused. A lookalike from another alphabet, such as a Cyrillic а for a Latin a, makes another name, for accounts too.
- A result's numbers are shown as they were typed. An average's uncertainty is shown to two significant digits, or as a whole number if it has more, and its value to match. A total of several parts and a budget's figures are rounded like that uncertainty.
- A value is within ±1e60. A part's size is from 1e-60 to 1e60. So is a total, which is also at least 1e-14 of its value.
- An invitation can't be withdrawn while its person is named as an author. Only an admin can send one again.

# Notes

## Open questions

None. What reviews have left for the owner to weigh is among README.md's [known limits](README.md#known-limits).

## Rules that always hold

### Who may see and do what

Each role may also do all that the ones above it may, and nobody may do more.

| Who | May |
|-|-|
| A visitor | Sign in, or reset a password. They see none of the group's work, and can't join uninvited |
| A member | See every quantity, source, result and average, every grade with who gave it, and their history. Be named as an author |
| A reviewer | Grade results, and change or withdraw their own grades. Nobody does that in another's name |
| An editor | Add, correct and delete quantities, criteria, sources and results, and merge sources. See email addresses, and invite members |
| An admin | Give roles, disable accounts, and withdraw invitations or send them again |

No rename or invitation gives someone the name of another account, whatever its case, even if that one is only invited or is disabled. Namesakes that are already saved keep their name, and may change its case. An admin who's added at start-up is always called Admin, even if another is. A name can still read like another's, by an [invisible character](README.md#open-bugs) or a [lookalike letter](README.md#accounts).

### Results and sources

- A result's uncertainty is one total, or one to ten parts that add to the total in quadrature. A total alone counts as one part with no source.
- A part has a name, a size, and at most one source, which is one of its own quantity's. Within a result, no name or source comes twice.
- Every author of a result is a member, so an invitation can't be withdrawn while its person is named as one.
- A result is never saved while an author's name is typed but not chosen. While that field has any text but spaces, the form stays filled in, and says there to choose a member or clear the text.
- An editor whom a result names, before or after their edit, can't take anyone's name off it, or add someone else who has graded it. Another editor has to make either change.
- A result replaces one other at most, which is of the same quantity and was published on an earlier day. So replacements never go in a circle.
- A result or a criterion that has grades can't be deleted, and nor can a source that any result uses, even one that's left out. Deleting a quantity deletes its sources.
- No result, criterion or source ever moves to another quantity.

### Merging sources

- A merge gives each of the spare source's parts to the kept one, with the same name, size and place, even in a result that's left out. So it changes no result's value or total uncertainty. The spare one is gone and its name is free, and the kept one has the same name and place in the list.
- A merge happens whole or not at all, and leaves no result with a source that's gone.
- A merge is refused, with a reason, if the two are the same source or belong to different quantities, or if either has gone. It's also refused while any result has a part from each, and names those results for an editor to correct first.

### Grading

- A result's *numbers* are its value, and its parts' sizes and sources. Changing one of those, or adding or removing a part, is a *correction*, even if the total stays the same. A merge corrects each result that it moves, and the page warns of what follows.
- It isn't a correction to rename or reorder parts, trade the sizes of two unshared ones, rename a source, rewrite a total as one unshared part, or retype 10 as 10.0. None of those suspends a grade or stops a review form.
- Nobody gives or confirms a grade on a result that they coauthored, entered or have ever corrected, whatever their role. No other edit bars them, not even a change of unit, and nor does what they entered or corrected under a release that kept no record of it. This goes by [accounts](README.md#accounts), and by the authors that [editors](README.md#editors-are-trusted) name.
- Someone who has corrected a result may still withdraw a grade that they gave earlier, which doesn't confirm their others.
- If someone is named as an author after grading, then for as long as they're named, their greens and ambers don't count, and they can't change or withdraw any grade.
- A grade is saved with the numbers and the unit that its result has at the time. One from a release that saved no unit is for the unit that its quantity had at the upgrade.
- A green or an amber counts only for the numbers and the unit that it was given for. A change to either suspends it until its reviewer confirms it or the change is undone, even if they undo it themselves as an editor.
- A red keeps its result out of the average until its own reviewer changes or withdraws it, even if they're named as an author or have left.
- No review or merge is saved for something that has changed since it was chosen, until the person has been told. The first press saves nothing and says so, and the second saves. That holds across a sign-in, and for any choices that come back to a form. For a review, a change is a correction or a new unit. For a merge, it's a new name for the spare source, or a change in which results use it.
- Part of an unsaved review is never put back as if it were the whole, unless the [browser's storage has filled up](README.md#forms-and-exports).

### The average

- A result's grade on a criterion is the worst that counts.
- A result *qualifies* if its quantity has criteria, and none of them is red or ungraded. It's in the average exactly when it qualifies and no result that replaces it does. So it's never averaged together with its update, though two updates of one result are both averaged.
- Replacing carries down a chain. If C replaces B and B replaces A, then A drops out when C qualifies, even if B doesn't.
- Each result is weighted by 1/σ², where σ is its unrounded total. The value and χ² come from those weights alone, though a date can [tip a tie's last digit](README.md#open-bugs).
- Parts with the same source are fully correlated, and all others are independent. With each weight as a fraction of the whole, a source contributes the sum of weight × size over its parts, and the parts with no source together contribute each weight × size, added in quadrature.
- The recommended uncertainty is those contributions added in quadrature, even if that exceeds the best result's own. So for the same averaged results, sharing never shrinks it, and never moves the value.
- A result that's left out has no effect on the average or its budget, whatever it shares.
- The recommended uncertainty isn't stretched. If χ² per degree of freedom is over 1, the page also shows it multiplied by the square root of that.
- If two or more averaged results use the same source, the page says "χ² ignores shared sources" under that figure, and never that the results agree.

### The history

- Every change to a quantity, its criteria, its sources, its results or their grades is in its history, which nobody can rewrite.
- It has the numbers and authors of each result that's entered or deleted, and any changed parts with their sizes and sources before and after. It says when an editor deletes their own result, or a reviewer withdraws a grade.
- A merge is one line, which names both sources, and each result that was moved with the name and size of the part that was.
- An average has moved just if a digit that's shown has, even if that's only in its uncertainty. So 11.00 ± 0.91 becoming 11.00 ± 0.86 is a move, and 0.906 becoming 0.908 isn't.
- A line keeps the name that its maker had at the time, and also shows their name today if that's different. The oldest lines, which were saved without a name, only show today's.

## Other rules that a user would notice

### Reviews

- A red grade needs a reason, though [one that can't be seen may pass](README.md#open-bugs).
- A reviewer may grade only some of the criteria, and one grade on each is enough.
- Unsaved grades and reasons come back after a link, Back, a reload, a closed tab or a sign-in, and the form says that they aren't saved. They're kept for that account and that result until they're saved or discarded, or for six months.
- A choice isn't put back over a grade that its reviewer has since saved elsewhere, and the form lists it as not put back. If a criterion that they graded has been deleted meanwhile, either all the other choices come back, or none does and the form lists them.
- Any change to a unit's text is a change of unit, even of its case or its spaces. No number is converted.
- A source that's added under the name of a deleted or merged one is another source, so it doesn't bring back a grade that was given for the first. Such a grade is shown as given for "a deleted source".

### Entering results

- Two results of a quantity can't share a label, nor two of its criteria or two of its sources a name, whatever their case. Two quantities can't share a name either, but there case counts.
- Names and labels are compared as they read, so invisible characters and kinds of space make no difference, and one that can't be seen at all is refused. The exceptions are [a few invisible characters](README.md#open-bugs) and [lookalike letters](README.md#accounts).
- A publication date can't be in the future.
- A value is within ±1e60. A part's size is from 1e-60 to 1e60. So is a total, which is also at least 1e-14 of its value.
- A result may have no authors among the members.
- Authors are found by any part of a name or an address. A member whose whole name is typed, whatever its case, is listed first, and Enter chooses them. If they're already chosen, the list begins by saying so, and Enter only clears the text. That's so even if they have a namesake, who comes next.
- The page offers a merge when a quantity has two or more sources. It names the results that use the spare one, and asks first. A new name for the kept one only shows in the dialog.

### What's shown and exported

- A result's numbers are shown as they were typed. An average's uncertainty is shown to two significant digits, or as a whole number if it has more, and its value to match. A total of several parts and a budget's figures are rounded like that uncertainty.
- A quantity's page has a budget if an averaged result uses a source. It lists each contribution above zero, largest first, and what the uncertainty would be with nothing shared.
- If the average is written with no power of ten, so is each of the budget's figures, unless it's under a thousandth of the average's uncertainty. Both are compared unrounded. Any other figure has a power if it's under 0.0001, or is a million or more.
- The CSV and the LaTeX table have all of a quantity's results, however the table on the screen is filtered. Both end with the average, and with its χ² per degree of freedom and its stretched uncertainty when the page has them.
- The CSV rounds nothing, and its last column has each result's parts and their sources. The LaTeX table gives each part after its own ±, and rounds the average as the page does.
- The history says so if an author is swapped for a namesake.
- If a new release changes which grades count, the history shows the new average on that quantity's next line.
- A very long line of the history, such as a merge of hundreds of results, scrolls in its place.

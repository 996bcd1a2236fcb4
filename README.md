# Results Fit to Average

A web app for a physics working group that reviews published calculations. Editors enter each result, and reviewers grade it green, amber or red on each quality criterion. The app averages the results that qualify, and charts the rest with the reason that each is left out. It also lists what each reviewer has left to grade, keeps a history of how each average moved, and exports its tables as CSV or LaTeX.

An uncertainty can be entered as one total or in up to ten parts. A part may come from one of its quantity's shared sources, such as a set of ensembles. The average's uncertainty allows for what its results share, and a budget shows where it comes from. That has two limits:
- **Sharing is full or none.** Parts with the same source are taken to be fully correlated, and all others to be independent. There's no partial or negative correlation.
- **χ² ignores sharing,** as the weights and the value do. Results that share a source should agree better than their totals suggest, so χ² can understate a disagreement between them. The page then says so, and never that they agree.

If one source was listed under two names, an editor can merge one into the other from the list of sources. That corrects each result that it moves, so their greens and ambers have to be confirmed. It's refused while a result has a part from both, and it can't be undone.

A reviewer's unsaved grades and reasons are kept in their browser, even after they sign out, and come back whole. If its storage fills up during a review, the page warns them to stay, and a reload would only bring back what had been stored by then.

The LaTeX table is for plain pdfLaTeX, with amssymb and xcolor for the grades. In labels, criteria and units, it spells out the Greek alphabet (with ϵ, ϑ, ϖ, ϱ and ϕ), µ, <, > and |, and escapes LaTeX's own special characters. Any other character is written as it was typed, so one such as ħ, ≥ or an accented Greek letter may need mending by hand.

NOTES.md has the rules, and who may do what.

## Starting it

    ADMIN_EMAIL=you@example.com ADMIN_PASSWORD=… stet run --watch

Open http://127.0.0.1:8081, sign in as that admin, and invite the group from People. Nobody can join uninvited, and it takes two people to get an average, since whoever enters a result can't grade it. `stet run` prints each invitation in place of mailing it. It needs Node 22.15 or later, as the tests do.

## What's proved, and what's only tested

    stet prove --thorough
    stet test --thorough --scripts    # needs Python 3 and Chromium

The proofs are about what the server saves and sends. They don't cover the page, so they don't show that a form sends what its user meant, or that a reply is drawn correctly. Nor do they cover a call that panics. A result's *numbers* are its value and its parts' sizes and sources. Reading those from what was typed is only tested, apart from two things that are proved: the value and the total are within the limits, and no part's size or source is lost.

**Proved of each quantity's report** (src/reports.stet, with its rules in src/promises.stet and src/harms.stet):
- It has each of the quantity's results once, and all of its criteria. It has no result or criterion of another quantity.
- A result's grade on a criterion is the worst one that counts. A red always counts. A green or an amber counts unless it's an author's, or was saved with other numbers or another unit.
- A result *qualifies* if its quantity has criteria, and it's green or amber on them all. It's marked as in the average exactly when it qualifies and nothing that replaces it does, directly or down a chain. So none is averaged together with its own update.
- A result that's marked as red, ungraded or replaced really is. "Replaced by X" names a result that replaces it and is in the average.
- The average and its budget are worked out from just the numbers of the results that are marked as in it, each once. One that's left out has no effect on either, whatever it shares.
- There's an average whenever any result qualifies.
- Each average in the overview is the one in that quantity's report.

**Proved of the arithmetic** (share/average.stet): sharing a source never moves the average's value or χ². An average is marked as having a shared source exactly when two of its results use the same one. What the page then says is only tested. That sharing never shrinks the uncertainty is checked on every call. That the figures themselves are right is only tested.

**Proved for every change that the server can make** (src/rules.stet):
- Only reviewers, editors and admins grade, and nobody changes or removes another's grade.
- Nobody gives or changes a grade on a result that names them as an author.
- Nobody gives or confirms a grade on a result that they entered or changed the numbers of, unless they did that under a release that kept no record of it.
- A grade is saved with the numbers and the unit that its result has at the time. That they're the ones that its reviewer saw is only tested. Changing the unit never changes which one an earlier grade is for.
- Only editors and admins change quantities, criteria, sources and results.
- An editor who's an author of a result, before or after their edit, can't take anyone's name off it, or add someone else who has graded it.
- A result or a criterion that has grades is never deleted. No result, criterion or source moves to another quantity.
- Each change to a quantity, or to its criteria, sources, results or grades, adds a line to its history, under its maker's account and their name at the time. No saved line is ever altered. What the line says is only tested.

**Proved of a merge that's accepted** (src/sources.stet, with its rules in src/merge_promises.stet):
- The spare source is gone, and each of its parts now comes from the kept one, with the same name, size and place. No other source or part changes.
- No result's value or total uncertainty changes.
- No grade is removed or rewritten. So a green or an amber that was given for the spare source stops counting until it's confirmed, which can change the average.
- It leaves no result with a source that's gone, or with one source twice, if none had that before.

That a merge is saved whole or not at all rests on its being one change to Stet's store, and is tested with crashes and disk faults. Which merges are refused, and why, is only tested.

**Checked on every change, and tested:**
- A result only replaces an earlier one of its quantity. That check is proved to be enough for a report to find every result that's replaced.
- Every author is a member.
- A part's source is one of its quantity's, and isn't deleted while a result uses it.
- No criterion, source or result is left without its quantity, and no grade without its result and criterion.
- Only editors and admins set someone else's name.
- Nobody is given another account's name, apart from an admin who's added at start-up. A name that only looks the same can pass this check.

**Only tested:**
- The rest of the arithmetic: the totals, the value, the uncertainty, the budget, the shares of the weight and χ². Also the rest of a report: its list of sources, the wording of the other reasons, the quoted objections, the names of the authors and criteria, the unit that's shown, how many grades a change of unit would suspend, and the order of the results. src/model.tests compares whole reports with a plain model, on two generated quantities with up to three criteria each, and up to three authors and four parts to a result. It works the uncertainty out from the whole covariance matrix.
- That valid changes are accepted, and saved as they were sent, and that a repeated or invisible name is refused, as is a source that comes twice in a result. src/sequences.tests compares drawn orders of corrections, merges, changes of unit, grades and withdrawals with a plain model.
- That data from before grades had units opens with its grades and namesakes. src/golden is such a data folder, and src/golden/before_parts is one from before parts.
- That renaming or reordering parts, or retyping 10 as 10.0, suspends no grade.
- Reading and rounding numbers, a result's own screen, the reviewers' lists, the chart and all else on the page, and the exports. The LaTeX is compared as text, and hasn't been typeset.
- That visitors see nothing, only editors and admins see email addresses, and only admins give roles and disable accounts.
- That a typed author is never dropped, that an unsaved review comes back whole, and that a review or a merge is stopped once after a change. src/authors.tests draws ways through the authors' field, and tries whole names in several spellings. src/unsaved_reviews.tests draws orders of choices, corrections, reloads, links, closed tabs and sign-ins, and src/decisions.tests changes what each dialog asks about. Some of those scenes use a simulated browser, unless you add `--browser` to run them in Chromium.
- What happens with stale screens, simultaneous calls, lost replies and restarts.

**Taken on trust:** that Stet's store gives back the rows that were saved, that admins give each person one account, and that editors are honest. The proofs go by the authors, replacements and criteria that editors have entered. So the history shows each of these, but nothing stops an editor from:
- Leaving a coauthor's name off a new result, or deleting an ungraded one and entering it again without that name, so that the coauthor can grade it.
- Setting aside a green or an amber on a result that doesn't name them, by naming its reviewer as an author.
- Taking a result out of the average, by changing its numbers or its unit, merging one of its sources into another, adding a criterion, or saying that one which qualifies replaces it.
- Bringing a replaced result back into the average, even their own, by clearing its update's "Replaces".
- Changing a quantity's unit, and then grading its results in the new unit themselves.
- Leaving a shared source off a new result's part, which only its reviewers can catch.
- Merging two sources that are really different. Only the reviewers of the results that are moved are asked to confirm it.
- Changing what a criterion or a source means while the grades stay, or deleting a criterion that nobody has graded on yet.

## Finding your way

- src/ is the server. Start with state.stet, rules.stet and access.stet, and then promises.stet, standing.stet and reports.stet. src/proofs/ only has lemmas.
- share/ has the numbers, their average and how names are compared, and site/ is the page.
- Every member may read every saved row, so no table is `Private`.
- The page uses Stet's look, data table, combobox, dialogs, drafts, menus, sortable list, tabs, toasts, tooltips and icons. Stet has no chart part, so the chart is drawn here. It doesn't use extra/zoomable, which would enlarge the labels too, where only the axis should change. Shortcuts are left out, since there are few commands. The sources, a result's parts and the budget are short lists with nothing to sort or filter, so they aren't data tables.

## Putting it online
Stet's pages are experimental, and `stet doc KNOWN.pages` lists their known bugs.

For a hosting service, run `stet release --verify --target x86_64-linux-gnu` and then `stet deploy docker`, which adds a Dockerfile and out/backup. Ship everything in out/, and give it these settings. `stet doc DEPLOY BACKUPS` has the rest.
- HOST=0.0.0.0 serves other machines, and PORT is 8080 by default. HOSTS lists the names that people call it by, separated by commas, such as notes.example.com or a router's nas.lan or nas.fritz.box. The server refuses any other, apart from an address or a local name such as localhost.
- STET_BEHIND_PROXY=https says that a proxy in front of it handles TLS. With no proxy, as on a local network, set it to `none`. Passwords and cookies then travel unencrypted.
- DATA is the folder that it saves in, which has to be on a disk that lasts. After the first start, set DATA_THERE=1, so that it won't start empty if that disk is missing. Back it up with `out/backup --from FOLDER --to NEW_FOLDER`, and never with cp.
- ADMIN_EMAIL and ADMIN_PASSWORD add an admin. Use an address that's yours, since its mail can reset the password. If no admin can sign in, a new address adds another.
- SMTP is the mail relay's HOST:PORT, and SMTP_LOGIN is user:password@HOST if it needs a login. MAIL_FROM is the sender's address, and SITE_URL is where a mail's links lead.

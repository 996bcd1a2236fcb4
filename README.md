# Results Fit to Average

A web app for a physics working group that reviews published calculations. Editors enter each result, and reviewers grade it green, amber or red on each quality criterion. The app averages the results that qualify, and charts the rest with the reason that each is left out. It also lists what each reviewer has left to grade, keeps a history of how each average moved, and exports its tables as CSV or LaTeX.

An uncertainty can be entered as one total or in up to ten parts. A part may come from one of its quantity's shared sources, such as a set of ensembles. The average's uncertainty allows for what its results share, and a budget shows where it comes from. That has two limits:
- **Sharing is full or none.** Parts with the same source are taken to be fully correlated, and all others to be independent. There's no partial or negative correlation.
- **χ² ignores sharing,** as the weights and the value do. Results that share a source should agree better than their totals suggest, so χ² can understate a disagreement between them.

If one source was listed under two names, an editor can merge one into the other from the list of sources. That corrects each result that it moves, so their greens and ambers have to be confirmed. It's refused while a result has a part from both, and it can't be undone.

The LaTeX table is for plain pdfLaTeX, with amssymb and xcolor for the grades. In labels, criteria and units, it spells out the Greek alphabet (with ϵ, ϑ, ϖ, ϱ and ϕ), µ, <, > and |, and escapes LaTeX's own special characters. Any other character is written as it was typed, so one such as ħ, ≥ or an accented Greek letter may need mending by hand.

NOTES.md has the rules, who may do what, and the open questions.

## Starting it

    ADMIN_EMAIL=you@example.com ADMIN_PASSWORD=… stet run --watch

Open http://127.0.0.1:8081, sign in as that admin, and invite the group from People. Nobody can join uninvited, and it takes two people to get an average, since whoever enters a result can't grade it. `stet run` prints each invitation in place of mailing it. It needs Node 22.15 or later, as the tests do.

## What's proved, and what's only tested

    stet prove --thorough
    stet test --thorough --scripts    # needs Python 3 and Chromium

**Proved of the report that members are sent,** from the saved rows to the reply (src/reports.stet, with its rules in src/promises.stet and src/harms.stet):
- It has each of the quantity's saved results once, with all of its criteria and nothing of another quantity's.
- The grade that's shown on a criterion is the worst saved one that counts. A red always counts. A green or an amber doesn't if it's an author's, or was given for another value, other sizes or sources, or another unit.
- A result is marked as in the average exactly when it qualifies and nothing that replaces it does, directly or down a chain. One that's marked as red, ungraded or replaced really is.
- The average and its budget are worked out from just the numbers of the marked results, each once. So a result that's left out has no effect on either, whatever it shares. One that's shown with a red or an ungraded criterion never enters the average, and none is averaged with its own update.
- "Replaced by X" names a result that replaces this one and is in the average. There's an average whenever any result qualifies.
- Each average in the overview is the one in that quantity's report.

Of the arithmetic (share/average.stet), only two things are proved. Sharing never moves the value or χ², since they come from the values and totals alone. And it never takes the uncertainty below what those alone give, though that rests on a check, made on every call, that the covariance isn't negative.

Those proofs share the code that reads a result's typed numbers. Of that, they prove that the value and the total are within the limits, and that no part's size or source is lost. That renaming, reordering or respelling parts leaves the numbers the same is only tested. They say nothing of a call that panics, or of how the page draws a reply.

**Proved for every change that the server can make** (src/rules.stet):
- Nobody gives or changes a grade on a result that names them as an author.
- A result lists whoever entered it or changed its value, its sizes or their sources, and nobody on that list gives or confirms a grade on it. That shares the code that reads typed numbers. The list leaves out what was done under a release that didn't keep it.
- Only a reviewer, an editor or an admin grades, and nobody changes or removes another's grade. A grade is saved with the numbers and the unit that its result has at the time, and no edit changes which unit an older one is for.
- Only editors and admins change quantities, criteria, sources and results.
- An editor whom a result names, before or after their edit, can't take anyone's name off it, or add someone else who has graded it. That doesn't cover deleting it and entering it again (see what's taken on trust).
- A result or a criterion that has grades is never deleted. No result, criterion or source moves to another quantity.
- Each change to any of those or to a grade adds a line to that quantity's history under its maker's account and their name at the time. No saved line is ever altered. What the line says, and how it's shown, are only tested.

**Proved of a merge that's accepted** (src/sources.stet, with its rules in src/merge_promises.stet):
- The spare source is gone, and each of its parts comes from the kept one, with the same name, size and place. No other source or part changes, and no saved grade does.
- No result's value or total uncertainty changes.
- It leaves no result with a source that's gone, or with one source twice, if none had that before.

That a merge is saved whole or not at all rests on its being one change to Stet's store, and is tested with crashes and disk faults. Which merges are refused, and why, is only tested.

**Checked on every change, and tested:** a result only replaces an earlier one of its quantity, every author is a member, a part's source is one of its quantity's, a source isn't deleted while a result uses it, every other row that a row refers to exists (apart from the sources that a grade was given for), only editors and admins set someone else's name, and nobody is given another account's name, apart from an admin who's added at start-up. The first of those checks is proved to be enough for a report to place every replacement. A report that couldn't would fail, and not ignore it.

**Only tested:**
- The rest of the arithmetic: the totals, the value, the uncertainty, the budget, the shares of the weight and χ². Also the wording of the other reasons, the quoted objections, the names of the authors, criteria and sources, the unit that's shown, how many grades a change of unit would suspend, and the order of the results. src/model.tests compares whole reports with a plain model, on two generated quantities with up to three criteria each, and up to three authors and four parts to a result. It works the uncertainty out from the whole covariance matrix.
- That valid changes are accepted, and saved as they were sent, and that a repeated or invisible name is refused, as is a source that comes twice in a result. src/sequences.tests compares drawn orders of corrections, merges, changes of unit, grades and withdrawals with a plain model.
- That data from before grades had units opens with its grades and namesakes. src/golden is such a data folder, and src/golden/before_parts is one from before parts.
- Reading and rounding numbers, a result's own screen, the reviewers' lists, the chart and all else on the page, and the exports. The LaTeX is compared as text, and hasn't been typeset.
- That visitors see nothing, only editors and admins see email addresses, and only admins give roles and disable accounts.
- What happens with stale screens, simultaneous calls, lost replies and restarts.

**Taken on trust:** that Stet's store gives back the rows that were saved, that admins give each person one account, and that editors are honest. The proofs go by the authors, replacements and criteria that editors have entered. So the history shows each of these, but nothing stops an editor from:
- Leaving a coauthor's name off a new result, or deleting an ungraded one and entering it again without that name, so that the coauthor can grade it.
- Setting aside a green or an amber on a result that doesn't name them, by naming its reviewer as an author.
- Taking a result out of the average, by changing its numbers or its unit, merging one of its sources into another, adding a criterion, or saying that one which qualifies replaces it.
- Leaving a shared source off a new result's part, which only its reviewers can catch.
- Merging two sources that are really different. Only the reviewers of the results that are moved are asked to confirm it.
- Changing what a criterion or a source means while the grades stay, or deleting a criterion that nobody has graded on yet.

## Finding your way

- src/ is the server. Start with state.stet, rules.stet and access.stet, and then promises.stet, standing.stet and reports.stet. src/proofs/ only has lemmas.
- share/ has the numbers and their average, and site/ is the page.
- Every member may read every saved row, so no table is `Private`.
- The page uses Stet's look, data table, combobox, dialogs, menus, sortable list, tabs, toasts, tooltips and icons. Stet has no chart part, so the chart is drawn here. It doesn't use extra/zoomable, which would enlarge the labels too, where only the axis should change. Shortcuts are left out, since there are few commands. The sources, a result's parts and the budget are short lists with nothing to sort or filter, so they aren't data tables.

## Putting it online
Stet's pages are experimental, and `stet doc KNOWN.pages` lists their known bugs.

For a hosting service, run `stet release --verify --target x86_64-linux-gnu` and then `stet deploy docker`, which adds a Dockerfile and out/backup. Ship everything in out/, and give it these settings. `stet doc DEPLOY BACKUPS` has the rest.
- HOST=0.0.0.0 serves other machines, and PORT is 8080 by default. HOSTS lists the names that people call it by, separated by commas, such as notes.example.com or a router's nas.lan or nas.fritz.box. The server refuses any other, apart from an address or a local name such as localhost.
- STET_BEHIND_PROXY=https says that a proxy in front of it handles TLS. With no proxy, as on a local network, set it to `none`. Passwords and cookies then travel unencrypted.
- DATA is the folder that it saves in, which has to be on a disk that lasts. After the first start, set DATA_THERE=1, so that it won't start empty if that disk is missing. Back it up with `out/backup --from FOLDER --to NEW_FOLDER`, and never with cp.
- ADMIN_EMAIL and ADMIN_PASSWORD add an admin. Use an address that's yours, since its mail can reset the password. If no admin can sign in, a new address adds another.
- SMTP is the mail relay's HOST:PORT, and SMTP_LOGIN is user:password@HOST if it needs a login. MAIL_FROM is the sender's address, and SITE_URL is where a mail's links lead.

# Results Fit to Average

This is a web app for a physics working group that turns published calculations of a quantity into one recommended average. Editors enter each result, and reviewers grade it green, amber or red on each quality criterion. The app averages the results that qualify, with more weight for smaller uncertainties, and charts the rest with the reason that each is left out.

Members can't grade a result that they coauthored or entered. A result with a red or an ungraded criterion stays out of the average, and an earlier result drops out once its update qualifies. NOTES.md has all the rules, and who may do what.

## A first average

You need Stet, and Node 22.15 or later. It takes two accounts to get an average, since whoever enters a result can't grade it.

1. Start the server from this folder, and wait until it prints `ready 8080`. It saves its data in data/.

       ADMIN_EMAIL=admin@example.com ADMIN_PASSWORD=only-for-trying-it stet run

2. Open http://127.0.0.1:8080, and sign in with that address and password.
3. Go to **People**, and press **Invite someone**. Enter `Rita` and `rita@example.com`, choose the role Reviewer, and press **Invite**. No mail is set up yet, so the server prints her link, which begins `http://127.0.0.1:8080/reset#`.
4. Go to **Averages**, and press **Add a quantity**. Enter the name `Kaon decay constant` and the unit `MeV`, leave the usual lattice criteria ticked, and press **Add**.
5. Press **Enter a result**, fill in the first row below, and press **Save result**. Follow the link back to the quantity, and do the same for the second. The average is still "None yet", since neither is graded.

   | Label | Published | Value (MeV) | Total uncertainty (MeV) |
   |-|-|-|-|
   | ALPHA 20 | June 15, 2020 | 155.0 | 1.0 |
   | ETM 22 | June 15, 2022 | 156.0 | 2.0 |

6. Open Rita's link in a private window. Set the password `ritas-own-password`, press **Sign in with it**, and sign in as `rita@example.com`.
7. Go to **To grade**, and open ALPHA 20. Choose Green on all four criteria, and press **Save grades**. Do the same for ETM 22.
8. Follow the link back to the quantity. The recommended average is **155.20 ± 0.89 MeV**, and χ² per degree of freedom is 0.20. ALPHA 20 has 80.0% of the weight, and ETM 22 has 20.0%.

If Rita now grades ETM 22 red on Finite volume, and gives a reason, the average becomes 155.0 ± 1.0 MeV. The chart then shows ETM 22 as left out, with her reason.

## What else it does

- An uncertainty can be entered in up to ten parts, and a part may come from one of its quantity's shared sources, such as a set of ensembles. The average's uncertainty allows for what its results share, and a budget shows where it comes from.
- If one source was listed under two names, an editor can merge one into the other on the Sources tab. The greens and ambers of each result that's moved then have to be confirmed.
- A reviewer's unsaved grades and reasons are kept in their browser, even after they sign out.
- The History tab says who changed what, and how the average moved.
- The Grades tab exports its table as CSV or LaTeX. The LaTeX is for plain pdfLaTeX, with amssymb and xcolor. In labels, criteria and units, it spells out the Greek alphabet (with ϵ, ϑ, ϖ, ϱ and ϕ), µ, <, > and |, and escapes LaTeX's own special characters.

## Known limits

### Open bugs

- A few invisible characters get past the checks on names, so U+202E and U+202C around `atir`, or the blank U+2800 after `rita`, make a new name that reads as "rita", and U+2800 alone is accepted too.
- A red is accepted with a reason that can't be seen, if that's only a soft hyphen (U+00AD) or a left-to-right mark (U+200E).
- Correcting a date can change the last digit of an average that's an exact tie, so 49.6 ± 1.5 and 50.3 ± 1.5 give 49.9 or 50.0, depending on which was published first.
- The search on the Grades tab doesn't find a value that's typed with its final decimal zero, so search for `1.193` to find 1.1930.

### The average

- Parts with the same source are taken to be fully correlated and all others to be independent, so there's no partial or negative correlation.
- χ² ignores sharing, as the weights and the value do, so it can understate a disagreement between results that share a source.
- Two updates of one result are averaged as independent, unless they're given a shared source.
- A paper that's entered under two labels is averaged twice, with no warning, even if the reference is the same.
- Grades stay when a result's label, reference or date changes, or a quantity's name or description, or what a criterion or a source means, even if that makes it something else.
- An author of a result may grade its update red, which keeps their own result in the average.

### Accounts

- A lookalike letter from another alphabet, such as a Cyrillic а for a Latin a, makes another name, so a member can appear to have a colleague's.
- Grades outlast their reviewer's account, so nobody can remove the red of someone who has been disabled or can't be reached.
- The app takes each account for another person, so an author who's invited again at a corrected address can grade their own results until an editor names the new account on them.
- If an admin invites a pending address again, that replaces its name and its role without asking, even as an author, and adds no line to the history.
- Any admin can demote or disable any other.

### Editors are trusted

The history shows each change that an editor makes, but nothing stops these.
- An editor can leave a coauthor's name off a new result, or delete an ungraded one and enter it again without that name, so that the coauthor can grade it.
- An editor can set aside a green or an amber on a result that doesn't name them, by naming its reviewer as an author.
- An editor can take a result out of the average, by changing its numbers or its unit, merging one of its sources into another, adding a criterion, or saying that one which qualifies replaces it.
- An editor can bring a result into the average, even their own, by clearing its update's "Replaces" or deleting a criterion that nobody has graded on yet.
- An editor can change a quantity's unit, and then grade its results in the new unit themselves.
- An editor can leave a shared source off a new result's part, which only its reviewers can catch.
- An editor can merge two sources that are really different, and only the reviewers of the results that are moved are asked to confirm it.

### Forms and exports

- A merge can't be undone.
- A merge that suspends an update's grades puts the result that it replaced back in the average, and the dialog doesn't say so.
- A merge that restores the source that a green was given for can put its result straight in the average, though the dialog says that it will be out.
- A change of unit doesn't stop a result's form as it does a review's, so a value that was typed in MeV can be saved in GeV.
- If the browser's storage fills up during a review, the page warns the reviewer to stay, and a reload only brings back what had been stored by then.
- The LaTeX table leaves any character that isn't listed above as it was typed, so one such as ħ, ≥ or an accented Greek letter may need mending by hand.

## What's proved, and what's only tested

    stet prove --thorough
    stet test --thorough --scripts    # needs Python 3 and Chromium

In short, it's proved that just the right results enter an average, and that nobody grades a result that names them as an author, or changes another's grade. The average's figures, and everything on the page, are only tested.

The proofs are about what the server saves and sends. They don't cover the page, so they don't show that a form sends what its user meant, or that a reply is drawn correctly. Nor do they cover a call that panics. A result's *numbers* are its value and its parts' sizes and sources. Reading those from what was typed is only tested, apart from two things that are proved: the value and the total are within the limits, and no part's size or source is lost.

**Proved of each quantity's report** (src/reports.stet, with its rules in src/promises.stet and src/harms.stet):
- It has each of the quantity's results once, and all of its criteria. It has no result or criterion of another quantity.
- A result's grade on a criterion is the worst one that counts. A red always counts. A green or an amber counts unless it's an author's, or was saved with other numbers or another unit.
- A result *qualifies* if its quantity has criteria, and it's green or amber on them all. It's marked as in the average exactly when it qualifies and nothing that replaces it does, directly or down a chain. So none is averaged together with its own update.
- A result that's marked as red, ungraded or replaced really is. "Replaced by X" names a result that replaces it and is in the average.
- The average and its budget are worked out from just the numbers of the results that are marked as in it, each once. One that's left out has no effect on either, whatever it shares.
- There's an average whenever any result qualifies.
- Each average in the overview is the one in that quantity's report.

**Proved of the arithmetic** (share/average.stet): sharing a source never moves the average's value or χ². An average is marked as having a shared source exactly when two of its results use the same one. What the page then says is only tested. That sharing never shrinks the uncertainty is checked on every call. That the figures themselves are right is only tested.

**Proved for every change that the server can make** (src/rules.stet):
- Only reviewers, editors and admins grade, and nobody changes or removes another's grade.
- Nobody gives or changes a grade on a result that names them as an author.
- Nobody gives or confirms a grade on a result that they entered or changed the numbers of, unless they did that under a release that kept no record of it.
- A grade is saved with the numbers and the unit that its result has at the time. That they're the ones that its reviewer saw is only tested. Changing the unit never changes which one an earlier grade is for.
- Only editors and admins change quantities, criteria, sources and results.
- An editor who's an author of a result, before or after their edit, can't take anyone's name off it, or add someone else who has graded it.
- A result or a criterion that has grades is never deleted. No result, criterion or source moves to another quantity.
- Each change to a quantity, or to its criteria, sources, results or grades, adds a line to its history, under its maker's account and their name at the time. No saved line is ever altered. What the line says is only tested.

**Proved of a merge that's accepted** (src/sources.stet, with its rules in src/merge_promises.stet):
- The spare source is gone, and each of its parts now comes from the kept one, with the same name, size and place. No other source or part changes.
- No result's value or total uncertainty changes.
- No grade is removed or rewritten. So a green or an amber that was given for the spare source stops counting until it's confirmed, which can change the average.
- It leaves no result with a source that's gone, or with one source twice, if none had that before.

That a merge is saved whole or not at all rests on its being one change to Stet's store, and is tested with crashes and disk faults. Which merges are refused, and why, is only tested.

**Checked on every change, and tested:**
- A result only replaces an earlier one of its quantity. That check is proved to be enough for a report to find every result that's replaced.
- Every author is a member.
- A part's source is one of its quantity's, and isn't deleted while a result uses it.
- No criterion, source or result is left without its quantity, and no grade without its result and criterion.
- Only editors and admins set someone else's name.
- Nobody is given another account's name, apart from an admin who's added at start-up. The known limits say which names can pass this check.

**Only tested:**
- The rest of the arithmetic is only tested: the totals, the value, the uncertainty, the budget, the fractions of the weight and χ². So is the rest of a report: its list of sources, the wording of the other reasons, the quoted objections, the names of the authors and criteria, the unit that's shown, how many grades a change of unit would suspend, and the order of the results. src/model.tests compares whole reports with a plain model, on two generated quantities with up to three criteria each, and up to three authors and four parts to a result. It works the uncertainty out from the whole covariance matrix.
- Tests check that valid changes are accepted and saved as they were sent, and that a repeated or invisible name is refused, as is a source that comes twice in a result. src/sequences.tests compares drawn orders of corrections, merges, changes of unit, grades and withdrawals with a plain model.
- Tests check that renaming or reordering parts, or retyping 10 as 10.0, suspends no grade.
- Tests open the old data in src/golden: a data folder from before grades had units, one from before parts, and a review that a browser had left unsaved.
- Tests cover reading and rounding numbers, a result's own screen, the reviewers' lists, the chart and all else on the page, and the exports. The LaTeX is compared as text, and hasn't been typeset.
- Tests check that visitors see nothing, only editors and admins see email addresses, and only admins give roles and disable accounts.
- Tests check that a typed author is never dropped, that an unsaved review comes back whole, and that a review or a merge is stopped once after a change. They draw ways through the authors' field, and orders of choices, corrections, reloads, links, closed tabs and sign-ins. Some of those scenes use a simulated browser, unless you add `--browser` to run them in Chromium.
- Tests try stale screens, simultaneous calls, lost replies and restarts.

**Taken on trust:** The proofs assume that Stet's store gives back the rows that were saved, and that admins give each person one account. They go by the authors, replacements and criteria that editors have entered, so they also rely on honest editors.

## Finding your way

- src/ is the server. Start with state.stet, rules.stet and access.stet, and then promises.stet, standing.stet and reports.stet. stops.stet explains how a form is stopped after a change, and src/proofs/ only has lemmas.
- share/ has the numbers, their average and how names are compared, and site/ is the page.
- Each .tests file in src/ has one subject, and AGENTS.md says which has each rule.
- Every member may read every saved row, so no table is `Private`.
- The page uses Stet's look, data table, combobox, dialogs, drafts, menus, sortable list, tabs, toasts, tooltips and icons. Stet has no chart part, so the chart is drawn here. It doesn't use extra/zoomable, which would enlarge the labels too, where only the axis should change. Shortcuts are left out, since there are few commands. The sources, a result's parts and the budget are short lists with nothing to sort or filter, so they aren't data tables.

## Putting it online

Stet's pages are experimental.

For a hosting service, run `stet release --verify --target x86_64-linux-gnu` and then `stet deploy docker`, which adds a Dockerfile and out/backup. Ship everything in out/, and give it these settings. `stet help deploy all` lists the other kinds of host, and a full copy of Stet has the rest in `stet doc DEPLOY BACKUPS`.
- HOST=0.0.0.0 serves other machines, and PORT is 8080 by default. HOSTS lists the names that people call it by, separated by commas, such as notes.example.com or a router's nas.lan or nas.fritz.box. The server refuses any other, apart from an address or a local name such as localhost.
- STET_BEHIND_PROXY=https says that a proxy in front of it handles TLS. With no proxy, as on a local network, set it to `none`. Passwords and cookies then travel unencrypted.
- DATA is the folder that it saves in, which has to be on a disk that lasts. After the first start, set DATA_THERE=1, so that it won't start empty if that disk is missing. Back it up with `out/backup --from FOLDER --to NEW_FOLDER`, and never with cp.
- ADMIN_EMAIL and ADMIN_PASSWORD add an admin. Use an address that's yours, since its mail can reset the password. If no admin can sign in, a new address adds another.
- SMTP is the mail relay's HOST:PORT, and SMTP_LOGIN is user:password@HOST if it needs a login. MAIL_FROM is the sender's address, and SITE_URL is where a mail's links lead.

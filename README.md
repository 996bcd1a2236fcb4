# Results Fit to Average

A web app for a physics working group that reviews published calculations. Editors enter each result, and reviewers grade it green, amber or red on each quality criterion. The app averages the results that qualify, and charts the rest with the reason that each is left out. It also lists what each reviewer has left to grade, keeps a history of how each average moved, and exports its tables as CSV or LaTeX.

NOTES.md has the rules, who may do what, and the open questions.

## Starting it

    ADMIN_EMAIL=you@example.com ADMIN_PASSWORD=… stet run --watch

Open http://127.0.0.1:8081, sign in as that admin, and invite the group from People. Nobody can join uninvited. `stet run` prints each invitation in place of mailing it. It needs Node 22.15 or later, as the tests do.

## What's proved, and what's only tested

    stet prove --thorough
    stet test --thorough --scripts    # one script needs Python 3

**Proved for every change that the server can make** (src/rules.stet):
- Nobody gives or changes a grade on a result that names them as an author, or edits their own name off one. Deleting it is another matter: see what's taken on trust.
- Only a reviewer, an editor or an admin grades, and nobody changes or removes another's grade.
- Only editors and admins change quantities, criteria and results.
- Each change to those or to a grade adds a line to the history under its maker's account, and no line is ever altered. What the line says is only tested.

**Proved of the functions that judge a list of results** (src/standing.stet):
- A criterion's grade is the worst that counts, and an author's never counts.
- A result is marked for the average exactly when it qualifies and nothing that replaces it does, directly or down a chain. So one with a red or an ungraded criterion never is.
- A result that's marked as red, ungraded or replaced really is.

Reading the saved rows into that list, and picking out the marked numbers, is only tested, against a plain model on generated data (src/model.tests).

**Checked on every change, and tested:** an editor can't set aside a review of their own result, a result only replaces an earlier one of its quantity, and nothing is deleted while a grade or a result refers to it.

**Only tested:** the arithmetic and its rounding, the chart and all else on the page, the exports, that visitors see nothing and only editors and admins see email addresses, and what happens with stale screens, simultaneous calls, lost replies and restarts. The LaTeX is compared as text, and hasn't been typeset.

**Taken on trust:** that editors name a result's authors and what it replaces truthfully, and that admins give each person one account. An editor can leave their name off a new result, or delete their own ungraded one and enter it again without their name, and then grade it into the average. Nothing stops that. The history shows each step, and says that the deleted result was their own, which is tested.

## Finding your way

- src/ is the server. Start with state.stet, rules.stet and access.stet, and then standing.stet and reports.stet.
- share/ has the numbers and their average, and site/ is the page.
- Every member may read every saved row, so no table is `Private`.
- The page uses Stet's look, data table, combobox, dialogs, menus, tabs, toasts, tooltips and icons. Stet has no chart part, so the chart is drawn here. It doesn't use extra/zoomable, which would enlarge the labels too, where only the axis should change. extra/sortable and shortcuts are left out, since nothing is ordered by hand and there are few commands.

## Putting it online
Stet's pages are experimental, and `stet doc KNOWN.pages` lists their known bugs.

For a hosting service, run `stet release --verify --target x86_64-linux-gnu` and then `stet deploy docker`, which adds a Dockerfile and out/backup. Ship everything in out/, and give it these settings. `stet doc DEPLOY BACKUPS` has the rest.
- HOST=0.0.0.0 serves other machines, and PORT is 8080 by default. HOSTS lists the names that people call it by, separated by commas, such as notes.example.com or a router's nas.lan or nas.fritz.box. The server refuses any other, apart from an address or a local name such as localhost.
- STET_BEHIND_PROXY=https says that a proxy in front of it handles TLS. With no proxy, as on a local network, set it to `none`. Passwords and cookies then travel unencrypted.
- DATA is the folder that it saves in, which has to be on a disk that lasts. After the first start, set DATA_THERE=1, so that it won't start empty if that disk is missing. Back it up with `out/backup --from FOLDER --to NEW_FOLDER`, and never with cp.
- ADMIN_EMAIL and ADMIN_PASSWORD add an admin. Use an address that's yours, since its mail can reset the password. If no admin can sign in, a new address adds another.
- SMTP is the mail relay's HOST:PORT, and SMTP_LOGIN is user:password@HOST if it needs a login. MAIL_FROM is the sender's address, and SITE_URL is where a mail's links lead.

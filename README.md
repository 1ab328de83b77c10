# Partilha

Participatory budgeting for a Brazilian city. A coordinator enters each theme's pot, grades every district for population and shortages, and locks the grades. Where population or a theme has a scale, its grades are worked out from published figures, which are typed in or uploaded from the city's spreadsheet. Each district's delegate then sends the themes that their assembly ranked highest. The app adds the grades to the ranking points and divides each pot to the centavo. Residents need no account to see their district's amount explained point by point and the reason for each grade, try the formula, read the public record or download the figures and the results. Each theme has a line on how many districts ranked it in the newest year that was published with rankings, which delegates also see as they choose.

The page is in Portuguese or English, as the browser asks. Mail and the spreadsheets are in Portuguese. NOTES.md has the rules.

## What a coordinator can still do

A coordinator still chooses the delegates, and the app makes an abuse visible without judging it. Once ranking has opened, changing a seat or disabling its delegate is a *handover*. It goes in the public record and on the district's page, whoever was shut out gets a mail, and the results wait 72 hours from the handover, however late that mail arrives. The new delegate can't read the old ranking, but can replace it. If nobody acts in that time, the results are published with whatever was sent last. Who is seated before ranking opens is in the record too, but brings no mail and no wait. Ranking stays open for at least 72 hours, unless every district has sent.

A coordinator also chooses the scales and enters the figures. The app shows them with their source, but can't check them against it, and changes to a draft don't go in the public record.

## Limits

- Letters that only look alike aren't caught. Centro with a Cyrillic С is saved as a second district.
- An early release emptied seats without saving who had left. For the budget that's under way, the first start on such data looks for them in the public record, by the district's name. It leaves out entries from before the district was added, and those that a saved last holder accounts for. The guess can still be wrong if districts had been renamed before that start.
- Confirming an upload sends the file and two copies of the draft, which together can't be over 16 MiB. With 120 themes and every figure filled in, that's about 700 districts. Past that, an upload is previewed but may be refused as too large, and nothing is saved.
- On a phone, one long district name can fill the table of grades, so that no grade shows however far it's scrolled. A name of 47 characters does that on a screen that's 360 pixels wide. Each district's own page still has its grades.
- The table of grades can lose its page buttons. If it's set to 10 rows a page, and a district is removed so that 25 are left, only ten can be reached until the page is reloaded.

## Starting it

    ADMIN_EMAIL=you@example.com ADMIN_PASSWORD=… stet run --watch

Open http://127.0.0.1:8081/manage, sign in, and start a budget. With no mail settings, invitations are printed in the terminal. Admins give roles under People, and can demote or disable each other.

`stet prove --thorough` and `stet test --thorough --scripts` check everything. They need Node 22.15 or later, Python 3.9 or later, and Chromium.

## What's proved, and what's only tested

**Proved for the formula,** for any fully graded plan and any rankings:
- It always gives an answer, with no panic, and divides every theme's pot.
- A pot's shares add up to it exactly, unless nobody ranked its theme.
- Every district that ranked the theme has a share, and no other does.
- A share's points are its own district's ranking points plus its two grades.
- Each share is its proportion rounded down, plus at most one centavo. Those centavos go to the largest remainders, then to more points, and then to the district that's listed first.
- A district never gets less from a pot than one with fewer points.
- The districts' totals add up to the pots of the themes that were ranked, as long as no district is listed twice.

**Proved for every change that the server can make,** and checked on each one too:
- Only a coordinator changes a budget's plan or stage, its delegates, or someone else's name.
- A delegate's name doesn't change while they have a seat, even one in a published budget.
- Ranking opens only after the grades are locked, and they can't be unlocked from then on. While they're locked, no grade, scale, figure, pot, theme or district changes.
- Under a scale, every grade is what its figure and the cuts give, and a missing figure is a missing grade. The check shares no code with the grading.
- Only a district's own delegate changes its ranking, and only while ranking is open and before the deadline. The deadline is never brought forward.
- Each seat and each ranking is for a district in that year's plan, and a ranking names only that year's themes.
- When ranking opens, its deadline is at least 72 hours away.
- A budget isn't published before the deadline while a district has yet to rank.
- Results aren't saved less than 72 hours after a handover in that year's record.
- A change that a coordinator makes, such as a handover, never changes or drops a ranking.
- A budget has results once it's published, and not before. They go by all of the rankings that were saved that year, and no others, and they pass an audit against that year's plan. The audit shares no code with the formula.
- Each change of a stage, a deadline, a seat or a ranking adds an entry to that year's public record, which says what changed, and has its true author and time.
- From when ranking opens until the results are published, a change of seat is recorded as a handover. Its entry names whoever lost the seat, and says so if the new account isn't the last holder's. An empty seat's last holder is whoever last left that same seat that year, whatever its district has been called, and one that was never filled has none. The exception is a guess that's made once about old data (see Limits), which is only tested.
- A delegate adds no entry to the record but a send, and none if 20 of theirs are found in the last 24 hours. That the index finds them all is only tested.
- Saved results and entries in the public record are never changed or removed.

**Proved for opening ranking:** on the locked plan that a coordinator saw, their call is accepted exactly when the deadline is from 72 hours to 180 days away.

**Proved for publishing:** a coordinator's call is accepted exactly when the budget is at the ranking stage, 72 hours have passed since each of that year's handovers, including any that an earlier release recorded, and either the deadline has come or every district has ranked. It ends, none of this app's code in it panics, and what it saves keeps the rules above. The store can still fail, as on a full disk, and that the rules' own checks don't panic is only tested.

**Proved for scales:** a district never gets a lower grade for having more residents or a needier figure. Working out a district's grades changes none of its figures, and none of its grades that have no scale.

**Proved for an upload:** it's saved only if the draft is still as it was in the preview, and what's saved is just what was previewed. That's checked on every call, by working the preview out again. No district is lost. That the preview has the file's figures, and that the page lists every difference, are only tested.

**Proved for demand:** the counts come from the newest year that was published with rankings, up to the budget's own, whenever there is one. Sealed rankings are never counted. For each of that year's themes, they say exactly how many districts sent a ranking, how many ranked the theme, and how many put it first. Counting changes nothing that's saved. That each page gets its own budget's counts and words them rightly, and that a theme stays the same one from year to year, are only tested.

These proofs take the word of Stet's store and libraries, and suppose that memory and time don't run out. They don't cover signing in, so they believe the server about who is calling, and they go by the server's clock. A district's delegate is whichever account a coordinator has seated.

**Checked on every change, but not proved:** locked grades are complete, a ranking has one to four different themes, a person holds one seat at a time, districts are in alphabetical order, no district or theme is listed twice, only a theme with a scale has figures, and each scale is for population or for one of the plan's themes. A new release also checks the rows that it finds against `State.invariants`, and won't start if they disagree.

**Sealed rankings.** Three functions look inside one. One is proved to answer only that district's delegate, and before publication only if the record has them as its last sender. One is proved to answer only once the budget is published, and the third is a rule's check. The compiler stops other code from opening one as they do, but it wouldn't stop an index on the rankings from reading them. There's no such index today. That no reply gives away a ranking's themes, attendance or note is only tested, by comparing two worlds that differ just in those. A resident, another delegate, a delegate who is replaced and then seated again, and an admin each call the app's queries and mutations in both. Email addresses are tested in the same way. Neither test looks at timing or at mail.

**Only tested:**
- Everything that the page, the spreadsheets and the mail show, who gets a mail, and how long it's tried.
- That what's saved is what was typed, and that fair requests other than publishing are accepted.
- How a spreadsheet's numbers, names and faults are read, and what adding, changing or removing a scale keeps.
- That each rule, and the audit, refuses a bad change.
- That the public record has no entries for things that didn't happen, and has one when a delegate's account is disabled or enabled. So it's only tested that disabling a delegate starts the wait.
- That names are saved without stray spaces or invisible characters, which the checks on order and repeats rely on, and that no saved name scrambles a screen or a mail.
- That budgets come one at a time, what a new year copies, and accounts.
- What happens with stale screens, races, lost replies and crashes.

test/large_city.py checks 96 districts on the built server against sums and counts of its own, and test/large_upload.py does the same for the grades from a 1 MB file with 500 districts and 120 themes.

## Where things are

- share/ has the formula, which both sides use. Start at formula.stet and apportion.stet. scale.stet and grading.stet turn figures into grades, and audit.stet checks what they all give. legible.stet says how a name reads.
- src/ is the server. state.stet has the data, rules.stet and invariants.stet the rules, access.stet who may do what, handovers.stet the wait, old_seats.stet the guess about old data, and demand.stet each theme's demand. figure_sheet.stet writes the spreadsheet of figures, sheet_reader.stet reads one, and figure_uploads.stet previews and saves it. test_helpers/ has what the tests share.
- site/src/ is the page, with a folder each for residents, delegates and coordinators. A file's words are in a table at its end, and their Portuguese is in site/catalogs/. `stet build` lists any that are missing.

The page uses Stet's look, data_table, sortable, dialog, tabs, avatar, icons and the file button from uploads. It leaves out data_table's grid, which can only edit a record's fixed fields, while the grades have a column for each theme. It also leaves out the combobox, since the few people who have no district yet fit in a plain select, and the queue from uploads, which follows mutations, while a file first goes to a query that saves nothing.

## Putting it online
Stet's pages are experimental, and `stet doc KNOWN.pages` lists their known bugs.

For a hosting service, run `stet release --verify --target x86_64-linux-gnu` and then `stet deploy docker`, which adds a Dockerfile and out/backup. Ship everything in out/, and give it these settings. `stet doc DEPLOY BACKUPS` has the rest.
- HOST=0.0.0.0 serves other machines, and PORT is 8080 by default. HOSTS lists the names that people call it by, separated by commas, such as notes.example.com or a router's nas.lan or nas.fritz.box. The server refuses any other, apart from an address or a local name such as localhost.
- STET_BEHIND_PROXY=https says that a proxy in front of it handles TLS. With no proxy, as on a local network, set it to `none`. Passwords and cookies then travel unencrypted.
- DATA is the folder that it saves in, which has to be on a disk that lasts. After the first start, set DATA_THERE=1, so that it won't start empty if that disk is missing. Back it up with `out/backup --from FOLDER --to NEW_FOLDER`, and never with cp.
- ADMIN_EMAIL and ADMIN_PASSWORD add an admin. Use an address that's yours, since its mail can reset the password. If no admin can sign in, a new address adds another.
- SMTP is the mail relay's HOST:PORT, and SMTP_LOGIN is user:password@HOST if it needs a login. MAIL_FROM is the sender's address, and SITE_URL is where a mail's links lead. Without mail, handovers still go through. Their mail waits for these settings, and is then tried for three days, after which the log says "gave up".

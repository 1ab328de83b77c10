# Partilha

Partilha is a web app for participatory budgeting in a Brazilian city. It turns what neighborhood assemblies ask for into an amount of money for each district, by a formula that any resident can check.

A *coordinator* enters the year's *themes*, such as paving or housing, and the *pot* of money for each. They grade every district from 1 to 4, for its population and for its lack of each service, and then lock the grades. Each district's *delegate* sends a *ranking* of up to four themes, which earn 4, 3, 2 and 1 points. The app adds the district's two grades to those points, and divides each pot in proportion to them, to the centavo, among the districts that ranked its theme.

Residents need no account. They can see their district's amount explained point by point, read the public record of who did what, and download the figures and the results. The page is in Portuguese or English, as the browser asks, while mail and spreadsheets are in Portuguese. NOTES.md has the rules in full.

## Making a first budget

Start the server from this folder. It saves in data/, which has to be empty or missing for this example. With no mail settings, it prints each mail in the terminal.

    ADMIN_EMAIL=admin@example.com ADMIN_PASSWORD=a-long-password stet run

1. Open http://127.0.0.1:8080/manage?lang=en, sign in with that address and password, and press **Start the budget**.
2. Use **Add a theme** to add Paving with a pot of 1000, and Housing with 600.
3. Under **Districts and grades**, use **Add a district** to add Ilhas and Sul, with 100 residents each. Choose 2 for all six grades in the table.
4. Under **Delegates**, press **Choose** beside Ilhas, enter Ana and ana@example.com, and press **Invite and appoint**. Do the same for Sul, with Bia and bia@example.com. The terminal prints a link for each of them.
5. Press **Lock the grades**. Enter a deadline that's a week away, and press **Open ranking** and then **Open it**.
6. Open Ana's link, set a password of at least eight characters, press **Sign in with it**, and sign in as ana@example.com. Add Housing and then Paving, and press **Send the ranking**.
7. Do the same with Bia's link and address, but add only Paving.
8. Sign out, go back to the address in step 1, and sign in as the admin. Every district has sent its ranking, so you needn't wait for the deadline. Press **Publish the results** and then **Publish**.

Under **Budget**, Ilhas now has R$1,066.67 and Sul has R$533.33. Each district's own page shows the working.

| Pot | Ilhas | Sul |
|-|-|-|
| Paving, R$1,000 | 3 + 2 + 2 = 7 points earn R$466.67. | 4 + 2 + 2 = 8 points earn R$533.33. |
| Housing, R$600 | It alone ranked this, so it gets R$600. | It didn't rank this, so it gets nothing. |

A real city needn't choose its grades by hand. Under **Scales**, a coordinator can have them worked out from published figures, which are typed in or uploaded from a spreadsheet. Under **People**, admins give out roles, and they can demote or disable each other. Once a year is published, each theme also shows its *demand*, which is how many districts ranked it.

## What a coordinator can still do

A coordinator still chooses the delegates, and the app makes an abuse visible without judging it. Once ranking has opened, changing a seat or disabling its delegate is a *handover*. It goes in the public record and on the district's page, whoever was shut out gets a mail, and the results wait 72 hours from the handover, however late that mail arrives. The new delegate can't read the old ranking, but can replace it. If nobody acts in that time, the results are published with whatever was sent last. Who is seated before ranking opens is in the record too, but brings no mail and no wait. Ranking stays open for at least 72 hours, unless every district has sent.

A coordinator also chooses the scales and enters the figures. The app shows them with their source, but can't check them against it, and changes to a draft don't go in the public record.

## Limits

- Letters that only look alike aren't caught. Centro with a Cyrillic С is saved as a second district.
- An early release emptied seats without saving who had left. For the budget that's under way, the first start on such data looks for them in the public record, by the district's name. It leaves out entries from before the district was added, and those that a saved last holder accounts for. The guess can still be wrong if districts had been renamed before that start.
- Confirming an upload sends the file and two copies of the draft, which together can't be over 16 MiB. With 120 themes and every figure filled in, that's about 700 districts. Past that, an upload is previewed but may be refused as too large, and nothing is saved.
- On a phone, one long district name can fill the table of grades, so that no grade shows however far it's scrolled. A name of 47 characters does that on a screen that's 360 pixels wide. Each district's own page still has its grades.
- The table of grades can lose its page buttons. If it's set to 10 rows a page, and a district is removed so that 25 are left, only ten can be reached until the page is reloaded.

## What's proved, and what's only tested

A proof covers every input, and a test covers only those that it tries. The proofs take the word of Stet's store and libraries, and suppose that memory and time don't run out. They don't cover signing in, so they believe the server about who is calling, and they go by its clock. A district's delegate is whichever account a coordinator has seated.

The rules about saved data are also checked on every change, and a new release won't start on rows that break `State.invariants`. That each rule refuses a bad change, and that the checks don't panic, are only tested.

### The money

It's proved that the formula always gives an answer for a fully graded plan. Each pot that was ranked is divided exactly, among just the districts that ranked it, by each one's ranking points plus its two grades. A share is its proportion rounded down, plus at most one centavo, and those centavos go to the largest remainders, then to more points, and then to the district that's listed first. Fewer points never earn more from a pot. The districts' totals add up to those pots, as long as no district is listed twice.

It's also proved that a budget has results once it's published and not before, and that they never change. They go by all of that year's rankings and no others, and pass an audit that shares no code with the formula. That the audit refuses wrong results is only tested.

### Stages and deadlines

It's proved that only a coordinator changes a budget's plan or stage, that ranking opens only on locked grades, and that they can't be unlocked from then on. Nothing in a plan changes while it's locked. Opening ranking on the plan that the coordinator saw is accepted exactly when the deadline is from 72 hours to 180 days away, and a deadline is never brought forward.

Publishing is proved to be accepted exactly when the budget is at the ranking stage, the deadline has come or every district has ranked, and 72 hours have passed since each of that year's handovers, even one that an earlier release recorded. It ends, and this app's code in it doesn't panic, though the store can still fail, as on a full disk.

That locked grades are complete is checked on every change, but not proved. That budgets come one at a time, and what a new year copies, are only tested.

### Rankings

It's proved that only a district's own delegate changes its ranking, and only while ranking is open and before the deadline. Nothing that a coordinator does changes or drops one. Each is for one of that year's districts, and names only that year's themes. That it has one to four different themes is checked on every change, but not proved. A delegate is proved to add nothing to the record but a send, and none once 20 of theirs are found in the last 24 hours. Finding them all is only tested.

Three functions can look inside a sealed ranking. One is proved to answer only that district's delegate, and before publication only if the record has them as its last sender. One is proved to answer only once the budget is published, and the third is a rule's check. The compiler stops other code from opening one as they do, though it wouldn't stop an index on the rankings, and there is none. That no reply gives away a ranking or an email address is only tested, by comparing two worlds that differ just in that secret. Those tests don't look at timing or at mail.

### Seats and the public record

It's proved that only a coordinator changes a seat, and that each seat is for one of that year's districts. Each change of a stage, a deadline, a seat or a ranking adds an entry that says what changed, with its true author and time, and no entry is ever changed or removed. From when ranking opens until the results, a change of seat is recorded as a handover, which names whoever lost the seat and says if the new account isn't the last holder's. An empty seat's last holder is whoever last left that same seat that year, and one that was never filled has none. The one guess about old data, under Limits, is only tested.

That a person holds one seat at a time is checked on every change, but not proved. It's only tested that the record has no entries for things that didn't happen, and that disabling or enabling a delegate adds one. So it's only tested that disabling starts the wait.

### Scales and uploads

It's proved that under a scale every grade is what its figure and the cuts give, by a check that shares no code with the grading, and that a missing figure is a missing grade. More residents or a needier figure never give a lower grade, and grading changes no figure and no grade that has no scale. That figures have a scale, and that each scale is for population or one of the plan's themes, is checked on every change, but not proved.

An upload is saved only if the draft is as it was in the preview, and what's saved is just what was previewed. That's checked on every call, by working the preview out again, and it's proved that no district is lost. How a file is read, that the preview has its figures, and what adding, changing or removing a scale keeps are only tested.

### Names

It's proved that only a coordinator sets someone else's name, and that a delegate's doesn't change while they have a seat in any year. That districts are in alphabetical order, and that no district or theme is listed twice, is checked on every change, but not proved. Those checks rely on names being saved as they read, which is only tested. So is that no saved name scrambles a screen or a mail.

### Demand

It's proved that the counts are exact, and come from the newest year that was published with rankings, up to the budget's own, whenever there is one. Sealed rankings are never counted. That a theme stays the same one from year to year, and that each page gets its own budget's counts, are only tested.

### Everything else

Whatever the page, the spreadsheets and the mail show is only tested, and so are accounts, who gets a mail and how long it's tried. The same goes for saving what was typed, accepting other fair requests, and coping with stale screens, races, lost replies and crashes. On the built server, test/large_city.py checks 96 districts against sums of its own, and test/large_upload.py checks the grades from a 1 MB file with 500 districts and 120 themes.

## Working on it

`stet prove --thorough` and `stet test --thorough --scripts` check everything. They need Node 22.15 or later, Python 3.9 or later, and Chromium. `stet run --watch` serves the app at http://127.0.0.1:8081, and follows your edits. AGENTS.md has the habits to keep.

- share/ has the formula, which both sides use. Start at formula.stet and apportion.stet. scale.stet and grading.stet turn figures into grades, and audit.stet checks what they all give. legible.stet says how a name reads.
- src/ is the server. state.stet has the data, rules.stet and invariants.stet have the rules, and access.stet says who may do what. seat_changes.stet makes every change to a seat, handovers.stet works out the wait, and old_seats.stet deals with an earlier release's seats. names.stet says when two names are the same. results_sheet.stet and figure_sheet.stet write the two spreadsheets, sheet_reader.stet reads one of figures, and figure_uploads.stet previews and saves it.
- src/test_helpers/ has what the tests share, and src/first_budget.tests follows the example above.
- site/src/ is the page, with a folder each for residents, delegates and coordinators. A file's words are in a table at its end, and their Portuguese is in site/catalogs/. `stet build` lists any that are missing.

The page uses Stet's look, data_table, sortable, dialog, tabs, avatar, icons and the file button from uploads. It leaves out data_table's grid, which can only edit a record's fixed fields, while the grades have a column for each theme. It also leaves out the combobox, since the few people who have no district yet fit in a plain select, and the queue from uploads, which follows mutations, while a file first goes to a query that saves nothing.

## Putting it online
Stet's pages are experimental, and `stet doc KNOWN.pages` lists their known bugs.

For a hosting service, run `stet release --verify --target x86_64-linux-gnu` and then `stet deploy docker`, which adds a Dockerfile and out/backup. Ship everything in out/, and give it these settings. `stet doc DEPLOY BACKUPS` has the rest.
- HOST=0.0.0.0 serves other machines, and PORT is 8080 by default. HOSTS lists the names that people call it by, separated by commas, such as notes.example.com or a router's nas.lan or nas.fritz.box. The server refuses any other, apart from an address or a local name such as localhost.
- STET_BEHIND_PROXY=https says that a proxy in front of it handles TLS. With no proxy, as on a local network, set it to `none`. Passwords and cookies then travel unencrypted.
- DATA is the folder that it saves in, which has to be on a disk that lasts. After the first start, set DATA_THERE=1, so that it won't start empty if that disk is missing. Back it up with `out/backup --from FOLDER --to NEW_FOLDER`, and never with cp.
- ADMIN_EMAIL and ADMIN_PASSWORD add an admin. Use an address that's yours, since its mail can reset the password. If no admin can sign in, a new address adds another.
- SMTP is the mail relay's HOST:PORT, and SMTP_LOGIN is user:password@HOST if it needs a login. MAIL_FROM is the sender's address, and SITE_URL is where a mail's links lead. Without mail, handovers still go through. Their mail waits for these settings, and is then tried for three days, after which the log says "gave up".

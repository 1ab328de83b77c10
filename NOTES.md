# Notes

## Open questions

There are none.

## Rules that must always hold

### Who may see and do what

1. A resident needs no account, and changes nothing. They see every year's themes, pots, scales, figures, grades, delegates' names, public record and published results, and which districts have sent a ranking.
2. Only a coordinator changes a budget, moves it through its stages, invites or appoints a delegate, or sees people's email addresses. An admin is a coordinator who also gives out roles.
3. Only a district's own delegate changes its ranking. Nothing that a coordinator does, not even a handover, changes or drops one.
4. Until the results are published, no reply, not even a refusal or a count, gives away a ranking's themes, attendance or note. That holds after the deadline too. The one exception is the account that sent it, while that account holds the seat.

### The money

5. Each pot is divided to the last centavo, among all of the districts that ranked its theme and no others.
6. A district's points for a theme are its ranking points, plus its population grade, plus its shortage grade for that theme, with no weights. The ranking points are 4, 3, 2 and 1, and both grades run from 1 to 4.
7. Each district gets its proportion of the pot, rounded down. The leftover centavos go, one each, to the largest remainders. A tie goes to the district with more points, and then to the one that's first in the alphabet. So a district never gets less from a pot than one that has fewer points.
8. What's published is what the formula gives for that year's plan and all of its rankings, and it never changes afterwards, even to correct it.

### The stages

9. Grades can't be locked while one is missing, and ranking can't open until they're locked. While they're locked, no grade, scale, figure, pot, theme or district changes. Once ranking has opened, they're locked for good.
10. When ranking opens, its deadline is at least 72 hours away, and it's never brought forward. The hours are exact, and aren't counted in whole minutes, so 4 March at 09:00 is accepted at 09:00:00 on 1 March, and refused at 09:00:30.
11. A ranking changes only while ranking is open and before the deadline. It names one to four of that year's themes, and none of them twice.
12. At most 20 sends are accepted from one account in any 24 hours, whatever the district or the year.
13. A coordinator can publish exactly when the deadline has come or every district has sent its ranking, and 72 hours have passed since each of that year's handovers, including any that an earlier release recorded.

### Seats and the public record

A *handover* is filling a seat, emptying it, replacing its holder, or disabling a seated delegate's account, from when ranking opens until the results are published, even after the deadline. Enabling an account isn't one, and nor is a request that changes nothing. One coordinator can make one, with no second approval.

14. A seat is for a district in that year's plan. A district has at most one delegate, and a person holds one seat at a time.
15. Each change of a stage, a deadline, a seat or a ranking adds an entry to that year's public record, which says what changed, who changed it and when. So does disabling or enabling a delegate's account while their budget is under way. No entry is ever changed or removed.
16. A handover's entry names whoever lost the seat. If the account that's seated isn't the seat's last holder that year, the entry names that holder and says that this is another account, even if the names match or the seat stood empty between. It names as last holder only someone who held that seat. A district that's added has a new seat, even under a name that was used before, and one that's renamed keeps its last holder.

### Names

17. A name is saved as it reads, whether it's a district's, a theme's or a person's, and whether it's typed or uploaded. U+2800, tabs and line breaks count as spaces, which are single and only between words. Other control characters and invisible ones are dropped. A name with nothing left is refused.
18. A plan's districts are in alphabetical order, and no district or theme is in it twice. Names that read the same, whatever their capitals, are repeats. Only an earlier release can have saved two that differ just in what rule 17 tidies away.
19. No saved name scrambles the words around it. Pages and mail show each as it reads, or as � if nothing is left.
20. The name of someone who has a seat, in any year, doesn't change.

### Scales and figures

Population, or any theme, may have a *scale*, with three strictly rising *cuts* and a source. A theme's scale also says what's measured, and whether higher or lower figures mean more need. Population's figure is the number of residents, and higher means more.

21. Under a scale, every grade is exactly what its published figure and cuts give: 1, plus one for each cut that the figure is at or above, or at or below where lower means more need. A missing figure is a missing grade, and none is chosen by hand.
22. Only a theme that has a scale has figures. Each of them, and every cut, is from 0 to a billion, with at most two decimals. Nothing is rounded.
23. An upload is saved whole, exactly as previewed, or not at all.

### Demand

A theme's *demand* is how many districts ranked it in one year, and how many put it first, out of those that sent a ranking.

24. Every count is exactly what the rankings of a published year give, and names that year. Each district that sent one counts once, by its last, even if it has since been removed. Any place from first to fourth counts as ranked.

## Other rules

### Budgets

- Only one budget is under way at a time, and each is for a later year than the last.
- A new budget starts as a copy of the last one's districts, themes, pots, scales, grades and delegates, without anyone who has since been disabled or made a coordinator. It keeps the numbers of residents but no theme's figures, so the grades under a theme's scale are missing.
- Residents can see a draft. It can be discarded, but its entries in the public record stay, at that year's address.
- Grades can be unlocked until ranking opens.
- A pot is from one centavo to a trillion reais.
- A pot that nobody ranked isn't divided or moved. Its theme's page says so, and the budget's page gives the total that wasn't divided.
- A district that alone ranked a theme takes its whole pot, even from fourth place. There's no cap.
- Results aren't published by themselves, and a coordinator can't preview them.
- On the page, times are entered and shown in the device's time zone.

### Rankings

- A deadline is at most 180 days away when it's set. It can be extended by any amount, even after it has passed, until the results are published.
- The form for opening ranking states the minimum of 72 hours, and warns of each district whose delegate is missing or disabled. Ranking can still be opened then.
- A district that sends no ranking gets nothing. The coordinator is warned of that before publishing.
- A ranking can be changed and sent again, but not withdrawn. Its attendance and its note are optional, and are published with it.
- A send stops counting toward the limit exactly 24 hours later, and a refused one never counts. One too many changes nothing, adds no entry, and tells the delegate when they can send again. What they typed stays in the form.
- A ranking that hasn't been sent stays on the delegate's device until they send it, discard it or sign out. It doesn't count until it's sent.

### Accounts

- Nobody joins without an invitation. A direct request to join is refused, and sends no mail.
- Every admin that ADMIN_EMAIL adds is "Admin" in the public record, and nobody can be renamed once they've joined. To be named, an admin can invite themselves at another address.
- Inviting someone again before they've joined replaces their link, their role and their name. If they have a seat, another name is refused, so to correct one, empty the seat first.
- While a budget is under way, a district's delegate can't be made a coordinator, and their invitation can't be withdrawn.
- A coordinator may disable a delegate's account at any stage, since a password may be stolen.

### Seats and handovers

- The public record has an entry for each delegate who is carried into a new year, and for each who loses their seat because its district is removed or its draft is discarded.
- Someone who is moved to another seat may send a ranking for that district too.
- A successor is told that a ranking was sent, and when, and starts from a blank form. The old ranking counts until they send their own, which replaces it whole and doesn't restart the wait.
- While results wait after a handover, the refusal, the coordinator's page and the budget's public page say when the wait ends, to the second. The deadline doesn't move by itself.
- Whoever loses a seat or is disabled in a handover gets one mail, if they have joined. It gives the district, what was done, by whom, and when the wait ends, in Brasília time. It has nothing of the ranking.
- Whatever the relay answers, that mail is tried for at least three days from its first failure, also across restarts. One that's refused holds up no other. One that the relay accepts isn't sent again, unless its answer is lost or the server is killed just then.
- A district's public page lists its handovers that year, with who made each and when, also after publication.
- Where a last holder is guessed from old data, their account is known if they sent a ranking, or if no other has that name. Otherwise whoever is seated next is called another account.

### Names

- The alphabet ignores capitals and accents, and puts Zona 2 before Zona 10. Names that it can't tell apart go by their characters' codes, so Se comes before Sé.
- Find your district ignores spaces at either end, and counts several in a row as one. Spaces alone list every district.
- A name that an earlier release saved stays as it is, also in a new year's copy, until its district or theme is edited. The spreadsheets, and the field that edits it, have it as it was saved.
- While two such names read the same, the untidy one has to be renamed when it's edited. In an upload each goes by its exact spelling, and any other spelling means the tidy one.

### Scales

- Where there's no scale, the coordinator chooses the grade, and a district's number of residents is only shown.
- Adding a scale drops the grades that were chosen by hand there, after a warning. Changing it keeps the figures. Removing it keeps the grades, as chosen by hand, and drops the theme's figures.
- A scale's source, and what it measures, have 1 to 200 characters, and are saved as they read, by rule 17.
- A number that's typed on the page is read in the reader's language, and refused if it could be two numbers, as 1.500 could.
- Emptying a figure's field on the page removes the figure, and so its grade.
- At every stage, a district's page gives each grade's figure, what's measured, the source and the four bands with its own marked, or else says that the coordinator chose it.

### The line on a theme's demand

- It reads like "In 2028, ranked by 2 of 3 districts, and put first by 1." It's in the budget's list of pots, on the theme's page, and beside each theme that a delegate can still add to their ranking. It's the same for everyone, at every stage.
- It goes by the newest published year, up to and including the budget's own, in which any district sent a ranking. If there's no such year, there's no line.
- A theme that none of them ranked says "In 2028, ranked by none of 3 districts."
- A theme that was carried into a new year is the same theme, even if it's renamed. One that was added since says "Not on offer in 2028.", even if it has an old one's name.

### The spreadsheet of figures

- Anyone can download a year's figures, as CSV with semicolons. The columns are Região, Moradores and each theme that has a scale, with a row for each district, in order. A name that a spreadsheet would run or convert gets a `'`, which an upload takes off again.
- While grades are unlocked, a coordinator can upload one, in UTF-8 or Windows-1252. Região and Moradores come first, and then any of the themes that have a scale, in any order. Names match as repeated names do, and keep their saved spelling.
- Its numbers are Brazilian, whatever the page's language: 1.500 is fifteen hundred, and 12.5, 0.500 and 1,500 are refused. A number of residents is whole, though it may be written as 1.500,00.
- An unknown district is added, and needs its residents. Empty cells, and districts or themes that are left out, change nothing. Rows with only empty cells, and spaces around cells, are ignored.
- Any fault refuses the whole file: a bad name or number, a repeated district or column, a column that's no theme with a scale, a row of the wrong length, a broken quotation, over 500 districts in the file, or over 1 MB, which is 1,000,000 bytes.
- The limit of 500 districts is for one file. A draft can grow past it, and its own download then has to be uploaded in parts.
- The first 20 faults are listed. Rows have the numbers that a spreadsheet shows, so empty ones count. If the first two columns are wrong, the rows below aren't looked at.
- An upload is previewed first, and nothing is saved until it's confirmed. That's refused, and a fresh preview is offered, if the draft's districts, themes, scales, figures or grades are no longer as they were. A pot counts as part of its theme, and a change of delegates doesn't count.

# Reviews

## 2027-01-08, at 7ec48e4

Three bugs were found. None changes a ranking, and none is in the formula or in demand.

### What was tried

- **On the built server:** twelve years in a row with random rankings, ties, pots from a centavo to a trillion reais, replaced themes, discarded drafts, years with no rankings and kills during ranking. Every amount and every year's demand matched a separate model. Also three calls to publish at once, calls by strangers and by the wrong role, and second invitations.
- **Spreadsheets:** odd numbers, quotes, encodings and line ends, a repeated header, names that look like numbers or formulas, a download uploaded again, and 500 districts with 120 themes.
- **On the page:** numbers typed in both languages, two people editing one figure, a ranking edited on two devices, an unsent ranking through an extended deadline, a successor on the same computer, the formula's example at its limits, long tables, and three screens in Portuguese at a phone's width.

### Bugs

**1. The public record can report a takeover that didn't happen.** The entry can never be corrected.
- *Input:* Two accounts are named Ana. In the draft, seat one for Ilhas. Remove Ilhas and add it again, or discard the first year's draft and enter it again. Lock, open ranking, and seat the same Ana for Ilhas.
- *Right:* "Admin made Ana the delegate of Ilhas." She is the only account that ever held it (rule 23). NOTES.md allows a guess by name only for a seat that an earlier release emptied.
- *Seen:* "Admin made Ana, another account, the delegate of Ilhas in place of Ana."
- *With no namesakes:* In the draft, empty Ana's seat for Ilhas, rename it Ilha Grande, and seat her there again. Add a new district named Ilhas. Open ranking, and give it its first delegate, Davi. Its page says "Admin made Davi, another account, the delegate of Ilhas in place of Ana.", though Ana never held that seat and lost nothing.

**2. The table of grades can hide districts, with no way to page to them.**
- *Input:* A draft has 26 districts. Under Districts and grades, set Rows per page to 10, and remove one district.
- *Right:* All 25 can still be reached and graded.
- *Seen:* Ten rows are shown, and both the page buttons and Rows per page are gone. Reloading brings the other 15 back.

**3. Some invisible characters stay in a name, so a district can be listed twice.**
- *Input:* With Centro in the draft, add "Centro" followed by U+2800 (the blank braille character), or by a control character such as U+0002. Also add U+2800 alone, and "Zumbi" with U+0002 before it. An upload's preview takes such names as new districts too.
- *Right:* The repeats and the blank name are refused, and Zumbi goes last. NOTES.md says that a name is saved with "no invisible characters", and rule 19 that no district is listed twice.
- *Seen:* All are saved. With U+2800, the public page lists two districts that both read "Centro". Chromium draws a control character as a box, and that Zumbi goes first in the alphabet, which settles ties for a centavo.

### For the owner to decide

These follow the written rules, but could hurt a district.

- **A delegate can be shut out just before ranking opens, and ranking has no shortest length.** With grades locked, Ilhas's delegate was disabled, and ranking was opened for 10 seconds. The form for opening it gave no warning about her. The results were published 11 seconds later, with R$0 for Ilhas and all R$1,600 for Sul. The disabling goes in the record, but brings no mail and no wait. Should ranking stay open for some days at least?
- **The 72 hours run from the handover, whether or not anyone was told.** With mail down, a delegate was replaced. Her successor replaced the district's ranking after 71 hours and 59 minutes, and the results were published two minutes later. Should the wait start again when a successor sends, or when the mail goes out?
- **A very large draft can't take every upload.** With 1,000 districts and 120 themes, all with figures, a file of 500 of them previews well, but confirming it gets "the request is too large". Nothing is lost. NOTES.md says that such a draft can be uploaded in parts, and gives no limit.

## 2027-01-08, at 5b6d872

This second review looked where the first didn't, and found four more bugs. None changes a ranking, a grade or an amount. The app's code hasn't changed since the first, so its three are still open.

### What was tried

- **Accounts:** inviting again, withdrawing, disabling and enabling, odd names and addresses, two admins demoting each other at once, password changes and resets, and ADMIN_EMAIL set to someone's address.
- **Mail, through a stand-in relay:** deferred and refused addresses among good ones, and a kill while mail was waiting.
- **Saved data:** upgrades from 8c2af9a and e18cdd1, with published years, discarded drafts and old handovers. Also files cut short, and two servers on one folder.
- **In Chromium:** two coordinators on one seat, theme or scale, grading while offline or on a slow line, a deadline set in Manaus, one that passes while the page is open, signing out on a shared computer, the record's pages, counts up to 2⁶³ − 1, an upload of 500 districts and 120 themes, and ten screens with long names at a phone's width.
- **Not tried:** `stet deploy docker` and out/backup, since the toolchain here lacks a helper for them. `stet release` passes.

### Bugs

**1. A coordinator can scramble the public entry for their own takeover.** The entry can never be corrected.
- *Input:* Ranking is open, and Bia is the delegate of Ilhas. Under Delegates, choose Ilhas, and use Invite and appoint with a new address and the name "Bia" followed by U+202E, the invisible right-to-left override.
- *Right:* The name is refused or cleaned, or else the entry still reads "Carla nomeou Bia, outra conta, para representar Ilhas no lugar de Bia." Rule 23 has it name the last holder and say that this is another account, even if the names match.
- *Seen:* The district's page shows "Representante: Bia" and "Carla nomeou Bia.aiB ed ragul on sahlI ratneserper arap ,atnoc artuo ,". The public record does the same, and so does English: "Admin made Bia.aiB fo ecalp ni sahlI fo etageled eht ,tnuocca rehtona ,". This is a person's name, so mending the first review's bug 3 for districts and themes wouldn't cover it.

**2. A handover's mail can be dropped after one try.**
- *Input:* While ranking is open, empty a joined delegate's seat. The relay answers their address with "550 relay not permitted", as one that's set up wrongly may, or with "552 5.2.2 Mailbox full". Put that right a few seconds later, and restart the server.
- *Right:* The mail arrives. NOTES.md says that if mail can't be sent, it's "tried again for three days", and README.md that nobody is told "until it works".
- *Seen:* The log says "gave up … after 1 tries", and neither mail is sent. Mail that was refused with 452, 530, or 550 5.7.1 arrived within about five minutes. If some refusals are meant to be final, NOTES.md should say so.

**3. A resident is told that their district doesn't exist if the search ends in a space.**
- *Input:* On the budget's page, type "Centro " or "Vila Nova " in Find your district. A phone's keyboard commonly adds that space after a suggested word.
- *Right:* The district is listed, as it is for "Centro". Stray spaces don't count in a district's name anywhere else.
- *Seen:* "No district has that name." A space before the name does the same.

**4. On a phone, one long district name hides every district's grades in the table.**
- *Input:* Add "Conjunto Habitacional Presidente Castelo Branco", which has 47 of the 60 characters allowed, and open the budget's page 360 pixels wide. At 390 pixels, use "Conjunto Habitacional Presidente Juscelino Kubitschek".
- *Right:* The grades can be read by scrolling sideways, as they can with short names. Residents are asked to check them before ranking opens.
- *Seen:* The names stay in place and fill the table's width, so no grade shows at any scroll position. The same goes for a theme's page before publication, and for the coordinator's table once it's locked. Each district's own page still has its grades.

### For the owner to decide

- **One account can send several districts' rankings.** While ranking was open, Ana was moved from Centro to Glória and then to Ilhas, and sent a ranking for each. All three were kept. Each move is a handover, and the record names her each time. But NOTES.md says that "a person speaks for at most one district in a year", and the app only holds them to one at a time. Should someone who has sent a ranking be refused another seat that year?

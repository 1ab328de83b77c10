# Reviews

## 2027-01-08, at 7ec48e4

Three bugs were found. None changes a ranking, and none is in the formula or in demand.

### What was tried

- **On the built server:** twelve years in a row with random rankings, ties, pots from a centavo to a trillion reais, replaced themes, discarded drafts, years with no rankings and kills during ranking. Every amount and every year's demand matched a separate model. Also three calls to publish at once, calls by strangers and by the wrong role, and second invitations.
- **Spreadsheets:** odd numbers, quotes, encodings and line ends, a repeated header, names that look like numbers or formulas, a download uploaded again, and 500 districts with 120 themes.
- **On the page:** numbers typed in both languages, two people editing one figure, a ranking edited on two devices, an unsent ranking through an extended deadline, a successor on the same computer, the formula's example at its limits, long tables, and three screens in Portuguese at a phone's width.

### Bugs

**1. The public record can report a takeover that didn't happen.** The entry can never be corrected.
- *Input:* Two accounts are named Ana. In the draft, seat one for Ilhas. Remove Ilhas and add it again, or discard the first year's draft and enter it again. Lock, open ranking, and seat the same Ana for Ilhas.
- *Right:* "Admin made Ana the delegate of Ilhas." She is the only account that ever held it (rule 23). NOTES.md allows a guess by name only for a seat that an earlier release emptied.
- *Seen:* "Admin made Ana, another account, the delegate of Ilhas in place of Ana."
- *With no namesakes:* In the draft, empty Ana's seat for Ilhas, rename it Ilha Grande, and seat her there again. Add a new district named Ilhas. Open ranking, and give it its first delegate, Davi. Its page says "Admin made Davi, another account, the delegate of Ilhas in place of Ana.", though Ana never held that seat and lost nothing.

**2. The table of grades can hide districts, with no way to page to them.**
- *Input:* A draft has 26 districts. Under Districts and grades, set Rows per page to 10, and remove one district.
- *Right:* All 25 can still be reached and graded.
- *Seen:* Ten rows are shown, and both the page buttons and Rows per page are gone. Reloading brings the other 15 back.

**3. Some invisible characters stay in a name, so a district can be listed twice.**
- *Input:* With Centro in the draft, add "Centro" followed by U+2800 (the blank braille character), or by a control character such as U+0002. Also add U+2800 alone, and "Zumbi" with U+0002 before it. An upload's preview takes such names as new districts too.
- *Right:* The repeats and the blank name are refused, and Zumbi goes last. NOTES.md says that a name is saved with "no invisible characters", and rule 19 that no district is listed twice.
- *Seen:* All are saved. With U+2800, the public page lists two districts that both read "Centro". Chromium draws a control character as a box, and that Zumbi goes first in the alphabet, which settles ties for a centavo.

### For the owner to decide

These follow the written rules, but could hurt a district.

- **A delegate can be shut out just before ranking opens, and ranking has no shortest length.** With grades locked, Ilhas's delegate was disabled, and ranking was opened for 10 seconds. The form for opening it gave no warning about her. The results were published 11 seconds later, with R$0 for Ilhas and all R$1,600 for Sul. The disabling goes in the record, but brings no mail and no wait. Should ranking stay open for some days at least?
- **The 72 hours run from the handover, whether or not anyone was told.** With mail down, a delegate was replaced. Her successor replaced the district's ranking after 71 hours and 59 minutes, and the results were published two minutes later. Should the wait start again when a successor sends, or when the mail goes out?
- **A very large draft can't take every upload.** With 1,000 districts and 120 themes, all with figures, a file of 500 of them previews well, but confirming it gets "the request is too large". Nothing is lost. NOTES.md says that such a draft can be uploaded in parts, and gives no limit.

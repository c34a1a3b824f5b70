# Reviews

Bugs 1 and 2 of each review have since been fixed. Bugs 3 and 4 of each are open.

## 2027-01-07, of 837cd91
Four bugs, all in how dates are read. The first three propose wrong moves, which `apply` makes once they're approved. No file was lost, overwritten or moved to another branch in anything that I tried.

### What I tried
- About 90 small chains, mostly through all four commands: short years, days, weeks, ranges, tax years, stylists, backups inside a branch, names files, struck-out folders and odd text.
- About 13,800 random chains, half with a names file. There was no panic or refused plan. Each file ended up where its plan said, under the same date, and a second `apply` changed nothing.
- Links, pipes, names that aren't UTF-8, CRLF, a plan cut short, 600 nested folders, `apply` killed and run again, two at once, and chains of up to 600,000 files.
- Not tried: a disk that ignores case, a refused permission or a power cut.

### Bugs
In each, Bath, Hull and Leek have `Payroll/2025/05/payslip.pdf`, `Payroll/2025/06/payslip.pdf` and `Rotas/rota.xlsx`. York has only the folders given, with a `payslip.pdf` in each. Run `learn`, then `plan` with that template, then approve York's plan and `apply` it.

**1. January and February are filed under March, if they're in a copy that was made in March.**
- Input: `Payroll/2025/03`, `Payroll copy March 2025/2025/01` and `Payroll copy March 2025/2025/02`.
- Right: the copy stays, or its months go to `Payroll/2025/01` and `02`. Rule 6 in NOTES.md says that no move files something under another month. A `Backup 2026` that holds `2025` does stay.
- Seen: the copy and its `2025` both merge into the real `Payroll/2025/03`. January's file ends up as `Payroll/2025/03/01/payslip.pdf`, which looks like 1 March. The plan says that `01` and `02` stay.
- `Backup March 2025/Payroll/2025/01` and `02` end up there too. And `Payroll March 2025/Jan 25` becomes `Payroll/2025/03/Jan 25`, under "The template only spells or nests these another way", with nothing in `strays`.

**2. A range of years is filed under one of them.**
- Input: `Payroll 2020 - present`, holding `payslip 2024-06.pdf`.
- Right: it stays, as `Payroll 2020 onwards` does. NOTES.md says that a range isn't a date, and rule 6 applies.
- Seen: it moves to `Payroll/2020`, so June 2024's payslip is filed under 2020, and the name that said otherwise is gone.
- So do `Payroll 2020 to date`, `Payroll 2020 and before`, `Payroll post 2020` and `Payroll 2020s`, each tried alone. `Payroll/2020-` does too, as a mere respelling that `strays` doesn't list.

**3. A stylist called April is filed as the month, though she's beside Tom.**
- Input: `Payroll/2025/April payroll`, `Payroll/2025/Tom payroll` and `Payroll/2025/Tom`.
- Right: all stay. NOTES.md says that April is only a month beside another month's folder, or if she has no neighbor with a plain name, such as `Tom`.
- Seen: `April payroll` moves to `Payroll/2025/04`, as "same name". `strays` lists it as `"payroll"`, without her name.
- A second input: `Payroll/April 25` and `Payroll/Tom 25`. Both should stay, as `April 2025` and `Tom 2025` do (rules 4 and 12). But `April 25` moves to `Payroll/2025/04` as a mere respelling, and isn't in `strays`. The names file can't stop it: `name "April" is local` changes nothing, and `name "April 25" is local` is refused.

**4. Some punctuation hides a short year (minor).**
- Input: `Payroll/Mar·25`, `Payroll/Feb′25` and `Payroll/Oct，25` (U+00B7, U+2032 and U+FF0C).
- Right: they go to `Payroll/2025/03`, `02` and `10`. The ticket and NOTES.md allow "any spaces or punctuation between", and `Jun’25` and `May–25` work.
- Seen: all three stay, with "no convincing match".

### For the owner to decide
README.md or NOTES.md allows each of these. I saw each happen, and it could hurt a branch. There's no undo.

The first four are shown as a respelling or as "same name or date", and aren't in `strays`.
- **Days become years.** `Invoices/Mar 10` to `Mar 14` go to `2010/03` to `2014/03`, even beside `Mar 9`. So does `March/Mar 24`, to `2024/03`.
- **One day is taken for its month.** `2025/03/Mar 25` is emptied into `2025/03`, while `Mar 24` and `Mar 26` stay. If most branches keep days as `2025/Mar 24`, another's whole `2025/03` is renamed `2025/Mar 25`, which is their name for one day.
- **Quarters are taken for months.** Beside quarters `2025/01` to `04`, `2025/March` merges into the third quarter.
- **A stylist called Dec makes April a month too.** Of `2025/Dec`, `2025/April` and `2025/Tom`, the first two become `2025/12` and `2025/04`.

These are shown as guesses.
- **A tax year becomes a calendar year.** `Tax year/2026` becomes `Payroll/2026`.
- **Years and weeks are dropped from names.** `Payroll (24)` and `Payroll (25)` both merge into `Payroll`, as copies. `Archive 23/Clients` becomes `Clients`, `Takings week 2025-06` becomes the month `Takings 2025-06`, and a lone `03 Takings` becomes `04 Takings`.
- **Different words are merged as typos.** `Deregistered clients` merges into `Registered clients`, `Employers` into `Employees`, and `Stuff` into `Staff`, if their contents are alike.
- **Local photos go to marketing.** `Xmas party/Photos`, or a `CCTV` with one `IMG_1.jpg`, becomes a missing `Marketing/Photos`.

And three others:
- **A move can become a merge after its review.** `Wages` was approved as a plain move, someone then made `Payroll`, and `apply` merged the two.
- **Two folders that a line calls local can be merged.** If `Finances` merges into `Finance` and each has a `Raffle`, those become one, though the plan says that each stays.
- **Many client folders are slow.** With 200 branches, each with 1,500 `Clients/Archive/NAME/card.pdf` and 1,500 `Clients/Current/NAME/Photos/IMG_1.jpg`, each command took 130 to 175 seconds. With `Former` for `Archive`, it took 40 to 50. That's one run of each, side by side on a busy machine.

## 2027-01-07, a second review, of a0f0d78
The code hasn't changed since the review above, so its bugs are still open. This one looked away from dates, and found four more: one in learning the template, and three that take different folders for one. No file was lost or overwritten in anything that I tried.

### What I tried
- About 50 small chains through all four commands: branches that are all alike, a folder named like its parent, a branch inside a branch, numbers, signs, opposites, accents, system folders, rejected matches and accepted suggestions.
- About 33,000 random chains, with no panic. Each name that `strays` printed could be called local, and then left its list. About 460 of their templates showed bug 1.
- About 29,000 random plans, such as a reviewer might write. Each was refused with no file moved, or put every file where it said.
- About 1,400 runs of `apply` with a disk call made to fail, as for a refused permission or a full disk. Each kept every file, and a second run finished the job. With a refused read, `learn` never printed a partial template.
- A piped template, a plans folder reached through a link, the edges of `--share`, 3,000 branches, and 2,600 moves in one plan.
- Not tried: a disk that ignores case, a real network share or a power cut.

### Bugs
In each, Bath, Hull and Leek have just the "usual" files, and York has just those given for it. Run `learn`, then `plan` with that template, then approve York's plan and `apply` it.

**1. The template gets a folder that no branch has.**
- Input: the usual is `Clients/Client files/Consent forms/consent.pdf`. York has `Consent forms/consent.pdf`.
- Right: the template has just the three usual folders, since SPEC.md only lets one in with the share behind it. York's goes to `Clients/Client files/Consent forms`. With `Records` for `Client files`, both happen.
- Seen: the template also has `folder "Clients/Consent forms"  # 3 branches`. York's folder stays, since "it fits another template folder about as well", and the plan suggests moving it to the invented one. It still stays if that line is struck out.
- A second input: the usual is `Payroll/Payroll documents/2025/payslip.pdf`, and York has that and `Payroll 2024/payslip.pdf`. The template gives `Payroll/<YYYY>` 4 branches, though none has it. `Payroll 2024` moves to `Payroll/2024` as a mere respelling, with nothing in `strays`.
- The proved rule on the share permits this, by "or in a parent that was matched to it while learning".

**2. Negative patch tests are merged into positive ones, in every branch.**
- Input: all four branches have `Patch tests/+ve/a.pdf` and `Patch tests/-ve/b.pdf`.
- Right: both are in the template, and nothing moves. README.md does compare names apart from punctuation, but here every branch keeps the two apart, and none has strayed.
- Seen: the template has only `+ve`, and all four plans have a move. York's `-ve` merges into `+ve`, as "same name or date", and then nothing says which tests were negative. `strays` prints nothing, and `name "-ve" is local` is accepted but changes nothing. Striking out `+ve` does stop it.
- `Consent/<16` merges into `Consent/16+` in the same way.

**3. Names with different numbers are matched, and even merged.**
- Input: the usual is `VAT/1st quarter/return.pdf`. York has `VAT/2nd quarter/return.pdf`.
- Right: it stays, as `Q2` does for `Q1`. NOTES.md says that a name with a number that the template's lacks is never matched on a guess, and this number isn't for sorting.
- Seen: the second quarter's return ends up as `VAT/1st quarter/return.pdf`.
- A second input: the usual is `Staff/3 month reviews/review.pdf`, and York has that and `Staff/6 month review/review.pdf`. The two merge, as "nearly the same name", and the six-month one becomes `3 month reviews/review (2).pdf`. Spelled `6 month reviews`, it stays.

**4. A folder is matched to its opposite.**
- Input: the usual is `Prices/Members/list.pdf`. York has `Prices/Non-member/list.pdf`.
- Right: it stays, as `Non-members` does. NOTES.md says that no guess matches a name to its opposite.
- Seen: `Non-member` is renamed `Members`, as "partly the same name".
- Unpaid invoices become paid ones in two ways. If the usual is `Paid invoices/invoice.pdf`, York's `UnpaidInvoices/invoice.pdf` goes there. If it's `Invoices/Paid/Suppliers/invoice.pdf` and `Invoices/Unpaid/invoice.pdf`, York's `Invoices/Unpaid/Suppliers/invoice.pdf` goes to `Invoices/Paid/Suppliers`.

### For the owner to decide
I saw each of these happen. The first five can undo a decision that head office made.
- **Rejecting a match can leave a move that rested on it.** `Amy`, with files of its own, was guessed to be `Finance`, and `Amy/Wages` to be `Finance/Payroll`. The second move isn't under "Delete these if you reject", so with the first deleted, `Wages` still left `Amy`.
- **A suggested move never says MERGES, and can merge a struck-out folder.** With `Finance/Payroll` struck out, the plan suggests `Old Finance` to `Finance`. Taking the `#` off merged their two `Payroll` folders.
- **Two approved plans for one branch are both carried out.** A move that was deleted from `York.txt` was still made, from the `York - Copy.txt` beside it.
- **Lines of a names file can be dropped with no warning.** If `--names` is given twice, only the last file counts. A file that starts with a comment and ends its lines with a bare CR is read as empty.
- **An old plan still works.** After `Wages` had become `Payroll`, the branch made a new `Wages`. Running `apply branches plans/*.txt` again, as one would for newly approved plans, moved that too.
- **Folders leave private places on a guess.** `Clients/Photos` becomes a missing `Marketing/Photos`, and `HR/Rota` leaves a struck-out `HR`. `Staff/Bill`, holding `Bill contract.pdf`, becomes a missing `Finance/Bills`.
- **System folders are taken for real ones.** `lost+found` and `$RECYCLE.BIN` count as branches, so a folder in 3 of 4 real ones missed the share. A deleted `#recycle/Payroll` comes back as a missing `Payroll`.
- **A document that's a folder is merged inside.** Two `Rota.numbers` become one, with `Index.zip` and `Index (2).zip`, though the plan says that each stays.
- **Months that all branches spell alike can be renamed.** If each has `Jan` to `Dec` with `June`, `July` and `Sept` among them, every plan shortens those three.
- **A changed spelling is reported as a lost share.** If the usual `Payroll` becomes `PAYROLL` after `learn`, then `plan` stops, saying that it "doesn't have 60% of the branches behind it".
- **Many clashes in many merges are slow.** `apply` took 26 seconds for 28,800 clashing files in 1,440 merges, and 5 for 30,000 in one merge. That's one run of each.

# Reviews

## 2027-01-07, of 837cd91
Four bugs, all in how dates are read. The first three propose wrong moves, which `apply` makes once they're approved. No file was lost, overwritten or moved to another branch in anything that I tried.

### What I tried
- About 90 small chains, mostly through all four commands: short years, days, weeks, ranges, tax years, stylists, backups inside a branch, names files, struck-out folders and odd text.
- About 13,800 random chains, half with a names file. There was no panic or refused plan. Each file ended up where its plan said, under the same date, and a second `apply` changed nothing.
- Links, pipes, names that aren't UTF-8, CRLF, a plan cut short, 600 nested folders, `apply` killed and run again, two at once, and chains of up to 600,000 files.
- Not tried: a disk that ignores case, a refused permission or a power cut.

### Bugs
In each, Bath, Hull and Leek have `Payroll/2025/05/payslip.pdf`, `Payroll/2025/06/payslip.pdf` and `Rotas/rota.xlsx`. York has only the folders given, with a `payslip.pdf` in each. Run `learn`, then `plan` with that template, then approve York's plan and `apply` it.

**1. January and February are filed under March, if they're in a copy that was made in March.**
- Input: `Payroll/2025/03`, `Payroll copy March 2025/2025/01` and `Payroll copy March 2025/2025/02`.
- Right: the copy stays, or its months go to `Payroll/2025/01` and `02`. Rule 6 in NOTES.md says that no move files something under another month. A `Backup 2026` that holds `2025` does stay.
- Seen: the copy and its `2025` both merge into the real `Payroll/2025/03`. January's file ends up as `Payroll/2025/03/01/payslip.pdf`, which looks like 1 March. The plan says that `01` and `02` stay.
- `Backup March 2025/Payroll/2025/01` and `02` end up there too. And `Payroll March 2025/Jan 25` becomes `Payroll/2025/03/Jan 25`, under "The template only spells or nests these another way", with nothing in `strays`.

**2. A range of years is filed under one of them.**
- Input: `Payroll 2020 - present`, holding `payslip 2024-06.pdf`.
- Right: it stays, as `Payroll 2020 onwards` does. NOTES.md says that a range isn't a date, and rule 6 applies.
- Seen: it moves to `Payroll/2020`, so June 2024's payslip is filed under 2020, and the name that said otherwise is gone.
- So do `Payroll 2020 to date`, `Payroll 2020 and before`, `Payroll post 2020` and `Payroll 2020s`, each tried alone. `Payroll/2020-` does too, as a mere respelling that `strays` doesn't list.

**3. A stylist called April is filed as the month, though she's beside Tom.**
- Input: `Payroll/2025/April payroll`, `Payroll/2025/Tom payroll` and `Payroll/2025/Tom`.
- Right: all stay. NOTES.md says that April is only a month beside another month's folder, or if she has no neighbor with a plain name, such as `Tom`.
- Seen: `April payroll` moves to `Payroll/2025/04`, as "same name". `strays` lists it as `"payroll"`, without her name.
- A second input: `Payroll/April 25` and `Payroll/Tom 25`. Both should stay, as `April 2025` and `Tom 2025` do (rules 4 and 12). But `April 25` moves to `Payroll/2025/04` as a mere respelling, and isn't in `strays`. The names file can't stop it: `name "April" is local` changes nothing, and `name "April 25" is local` is refused.

**4. Some punctuation hides a short year (minor).**
- Input: `Payroll/Mar·25`, `Payroll/Feb′25` and `Payroll/Oct，25` (U+00B7, U+2032 and U+FF0C).
- Right: they go to `Payroll/2025/03`, `02` and `10`. The ticket and NOTES.md allow "any spaces or punctuation between", and `Jun’25` and `May–25` work.
- Seen: all three stay, with "no convincing match".

### For the owner to decide
README.md or NOTES.md allows each of these. I saw each happen, and it could hurt a branch. There's no undo.

The first four are shown as a respelling or as "same name or date", and aren't in `strays`.
- **Days become years.** `Invoices/Mar 10` to `Mar 14` go to `2010/03` to `2014/03`, even beside `Mar 9`. So does `March/Mar 24`, to `2024/03`.
- **One day is taken for its month.** `2025/03/Mar 25` is emptied into `2025/03`, while `Mar 24` and `Mar 26` stay. If most branches keep days as `2025/Mar 24`, another's whole `2025/03` is renamed `2025/Mar 25`, which is their name for one day.
- **Quarters are taken for months.** Beside quarters `2025/01` to `04`, `2025/March` merges into the third quarter.
- **A stylist called Dec makes April a month too.** Of `2025/Dec`, `2025/April` and `2025/Tom`, the first two become `2025/12` and `2025/04`.

These are shown as guesses.
- **A tax year becomes a calendar year.** `Tax year/2026` becomes `Payroll/2026`.
- **Years and weeks are dropped from names.** `Payroll (24)` and `Payroll (25)` both merge into `Payroll`, as copies. `Archive 23/Clients` becomes `Clients`, `Takings week 2025-06` becomes the month `Takings 2025-06`, and a lone `03 Takings` becomes `04 Takings`.
- **Different words are merged as typos.** `Deregistered clients` merges into `Registered clients`, `Employers` into `Employees`, and `Stuff` into `Staff`, if their contents are alike.
- **Local photos go to marketing.** `Xmas party/Photos`, or a `CCTV` with one `IMG_1.jpg`, becomes a missing `Marketing/Photos`.

And three others:
- **A move can become a merge after its review.** `Wages` was approved as a plain move, someone then made `Payroll`, and `apply` merged the two.
- **Two folders that a line calls local can be merged.** If `Finances` merges into `Finance` and each has a `Raffle`, those become one, though the plan says that each stays.
- **Many client folders are slow.** With 200 branches, each with 1,500 `Clients/Archive/NAME/card.pdf` and 1,500 `Clients/Current/NAME/Photos/IMG_1.jpg`, each command took 130 to 175 seconds. With `Former` for `Archive`, it took 40 to 50. That's one run of each, side by side on a busy machine.

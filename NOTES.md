# Notes

## Open questions
- **Who are a day's neighbors?** As for numbered months, they include the folders in the same place under other dates. So `2026/03/Mar 26` is a day if April's folder has several days, but a month if all that there is beside it is `2026/04/Apr 26`. A name with its digits first, such as `9 Mar`, isn't counted.
- **Is `01` in `Payroll March 2025` January?** It's taken for a day, and goes along to `Payroll/2025/03/01`.
- **Should a plain month's folder that holds another month stay?** The rule is only for a name with other words. So `March 2025/Jan 25` becomes `2025/03/Jan 25`, where it's still under March as it was.

## Rules that must always hold
1. My files never end up in another branch.
2. My branch has exactly as many files afterwards as before. None is deleted or overwritten, even if the power fails halfway.
3. A folder is only in the template if the required share of branches is behind it, and no folder of a branch is counted behind two.
4. A folder of our own, with no convincing match, stays where we put it. Unless it's a mere wrapper, it keeps everything that's in it.
5. Nothing is merged or moved until head office has approved that branch's plan, and then only what the plan says.
6. A proposed move never files something under another year or month, including the subfolders that go along.
7. No proposed move turns a financial year into a calendar year, or the other way round.
8. No proposed move merges folders where head office has struck the folder out.
9. A folder that head office has called local gets no move of its own, and nothing leaves it.
10. A `means` line only ever sends a folder to the template folder that it names, under the folder's own year and month.
11. What `strays` reports is what the plans would do.
12. A month's folder with a short year is filed as it would be with the year in full. `01` to `31` is only a short year if the folder and its neighbors have more different months than different numbers.
13. Reading short years changes nothing in the template or the plans of a chain with no such folder.
14. If a plan moves anything on a guess about a folder that a line could cover, `strays` counts that folder.
15. Only a `means` line can have a plan merge folders with different signs.

## Other rules
- A branch is each folder in BRANCHES that isn't hidden. A link there is skipped with a warning. If any folder can't be read, `learn`, `strays` and `plan` stop, since the shares would be wrong.
- Anything that isn't a folder counts as a file, including a link. A link isn't rewritten, so a move can leave it pointing nowhere.
- Hidden files and folders are counted and move with their parent, but are never matched or learned from. A file named `desktop.ini` or `Thumbs.db`, in any case, is hidden too. Two hidden folders are never merged, and one is numbered.
- The share is 60% unless `--share` gives it, and is always a majority (51 to 100).
- A branch is behind a folder if it has that name, apart from case and punctuation, in the template's parent or in a folder that's matched to it. A typo doesn't count.
- A folder that could count in two places counts in the deeper one, if that gets into the template or the folder's own parent is behind its parent. So `Clients/Client files/Forms` only counts as `Clients/Forms` if `Client files` isn't in the template. The folders that `learn` lists as common count each folder once too.
- A sign isn't mere punctuation, in any rule here or in README.md. Two names have the same signs if those come in the same order, wherever they are, so `+16` is `16+`. There's no sign between a year and its month, or in a name that's only a date, such as `+2025`. `Payroll+2025` has one.
- No guess changes the signs in a folder's path either, so neither `-ve/Photos` nor `Photos` becomes `+ve/Photos`, unless a `means` line has sent its parent to `+ve`. A number with a sign, as in `16+ forms`, isn't for sorting.
- The template spells each folder as most branches do. A tie goes to the first branch by name.
- `plan` learns the template again, and refuses a template file that lists a folder without the share. A folder can be struck out by hand, but not added or renamed.
- Years are 1900 to 2099, and month names are English. `2025-26`, `Tax 2025-26` and full dates aren't dates.
- Nor is a year whose name also has `FY`, `financial year`, `fiscal year` or `tax year`, in any case or punctuation, as in `F.Y. 2026` or `TaxYear2026`. It's an ordinary name, and is never matched to one with a calendar year that isn't read, such as `Before 2026`.
- Two digits are only a year if the whole name is a month's name and then those digits, with any spaces or punctuation between. So `Takings Mar 25`, `25 Mar`, `03-25`, `Mar 25.` and `Mar (25)` have no year. `00` to `69` are 2000 to 2069, and `70` to `99` are 1970 to 1999. Any other year is written in full, even where the template has `<YY>`.
- Where `25` is a year, `Mar 25` and `Mar 2025` are two spellings of one name, and every other rule treats them alike. So `Jan 25` and `May 25` beside `Tom` may be stylists, and `2026/Mar 25` stays and isn't counted by `strays`. Where it's a day, `Mar 25` is an ordinary name, which `strays` counts and a line can cover. `Mar 09` and `March 9` have one month and one number.
- A template file that lists a folder which `learn` no longer gives, such as `<Mon> <YY>` for what are now days, is refused, and has to be learned again.
- A range isn't a date either, and no guess matches it to one that runs another way, as `Before 2020` and `Since 2020` do. A decade's year ends in 0, so `2025's takings` is 2025. A dash at the end may be of any length, or in brackets, as in `(2020 –)`.
- The year beside a name, as in `Restored 2025`, isn't a date if any folder in it mentions another year.
- A name with a month beside other words, as in `Backup March 2025`, isn't a date if any folder in it, at any depth, is a year's folder or names another month. A year's folder is any name with a year and no month, such as `Payroll 2025` or `Q3 2025`. A month is named by its name, even a stylist's, by `Month 01`, or by a number beside a year, as in `2025-01-15` or `15-01-2025`.
- Any other month's folder isn't a date if it holds its own year's folder with another month in that, as in `March 2025/2025/01`.
- April, May, June, Jan and August may be stylists, so they're only months beside another month's folder, or if they have a year and no neighbor with a plain name, such as `Tom`.
- Numbers are only months if there's a year or they have leading zeros, and no like-named neighbor is over 12. A folder's neighbors include those in the same place in other years. `1` to `4` may be quarters or copies, so they need a neighbor from `5` to `9`. `2011-12` may be a tax year, so it needs one such as `2011-11`. A copy's number, as in `2023 (2)`, is never a month.
- Quarters written `01` to `04` read as months, and so do weeks if the branch has none past 12. With no year, the `03` in a lone `03 Takings` is a number for sorting.
- No move is proposed that would merge folders with different dates, such as week `2023/05` and the month `2023/05`, or that would put one of that month's subfolders in the week.
- A move that would merge two folders at or below a struck-out folder isn't proposed, and the plan says why. `PAYROLL` and `Payroll` count as merging, as they would on some disks. If two moves each bring one, both stay. Their other subfolders keep any moves of their own. A struck-out folder that meets no other goes along with its parent.
- A dated folder stays if the template has no level for its date. A folder that only nested dates another way is removed once it's empty, but an emptied wrapper stays.
- A name with a number that the template's name lacks, such as `Q4` for `Q3`, is never matched on a guess. A number for sorting (`01 Finance`) or a copy's, of up to three digits (`Finance (2)`), is allowed. A leading number isn't for sorting if a neighbor has the same name with another, as with `03 Takings` and `04 Takings`.
- "Old" and "new" are extra words, as "former" is, and not filler. So merging `Old staff` into a `Staff` beside it is only suggested.
- No guess matches a name to its opposite: `Old` and `New`, or a word with and without `un`, `in`, `dis`, `non` or `not` before it.
- Other numbers and month names in a path, as in `2022-23/Invoices`, `FY23` or `March takings`, may be dates. So an odd folder is only matched to one whose path has the same ones, in the same order. The exception is a single number beside a word that only one of the two paths has, as in `Covid 19`, unless it could be a four-digit year. A number for sorting doesn't count unless the folder has a year, and nor does a copy's.
- Position and contents alone can convince, even with one file.
- A local folder goes along with a renamed parent, so `Finanse/Raffle` becomes `Finance/Raffle`.
- Nothing in a local folder gets a move or is listed in the plan, except in a mere wrapper: a local folder at the top of the branch with no files directly in it, hidden ones aside, that no line calls local. A year's folder in a wrapper is local too, so nothing leaves `Admin/2026`.
- What's in a local folder can still be another folder's rival, unless a line calls that folder local. It's always matched when the template is learned.
- A month's name can be part of a name in the names file, so `name "May Day" is local` covers `May Day 2025`, though that's read as `Day` in May. If two lines cover a folder that way, one that calls it local comes first, and then the one with the longer name.
- A name in the names file has a year if it has four digits from 1900 to 2099, or six that begin with those. So no line covers a folder whose year isn't its date, such as `FY2026`, `Tax 2025-26` or a `Bills 2024` that holds `2023`, and `strays` leaves them out.
- A line such as `name "Mar 25" is local` is refused, as `Mar 2025` is, if any branch has a month's folder of that name, even if another has such a day. Otherwise it covers days, including `Mar 25 2026`.
- If the template has one folder in two forms, as with `Photos` and `<YYYY>/Photos`, a `means` line only names the one that it gives, with the date levels below it. So under `name "Pics" means "Photos"`, `Pics 2025` stays unless there's a `Photos/<YYYY>`. Its subfolders are treated as in any match, and may go to either.
- A `means` line doesn't cover a folder in a wrapper, such as `Admin/Bills`, or one inside the target, such as `Finance/Invoices/Bills`.
- A folder that a `means` line covers stays, with the line's number, if the target has no level for its date, or if their paths' other numbers and month names don't agree. It gets no other match, and is still a rival for the target.
- Whether a line covers a folder can rest on its parent's match, and that on who the rivals are. If those go around in a circle, each folder counts as a rival wherever it was one on the way around.
- `strays` only counts a folder that stays if the plan lists it, so not one inside another that stays. Where it takes a date out of the middle of a name it leaves a space, and it keeps an `&`, which is a word.
- If a guess gives a folder no move of its own, `strays` counts it under each form of the guess's target that its subfolders go to or into. It counts as staying too if the plan lists it so, as when it has loose files. If its subfolders only leave for other places and the plan doesn't list it, it still counts under the guess's target.
- Template folders that a branch lacks aren't created, unless a move needs them. Loose files are never sorted into folders.
- `plan` only proposes, and `apply` carries out approved plans. A move goes ahead even if it has become a merge since the review.
- A merge keeps both files of one name, even if they're identical. The one that arrives becomes `name (2).ext`.
- A plan is about folders, so files that were added since its review move too.
- A move whose folder has gone is reported and skipped if its target exists. Otherwise the whole plan is refused, as it is if a file is in the way or if it would put something in a folder that moves. Other branches' plans still go ahead, but a plan that can't be read stops them all.
- A folder that's moved keeps its permissions. In a merge, the target's apply.
- On some disks, an interrupted move can leave one file with both its names. That looks like a hard link, so when a merge meets such a pair it stops and names them, and a person deletes or renames one.

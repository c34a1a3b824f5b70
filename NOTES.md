# Notes

## Rules that must always hold
1. My files never end up in another branch.
2. My branch has exactly as many files afterwards as before. None is deleted or overwritten, even if the power fails halfway.
3. A folder is only in the template if the required share of branches is behind it.
4. A folder of our own, with no convincing match, stays where we put it. Unless it's a mere wrapper, it keeps everything that's in it.
5. Nothing is merged or moved until head office has approved that branch's plan, and then only what the plan says.
6. A proposed move never files something under another year or month.
7. No proposed move turns a financial year into a calendar year, or the other way round.
8. No proposed move merges folders where head office has struck the folder out.

## Other rules
- A branch is each folder in BRANCHES that isn't hidden. A link there is skipped with a warning. If any folder can't be read, `learn` and `plan` stop, since the shares would be wrong.
- Anything that isn't a folder counts as a file, including a link. A link isn't rewritten, so a move can leave it pointing nowhere.
- Hidden files and folders are counted and move with their parent, but are never matched or learned from. A file named `desktop.ini` or `Thumbs.db`, in any case, is hidden too. Two hidden folders are never merged, and one is numbered.
- The share is 60% unless `--share` gives it, and is always a majority (51 to 100).
- A branch is behind a folder if it has that name, apart from case and punctuation, in the template's parent or in a folder that's matched to it. A typo doesn't count.
- The template spells each folder as most branches do. A tie goes to the first branch by name.
- `plan` learns the template again, and refuses a template file that lists a folder without the share. A folder can be struck out by hand, but not added or renamed.
- Years are 1900 to 2099, and month names are English. `2025-26`, `Tax 2025-26`, two-digit years and full dates aren't dates.
- Nor is a year whose name also has `FY`, `financial year`, `fiscal year` or `tax year`, in any case or punctuation, as in `F.Y. 2026` or `TaxYear2026`. It's an ordinary name, and is never matched to one with a calendar year that isn't read, such as `Before 2026`.
- A range such as `Before 2020` or `2020+` isn't a date either. Nor is the year beside a name, as in `Restored 2025`, if any folder in it mentions another year.
- April, May, June, Jan and August may be stylists, so they're only months beside another month's folder, or if they have a year and no neighbor with a plain name, such as `Tom`.
- Numbers are only months if there's a year or they have leading zeros, and no like-named neighbor is over 12. A folder's neighbors include those in the same place in other years. `1` to `4` may be quarters or copies, so they need a neighbor from `5` to `9`. `2011-12` may be a tax year, so it needs one such as `2011-11`. A copy's number, as in `2023 (2)`, is never a month.
- Quarters written `01` to `04` read as months, and so do weeks if the branch has none past 12. With no year, the `03` in a lone `03 Takings` is a number for sorting.
- No move is proposed that would merge folders with different dates, such as week `2023/05` and the month `2023/05`, or that would put one of that month's subfolders in the week.
- A move that would merge two folders at or below a struck-out folder isn't proposed, and the plan says why. `PAYROLL` and `Payroll` count as merging, as they would on some disks. If two moves each bring one, both stay. Their other subfolders keep any moves of their own. A struck-out folder that meets no other goes along with its parent.
- A dated folder stays if the template has no level for its date. A folder that only nested dates another way is removed once it's empty, but an emptied wrapper stays.
- A name with a number that the template's name lacks, such as `Q4` for `Q3`, is never matched. A number for sorting (`01 Finance`) or a copy's, of up to three digits (`Finance (2)`), is allowed. A leading number isn't for sorting if a neighbor has the same name with another, as with `03 Takings` and `04 Takings`.
- "Old" and "new" are extra words, as "former" is, and not filler. So merging `Old staff` into a `Staff` beside it is only suggested.
- A name is never matched to its opposite: `Old` and `New`, or a word with and without `un`, `in`, `dis`, `non` or `not` before it.
- Other numbers and month names in a path, as in `2022-23/Invoices`, `FY23` or `March takings`, may be dates. So an odd folder is only matched to one whose path has the same ones, in the same order. The exception is a single number beside a word that only one of the two paths has, as in `Covid 19`, unless it could be a four-digit year. A number for sorting doesn't count unless the folder has a year, and nor does a copy's.
- Position and contents alone can convince, even with one file.
- A local folder goes along with a renamed parent, so `Finanse/Raffle` becomes `Finance/Raffle`.
- Nothing in a local folder gets a move or is listed in the plan, except in a mere wrapper: a local folder at the top of the branch with no files directly in it, hidden ones aside. A year's folder in a wrapper is local too, so nothing leaves `Admin/2026`.
- What's in a local folder can still be another folder's rival, and is still matched when the template is learned.
- Template folders that a branch lacks aren't created, unless a move needs them. Loose files are never sorted into folders.
- `plan` only proposes, and `apply` carries out approved plans. A move goes ahead even if it has become a merge since the review.
- A merge keeps both files of one name, even if they're identical. The one that arrives becomes `name (2).ext`.
- A plan is about folders, so files that were added since its review move too.
- A move whose folder has gone is reported and skipped if its target exists. Otherwise the whole plan is refused, as it is if a file is in the way or if it would put something in a folder that moves. Other branches' plans still go ahead, but a plan that can't be read stops them all.
- A folder that's moved keeps its permissions. In a merge, the target's apply.
- On some disks, an interrupted move can leave one file with both its names. That looks like a hard link, so when a merge meets such a pair it stops and names them, and a person deletes or renames one.

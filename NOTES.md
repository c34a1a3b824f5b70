# Notes

There are no open questions about the spec.

## Rules that must always hold
The rules about proposed moves apply to names as they're read. The limits in README.md give the names that are misread.

1. A file never ends up in another branch.
2. A branch has exactly as many files afterwards as before. None is deleted or overwritten, even if the power fails halfway.
3. A folder is only in the template if the required share of branches is behind it, and no folder of a branch is counted behind two.
4. Nothing is merged or moved until head office has approved that branch's plan, and then only what the plan says.
5. A local folder gets no move of its own, whether it has no convincing match or head office has called it local. Nothing leaves it, unless it's a mere wrapper.
6. No proposed move files something under another year or month, or turns a financial year into a calendar year or the other way round. That includes the subfolders that go along.
7. A month's folder with a short year is filed as it would be with that year in full.
8. No proposed move merges folders where head office has struck the folder out.
9. A `means` line only ever sends a folder to the template folder that it names, under the folder's own year and month.
10. Only a `means` line can have a plan merge folders with different signs.
11. What `strays` reports is what the plans would do, and it counts every folder that a line could cover if a plan moves anything on a guess about it.

## Other rules

### Branches and files
- A branch is each folder in BRANCHES whose name doesn't start with a dot. A link there is skipped with a warning. If any folder can't be read, `learn`, `strays` and `plan` stop, since the shares would be wrong.
- Anything that isn't a folder counts as a file, including a link. A link isn't rewritten, so a move can leave it pointing nowhere.
- A file or folder is hidden if its name starts with a dot, and so is a file named `desktop.ini` or `Thumbs.db`, in any case. What's hidden is counted and moves with its parent, but is never matched, learned from or used as evidence. Two hidden folders are never merged, and one is numbered.

### The template
- The share is always a majority, from 51 to 100.
- A branch is behind a folder if it has that name, apart from case and punctuation, in the template's parent or in a folder that's matched to it. A typo doesn't count. While the template is learned, what's in a local folder is matched too.
- A folder that could count in two places counts in the deeper one, if that gets into the template or the folder's own parent is behind its parent. So `Clients/Client files/Forms` only counts as `Clients/Forms` if `Client files` isn't in the template. The folders that `learn` lists as common count each folder once too.
- The template spells each folder as most branches do. A tie goes to the first branch by name.
- `plan` and `strays` learn the template again, and refuse a template file that lists a folder which they don't find. So a folder can be struck out by hand, but not added or renamed.

### Names
- Punctuation is any ASCII mark, any space, and the dashes, quotes and dots from U+2010 to U+2026. Any other mark, such as `·`, `′` or `，`, counts as a letter. An `&` is the word "and".
- A sign isn't mere punctuation. It's a `<`, a `>`, the `-` of `-ve`, or a `+` without a space on each side. So `+ve` isn't `-ve`, and `<16` is neither `16+` nor `16`, but `Cut + color` is `Cut color`. There's no sign between a year and its month, or in a name that's only a date, such as `+2025`. `Payroll+2025` has one.
- Two names are only the same, in the names file too, if they have the same signs in the same order. It doesn't matter where those are, so `+16` is `16+`.
- A number of up to three digits in brackets at the end is a copy's, as in `Finance (2)`.
- A number of one or two digits at the start of a longer name is for sorting, as in `01 Finance`, and even in `2nd quarter` or `6 month review`. It isn't if it has a sign, as in `16+ forms`, or if a neighbor has just the same name with another number, as with `03 Takings` and `04 Takings`.
- A folder's neighbors are the folders beside it, and those in the same place under other dates.

### Years and months
- Years are 1900 to 2099, and month names are English. They're recognized however they're nested. `2025-26`, `Tax 2025-26` and full dates aren't read as dates, and nor is one that contradicts a folder above it.
- Nor is a year whose name also has `FY`, `financial year`, `fiscal year` or `tax year`, in any case or punctuation, as in `F.Y. 2026` or `TaxYear2026`. It's an ordinary name, and is never matched to one with a calendar year that isn't read, such as `Before 2026`.
- A folder that's just named April, May, June, Jan or August, apart from a year, may be a stylist's. It's only a month beside another month's folder, or if it has a year and no neighbor has a plain name. A plain name has no month's name, and no number but a year in full, so `Tom` and `Tom 2025` are plain but `Tom 25` isn't. With another word, as in `April payroll`, it's a month wherever it has a year.
- Numbers are only months if there's a year or they have leading zeros, and no like-named neighbor is over 12. So weeks read as months if the branch has none past 12. `1` to `4` may be quarters or copies, so they need a neighbor from `5` to `9`. `2011-12` may be a tax year, so it needs one such as `2011-11`. A copy's number, as in `2023 (2)`, is never a month.

### Short years
- Two digits can only be a year if the whole name is a month's name and then those digits, with nothing but punctuation between, as in `Mar 25`, `MAR-25`, `March25` or `Sept '25`. So `Takings Mar 25`, `25 Mar`, `03-25`, `Mar 25.`, `Mar (25)` and `Mar·25` have no year.
- `00` and `32` to `99` are always years. `01` to `31` is only a year if the folder and its neighbors that are named by a month and then one or two digits have more different months than different numbers. `Mar 09` and `March 9` have one month and one number, and `9 Mar` isn't counted.
- So `Nov 24`, `Dec 24` and `Jan 25` together are months, but `Mar 03` and `Mar 10` are days, and so is a lone `June 14`. `2026/03/Mar 26` is a day if April's folder has several days, but a month if its only neighbor is `2026/04/Apr 26`.
- Short years run from 1970 to 2069. If they're the usual spelling, the template has `<Mon> <YY>` or the like, and `2025/01` becomes `Jan 25`. Any other year keeps its century, so `1969/12` becomes `Dec 1969`.
- Where `25` is a year, `Mar 25` and `Mar 2025` are two spellings of one name. So `Jan 25` and `May 25` beside `Tom` may be stylists, and `2026/Mar 25` stays and isn't counted by `strays`. Where it's a day, `Mar 25` is an ordinary name, which `strays` counts and a line can cover.

### Ranges
A range isn't a date, so it's never filed under one. No guess matches it to a range that runs another way, as `Before 2020` and `Since 2020` do. A date is read as a range if:
- `before`, `pre`, `to`, `until`, `after`, `from`, `since` or `post` comes just before it, or it follows a `<` or a `>`
- `present`, `now`, `to present`, `to now`, `to date`, `and before` or `and after` comes next
- `earlier`, `older`, `later`, `onward` or `onwards` comes anywhere after it
- the name ends in `+`, or only a dash follows the date. The dash may be of any length, or in brackets, as in `(2020 –)`
- it's a decade, as in `2020s` or `2020's`. A decade's year ends in 0, so `2025's takings` is 2025

### What a dated folder may hold
Each of these looks at the folders inside it, at any depth. A year's folder is any name with a year and no month, such as `Payroll 2025` or `Q3 2025`.
- The year beside a name, as in `Restored 2025`, isn't a date if a folder in it mentions another year.
- A month beside other words, as in `Backup March 2025`, isn't a date if a folder in it is a year's folder or names another month. A month is named by its name, even a stylist's, by `Month 01`, or by a number beside a year, as in `2025-01-15` or `15-01-2025`. A bare number there is a day, so `Payroll March 2025/01` becomes `Payroll/2025/03/01`.
- Any other month's folder isn't a date if it holds its own year's folder with another month in that, as in `March 2025/2025/01`. Otherwise it takes along what it holds, so `March 2025/Jan 25` becomes `2025/03/Jan 25`.

### Guesses
A folder with the template's name in the template's place needs no more evidence. Any other that no line covers is scored against each template folder:

| Evidence | Points |
|-|-|
| Name | 40 if it's the same apart from case and punctuation, 35 for a typo, a plural or filler such as "Copy", and 20 for an abbreviation or extra words |
| Position | 10 in the usual parent, and 5 higher up the same path |
| Contents | Up to 50, by the file types, the words in file names and the subfolders, or 15 if there's nothing to compare |

- A match needs 50 points, and a lead of 10 over the next best. Position and contents alone can convince, even with one file.
- If the branch has a rival, which is another folder that is or may be the same one, the match needs 60 points, a name that scores 35 or 40, and a position that scores. What's in a local folder can be a rival too, unless a line calls that folder local.
- "Old" and "new" are extra words, as "former" is, and not filler. So merging `Old staff` into a `Staff` beside it is only suggested.
- No guess matches a name with a number that the template's name lacks, such as `Q4` for `Q3`, unless that's a copy's number or is taken to be for sorting.
- No guess matches a folder's own name to its opposite: `Old` and `New`, or the very same word with and without `un`, `in`, `dis`, `non` or `not` before it. So `Non-members` is the opposite of `Members`, but `Non-member` isn't. The names of the folders above it aren't checked for opposites.
- No guess changes the signs in a folder's name or path, so neither `-ve/Photos` nor `Photos` becomes `+ve/Photos`, unless a `means` line has sent its parent to `+ve`.
- Other numbers and month names in a path, as in `2022-23/Invoices`, `FY23` or `March takings`, may be dates. So an odd folder is only matched to one whose path has the same ones, in the same order. The exception is a single number beside a word that only one of the two paths has, as in `Covid 19`, unless it could be a four-digit year. A copy's number doesn't count. Nor does one for sorting, unless the folder has a year, or a number, a month's name or `FY` comes next.

### Plans
- A local folder goes along with a renamed parent, so `Finanse/Raffle` becomes `Finance/Raffle`.
- Nothing in a local folder gets a move or is listed in the plan, except in a mere wrapper: a local folder at the top of the branch with no files directly in it, hidden ones aside, that no line calls local. So `Admin/Clients` can become `Clients`, but nothing leaves `Admin/Amy` or `Admin/2026`.
- A dated folder stays if the template has no level for its date. A folder that only nested dates another way is removed once it's empty, but an emptied wrapper stays.
- No move is proposed that would merge folders with different dates, such as week `2023/05` and the month `2023/05`, or that would put one of that month's subfolders in the week.
- Where a move would merge two folders at or below a struck-out folder, the plan says why it stays. `PAYROLL` and `Payroll` count as merging, as they would on some disks. If two moves each bring one, both stay. Their other subfolders keep any moves of their own. A struck-out folder that meets no other goes along with its parent.
- Template folders that a branch lacks aren't created, unless a move needs them. Loose files are never sorted into folders.

### The names file
- A line covers a folder of that name, apart from case, punctuation and the folder's date: `BILLS` and `Bills 2025`, but not `Old bills`. It never covers a folder that's only a date, or has the template's name in the template's place, and it never changes the template.
- `is local` covers a folder anywhere. That folder is never matched, suggested or taken for a wrapper, and neither it nor anything in it is a rival.
- `means` only covers a folder in the target's usual parent, however that was matched, or higher up the same path, date folders aside. So a line for `Finance/Invoices` doesn't cover `Marketing/Bills`, `Admin/Bills` in a wrapper, or `Finance/Invoices/Bills`.
- A folder that `means` covers is matched whatever it holds, and merges if the place is taken. It's a rival for that place, and for no other. The rules on dates, on what's in a local folder and on struck-out folders come first, so a struck-out target is allowed, and nothing moves there.
- Such a folder stays, with the line's number, if the target has no level for its date, or if their paths' other numbers and month names don't agree. It gets no other match, and is still a rival for the target.
- If the template has one folder in two forms, as with `Photos` and `<YYYY>/Photos`, a `means` line only names the one that it gives, with the date levels below it. So under `name "Pics" means "Photos"`, `Pics 2025` stays unless there's a `Photos/<YYYY>`. Its subfolders are treated as in any match, and may go to either.
- A month's name can be part of a line's name, so `name "May Day" is local` covers `May Day 2025`, though that's read as `Day` in May. If two lines cover a folder that way, one that calls it local comes first, and then the one with the longer name.
- Whether a line covers a folder can rest on its parent's match, and that on who the rivals are. If those go around in a circle, each folder counts as a rival wherever it was one on the way around.
- `plan` and `strays` exit with 1 before writing anything, and give the file and line, for a line of another form, a name with a `/`, a year or no letter or digit, a second line for one name, or a target that isn't a template folder or ends in a level that's only a date.
- A line's name has a year if it has four digits from 1900 to 2099, or six that begin with those. So no line covers a folder whose year isn't its date, such as `FY2026`, `Tax 2025-26` or a `Bills 2024` that holds `2023`, and `strays` leaves them out.
- `Mar 25` has a year too if any branch has a month's folder of that name, even if another has such a day. Otherwise a line for it covers days, including `Mar 25 2026`.

### Strays
- `strays` only counts a folder that stays if the plan lists it, so not one inside another that stays. Where it takes a date out of the middle of a name it leaves a space, and it keeps an `&`.
- If a guess gives a folder no move of its own, `strays` counts it under each form of the guess's target that its subfolders go to or into. So if `CCTV/2025` goes to `2025/Photos`, then `CCTV` counts as going to `"<YYYY>/Photos"`. It counts as staying too if the plan lists it so, as when it has loose files. If its subfolders only leave for other places and the plan doesn't list it, it still counts under the guess's target.

### Carrying out a plan
- A plan is about folders, so files that were added since its review move too.
- A merge keeps both files of one name, even if they're identical. The one that arrives becomes `name (2).ext`.
- A move whose folder has gone is reported and skipped if its target exists. Otherwise the whole plan is refused, as it is if a file is in the way or if it would put something in a folder that moves. Other branches' plans still go ahead, but a plan that can't be read stops them all.
- A folder that's moved keeps its permissions. In a merge, the target's apply.
- On some disks, an interrupted move can leave one file with both its names. That looks like a hard link, so when a merge meets such a pair it stops and names them, and a person deletes or renames one.

# Notes

## Open questions
- **What is "the required share"?** The spec gives no number. It's 60% unless `--share` says otherwise, and it has to be a majority (51 to 100).
- **Does a local folder "stay put" when the folder around it is renamed?** Here it keeps its name and its place in that folder, so `Finanse/Raffle` becomes `Finance/Raffle`.
- **What if a merge brings two files of one name together?** Both are kept, even if they're identical, since the branch has to keep its count. The one that arrives becomes `name (2).ext`.
- **Should the command make the moves, or only propose them?** It does both, as separate commands, and only carries out a plan that someone has marked as approved.

## Rules that must always hold
1. My files never end up in another branch.
2. My branch has exactly as many files afterwards as before. None is deleted or overwritten, even if the power fails halfway.
3. A folder is only in the template if the required share of branches is behind it.
4. A folder of our own, with no convincing match, stays where we put it.
5. Nothing is merged or moved until head office has approved that branch's plan, and then only what the plan says.
6. A proposed move never files something under another year or month.

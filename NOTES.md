# Notes

## Open questions
SPEC.md is a short brief. These are the choices that its owner is likeliest to want changed.

1. **How are several departure times combined?** A neighborhood's access is the mean of the jobs it
   reaches at each one. A median would hide a change that affects under half of them.
2. **Should the ranking be weighted by residents?** It isn't. Residents are shown in each row, and
   are added up in a comparison's summary.
3. **Is there a limit on walking?** Only the time allowed for the whole journey. Links can be walked
   one after another, even through another neighborhood.
4. **What happens to my scenario when someone else commits?** My changes then lie on top of the new
   baseline. They don't stay on the old one.
5. **Who may commit?** Any planner who has a token. There's no approval step, and no way back to an
   earlier baseline except to commit its items again.

## Rules that must always hold
1. Every journey that I'm shown can be made with the stated waits, walks and transfers.
2. A destination's jobs count once, however many routes reach it.
3. Adding a trip, and changing nothing else, never reduces anyone's access.
4. Nobody else can see or change my scenario, and it doesn't touch the baseline until I commit it.
5. A commit happens whole or not at all, and never undoes another planner's commit without my
   being told. What the server has confirmed survives a crash.
6. Paging through a cursor shows me every neighborhood once, in order, whatever is edited or
   committed meanwhile.

# Notes

## Open questions
SPEC.md is a short brief. These are the choices that its owner is likeliest to want changed.

1. **How are several departure times combined?** A neighborhood's access is the mean of the jobs it
   reaches at each one. A median would hide a change that affects under half of them.
2. **Should the ranking be weighted by residents?** It isn't. Residents are shown in each row, and
   are added up in a comparison's summary.
3. **Is there a limit on walking?** Only the time allowed for the whole journey. Links can be walked
   one after another, even through another neighborhood.
4. **What happens to my scenario when someone else commits?** My changes then lie on top of the new
   baseline. They don't stay on the old one.
5. **Who may commit?** Any planner who has a token. There's no approval step, and no way back to an
   earlier baseline except to commit its items again.
6. **Should a comparison stop when its client disconnects?** It doesn't. A planner who asks for too
   large a study can't cancel it, and their next one waits for up to 10 minutes.
7. **Should each planner have a limit on cursors?** Only each connection has. One planner with many
   connections can fill the memory, and then another's `COMPARE` may have its connection reset.
8. **May planners tell that others are at work?** They can, from delays, though not what the work is.
   They share one queue for writes and four turns for comparisons.

## Rules that must always hold
1. Every journey that I'm shown can be made with the stated waits, walks and transfers.
2. A destination's jobs count once, however many routes reach it.
3. Adding a trip, and changing nothing else, never reduces anyone's access.
4. Nobody else can see or change my scenario, and it doesn't touch the baseline until I commit it.
5. A commit happens whole or not at all, and never undoes another planner's commit without my
   being told. What the server has confirmed survives a crash.
6. Paging through a cursor shows me every neighborhood once, in order, whatever is edited or
   committed meanwhile.

## Other rules
- There's one service day, with no calendar. A journey has to end before 48:00.
- The connection is closed after a failed `LOGIN`, a line that isn't a command or one that's too long.
  It's also closed after 30 seconds of silence before `LOGIN` or 30 minutes after it, or if one
  request takes over 2 minutes to arrive. Blank lines after `LOGIN` are ignored.
- A `LOAD` gets one reply, after its `END`, even if its first line is wrong.
- No scenario may be called `baseline`. A stop and a neighborhood can't share a name, so one replaces
  the other.
- A walk or a trip can only be added after its places. A place can be removed while it's in use, but
  the scenario then can't be compared or committed until that's mended.
- An edit that leaves an item as the baseline has it isn't kept, so the scenario follows any later
  commit of that item.
- `REMOVE` covers the items that are there at the time. A trip that someone later commits on the same
  line stays.
- `SERVICE` replaces only the trips of the same names. To change a headway, remove the old ones first.
  It's refused if a trip's name, with its time, or a trip's line in a listing would be too long.
- An item is in conflict if anyone has committed it since I changed it, even if later commits left it
  as it was at first, or took it out again.
- Two planners who make the very same change aren't in conflict. A scenario that's in conflict can
  still be compared, with its own edits winning.
- A cursor ranks by exact totals, with ties by name. The means that it shows are each rounded to two
  decimals, so `change` may be 0.01 away from `after` less `before`.
- A neighborhood that's in only one of the two networks has no access in the other. Its residents are
  the scenario's count, or the baseline's if the scenario removes it.
- Each example goes to the destination with the most jobs that's gained, lost or kept at some
  departure time, and leaves at the earliest such time. A lost one has the baseline's count of jobs,
  and the others have the scenario's. A change in that count, even to or from 0, has no example.
- Each planner has one comparison running at a time, and the server has four. Others wait up to 10
  minutes for each of those turns. One keeps running even if its client disconnects.

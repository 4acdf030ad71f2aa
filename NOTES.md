# Notes

## Rules that must always hold
1. Every journey that I'm shown can be made with the stated waits, walks and transfers.
2. A destination's jobs count once, however many routes reach it.
3. Adding a trip, and changing nothing else, never reduces anyone's access.
4. Nobody else can see or change my scenario, and it doesn't touch the baseline until I commit it.
5. A commit happens whole or not at all, and never undoes another planner's commit without my
   being told. What the server has confirmed survives a crash.
6. Paging through a cursor shows me every neighborhood once, in order, whatever is edited or
   committed meanwhile.
7. Nobody else can stop my comparison or use up my cursors, and the replies to my `CANCEL` tell me
   nothing of anyone else's.
8. Every `COMPARE` ends in one way: with a whole answer and a cursor, or with an error and nothing
   left behind.
9. I never have more than 8 cursors, however my requests race, and I'm never refused for one that I
   no longer have.
10. A `LINE` edit alters or removes only the trips that it picks, and never makes a trip that goes
    back in time.
11. A headway that divides every gap between the picked trips only adds trips, so it never reduces
    anyone's access.
12. My commit never mixes a line that I retimed or canceled, by `LINE`, `SERVICE`, `REMOVE TRIP line`
    or `REMOVE TRIP`, with a later commit on that line without my being told, even across a restart.
13. No journey that I'm shown walks for longer in all than I allowed.
14. A limit on walking that's at least `WITHIN` gives the same access as no limit.
15. Once my comparison has its turn, other planners' comparisons can neither starve it nor use up its
    10 minutes.
16. A search that's too large ends in an error, and costs me no cursor.

## Other rules
These are the ones that neither SPEC.md nor README.md gives.

### Connections
- The connection is closed after a failed `LOGIN`, a line that isn't a command or one that's too long.
  It's also closed after 30 seconds of silence before `LOGIN` or 30 minutes after it, or if one
  request takes over 2 minutes to arrive. Blank lines after `LOGIN` are ignored.
- A `LOAD` gets one reply, after its `END`, even if its first line is wrong.

### Editing
- No scenario may be called `baseline`. A stop and a neighborhood can't share a name, so one replaces
  the other.
- A walk or a trip can only be added after its places. A place can be removed while it's in use, but
  the scenario then can't be compared or committed until that's mended.
- An edit that leaves an item as the baseline has it isn't kept, so the scenario follows any later
  commit of that item.
- `REMOVE` covers the items that are there at the time. One that someone commits later stays.
- `SERVICE` replaces only the trips of the same names. Like `LINE`, it gets `ERR bad` if a trip's name,
  with its time, would be too long, and `ERR full` if its line in a listing would be.
- A copy that `EVERY` makes may take the name of a trip that goes. Picked trips that leave together at
  one of its times all stay, and a trip that stays isn't edited.
- A `LINE` edit has to fit the planner's quotas once it's whole, so the trips that it shortens or
  removes make room for the others.
- Toward a `LOAD`'s limits, a `LINE` touches the trips that `REMOVE TRIP line` would, which include
  those that are removed already, and each trip of a new name. It writes as many calls as the whole
  line has before it or after it, whichever is more.

### Commits, conflicts and watches
- Any planner who has a token may commit. There's no approval step, and no way back to an earlier
  baseline except to commit its items again.
- Every commit counts toward a conflict, from when I changed the item or began to watch the line, even
  one that left it as it was or was later undone. But there's no conflict while my item, or my trips on
  that line, are just the baseline's, as when two planners make the very same change.
- A scenario that's in conflict can still be compared, with its own edits winning.
- Watches begin and end after each edit, even partway through a `LOAD`, and go by the changes that the
  scenario has then. So a `LINE` or `SERVICE` that changes nothing begins a watch only if its line has
  other changes, and a bare `REMOVE TRIP` doesn't watch a line that's first committed after it.

### Access, rankings and journeys
- There's one service day, with no calendar. A journey has to end before 48:00.
- Links can be walked one after another, even through another neighborhood. Only `WITHIN` and any
  `WALKING` limit that, so a link of 0 seconds can be walked even with `WALKING 0`.
- A cursor ranks by exact totals, which aren't weighted by residents. The means that it shows are each
  rounded to two decimals, so `change` may be 0.01 away from `after` less `before`.
- A neighborhood that's in only one of the two networks has no access in the other. Its residents are
  the scenario's count, or the baseline's if the scenario removes it.
- Each example goes to the destination with the most jobs that's gained, lost or kept at some
  departure time, and leaves at the earliest such time. So one destination may be under two headings. A
  lost one has the baseline's count of jobs, and the others have the scenario's. A change in that count,
  even to or from 0, has no example.
- Each journey that's shown, even as an example, arrives as early as any within the cursor's limits.
  Another that arrives with it may walk less.

### Running and canceling comparisons
- A comparison waits up to 10 minutes for its planner's turn, and as long again for one of the server's.
- When a comparison has to give a core to another, the searches that it had under way there are stopped,
  and begun again later. The work that's lost doesn't count toward its 10 minutes. It never gives up its
  last core in that way, so with fewer than four cores, a comparison may have to wait for another's search
  to end.
- Each comparison that's stopped is counted by one `CANCEL`, and its turn is free within about two
  seconds. One that finishes first keeps its answer. `CANCEL` stops no other kind of request.
- A `COMPARE` that would go over either limit on cursors is refused at once, before its scenario is looked
  for. If it would go over both, the refusal names the planner's. No cursor is closed to make room.
- A comparison stops counting toward its planner's 8 cursors as soon as it's refused or canceled.
- If a client hangs up during a comparison, its connection's other cursors are closed within about a
  second. But if it sent more requests first, it may still be reading, so they stay until those are
  answered. During any other request, they stay until that's done. If it vanishes without closing its
  connection, they stay for the 30 minutes of silence.

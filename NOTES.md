# Notes

## Open questions
- Should a line be in conflict when a later commit has all of my changes to it, and more? Say that I cancel
  line 7, and Bob replaces its trips with ones of other names. My trips on it are now just the baseline's,
  so I have no conflict, and my commit leaves his timetable running. That's the rule for any watch.

## Rules that must always hold
1. Every journey that I'm shown can be made with the stated waits, walks and transfers.
2. A destination's jobs count once, however many routes reach it.
3. Adding a trip, and changing nothing else, never reduces anyone's access.
4. Nobody else can see or change my scenario, and it doesn't touch the baseline until I commit it.
5. A commit happens whole or not at all, and never undoes another planner's commit without my
   being told. What the server has confirmed survives a crash.
6. Paging through a cursor shows me every neighborhood once, in order, whatever is edited or
   committed meanwhile.
7. Nobody else can stop my comparison or use up my cursors, and the replies to my `CANCEL` tell me
   nothing of anyone else's.
8. Every `COMPARE` ends in one way: with a whole answer and a cursor, or with an error and nothing
   left behind.
9. I never have more than 8 cursors, however my requests race, and I'm never refused for one that I
   no longer have.
10. A `LINE` edit alters or removes only the trips that it picks, and never makes a trip that goes
    back in time.
11. A headway that divides every gap between the picked trips only adds trips, so it never reduces
    anyone's access.
12. My commit never mixes a line that I retimed or canceled, by `LINE`, `SERVICE`, `REMOVE TRIP line`
    or `REMOVE TRIP`, with a later commit on that line without my being told, even across a restart.
13. No journey that I'm shown walks for longer in all than I allowed.
14. A limit on walking that's at least `WITHIN` gives the same access as no limit.
15. Once my comparison has its turn, other planners' comparisons can neither starve it nor use up its
    10 minutes.
16. A search that's too large ends in an error, and costs me no cursor.

## Other rules
- A neighborhood's access is the mean of the jobs that it reaches at each departure time.
- The ranking isn't weighted by residents. They're shown in each row, and added up in the summary.
- Links can be walked one after another, even through another neighborhood. Only `WITHIN` and any
  `WALKING` limit that, so a link of 0 seconds can be walked even with `WALKING 0`.
- The journey that's shown arrives as early as any within the cursor's limits. Another that arrives
  with it may walk less.
- When someone else commits, my scenario's changes lie on top of the new baseline.
- Any planner who has a token may commit. There's no approval step, and no way back to an earlier
  baseline except to commit its items again.
- Planners may tell from delays that others are at work, though not what the work is. They share one
  queue for writes and four turns for comparisons.
- There's one service day, with no calendar. A journey has to end before 48:00.
- The connection is closed after a failed `LOGIN`, a line that isn't a command or one that's too long.
  It's also closed after 30 seconds of silence before `LOGIN` or 30 minutes after it, or if one
  request takes over 2 minutes to arrive. Blank lines after `LOGIN` are ignored.
- A `LOAD` gets one reply, after its `END`, even if its first line is wrong.
- No scenario may be called `baseline`. A stop and a neighborhood can't share a name, so one replaces
  the other.
- A walk or a trip can only be added after its places. A place can be removed while it's in use, but
  the scenario then can't be compared or committed until that's mended.
- An edit that leaves an item as the baseline has it isn't kept, so the scenario follows any later
  commit of that item.
- `REMOVE` covers the items that are there at the time. One that someone commits later stays, though a
  new trip puts a canceled line in conflict.
- `SERVICE` replaces only the trips of the same names. To change a headway, use `LINE … EVERY`.
- `SERVICE` and `LINE` get `ERR bad` if a trip's name, with its time, would be too long, and
  `ERR full` if its line in a listing would be.
- A `LINE` edit has to fit the planner's quotas once it's whole, so the trips that it shortens or
  removes make room for the others.
- Toward a `LOAD`'s limits, a `LINE` touches the trips that `REMOVE TRIP line` would, which include
  those that are removed already, and each trip of a new name. It writes as many calls as the whole
  line has before it or after it, whichever is more.
- A copy that `EVERY` makes may take the name of a trip that goes. Picked trips that leave together at
  one of its times all stay, and a trip that stays isn't edited.
- An item is in conflict if anyone has committed it since I changed it, even if later commits left it
  as it was at first, or took it out again.
- Two planners who make the very same change aren't in conflict. A scenario that's in conflict can
  still be compared, with its own edits winning.
- A watch ends when an edit of any kind leaves no changes on its line, even partway through a `LOAD`. So
  a `LINE` or `SERVICE` that changes nothing begins a watch only if its line has other changes, and a bare
  `REMOVE TRIP` doesn't watch a line that's first committed after it.
- A scenario that was saved when only `LINE` began watches has just those, until it's edited again.
- A watched line is in conflict once a commit has any trip of it, unless my trips on it are just the
  baseline's. As with an item, that's so even if the commit left the trip as it was, or was undone.
- A `LINE` edit doesn't count as making an edit again, for a line or a trip. Writing a trip again
  settles that trip, but not its line.
- A cursor ranks by exact totals, with ties by name. The means that it shows are each rounded to two
  decimals, so `change` may be 0.01 away from `after` less `before`.
- A neighborhood that's in only one of the two networks has no access in the other. Its residents are
  the scenario's count, or the baseline's if the scenario removes it.
- Each example goes to the destination with the most jobs that's gained, lost or kept at some
  departure time, and leaves at the earliest such time. A lost one has the baseline's count of jobs,
  and the others have the scenario's. A change in that count, even to or from 0, has no example.
- Each planner has one comparison running at a time, and the server has four. Others wait up to 10
  minutes for each of those turns. One keeps running even if its client disconnects.
- When a comparison has to give a core to another, the searches that it had under way there are stopped,
  and begun again later. The work that's lost doesn't count toward its 10 minutes. It never gives up its
  last core in that way, so with fewer than four cores, a comparison may have to wait for another's search
  to end.
- `CANCEL` stops all of a planner's comparisons that are running or waiting, and nothing else. Within
  about two seconds their turns and memory are free. Each is counted by one `CANCEL`, is answered by
  `ERR canceled` and uses up no cursor number. One that finishes first keeps its answer.
- A comparison stops counting toward its planner's 8 cursors as soon as it's refused or canceled, and
  a cursor does when it's closed or its connection ends. If a client vanishes without closing its
  connection, that takes the 30 minutes of silence.
- If a client hangs up during a comparison, its connection's other cursors are closed within about a
  second. But if it sent more requests first, it may still be reading, so they stay until those are
  answered. During any other request, they stay until that's done.
- A `COMPARE` that would go over either limit is refused at once, before its scenario is looked for.
  If it would go over both, the refusal names the planner's. No cursor is closed to make room.

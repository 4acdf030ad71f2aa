# Reviews

## 2027-01-08, at ac42ab0
No bug was found.

### What was tried
All of it was on the built server.
- Three planners' random requests, against a new model of README.md and NOTES.md: about 190,000 edits and
  loads, 13,000 commits, 26,000 comparisons, 500,000 journeys and 500 kills with a restart. They had every
  `LINE` action, limits on walking, steps of no length, loops, names such as `END`, and both ends of the
  day. Every reply agreed.
- Strangers, repeated and cut-off requests, CRLF, bad UTF-8, the longest line, odd numbers for `WALKING`,
  five planners racing to commit, and kills during a large commit.
- Four comparisons of nearly 10 minutes at once, with more requests sent behind them. Another planner's
  reads and edits stayed quick during a long comparison of the largest network.
- The largest `LOAD` and commit, with the longest names, and that `LOAD` with too little memory.
- Saved data that was cut short, damaged, missing, behind a link, replaced while in use, or opened twice.

### For the owner to decide
README.md or NOTES.md names each of these, but they could hurt a planner.

1. **Should every edit of a trip watch its line, as `LINE` does?** Line 7 is
   `SERVICE 7 in EVERY 1800 UNTIL 08:00 a@07:00 b@07:10`. Ann loads `REMOVE TRIP 7`, and then the same
   service with `EVERY 1200`. Bob commits `LINE 7 a b EVERY 900`. Ann has no conflicts, and commits with the
   new version. The baseline now runs both headways: 07:00, 07:15, 07:20, 07:40, 07:45 and 08:00. If she only
   cancels the line, it still runs at 07:15 and 07:45.
2. **Should a conflict be settled without the planner meaning to?** Ann loads `STOP a 30`, and Bob commits
   `STOP a 120`. Ann sends her file again. She now has no conflicts, and her commit undoes his, though all
   that she could see was a new version. `LINE` edits can do it too. Ann's trip leaves at 07:01, and Bob
   commits it at 07:02. After her two `SHIFT 60`s the conflict is gone, since the first matched his trip, and
   she commits 07:03.
3. **Should a comparison that runs out of memory get an `ERR`?** Rule 8 says so, and it's NOTES.md's open
   question. It needs no large network. Take 20,000 stops in a chain of 0-second walks from `s0`. For each i
   from 1 to 4,000, add a stop that's a walk of i seconds from `home`, with a trip that leaves it at 02:00 and
   gets to `s0` i seconds before 04:00. `COMPARE p FROM 00:00 TO 00:00 EVERY 60 WITHIN 36000 RIDES 1` takes
   0.02 s. With `WALKING 4000` and 2 GB, the connection was reset after 24 s, and lost its other cursor. With
   3 GB, the server's sixth cursor on the largest network ended in the same way. The other planner's cursors
   survived both.

### Also seen
- A commit's time grows as the square of the lines that it watches. With 499,000 lines of one trip, and a
  `LINE … SHIFT 60` on each, it held up other writes for 35 to 38 s, where README.md gives 5 to 10. Without
  the `LINE` edits it took 2 to 4 s. No real network has so many lines, and 20,000 took 0.1 s.
- With the store's log cut in half by hand, the server started at baseline 46 of 100, and logged only a
  torn last line. An empty, altered or missing log stops it with exit code 4.

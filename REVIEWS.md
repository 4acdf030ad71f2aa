# Reviews

## 2027-01-08, at ac42ab0
No bug was found.

### What was tried
All of it was on the built server.
- Three planners' random requests, against a new model of README.md and NOTES.md: about 190,000 edits and
  loads, 13,000 commits, 26,000 comparisons, 500,000 journeys and 500 kills with a restart. They had every
  `LINE` action, limits on walking, steps of no length, loops, names such as `END`, and both ends of the
  day. Every reply agreed.
- Strangers, repeated and cut-off requests, CRLF, bad UTF-8, the longest line, odd numbers for `WALKING`,
  five planners racing to commit, and kills during a large commit.
- Four comparisons of nearly 10 minutes at once, with more requests sent behind them. Another planner's
  reads and edits stayed quick during a long comparison of the largest network.
- The largest `LOAD` and commit, with the longest names, and that `LOAD` with too little memory.
- Saved data that was cut short, damaged, missing, behind a link, replaced while in use, or opened twice.

### For the owner to decide
README.md or NOTES.md names each of these, but they could hurt a planner.

1. **Should every edit of a trip watch its line, as `LINE` does?** Line 7 is
   `SERVICE 7 in EVERY 1800 UNTIL 08:00 a@07:00 b@07:10`. Ann loads `REMOVE TRIP 7`, and then the same
   service with `EVERY 1200`. Bob commits `LINE 7 a b EVERY 900`. Ann has no conflicts, and commits with the
   new version. The baseline now runs both headways: 07:00, 07:15, 07:20, 07:40, 07:45 and 08:00. If she only
   cancels the line, it still runs at 07:15 and 07:45.
2. **Should a conflict be settled without the planner meaning to?** Ann loads `STOP a 30`, and Bob commits
   `STOP a 120`. Ann sends her file again. She now has no conflicts, and her commit undoes his, though all
   that she could see was a new version. `LINE` edits can do it too. Ann's trip leaves at 07:01, and Bob
   commits it at 07:02. After her two `SHIFT 60`s the conflict is gone, since the first matched his trip, and
   she commits 07:03.
3. **Should a comparison that runs out of memory get an `ERR`?** Rule 8 says so, and it's NOTES.md's open
   question. It needs no large network. Take 20,000 stops in a chain of 0-second walks from `s0`. For each i
   from 1 to 4,000, add a stop that's a walk of i seconds from `home`, with a trip that leaves it at 02:00 and
   gets to `s0` i seconds before 04:00. `COMPARE p FROM 00:00 TO 00:00 EVERY 60 WITHIN 36000 RIDES 1` takes
   0.02 s. With `WALKING 4000` and 2 GB, the connection was reset after 24 s, and lost its other cursor. With
   3 GB, the server's sixth cursor on the largest network ended in the same way. The other planner's cursors
   survived both.

### Also seen
- A commit's time grows as the square of the lines that it watches. With 499,000 lines of one trip, and a
  `LINE … SHIFT 60` on each, it held up other writes for 35 to 38 s, where README.md gives 5 to 10. Without
  the `LINE` edits it took 2 to 4 s. No real network has so many lines, and 20,000 took 0.1 s.
- With the store's log cut in half by hand, the server started at baseline 46 of 100, and logged only a
  torn last line. An empty, altered or missing log stops it with exit code 4.

## 2027-01-08, second review, at a996f9b
Two bugs were found, both in the time that comparisons take when planners run them together. No wrong
answer or lost data was found.

### Bugs
Both were seen on the built server, with four cores. Commit the region of test/region.py, which is
`city(side=60, spacing=2, headway=600)` and has 900 neighborhoods. Give Ann, Bob, Cy and Di each a
connection and an empty scenario `p`.
- SHORT is README.md's `COMPARE p FROM 07:00 TO 07:50 EVERY 600 WITHIN 2700 RIDES 3`. Alone, it takes 0.8 s.
- PEAK(n) is `COMPARE p FROM 06:00 TO 08:59 EVERY 60 WITHIN n RIDES 3`, for each minute of the morning peak.

1. **A one-second comparison takes minutes while other planners run long ones, though it has a turn.** Ann,
   Cy and Di each send PEAK(3600). A second later, Bob sends SHORT.
   - Right: an answer in seconds. NOTES.md gives the server four turns, so his doesn't have to wait, and a
     quarter of the cores would do it in about 4 s. Four SHORTs at once do take 3.9 s. NOTES.md allows
     delays, but this is minutes where seconds would do, on ordinary studies.
   - Seen: 108 s, and 116 s in another run. Beside three of PEAK(2700) it took 56 s, and beside three of
     PEAK(7200), 191 s and 331 s. Beside two of PEAK(7200) it took 76 s and 81 s, and beside one, 11 s
     and 17 s.
2. **Two comparisons that have time to finish together are both refused, in a run with a short one beside
   them.** On a fresh server, Bob runs SHORT. Then Ann sends PEAK(7200), and a second later Bob runs SHORT
   and closes that cursor. Once Ann has her answer, she and Cy each send PEAK(7200), and a second later Bob
   does the same again.
   - Right: both get a cursor, in about 7 minutes. PEAK(7200) takes 170 s alone, and on a fresh server two at
     once were answered after 410 s and 414 s. Bob adds only a second of work.
   - Seen: both got `ERR busy the comparison couldn't be finished within 600s`, after 600 s, in two runs out
     of two. Bob had his answer after about 80 s, and nothing else ran after that. I didn't find which of
     these steps are needed, and this may be the first bug in another form.

### What else was tried
- Data that was saved by the builds of e25024a, ce044ef and f351e21. Today's build gives the same listings,
  conflicts, ranking and examples, and compares as fast. The two that lack watches refuse to start on data
  that has one.
- Replacing 480,000 trips with as many others, under another planner's changes to them all, and then a kill
  and a restart. A `DROP` or `REVERT` sent during a large `LOAD` of the same scenario. None took over 5 s.
- `JOURNEY`, `EXAMPLES` and `CANCEL` during three long comparisons, which stayed quick, and SIGTERM during six.
- In real time: 200 s of requests split across packets, a `LOAD` that pauses on either side of its 2 minutes,
  15 minutes of silence, and a listing that's read slowly or not at all.
- One `LOAD` inside another, an empty one, `END` in or before a comment, a byte-order mark, odd spaces, a
  bare CR, and signed or huge numbers.

### Also seen
- SIGTERM answers comparisons with `ERR busy`, but with the wrong reason. After 10 s, the running ones were
  told that they "couldn't be finished within 600s", and the waiting ones "too many comparisons are waiting".
- A client that stops reading a long listing for 60 s, as behind a pager, has its connection reset. That's
  the server library's rule, but NOTES.md's list of what closes a connection leaves it out.

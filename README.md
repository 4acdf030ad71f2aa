# Transit Access Scenario Server
This server shows regional planners who gains and who loses when bus or rail service changes. Everyone shares
one network of stops, neighborhoods, walking links and trips, which is called the *baseline*. You try out
changes in a *scenario*, which lies on top of the latest baseline and which nobody else can see. The server
compares the two by *access*, which is how many jobs each neighborhood can reach. If you like the result, you
*commit* the scenario, and it becomes the new baseline.

## Rerouting a line, from start to finish
Build the server, and start it with no data:

    stet build
    TOKENS=ann:token-of-planner-ann DATA=$(mktemp -d) tmp/main --listen 127.0.0.1:7000

It speaks lines of text over TCP. The requests below are in sample/reroute.txt. From bash in another
terminal, this sends them all, and prints the replies for two seconds:

    exec 3<>/dev/tcp/127.0.0.1/7000; cat sample/reroute.txt >&3; timeout 2 cat <&3

### Loading a network
Ann signs in, loads a small town into a scenario, and commits it in place of the empty baseline, version 0.

    LOGIN token-of-planner-ann
    CREATE town
    LOAD town
    # Line 1 takes north to the center. South has no service.
    NEIGHBORHOOD center 100 9000
    NEIGHBORHOOD north 2000 10
    NEIGHBORHOOD south 3000 20
    STOP n 60
    STOP s 60
    STOP c 60
    WALK north n 120
    WALK south s 300
    WALK c center 60
    SERVICE 1 in EVERY 600 UNTIL 09:00 n@07:05 c@07:25
    END
    COMMIT town 0

A `NEIGHBORHOOD` has its residents and then its jobs. A `STOP` has the seconds that it takes to change vehicles
there, and a `WALK` has the seconds that it takes to go one way. The `SERVICE` runs a bus every 10 minutes
from 07:05. The replies are:

    OK planner=ann
    OK created
    OK changes=21
    OK baseline=1

### Reading who gains
Now she moves line 1 from the north to the south, where it runs every 20 minutes. She compares that with the
baseline, for journeys that leave at 07:00, 07:10 and 07:20, take up to half an hour and have up to two rides.

    CREATE plan
    EDIT plan REMOVE TRIP 1
    EDIT plan SERVICE 1 in EVERY 1200 UNTIL 09:00 s@07:05 c@07:25
    COMPARE plan FROM 07:00 TO 07:20 EVERY 600 WITHIN 1800 RIDES 2
    NEXT 1 10
    EXAMPLES 1 north
    COMMIT plan 1

The replies are:

    OK created
    OK changes=12
    OK changes=12
    OK cursor=1 baseline=1 departures=3 neighborhoods=3 gaining=1 losing=1 residents_gaining=3000 residents_losing=2000
    ROWS 3
    1 south residents=3000 before=20.00 after=6020.00 change=6000.00
    2 center residents=100 before=9000.00 after=9000.00 change=0.00
    3 north residents=2000 before=9010.00 after=10.00 change=-9000.00
    ROWS 5
    LOST center jobs=9000
    WALK 07:00 07:02 north n
    WAIT 07:02 07:05 n
    RIDE 07:05 07:25 n c 1 in-07:05
    WALK 07:25 07:26 c center
    OK baseline=2

- `COMPARE` says that 3,000 residents gain and 2,000 lose. It opens *cursor* 1, which holds the neighborhoods
  in order, with the largest gain first.
- `NEXT` reads up to ten of them. South now reaches the center's 9,000 jobs at two of the three departure
  times, so it gains 6,000 on average. North is left with just its own 10.
- `EXAMPLES` shows why: this is a journey that north could make before, and can't now.
- `COMMIT` makes the reroute baseline 2. Until then, no other planner could see it.

## Running it for real
`TOKENS` lists the planners as `name:token,name:token`. Use long random tokens. There's no TLS, so
put a tunnel in front if planners connect from other machines.

`DATA` names the folder where the baseline and the scenarios are saved, as in `DATA=data`. Don't edit its files.
If the saved log is cut short by hand, the server may open at an earlier baseline.

Stop the server with SIGTERM. Unfinished comparisons then get `ERR busy`. The explanation may blame the time
limit or the queue, but whatever it says, send them again once the server is back.

## The protocol
A request is a line of words. Its reply is `OK …`, or `ROWS n` followed by n lines, or
`ERR code explanation`. A refused request changes nothing, and src/rejection.stet lists the codes.
After `ERR unsure`, or no reply, a write may or may not have been saved. If a client stops reading a long
reply for 60 seconds, its connection is reset, so save a large listing to a file before you page through it.

| Request | What it does |
|-|-|
| `LOGIN token` | Signs in. It has to be the first line |
| `STATUS` | Gives the baseline's version and size. It starts empty, as version 0 |
| `CREATE scenario`, `DROP scenario`, `SCENARIOS` | Makes, removes and lists your scenarios |
| `EDIT scenario edit` | Makes one edit |
| `LOAD scenario`, then an edit on each line, then `END` | Makes all of the edits or none. `#` begins a comment line |
| `LIST baseline\|scenario [selection]` | Lists a network's items, as edits that can be loaded again |
| `CHANGES scenario` | Lists what the scenario changes |
| `COMPARE scenario FROM time TO time EVERY seconds WITHIN seconds RIDES n [WALKING seconds]` | Measures access in the baseline and the scenario, and opens a cursor with the largest gain first |
| `CANCEL` | Stops all of your comparisons that are running or waiting, and gives their number as `OK canceled=n` |
| `NEXT cursor count` | Gives the next neighborhoods, or `ROWS 0` at the end |
| `REWIND cursor gains\|losses` | Starts again, with the largest gain or loss first |
| `EXAMPLES cursor neighborhood` | Shows a journey that's `GAINED`, one that's `LOST` and one that's `KEPT`, where there is one |
| `JOURNEY cursor baseline\|scenario from to time` | Shows the earliest way between two places, leaving from `FROM` to `TO`. Here `scenario` is the word itself |
| `CLOSE cursor` | Frees a cursor. So does the end of its connection |
| `COMMIT scenario version` | Makes the scenario the new baseline, and drops it. `version` has to be the current one |
| `CONFLICTS scenario` | Lists the watched lines, and then the items, that someone committed after you changed them. To settle an item, `REVERT` it or make your edit again. For a line, see "Two planners on one line" |

A network's *items* are its places, walking links and trips, and these edits change them.

| Edit | What it does |
|-|-|
| `STOP name transfer-seconds` | Adds or replaces a stop |
| `NEIGHBORHOOD name residents jobs` | The same for a neighborhood. Stops and neighborhoods are *places* |
| `WALK from to seconds` | The same for a one-way link between two places |
| `TRIP line name stop@time stop@arrival-departure …` | The same for one run of a vehicle |
| `SERVICE line name EVERY seconds UNTIL time stop@time …` | Repeats a trip, and names each for its start, as in `in-07:05` |
| `LINE line from to [BETWEEN time time] action` | Reroutes, extends or retimes a line's trips |
| `REMOVE selection`, `REVERT selection` | Takes items out, or goes back to the baseline's |

A selection is `PLACE [name]`, `TRIP [line [name]]` or `WALK [from [to]]`, so `REMOVE TRIP 12` cancels
all of line 12. **That removes only the trips that the line has now.** If another planner then commits a
timetable that replaces them all with trips of other names, you have no conflict, and that timetable keeps
running after your commit. So check `LIST scenario TRIP 12` before you commit.

A name is up to 64 letters, digits or `_-.:/`. A time is `HH:MM` or `HH:MM:SS`, and goes on past midnight as
far as `47:59:59`.

## Editing a line
`LINE line from to` picks the line's trips that call at `from` and later at `to`, as the scenario has
them at that moment, so each direction takes its own edit. A trip's *stretch* runs from its first call at
`from` to its next at `to`. `BETWEEN` picks only the trips whose stretch departs within those times,
inclusive.

| Action | What it does |
|-|-|
| `VIA seconds [stop seconds]…` | Replaces the calls inside the stretch |
| `FINISH [seconds stop]…` | Replaces the calls after it |
| `START [stop seconds]…` | Replaces the calls before it, timed back from the arrival at `from` |
| `SCALE percent` | Scales each running time in the stretch (1 to 1,000), to the nearest second, halves up |
| `SHIFT seconds` | Moves the whole trip (-86,400 to 86,400) |
| `EVERY seconds` | Sets the headway (1 to 86,400) |

In the first three, each number is a running time, from a departure to the next arrival (0 to 86,400).
New calls have no dwell, and the remaining ones keep theirs. After `VIA` or `SCALE`, the rest of the trip
moves with its arrival at `to`. Trips keep their names.

`EVERY` goes by the stretch's departure. Its times are the earliest picked trip's, each headway after
that up to the latest's, and the latest's itself. Picked trips at those times stay, and the other picked
trips go. Each time that's left empty gets a shifted copy of the latest picked trip before it, even one
that goes, with ties to the first by name. The copy is named `from-to-time`.

The results are ordinary changes to trips. The edit is refused with:
- `ERR missing` if it picks no trip, or adds a stop that doesn't exist. Other stops needn't exist.
- `ERR bad` for a wrong form, a backward `BETWEEN`, a resulting time outside 00:00 to 47:59:59, or a copy
  whose name would be too long.
- `ERR exists` if a trip that stays on the line has a copy's name.
- `ERR full` if it goes over a limit, or a trip would be too long for a line of a listing.

sample/line.txt sends line 7 past the clinic in place of the park, and runs it twice as often:

    LOGIN token-of-planner-ann
    CREATE detour
    LOAD detour
    STOP mill 60
    STOP park 60
    STOP clinic 60
    STOP square 60
    SERVICE 7 in EVERY 1800 UNTIL 07:30 mill@07:00 park@07:05 square@07:12
    END
    EDIT detour LINE 7 mill square VIA 360 clinic 420
    EDIT detour LINE 7 mill square EVERY 900
    LIST detour TRIP 7
    DROP detour

With the server running as above, send it with:

    exec 3<>/dev/tcp/127.0.0.1/7000; cat sample/line.txt >&3; timeout 2 cat <&3

The replies are:

    OK planner=ann
    OK created
    OK changes=6
    OK changes=6
    OK changes=7
    ROWS 3
    TRIP 7 in-07:00 mill@07:00 clinic@07:06 square@07:13
    TRIP 7 in-07:30 mill@07:30 clinic@07:36 square@07:43
    TRIP 7 mill-square-07:15 mill@07:15 clinic@07:21 square@07:28
    OK dropped

## Two planners on one line
Two headways can have no changed trip in common, and the baseline mustn't end up running both. So a
`LINE`, a `SERVICE`, a `REMOVE TRIP line` or a bare `REMOVE TRIP` makes a scenario *watch* each line that
it covers and leaves with changes, until an edit leaves no changes on that line. `TRIP`,
`REMOVE TRIP line name` and `REVERT` begin no watch. Lines that aren't watched have only their trips'
conflicts.

If any trip of a watched line is then committed, whether added, changed or removed, the line is in
conflict, unless the scenario's trips on it are just the baseline's. `CONFLICTS` lists `LINE name` for
each, by name, before the items, and `COMMIT` gets `ERR conflict`. So if a later commit has all of your
changes to a line, and more, there's no conflict, and its timetable keeps running even if you canceled the line.

A `LINE` edit builds on your own trips, so it doesn't count as making an edit again, for a line or a
trip. `TRIP`, `SERVICE` and `REMOVE` settle their trips' own conflicts, but not their line's. To settle a
line, `REVERT TRIP line` and edit afresh. One `LOAD` can do both.

## Calling off a comparison
A connection answers in order, so send `CANCEL` on another one. Each `COMPARE` that it stops gets
`ERR canceled`, and opens no cursor. That connection keeps its cursors, and goes on to its next request,
even if that's another `COMPARE`.

Hanging up doesn't cancel, since a script that closes its sending side still gets its replies. If
you've hung up on a comparison, sign in again and send `CANCEL`.

## How access is measured
A journey is any series of walks and rides that takes at most `WITHIN` seconds, waits included, and
boards at most `RIDES` vehicles. The first vehicle can be boarded on the second that you reach its
stop. For each later one you have to be there by the stop's transfer time, even if you walked.

A neighborhood's access is the jobs in all the neighborhoods that it can reach, its own included,
averaged over the departure times.

## Limiting the walking
Access can count journeys that few people would make, such as one with half an hour on foot. To leave
those out, end `COMPARE` with `WALKING seconds`, from 0 to 86,400. This allows 10 minutes:

    COMPARE plan FROM 07:00 TO 08:00 EVERY 600 WITHIN 2700 RIDES 3 WALKING 600

A journey then counts only if its `WALK` steps add up to at most that. Walks before, between and after
rides all go toward the one total, and a journey that only walks has the same limit. Waits, transfer
times and rides aren't walking. `WITHIN` and `RIDES` still apply, and a neighborhood's own jobs still
count. A limit that's at least `WITHIN` is the same as none.

The limit applies to both networks, and belongs to the cursor, so its summary, rows, `EXAMPLES` and
`JOURNEY` all go by it. `JOURNEY` counts from the place where it begins, and shows the earliest journey
within the limits, which may be later than one that walks further. If there's none, it gets
`ERR unreachable`.

A `WALKING` that has no number or a bad one, is given twice or isn't last gets `ERR bad`.

## Limits and speed
- A network may have 100,000 places, 500,000 items and 2,000,000 calls at stops.
- A planner may have 100 scenarios, holding 1,000,000 changes and 4,000,000 calls in all.
- A line may have 64 KiB, and a `LOAD` 50,000 lines and 16 MiB. Its edits may touch 2,000,000 items
  and write 8,000,000 calls, counting repeats. `REMOVE TRIP` touches every trip, for example, and a
  `LINE` counts as rewriting its whole line.
- A comparison may have 180 departure times and 20 rides, and run for 10 minutes. While n comparisons are
  running, each second counts as 1/n of a second toward that, so four may take 40 minutes together.
- A search, which is from one place at one time, may take 1 GB, or a sixth of the server's memory if that's
  less, such as 341 MB of 2 GB. If it needs more, its `COMPARE`, `JOURNEY` or `EXAMPLES` gets `ERR full`,
  the memory is given back, and the connection keeps its cursors. The server's memory is `STET_MEMORY`, as
  in `STET_MEMORY=4G`, or else the container's or the machine's.
- A planner may have 8 cursors, and 4 on one connection. A comparison counts as one of the 8 while it's
  running or waiting, even if its client has gone. A `COMPARE` that would go over gets `ERR full`.

The times below are rough, and can double on a slower machine.

On four cores, comparing 900 neighborhoods at 6 departure times, over 3,600 stops and 12,000 trips, takes
about a second. Writes take turns, so committing the largest network holds up the others for 5 to 10
seconds, however many lines are watched, and the largest `LOAD` does for about 15. Working with that
network takes about 2 GB. If all of its trips are on one line, a `LINE` edit of them all has taken from 5
to 19 seconds, depending on the machine. The largest `LOAD` of those edits has taken from 20 to 35
seconds, and about 2.5 GB. slow/largest_line.py measures both.

Four comparisons run at a time, one for each planner, and they share the cores about equally, however
large each is. So that one-second comparison takes about four beside three long ones. If the server's
memory has no room for a large search on every core, such searches run one at a time.

With `WALKING`, a search also has to keep each later arrival that has walked less, so it costs more as its
limit grows. One study of 900 neighborhoods took 1.7 times as long with `WALKING 600` as with no limit,
and 3.2 times as long with `WALKING 1200`. On the largest network, with `WITHIN 36000` and hours of
walking allowed, each search takes about 2 seconds, which is 20 times as long, and from 120 MB with two
hours to about 300 MB with eight. Setting out hours before the first trip can take more than that. So can
a network that's built to give every place thousands of such arrivals.

One planner's 8 cursors on the largest network take about 3.3 GB, and about 4.1 GB while the last is
being made. That's with 400,000 trips of the longest names, as slow/cursors.py measures. Allow that for
each planner, since if cursors fill the server's memory, the largest connections are reset.

## What's proved
A rule that's proved holds for every input, where a test tries only some. `stet prove --thorough` checks the
proofs, and `stet test --thorough --scripts` runs the tests.

The proofs cover the code that searches, ranks, edits and commits. Reading a request, handing it to that
code with the right planner, scenario or cursor, and writing the reply are only tested. The proofs trust
the store, and say nothing of time, memory, a failing disk or a request that panics.

**Journeys and access.** The rules of travel are in src/travel.stet.
- The steps of every journey in `JOURNEY` and `EXAMPLES` can be followed as they're stated: each walk
  is a link, each ride is part of a trip, each transfer takes its stop's time, and each step begins
  where and when the last one ended. Each step is printed with the right times and names.
- Such a journey keeps to `WITHIN` and `RIDES`, and its `WALK` steps add up to no more than `WALKING`.
  Below, a journey is one that keeps to all three limits.
- A limit on walking that's at least `WITHIN` gives the same access as no limit.
- `JOURNEY` says `unreachable` only if the network has no such journey.
- An example is `KEPT` only if both networks have a journey between its two neighborhoods at that
  time, and `LOST` or `GAINED` only if just the one has.
- At each departure time, a neighborhood's jobs count once if any journey reaches it, and otherwise
  not at all.
- An `EDIT` that adds trips and replaces none never reduces anyone's access. Nor does one that sets a
  headway that divides every gap between the picked trips. If all of a scenario's changes are new trips,
  no row of its comparison is a loss.
- A comparison has one row for each neighborhood of either network, with its residents and the jobs that
  it reaches in each, added up over the departure times. Turning those sums into the means that you see is
  only tested.
- A cursor's rows have the largest gain or loss first, whichever you asked for, with ties by name. Each
  page begins where the last one ended, and rewinding loses no row.

**Scenarios and commits.**
- A scenario's network is the baseline with its changes on top. Selecting from it or from the
  baseline gives each selected item once, and no other.
- If a list of edits is accepted, each item is as the last edit that names it leaves it, and no other
  item changes. If the list is refused, nothing changes. Less is proved of the trips on a line that has a
  `LINE` edit, so see "Lines" below.
- Edits use up or give back just as much of your quota of calls as your changes gain or lose.
- A commit makes exactly the scenario's network the baseline. It's refused just when there's no such
  scenario, the version is stale, a line or an item is in conflict, or the network lacks a place or is
  too large.
- Once someone commits an item that you've changed, your commit can't alter that item until you edit
  it again, whatever is committed later. Its conflict is listed unless the baseline agrees with you.
  Editing it again settles the conflict even if you never saw it.

**Lines.** What's said here of edits is proved of an `EDIT`. A `LOAD` takes the same proved step for each
of its edits, but that it strings them together rightly is only tested.
- A `LINE` edit alters or removes only the trips that it picks, and makes no trip that goes back in time.
  A headway that divides every gap between them alters and removes none.
- A `LINE` edit doesn't settle a trip's conflict, unless it leaves that trip just as the baseline has it.
  That conflict is then gone, even if your next `LINE` edit changes the trip again.
- `LINE`, `SERVICE`, `REMOVE TRIP line` and a bare `REMOVE TRIP` begin a watch on each line that they cover
  and leave with changes, and no other edit does. A watch stays as it is until an edit leaves no changes on
  its line, and then it ends.
- Once someone commits a trip of a line that you watch, your commit can't alter that line while the watch
  lasts. Meanwhile, the line is in conflict just when your trips on it aren't the baseline's.

**Cursors and canceling.** The server keeps a count of each planner's cursors and unfinished comparisons.
- That count never passes 8, and it has room for another comparison whenever it's below 8.
- Canceling takes exactly the unfinished comparisons out of the count, and gives their number.
- Counting or canceling for one planner neither changes another's count nor depends on it.
- A `COMPARE` that ends in an error opens no cursor and uses up no number.

**Privacy.**
- Creating, editing or dropping a scenario leaves the baseline and every other scenario as they were.
  A commit leaves other scenarios' changes alone, and neither begins nor ends their watches.
- What's read for `STATUS`, `SCENARIOS`, `LIST`, `CHANGES`, `CONFLICTS` and `COMPARE` doesn't depend on
  another planner's scenarios, and nor does its order, or the refusal of a missing scenario. That
  covers the reads that src/proofs/privacy.stet lists. It doesn't cover timing, so a planner can tell
  from a delay or `ERR busy` that others are at work.

Several of these rest on each item being stored under its own key, with no version from the future.
That's proved of an empty store and of every write, and isn't checked of the data that's loaded.

## What's checked or only tested
It's checked on every write that only a commit changes the baseline or records a removal.

The rest is only tested:
- Random requests get the same replies as from a plain model, with power failures among them. That
  covers parsing, the text of listings, and that valid edits are accepted. Fixed cases cover
  a `SERVICE` that's refused, and a commit that's hit by a crash or a bad disk.
- That model and fixed cases cover which calls, times and copies a `LINE` edit makes, when it's refused,
  and that watches survive a restart.
- A planner's random requests get the same replies with and without another planner's scenarios. That
  covers the replies to writes, and that a connection acts as the planner who signed in.
- Which examples are chosen is compared with a slow model on random networks. The search is proved to
  find the earliest arrival, but that the journey you're shown arrives then is only tested.
- Fixed cases cover signing in, timeouts, quotas, requests that race, which of the two networks
  `JOURNEY` uses, and a comparison's summary, means and lines. They also cover reading `WALKING`, and
  that `EXAMPLES` and `JOURNEY` are given their own cursor's limit.
- Fixed cases, races and random requests cover that the count follows the cursors as they're opened and
  closed, however a connection ends, and that just the comparisons that a `CANCEL` counted get
  `ERR canceled`. That their work stops in two seconds and their memory is used again is tested on the
  built program. For the largest network that's in slow/cursors.py, which has to be run by hand.
- Both of this page's samples are run, and their requests and replies have to be as they're shown.
- That comparisons share the cores is tested with random jobs in simulated time, and on the built program.
- The limit on a search's memory is tested on the built program, with many such searches at once.
- The work that a `LOAD` takes, its limits, and the work of committing watched lines are tested on the
  built program.

In simulated time, a comparison is tested to wait 10 minutes for its turn, and to be refused just when its
own 10 minutes are up, as others come and go. slow/four_studies.py runs four real ones for longer than that.

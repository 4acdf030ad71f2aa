# Transit Access Scenario Server
A timetable server where planners privately change bus and rail service, and then page through which
neighborhoods gain or lose access to jobs. It speaks lines of text over TCP.

## Running it

    stet build
    TOKENS=ann:token-of-planner-ann DATA=data tmp/main --listen 127.0.0.1:7000

`TOKENS` lists the planners as `name:token,name:token`. Use long random tokens. There's no TLS, so
put a tunnel in front if planners connect from other machines.

sample/reroute.txt loads a small town, moves its bus line from the north to the south, and commits
that. To send it from bash, and print the replies for two seconds:

    exec 3<>/dev/tcp/127.0.0.1/7000; cat sample/reroute.txt >&3; timeout 2 cat <&3

The replies to its `COMPARE`, `NEXT` and `EXAMPLES` are:

    OK cursor=1 baseline=1 departures=3 neighborhoods=3 gaining=1 losing=1 residents_gaining=3000 residents_losing=2000
    ROWS 3
    1 south residents=3000 before=20.00 after=6020.00 change=6000.00
    2 center residents=100 before=9000.00 after=9000.00 change=0.00
    3 north residents=2000 before=9010.00 after=10.00 change=-9000.00
    ROWS 5
    LOST center jobs=9000
    WALK 07:00 07:02 north n
    WAIT 07:02 07:05 n
    RIDE 07:05 07:25 n c 1 in-07:05
    WALK 07:25 07:26 c center

## The protocol
A request is a line of words. Its reply is `OK …`, or `ROWS n` followed by n lines, or
`ERR code explanation`. A refused request changes nothing, and src/rejection.stet lists the codes.
After `ERR unsure`, or no reply, a write may or may not have been saved.

| Request | What it does |
|-|-|
| `LOGIN token` | Signs in. It has to be the first line |
| `STATUS` | Gives the baseline's version and size. It starts empty, as version 0 |
| `CREATE scenario`, `DROP scenario`, `SCENARIOS` | Makes, removes and lists your scenarios |
| `EDIT scenario edit` | Makes one edit |
| `LOAD scenario`, then an edit on each line, then `END` | Makes all of the edits or none. `#` begins a comment line |
| `LIST baseline\|scenario [selection]` | Lists a network's items, as edits that can be loaded again |
| `CHANGES scenario` | Lists what the scenario changes |
| `COMPARE scenario FROM time TO time EVERY seconds WITHIN seconds RIDES n` | Measures access in the baseline and the scenario, and opens a cursor with the largest gain first |
| `CANCEL` | Stops all of your comparisons that are running or waiting, and gives their number as `OK canceled=n` |
| `NEXT cursor count` | Gives the next neighborhoods, or `ROWS 0` at the end |
| `REWIND cursor gains\|losses` | Starts again, with the largest gain or loss first |
| `EXAMPLES cursor neighborhood` | Shows a journey that's `GAINED`, one that's `LOST` and one that's `KEPT`, where there is one |
| `JOURNEY cursor baseline\|scenario from to time` | Shows the earliest way between two places, leaving from `FROM` to `TO`. Here `scenario` is the word itself |
| `CLOSE cursor` | Frees a cursor. So does the end of its connection |
| `COMMIT scenario version` | Makes the scenario the new baseline, and drops it. `version` has to be the current one |
| `CONFLICTS scenario` | Lists the items that someone committed after you changed them. To settle one, `REVERT` it or make your edit again |

| Edit | What it does |
|-|-|
| `STOP name transfer-seconds` | Adds or replaces a stop |
| `NEIGHBORHOOD name residents jobs` | The same for a neighborhood. Stops and neighborhoods are *places* |
| `WALK from to seconds` | The same for a one-way link between two places |
| `TRIP line name stop@time stop@arrival-departure …` | The same for one run of a vehicle |
| `SERVICE line name EVERY seconds UNTIL time stop@time …` | Repeats a trip, and names each for its start, as in `in-07:05` |
| `REMOVE selection`, `REVERT selection` | Takes items out, or goes back to the baseline's |

A selection is `PLACE [name]`, `TRIP [line [name]]` or `WALK [from [to]]`, so `REMOVE TRIP 12` cancels
all of line 12. A name is up to 64 letters, digits or `_-.:/`. A time is `HH:MM` or `HH:MM:SS`, and
goes on past midnight as far as `47:59:59`.

## Calling off a comparison
A connection answers in order, so send `CANCEL` on another one. Each `COMPARE` that it stops gets
`ERR canceled`, and opens no cursor. That connection keeps its cursors, and goes on to its next request,
even if that's another `COMPARE`.

Hanging up doesn't cancel, since a script that closes its sending side still gets its replies. If
you've hung up on a comparison, sign in again and send `CANCEL`.

## How access is measured
A journey is any series of walks and rides that takes at most `WITHIN` seconds, waits included, and
boards at most `RIDES` vehicles. The first vehicle can be boarded on the second that you reach its
stop. For each later one you have to be there by the stop's transfer time, even if you walked.

A neighborhood's access is the jobs in all the neighborhoods that it can reach, its own included,
averaged over the departure times.

## Limits and speed
- A network may have 100,000 places, 500,000 items and 2,000,000 calls at stops.
- A planner may have 100 scenarios, holding 1,000,000 changes and 4,000,000 calls in all.
- A line may have 64 KiB, and a `LOAD` 50,000 lines and 16 MiB. Its edits may touch 2,000,000 items
  and write 8,000,000 calls, counting repeats. `REMOVE TRIP` touches every trip, for example.
- A comparison may have 180 departure times and 20 rides, and run for 10 minutes.
- A planner may have 8 cursors, and 4 on one connection. A comparison counts as one of the 8 while it's
  running or waiting, even if its client has gone. A `COMPARE` that would go over gets `ERR full`.

On four cores, comparing 900 neighborhoods at 6 departure times, over 3,600 stops and 12,000 trips,
takes about a second. Writes take turns, so committing the largest network holds up the others for 5 to
10 seconds, and the largest `LOAD` for about 15. Working with that network takes about 2 GB.

One planner's 8 cursors on the largest network take about 3.3 GB, and about 4.1 GB while the last is
being made. That's with 400,000 trips of the longest names, as slow/cursors.py measures. Allow that for
each planner, since if cursors fill the server's memory, the largest connections are reset.

## What's proved
The proofs begin once a request has been parsed and its planner is known, and they end before the
reply is put together and sent. They take the store's word for how its tables work, and say nothing
of time, memory or a request that panics.

**Journeys and access.** The rules of travel are in src/travel.stet, in terms of a network's items.
- The steps of every journey in `JOURNEY` and `EXAMPLES` can be followed as they're stated: each walk
  is a link, each ride is part of a trip, each transfer takes its stop's time, and each step begins
  where and when the last one ended. The journey keeps to the limits on time and rides, and each
  step's line has its own times and names.
- `JOURNEY` says `unreachable` only if the network has no such journey.
- An example is `KEPT` only if both networks have a journey between its two neighborhoods at that
  time, and `LOST` or `GAINED` only if just the one has.
- At each departure time, a neighborhood's jobs count once if any journey reaches it, and otherwise
  not at all. Leaving out the trips that are outside a study's hours loses no journey.
- An `EDIT` that adds new trips never reduces anyone's access. If all of a scenario's changes are
  new trips, no row of its comparison is a loss.
- A comparison has one row for each neighborhood of either network, with its totals in both and its
  residents, as NOTES.md gives them.
- A cursor's rows are in order of their change, the way that was asked for, and then by name. Each
  page begins where the last one ended, and rewinding loses no row.

**Scenarios and commits.**
- A scenario's network is the baseline with its changes on top. Selecting from it or from the
  baseline gives each selected item once, and no other.
- If a list of edits is accepted, each item is as the last edit that names it leaves it, and no other
  item changes. The scenario's count of calls moves by just what it gained or lost. If the list is
  refused, nothing changes.
- A commit makes exactly the scenario's network the baseline. It's refused just when there's no such
  scenario, the version is stale, an item is in conflict, or the network lacks a place or is too large.
- Once someone commits an item that you've changed, your commit can't alter that item until you edit
  it again, whatever is committed later. Its conflict is listed unless the baseline agrees with you.

**Cursors and canceling.** The server keeps a count of each planner's cursors and unfinished comparisons.
- That count never passes 8, and it has room for another comparison whenever it's below 8.
- Canceling takes exactly the unfinished comparisons out of the count, and gives their number.
- No step in one planner's count changes another's, or has an answer that depends on another's.
- A `COMPARE` that ends in an error opens no cursor and uses up no number.

**Privacy.**
- Creating, editing or dropping a scenario leaves the baseline and every other scenario as they were.
  A commit leaves other scenarios' changes alone.
- What's read for `STATUS`, `SCENARIOS`, `LIST`, `CHANGES`, `CONFLICTS` and `COMPARE` doesn't depend on
  another planner's scenarios, and nor does its order, or the refusal of a missing scenario. That
  covers the reads that src/proofs/privacy.stet lists. It doesn't cover timing, so a planner can tell
  from a delay or `ERR busy` that others are at work.

Several of these rest on each item being stored under its own key, with no version from the future.
That's proved of an empty store and of every write, and isn't checked of the data that's loaded.

## What's checked or only tested
It's checked on every write that only a commit changes the baseline or records a removal.

The rest is only tested:
- Random requests get the same replies as from a plain model, with power failures among them. That
  covers parsing, the text of listings, and that valid edits are accepted. Fixed cases cover
  `SERVICE`, and a commit that's hit by a crash or a bad disk.
- A planner's random requests get the same replies with and without another planner's scenarios. That
  covers the replies to writes, and that a connection acts as the planner who signed in.
- Which examples are chosen is compared with a slow model on random networks. That a journey arrives
  as early as any can is proved once the places are numbered, and tested on the named items.
- Fixed cases cover signing in, timeouts, quotas, requests that race, which of the two networks
  `JOURNEY` uses, and a comparison's summary, means and lines.
- Fixed cases, races and random requests cover that the count follows the cursors as they're opened and
  closed, however a connection ends, and that just the comparisons that a `CANCEL` counted get
  `ERR canceled`. That their work stops in two seconds and their memory is used again is tested on the
  built program. For the largest network that's in slow/cursors.py, which has to be run by hand.
- The work that a `LOAD` takes, and its limits, are tested on the built program.

A comparison is tested to wait 10 minutes for its turn, and to be refused if it runs out of time.
That it gets 10 minutes to run has only been tried by hand.

// A journey, the rules for which ones can be made, and how one is told to a planner.
part proofs/journey

import ./network { Item }
import ./timetable { is_named, is_run_of, is_under_way, Run, Timetable }
import ./travel { can_be_done, does_errand, Errand, follow, Plan, Step, take_step, Traveler }
import ./words { Name, Time }

pub type Means = foot | vehicle(line: Name, trip: Name)

pub data Leg { from: Size, to: Size, starts: Time, ends: Time, means: Means }

pub data Journey { origin: Size, start: Time, legs: List<Leg> }

// ## Which legs can be taken on a timetable
// src/travel.stet has the rules of travel as a planner sees them, with named places and a step for
// each wait and transfer. These restate them for the search, whose places are a timetable's numbers
// and whose legs are just the walks and rides. `reaches_the_same` proves that the two agree.
//
// The search is proved against these, and never runs them.

// Any number of legs. A List has a limit, which would leave journeys out of "every" and "any".
pub spec data Route { legs: List<Leg> }

pub spec fn end_place(origin: Int, legs: [Leg]) -> Int {
  if legs.last() is some(leg) { leg.to } else { origin }
}

pub spec fn end_time(start: Int, legs: [Leg]) -> Int {
  if legs.last() is some(leg) { leg.ends } else { start }
}

pub spec fn ride_count(legs: [Leg]) -> Int { legs.count(leg => leg.means is not :foot) }

pub spec fn walking_time(legs: [Leg]) -> Int { legs.sum(leg => seconds_on_foot(leg)) }

pub spec fn seconds_on_foot(leg: Leg) -> Int {
  if leg.means is :foot { leg.ends - leg.starts } else { 0 }
}

// Whether someone who is at `origin` at `start` can take these legs, one after another.
pub spec fn can_be_made(timetable: Timetable, origin: Int, start: Int, legs: [Leg]) -> Bool {
  leg = legs.last() else return true
  earlier = legs[..legs.size - 1]
  can_be_made(timetable, origin, start, earlier)
    and leg.from == end_place(origin, earlier)
    and can_take(timetable, end_time(start, earlier), ride_count(earlier), leg)
}

// Whether someone who got to where a leg begins at `time`, after that many rides, can take it.
pub spec fn can_take(timetable: Timetable, time: Int, rides: Int, leg: Leg) -> Bool {
  if leg.means is :foot {
    leg.starts == time and is_link(timetable, leg.from, leg.to, leg.ends - leg.starts)
  } else {
    ready_time(timetable, leg.from, time, rides) <= leg.starts
      and any run in timetable.runs { is_on_run(run, leg) }
  }
}

pub spec fn is_link(timetable: Timetable, from: Size, to: Size, seconds: Int) -> Bool {
  from < timetable.links.size
    and any link in timetable.links[from] { link.to == to and link.seconds == seconds }
}

// The first vehicle can be boarded at once, and a later one only after the stop's transfer time.
pub spec fn ready_time(timetable: Timetable, place: Int, time: Int, rides: Int) -> Int {
  if rides > 0
      and 0 <= place < timetable.places.size
      and timetable.places[place].kind is :stop(transfer) {
    time + transfer
  } else {
    time
  }
}

pub spec fn is_on_run(run: Run, leg: Leg) -> Bool {
  leg.means == :vehicle(run.line, run.name) and any on in 0..run.halts.size {
    run.halts[on].place == leg.from
      and run.halts[on].departs == leg.starts
      and any off in on + 1..run.halts.size {
        run.halts[off].place == leg.to and run.halts[off].arrives == leg.ends
      }
  }
}

// Where and when someone sets out, and the limits on their journey. It's what a `search.Query`
// means, with numbers of any size.
pub spec data Outing { origin: Int, start: Int, deadline: Int, max_rides: Int, max_walking: Int }

// Whether a journey gets to `place` within the outing's limits.
pub spec fn can_reach(timetable: Timetable, outing: Outing, place: Int) -> Bool {
  any route: Route {
    legs = route.legs
    can_be_made(timetable, outing.origin, outing.start, legs)
      and end_place(outing.origin, legs) == place
      and end_time(outing.start, legs) <= outing.deadline
      and ride_count(legs) <= outing.max_rides
      and walking_time(legs) <= outing.max_walking
  }
}

pub proof fn leg_takes_time(timetable: Timetable, time: Int, rides: Int, leg: Leg) {
  require can_take(timetable, time, rides, leg)

  claim 0 <= seconds_on_foot(leg) <= leg.ends - time
}

pub proof fn walking_takes_time(timetable: Timetable, origin: Int, start: Int, legs: [Leg]) {
  decreases legs.size

  claim if can_be_made(timetable, origin, start, legs) {
    walking_time(legs) <= end_time(start, legs) - start
  }

  if not can_be_made(timetable, origin, start, legs) { return }
  leg = legs.last() else return
  earlier = legs[..legs.size - 1]
  walking_takes_time(timetable, origin, start, earlier)
  leg_takes_time(timetable, end_time(start, earlier), ride_count(earlier), leg)
}

// Whether `after` has the same places as `before`, and all of its links and runs, in any order.
pub spec fn only_adds_runs(before: Timetable, after: Timetable) -> Bool {
  after.places == before.places
    and (every from, leaving in before.links {
      every link in leaving { after.links[from].has(link) }
    })
    and every run in before.runs { after.runs.has(run) }
}

pub proof fn can_still_be_made(
  before: Timetable,
  after: Timetable,
  origin: Int,
  start: Int,
  legs: [Leg],
) {
  require only_adds_runs(before, after)
  decreases legs.size

  claim if can_be_made(before, origin, start, legs) { can_be_made(after, origin, start, legs) }

  if legs.size > 0 {
    can_still_be_made(before, after, origin, start, legs[..legs.size - 1])
  }
}

// ## As steps

// Returns each walk, transfer, wait and ride. Each starts when the one before it ends.
pub fn Journey.steps(self, timetable: Timetable) -> List<Step> {
  claim result == steps_of(timetable, @start, @legs)
  claim travel.time_on_foot(result) == walking_time(@legs)

  var steps = List<Step>(), now = @start, has_ridden = false
  for done, leg in @legs {
    invariant steps == steps_of(timetable, @start, @legs[..done])
    invariant travel.time_on_foot(steps) == walking_time(@legs[..done])
    invariant now == end_time(@start, @legs[..done])
      and has_ridden == (ride_count(@legs[..done]) > 0)

    from = timetable.places[leg.from].name
    to = timetable.places[leg.to].name
    match leg.means {
      :foot => steps.push(Step { starts: leg.starts, ends: leg.ends, from, action: :walk(to) })
      :vehicle(line, trip) => {
        if has_ridden {
          ready = now + timetable.transfer_time(leg.from)
          steps.push(Step { starts: now, ends: ready, from, action: :transfer })
          now = ready
        }

        if now < leg.starts {
          steps.push(Step { starts: now, ends: leg.starts, from, action: :wait })
        }

        steps.push(Step { starts: leg.starts, ends: leg.ends, from, action: :ride(to, line, trip) })
        has_ridden = true
      }
    }

    now = leg.ends
  }

  steps
}

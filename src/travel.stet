// A journey as a planner is shown it, a step to a line, and the rules for following one. These go
// by the names in a network's items, and know nothing of timetables.
import ./network { Item, Trip }
import ./words { clock, Name, Time, time_text }

pub type Action = walk(to: Name) | transfer | wait | ride(to: Name, line: Name, trip: Name)

pub data Step { starts: Time, ends: Time, from: Name, action: Action }

pub fn Step.line(self) -> Text {
  spec when_and_where = clock(@starts) + " " + clock(@ends) + " " + @from
  claim result == match @action {
    :walk(to) => "WALK " + when_and_where + " " + to
    :transfer => "TRANSFER " + when_and_where
    :wait => "WAIT " + when_and_where
    :ride(to, line, trip) => "RIDE " + when_and_where + " " + to + " " + line + " " + trip
  }

  span = "{time_text(@starts)} {time_text(@ends)}"
  match @action {
    :walk(to) => "WALK {span} {@from} {to}"
    :transfer => "TRANSFER {span} {@from}"
    :wait => "WAIT {span} {@from}"
    :ride(to, line, trip) => "RIDE {span} {@from} {to} {line} {trip}"
  }
}

// Adds up the WALK steps, by the times that they show.
pub spec fn time_on_foot(steps: [Step]) -> Int {
  steps.sum(step => if step.action is :walk(_) { step.ends - step.starts } else { 0 })
}

// ## The rules of travel
// These are README.md's rules. src/journey.stet restates them for the search.

// After a ride, someone may only board again where they've made a transfer.
pub spec data Traveler { place: Name, time: Int, rides: Int, walked: Int, may_board: Bool }

// Returns where these steps leave someone, or none if one can't be done as it's stated.
pub spec fn follow(items: [Item], origin: Name, start: Int, steps: [Step]) -> Traveler? {
  decreases steps.size

  step = steps.last()
    else return Traveler { place: origin, time: start, rides: 0, walked: 0, may_board: true }
  take_step(items, try follow(items, origin, start, steps[..steps.size - 1]), step)
}

pub spec fn take_step(items: [Item], traveler: Traveler, step: Step) -> Traveler? {
  seconds = step.ends - step.starts
  if step.from != traveler.place or step.starts != traveler.time or seconds < 0 { return none }

  later = Traveler { ..traveler, time: step.ends }
  match step.action {
    :wait => later
    :transfer if has_transfer(items, step.from, seconds) => Traveler { ..later, may_board: true }
    :walk(to) if has_walk(items, step.from, to, seconds) => {
      Traveler {
        ..later,
        place: to,
        walked: traveler.walked + seconds,
        may_board: traveler.rides == 0,
      }
    }
    :ride(to, _, _) if traveler.may_board and has_ride(items, step) => {
      Traveler { ..later, place: to, rides: traveler.rides + 1, may_board: false }
    }
    else => none
  }
}

pub spec fn has_transfer(items: [Item], stop: Name, seconds: Int) -> Bool {
  any item in items {
    item is :place(place)
      and place.name == stop
      and place.kind is :stop(transfer)
      and transfer == seconds
  }
}

pub spec fn has_walk(items: [Item], from: Name, to: Name, seconds: Int) -> Bool {
  any item in items {
    item is :walk(walk) and walk.from == from and walk.to == to and walk.seconds == seconds
  }
}

pub spec fn has_ride(items: [Item], step: Step) -> Bool {
  any item in items { item is :trip(trip) and is_on_trip(trip, step) }
}

pub spec fn is_on_trip(trip: Trip, step: Step) -> Bool {
  step.action is :ride(to, line, name)
    and line == trip.line
    and name == trip.name
    and any on in 0..trip.calls.size {
      trip.calls[on].stop == step.from
        and trip.calls[on].departs == step.starts
        and any off in on + 1..trip.calls.size {
          trip.calls[off].stop == to and trip.calls[off].arrives == step.ends
        }
    }
}

// What a journey has to do: leave `from` at `start`, and get to `to` by `deadline`.
pub spec data Errand {
  from: Name,
  to: Name,
  start: Int,
  deadline: Int,
  max_rides: Int,
  max_walking: Int,
}

pub spec fn does_errand(items: [Item], errand: Errand, steps: [Step]) -> Bool {
  follow(items, errand.from, errand.start, steps) is some(end)
    and end.place == errand.to
    and end.time <= errand.deadline
    and end.rides <= errand.max_rides
    and end.walked <= errand.max_walking
}

// Any number of steps.
pub spec data Plan { steps: List<Step> }

pub spec fn can_be_done(items: [Item], errand: Errand) -> Bool {
  any plan: Plan { does_errand(items, errand, plan.steps) }
}

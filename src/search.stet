// Finds the earliest arrival at every place, in rounds. Round 0 only walks. Each later round boards
// one more vehicle, at the places that the round before reached sooner than ever, and then walks
// on.
//
// It follows single trips and doesn't group them into routes, so an express may overtake a local.
// It's still quick, because over all the rounds each departure is looked at once at most, and each
// stretch of a trip is ridden once at most.
import ./journey { Journey, Leg }
import ./timetable { Departure, Timetable }
import ./words { Time }

pub data Query { origin: Size, start: Time, deadline: Time, max_rides: Size }
  where start <= deadline

// An arrival at a place that was the earliest yet when it was found. A label is never changed, so a
// later round can't alter the journey that leads to it.
data Label { place: Size, time: Time, step: Step }

// How a label was reached from the label `previous`.
type Step = start | walk(previous: Size) | ride(previous: Size, run: Size, departs: Time)

// `arrivals` has a time for each place, which is just past the deadline if it can't be reached.
pub type Reach { pub readonly query: Query, pub readonly arrivals: List<Int>, labels: List<Label> }

pub fn Reach.has(self, place: Size) -> Bool { @arrivals[place] <= @query.deadline }

// Returns a journey that arrives as early as any can.
pub fn Reach.journey_to(self, timetable: Timetable, place: Size) -> Journey? {
  var id = try @labels.find_last_where(label => label.place == place), legs = List<Leg>()
  loop {
    to = @labels[id]
    match to.step {
      :start => break
      :walk(previous) => {
        from = @labels[previous]
        legs.push(Leg {
          from: from.place,
          to: to.place,
          starts: from.time,
          ends: to.time,
          means: :foot,
        })

        id = previous
      }
      :ride(previous, run_number, starts) => {
        means =
          journey.Means.vehicle(timetable.runs[run_number].line, timetable.runs[run_number].name)
        legs.push(Leg { from: @labels[previous].place, to: to.place, starts, ends: to.time, means })
        id = previous
      }
    }
  }

  legs.reverse()
  Journey { origin: @query.origin, start: @query.start, legs }
}

pub fn run(timetable: Timetable, query: Query) -> Reach {
  too_late = query.deadline + 1
  var search = Search {
    arrivals: List.filled(timetable.places.size, too_late),
    ready_at: List.filled(timetable.places.size, too_late),
    boarded_at: timetable.runs.map(run => run.halts.size),
  }

  search.arrive(Label { place: query.origin, time: query.start, step: :start })
  var frontier = search.walk_on(timetable)
  for rides in 0..query.max_rides {
    for id in frontier { search.board(timetable, id, has_ridden: rides > 0) }
    frontier = search.walk_on(timetable)
  }

  Reach { query, arrivals: take search.arrivals, labels: take search.labels }
}

type Search {
  arrivals: List<Int>,     // the earliest time yet at each place
  ready_at: List<Int>,     // at each place, the departures from this time on have been boarded
  boarded_at: List<Size>,  // the first halt of each run at which it has been boarded
  labels: List<Label> = [],
  to_walk: Heap<Waiting> = Heap(),  // the labels whose links haven't been walked
}

data Waiting { time: Time, label: Size }

fn is_sooner(a: Waiting, b: Waiting) -> Bool { a.time < b.time }

fn Search.arrive(edit self, label: Label) {
  @arrivals[label.place] = label.time
  @to_walk.push(Waiting { time: label.time, label: @labels.size }, is_sooner)
  @labels.push(label)
}

// Walks from this round's arrivals, earliest first. Returns those that weren't beaten.
fn Search.walk_on(edit self, timetable: Timetable) -> List<Size> {
  var frontier = List<Size>()
  while @to_walk.pop(is_sooner) is some(next) {
    from = @labels[next.label]
    if from.time > @arrivals[from.place] { continue }

    frontier.push(next.label)
    for link in timetable.links[from.place] {
      time = from.time + link.seconds
      if time < @arrivals[link.to] {
        @arrive(Label { place: link.to, time, step: :walk(next.label) })
      }
    }
  }

  frontier
}

// Rides each departure that this label is in time for, and that no earlier round was.
fn Search.board(edit self, timetable: Timetable, id: Size, has_ridden: Bool) {
  from = @labels[id]
  ready = from.time + (if has_ridden { timetable.transfer_time(from.place) } else { 0 })
  ready_before = @ready_at[from.place]
  if ready >= ready_before { return }

  departures = timetable.departures[from.place]
  for at in departures.partition_point(departure => departure.time < ready)..departures.size {
    departure = departures[at]
    if departure.time >= ready_before { break }
    @ride(timetable, id, departure)
  }

  @ready_at[from.place] = ready
}

// Rides as far as the halt where the run was boarded before, since the rest has been ridden.
fn Search.ride(edit self, timetable: Timetable, id: Size, departure: Departure) {
  boarded_before = @boarded_at[departure.run]
  if departure.halt >= boarded_before { return }

  halts = timetable.runs[departure.run].halts
  for at in departure.halt + 1..min(boarded_before + 1, halts.size) {
    halt = halts[at]
    if halt.arrives < @arrivals[halt.place] {
      step = Step.ride(id, departure.run, departure.time)
      @arrive(Label { place: halt.place, time: halt.arrives, step })
    }
  }

  @boarded_at[departure.run] = departure.halt
}

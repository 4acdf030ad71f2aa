// A network arranged for searching. Its places are numbered, and each has the links and the
// departures that leave it.
import ./network { Item, Place, Seconds, Trip, Walk }
import ./words { Name, Time }

pub data Link { to: Size, seconds: Seconds }

// A Halt and a Run are a Call and a Trip, with numbers in place of the stops' names.
pub data Halt { place: Size, arrives: Time, departs: Time }

pub data Run { line: Name, name: Name, halts: List<Halt> }
  where every i in 0..halts.size {
    halts[i].arrives <= halts[i].departs and (i == 0 or halts[i - 1].departs <= halts[i].arrives)
  }

pub proof fn later_halts_are_later(run: Run, first: Size, second: Size) {
  require first < second < run.halts.size
  claim run.halts[first].departs <= run.halts[second].arrives
}

pub data Departure { time: Time, run: Size, halt: Size }

// `links` and `departures` have a list for each place, and the departures are in order of time.
pub type Timetable {
  pub readonly places: List<Place>,
  pub readonly links: List<List<Link>>,
  pub readonly runs: List<Run>,
  pub readonly departures: List<List<Departure>>,
}
  claim @links.size == @places.size and @departures.size == @places.size
  claim every leaving in @links {
    every link in leaving { link.to < @places.size }
  }
  claim every run in @runs {
    every halt in run.halts { halt.place < @places.size }
  }

  // A place's departures are exactly those of the runs that halt there.
  claim every place, board in @departures {
    every it in board { is_departure(@runs, place, it) }
  }
  claim every run_number in 0..@runs.size {
    is_listed(@departures, @runs, run_number, @runs[run_number].halts.size)
  }
  claim every board in @departures { is_by_time(board) }

pub spec fn is_departure(runs: [Run], place: Int, departure: Departure) -> Bool {
  departure.run < runs.size
    and departure.halt < runs[departure.run].halts.size
    and runs[departure.run].halts[departure.halt].place == place
    and runs[departure.run].halts[departure.halt].departs == departure.time
}

// Whether the departures have the first `count` halts of a run.
pub spec fn is_listed(departures: [List<Departure>], runs: [Run], run: Size, count: Int) -> Bool {
  run < runs.size and every i, halt in runs[run].halts {
    if i < count {
      halt.place < departures.size
        and departures[halt.place].has(Departure { time: halt.departs, run, halt: i })
    }
  }
}

pub spec fn is_by_time(board: [Departure]) -> Bool {
  every i in 0..board.size {
    every j in i..board.size { board[i].time <= board[j].time }
  }
}

// Leaves out the trips that aren't under way at any time from `start` to `end`. Fails unless the
// items are a whole network.
pub fn Timetable.new(items: [Item], start: Time, end: Time) -> Timetable {
  claim if items.all_distinct(item => item.key()) { succeeds == network.can_be_used(items) }
  claim if succeeds and items.all_distinct(item => item.key()) { result.is_of(items, start, end) }

  network.check_whole(items)

  var places = List<Place>(), numbers = Map<Text, Size>()
  for at, item in items {
    invariant places == places_in(items[..at])
    invariant every name, number in numbers { number < places.size and places[number].name == name }

    :place(place) = item else continue
    numbers[place.name] = places.size
    places.push(place)
  }

  var links = List.filled(places.size, List<Link>()), runs = List<Run>()
  for at, item in items {
    invariant are_links_of(places, links, items[..at])
    invariant are_runs_of(places, runs, items[..at], start, end)

    match item {
      :place(_) => {}
      :walk(walk) => {
        links[numbers[walk.from]].push(Link { to: numbers[walk.to], seconds: walk.seconds })
      }
      :trip(trip) => {
        if trip.calls[0].departs > end or trip.calls[trip.calls.size - 1].arrives < start {
          continue
        }

        halts = trip.calls.map(call => {
          Halt { place: numbers[call.stop], arrives: call.arrives, departs: call.departs }
        })

        runs.push(Run { line: trip.line, name: trip.name, halts })
      }
    }
  }

  proof if items.all_distinct(item => item.key()) { places_have_own_names(items) }
  departures = departures_by_place(runs, places.size)
  Timetable { places, links, runs, departures }
}

// Whether this has the items' places, each under one number, with just their links, and just their
// trips that are under way from `start` to `end`.
pub spec fn Timetable.is_of(self, items: [Item], start: Int, end: Int) -> Bool {
  network.is_whole(items)
    and @places == places_in(items)
    and @places.all_distinct(place => place.name)
    and are_links_of(@places, @links, items)
    and are_runs_of(@places, @runs, items, start, end)
}

pub spec fn places_in(items: [Item]) -> [Place] {
  claim every place: Place { result.has(place) == items.has(:place(place)) }

  last = items.last() else return []
  earlier = places_in(items[..items.size - 1])
  if last is :place(place) { earlier + [place] } else { earlier }
}

proof fn places_have_own_names(items: [Item]) {
  require items.all_distinct(item => item.key())
  decreases items.size

  claim places_in(items).all_distinct(place => place.name)

  if items.size > 0 { places_have_own_names(items[..items.size - 1]) }
}

pub spec fn is_named(places: [Place], number: Int, name: Name) -> Bool {
  0 <= number < places.size and places[number].name == name
}

pub spec fn is_link_of(places: [Place], from: Int, link: Link, walk: Walk) -> Bool {
  is_named(places, from, walk.from)
    and is_named(places, link.to, walk.to)
    and link.seconds == walk.seconds
}

pub spec fn are_links_of(places: [Place], links: [List<Link>], items: [Item]) -> Bool {
  (every from, leaving in links {
    every link in leaving {
      any item in items { item is :walk(walk) and is_link_of(places, from, link, walk) }
    }
  })
    and every item in items {
      if item is :walk(walk) {
        any from, leaving in links {
          any link in leaving { is_link_of(places, from, link, walk) }
        }
      }
    }
}

pub spec fn is_run_of(places: [Place], run: Run, trip: Trip) -> Bool {
  run.line == trip.line
    and run.name == trip.name
    and run.halts.size == trip.calls.size
    and every i in 0..trip.calls.size {
      is_named(places, run.halts[i].place, trip.calls[i].stop)
        and run.halts[i].arrives == trip.calls[i].arrives
        and run.halts[i].departs == trip.calls[i].departs
    }
}

pub spec fn is_under_way(trip: Trip, start: Int, end: Int) -> Bool {
  trip.calls[0].departs <= end and start <= trip.calls[trip.calls.size - 1].arrives
}

pub spec fn are_runs_of(places: [Place], runs: [Run], items: [Item], start: Int, end: Int) -> Bool {
  (every run in runs {
    any item in items {
      item is :trip(trip) and is_under_way(trip, start, end) and is_run_of(places, run, trip)
    }
  })
    and every item in items {
      if item is :trip(trip) and is_under_way(trip, start, end) {
        any run in runs { is_run_of(places, run, trip) }
      }
    }
}

fn departures_by_place(runs: [Run], place_count: Size) -> List<List<Departure>> {
  claim result.size == place_count
  claim every place, board in result {
    every it in board { is_departure(runs, place, it) }
  }

  claim every run_number in 0..runs.size {
    is_listed(result, runs, run_number, runs[run_number].halts.size)
  }

  claim every board in result { is_by_time(board) }

  var departures = List.filled(place_count, List<Departure>())
  for run_number, run in runs {
    invariant every place, board in departures {
      every it in board { is_departure(runs, place, it) }
    }

    invariant every done in 0..run_number {
      is_listed(departures, runs, done, runs[done].halts.size)
    }

    for halt_number, halt in run.halts {
      departures[halt.place].push(Departure {
        time: halt.departs,
        run: run_number,
        halt: halt_number,
      })
    }
  }

  departures.map(board => by_time(board))
}

fn by_time(board: [Departure]) -> List<Departure> {
  claim is_by_time(result)
  claim every it in result { board.has(it) }
  claim every it in board { result.has(it) }

  board.sorted_by(departure => departure.time)
}

pub fn Timetable.find(self, name: Str) -> Size? { @places.find_where(place => place.name == name) }

pub fn Timetable.find_neighborhood(self, name: Str) -> Size? {
  @places.find_where(place => place.name == name and place.kind is :neighborhood(_, _))
}

pub fn Timetable.transfer_time(self, place: Size) -> Seconds {
  if @places[place].kind is :stop(transfer) { transfer } else { 0 }
}

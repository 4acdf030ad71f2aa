// A network arranged for searching. Its places are numbered, and each has the links and the
// departures that leave it.
import ./network { Item, Place, Seconds }
import ./words { Name, Time }

pub data Link { to: Size, seconds: Seconds }

// A Halt and a Run are a Call and a Trip, with numbers in place of the stops' names.
pub data Halt { place: Size, arrives: Time, departs: Time }

pub data Run { line: Name, name: Name, halts: List<Halt> }
  where every i in 0..halts.size {
    halts[i].arrives <= halts[i].departs and (i == 0 or halts[i - 1].departs <= halts[i].arrives)
  }

pub proof fn later_halts_are_later(run: Run, first: Size, second: Size) {
  require first < second < run.halts.size
  claim run.halts[first].departs <= run.halts[second].arrives
}

pub data Departure { time: Time, run: Size, halt: Size }

// `links` and `departures` have a list for each place, and the departures are in order of time.
pub type Timetable {
  pub readonly places: List<Place>,
  pub readonly links: List<List<Link>>,
  pub readonly runs: List<Run>,
  pub readonly departures: List<List<Departure>>,
}
  claim @links.size == @places.size and @departures.size == @places.size
  claim every leaving in @links {
    every link in leaving { link.to < @places.size }
  }
  claim every run in @runs {
    every halt in run.halts { halt.place < @places.size }
  }

  // A place's departures are exactly those of the runs that halt there.
  claim every place, board in @departures {
    every it in board { is_departure(@runs, place, it) }
  }
  claim every run_number in 0..@runs.size {
    is_listed(@departures, @runs, run_number, @runs[run_number].halts.size)
  }
  claim every board in @departures { is_by_time(board) }

pub spec fn is_departure(runs: [Run], place: Int, departure: Departure) -> Bool {
  departure.run < runs.size
    and departure.halt < runs[departure.run].halts.size
    and runs[departure.run].halts[departure.halt].place == place
    and runs[departure.run].halts[departure.halt].departs == departure.time
}

// Whether the departures have the first `count` halts of a run.
pub spec fn is_listed(departures: [List<Departure>], runs: [Run], run: Size, count: Int) -> Bool {
  run < runs.size and every i, halt in runs[run].halts {
    if i < count {
      halt.place < departures.size
        and departures[halt.place].has(Departure { time: halt.departs, run, halt: i })
    }
  }
}

pub spec fn is_by_time(board: [Departure]) -> Bool {
  every i in 0..board.size {
    every j in i..board.size { board[i].time <= board[j].time }
  }
}

// Leaves out the trips that aren't under way at any time from `start` to `end`. Fails unless the
// items are a whole network.
pub fn Timetable.new(items: [Item], start: Time, end: Time) -> Timetable {
  network.check_whole(items)

  var places = List<Place>(), numbers = Map<Text, Size>()
  for item in items {
    invariant every _, number in numbers { number < places.size }

    :place(place) = item else continue
    numbers[place.name] = places.size
    places.push(place)
  }

  var links = List.filled(places.size, List<Link>()), runs = List<Run>()
  for item in items {
    match item {
      :place(_) => {}
      :walk(walk) => {
        links[numbers[walk.from]].push(Link { to: numbers[walk.to], seconds: walk.seconds })
      }
      :trip(trip) => {
        if trip.calls[0].departs > end or trip.calls[trip.calls.size - 1].arrives < start {
          continue
        }

        halts = trip.calls.map(call => {
          Halt { place: numbers[call.stop], arrives: call.arrives, departs: call.departs }
        })

        runs.push(Run { line: trip.line, name: trip.name, halts })
      }
    }
  }

  departures = departures_by_place(runs, places.size)
  Timetable { places, links, runs, departures }
}

fn departures_by_place(runs: [Run], place_count: Size) -> List<List<Departure>> {
  claim result.size == place_count
  claim every place, board in result {
    every it in board { is_departure(runs, place, it) }
  }

  claim every run_number in 0..runs.size {
    is_listed(result, runs, run_number, runs[run_number].halts.size)
  }

  claim every board in result { is_by_time(board) }

  var departures = List.filled(place_count, List<Departure>())
  for run_number, run in runs {
    invariant every place, board in departures {
      every it in board { is_departure(runs, place, it) }
    }

    invariant every done in 0..run_number {
      is_listed(departures, runs, done, runs[done].halts.size)
    }

    for halt_number, halt in run.halts {
      departures[halt.place].push(Departure {
        time: halt.departs,
        run: run_number,
        halt: halt_number,
      })
    }
  }

  departures.map(board => by_time(board))
}

fn by_time(board: [Departure]) -> List<Departure> {
  claim is_by_time(result)
  claim every it in result { board.has(it) }
  claim every it in board { result.has(it) }

  board.sorted_by(departure => departure.time)
}

pub fn Timetable.find(self, name: Str) -> Size? { @places.find_where(place => place.name == name) }

pub fn Timetable.find_neighborhood(self, name: Str) -> Size? {
  @places.find_where(place => place.name == name and place.kind is :neighborhood(_, _))
}

pub fn Timetable.transfer_time(self, place: Size) -> Seconds {
  if @places[place].kind is :stop(transfer) { transfer } else { 0 }
}

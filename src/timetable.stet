// A network arranged for searching. Its places are numbered, and each has the links and the
// departures that leave it.
import ./network { Item, Place, Seconds }
import ./words { Name, Time }

pub data Link { to: Size, seconds: Seconds }

// A Halt and a Run are a Call and a Trip, with numbers in place of the stops' names.
pub data Halt { place: Size, arrives: Time, departs: Time }
pub data Run { line: Name, name: Name, halts: List<Halt> }

pub data Departure { time: Time, run: Size, halt: Size }

// `links` and `departures` have a list for each place, and the departures are in order of time.
pub type Timetable {
  pub readonly places: List<Place>,
  pub readonly links: List<List<Link>>,
  pub readonly runs: List<Run>,
  pub readonly departures: List<List<Departure>>,
}

// Leaves out the trips that aren't under way at any time from `start` to `end`. Fails unless the
// items are a whole network.
pub fn Timetable.new(items: [Item], start: Time, end: Time) -> Timetable {
  network.check_whole(items)

  var places = List<Place>(), numbers = Map<Text, Size>()
  for item in items {
    :place(place) = item else continue
    numbers[place.name] = places.size
    places.push(place)
  }

  var links = List.filled(places.size, List<Link>()), runs = List<Run>()
  for item in items {
    match item {
      :place(_) => {}
      :walk(walk) => {
        links[numbers[walk.from]].push(Link { to: numbers[walk.to], seconds: walk.seconds })
      }
      :trip(trip) => {
        if trip.calls[0].departs > end or trip.calls[trip.calls.size - 1].arrives < start {
          continue
        }

        halts = trip.calls.map(call => {
          Halt { place: numbers[call.stop], arrives: call.arrives, departs: call.departs }
        })

        runs.push(Run { line: trip.line, name: trip.name, halts })
      }
    }
  }

  departures = departures_by_place(runs, places.size)
  Timetable { places, links, runs, departures }
}

fn departures_by_place(runs: [Run], place_count: Size) -> List<List<Departure>> {
  var departures = List.filled(place_count, List<Departure>())
  for run_number, run in runs {
    for halt_number, halt in run.halts {
      departures[halt.place].push(Departure {
        time: halt.departs,
        run: run_number,
        halt: halt_number,
      })
    }
  }

  for edit board in departures { board.sort_by(departure => departure.time) }
  departures
}

pub fn Timetable.find(self, name: Str) -> Size? { @places.find_where(place => place.name == name) }

pub fn Timetable.find_neighborhood(self, name: Str) -> Size? {
  @places.find_where(place => place.name == name and place.kind is :neighborhood(_, _))
}

pub fn Timetable.transfer_time(self, place: Size) -> Seconds {
  if @places[place].kind is :stop(transfer) { transfer } else { 0 }
}

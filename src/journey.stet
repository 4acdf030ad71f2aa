// A journey, and how it's told to a planner.
import ./timetable { Timetable }
import ./words { Name, Time, time_text }

pub type Means = foot | vehicle(line: Name, trip: Name)

pub data Leg { from: Size, to: Size, starts: Time, ends: Time, means: Means }

pub data Journey { origin: Size, start: Time, legs: List<Leg> }

// Returns a line for each walk, transfer, wait and ride. Each starts when the one before it ends.
pub fn Journey.lines(self, timetable: Timetable) -> List<Text> {
  var lines = List<Text>(), now = @start, has_ridden = false
  for leg in @legs {
    from = timetable.places[leg.from].name
    to = timetable.places[leg.to].name
    match leg.means {
      :foot => lines.push("WALK {span(leg.starts, leg.ends)} {from} {to}")
      :vehicle(line, trip) => {
        if has_ridden {
          ready = now + timetable.transfer_time(leg.from)
          lines.push("TRANSFER {span(now, ready)} {from}")
          now = ready
        }

        if now < leg.starts { lines.push("WAIT {span(now, leg.starts)} {from}") }
        lines.push("RIDE {span(leg.starts, leg.ends)} {from} {to} {line} {trip}")
        has_ridden = true
      }
    }

    now = leg.ends
  }

  lines
}

fn span(starts: Time, ends: Time) -> Text { "{time_text(starts)} {time_text(ends)}" }

// Why a request was refused. A refused request changes nothing.

pub type Code =
  | unknown      // There's no such command.
  | denied       // The connection hasn't signed in, or its token is wrong.
  | bad          // An argument is missing, malformed or out of range.
  | missing      // The request names something that isn't there.
  | exists       // A new scenario, or a trip that a headway adds, needs a name that's taken.
  | stale        // Someone has committed since the baseline that the request names.
  | conflict     // Someone has committed an item or a watched line since the scenario changed it.
  | unreachable  // No journey gets there within the limits of the study.
  | full         // The request would go over a limit.
  | canceled     // The planner called the comparison off.
  | busy         // The server can't do it now, so try again later.

pub data Rejection { code: Code, detail: Text }

pub fn Rejection.new(code: Code, detail: Str) -> Rejection { Rejection { code, detail } }

pub fn Rejection.at_line(self, line_number: Int) -> Rejection {
  Rejection(@code, "line {line_number}: {@detail}")
}

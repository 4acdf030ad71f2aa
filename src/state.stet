// What's saved: each planner's scenarios.
//
// The tables are private to this module, and every key of a scenario begins with its planner's
// name, so a request can only reach the scenarios of the planner who made it.
import server/saved_state
import server/store
import ./rejection { Rejection }
import ./words { Name }

const max_scenarios_per_planner = 100

pub data ScenarioId { planner: Text, name: Name }

type ScenarioKey = (Text, Name)

fn ScenarioId.key(self) -> ScenarioKey { (@planner, @name) }

pub data Scenario {}

pub type State { scenarios: store.Table<ScenarioKey, Scenario> = store.Table() }
pub State is store.Tables

pub const database = saved_state.Database<State>.new()

pub State is saved_state.Stored {
  fn rules(_before: State, _after: State, edit _tx: saved_state.Tx) {}
}

pub fn State.scenario(self, id: ScenarioId) -> Scenario {
  @scenarios.get(id.key()) else fail Rejection(:missing, "you have no scenario {id.name}")
}

pub fn State.scenarios_of(self, planner: Str) -> List<(Name, Scenario)> {
  @scenarios.all().under(planner).map(row => (row.key().1, row.value()))
}

pub fn State.create(edit self, id: ScenarioId) {
  if @scenarios.has(id.key()) {
    fail Rejection(:exists, "you already have a scenario {id.name}")
  }

  if @scenarios.count_under(id.planner) >= max_scenarios_per_planner {
    fail Rejection(:full, "a planner may have {max_scenarios_per_planner} scenarios")
  }

  @scenarios.insert(id.key(), Scenario {})
}

pub fn State.drop(edit self, id: ScenarioId) {
  _ = @scenario(id)
  @scenarios.remove(id.key())
}

// Carries out the requests of one planner's connection.
import server/rules
import ./protocol { Request }
import ./state { database, ScenarioId, State }
import ./words { Name }

pub type Reply = ok(Text) | rows(List<Text>)

pub type Session { planner: Text }

pub fn Session.new(planner: Str) -> Session { Session { planner } }

// A write returns only once it's on disk, and a read sees only what's on disk.
pub fn Session.run(edit self, request: Request) -> Reply {
  match request {
    :create(name) => {
      id = @scenario_id(name)
      database.change(rules.no_caller(), (state, _) => state.create(id))
      :ok("created")
    }
    :drop(name) => {
      id = @scenario_id(name)
      database.change(rules.no_caller(), (state, _) => state.drop(id))
      :ok("dropped")
    }
    :scenarios => :rows(database.state().scenarios_of(@planner).map(((name, _)) => "{name}"))
  }
}

// This is the only place where a request's words become a scenario's id.
fn Session.scenario_id(self, name: Name) -> ScenarioId { ScenarioId { planner: @planner, name } }

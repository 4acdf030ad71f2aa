// Carries out the requests of one planner's connection.
import cores
import server/rules
import server/slots
import ./access { Study }
import ./comparison { Comparison, Networks }
import ./cursor_ledger { Hold, CursorLedger }
import ./edits { Edit }
import ./examples
import ./memory
import ./network { Item, Key }
import ./protocol { Request }
import ./rejection { Rejection }
import ./shares { Share }
import ./state { BadEdit, database, ScenarioId, State }
import ./words { Name }

const max_cursors = 4
const max_running = 4
const max_wait = 10m

pub type Reply = ok(Text) | rows(List<Text>)

type OpenCursor { compared: Comparison, hold: Hold }

// Cursors belong to the connection, and their numbers aren't used again.
pub type Session { planner: Text, cursors: Map<Size, OpenCursor> = Map(), last_cursor: Size = 0 }

pub fn Session.new(planner: Str) -> Session { Session { planner } }

// A write returns only once it's on disk, and a read sees only what's on disk. `has_hung_up` says
// whether this is the last request that the client can make.
pub fn Session.run(edit self, request: Request, has_hung_up: fn() -> Bool) -> Reply {
  match request {
    :create(name) => {
      id = @scenario_id(name)
      database.change(rules.no_caller(), (state, _) => state.create(id))
      :ok("created")
    }
    :drop(name) => {
      id = @scenario_id(name)
      database.change(rules.no_caller(), (state, _) => state.drop(id))
      :ok("dropped")
    }
    :scenarios => {
      state = database.state()
      :rows(state.scenarios_of(@planner).map(id => "{id.name} changes={state.change_count(id)}"))
    }
    :edit_one(name, next) => @apply(name, [next]) catch BadEdit(bad) { fail bad.rejection }
    :load(name, parsed) => @apply(name, parsed.edits) catch BadEdit(bad) {
      fail bad.rejection.at_line(parsed.line_numbers[bad.index])
    }
    :changes(name) => {
      id = @scenario_id(name)
      :rows(read(state => state.changed_items(id).map(((key, item)) => change_line(key, item))))
    }
    :conflicts(name) => {
      id = @scenario_id(name)
      :rows(read(state => conflict_rows(state, id)))
    }
    :commit(name, seen_version) => {
      id = @scenario_id(name)
      version = database.change(rules.no_caller(), (state, _) => {
        state.commit(id, seen_version)
        state.version
      })

      :ok("baseline={version}")
    }
    :status => {
      state = database.state()
      places = state.baseline_count("PLACE")
      trips = state.baseline_count("TRIP")
      walks = state.baseline_count("WALK")
      :ok("baseline={state.version} places={places} trips={trips} walks={walks}")
    }
    :list(:baseline, selection) => :rows(read(state => listing(state.baseline_items(selection))))
    :list(:scenario(name), selection) => {
      id = @scenario_id(name)
      :rows(read(state => listing(state.scenario_items(id, selection))))
    }
    :compare(name, study) => @compare(@scenario_id(name), study, has_hung_up)
    :cancel => :ok("canceled={CursorLedger.cancel(@planner)}")
    :next(id, count) => :rows(@cursor(id).next_page(count))
    :rewind(id, order) => {
      @cursor(id).rewind(order)
      :ok("rewound")
    }
    :examples(id, name) => {
      compared = @cursor(id)
      :rows(search(2, () => examples.for_neighborhood(compared.networks, compared.study, name)))
    }
    :journey(id, side, from, to, start) => {
      compared = @cursor(id)
      timetable = if side is :baseline {
        compared.networks.baseline
      } else {
        compared.networks.scenario
      }

      steps = search(1, () => examples.between(timetable, compared.study, from, to, start))
      :rows(steps.map(step => step.line()))
    }
    :close(id) => {
      _ = @cursor(id)
      _ = @cursors.swap_remove(id)
      :ok("closed")
    }
  }
}

fn Session.compare(edit self, id: ScenarioId, study: Study, has_hung_up: fn() -> Bool) -> Reply {
  // A COMPARE that's refused or canceled opens no cursor, and uses up no number.
  claim @last_cursor == old @last_cursor + (if succeeds { 1 } else { 0 })
  claim if succeeds { @cursors.has(@last_cursor) }
  claim if fails {
    every number: Size { not @cursors.has(number) or (old @cursors).has(number) }
  }

  hold = Hold(@planner)
  if @cursors.size >= max_cursors {
    fail Rejection(:full, "a connection may have {max_cursors} cursors, so close one")
  }

  // A comparison may outlast its client by many minutes, but the client's cursors mustn't.
  compared = hold.unless_canceled(
    () => in_turn(id.planner, share => Comparison(study, networks_of(id, study, share), share)),
    meanwhile: () => if has_hung_up() { @cursors.clear() },
  )

  @last_cursor += 1
  summary = "cursor={@last_cursor} {compared.summary()}"
  @cursors[@last_cursor] = OpenCursor { compared, hold }
  :ok(summary)
}

fn networks_of(id: ScenarioId, study: Study, share: Share) -> Networks {
  state = database.state()
  share.on_a_core(() => cores.compute(() => Networks(state.value, id, study))) else fail stopping()
}

// A comparison copies both networks, so many at once would run out of memory. They wait their turn,
// and each planner has one running at most.
fn in_turn(planner: Str, compare: fn(Share) -> Comparison fails Rejection) -> Comparison {
  busy = Rejection(:busy, "too many comparisons are waiting")
  slots.run_when_free("comparisons of {planner}", () => 1, max_wait, () => {
    slots.run_when_free(
      "comparisons",
      () => max_running,
      max_wait,
      () => compare(Share(cores.count())),
    ) else fail busy
  }) else fail busy
}

fn Session.cursor(self, id: Size) -> edit Comparison fails Rejection {
  (@cursors.get(id) else fail Rejection(:missing, "this connection has no cursor {id}")).compared
}

fn Session.apply(self, name: Name, edit_list: [Edit]) -> Reply {
  id = @scenario_id(name)
  count = database.change(rules.no_caller(), (state, _) => {
    state.apply_all(id, edit_list)
    state.change_count(id)
  })

  :ok("changes={count}")
}

// Returns the edit that would make a change again.
fn change_line(key: Key, item: Item?) -> Text { item?.line() else "REMOVE {network.key_text(key)}" }

fn conflict_rows(state: State, id: ScenarioId) -> List<Text> {
  state.line_conflicts(id).map(line => "LINE {line}")
    + state.conflicts(id).map(key => network.key_text(key))
}

fn listing(take items: List<Item>) -> List<Text> {
  items.sort_by(item => item.key())
  items.map(item => item.line())
}

// Runs a long read on one snapshot of the state.
fn read<T: Copy + Owned>(query: pure fn(State) -> T fails Rejection) -> T {
  state = database.state()
  cores.compute(() => query(state.value)) else fail stopping()
}

// Runs work that holds this many searches at once.
fn search<T: Copy + Owned>(count: Size, work: pure fn() -> T fails Rejection) -> T {
  memory.compute(count, work) else fail stopping()
}

fn stopping() -> Rejection { Rejection(:busy, "the server is stopping") }

// This is the only place where a request's words become a scenario's id.
fn Session.scenario_id(self, name: Name) -> ScenarioId { ScenarioId { planner: @planner, name } }

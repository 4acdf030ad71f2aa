// Proves that adding trips to a scenario never reduces anyone's access. Nothing calls this code.
part of comparison

// Whether an edit puts in trips that the scenario doesn't have, and does nothing else, or sets a
// headway that divides every gap between the trips that it picks.
pub spec fn only_adds_trips(state: State, id: ScenarioId, next: Edit) -> Bool {
  if next is :line(made) { return state.has_gaps_divided(id, made) }

  next is :put(:trip(_)) | :put_service(_) and every key: Key {
    if next.touches(key) { state.in_scenario(id, key) is none }
  }
}

// After such an EDIT, every place keeps its number, and has at least as much access as before, over
// any range of departure times.
pub fn an_edit_that_adds_trips_hurts_nobody(
  edit state: State,
  id: ScenarioId,
  next: Edit,
  study: Study,
  origin: Size,
  first: Size,
  end: Size,
) -> Bool fails nothing {
  proved require state.is_valid() and only_adds_trips(state, id, next) and first <= end
  claim result

  unedited = copy state
  items_before = state.scenario_items(id, :everything) catch _ { return true }
  state.apply_all(id, [next]) catch _ { return true }
  items_after = state.scenario_items(id, :everything) catch _ { return true }
  before = study.timetable(items_before) catch _ { return true }
  after = study.timetable(items_after) catch _ { return true }

  prove every key: Key { next.touches(key) or state.keeps_change(unedited, id, key) }
  prove every key: Key { key.0 == "TRIP" or not next.touches(key) }
  proof same_places(
    items_before,
    items_after,
    (a, b) => unedited.lists_before(id, ("PLACE", a, ""), ("PLACE", b, "")),
  )
  proof more_items_add_runs(before, after, items_before, items_after, study)
  if origin >= before.places.size { return true }

  proof access.more_trips_never_hurt(before, after, study, origin, first, end)
  after.places == before.places
    and access.subtotal(before, study, origin, first, end)
      <= access.subtotal(after, study, origin, first, end)
}

// If all of a scenario's changes are new trips, no row of its comparison shows a loss.
pub fn a_scenario_of_new_trips_shows_no_loss(
  state: State,
  id: ScenarioId,
  study: Study,
  share: Share,
) -> Bool fails nothing {
  proved require state.is_valid() and every key: Key {
    if state.changes_item(id, key) { key.0 == "TRIP" and state.in_baseline(key) is none }
  }

  claim result

  networks = Networks(state, id, study) catch _ { return true }
  items_before = state.baseline_items(:everything)
  items_after = state.scenario_items(id, :everything) catch _ { return true }
  proof same_places(items_before, items_after, (a, b) => a < b)
  proof more_items_add_runs(networks.baseline, networks.scenario, items_before, items_after, study)

  compared = Comparison(study, networks, share) catch _ { return true }
  proof no_row_loses(compared)
  compared.cursor.rows.all(row => row.before <= row.after)
}

proof fn no_row_loses(compared: Comparison) {
  spec networks = compared.networks

  require compared.has_true_rows()
    and only_adds_runs(compared.networks.baseline, compared.networks.scenario)
  require compared.networks.baseline.places.all_distinct(place => place.name)

  claim every row in compared.cursor.rows { row.before <= row.after }

  count = compared.study.exact_departure_count()
  prove every origin in 0..networks.baseline.places.size {
    access.exact_total(networks.baseline, compared.study, origin, count)
      <= access.exact_total(networks.scenario, compared.study, origin, count)
  } by {
    access.total_never_falls(networks.baseline, networks.scenario, compared.study, origin, 0, count)
  }
}

spec fn has_places_in_order(items: [Item], is_before: fn(Name, Name) -> Bool) -> Bool {
  every i in 0..items.size {
    every j in i + 1..items.size {
      if items[i] is :place(a) and items[j] is :place(b) {
        is_before(a.name, b.name) and not is_before(b.name, a.name)
      }
    }
  }
}

proof fn places_keep_order(items: [Item], is_before: fn(Name, Name) -> Bool) {
  require has_places_in_order(items, is_before)
  decreases items.size

  claim places_in(items).strictly_sorted((a, b) => is_before(a.name, b.name))

  if items.size > 0 { places_keep_order(items[..items.size - 1], is_before) }
}

proof fn same_places(before: [Item], after: [Item], is_before: fn(Name, Name) -> Bool) {
  require has_places_in_order(before, is_before) and has_places_in_order(after, is_before)
  require every place: Place { before.has(:place(place)) == after.has(:place(place)) }

  claim places_in(before) == places_in(after)

  // Both lists are in the same order, so having the same places makes them equal.
  places_keep_order(before, is_before)
  places_keep_order(after, is_before)
  same_members_sorted(places_in(before), places_in(after), (a, b) => is_before(a.name, b.name))
}

proof fn more_items_add_runs(
  before: Timetable,
  after: Timetable,
  items_before: [Item],
  items_after: [Item],
  study: Study,
) {
  require study.has_timetable(items_before, before) and study.has_timetable(items_after, after)
  require places_in(items_before) == places_in(items_after)
  require every item in items_before { items_after.has(item) }

  claim only_adds_runs(before, after)

  prove every run in before.runs { after.runs.has(run) } by {
    if items_before.first_where(
      item => item is :trip(it)
        and is_under_way(it, study.first, study.last + study.budget)
        and is_run_of(before.places, run, it)
    ) is some(:trip(trip)) {
      if after.runs.first_where(it => is_run_of(after.places, it, trip)) is some(same) {
        runs_agree(before.places, run, same, trip)
      }
    }
  }
}

proof fn runs_agree(places: [Place], a: Run, b: Run, trip: Trip) {
  require places.all_distinct(place => place.name)
  require is_run_of(places, a, trip) and is_run_of(places, b, trip)

  claim a == b
}

// These tests break each rule in `State.rules` on purpose. The routes never do, so nothing else
// would notice if a rule were weakened or removed.
import error
import ./bells { PeriodNumber }
import ./booking { Booking }
import ./planner { Busy }
import ./samples { alternating, at, day_off, described, march }
import ./school { School }

// Returns whether the rules let `user_id` make this edit to a State in which Ann has a planner,
// and Sue is her secretary at Alder.
fn is_allowed(user_id: Str, make_edit: fn(edit State)) -> Bool {
  var before = State {}
  before.planners.put("ann", Private("ann", anns_planner()))
  appoint(edit before, "ann", "sue", "alder")
  var after = copy before, tx = saved_state.fake_tx(user_id, Moment.epoch())
  make_edit(edit after)
  saved_state.run_rules(before, after, edit tx)
  tx.broken_rule is none
}

const now = at(1, "05:00")

fn booking_at(school: Str, period: PeriodNumber) -> Booking {
  id = "{school} {period}"
  Booking { id, school, title: "Art", cycle_day: "A", period, from: march(1), until: march(3) }
}

fn anns_planner() -> Planner {
  var planner = Planner()
  for id in ["alder", "aspen"] {
    planner.add_school(School(id, described(alternating, "skip")))
  }

  planner.book(booking_at("aspen", 1), false, now)
  planner.set_closed("aspen", march(1), true, now)
  planner.add_time_off(day_off("off", 9), false, now)
  planner
}

fn may_change_anns(user_id: Str, change: fn(edit Planner) fails error.Error | Busy) -> Bool {
  var planner = anns_planner()
  change(edit planner)
  is_allowed(user_id, state => state.planners.put("ann", Private("ann", planner)))
}

test "a secretary changes only their own school" {
  expect may_change_anns("sue", it => it.set_closed("alder", march(2), true, now))
  expect not may_change_anns("bo", it => it.set_closed("alder", march(2), true, now))
  expect not may_change_anns("sue", it => it.set_closed("aspen", march(2), true, now))
  expect not may_change_anns("sue", it => it.book(booking_at("aspen", 2), false, now))
  expect not may_change_anns("sue", it => it.cancel("aspen", "aspen 1", now))
  expect may_change_anns("ann", it => _ = it.rebook("aspen", "aspen 1-1", march(2), 1, now))
  expect not may_change_anns("sue", it => _ = it.rebook("aspen", "aspen 1-1", march(2), 1, now))
  expect not may_change_anns("sue", it => it.set_priorities(["aspen", "alder"]))
  expect not may_change_anns("sue", it => it.set_travel("alder", "aspen", 5, now))
  expect not may_change_anns("sue", it => it.remove_school("alder", now))
  expect not is_allowed("sue", state => state.planners.remove("ann"))
}

test "only the teacher changes their time off" {
  (user, more) = (each("ann", "sue"), day_off("more", 10))
  expect may_change_anns(user, it => it.add_time_off(more, false, now)) == (user == "ann")
  expect may_change_anns(user, it => it.remove_time_off("off", now)) == (user == "ann")
}

test "a displaced lesson is kept until it's been taught" {
  expect may_change_anns("ann", it => it.cancel("aspen", "aspen 1", now))
  expect not is_allowed("ann", state => add_planner(edit state, "ann"))
}

fn add_planner(edit state: State, teacher: Str) {
  state.planners.put(teacher, Private(teacher, Planner()))
}

fn appoint(edit state: State, teacher: Str, secretary: Str, school: Str) {
  state.appointments.put((secretary, school), Appointment { teacher, school_name: school })
}

test "only the teacher appoints a secretary, and either may end that" {
  expect is_allowed("ann", state => appoint(edit state, "ann", "bo", "alder"))
  expect not is_allowed(each("bo", "sue"), state => appoint(edit state, "ann", "bo", "alder"))
  expect not is_allowed("sue", state => appoint(edit state, "sue", "sue", "alder"))
  expect is_allowed(each("ann", "sue"), state => state.appointments.remove(("sue", "alder")))
  expect not is_allowed("bo", state => state.appointments.remove(("sue", "alder")))
}

test "a teacher changes only their own planner" {
  expect is_allowed("ann", state => state.planners.remove("ann"))
  expect not is_allowed("bo", state => state.planners.remove("ann"))
  expect not is_allowed("bo", state => add_planner(edit state, "cy"))
}

test "a planner belongs to its teacher" {
  expect is_allowed("bo", state => add_planner(edit state, "bo"))
  expect not is_allowed("bo", state => state.planners.put("bo", Private("ann", Planner())))
}

test "a removed member's rows are deleted, and nobody else's are" {
  var state = State {}, tx = saved_state.fake_tx("ann", Moment.epoch())
  for teacher in ["ann", "bo"] { add_planner(edit state, teacher) }
  appoint(edit state, "ann", "sue", "alder")
  appoint(edit state, "bo", "ann", "birch")
  appoint(edit state, "bo", "sue", "birch")
  state.remove_member(edit tx, "ann")
  expect state.appointments.all().keys() == [("sue", "birch")]
  expect state.planners.all().keys() == ["bo"]
}

// No route can do most of this, so these tests forge the timetable that a change would save.
import ./bells { PeriodNumber, Slot }
import ./booking { Booking }
import ./lesson { Place, Status }
import ./samples { at, described, march, weekly }
import ./school { School }

const early = at(1, "05:00")

// Each school has a lesson in period 1, named after it: Cedar on Monday the 1st, Elm on Tuesday and
// Fir on Wednesday. They're in that order of priority, and the change is made at Elm.
fn town() -> Planner {
  var planner = Planner()
  for index, id in ["cedar", "elm", "fir"] {
    planner.add_school(School(id, described(weekly, "skip")))
    (day, from, until) = (["monday", "tuesday", "wednesday"][index], march(1), march(5))
    booking = Booking { id, school: id, title: "Art", cycle_day: day, period: 1, from, until }
    planner.book(booking, false, early)
  }

  planner
}

fn place(day: Int, period: PeriodNumber = 1) -> Place { Place { turn: day - 1, period } }

fn slot(day: Int, starts: Str = "08:00", ends: Str = "08:50") -> Slot {
  Slot { date: march(day), starts: at(day, starts), ends: at(day, ends) }
}

// Returns whether Elm may make this edit to the lessons, which are Cedar's, Elm's and Fir's.
fn allows(before: Planner, now: Moment, forge: fn(edit List<Lesson>)) -> Bool {
  var lessons = before.timetable.lessons.sorted_by(it => it.id[..]), after = Timetable()
  forge(edit lessons)
  for lesson in lessons { expect after.add(lesson) }
  are_respected("elm", before, after, now)
}

fn owed(day: Int) -> Status { :owed(:closed, slot(day)) }

test "another school's lesson isn't added, dropped, doubled or given to someone else" {
  expect allows(town(), early, it => _ = it.remove(1))
  expect not allows(town(), early, it => _ = it.remove(2))
  expect not allows(town(), early, it => it.push(Lesson { ..it[2], id: "new", status: owed(4) }))
  expect not allows(town(), early, it => it.push(Lesson { ..it[2], status: owed(3) }))
  expect not allows(town(), early, it => it[2].school = "elm")
  expect not allows(town(), early, it => it[1].school = "fir")
  expect not allows(town(), early, it => it[2].home = place(4))
}

// Elm's lesson takes the time of the one at this index.
fn displace(edit lessons: List<Lesson>, index: Int) {
  lessons[1].status = :confirmed(slot(index + 1))
  lessons[index].status = owed(index + 1)
}

test "another school's lesson only gives way in a clash, to a higher school, before it starts" {
  expect allows(town(), early, it => displace(edit it, 2))
  expect not allows(town(), early, it => displace(edit it, 0))
  expect not allows(town(), at(3, "08:00"), it => displace(edit it, 2))
  expect not allows(town(), early, it => it[2].status = owed(3))
  expect not allows(town(), early, it => it[2].status = :confirmed(slot(4)))
}

test "another school's owed lesson only goes back to its own period, if that's still to come" {
  var before = town()
  for is_closed in [true, false] {
    before.set_closed("fir", march(3), is_closed, at(3, "08:00"))
  }

  expect allows(before, early, it => it[2].status = :confirmed(slot(3)))
  expect not allows(before, at(3, "08:00"), it => it[2].status = :confirmed(slot(3)))
  expect not allows(before, early, it => it[2].status = :confirmed(slot(3, "09:00", "09:50")))
  expect not allows(before, early, it => it[2].status = :rebooked(place(4), slot(4)))
  expect not allows(before, early, it => it[2].status = owed(4))
}

test "another school's replacement isn't moved or taken away" {
  var before = town()
  before.set_closed("fir", march(3), true, early)
  _ = before.rebook("fir", "fir-3", march(4), 1, early)
  before.set_closed("fir", march(3), false, early)
  expect allows(before, early, _ => {})
  expect not allows(before, early, it => it[2].status = :rebooked(place(5), slot(5)))
  expect not allows(before, early, it => it[2].status = :rebooked(place(4), slot(5)))
  expect not allows(before, early, it => it[2].status = :confirmed(slot(3)))
}

import ./bells { PeriodNumber }
import ./calendar { CycleDay }
import ./samples { alternating, at, described, march, short_wednesdays, six_days, weekly }
import ./views

const early = at(1, "05:00")

// The schools are in order of priority, and each has its name as its id.
fn planner_of(names: Str) -> Planner {
  var planner = Planner()
  for name in names.words() {
    planner.add_school(School(name, match name {
      "alder" => described(alternating, "slide")
      "birch" => described(six_days, "slide", short_wednesdays)
      "aspen" => described(alternating, "skip")
      else => described(weekly, "skip")
    }))
  }

  planner
}

fn Planner.ask(
  edit self,
  school: Str,
  cycle_day: CycleDay,
  period: PeriodNumber,
  from: Int,
  until: Int,
) {
  id = "{school} {cycle_day} {period} {from}"
  booking = Booking {
    id,
    school,
    title: "Art",
    cycle_day,
    period,
    from: march(from),
    until: march(until),
  }

  @book(booking, false, early)
}

// A school's lessons, as `samples.summary` writes them.
fn Planner.at(self, school: Str) -> Text {
  samples.summary(views.lesson_views(self, @timetable.lessons.filter(it => it.school == school)))
}

test "a skipped day's lesson is owed, and the later ones stay" {
  var planner = planner_of("aspen")
  planner.ask("aspen", "A", 1, 1, 5)
  planner.set_closed("aspen", march(3), true, early)
  expect planner.at("aspen") == "1/1 3/1:closed 5/1"
}

test "a slide moves that day's lesson and the later ones, over a weekend too" {
  var planner = planner_of("alder")
  planner.ask("alder", "A", 1, 1, 8)
  planner.set_closed("alder", march(3), true, early)
  expect planner.at("alder") == "1/1 4/1 8/1"
}

test "a lesson is owed if it slides off the term, out of its booking or onto a short day" {
  var planner = planner_of("birch")
  planner.ask("birch", "2", 2, 1, 3)
  planner.ask("birch", "4", 1, 4, 4)
  planner.ask("birch", "2", 1, 26, 26)
  planner.set_closed("birch", march(1), true, early)
  expect planner.at("birch") == "2/2:no_such_period 4/1:outside_booking 26/1:past_term"
}

test "the higher school keeps its lesson in a clash, whichever one slid" {
  order = each("alder cedar", "cedar alder")
  var planner = planner_of(order)
  planner.ask("alder", "A", 1, 1, 4)
  planner.ask("cedar", "thursday", 1, 1, 12)
  planner.set_closed("alder", march(2), true, early)
  if order == "alder cedar" {
    expect planner.at("alder") == "1/1 4/1" and planner.at("cedar") == "4/1:clash 11/1"
  } else {
    expect planner.at("alder") == "1/1 3/1:clash" and planner.at("cedar") == "4/1 11/1"
  }
}

test "a second snow day gives back what the first one displaced" {
  var planner = planner_of("alder aspen")
  planner.ask("alder", "A", 1, 5, 8)
  planner.ask("aspen", "B", 1, 5, 8)
  planner.set_closed("alder", march(2), true, early)
  expect planner.at("aspen") == "8/1:clash"
  planner.set_closed("alder", march(3), true, early)
  expect planner.at("aspen") == "8/1"
}

test "reopening a day puts every lesson back, and closing it twice is the same as once" {
  var planner = planner_of("alder aspen")
  planner.ask("alder", "A", 1, 1, 26)
  planner.ask("aspen", "B", 1, 1, 26)
  before = (planner.at("alder"), planner.at("aspen"))
  school = each("alder", "aspen")
  for _ in 0..2 { planner.set_closed(school, march(4), true, early) }
  expect (planner.at("alder"), planner.at("aspen")) != before
  planner.set_closed(school, march(4), false, early)
  expect (planner.at("alder"), planner.at("aspen")) == before
}

test "a closure that's entered late moves no lesson into the past, and displaces none that began" {
  var planner = planner_of("alder cedar")
  planner.ask("alder", "A", 1, 1, 2)
  planner.ask("alder", "A", 3, 1, 2)
  planner.ask("cedar", "tuesday", 2, 2, 2)
  planner.set_closed("alder", march(1), true, at(2, "09:10"))
  expect planner.at("alder") == "1/1:too_late 1/3:clash" and planner.at("cedar") == "2/2"
}

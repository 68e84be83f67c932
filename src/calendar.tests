import ./samples { march }

// Two weeks from Monday, March 1.
fn fortnight(cycle: Cycle, policy: Policy, holidays: List<Date> = []) -> Calendar {
  weekdays: List<Weekday> = [:monday, :tuesday, :wednesday, :thursday, :friday]
  Calendar(Term { first_day: march(1), last_day: march(14), weekdays, holidays }, cycle, policy)
}

fn rotating(days: Str) -> Cycle {
  :rotating(Rotation { days: days.words().map(day => CycleDay.of(day) else panic("bad name")) })
}

// The first letter of each day's cycle day, or a dash if it's closed.
fn Calendar.letters(self) -> Text {
  @turns().map(turn => if turn is some(it) { copy @cycle_day(it)[..1] } else { "-" }).join("")
}

expect fortnight(rotating("A B"), :skip).letters() == "ABABABABAB"
expect fortnight(rotating("5 6 1 2 3 4"), :slide).letters() == "5612345612"
expect fortnight(:weekly, :skip).letters() == "mtwtfmtwtf"

test "a rotation waits through a holiday, and a week doesn't" {
  expect fortnight(rotating("1 2 3 4 5 6"), :skip, [march(3)]).letters() == "123456123"
  expect fortnight(:weekly, :skip, [march(3)]).letters() == "mttfmtwtf"
}

test "a school that skips loses the closed day of its cycle" {
  var calendar = fortnight(rotating("1 2 3 4 5 6"), :skip)
  calendar.close(2)
  expect calendar.letters() == "12-4561234"
}

test "a school that slides pushes the later days back, once for each closure" {
  var calendar = fortnight(rotating("1 2 3 4 5 6"), :slide)
  calendar.close(4)
  expect calendar.letters() == "1234-56123"
  calendar.close(2)
  expect calendar.letters() == "12-3-45612"
}

test "reopening a day undoes its closure" {
  before = fortnight(rotating("A B"), each(Policy.all))
  var calendar = copy before
  index = each(0..10)
  calendar.close(index)
  calendar.reopen(index)
  expect calendar == before
}

test "only a school day has an index" {
  calendar = fortnight(:weekly, :skip, [march(3)])
  expect calendar.index_of(march(4)) == 2
  expect calendar.index_of(march(each(3, 6, 15))) is none
}

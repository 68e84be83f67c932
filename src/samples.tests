// The schools and the dates that tests share.
import json
import time { Date }
import ./school { Description }
import ./time_off { NewTimeOff, TimeOff }
import ./views { LessonView }

pub fn march(day: Int) -> Date { Date.of(2027, 3, day) else panic("not a day in March") }

// A time on a day in March in New York, before its clocks change on the 14th.
pub fn at(day: Int, clock: Str) -> Moment {
  time.parse("{march(day)}T{clock}:00-05:00") else panic("not a time")
}

pub const alternating = `{"kind":"rotating","days":["A","B"]}`
pub const six_days = `{"kind":"rotating","days":["1","2","3","4","5","6"]}`
pub const weekly = `{"kind":"weekly"}`

// A list of periods, which are numbered from 1 and written as "08:00-08:30 08:35-09:05".
pub fn bells_json(periods: Str) -> Text {
  var bells = List<Text>()
  for times in periods.words() {
    bell = json.object().put("period", bells.size + 1)
    bells.push(bell.put("starts", times[..5]).put("ends", times[6..]).finish())
  }

  "[{bells.join(",")}]"
}

pub const three_periods = "08:00-08:50 09:00-09:50 10:20-11:10"
pub const new_york = "America/New_York"

// A school whose term is Monday, March 1 to Friday, March 26. `more` is any further fields, each
// after a comma.
pub fn school_json(
  name: Str,
  cycle: Str,
  policy: Str,
  more: Str = "",
  periods: Str = three_periods,
  time_zone: Str = new_york,
) -> Text {
  """
    \{"name":"{name}","time_zone":"{time_zone}","cycle":{cycle},"on_closure":"{policy}",
    "first_day":"2027-03-01","last_day":"2027-03-26","bells":{bells_json(periods)}{more}}
    """
}

// Fields for a school that has only its first period on Wednesdays.
pub const short_wednesdays = `,"weekday_bells":[{"weekday":"wednesday","bells":[{"period":1,"starts":"08:00","ends":"08:30"}]}]`

pub fn described(cycle: Str, policy: Str, more: Str = "") -> Description {
  json.decode<Description>(school_json("School", cycle, policy, more))
}

// Time off between these days of March. `more` is any further fields, each after a comma.
pub fn time_off_json(from: Int, until: Int, more: Str = "", time_zone: Str = new_york) -> Text {
  "\{\"time_zone\":\"{time_zone}\",\"from\":\"{march(from)}\",\"until\":\"{march(until)}\"{more}}"
}

// Fields for time off between these clock times.
pub fn hours(starts: Str, ends: Str) -> Text { ",\"starts\":\"{starts}\",\"ends\":\"{ends}\"" }

pub fn day_off(id: Str, day: Int, more: Str = "") -> TimeOff {
  TimeOff(id, json.decode<NewTimeOff>(time_off_json(day, day, more)))
}

// Sums up a list of lessons. "9/2" is one in period 2 on March 9, "9/2*" is one that's been
// rebooked for then, and "9/2:closed" is one that lost its time on the 9th, and why it's owed.
pub fn summary(lessons: [LessonView]) -> Text {
  words = lessons.map(lesson => {
    if lesson.owed is some(owed) { return "{owed.lost.date.day}/{lesson.period}:{owed.reason}" }
    slot = lesson.time else panic("a lesson has a time or is owed")
    "{slot.date.day}/{lesson.period}{if lesson.status is :rebooked { "*" } else { "" }}"
  })

  words.join(" ")
}

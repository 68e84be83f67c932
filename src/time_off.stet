// An entry of the teacher's time off, and the real times that it covers.
import error
import json { Json }
import time { Date, TimeOfDay }
import tzdata
import zone { LocalTime }
import server/store
import ./bells { Slot, readings }
import ./calendar { Weekday, weekday_of }
import ./school { Name, ZoneName }

const max_dates = 400

// It's kept as text, so that an entry is listed as it was sent.
pub type ClockTime = Text where TimeOfDay.parse(it) is not none, "must be a time of day"

pub data NewTimeOff is Json {
  time_zone: ZoneName,
  from: Date,
  until: Date,
  weekdays: List<Weekday>? = none,
  starts: ClockTime? = none,
  ends: ClockTime? = none,
  note: Name? = none,
}

// With no `weekdays` it has all seven, and with no `starts` or `ends` it runs from or to midnight.
pub type TimeOff {
  pub readonly id: Text,
  pub readonly time_zone: Text,
  pub readonly from: Date,
  pub readonly until: Date,
  pub readonly weekdays: List<Weekday>?,
  pub readonly starts: ClockTime?,
  pub readonly ends: ClockTime?,
  pub readonly note: Name?,
}

pub TimeOff is store.Row

pub fn TimeOff.new(id: Str, sent: NewTimeOff) -> TimeOff {
  NewTimeOff { time_zone, from, until, weekdays, note, .. } = sent
  error.check(
    0 <= time.days_between(from, until) < max_dates,
    "time off spans 1 to {max_dates} dates",
  )

  (starts, ends) =
    (sent.starts.map(it => to_milliseconds(it)), sent.ends.map(it => to_milliseconds(it)))
  error.check(
    ends is none or on_clock(starts) < on_clock(ends),
    "time off must end after it starts",
  )
  entry = TimeOff { id, time_zone, from, until, weekdays, starts, ends, note }
  error.check(not entry.dates().is_empty(), "none of those dates is on one of those weekdays")
  entry
}

// Any number of digits may follow the milliseconds. They mean nothing, and would only take up room.
fn to_milliseconds(clock: ClockTime) -> ClockTime { clock.first_bytes("00:00:00.000".size) }

const midnight = TimeOfDay { hour: 0, minute: 0, second: 0, ms: 0 }

fn on_clock(clock: ClockTime?) -> TimeOfDay {
  TimeOfDay.parse(clock else return midnight) else panic("a clock time can be read")
}

fn TimeOff.dates(self) -> List<Date> {
  weekdays = Weekday.all.filter(day => @weekdays?.has(day) else true)
  @from.through(@until).filter(date => weekdays.has(weekday_of(date)))
}

// No date follows the year 9999, so that ends a millisecond early.
fn last_midnight(date: Date) -> LocalTime {
  next = date.plus_days(1) else return LocalTime { date, time: midnight.plus(-1ms) }
  LocalTime { date: next, time: midnight }
}

// One day's time off.
pub data Span { starts: Moment, ends: Moment }

// Merely touching doesn't count.
pub fn Span.overlaps(self, slot: Slot) -> Bool { @starts < slot.ends and slot.starts < @ends }

// If the clocks change, this takes the reading that makes each span longest, as for a period.
pub fn TimeOff.spans(self) -> List<Span> {
  time_zone = tzdata.load(@time_zone) else panic("the zone was found when the entry was added")
  (first, last) = (on_clock(@starts), on_clock(@ends))
  @dates().map(date => {
    end = if @ends is none { last_midnight(date) } else { LocalTime { date, time: last } }
    (starts, _) = readings(time_zone, LocalTime { date, time: first })
    (_, ends) = readings(time_zone, end)
    Span { starts, ends }
  })
}

pub spec fn TimeOff.covers(self, slot: Slot) -> Bool {
  any span in @spans() { span.starts < slot.ends and slot.starts < span.ends }
}

pub spec fn is_off(slot: Slot, entries: [TimeOff]) -> Bool {
  any entry in entries { entry.covers(slot) }
}

pub spec fn is_first_to_cover(id: Text, slot: Slot, entries: [TimeOff]) -> Bool {
  any i, entry in entries {
    entry.id == id and entry.covers(slot) and every j in 0..i { not entries[j].covers(slot) }
  }
}

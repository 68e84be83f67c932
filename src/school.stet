// A school where the teacher works, and the real times of its periods.
import error
import json { Json }
import time { Date }
import tzdata
import zone { Zone }
import server/store
import ./bells { PeriodNumber, Schedule, Slot }
import ./calendar { Calendar, Cycle, CycleDay, Policy, Term, Weekday, max_term_days, weekday_of }
import ./lesson { Place }

pub type Name = Text where 1 <= it.size <= 200

pub type ZoneName = Text where tzdata.load(it) is not none, "must be an IANA time zone"

// A term's dates are kept well inside the years that times can be worked out for.
pub type TermDate = Date where 1970 <= it.year <= 9000, "must be in the years 1970 to 9000"

// Bells that replace the regular ones every week, as for an early dismissal.
pub data WeekdayBells { weekday: Weekday, bells: Schedule }

// A school, as its teacher describes it.
pub data Description is Json {
  name: Name,
  time_zone: ZoneName,
  first_day: TermDate,
  last_day: TermDate,
  weekdays: List<Weekday> = [:monday, :tuesday, :wednesday, :thursday, :friday],
  holidays: List<Date> = [],
  cycle: Cycle,
  on_closure: Policy,
  bells: Schedule,
  weekday_bells: List<WeekdayBells> = [],
}

pub type School {
  pub readonly id: Text,
  pub readonly name: Name,
  pub readonly time_zone: Text,
  pub readonly calendar: Calendar,
  bells: Schedule,
  weekday_bells: List<WeekdayBells>,
  day_bells: Map<Date, Schedule> = Map(),
}

pub School is store.Row

pub fn School.new(id: Str, described: Description) -> School {
  Description { first_day, last_day, weekdays, holidays, weekday_bells, .. } = described
  error.check(
    0 <= time.days_between(first_day, last_day) < max_term_days,
    "a term lasts from 1 to {max_term_days} days",
  )
  error.check(
    weekday_bells.all(a => weekday_bells.count(b => a.weekday == b.weekday) == 1),
    "a weekday has only one bell schedule",
  )

  term = Term { first_day, last_day, weekdays, holidays }
  School {
    id,
    name: described.name,
    time_zone: described.time_zone,
    calendar: Calendar(term, described.cycle, described.on_closure),
    bells: described.bells,
    weekday_bells,
  }
}

fn School.zone(self) -> Zone {
  tzdata.load(@time_zone) else panic("the zone was found when the school was added")
}

pub fn School.date_at(self, now: Moment) -> Date { @zone().to_local(now).date }

pub fn School.bells_on(self, date: Date) -> Schedule {
  if @day_bells.get(date) is some(special) { return special }
  weekday = weekday_of(date)
  if @weekday_bells.first_where(it => it.weekday == weekday) is some(it) {
    it.bells
  } else {
    @bells
  }
}

pub data Period { number: PeriodNumber, slot: Slot }

// A day on which the school is open.
pub data OpenDay { turn: Int, date: Date, cycle_day: CycleDay, periods: List<Period> }

pub fn OpenDay.slot(self, period: PeriodNumber) -> Slot? {
  @periods.first_where(it => it.number == period)?.slot
}

pub spec fn OpenDay.is_in(self, calendar: Calendar) -> Bool {
  calendar.falls_on(@turn, @date) and every period in @periods { period.slot.date == @date }
}

// Returns the days in order, as the closures so far have left them.
pub fn School.open_days(self) -> List<OpenDay> {
  claim every day in result { day.is_in(@calendar) }
  claim every index, day in @calendar.days {
    day.is_closed or any it in result { it.turn == @calendar.turn_at(index) }
  }

  time_zone = @zone()
  var open_days = List<OpenDay>()
  for index, found in @calendar.turns() {
    turn = found else continue
    date = @calendar.days[index].date
    periods = @bells_on(date).map(bell => {
      Period { number: bell.period, slot: bell.slot_on(date, time_zone) }
    })

    open_days.push(OpenDay { turn, date, cycle_day: @calendar.cycle_day(turn), periods })
  }

  open_days
}

// Returns when this period is, as the closures so far have left it.
pub fn School.time_of(self, place: Place) -> Slot? {
  date = @calendar.days[try @calendar.turns().find(place.turn)].date
  @bells_on(date)
    .first_where(bell => bell.period == place.period)
    .map(it => it.slot_on(date, @zone()))
}

fn School.index_of(self, date: Date) -> Int {
  @calendar.index_of(date) else fail error.not_found("that isn't a school day in this term")
}

pub spec fn School.meets_on(self, date: Date) -> Bool {
  any day in @calendar.days { day.date == date }
}

// Whether this is the school `before`, closed on this date or else open, and otherwise the same.
pub spec fn School.is_after_closure(self, before: School, date: Date, is_closed: Bool) -> Bool {
  identical(self, School { ..before, calendar: @calendar })
    and before.calendar.index_of(date) is some(index)
    and @calendar.is_after(before.calendar, index, is_closed)
}

// Whether this is the school `before`, with these bells or else its usual ones on this date.
pub spec fn School.is_after_bells(self, before: School, date: Date, bells: Schedule?) -> Bool {
  identical(self, School { ..before, day_bells: @day_bells }) and every day: Date {
    @day_bells.get(day) == if day == date { bells } else { before.day_bells.get(day) }
  }
}

// Closes the school on this date, or opens it again. It does nothing if that's so already.
pub fn School.set_closed(edit self, date: Date, is_closed: Bool) {
  claim @id == old @id and succeeds == (old self).meets_on(date)
  claim if succeeds { @is_after_closure(old self, date, is_closed) }

  index = @index_of(date)
  if not is_closed {
    @calendar.reopen(index)
  } else if not @calendar.days[index].is_closed {
    @calendar.close(index)
  }
}

// Gives one date bells of its own, as for a late start. With none, it has its usual bells again.
pub fn School.set_bells(edit self, date: Date, bells: Schedule?) {
  claim @id == old @id and succeeds == (old self).meets_on(date)
  claim if succeeds { @is_after_bells(old self, date, bells) }

  _ = @index_of(date)
  if bells is some(special) { @day_bells[date] = special } else { _ = @day_bells.swap_remove(date) }
}

// A school's term: the dates on which it meets, and which day of its cycle falls on each.
//
// The cycle is laid out once, as a row of *turns*, one for each planned day. A closure doesn't
// change that row. It changes which date each turn falls on, so a lesson that's tied to its turn
// follows the cycle.
import json { Json }
import time { Date }
import server/store

pub const max_term_days = 400

pub type Weekday = monday | tuesday | wednesday | thursday | friday | saturday | sunday

pub fn weekday_of(date: Date) -> Weekday { Weekday.all[date.weekday() - 1] }

// The name of a day in a cycle, such as "A", "3" or "monday".
pub type CycleDay = Text where 1 <= it.size <= 20

// The days are listed in order, from the one on which the term begins.
pub data Rotation { days: List<CycleDay> } where 1 <= days.size <= 30, "must have 1 to 30 days"

pub type Cycle = weekly | rotating(Rotation)
pub Cycle is Json { tag = :member("kind") }

// What a closure does: it loses that day of the cycle, or pushes it and all later ones back.
pub type Policy = skip | slide

// A rotation waits through a holiday, since it's planned, whatever the policy for closures is.
pub data Term { first_day: Date, last_day: Date, weekdays: List<Weekday>, holidays: List<Date> }

pub data Day { date: Date, planned: CycleDay, is_closed: Bool = false }

pub type Calendar { pub readonly policy: Policy, pub readonly days: List<Day> }
pub Calendar is store.Row

pub fn Calendar.new(term: Term, cycle: Cycle, policy: Policy) -> Calendar {
  require time.days_between(term.first_day, term.last_day) < max_term_days

  var days = List<Day>()
  for date in term.first_day.through(term.last_day) {
    weekday = weekday_of(date)
    if not term.weekdays.has(weekday) or term.holidays.has(date) { continue }
    planned: CycleDay = match cycle {
      :weekly => weekday.name
      :rotating(rotation) => rotation.days[days.size % rotation.days.size]
    }

    days.push(Day { date, planned })
  }

  Calendar { policy, days }
}

// The turn that falls on the day at this index, if the school is open then.
pub spec fn Calendar.turn_at(self, index: Int) -> Int {
  match @policy {
    :skip => index
    :slide => @days[..index].count(day => not day.is_closed)
  }
}

// Whether the school is open on this date, and has this turn then.
pub spec fn Calendar.falls_on(self, turn: Int, date: Date) -> Bool {
  any index, day in @days {
    day.date == date and not day.is_closed and @turn_at(index) == turn
  }
}

// Returns the turn that falls on each day, or none for a day that's closed.
pub fn Calendar.turns(self) -> List<Int?> {
  claim result.size == @days.size
  claim every i in 0..@days.size {
    match result[i] {
      none => @days[i].is_closed
      some(turn) => not @days[i].is_closed and turn == @turn_at(i)
    }
  }

  var turns = List<Int?>(), next = 0
  for index, day in @days {
    invariant turns.size == index and next == @turn_at(index)

    turns.push(if day.is_closed { none } else { next })
    if not day.is_closed or @policy is :skip { next += 1 }
  }

  turns
}

pub fn Calendar.cycle_day(self, turn: Int) -> CycleDay { @days[turn].planned }

pub fn Calendar.index_of(self, date: Date) -> Int? {
  claim match result {
    some(index) => 0 <= index < @days.size and @days[index].date == date
    none => every day in @days { day.date != date }
  }

  @days.find_where(day => day.date == date)
}

// Whether this is the calendar `before`, with the day at this index closed, or else open.
pub spec fn Calendar.is_after(self, before: Calendar, index: Int, is_closed: Bool) -> Bool {
  if not 0 <= index < @days.size or @days.size != before.days.size { return false }

  // If the school slides, each later day takes the turn before its own, until the day is reopened.
  slides = @policy is :slide and before.days[index].is_closed != is_closed
  shift = if not slides { 0 } else if is_closed { -1 } else { 1 }
  @policy == before.policy and every i, day in before.days {
    @days[i] == (if i == index { Day { ..day, is_closed } } else { day })
      and @turn_at(i) == before.turn_at(i) + (if i > index { shift } else { 0 })
  }
}

pub fn Calendar.close(edit self, index: Int) {
  require 0 <= index < @days.size, not @days[index].is_closed
  claim @is_after(old self, index, true)

  @days[index].is_closed = true
}

pub fn Calendar.reopen(edit self, index: Int) {
  require 0 <= index < @days.size
  claim @is_after(old self, index, false)

  @days[index].is_closed = false
}

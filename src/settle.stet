// Fits a teacher's lessons to their schools' calendars again, after any of those has changed.
part settle/proofs, settle/rules, settle/started, settle/zones

import time { Date }
import ./absences { Absences }
import ./bells { Slot }
import ./booking { Booking }
import ./calendar { Policy }
import ./contest { Aim, Bid, Contest, has_bid, has_no_repeats }
import ./lesson { Clash, Defeat, Lesson, Place, Reason, Status }
import ./line
import ./school { OpenDay, School }
import ./time_off { TimeOff, is_first_to_cover, is_off }
import ./timetable { Timetable }
import ./travel { Travel }

// A school's open days, by turn. A lower rank wins a clash.
data Layout { rank: Int, policy: Policy, days: Map<Int, OpenDay> }

spec fn Layout.is_of(self, id: Text, schools: [School]) -> Bool {
  school = schools.get(@rank) else return false
  calendar = school.calendar
  school.id == id
    and @policy == calendar.policy
    and every turn, day in @days { day.turn == turn and day.is_in(calendar) }
    and every index, day in calendar.days { day.is_closed or @days.has(calendar.turn_at(index)) }
}

type Found = at(Slot) | missing(Reason)

fn Layout.find(self, place: Place) -> Found {
  day = @days.get(place.turn) else return :missing(match @policy {
    :skip => :closed
    :slide => :past_term
  })

  if day.slot(place.period) is some(slot) { :at(slot) } else { :missing(:no_such_period) }
}

// What the lessons have to fit.
pub type Facts {
  schools: [School],
  layouts: Map<Text, Layout>,
  bookings: read Map<Text, Booking>,
  absences: Absences,
  now: Moment,
  change: Change,
}
  claim every id, layout in @layouts { layout.is_of(id, @schools) }

// The schools are in order of priority, highest first.
pub fn Facts.new(
  schools: [School],
  bookings: Map<Text, Booking>,
  time_off: [TimeOff],
  now: Moment,
  change: Change,
) -> Facts {
  claim identical(result.schools, schools) and identical(result.bookings, bookings)
  claim result.now == now and identical(result.change, change)
  claim identical(result.absences.entries, time_off)

  var layouts = Map<Text, Layout>()
  for rank, school in schools {
    days = Map.of(school.open_days(), day => (day.turn, day))
    layouts[school.id] = Layout { rank, policy: school.calendar.policy, days }
  }

  Facts { schools, layouts, bookings, absences: Absences(time_off), now, change }
}

fn Facts.layout(self, school: Str) -> read Layout {
  @layouts.get(school) else panic("a school is kept as long as its lessons are")
}

fn Facts.booking(self, lesson: Lesson) -> read Booking {
  @bookings.get(lesson.booking) else panic("a booking is kept as long as its lessons are")
}

// Finds the period that a lesson was booked for.
fn Facts.find_home(self, lesson: Lesson) -> Found {
  claim any school in @schools {
    school.id == lesson.school and is_true_of(result, lesson.home, school)
  }

  booking = @booking(lesson)
  found = @layout(lesson.school).find(lesson.home)
  if found is :at(slot) and not booking.covers(slot) { :missing(:outside_booking) } else { found }
}

// Returns the status that its school's calendar gives a lesson, before any clash is decided.
fn Facts.wanted_status(self, lesson: Lesson) -> Status {
  if @is_fixed(lesson) { return lesson.status }
  match lesson.status {
    :confirmed(had) => match @follow(lesson.school, had, @find_home(lesson)) {
      :at(slot) => :confirmed(slot)
      :missing(reason) => :owed(reason, had)
    }
    :rebooked(place, had) => match @follow(lesson.school, had, @layout(lesson.school).find(place)) {
      :at(slot) => :rebooked(place, slot)
      :missing(reason) => :owed(reason, had)
    }
    :owed(_, lost) => match @find_home(lesson) {
      :missing(reason) if @booking(lesson).cancelled_at is none => :owed(reason, lost)
      else => lesson.status
    }
  }
}

// The order of the timetable: lessons that have started and keep their times, then by school, and
// within a school by their places in line.
data Precedence is Ordered { is_movable: Bool, rank: Int, position: line.Position }

fn Facts.precedence(self, lesson: Lesson) -> Precedence {
  has_started = @wanted_status(lesson).slot() is some(slot)
    and slot.starts <= @now
    and @time_off_at(slot) is none
  rank = @layout(lesson.school).rank
  Precedence { is_movable: not has_started, rank, position: line.position(lesson) }
}

// Returns the lesson with a new status and defeat. The lessons are in order of precedence, so if
// it's waiting, its index is its number in line.
fn Facts.updated(
  self,
  lesson: Lesson,
  index: Int,
  take status: Status,
  take defeat: Defeat?,
) -> Lesson {
  var updated = Lesson { ..lesson, status, defeat, in_line: none }
  date = @layout(lesson.school).days.get(lesson.home.turn)?.date
  if line.is_waiting(updated, @booking(lesson), date) { updated.in_line = index }
  updated
}

// Returns the time of a lesson's own period, if it may have that.
fn Facts.wanted_home(self, lesson: Lesson) -> Slot? {
  if lesson.status is :confirmed(_) { return @wanted_status(lesson).slot() }
  if @find_home(lesson) is :at(slot) and slot.starts > @now { slot } else { none }
}

// Returns the reason, if time off keeps a lesson from this time.
fn Facts.time_off_at(self, wanted: Slot) -> Reason? {
  claim (result is not none) == @is_kept_off(wanted)
  claim if result is some(reason) {
    reason is :time_off(slot, entry)
      and slot == wanted
      and is_first_to_cover(entry, wanted, @absences.entries)
  }

  if @is_spared_older_time_off(wanted) { return none }
  :time_off(wanted, try @absences.first_covering(wanted))
}

// Returns the lessons' bids in order of right: those that have already started, then by school, and
// in one school those that keep a period before those that go back to one.
fn Facts.bids(self, lessons: [Lesson]) -> List<Bid> {
  claim has_no_repeats(result)
  claim every bid in result { @is_true_bid(bid, lessons) }
  claim every index, lesson in lessons { @has_bids_of(result, lesson, index) }
  claim @is_in_order_of_right(result)

  var keeping = List<Bid>(), returning = List<Bid>()
  for index, lesson in lessons {
    invariant every bid in keeping { bid.lesson < index and @is_true_bid(bid, lessons) }
    invariant every bid in returning { bid.lesson < index and @is_true_bid(bid, lessons) }
    invariant every i in 0..index { @has_bids_of(keeping + returning, lessons[i], i) }
    invariant has_no_repeats(keeping) and has_no_repeats(returning)
    invariant every bid in returning {
      bid.aim is :home and lessons[bid.lesson].status is not :confirmed(_)
    }

    invariant every bid in keeping {
      bid.aim is :replacement or lessons[bid.lesson].status is :confirmed(_)
    }

    Lesson { school, status, .. } = lesson
    if @wanted_status(lesson) is :rebooked(_, slot) {
      is_barred = @time_off_at(slot) is not none
      is_in_place = status.slot() == slot and not is_barred
      keeping.push(Bid { lesson: index, aim: :replacement, school, slot, is_in_place, is_barred })
    }

    slot = @wanted_home(lesson) else continue
    lost_to = if lesson.defeat is some(it) and it.wanted == slot { copy it.winners } else { [] }
    is_barred = @time_off_at(slot) is not none
    is_in_place = status == :confirmed(slot) and not is_barred
    bid = Bid { lesson: index, aim: :home, school, slot, is_in_place, is_barred, lost_to }
    if status is :confirmed(_) { keeping.push(bid) } else { returning.push(bid) }
  }

  (keeping + returning).sorted_by(bid => (bid.slot.starts > @now, @layout(bid.school).rank))
}

// Returns the clash with the first of these bids, if there are any.
fn clash_with(winners: [Int], contest: Contest, lessons: [Lesson], wanted: Slot) -> Reason? {
  winner = contest.bids[try winners.first()]
  :clash(Clash { wanted, with_lesson: lessons[winner.lesson].id })
}

// Returns the status that its calendar gives the lesson at this index, unless that's a replacement
// which it has lost. Its bid for its own period is yet to be counted.
fn Facts.status_before_home_bid(self, lessons: [Lesson], index: Int, contest: Contest) -> Status {
  require 0 <= index < lessons.size
  proved require contest.is_decided() and @has_bids_of(contest.bids, lessons[index], index)

  status = @wanted_status(lessons[index])
  :rebooked(_, wanted) = status else return status
  why = @time_off_at(wanted)
    else clash_with(contest.winners(index, :replacement), contest, lessons, wanted)
  if why is some(reason) { :owed(reason, lessons[index].status.listed_at()) } else { status }
}

// Decides the status of a lesson whose own period is at `home`, given the one that it `had` before
// the change, and `why` it can't have that period, if it can't. The first answer that applies wins.
fn final_status(had: Status, so_far: Status, home: Slot, why: Reason?) -> Status {
  // It keeps its replacement while it can.
  if so_far is :rebooked(_, _) { return so_far }

  // It takes its own period if nothing is in the way.
  reason = why else return :confirmed(home)

  // If it has just lost a replacement, it says why it lost that.
  if had is :rebooked(_, _) { return so_far }

  :owed(reason, had.listed_at())
}

// Returns the lesson at this index as the contest leaves it.
fn Facts.outcome(self, lessons: [Lesson], index: Int, contest: Contest) -> Lesson {
  require 0 <= index < lessons.size
  proved require contest.is_decided() and @has_bids_of(contest.bids, lessons[index], index)
  proved require every bid in contest.bids { @is_true_bid(bid, lessons) }

  claim has_what_it_won(result, index, contest)
  claim result.id == lessons[index].id
  claim is_on_calendar(result, @schools)
  claim if result.status.slot() is some(slot) {
    slot.starts > @now
      or (lessons[index].status.slot() is some(had)
        and may_keep(lessons[index].school, had, slot, @change, @now))
  }

  claim @is_on_time(result)
  claim @keeps_to_new_bells(result)
  claim @keeps_time_off(result)

  lesson = lessons[index]
  so_far = @status_before_home_bid(lessons, index, contest)
  prove is_on_calendar(Lesson { ..lesson, status: so_far }, @schools)
  wanted = @wanted_home(lesson) else return @updated(lesson, index, so_far, none)
  prove is_on_calendar(Lesson { ..lesson, status: :confirmed(wanted) }, @schools)

  // One that has a replacement, or is in time off, loses no new clash. Its old ones still stand.
  time_off = @time_off_at(wanted)
  winners = if so_far is :rebooked(_, _) or time_off is not none {
    contest.standing_winners(index, :home)
  } else {
    contest.winners(index, :home)
  }

  why = time_off else clash_with(winners, contest, lessons, wanted)
  status = final_status(lesson.status, so_far, wanted, why)
  if why is none { return @updated(lesson, index, status, none) }
  defeat = Defeat { wanted, winners: winners.map(it => contest.bids[it].slot.starts) }
  @updated(lesson, index, status, defeat)
}

// Moves each lesson to where its period is now. Owed lessons compete for their own periods along
// with the rest, and each that ends up with no time is owed.
pub fn settle(lessons: [Lesson], travel: Travel, facts: Facts) -> Timetable {
  // No lesson is lost, and none is doubled.
  claim is_permutation(ids(result.lessons), ids(lessons))
  claim identical(result.travel, travel)

  // The contest's winners never clash, so the panic below is never reached.
  claim Timetable.add never returned false

  claim facts.is_fair(lessons, result)
  claim gives_no_past_time(result.lessons, lessons, facts.change, facts.now)
  claim every lesson in result.lessons { facts.is_on_time(lesson) }
  claim every lesson in result.lessons { facts.keeps_to_new_bells(lesson) }
  claim every lesson in result.lessons { facts.keeps_time_off(lesson) }
  claim every lesson in result.lessons { is_on_calendar(lesson, facts.schools) }

  in_order = lessons.sorted_by(lesson => facts.precedence(lesson))
  contest = Contest(facts.bids(in_order), travel)
  var timetable = Timetable(travel)
  for done in 0..in_order.size {
    invariant timetable.lessons.size == done
    invariant every i in 0..done {
      facts.outcome(in_order, i, contest) returns _
        and facts.outcome(in_order, i, contest) == timetable.lessons[i]
    }

    lesson = facts.outcome(in_order, done, contest)
    prove every i in 0..done { fit(travel, lesson, timetable.lessons[i]) } by {
      winners_fit(contest, travel, lesson, done, timetable.lessons[i], i)
    }

    if not timetable.add(lesson) { panic("the winning bids don't clash") }
  }

  // The lemmas below only need to know this of the contest.
  prove facts.has_settled(in_order, contest, timetable)
  prove every i in 0..in_order.size {
    facts.is_fair_to(in_order[i], timetable.lessons[i], timetable)
  } by {
    outcome_is_fair(facts, in_order, contest, timetable, i)
  }

  proof fair_in_any_order(facts, lessons, in_order, timetable)
  prove ids(timetable.lessons) == ids(in_order)
  timetable
}

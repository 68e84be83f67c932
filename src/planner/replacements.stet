// Finding another period for a lesson that's owed.
part of planner

// Returns the index of an owed lesson at this school.
fn Planner.owed_index(self, school: Str, id: Str) -> Int {
  index = @timetable.lessons.find_where(lesson => lesson.id == id and lesson.school == school)
    else fail error.not_found()
  if @timetable.lessons[index].status is not :owed(_, _) {
    fail error.conflict("that lesson isn't owed", code: "not_owed")
  }

  index
}

pub data Offer { place: Place, slot: Slot }

// Returns the earliest periods at its school in which an owed lesson could be taught.
pub fn Planner.offers(
  self,
  school: Text,
  lesson: Str,
  from: Date?,
  limit: Int,
  now: Moment,
) -> List<Offer> {
  claim if succeeds {
    every offer in result {
      offer.slot.starts > now
        and @timetable.is_free(school, offer.slot)
        and not is_off(offer.slot, @time_off)
    }
  }

  _ = @owed_index(school, lesson)
  absences = Absences(@time_off)
  var offers = List<Offer>()
  for day in @school(school).open_days() {
    if from is some(first) and day.date < first { continue }
    for period in day.periods {
      if offers.size >= limit { return offers }
      if period.slot.starts <= now or absences.covers(period.slot) { continue }
      if @timetable.is_free(school, period.slot) {
        offers.push(Offer {
          place: Place { turn: day.turn, period: period.number },
          slot: period.slot,
        })
      }
    }
  }

  offers
}

// Gives an owed lesson a replacement period at its school, and returns the lesson.
pub fn Planner.rebook(
  edit self,
  school: Str,
  id: Str,
  date: Date,
  period: PeriodNumber,
  now: Moment,
) -> Lesson {
  // Only a lesson that was owed gets a replacement, which is still to come. No other lesson
  // changes.
  claim identical(self, Planner { ..old self, timetable: @timetable })
  claim @timetable.lessons.size == (old @timetable).lessons.size
  claim every i, before in (old @timetable).lessons {
    after = @timetable.lessons[i]
    after == before
      or (succeeds
        and after == result
        and after.id == id
        and before.id == id
        and before.status is :owed(_, _))
  }

  claim if succeeds {
    result.status is :rebooked(_, slot) and slot.starts > now and @timetable.lessons.has(result)
  }

  index = @owed_index(school, id)
  no_period = error.conflict("the school has no such period still to come", code: "no_periods")
  days = @school(school).open_days()
  day = days.first_where(it => it.date == date) else fail no_period
  slot = day.slot(period) else fail no_period
  if slot.starts <= now { fail no_period }
  replacement: Status = :rebooked(Place { turn: day.turn, period }, slot)
  if Absences(@time_off).covers(slot) or not @timetable.give_time(index, replacement) {
    fail error.conflict("the teacher isn't free then", code: "clash")
  }

  @timetable.lessons[index]
}

// A school's bell schedules, which turn a period on a date into real times.
import json { Json }
import time { Date, TimeOfDay }
import zone { LocalTime, Zone }

pub type PeriodNumber = Int where 0 <= it <= 99

// When a period starts and ends, on the school's own clock.
pub data Bell { period: PeriodNumber, starts: TimeOfDay, ends: TimeOfDay }
  where starts < ends, "must end after it starts"

pub Bell is Json

pub type Schedule = List<Bell>
  where it.size <= 20 and is_in_order(it),
    "must list up to 20 different periods in order, with no overlap"

fn is_in_order(bells: [Bell]) -> Bool {
  for i, bell in bells {
    if bells[..i].any(earlier => earlier.period == bell.period or earlier.ends > bell.starts) {
      return false
    }
  }

  true
}

// A period's real times. The date is the one on the school's own calendar.
pub data Slot { date: Date, starts: Moment, ends: Moment } where starts < ends

// If the clocks change during a period, this takes the reading that makes it longest, so that
// nothing else is booked over it.
pub fn Bell.slot_on(self, date: Date, time_zone: Zone) -> Slot {
  (starts, _) = readings(time_zone, LocalTime { date, time: @starts })
  (_, ends) = readings(time_zone, LocalTime { date, time: @ends })
  Slot { date, starts, ends }
}

// The earliest and the latest moment that a time on the wall could mean.
pub fn readings(time_zone: Zone, wall: LocalTime) -> (Moment, Moment) {
  match time_zone.to_moment(wall) {
    :unique(moment) => (moment, moment)
    :ambiguous(earlier, later) | :skipped(earlier, later) => (earlier, later)
  }
}

// The steps that the model can take, and ways to generate many of them.
import random
import ./model { Bell, DayKind, DayNumber, Hours, Site }

pub type Step =
  | book(Site, DayNumber, Bell, is_short: Bool)
  | extend(u16, DayNumber, skip_clashes: Bool)
  | close(Site, DayNumber)
  | reopen(Site, DayNumber)
  | set_bells(Site, DayNumber, DayKind)
  | remove(Site, cancels_first: Bool)
  | rebook(u8, DayNumber, Bell)
  | cancel(u16)
  | set_travel(Site, Site, u8)
  | put_first(Site)
  | wait(u8)
  | take_off(DayNumber, Hours, is_weekly: Bool)
  | give_back(u8)

// Generated steps are few and far apart, so these crowd many into the first week.
pub fn crowded_steps(seed: u64) -> List<Step> {
  var rng = random.new(seed), steps = List<Step>()
  for _ in 0..70 {
    (site, other) = (Site.all[rng.below(4)], Site.all[rng.below(4)])
    (day, period, choice) = (rng.below(5), 1 + rng.below(3), u8(rng.below(100)))
    steps.push(match rng.below(23) {
      0..=4 => :book(site, day, period, choice < 80)
      5..=8 => :close(site, day)
      9..=11 => :reopen(site, day)
      12..=14 => :set_bells(site, day, DayKind.all[rng.below(3)])
      15 | 16 => :rebook(choice, day, period)
      17 | 18 => :set_travel(site, other, choice)
      19 | 20 => :put_first(site)
      21 => :remove(site, choice < 80)
      else => if choice < 50 { :cancel(choice) } else { :wait(choice) }
    })
  }

  steps
}

// Takes time off between the steps, and gives it back a little more often, so that it seldom fills
// the week.
pub fn with_time_off(steps: [Step], seed: u64) -> List<Step> {
  var rng = random.new(~seed), mixed = List<Step>()
  for step in steps {
    mixed.push(step)
    match rng.below(14) {
      0..=1 => mixed.push(:take_off(rng.below(5), Hours.all[rng.below(5)], rng.below(4) == 0))
      2..=4 => mixed.push(:give_back(u8(rng.below(100))))
      else => {}
    }
  }

  mixed
}

// Extends bookings between the steps.
pub fn with_extensions(steps: [Step], seed: u64) -> List<Step> {
  var rng = random.new(seed ^ 1), mixed = List<Step>()
  for step in steps {
    mixed.push(step)
    if rng.below(2) == 0 {
      mixed.push(:extend(u16(rng.below(1_000)), rng.below(10), rng.below(4) > 0))
    }
  }

  mixed
}

// A slow model of four schools and a teacher. It works out days and times by itself, in plain
// numbers, and calls nothing of the code's for that.
import json
import ../bells { Schedule, Slot }
import ../lesson { Lesson, Place }
import ../samples { alternating, at, described, march, short_wednesdays, six_days, weekly }
import ../school { School }

pub table Site | cycle: Str  | day_names: Str                             | slides: Bool {
  alder        | alternating | "A B"                                      | true
  birch        | six_days    | "1 2 3 4 5 6"                              | true
  aspen        | alternating | "A B"                                      | false
  cedar        | weekly      | "monday tuesday wednesday thursday friday" | false
}

// Each term has 20 school days, which are numbered from 0. The steps mostly use the first ten.
pub type DayNumber = Int where 0 <= it < 10
pub type Bell = Int where 1 <= it <= 3
pub type DayKind = usual | late_start | half_day

// The hours of time off, and the same in minutes after midnight. Some only touch a period.
pub table Hours | fields: Str                        | starts: Int | ends: Int {
  all_day       | ""                                 | 0           | 1440
  early         | `,"ends":"08:30"`                  | 0           | 510
  gap           | `,"starts":"08:50","ends":"09:00"` | 530         | 540
  second        | `,"starts":"09:20","ends":"09:31"` | 560         | 571
  late          | `,"starts":"09:50"`                | 590         | 1440
}

pub fn day_of_march(day: Int) -> Int { 1 + day / 5 * 7 + day % 5 }

pub fn Site.day_name(self, turn: Int) -> Text {
  names = @day_names.words().list()
  names[turn % names.size]
}

pub fn site_of(lesson: Lesson) -> Site { Site.from_name(lesson.school) else panic("not a site") }

const late_bells = `[{"period":1,"starts":"08:30","ends":"09:20"},{"period":2,"starts":"09:30","ends":"10:20"},{"period":3,"starts":"10:50","ends":"11:40"}]`

const half_day_bells =
  `[{"period":1,"starts":"08:00","ends":"08:20"},{"period":2,"starts":"08:40","ends":"09:00"}]`

pub fn DayKind.bells(self) -> Schedule? {
  match self {
    :usual => none
    :late_start => json.decode<Schedule>(late_bells)
    :half_day => json.decode<Schedule>(half_day_bells)
  }
}

pub fn Site.school(self) -> School {
  more = if self is :birch { short_wednesdays } else { "" }
  School(@name, described(@cycle, if @slides { "slide" } else { "skip" }, more))
}

// A clash that's been decided: the loser's own period, and the time that the winner has.
pub data Decision { loser: Text, wanted: Slot, winner: Text, taken: Slot }

// It's on this day, and if it's weekly, on the same weekday for the rest of the term.
pub data Leave { id: Text, day: Int, hours: Hours, is_weekly: Bool }

pub fn Leave.covers(self, slot: Slot) -> Bool {
  for day in @day..(if @is_weekly { 20 } else { @day + 1 }) by 5 {
    midnight = at(day_of_march(day), "00:00") - if day >= 10 { 1h } else { 0s }
    (starts, ends) = (midnight + 1m * @hours.starts, midnight + 1m * @hours.ends)
    if max(starts, slot.starts) < min(ends, slot.ends) { return true }
  }

  false
}

pub type Model {
  pub now: Moment = at(1, "05:00"),
  pub ranking: List<Site> = Site.all.map(site => site),
  pub closed: Set<(Site, Int)> = Set(),
  pub day_kinds: Map<(Site, Int), DayKind> = Map(),
  pub travel: Map<(Site, Site), (Int, Moment)> = Map(),
  // The first and last days, and any cancellation.
  pub bookings: Map<Text, (Int, Int, Moment?)> = Map(),
  pub ids: Set<Text> = Set(),
  pub decisions: List<Decision> = [],
  // The periods that each booking's extensions skipped, where no lesson has been confirmed since.
  pub skipped: Set<(Text, Site, Place)> = Set(),
  // The lessons that are waiting for their own periods. The lowest number is served first.
  pub waiting: Map<Text, Int> = Map(),
  pub steps_taken: Int = 0,
  pub leaves: List<Leave> = [],
  pub leaves_taken: Int = 0,
}

pub fn Model.leave_at(self, slot: Slot) -> Text? { @leaves.first_where(it => it.covers(slot))?.id }

pub fn Model.is_off(self, slot: Slot) -> Bool { @leave_at(slot) is not none }

// Birch has one short period on Wednesdays. A late start has all three, half an hour later. A half
// day has two short ones.
pub fn Model.bell_times(self, site: Site, day: Int, period: Int) -> Slot? {
  // When each period starts, in minutes after 08:00, and how long they last.
  (bells, length): (List<Int>, Duration) = match @day_kinds.get((site, day)) else :usual {
    :late_start => ([30, 90, 170], 50m)
    :half_day => ([0, 40], 20m)
    :usual if site is :birch and day % 5 == 2 => ([0], 30m)
    :usual => ([0, 60, 140], 50m)
  }

  summer_time = if day >= 10 { 1h } else { 0s }
  minutes = try bells.get(period - 1)
  starts = at(day_of_march(day), "08:00") + 1m * minutes - summer_time
  Slot { date: march(day_of_march(day)), starts, ends: starts + length }
}

// Lives through the term, as the school would, and returns each open day with its turn.
pub fn Model.open_days(self, site: Site) -> List<(Int, Int)> {
  var days = List<(Int, Int)>(), turn = 0
  for day in 0..20 {
    is_closed = @closed.has((site, day))
    if not is_closed { days.push((day, turn)) }
    if not (is_closed and site.slides) { turn += 1 }
  }

  days
}

pub fn Model.slot(self, site: Site, place: Place) -> Slot? {
  days = @open_days(site)
  (day, _) = try days.first_where(it => it.1 == place.turn)
  @bell_times(site, day, place.period)
}

pub fn Model.home(self, lesson: Lesson) -> Slot? {
  slot = try @slot(site_of(lesson), lesson.home)
  (first, last, cancelled) = @bookings[lesson.booking]
  if cancelled is some(moment) and slot.starts > moment { return none }
  if day_of_march(first) <= slot.date.day <= day_of_march(last) { slot } else { none }
}

// Where a lesson that has a time ought to be. If bells keep the start of one that's begun, they may
// only end it sooner, and only while it's under way.
pub fn Model.due(self, lesson: Lesson) -> Slot? {
  period = if lesson.status is :rebooked(place, _) {
    @slot(site_of(lesson), place)
  } else {
    @home(lesson)
  }

  has = lesson.status.slot() else return period
  rung = try period
  if has.starts > @now or has.starts != rung.starts { return rung }
  if has.ends <= @now { has } else { Slot { ..has, ends: min(has.ends, rung.ends) } }
}

fn Model.too_close(self, site: Site, slot: Slot, other_site: Site, taken: Slot) -> Bool {
  unset = if site == other_site { 0 } else { 12 * 60 }
  (minutes, since) = @travel.get((site, other_site)) else (unset, Moment.epoch())
  later_start = max(slot.starts, taken.starts)
  later_start - min(slot.ends, taken.ends) < if later_start > since { 1m * minutes } else { 0s }
}

pub fn Model.clashes(self, site: Site, slot: Slot, other: Lesson) -> Bool {
  other.status.slot() is some(taken) and @too_close(site, slot, site_of(other), taken)
}

pub fn Model.is_free(self, site: Site, slot: Slot, lessons: [Lesson]) -> Bool {
  slot.starts > @now and not @is_off(slot) and not lessons.any(other => @clashes(site, slot, other))
}

pub fn Model.rank(self, lesson: Lesson) -> Int {
  @ranking.find(site_of(lesson)) else panic("unranked")
}

// Whether `other` has a time that keeps the lesson from this one, and the better right to it.
pub fn Model.beats(self, other: Lesson, lesson: Lesson, wanted: Slot) -> Bool {
  taken = other.status.slot() else return false
  @clashes(site_of(lesson), wanted, other)
    and (taken.starts <= @now
      or @rank(other) <= @rank(lesson)
      or @decisions.has(Decision { loser: lesson.id, wanted, winner: other.id, taken }))
}

// Returns the clashes that stand after a change. Each owed lesson has lost to all that beat it, and
// one that has a replacement, or is in time off, has still lost to those that it lost to before.
pub fn Model.decide(self, lessons: [Lesson]) -> List<Decision> {
  var decisions = List<Decision>()
  for lesson in lessons {
    wanted = @home(lesson) else continue
    if lesson.status is :confirmed(_) or wanted.starts <= @now { continue }
    for other in lessons.filter(it => @beats(it, lesson, wanted)) {
      taken = other.status.listed_at()
      decision = Decision { loser: lesson.id, wanted, winner: other.id, taken }
      is_competing = lesson.status is :owed(_, _) and not @is_off(wanted)
      if is_competing or @decisions.has(decision) { decisions.push(decision) }
    }
  }

  decisions
}

pub fn with_id(lessons: [Lesson], id: Str) -> Lesson {
  lessons.first_where(it => it.id == id) else panic("no such lesson")
}

// All of a teacher's lessons. Only this module can change them, and it never lets two clash.
import server/store
import ./bells { Slot }
import ./lesson { Defeat, Lesson, Reason, Status }
import ./travel { Travel }

pub const max_lessons = 5_000

pub type Timetable { pub readonly travel: Travel, pub readonly lessons: List<Lesson> = [] }
  // The teacher can get from each lesson that has a time to every later one.
  // allow(slow-guard): a planner has at most `max_lessons`.
  claim every i in 0..@lessons.size {
    every j in 0..i { can_teach_both(@travel, @lessons[i], @lessons[j]) }
  }

  claim every method { identical(@travel, old @travel) }

pub Timetable is store.Row {
  version = 2

  fn upgrade(take old: TimetableV1) -> Timetable {
    lessons = old.lessons.map(lesson => Lesson { ..lesson, defeat: old.defeat_of(lesson) })
    Timetable { travel: old.travel, lessons }
  }
}

// A timetable from before lessons had a `defeat`, so their reasons are all that's known of a clash.
type TimetableV1 { travel: Travel, lessons: List<Lesson> = [] }
  // allow(slow-guard): a planner has at most `max_lessons`.
  claim every i in 0..@lessons.size {
    every j in 0..i { can_teach_both(@travel, @lessons[i], @lessons[j]) }
  }

pub TimetableV1 is store.Row

fn TimetableV1.defeat_of(self, lesson: Lesson) -> Defeat? {
  :owed(:clash(clash), _) = lesson.status else return none
  winner = try @lessons.first_where(it => it.id == clash.with_lesson)
  taken = try winner.status.slot()
  Defeat { wanted: clash.wanted, winners: [taken.starts] }
}

pub fn Timetable.new(take travel: Travel = Travel()) -> Timetable { Timetable { travel } }

// The store runs this on every pair of lessons, so it asks `is_in_time`, which is proved to agree
// with `gap_needed` and seldom has to look a journey up.
spec fn can_teach_both(travel: Travel, a: Lesson, b: Lesson) -> Bool {
  match (a.status.slot(), b.status.slot()) {
    (some(x), some(y)) => travel.is_in_time(a.school, x.ends, b.school, y.starts)
      or travel.is_in_time(b.school, y.ends, a.school, x.starts)
    else => true
  }
}

// Whether this lesson keeps the teacher from being at this school at this time. Settling asks it of
// every pair of lessons, so it's inline.
inline fn Timetable.is_obstacle(self, other: Lesson, school: Text, slot: Slot) -> Bool {
  other.status.slot() is some(taken) and @travel.is_clash(school, slot, other.school, taken)
}

pub fn Timetable.is_free(self, school: Text, slot: Slot) -> Bool {
  not @lessons.any(other => @is_obstacle(other, school, slot))
}

pub fn Timetable.obstacles(self, school: Text, slot: Slot) -> List<Lesson> {
  @lessons.filter(other => @is_obstacle(other, school, slot))
}

// Returns false, and changes nothing, if the lesson would clash with another.
pub fn Timetable.add(edit self, take lesson: Lesson) -> Bool {
  claim result == every other in old @lessons { can_teach_both(@travel, lesson, other) }
  claim @lessons == if result { old @lessons + [lesson] } else { old @lessons }

  if lesson.status.slot() is some(slot) and not @is_free(lesson.school, slot) { return false }

  @lessons.push(lesson)
  true
}

// Gives an owed lesson this status. Returns false, and changes nothing, if it would then clash.
pub fn Timetable.give_time(edit self, index: Int, take status: Status) -> Bool {
  require 0 <= index < @lessons.size, @lessons[index].status is :owed(_, _)
  claim @lessons.size == (old @lessons).size
  claim every i, before in old @lessons {
    @lessons[i] == if result and i == index { Lesson { ..before, status } } else { before }
  }

  if status.slot() is some(slot) and not @is_free(@lessons[index].school, slot) { return false }

  @lessons[index].status = status
  true
}

// Records what keeps a lesson from its own period. Only an owed one shows the reason.
pub fn Timetable.keep_from_period(edit self, index: Int, take reason: Reason, take defeat: Defeat) {
  require 0 <= index < @lessons.size

  edit lesson = @lessons[index]
  if lesson.status is :owed(_, lost) { lesson.status = :owed(reason, lost) }
  lesson.defeat = defeat
}

// Gives an owed lesson its number among those that are waiting.
pub fn Timetable.put_in_line(edit self, index: Int, number: Int) {
  require 0 <= index < @lessons.size

  @lessons[index].in_line = number
}

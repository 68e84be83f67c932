import ./lesson { Clash, Place }
import ./samples { march }
import ./travel { Journey }

// A lesson on March 1, between these minutes of the day.
fn lesson_at(school: Str, starts: Int, ends: Int) -> Lesson {
  midnight = march(1).start_of_day()
  slot = Slot { date: march(1), starts: midnight + 1m * starts, ends: midnight + 1m * ends }
  home = Place { turn: 0, period: 1 }
  Lesson { id: "{school} {starts}", school, booking: "b", home, status: :confirmed(slot) }
}

// Alder is 30 minutes from Birch, and has a lesson from minute 800 to 850.
fn with_one_lesson(since: Moment = Moment.epoch()) -> Timetable {
  var travel = Travel()
  travel.set("alder", "birch", Journey { minutes: 30, since })
  Timetable { travel, lessons: [lesson_at("alder", 800, 850)] }
}

fn fits(take timetable: Timetable, lesson: Lesson) -> Bool { timetable.add(lesson) }

test "lessons at one school may touch, but not overlap" {
  expect fits(with_one_lesson(), lesson_at("alder", 850, 900))
  expect fits(with_one_lesson(), lesson_at("alder", 750, 800))
  expect not fits(with_one_lesson(), lesson_at("alder", 849, 900))
  expect not fits(with_one_lesson(), lesson_at("alder", 810, 820))
  expect not fits(with_one_lesson(), lesson_at("alder", 700, 900))
}

test "a lesson at another school leaves the travel time, to the minute, on either side" {
  expect fits(with_one_lesson(), lesson_at("birch", 880, 900))
  expect not fits(with_one_lesson(), lesson_at("birch", 879, 900))
  expect fits(with_one_lesson(), lesson_at("birch", 700, 770))
  expect not fits(with_one_lesson(), lesson_at("birch", 700, 771))
}

test "a journey with no time set is taken to need twelve hours" {
  expect fits(with_one_lesson(), lesson_at("cedar", 0, 80))
  expect not fits(with_one_lesson(), lesson_at("cedar", 0, 81))
}

test "a travel time doesn't apply to lessons that started before it was set" {
  timetable = with_one_lesson(since: march(1).start_of_day() + 860m)
  expect fits(timetable, lesson_at("birch", 860, 900))
  expect not fits(timetable, lesson_at("birch", 861, 900))
  expect not fits(timetable, lesson_at("birch", 849, 900))
}

test "a clash that was saved before lessons had a defeat still stands" {
  (winner, loser) = (lesson_at("alder", 800, 850), lesson_at("birch", 820, 870))
  wanted = loser.status.listed_at()
  owed = Lesson { ..loser, status: :owed(:clash(Clash { wanted, with_lesson: winner.id }), wanted) }
  defeat = Defeat { wanted, winners: [winner.status.listed_at().starts] }
  upgraded = Timetable.upgrade(TimetableV1 { travel: Travel(), lessons: [winner, owed] })
  expect upgraded.lessons == [winner, Lesson { ..owed, defeat }]
}

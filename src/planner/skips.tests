// Dates that an extension skips.
import ../bystanders
import ../views

test "an extension's owed lesson names the lesson in its way that has the better right" {
  var planner = with_skip(has_cedar: true)
  shown = views.lesson_views(planner, planner.timetable.lessons.filter(it => it.school == "alder"))
  expect shown[0].owed?.gave_way_to == "cedar thursday 3 4-4"

  // The skip decided the clash with Elm too.
  planner.cancel("cedar", "cedar thursday 3 4", early)
  expect planner.at("alder") == "3/2:clash 8/2" and planner.at("elm") == "4/1"
}

test "a change at one school leaves another's skip, unless a lesson is confirmed in its period" {
  before = with_skip(has_cedar: false)
  var planner = copy before
  planner.skipped = Set()
  expect bystanders.differs_only_at("alder", before, planner)
  expect not bystanders.differs_only_at("elm", before, planner)
  expect not bystanders.differs_only_at("elm", planner, before)
  planner.cancel("elm", "elm thursday 1 4", early)
  expect bystanders.differs_only_at("elm", before, planner)
}

// Removing a school.
import ../samples { at }

test "removing a school doesn't confirm a lesson that the teacher can't reach from it" {
  // Cedar's lesson ends at 08:50, and Elm's starts at 09:00, an hour away.
  var planner = planner_of("cedar elm")
  planner.set_travel("cedar", "elm", 10, early)
  planner.ask("cedar", "friday", 1, 5, 5)
  planner.ask("elm", "friday", 2, 5, 5)
  planner.set_travel("cedar", "elm", 60, early)
  expect planner.remove_school("cedar", at(5, "08:55")) fails error.Error { status: 409, .. }
  expect planner.at("elm") == "5/2:clash"
}

test "a lesson isn't displaced for one that only a school's early removal would free" {
  var planner = planner_of("cedar elm fir")
  planner.ask("elm", "friday", 2, 5, 5)
  planner.close("elm", 5)
  planner.set_travel("cedar", "fir", 0, early)
  planner.ask("cedar", "friday", 1, 5, 5)
  planner.ask("fir", "friday", 3, 5, 5)
  planner.reopen("elm", 5)
  expect planner.remove_school("cedar", at(5, "08:55")) fails error.Error { status: 409, .. }
  planner.remove_school("cedar", at(5, "20:50"))
  expect planner.at("elm") == "5/2:clash" and planner.at("fir") == "5/3"
}

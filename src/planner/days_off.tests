// The teacher's time off.
import ../samples { at, day_off, hours }

// Elm's period 2 on the 5th has lost to Cedar's period 1, and Elm has since been ranked first.
fn with_decided_clash() -> Planner {
  var planner = planner_of("cedar elm")
  planner.ask("elm", "friday", 2, 5, 5)
  planner.close("elm", 5)
  planner.ask("cedar", "friday", 1, 5, 5)
  planner.reopen("elm", 5)
  planner.rank("elm cedar")
  planner
}

test "a clash outlasts time off that covers only its loser" {
  var planner = with_decided_clash()
  planner.take_off("off", 5, hours("09:00", "10:00"))
  if each(false, true) { planner.close("elm", 9) }
  expect planner.at("elm") == "5/2:time_off" and planner.at("cedar") == "5/1"
  planner.remove_time_off("off", early)
  expect planner.at("elm") == "5/2:clash" and planner.at("cedar") == "5/1"
}

test "a clash ends when time off displaces its winner" {
  var planner = with_decided_clash()
  planner.take_off("off", 5, hours("08:00", each("09:00", "10:00")))
  planner.remove_time_off("off", early)
  expect planner.at("elm") == "5/2" and planner.at("cedar") == "5/1:clash"
}

test "a lesson loses no new clash while it's in time off" {
  var planner = planner_of("cedar elm")
  planner.ask("elm", "friday", 2, 5, 5)
  planner.take_off("off", 5, hours("09:00", "10:00"))
  planner.ask("cedar", "friday", 1, 5, 5)
  planner.close("elm", 9)
  planner.rank("elm cedar")
  planner.remove_time_off("off", early)
  expect planner.at("elm") == "5/2" and planner.at("cedar") == "5/1:clash"
}

test "a replacement in time off gives way to its lesson's own period, if that's free" {
  var planner = planner_of("cedar")
  planner.ask_and_close("cedar")
  planner.rebook_first("cedar", 8, 1)
  planner.reopen("cedar", 5)
  planner.take_off("off", 8)
  expect planner.at("cedar") == "5/1"
}

test "a started replacement that time off takes goes behind a lesson that's waiting" {
  var planner = planner_of("cedar")
  planner.ask_and_close("cedar")
  planner.rebook_first("cedar", 1, 1)
  planner.reopen("cedar", 5)
  planner.ask("cedar", "friday", 1, 4, 5)
  planner.take_off("friday", 5)
  planner.add_time_off(day_off("monday", 1), true, at(1, "08:10"))
  planner.remove_time_off("friday", at(1, "08:10"))
  expect planner.at("cedar") == "1/1:clash 5/1"
}

test "a journey may run through time off" {
  var planner = planner_of("cedar elm")
  planner.set_travel("cedar", "elm", 90, early)
  planner.take_off("off", 5, hours("08:50", "10:20"))
  planner.ask("cedar", "friday", 1, 5, 5)
  planner.ask("elm", "friday", 3, 5, 5)
  expect planner.at("cedar") == "5/1" and planner.at("elm") == "5/3"
}

test "a teacher has at most 200 entries of time off" {
  var planner = Planner()
  for number in 0..200 { planner.take_off("off {number}", 5) }
  expect planner.take_off("more", 5) fails error.Error {
    status: 409,
    code: "too_much_time_off",
    ..,
  }

  planner.remove_time_off("off 7", early)
  planner.take_off("more", 5)
}

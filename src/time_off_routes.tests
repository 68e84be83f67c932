// Scenes in which the teacher takes time off.
import tasks
import server/scenarios { TestClient, kill, start, wait }
import ./helpers { book, listing, put_in_office, replace_lesson, sign_up, with_server }
import ./samples { at, hours, march, time_off_json }
import ./town { Town }
import ./views { LessonView, OwedView }

with scenarios

// The lessons that were moved, displaced and restored.
fn report(reply: scenarios.Reply) -> Text {
  ["moved", "displaced", "restored"].map(field => listing(reply, field)).join("|")
}

// Why the school's one owed lesson is owed, as this client sees it.
fn owed_at(client: TestClient, school: Str) -> OwedView {
  reply = client.get("/schools/{school}/lessons?status=owed")
  expect reply.int_at("lessons.size") == 1
  json.decode<OwedView>(reply.json_at("lessons.0.owed"))
}

fn Town.owed_art(self) -> OwedView { owed_at(@ann, @cedar) }

const flu = `,"note":"Flu"`

test "time off makes its lessons owed, outlasts a restart, and gives them back when it's removed" {
  with_server(() => {
    town = Town()
    Town { ann, alder, .. } = town
    added = town.take_off(3, 4, flu)
    expect report(added) == "|3/1:time_off 4/1:time_off|"
    for index in 0..2 {
      expect added.text_at("displaced.{index}.owed.gave_way_to") == added.text_at("id")
    }

    expect ann.get("/schools/{alder}/days").text_at("days.2.cycle_day") == "A"
    physics = added.text_at("displaced.0.id")
    offers = ann.get("/schools/{alder}/lessons/{physics}/offers?from=2027-03-03")
    expect offers.text_at("offers.0.date") == "2027-03-05" and offers.int_at("offers.0.period") == 2
    refused = replace_lesson(ann, alder, physics, 4, 2)
    expect refused.status() == 409 and refused.text_at("error") == "clash"

    kill()
    start([])
    expect ann.get("/time-off").text_at("time_off.0.note") == "Flu"
    expect report(town.give_back(added)) == "||3/1 4/1"
    expect ann.delete("/time-off/{added.text_at("id")}").status() == 404
  })
}

test "a secretary sees time off as a clash, and can't see or remove an entry" {
  with_server(() => {
    (town, sue) = (Town(), sign_up("sue"))
    Town { ann, cedar, .. } = town
    expect put_in_office(ann, cedar, "sue").status() == 201
    added = town.take_off(3, 4, flu)
    (id, art) = (added.text_at("id"), added.text_at("displaced.1.id"))
    owed = owed_at(sue, cedar)
    expect owed.reason == "clash" and owed.gave_way_to is none
    expect owed.wanted?.starts == at(4, "09:00")

    var replies = ["", "/days", "/bookings", "/lessons", "/lessons/{art}/offers"].map(path => {
      sue.get("/schools/{cedar}{path}")
    })

    replies.push(book(sue, cedar, "wednesday", 2))
    replies.push(replace_lesson(sue, cedar, art, 3, 2))
    expect replace_lesson(sue, cedar, art, 8, 2).status() == 200
    expect report(town.take_off(8, 8, hours("14:00", "15:00"))) == "||"
    late = sue.put(
      "/schools/{cedar}/bells/2027-03-08",
      `{"bells":[{"period":2,"starts":"14:00","ends":"14:50"}]}`,
    )
    expect report(late) == "|8/1:clash|" and not late.contains("gave_way_to")
    for reply in replies + [late] {
      expect not ["Flu", "time_off", id].any(secret => reply.contains(secret))
    }

    expect sue.get("/time-off").int_at("time_off.size") == 0
    expect sue.delete("/time-off/{id}").status() == 404
    expect ann.get("/time-off").int_at("time_off.size") == 2
  })
}

test "touching time off doesn't count, and a lesson gives way to the first entry that covers it" {
  with_server(() => {
    town = Town()
    for more in [`,"ends":"09:00"`, `,"starts":"09:50"`] {
      expect report(town.take_off(4, 4, more)) == "||"
    }

    london =
      town.ann.post("/time-off", time_off_json(4, 4, hours("14:49", "15:00"), "Europe/London"))
    expect report(london) == "|4/1:time_off|"
    whole_day = town.take_off(4, 4)
    expect report(whole_day) == "||" and town.owed_art().gave_way_to == london.text_at("id")
    expect report(town.give_back(london)) == "||"
      and town.owed_art().gave_way_to == whole_day.text_at("id")
  })
}

test "an entry that makes no sense gets 400" {
  with_server(() => {
    ann = sign_up("ann")
    bodies = [
      time_off_json(4, 4, hours("10:00", "10:00")),
      time_off_json(1, 4, `,"weekdays":["friday"]`),
      time_off_json(4, 3),
      time_off_json(4, 4, `,"ends":"24:00"`),
      time_off_json(4, 4, `,"note":""`),
      time_off_json(4, 4, ",\"note\":\"{"x".repeat(201)}\""),
      time_off_json(4, 4, "", "Mars/Olympus"),
    ]

    for body in bodies { expect ann.post("/time-off", body).status() == 400 }
    expect ann.get("/time-off").int_at("time_off.size") == 0
  })
}

const friday_mornings = `,"weekdays":["friday"],"starts":"08:00","ends":"09:00"`

test "entries are listed as they were sent, in the order that they were added" {
  with_server(() => {
    town = Town()
    sent = [time_off_json(8, 26, friday_mornings + flu), time_off_json(2, 2)]
    listed =
      sent.map(body => "\{\"id\":\"{town.ann.post("/time-off", body).text_at("id")}\",{body[1..]}")
    expect town.ann.get("/time-off").body == "\{\"time_off\":[{listed.join(",")}]}"
  })
}

test "a booking finds the teacher busy in weekly time off, on either side of a clock change" {
  with_server(() => {
    town = Town()
    Town { ann, alder, cedar, .. } = town
    added = town.take_off(1, 26, friday_mornings)
    expect report(added) == "|5/1:time_off|"
    refused = book(ann, alder, "B", 1, from: 8, until: 12)
    expect refused.status() == 409 and refused.text_at("error") == "clash"
    expect refused.json_at("dates") == `["2027-03-12"]`
    partial = book(ann, alder, "B", 1, from: 8, until: 12, skip_clashes: true)
    expect partial.json_at("uncovered") == `["2027-03-12"]`
    expect listing(ann.get("/schools/{alder}/lessons?from=2027-03-08")) == "8/1 10/1"
    expect book(ann, cedar, "friday", 1, title: "Band").status() == 201
    expect listing(ann.get("/schools/{cedar}/lessons?from=2027-03-05")) == "5/1 12/1 19/1 26/1"

    removed = town.give_back(added)
    expect report(removed) == "|5/1:clash|5/1" and removed.text_at("displaced.0.title") == "Band"
    expect ann.get("/schools/{alder}/bookings").json_at("bookings.1.uncovered") == `["2027-03-12"]`
  })
}

test "a lesson that slides into time off is owed, and displaces nobody" {
  with_server(() => {
    town = Town()
    added = town.take_off(4, 4, hours("08:00", "08:30"))
    expect report(added) == "||"
    closed = town.close(town.alder, 2)
    expect report(closed) == "8/1|3/1:time_off|"
    expect closed.text_at("displaced.0.owed.wanted.date") == "2027-03-04"
    expect listing(town.ann.get("/schools/{town.cedar}/lessons")) == "4/1"
    removed = town.give_back(added)
    expect report(removed) == "|4/1:clash|4/1" and removed.text_at("restored.0.title") == "Physics"
  })
}

test "time off is the reason even if a lesson is in the way, and it ends a clash that it wins" {
  with_server(() => {
    town = Town()
    expect report(town.close(town.alder, 2)) == "4/1 8/1|4/1:clash|"
    added = town.take_off(4, 4, hours("09:00", "09:30"))
    expect report(added) == "||" and town.owed_art().reason == "time_off"
    expect report(town.give_back(added)) == "||" and town.owed_art().reason == "clash"
    earlier = town.take_off(4, 4, hours("08:00", "08:30"))
    expect report(earlier) == "|4/1:time_off|4/1" and earlier.text_at("restored.0.title") == "Art"
  })
}

test "a replacement that time off displaces doesn't come back, but can be rebooked" {
  with_server(() => {
    town = Town()
    Town { ann, cedar, .. } = town
    art = town.close(cedar, 4).text_at("displaced.0.id")
    expect replace_lesson(ann, cedar, art, 5, 2).status() == 200
    added = town.take_off(5, 5, `,"starts":"12:00"`)
    expect report(added) == "|5/1:time_off|"
    expect report(town.give_back(added)) == "||"
    expect town.owed_art().reason == "closed" and town.owed_art().lost.starts == at(5, "13:00")
    expect replace_lesson(ann, cedar, art, 5, 2).status() == 200
  })
}

test "time off that covers a lesson which has started has to be confirmed, and a past date doesn't" {
  with_server(() => {
    town = Town()
    ann = town.ann
    wait(at(3, "08:10") - Clock.now())
    expect report(town.take_off(2, 2)) == "||"
    expect report(town.take_off(3, 3, `,"starts":"08:50"`)) == "||"
    day = each(1, 3)
    refused = ann.post("/time-off{each("", "?backdated=false")}", time_off_json(day, day))
    expect refused.status() == 409 and refused.text_at("error") == "lesson_started"
    expect ann.get("/time-off").int_at("time_off.size") == 2
    expect listing(ann.get("/lessons")) == "1/1 3/1 4/1 5/1"

    added = ann.post("/time-off?backdated=true", time_off_json(day, day))
    expect added.status() == 201 and report(added) == "|{day}/1:time_off|"
    wait(5m)
    expect report(town.give_back(added)) == "||"
    expect owed_at(ann, town.alder).lost.date == march(day)
  })
}

test "a booking that races with time off is refused or owed, and never confirmed" {
  with_server(() => {
    (town, sue) = (Town(), sign_up("sue"))
    expect put_in_office(town.ann, town.cedar, "sue").status() == 201
    statuses = simulate(only: [], () => {
      tasks.map_index(2, i => {
        if i == 0 { return town.take_off(8, 8).status() }
        book(sue, town.cedar, "monday", 2, from: 8, until: 8).status()
      })
    })

    lessons = listing(town.ann.get("/lessons?from=2027-03-08"))
    expect (statuses[1], lessons) is (201, "8/2:time_off") | (409, "")
  })
}

test "deleting an account deletes its time off" {
  with_server(() => {
    town = Town()
    town.take_off(3, 4, flu)
    expect town.ann.delete("/me").status() == 204
    expect sign_up("ann").get("/time-off").int_at("time_off.size") == 0
  })
}

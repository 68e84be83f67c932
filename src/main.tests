// Scenes about the whole server: who may send each request, and what survives a failure.
import server/access_test { Customer }
import server/request_search
import server/scenarios { anonymous, day, wait }
import server/two_worlds
import ./helpers {
  add_school, book, extend, listing, log_in, put_in_office, put_priorities, put_travel,
  replace_lesson, sign_up, with_server,
}
import ./samples { alternating, school_json, time_off_json, weekly }

// A customer is one teacher, with their secretaries.
fn set_up_customer(name: Str) -> Customer {
  (teacher, spare) = (sign_up(name), log_in(name))
  (secretary, temp) = (sign_up("{name}office"), sign_up("{name}temp"))
  alder = add_school(teacher, "{name} Alder", alternating, "slide")
  cedar = add_school(
    teacher,
    "{name} Cedar",
    weekly,
    "skip",
    `,"weekday_bells":[{"weekday":"monday","bells":[]},{"weekday":"tuesday","bells":[{"period":1,"starts":"08:00","ends":"08:50"},{"period":2,"starts":"09:00","ends":"09:50"}]}]`,
  )

  // Only a school with no lessons can be removed. Without an example of that, the request search
  // spends most of its time looking for one.
  elm = add_school(teacher, "{name} Elm", weekly, "skip")
  fir = add_school(teacher, "{name} Fir", weekly, "skip")
  expect teacher.delete("/schools/{fir}").status() == 204
  _ = put_travel(teacher, alder, cedar, 20)
  _ = put_priorities(teacher, [cedar, alder, elm])
  expect book(teacher, cedar, "thursday", 1, title: "{name} art").status() == 201
  music = book(teacher, alder, "A", 1, until: 4, title: "{name} music").text_at("id")
  expect extend(teacher, alder, music, 8).status() == 200
  _ = teacher.put("/schools/{alder}/closures/2027-03-02", "")
  owed = teacher.put("/schools/{cedar}/closures/2027-03-11", "").text_at("displaced.0.id")
  _ = teacher.get("/schools/{cedar}/lessons/{owed}/offers")
  _ = replace_lesson(teacher, cedar, owed, 12, 3)
  _ = teacher.put(
    "/schools/{alder}/bells/2027-03-05",
    `{"bells":[{"period":1,"starts":"09:00","ends":"09:30"},{"period":2,"starts":"09:30","ends":"10:00"}]}`,
  )
  _ = teacher.delete("/schools/{alder}/bells/2027-03-08")
  _ = teacher.delete("/schools/{alder}/closures/2027-03-03")
  fridays = `,"weekdays":["friday"],"starts":"08:00","ends":"12:00"`
  _ = teacher.post("/time-off", time_off_json(15, 26, "{fridays},\"note\":\"{name} choir\""))
  _ = teacher.get("/time-off")
  for list in ["bookings", "lessons"] { _ = teacher.get("/schools/{alder}/{list}") }
  _ = put_in_office(teacher, alder, "{name}office")
  temp_id = put_in_office(teacher, alder, "{name}temp").text_at("id")
  _ = secretary.get("/appointments")
  Customer {
    people: [teacher, secretary],
    leavers: [
      (spare, spare.new_request("POST", "/logout", "")),
      (temp, teacher.new_request("DELETE", "/schools/{alder}/secretaries/{temp_id}", "")),
    ],
  }
}

test "each route keeps teachers apart" with scenarios {
  set_time_limit(5m)

  // Any member may be appointed by name, since a secretary may work with several teachers.
  access_test.run(with_server, set_up_customer, [
    :shared_input("POST /schools/:school/secretaries", "name"),
  ])
}

test "no sequence of requests breaks a rule" (seed: request_search.Seed) with scenarios {
  set_time_limit(5m)
  request_search.run(with_server, seed, set_up_customer)
}

test "nobody else can tell that Ann has a school" with scenarios {
  set_time_limit(5m)
  two_worlds.run(with_server, worlds => {
    (ann, bo) = (set_up_customer("ann").people[0], set_up_customer("bo").people[0])
    _ = worlds.secretly(
      owner: ann,
      outsiders: [bo, anonymous()],
      () => ann.post("/schools", school_json("Alder", alternating, "slide")),
    )
  })
}

// This runs many times, each with a different fault: a crash, a power loss, a full disk or a failed
// sync, at each write and sync in turn.
test "whatever fails, a snow day is saved whole or not at all, and once" with scenarios {
  with_server(() => {
    ann = sign_up("ann")
    alder = add_school(ann, "Alder", alternating, "slide")
    cedar = add_school(ann, "Cedar", weekly, "skip")
    expect book(ann, alder, "A", 1, until: 8).status() == 201
    expect book(ann, cedar, "thursday", 1, until: 4).status() == 201
    closure = "/schools/{alder}/closures/2027-03-02"
    reply = simulate(() => ann.put(closure, ""))

    is_closed = ann.get("/schools/{alder}").int_at("closures.size") == 1
    if reply.end is :status(200) { expect is_closed }
    slid = "1/1 4/1 4/1:clash 8/1"
    expect listing(ann.get("/lessons")) == if is_closed { slid } else { "1/1 3/1 4/1 5/1" }

    expect ann.put(closure, "").status() == 200
    expect listing(ann.get("/lessons")) == slid
  })
}

test "an old session needs the password to delete the account" with scenarios {
  with_server(() => {
    ann = sign_up("ann")
    wait(day)
    expect ann.delete("/me").status() == 403
    expect ann.call("DELETE", "/me", `{"password":"ann password"}`).status() == 204
  })
}

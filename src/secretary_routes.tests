import server/scenarios { TestClient }
import ./helpers {
  add_school, book, listing, put_in_office, put_priorities, put_travel, replace_lesson, sign_up,
  with_server,
}
import ./samples { alternating, weekly }

with scenarios

test "a teacher appoints a secretary, until either ends that or the school is removed" {
  with_server(() => {
    (ann, sue, bo) = (sign_up("ann"), sign_up("sue"), sign_up("bo"))
    alder = add_school(ann, "Alder", alternating, "slide")
    expect put_in_office(ann, alder, "nobody").status() == 404
    expect put_in_office(ann, alder, "ann").status() == 400
    path = "/schools/{alder}/secretaries/{put_in_office(ann, alder, "sue").text_at("id")}"
    expect ann.get("/schools/{alder}/secretaries").text_at("secretaries.0.name") == "sue"
    expect sue.get("/appointments").text_at("appointments.0.school") == alder
    expect sue.get("/appointments").text_at("appointments.0.teacher") == "ann"
    expect put_in_office(sue, alder, "bo").status() == 404
    expect bo.get("/schools/{alder}/secretaries").status() == 404
    expect bo.delete(path).status() == 404

    ended = match each(0..3) {
      0 => ann.delete(path)
      1 => sue.delete(path)
      else => ann.delete("/schools/{alder}")
    }

    expect ended.status() == 204
    expect sue.get("/appointments").int_at("appointments.size") == 0
  })
}

test "a school has at most 20 secretaries" {
  with_server(() => {
    ann = sign_up("ann")
    alder = add_school(ann, "Alder", alternating, "slide")
    for i in 1..=21 {
      scenarios.wait(1h)  // Sign-ups are limited.
      _ = sign_up("sue{i}")
      expect put_in_office(ann, alder, "sue{i}").status() == if i <= 20 { 201 } else { 409 }
    }
  })
}

test "a secretary books, closes and rebooks their own school, and sees nothing of another" {
  with_server(() => {
    (ann, sue, tom) = (sign_up("ann"), sign_up("sue"), sign_up("tom"))
    alder = add_school(ann, "Alder", alternating, "slide")
    cedar = add_school(ann, "Cedar", weekly, "skip")
    sue_id = put_in_office(ann, alder, "sue").text_at("id")
    expect put_in_office(ann, cedar, "tom").status() == 201
    at_alder = book(sue, alder, "A", 1, until: 8).text_at("id")
    expect book(tom, cedar, "thursday", 1, until: 4).status() == 201

    closed = sue.put("/schools/{alder}/closures/2027-03-02", "")
    expect listing(closed, "moved") == "4/1 8/1" and not closed.contains(cedar)
    owed = tom.get("/schools/{cedar}/lessons?status=owed")
    expect listing(owed) == "4/1:clash" and not owed.contains(at_alder)
    expect ann.get("/lessons?status=owed").contains(at_alder)

    lesson = owed.text_at("lessons.0.id")
    for path in ["", "/days", "/bookings", "/lessons", "/lessons/{lesson}/offers"] {
      expect sue.get("/schools/{cedar}{path}").status() == 404
      expect tom.get("/schools/{cedar}{path}").status() == 200
    }

    expect listing(sue.get("/lessons")) == ""
    expect book(sue, cedar, "friday", 3).status() == 404
    expect sue.put("/schools/{cedar}/closures/2027-03-05", "").status() == 404
    expect replace_lesson(sue, each(alder, cedar), lesson, 5, 1).status() == 404
    expect put_travel(sue, alder, cedar, 0).status() == 404
    expect put_priorities(tom, [cedar, alder]).status() == 400
    expect sue.delete("/schools/{alder}").status() == 404
    expect replace_lesson(tom, cedar, lesson, 5, 1).status() == 200

    expect ann.delete("/schools/{alder}/secretaries/{sue_id}").status() == 204
    expect sue.get("/schools/{alder}/lessons").status() == 404
  })
}

test "a repeated request doesn't show a secretary a teacher's deleted lessons" {
  with_server(() => {
    (ann, sue) = (sign_up("ann"), sign_up("sue").with_header("idempotency-key", "snow"))
    alder = add_school(ann, "Alder", alternating, "slide")
    expect put_in_office(ann, alder, "sue").status() == 201
    expect book(ann, alder, "A", 1).status() == 201
    closure = "/schools/{alder}/closures/2027-03-02"
    expect sue.put(closure, "").contains("Physics")

    expect ann.delete("/me").status() == 204
    scenarios.wait(90s)
    expect not sue.put(closure, "").contains("Physics")
  })
}

type Ending = dismissal | resignation | school_removed | teacher_left

data Sent { client: TestClient, method: Text, path: Text, body: Text }

fn Sent.send(self) -> scenarios.Reply { @client.call(@method, @path, @body) }

// A request of each kind with which a secretary changes their school, in an order that works.
// Each is a method, a path under the school's and a body. BOOKING is the last one that was made.
const office_work: List<(Text, Text, Text)> = [
  ("PUT", "closures/2027-03-02", ""),
  ("DELETE", "closures/2027-03-02", ""),
  (
    "POST",
    "bookings",
    `{"title":"Art","cycle_day":"A","period":1,"from":"2027-03-01","until":"2027-03-03"}`,
  ),
  ("POST", "bookings/BOOKING/extend", `{"until":"2027-03-05"}`),
  ("PUT", "bells/2027-03-01", `{"bells":[{"period":2,"starts":"09:00","ends":"09:50"}]}`),
  ("POST", "lessons/BOOKING-1/rebook", `{"date":"2027-03-01","period":2}`),
  ("DELETE", "bells/2027-03-01", ""),
  ("DELETE", "bookings/BOOKING", ""),
]

test "a secretary's repeats get their first replies only while the appointment lasts" {
  with_server(() => {
    (ann, sue) = (sign_up("ann"), sign_up("sue"))
    alder = add_school(ann, "Alder", alternating, "slide")
    appointment = "/schools/{alder}/secretaries/{put_in_office(ann, alder, "sue").text_at("id")}"
    var booking = "", sent = List<(Sent, Text)>()
    for key, (method, route, body) in office_work {
      client = sue.with_header("idempotency-key", "work-{key}")
      path = "/schools/{alder}/{route.replace("BOOKING", booking)}"
      request = Sent { client, method, path, body }
      reply = request.send()
      expect reply.status() == if route == "bookings" { 201 } else { 200 }
      if route == "bookings" { booking = reply.text_at("id") }
      sent.push((request, reply.body))
    }

    scenarios.wait(20h)  // The school can now be removed, and the keys haven't expired.
    for (request, first) in sent { expect request.send().body == first }

    ended = match each(Ending.all) {
      :dismissal => ann.delete(appointment)
      :resignation => sue.delete(appointment)
      :school_removed => ann.delete("/schools/{alder}")
      :teacher_left => ann.call("DELETE", "/me", `{"password":"ann password"}`)
    }

    expect ended.status() == 204
    scenarios.wait(90s)
    for (request, _) in sent {
      repeat = request.send()
      expect repeat.status() == 409 and repeat.text_at("error") == "already_done"
    }
  })
}

test "appointments come in pages of 100" {
  with_server(() => {
    sue = sign_up("sue")
    var schools = List<Text>()
    for (name, count) in [("ann", 50), ("bo", 50), ("cy", 1)] {
      teacher = sign_up(name)
      for _ in 0..count {
        school = add_school(teacher, "Alder", alternating, "slide")
        expect put_in_office(teacher, school, "sue").status() == 201
        schools.push(school)
      }
    }

    first = json.decode<Appointments>(sue.get("/appointments").body)
    next = first.next else panic("there's another page")
    second = json.decode<Appointments>(sue.get("/appointments?from={next.percent_encode()}").body)
    expect first.appointments.size == 100 and second.next is none
    expect (first.appointments + second.appointments).map(it => it.school).sorted()
      == schools.sorted()
  })
}

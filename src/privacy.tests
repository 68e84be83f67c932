// What a secretary can tell of the teacher's other schools, which is only when the teacher is busy.
import server/scenarios { Reply, TestClient }
import server/two_worlds
import ./helpers {
  add_school, book, extend, listing, put_in_office, put_priorities, put_travel, replace_lesson,
  sign_up, with_server,
}
import ./samples { alternating, hours, six_days, time_off_json, weekly }

with scenarios

// Sue is Ann's secretary at Alder, which ranks below Birch and Cedar and is 20 minutes from each.
type Office { ann: TestClient, sue: TestClient, alder: Text, birch: Text, cedar: Text }

fn Office.new() -> Office {
  (ann, sue) = (sign_up("ann"), sign_up("sue"))
  birch = add_school(ann, "Birch", six_days, "slide")
  cedar = add_school(ann, "Cedar", weekly, "skip")
  alder = add_school(ann, "Alder", alternating, "slide")
  for other in [birch, cedar] { expect put_travel(ann, alder, other, 20).status() == 200 }
  expect put_priorities(ann, [birch, cedar, alder]).status() == 204
  expect put_in_office(ann, alder, "sue").status() == 201
  Office { ann, sue, alder, birch, cedar }
}

// The teacher is busy in the first period on Thursday the 4th, with a lesson at Birch.
fn Office.busy_at_birch(self) -> Reply { book(@ann, @birch, "4", 1, until: 4, title: "Music") }

// She's just as busy, but it's with a replacement at Cedar, and much else is different too.
fn Office.busy_at_cedar(self) -> Reply {
  _ = sign_up("tom")
  elm = add_school(@ann, "Elm", weekly, "skip")
  expect put_in_office(@ann, @cedar, "tom").status() == 201
  expect put_priorities(@ann, [@cedar, @birch, elm, @alder]).status() == 204
  expect put_travel(@ann, @birch, @cedar, 5).status() == 200
  for period in 1..=2 {
    expect book(@ann, @cedar, "friday", period, until: 5, title: "Art").status() == 201
  }

  owed = @ann.put("/schools/{@cedar}/closures/2027-03-05", "").text_at("displaced.0.id")
  replace_lesson(@ann, @cedar, owed, 4, 1)
}

// She's just as busy, with time off that's as long as that lesson and its journeys.
fn Office.busy_with_time_off(self) -> Reply {
  @ann.post("/time-off", time_off_json(4, 4, hours("07:40", "09:10") + `,"note":"Dentist"`))
}

// Sue meets the busy time in a refused booking or extension, in a clash, in the offers and in a
// refused replacement.
fn Office.meet_busy_time(self) {
  Office { sue, alder, .. } = self
  expect book(sue, alder, "B", 1, until: 4).text_at("dates.0") == "2027-03-04"
  short = book(sue, alder, "B", 1, until: 2).text_at("id")
  expect extend(sue, alder, short, 4).text_at("dates.0") == "2027-03-04"
  expect sue.delete("/schools/{alder}/bookings/{short}").status() == 200
  expect book(sue, alder, "A", 1, until: 4).status() == 201
  closed = sue.put("/schools/{alder}/closures/2027-03-02", "")
  expect listing(closed, "displaced") == "3/1:clash"
  owed = closed.text_at("displaced.0.id")
  offers = sue.get("/schools/{alder}/lessons/{owed}/offers?from=2027-03-04&limit=1")
  expect offers.int_at("offers.0.period") == 3
  expect replace_lesson(sue, alder, owed, 4, 2).status() == 409
}

test "a secretary learns when the teacher is busy, but not where or why" {
  set_time_limit(5m)
  two_worlds.run(with_server, worlds => {
    office = Office()
    Office { ann, sue, .. } = office
    _ = worlds.secretly_either(
      ann,
      [sue],
      () => office.busy_at_birch(),
      () => office.busy_at_cedar(),
    )
    office.meet_busy_time()
  })
}

test "a secretary can't tell time off from a lesson that keeps the teacher as busy" {
  set_time_limit(5m)
  two_worlds.run(with_server, worlds => {
    office = Office()
    Office { ann, sue, .. } = office
    _ = worlds.secretly_either(
      ann,
      [sue],
      () => office.busy_at_birch(),
      () => office.busy_with_time_off(),
    )
    office.meet_busy_time()
  })
}

test "a secretary can't tell that another school has closed, if the teacher is as busy as before" {
  set_time_limit(5m)
  two_worlds.run(with_server, worlds => {
    Office { ann, sue, alder, cedar, .. } = Office()

    // One lesson slides out of its dates, and another slides onto the time that it lost. The two
    // then tie in a list.
    expect book(sue, alder, "A", 1, from: 3, until: 3).status() == 201
    other = book(sue, alder, "B", 1, until: 3).text_at("id")
    expect sue.put("/schools/{alder}/closures/2027-03-02", "").status() == 200
    _ = worlds.secretly(ann, [sue], () => ann.put("/schools/{cedar}/closures/2027-03-09", ""))
    expect extend(sue, alder, other, 9).status() == 200
  })
}

import tasks
import server/scenarios { TestClient, wait }
import ./helpers { add_school, book, listing, put_travel, replace_lesson, sign_up, with_server }
import ./samples { alternating, short_wednesdays, six_days, weekly }
import ./town { Town }

with scenarios

test "booked lessons are listed in order, with their real times" {
  with_server(() => {
    ann = sign_up("ann")
    alder = add_school(ann, "Alder", alternating, "slide")
    birch = add_school(ann, "Birch", six_days, "skip", short_wednesdays)
    expect book(ann, birch, "1", 2).status() == 201
    expect book(ann, alder, "B", 1, until: 5).status() == 201

    // Birch's Day 1 on Wednesday the 17th has no second period.
    expect listing(ann.get("/lessons")) == "1/2 2/1 4/1 9/2 25/2"
    expect listing(ann.get("/lessons?from=2027-03-02&until=2027-03-09")) == "2/1 4/1 9/2"
    expect listing(ann.get("/lessons?status=owed")) == ""

    at_birch = ann.get("/schools/{birch}/lessons")
    expect listing(at_birch) == "1/2 9/2 25/2"
    expect at_birch.text_at("lessons.1.time.starts") == "2027-03-09T14:00:00.000Z"
    expect at_birch.text_at("lessons.2.time.ends") == "2027-03-25T13:50:00.000Z"
  })
}

// Books Day A's first period for a week at a school that skips, and closes it on Wednesday.
// Returns the ids of the school and of the lesson that's owed.
fn owe_a_lesson(teacher: TestClient) -> (Text, Text) {
  aspen = add_school(teacher, "Aspen", alternating, "skip")
  expect book(teacher, aspen, "A", 1, until: 5).status() == 201
  (aspen, teacher.put("/schools/{aspen}/closures/2027-03-03", "").text_at("displaced.0.id"))
}

test "the offers are the earliest open periods that the teacher can get to" {
  with_server(() => {
    ann = sign_up("ann")
    (aspen, lesson) = owe_a_lesson(ann)
    cedar = add_school(ann, "Cedar", weekly, "skip")
    expect put_travel(ann, aspen, cedar, 30).status() == 200
    expect book(ann, cedar, "tuesday", 2).status() == 201
    wait(5h + 10m)  // Monday's second period has begun.

    path = "/schools/{aspen}/lessons/{lesson}/offers"
    offers = json.decode<Offers>(ann.get("{path}?limit=4").body).offers
    expect offers.map(it => "{it.date.day}/{it.period}{it.cycle_day}").join(" ")
      == "1/3A 2/3B 4/1B 4/2B"
    expect ann.get("{path}?from=2027-03-26").int_at("offers.size") == 3

    expect replace_lesson(ann, aspen, lesson, 1, 2).text_at("error") == "no_periods"
    expect replace_lesson(ann, aspen, lesson, 3, 2).text_at("error") == "no_periods"
    expect replace_lesson(ann, aspen, lesson, 4, 9).text_at("error") == "no_periods"
    expect replace_lesson(ann, aspen, lesson, 2, 1).text_at("error") == "clash"
    expect replace_lesson(ann, cedar, lesson, 4, 1).status() == 404
    expect replace_lesson(ann, aspen, lesson, 2, 3).text_at("status") == "rebooked"
    expect listing(ann.get("/schools/{aspen}/lessons")) == "1/1 2/3* 5/1"
    expect ann.get(path).text_at("error") == "not_owed"
  })
}

test "a lesson whose replacement is snowed out is owed again" {
  with_server(() => {
    ann = sign_up("ann")
    (aspen, lesson) = owe_a_lesson(ann)
    expect replace_lesson(ann, aspen, lesson, 4, 1).status() == 200
    expect listing(ann.put("/schools/{aspen}/closures/2027-03-04", ""), "displaced") == "4/1:closed"
    expect replace_lesson(ann, aspen, lesson, 8, 2).status() == 200

    // It keeps its replacement when its own period comes back.
    expect listing(ann.delete("/schools/{aspen}/closures/2027-03-03"), "restored") == ""
    expect listing(ann.get("/lessons")) == "1/1 5/1 8/2*"
  })
}

test "when several requests rebook one lesson at once, only one does" {
  with_server(() => {
    ann = sign_up("ann")
    (aspen, lesson) = owe_a_lesson(ann)
    statuses = simulate(only: [], () => {
      tasks.map_index(3, i => replace_lesson(ann, aspen, lesson, 4, i + 1).status())
    })

    expect statuses.sorted() == [200, 409, 409]
    expect ann.get("/lessons?status=rebooked").int_at("lessons.size") == 1
  })
}

test "an owed lesson is listed on the date that it lost, and a rebooked one on its new date" {
  with_server(() => {
    town = Town()
    Town { ann, cedar, art, .. } = town
    town.close(cedar, 4)
    fourth = "/lessons?from=2027-03-04&until=2027-03-04"
    expect listing(ann.get(fourth)) == "4/1:closed"

    expect replace_lesson(ann, cedar, "{art}-4", 9, 2).status() == 200
    expect listing(ann.get(fourth)) == ""
    expect listing(ann.get("/lessons?from=2027-03-09")) == "9/2*"
    expect listing(ann.get("/lessons?from=2027-03-09&until=2027-03-01")) == ""
    expect ann.get("/lessons?status=lost").status() == 400
  })
}

test "there are 10 offers unless a limit of 1 to 100 is given, and none after the term" {
  with_server(() => {
    town = Town()
    Town { ann, cedar, art, .. } = town
    town.close(cedar, 4)
    path = "/schools/{cedar}/lessons/{art}-4/offers"
    offers = json.decode<Offers>(ann.get(path).body).offers
    expect offers.map(it => "{it.date.day}/{it.period}").join(" ")
      == "1/2 2/1 2/2 3/2 5/2 8/1 8/2 9/1 9/2 10/1"
    expect ann.get("{path}?limit=100").int_at("offers.size") == 35
    expect ann.get("{path}?from=2027-03-27").int_at("offers.size") == 0
    for limit in [0, 101] { expect ann.get("{path}?limit={limit}").status() == 400 }
  })
}

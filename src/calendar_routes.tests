import json
import server/scenarios { wait }
import ./helpers { add_school, book, listing, put_travel, sign_up, with_server }
import ./samples { alternating, weekly }
import ./town { alder_periods }
import ./views { DayView }

with scenarios

test "a snow day reports what moved and what clashed, and reopening reports what came back" {
  with_server(() => {
    ann = sign_up("ann")
    alder = add_school(ann, "Alder", alternating, "slide")
    cedar = add_school(ann, "Cedar", weekly, "skip")
    winner = book(ann, alder, "A", 1, until: 8).text_at("id")
    expect book(ann, cedar, "thursday", 1).status() == 201
    cedar_days = ann.get("/schools/{cedar}/days").body

    closed = ann.put("/schools/{alder}/closures/2027-03-02", "")
    expect listing(closed, "moved") == "4/1 8/1" and listing(closed, "displaced") == "4/1:clash"
    expect closed.text_at("displaced.0.owed.gave_way_to") == "{winner}-3"
    expect listing(ann.get("/lessons?status=owed")) == "4/1:clash"
    expect ann.get("/schools").json_at("schools.0.closures") == `["2027-03-02"]`
    expect ann.get("/schools/{cedar}/days").body == cedar_days

    reopened = ann.delete("/schools/{alder}/closures/2027-03-02")
    expect listing(reopened, "moved") == "3/1 5/1" and listing(reopened, "restored") == "4/1"
  })
}

test "a cycle day that slides into a booking's dates is listed as uncovered" {
  with_server(() => {
    ann = sign_up("ann")
    alder = add_school(ann, "Alder", alternating, "slide")
    expect book(ann, alder, "A", 1, from: 4, until: 8).status() == 201
    closed = ann.put("/schools/{alder}/closures/2027-03-02", "")
    expect listing(closed, "moved") == "8/1"
    expect closed.json_at("uncovered.0.uncovered") == `["2027-03-04"]`
    expect ann.get("/schools/{alder}/bookings").json_at("bookings.0.uncovered") == `["2027-03-04"]`

    expect book(ann, alder, "A", 1, from: 4, until: 4).status() == 201
    expect ann.get("/schools/{alder}/bookings").json_at("bookings.0.uncovered") == "[]"
  })
}

test "a closure needs a school day, and one that has passed there has to be confirmed" {
  with_server(() => {
    ann = sign_up("ann")
    closures = "/schools/{add_school(ann, "Alder", alternating, "slide")}/closures"
    expect ann.put("{closures}/2027-03-06", "").status() == 404

    wait(19h)  // It's Tuesday in UTC, and still Monday in New York.
    expect ann.put("{closures}/2027-03-01", "").status() == 200
    wait(1h)
    expect ann.delete("{closures}/2027-03-01").text_at("error") == "past_day"
    expect ann.delete("{closures}/2027-03-01?backdated=true").status() == 200
  })
}

test "a late start moves that day's lessons, which may then clash" {
  with_server(() => {
    ann = sign_up("ann")
    alder = add_school(ann, "Alder", alternating, "slide")
    cedar = add_school(ann, "Cedar", weekly, "skip")
    expect put_travel(ann, alder, cedar, 20).status() == 200
    expect book(ann, alder, "B", 1, until: 4).status() == 201
    expect book(ann, cedar, "tuesday", 3).status() == 201

    path = "/schools/{alder}/bells/2027-03-02"
    late = ann.put(path, `{"bells":[{"period":1,"starts":"09:30","ends":"10:05"}]}`)
    expect listing(late, "moved") == "2/1" and listing(late, "displaced") == "2/3:clash"
    expect late.text_at("moved.0.time.starts") == "2027-03-02T14:30:00.000Z"
    expect listing(ann.delete(path), "restored") == "2/3"
  })
}

test "an early dismissal shortens the lesson that's under way, and the later ones are owed" {
  with_server(() => {
    ann = sign_up("ann")
    alder = add_school(ann, "Alder", alternating, "slide")
    for period in 1..=2 {
      expect book(ann, alder, "A", period, until: 1).status() == 201
    }

    wait(4h + 10m)
    short = `{"bells":[{"period":1,"starts":"08:00","ends":"08:30"}]}`
    dismissed = ann.put("/schools/{alder}/bells/2027-03-01?backdated=true", short)
    expect dismissed.text_at("moved.0.time.ends") == "2027-03-01T13:30:00.000Z"
    expect listing(ann.get("/lessons")) == "1/1 1/2:no_such_period"
  })
}

test "a lesson that slides from one booking's dates into the next one's doesn't cover that day" {
  with_server(() => {
    ann = sign_up("ann")
    alder = add_school(ann, "Alder", alternating, "slide")
    expect book(ann, alder, "A", 1, until: 3).status() == 201
    expect book(ann, alder, "A", 1, from: 4, until: 8).status() == 201
    closed = ann.put("/schools/{alder}/closures/2027-03-02", "")
    expect listing(closed, "displaced") == "3/1:outside_booking"
    expect closed.json_at("uncovered.0.uncovered") == `["2027-03-04"]`
  })
}

test "a weekly school that slides keeps its days' names, and waits through a holiday" {
  with_server(() => {
    ann = sign_up("ann")
    elm = add_school(ann, "Elm", weekly, "slide", `,"holidays":["2027-03-03"]`, alder_periods)
    expect book(ann, elm, "tuesday", 2, until: 12, title: "Drama").status() == 201
    closed = ann.put("/schools/{elm}/closures/2027-03-01", "")
    expect listing(closed, "moved") == "4/2 10/2"
    for index in 0..2 {
      expect closed.text_at("moved.{index}.cycle_day") == "tuesday"
    }

    days = json.decode<List<DayView>>(ann.get("/schools/{elm}/days").json_at("days"))
    expect days[..4].map(it => "{it.date.day} {it.cycle_day}").join(", ")
      == "2 monday, 4 tuesday, 5 thursday, 8 friday"
    expect ann.put("/schools/{elm}/closures/2027-03-03", "").status() == 404
  })
}

test "a change is confirmed by backdated=true, TRUE or 1" {
  with_server(() => {
    ann = sign_up("ann")
    closure = "/schools/{add_school(ann, "Alder", alternating, "slide")}/closures/2027-03-01"
    wait(24h)
    for word in ["false", "0"] {
      expect ann.put("{closure}?backdated={word}", "").text_at("error") == "past_day"
    }

    for word in ["true", "TRUE", "1"] {
      expect ann.put("{closure}?backdated={word}", "").status() == 200
    }
  })
}

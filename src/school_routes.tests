import server/scenarios { wait }
import ./helpers { add_school, book, put_travel, sign_up, with_server }
import ./samples { alternating, school_json }
import ./town { Town }

with scenarios

test "a new school is listed, and its days have real times" {
  with_server(() => {
    ann = sign_up("ann")
    id = ann.post("/schools", school_json("Alder", alternating, "slide")).text_at("id")
    expect ann.get("/schools").text_at("schools.0.name") == "Alder"

    days = ann.get("/schools/{id}/days")
    expect days.int_at("days.size") == 20
    expect days.text_at("days.5.date") == "2027-03-08" and days.text_at("days.5.cycle_day") == "B"
    expect days.text_at("days.5.periods.1.starts") == "2027-03-08T14:00:00.000Z"
    expect sign_up("bo").get("/schools/{id}/days").status() == 404
  })
}

test "a school that makes no sense is refused" {
  with_server(() => {
    ann = sign_up("ann")
    mistakes = [
      ("America/New_York", "America/Nowhere"),
      (`["A","B"]`, "[]"),
      ("2027-03-26", "2027-02-26"),
      ("2027-03", "9999-12"),
      ("08:50", "09:10"),
      ("slide", "slip"),
    ]

    for (good, bad) in mistakes {
      body = school_json("Alder", alternating, "slide").replace(good, bad)
      expect ann.post("/schools", body).status() == 400
    }

    expect ann.get("/schools").int_at("schools.size") == 0
  })
}

test "a school can be removed only when nothing there is owed or still to come" {
  with_server(() => {
    ann = sign_up("ann")
    alder = add_school(ann, "Alder", alternating, "slide")
    aspen = add_school(ann, "Aspen", alternating, "skip")
    expect put_travel(ann, alder, aspen, 5).status() == 200
    expect book(ann, alder, "A", 1, until: 1).status() == 201
    expect book(ann, aspen, "A", 2, until: 1).status() == 201
    expect ann.put("/schools/{aspen}/closures/2027-03-01", "").status() == 200
    expect ann.delete("/schools/{alder}").text_at("error") == "unfinished"

    wait(24h)
    expect ann.delete("/schools/{aspen}").text_at("error") == "unfinished"
    expect ann.delete("/schools/{alder}").status() == 204
    expect ann.get("/schools").int_at("schools.size") == 1
    expect ann.get("/lessons").int_at("lessons.size") == 1
    expect ann.get("/travel").int_at("travel.size") == 0
  })
}

test "a teacher has at most 50 schools" {
  with_server(() => {
    ann = Town().ann
    body = school_json("Elm", alternating, "slide")
    for _ in 0..48 { expect ann.post("/schools", body).status() == 201 }
    refused = ann.post("/schools", body)
    expect refused.status() == 409 and refused.text_at("error") == "too_many_schools"
  })
}

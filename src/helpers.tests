// What the scenes share. They run the real server on a simulated network, disk and clock, which
// starts on Monday 2027-03-01 just after 09:00 UTC.
import json
import server/scenarios { Reply, TestClient, anonymous, as_user }
import ./main
import ./samples { march, new_york, school_json, three_periods }
import ./views { LessonView }

pub fn with_server(scene: fn()) { scenarios.run(main.main, scene) }

pub fn sign_up(name: Str) -> TestClient {
  as_user(name).with_login(anonymous().post("/join", "name={name}&password={name}+password", :form))
}

pub fn log_in(name: Str) -> TestClient {
  as_user(name)
    .with_login(anonymous().post("/login", "name={name}&password={name}+password", :form))
}

// Adds the school that `samples.school_json` describes, and returns its id.
pub fn add_school(
  teacher: TestClient,
  name: Str,
  cycle: Str,
  policy: Str,
  more: Str = "",
  periods: Str = three_periods,
  time_zone: Str = new_york,
) -> Text {
  teacher.post("/schools", school_json(name, cycle, policy, more, periods, time_zone)).text_at("id")
}

pub fn put_in_office(teacher: TestClient, school: Str, secretary: Str) -> Reply {
  teacher.post("/schools/{school}/secretaries", json.object().put("name", secretary).finish())
}

// Asks for a period between these days of March.
pub fn book(
  client: TestClient,
  school: Str,
  cycle_day: Str,
  period: Int,
  from: Int = 1,
  until: Int = 26,
  skip_clashes: Bool = false,
  title: Str = "Physics",
) -> Reply {
  body = json.object()
    .put("title", title)
    .put("cycle_day", cycle_day)
    .put("period", period)
    .put("from", "2027-03-{from.zero_pad(2)}")
    .put("until", "2027-03-{until.zero_pad(2)}")
    .put("skip_clashes", skip_clashes)

  client.post("/schools/{school}/bookings", body.finish())
}

// Asks for a booking to last until this day of March.
pub fn extend(
  client: TestClient,
  school: Str,
  booking: Str,
  until: Int,
  skip_clashes: Bool = false,
) -> Reply {
  body = json.object().put("until", march(until)).put("skip_clashes", skip_clashes)
  client.post("/schools/{school}/bookings/{booking}/extend", body.finish())
}

// Closes a school on this day of March, which has to succeed.
pub fn close(client: TestClient, school: Str, day: Int) -> ignorable Reply {
  reply = client.put("/schools/{school}/closures/{march(day)}", "")
  expect reply.status() == 200
  reply
}

pub fn reopen(client: TestClient, school: Str, day: Int) -> ignorable Reply {
  reply = client.delete("/schools/{school}/closures/{march(day)}")
  expect reply.status() == 200
  reply
}

pub fn put_travel(teacher: TestClient, from: Str, to: Str, minutes: Int) -> Reply {
  teacher.put(
    "/travel",
    json.object().put("from", from).put("to", to).put("minutes", minutes).finish(),
  )
}

pub fn put_priorities(teacher: TestClient, schools: List<Text>) -> Reply {
  teacher.put("/priorities", json.object().put("schools", schools).finish())
}

// Asks for an owed lesson to be taught on this day of March.
pub fn replace_lesson(
  client: TestClient,
  school: Str,
  lesson: Str,
  day: Int,
  period: Int,
) -> Reply {
  body = json.object().put("date", "2027-03-{day.zero_pad(2)}").put("period", period).finish()
  client.post("/schools/{school}/lessons/{lesson}/rebook", body)
}

pub fn lessons_in(reply: Reply, field: Str = "lessons") -> List<LessonView> {
  json.decode<List<LessonView>>(reply.json_at(field))
}

// A reply's list of lessons, as `samples.summary` writes it.
pub fn listing(reply: Reply, field: Str = "lessons") -> Text {
  samples.summary(lessons_in(reply, field))
}

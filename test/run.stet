// Tries the built server with the largest planner that the limits allow: 50 schools that meet for
// 20 periods on each of 400 days, 5,000 lessons, and 200 entries of time off that each span 400
// dates. Its path is in PROGRAM, and its address in URL.
import error
import exec
import json { Json }
import settings
import time { Date }
import unix
import web

data Login is Json { name: Text, password: Text }
data Joined is Json { token: Text }
data Made is Json { id: Text }
data Lesson is Json { id: Text, status: Text }
data Lessons is Json { lessons: List<Lesson> }
data Report is Json { moved: List<Lesson>, displaced: List<Lesson>, restored: List<Lesson> }
data Offer is Json { date: Date, period: Int }
data Offers is Json { offers: List<Offer> }

// Starts the server, and waits until it says that it's ready.
fn start() -> exec.Child {
  program = settings.program("PROGRAM") else panic("PROGRAM isn't set")
  options = exec.Start { output: :pipe, error: :inherit, overrides: exec.any_environment() }
  :started(server) = exec.start(program, options) else panic("the server didn't start")
  if Exec.stream(server, :output)?.next() is none { panic("the server didn't start") }
  server
}

fn check(holds: Bool, what: Str) {
  if not holds { panic("it isn't so that {what}") }
}

// The term is in the year after next, so all of it is still to come.
fn term_day(number: Int) -> Date {
  first = Date.of(time.date(Clock.now()).year + 2, 1, 1) else panic("that's a date")
  first.plus_days(number) else panic("that's a date")
}

fn add_school(api: web.Client, number: Int) -> Text {
  bells = List.filled_by(20, hour => {
    "\{\"period\":{hour},\"starts\":\"{hour.zero_pad(2)}:00\",\"ends\":\"{hour.zero_pad(2)}:30\"}"
  })

  body: Text = """
    \{"name":"School {number}","time_zone":"Asia/Tokyo","on_closure":"slide",
    "first_day":"{term_day(0)}","last_day":"{term_day(399)}",
    "weekdays":["monday","tuesday","wednesday","thursday","friday","saturday","sunday"],
    "cycle":\{"kind":"rotating","days":["A","B"]},"bells":[{bells.join(",")}]}
    """

  api.post_json<Made>("/schools", body).id
}

fn book(api: web.Client, school: Str, cycle_day: Str, period: Int, last_day: Int) -> Text {
  body = json.object()
    .put("title", "x".repeat(200))
    .put("cycle_day", cycle_day)
    .put("period", period)
    .put("from", term_day(0))
    .put("until", term_day(last_day))

  api.post_json<Made>("/schools/{school}/bookings", body.finish()).id
}

fn extend(api: web.Client, school: Str, booking: Str, last_day: Int) {
  body = json.object().put("until", term_day(last_day)).finish()
  _ = api.post_json<Made>("/schools/{school}/bookings/{booking}/extend", body)
}

fn change(api: web.Client, method: Str, school: Str, day: Int) -> Report {
  response = api.request("/schools/{school}/closures/{term_day(day)}", web.Request { method })
  json.decode<Report>(response.body)
}

// It lasts all term, from this hour of each day until midnight.
fn take_off(api: web.Client, starts: Str) -> Text {
  body = json.object()
    .put("time_zone", "Asia/Tokyo")
    .put("from", term_day(0))
    .put("until", term_day(399))
    .put("starts", starts)
    .put("note", "x".repeat(200))

  api.post_json<Made>("/time-off", body.finish()).id
}

fn count_owed(api: web.Client) -> Int { api.get_json<Lessons>("/lessons?status=owed").lessons.size }

fn join(name: Text) -> web.Client {
  url = settings.url("URL") else panic("URL isn't set")
  var api = web.Client { site: web.site(url) }
  login = Login { name, password: "a long password" }
  token = api.post_json<Joined>("/join", json.encode(login)).token
  api.auth = web.bearer_from_secret(copy token, url)
  api
}

fn main() {
  var server = start()
  (api, office) = (join("ann"), join("sue"))

  // The last period ends at 19:30.
  for _ in 0..199 { _ = take_off(api, "19:30") }

  var schools = List<Text>()
  for number in 0..50 { schools.push(add_school(api, number)) }
  _ = add_school(api, 50) catch error.Error(e) {
    check(e.code == "409", "a 51st school gets 409")
    ""
  }

  check(
    json.parse(api.get("/schools").body).at("schools").items().count() == 50,
    "there are 50 schools",
  )

  // The first school has 13 periods on Day A, and the second has the first 12 of them on Day B.
  (first, second) = (schools[0], schools[1])
  trip = json.object().put("from", first).put("to", second).put("minutes", 30).finish()
  _ = api.request("/travel", web.Request { method: "PUT", body: :json(trip) })
  for period in 0..13 { _ = book(api, first, "A", period, 399) }
  for period in 0..11 { _ = book(api, second, "B", period, 399) }
  extend(api, second, book(api, second, "B", 11, 1), 399)
  _ = book(api, first, "A", 19, 0) catch error.Error(e) {
    check(e.code == "409", "a 5,001st lesson gets 409")
    ""
  }

  check(api.get_json<Lessons>("/lessons").lessons.size == 5_000, "there are 5,000 lessons")

  // One snow day moves all of the first school's lessons onto the second's. If its secretary enters
  // it, each of those is checked as it's saved.
  _ = api.post_json<Made>("/schools/{first}/secretaries", json.object().put("name", "sue").finish())
  for (method, owed) in [("PUT", 2_400), ("DELETE", 0)] {
    check(change(office, method, first, 0).moved.size == 2_600, "the secretary's lessons move")
    check(count_owed(api) == owed, "the others give way")
  }

  // A day with no bells loses its 13 lessons, until it has its usual ones again.
  bells: Url = "/schools/{first}/bells/{term_day(0)}"
  silent = office.request(bells, web.Request { method: "PUT", body: :json(`{"bells":[]}`) })
  check(json.decode<Report>(silent.body).displaced.size == 13, "the day's lessons are owed")
  usual = office.request(bells, web.Request { method: "DELETE" })
  check(json.decode<Report>(usual.body).restored.size == 13, "the day's lessons come back")

  // The 200th entry of time off covers every lesson, wherever a snow day moves it.
  all_day = take_off(api, "00:00")
  _ = take_off(api, "00:00") catch error.Error(e) {
    check(e.code == "409", "a 201st entry gets 409")
    ""
  }

  entries = json.parse(api.get("/time-off").body)
  check(entries.at("time_off").items().count() == 200, "there are 200 entries")
  for method in ["PUT", "DELETE"] {
    _ = change(office, method, first, 0)
    check(count_owed(api) == 5_000, "time off keeps every lesson owed")
  }

  removed = api.request("/time-off/{all_day}", web.Request { method: "DELETE" })
  check(json.decode<Report>(removed.body).restored.size == 5_000, "they all come back")

  report = change(api, "PUT", first, 0)
  check(report.moved.size == 2_600 and report.displaced.size == 2_400, "they all clash")
  lesson = report.displaced[0].id
  offers = api.get_json<Offers>("/schools/{second}/lessons/{lesson}/offers?limit=100").offers
  check(offers.size == 100, "there are 100 offers")
  _ = api.post_json<Lesson>("/schools/{second}/lessons/{lesson}/rebook", json.encode(offers[14]))
  saved = api.get_json<Lessons>("/lessons").lessons

  order = json.object().put("schools", schools.reversed()).finish()
  _ = api.request("/priorities", web.Request { method: "PUT", body: :json(order) })

  // It's all really on the disk, including how each clash was decided.
  _ = exec.stop(server, :kill, 0s)
  server = start()
  check(api.get_json<Lessons>("/lessons").lessons == saved, "the lessons outlast a kill")
  check(change(api, "PUT", schools[2], 0).restored.is_empty(), "new priorities reopen no clash")
  check(change(api, "DELETE", first, 0).restored.size == 2_399, "the owed lessons come back")

  // On Windows, :term is a kill.
  stopped = exec.stop(server, :term, 10s)
  check(stopped is :exited(0) or Process.system() is :windows, "the server stops cleanly")
}

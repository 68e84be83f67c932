// Scenes in which a school changes the day that's under way, which is Monday the 1st.
import server/scenarios { Reply, TestClient, wait }
import ./helpers {
  add_school, book, lessons_in, listing, put_in_office, put_travel, replace_lesson, sign_up,
  with_server,
}
import ./samples { at, bells_json, weekly }

with scenarios

// Ann is the teacher, and `office` is whoever enters the changes.
type Cedar { id: Text, ann: TestClient, office: TestClient }

// Art has period 1 today, and Band has period 2. Both are booked for this week alone.
fn Cedar.new(policy: Str = "skip", has_band: Bool = true) -> Cedar {
  ann = sign_up("ann")
  id = add_school(ann, "Cedar", weekly, policy, periods: "08:00-08:50 08:55-09:45 10:20-11:10")
  expect book(ann, id, "monday", 1, until: 5, title: "Art").status() == 201
  if has_band {
    expect book(ann, id, "monday", 2, until: 5, title: "Band").status() == 201
  }

  Cedar { id, ann, office: ann }
}

fn Cedar.with_secretary(self) -> Cedar {
  office = sign_up("sue")
  expect put_in_office(@ann, @id, "sue").status() == 201
  Cedar { ..self, office }
}

const confirming = "?backdated=true"
const short_bells = "08:00-08:30 08:35-09:05"
const usual_times = "Art 08:00-08:50, Band 08:55-09:45"

fn wait_until(clock: Str) { wait(at(1, clock) - Clock.now()) }

fn Cedar.close(self, query: Str = "") -> Reply {
  @office.put("/schools/{@id}/closures/2027-03-01{query}", "")
}

fn Cedar.set_bells(self, periods: Str, query: Str = "") -> Reply {
  @office.put("/schools/{@id}/bells/2027-03-01{query}", "\{\"bells\":{bells_json(periods)}}")
}

fn Cedar.take_bells_back(self, query: Str = "") -> Reply {
  @office.delete("/schools/{@id}/bells/2027-03-01{query}")
}

fn clock_at(moment: Moment) -> Text { "{moment - 5h}"[11..16] }

// Each lesson's title, with its times on the school's clock or the reason that it's owed.
fn times(reply: Reply, field: Str) -> Text {
  words = lessons_in(reply, field).map(lesson => {
    slot = lesson.time else return "{lesson.title} {lesson.owed?.reason else panic("it's owed")}"
    "{lesson.title} {clock_at(slot.starts)}-{clock_at(slot.ends)}"
  })

  words.join(", ")
}

fn Cedar.times(self) -> Text { times(@ann.get("/lessons"), "lessons") }

fn Cedar.everything(self) -> List<Text> {
  ["/lessons", "/schools/{@id}", "/schools/{@id}/days"].map(path => @ann.get(path).body)
}

fn Cedar.expect_refusal(self, change: fn() -> Reply) {
  before = @everything()
  reply = change()
  expect reply.status() == 409 and reply.text_at("error") == "lesson_started"
  expect reply.contains("add ?backdated=true")
  expect @everything() == before
}

test "today can't be closed by mistake once a lesson has started, but tomorrow can" {
  with_server(() => {
    var cedar = Cedar(each("skip", "slide"))
    if each(false, true) { cedar = cedar.with_secretary() }
    wait_until(each("08:10", "18:00"))
    cedar.expect_refusal(() => cedar.close())
    expect cedar.office.put("/schools/{cedar.id}/closures/2027-03-02", "").status() == 200
    expect cedar.times() == usual_times
  })
}

test "today can be closed before its lessons start, or by confirming" {
  with_server(() => {
    cedar = Cedar()
    (clock, query) = each(("07:30", ""), ("18:00", confirming))
    wait_until(clock)
    expect cedar.close(query).status() == 200
    expect cedar.times() == "Art closed, Band closed"
  })
}

test "bells that move a lesson which has started have to be confirmed, as does taking them back" {
  with_server(() => {
    cedar = Cedar()
    late = "10:00-10:30 10:35-11:05"
    wait_until("08:10")
    cedar.expect_refusal(() => cedar.set_bells(late))
    expect times(cedar.set_bells(late, confirming), "moved") == "Art 10:00-10:30, Band 10:35-11:05"

    wait_until("10:10")
    cedar.expect_refusal(() => cedar.take_bells_back())
    expect times(cedar.take_bells_back(confirming), "displaced") == "Art too_late, Band too_late"
  })
}

test "bells that leave the started lessons as they are need no confirming" {
  with_server(() => {
    cedar = Cedar()
    wait_until("08:10")
    expect cedar.set_bells("08:00-08:50").status() == 200
    expect cedar.times() == "Art 08:00-08:50, Band no_such_period"
  })
}

test "a replacement that has started is guarded too, and an owed lesson's lost time isn't" {
  with_server(() => {
    cedar = Cedar(has_band: false)
    art = cedar.set_bells("").text_at("displaced.0.id")
    wait_until("08:10")
    expect cedar.take_bells_back().status() == 200
    expect replace_lesson(cedar.ann, cedar.id, art, 1, 2).status() == 200

    wait_until("09:00")
    cedar.expect_refusal(() => cedar.close())
    cedar.expect_refusal(() => cedar.set_bells("08:00-08:50"))
    expect listing(cedar.ann.get("/lessons")) == "1/2*"
  })
}

test "an early dismissal shortens the lesson that's under way, and taking it back doesn't undo that" {
  with_server(() => {
    var cedar = Cedar()
    if each(false, true) { cedar = cedar.with_secretary() }
    wait_until("08:10")
    cedar.expect_refusal(() => cedar.set_bells(short_bells))
    expect times(cedar.set_bells(short_bells, confirming), "moved")
      == "Art 08:00-08:30, Band 08:35-09:05"
    expect cedar.times() == "Art 08:00-08:30, Band 08:35-09:05"

    wait_until("08:15")
    expect cedar.take_bells_back().status() == 200
    expect cedar.times() == "Art 08:00-08:30, Band 08:55-09:45"
  })
}

test "a lesson that's under way takes a new end that has just passed" {
  with_server(() => {
    cedar = Cedar()
    wait_until("08:32")
    expect cedar.set_bells(short_bells, confirming).status() == 200
    expect cedar.times() == "Art 08:00-08:30, Band 08:35-09:05"
  })
}

test "a lesson that has ended keeps its end" {
  with_server(() => {
    cedar = Cedar()
    wait_until(each("08:50", "18:00"))
    expect cedar.set_bells("08:00-08:30 08:55-09:45", each("", confirming)).status() == 200
    expect cedar.times() == usual_times
  })
}

test "taking longer bells back shortens a replacement that's under way" {
  with_server(() => {
    cedar = Cedar(has_band: false)
    art = cedar.office.put(
      "/schools/{cedar.id}/bells/2027-03-01",
      `{"bells":[{"period":2,"starts":"08:55","ends":"10:30"}]}`,
    ).text_at("displaced.0.id")
    expect replace_lesson(cedar.ann, cedar.id, art, 1, 2).status() == 200
    wait_until("09:00")
    cedar.expect_refusal(() => cedar.take_bells_back())
    expect listing(cedar.take_bells_back(confirming), "moved") == "1/2*"
    expect cedar.times() == "Art 08:55-09:45"
  })
}

// Elm is ranked below Cedar and is 20 minutes away. Its Drama, from 09:00 to 09:50, gives way to
// Art.
fn Cedar.add_drama(self) {
  elm = add_school(@ann, "Elm", weekly, "skip")
  expect put_travel(@ann, @id, elm, 0).status() == 200
  expect book(@ann, elm, "monday", 2, until: 5, title: "Drama").status() == 201
  expect times(put_travel(@ann, @id, elm, 20), "displaced") == "Drama clash"
}

test "the time that an early dismissal frees goes to an owed lesson" {
  with_server(() => {
    var cedar = Cedar(has_band: false)
    if each(false, true) { cedar = cedar.with_secretary() }
    cedar.add_drama()
    wait_until("08:10")
    expect cedar.set_bells(short_bells, confirming).status() == 200
    expect cedar.times() == "Art 08:00-08:30, Drama 09:00-09:50"

    expect cedar.take_bells_back().status() == 200
    expect cedar.times() == "Art 08:00-08:30, Drama 09:00-09:50"
  })
}

test "bells don't make a lesson that has started longer" {
  with_server(() => {
    cedar = Cedar(has_band: false)
    cedar.add_drama()
    wait_until("08:10")
    expect cedar.set_bells("08:00-09:10", each("", confirming)).status() == 200
    expect cedar.times() == "Art 08:00-08:50, Drama clash"
  })
}

test "no journey is kept free from a lesson that's called off after it started" {
  with_server(() => {
    cedar = Cedar(has_band: false)
    cedar.add_drama()
    wait_until("08:55")
    expect times(cedar.close(confirming), "restored") == "Drama 09:00-09:50"
  })
}

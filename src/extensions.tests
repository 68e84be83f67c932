// Scenes in which a school extends a booking.
import json
import tasks
import server/scenarios { Reply, kill, start, wait }
import ./helpers {
  add_school, book, extend, listing, put_in_office, put_priorities, put_travel, replace_lesson,
  sign_up, with_server,
}
import ./samples { at, march, weekly }
import ./town { Town }

with scenarios

fn Town.post_extension(self, body: Str) -> Reply {
  @ann.post("/schools/{@alder}/bookings/{@physics}/extend", body)
}

// Expects a request to get 409 with this error, and to change nothing.
fn Town.refuses(self, code: Str, send: fn() -> Reply) -> Reply {
  before = @everything()
  reply = send()
  expect reply.status() == 409 and reply.text_at("error") == code
  expect @everything() == before
  reply
}

test "an extension adds lessons to the same booking, and outlasts a restart" {
  with_server(() => {
    town = Town()
    Town { alder, physics, .. } = town
    before = town.physics_lessons()
    extended = town.post_extension(`{"until":"2027-03-12"}`)
    expect extended.status() == 200
    expect extended.body
      == json.object()
        .put("id", physics)
        .put("title", "Physics")
        .put("cycle_day", "A")
        .put("period", 1)
        .put("from", "2027-03-01")
        .put("until", "2027-03-12")
        .put("uncovered", List<Text>())
        .finish()

    if each(false, true) {
      kill()
      start([])
    }

    expect town.bookings(alder).json_at("bookings") == "[{extended.body}]"
    expect listing(town.lessons(alder)) == "1/1 3/1 5/1 9/1 11/1"
    expect town.physics_lessons()[..3] == before

    expect town.extend_physics(15).status() == 200
    expect listing(town.lessons(alder)) == "1/1 3/1 5/1 9/1 11/1 15/1"
    expect town.physics_lessons()[5].time?.starts == march(15).start_of_day() + 12h
  })
}

test "an extension that clashes is refused whole, unless it skips dates, which stay uncovered" {
  with_server(() => {
    town = Town()
    Town { ann, alder, cedar, .. } = town
    band = town.book_band("thursday", 11)
    expect town.refuses("clash", () => town.extend_physics(12)).json_at("dates") == `["2027-03-11"]`

    skipped = town.extend_physics(12, skip_clashes: true)
    expect skipped.status() == 200 and skipped.json_at("uncovered") == `["2027-03-11"]`
    expect listing(town.lessons(alder)) == "1/1 3/1 5/1 9/1"
    expect listing(town.lessons(cedar)) == "4/1 11/1"

    expect ann.delete("/schools/{cedar}/bookings/{band}").status() == 200
    expect town.extend_physics(15).json_at("uncovered") == `["2027-03-11"]`
    expect listing(town.lessons(alder)) == "1/1 3/1 5/1 9/1 15/1"
  })
}

test "an extension that's all in time off is refused, even if it skips clashes" {
  with_server(() => {
    (town, skip_clashes) = (Town(), each(false, true))
    town.take_off(9, 9)
    refused = town.refuses("clash", () => town.extend_physics(10, skip_clashes))
    expect refused.json_at("dates") == `["2027-03-09"]`
  })
}

test "an extension needs a later date and a period, and may run past the term" {
  with_server(() => {
    town = Town()
    Town { ann, alder, cedar, art, .. } = town
    for until in [8, 5] {
      _ = town.refuses("not_later", () => town.extend_physics(until))
    }

    for body in [`{"until":"soon"}`, `{}`] { expect town.post_extension(body).status() == 400 }
    _ = town.refuses("no_periods", () => extend(ann, cedar, art, 10))

    until = each("2027-04-30", "9999-12-31")
    expect town.post_extension(json.object().put("until", until).finish()).text_at("until") == until
    expect listing(town.lessons(alder)) == "1/1 3/1 5/1 9/1 11/1 15/1 17/1 19/1 23/1 25/1"
  })
}

test "an extension follows a cycle that has slid" {
  with_server(() => {
    town = Town()
    town.close(town.alder, 10)
    expect town.extend_physics(12).status() == 200
    expect listing(town.lessons(town.alder)) == "1/1 3/1 5/1 9/1 12/1"
  })
}

test "only the teacher and the school's own secretaries may extend its booking" {
  with_server(() => {
    (town, sue, tom, bo) = (Town(), sign_up("sue"), sign_up("tom"), sign_up("bo"))
    Town { ann, alder, cedar, physics, .. } = town
    expect put_in_office(ann, alder, "sue").status() == 201
    expect put_in_office(ann, cedar, "tom").status() == 201
    for (client, school) in [(tom, alder), (tom, cedar), (bo, alder), (sue, cedar), (ann, cedar)] {
      for until in [5, 12] {
        expect extend(client, school, physics, until).status() == 404
      }
    }

    expect extend(ann, alder, "unknown", 12).status() == 404
    expect extend(sue, alder, physics, 12).status() == 200
  })
}

test "an extension takes only what's still to come, and a cancelled booking can't have one" {
  with_server(() => {
    town = Town()
    Town { ann, alder, physics, .. } = town
    wait(at(10, "12:00") - Clock.now())
    expect town.extend_physics(12).json_at("uncovered") == "[]"
    expect listing(town.lessons(alder)) == "1/1 3/1 5/1 11/1"

    expect ann.delete("/schools/{alder}/bookings/{physics}").status() == 200
    expect listing(town.lessons(alder)) == "1/1 3/1 5/1"
    for until in [19, 12, 5] {
      _ = town.refuses("cancelled", () => town.extend_physics(until))
    }
  })
}

test "when two extensions and another school's booking race, the time goes to just one" {
  with_server(() => {
    (town, sue) = (Town(), sign_up("sue"))
    Town { ann, alder, cedar, physics, .. } = town
    expect put_in_office(ann, alder, "sue").status() == 201
    statuses = simulate(only: [], () => {
      tasks.map_index(3, i => match i {
        0 => extend(ann, alder, physics, 12).status()
        1 => extend(sue, alder, physics, 12).status()
        else => book(ann, cedar, "thursday", 1, from: 11, until: 11).status()
      })
    })

    expect (statuses.sorted()[..], listing(town.lessons(alder)), listing(town.lessons(cedar))) is (
      [200, 409, 409],
      "1/1 3/1 5/1 9/1 11/1",
      "4/1",
    ) | ([201, 409, 409], "1/1 3/1 5/1", "4/1 11/1")
  })
}

test "whatever fails, an extension is saved whole or not at all, and once" {
  with_server(() => {
    town = Town()
    reply = simulate(() => town.extend_physics(12))
    is_saved = town.bookings(town.alder).text_at("bookings.0.until") == "2027-03-12"
    if reply.end is :status(200) { expect is_saved }
    extended = "1/1 3/1 5/1 9/1 11/1"
    expect listing(town.lessons(town.alder)) == if is_saved { extended } else { "1/1 3/1 5/1" }

    expect town.extend_physics(12).status() == if is_saved { 409 } else { 200 }
    expect listing(town.lessons(town.alder)) == extended
  })
}

test "a lesson that slid out of its booking takes its period back, and isn't doubled" {
  with_server(() => {
    town = Town()
    owed = town.slide_out()
    until = each(9, 11)
    expect town.extend_physics(until).json_at("uncovered") == "[]"
    expect listing(town.lessons(town.alder))
      == "1/1 3/1 9/1{if until == 11 { " 11/1" } else { "" }}"
    expect town.physics_lessons()[2].id == owed
  })
}

test "an owed lesson whose date is skipped for time off says so, and comes back without it" {
  with_server(() => {
    town = Town()
    alder = town.alder
    _ = town.slide_out()
    entry = town.take_off(9, 9)
    expect town.refuses("clash", () => town.extend_physics(11)).json_at("dates") == `["2027-03-09"]`
    expect town.extend_physics(11, skip_clashes: true).json_at("uncovered") == `["2027-03-09"]`
    expect listing(town.lessons(alder)) == "1/1 3/1 8/1:time_off 11/1"
    expect town.physics_lessons()[2].owed?.gave_way_to == entry.text_at("id")

    expect listing(town.give_back(entry), "restored") == "9/1"
    expect town.bookings(alder).json_at("bookings.0.uncovered") == "[]"
  })
}

test "an extension displaces nothing for an owed lesson, and nor does the next change" {
  with_server(() => {
    town = Town()
    Town { ann, alder, cedar, .. } = town
    _ = town.slide_out()
    _ = town.book_band("tuesday", 9)
    if each(false, true) { expect put_priorities(ann, [cedar, alder]).status() == 204 }
    expect town.refuses("clash", () => town.extend_physics(11)).json_at("dates") == `["2027-03-09"]`
    expect town.extend_physics(11, skip_clashes: true).json_at("uncovered") == `["2027-03-09"]`
    expect listing(ann.get("/lessons")) == "1/1 3/1 4/1 8/1:clash 9/1 11/1"
    expect town.physics_lessons()[2].owed?.gave_way_to
      == town.lessons(cedar).text_at("lessons.1.id")

    // Whichever school was first, new priorities don't reopen that.
    expect put_priorities(ann, [alder, cedar]).status() == 204
    changed = put_travel(ann, alder, cedar, 20)
    expect (listing(changed, "displaced"), listing(changed, "restored")) == ("", "")
  })
}

// Physics slides out to the 9th, and is extended past Band, which has that morning. Returns Band's
// booking.
fn Town.skip_band(self) -> Text {
  _ = @slide_out()
  band = @book_band("tuesday", 9)
  expect @extend_physics(11, skip_clashes: true).status() == 200
  band
}

test "a date that an extension skipped stays with a lower school, through any unrelated change" {
  with_server(() => {
    town = Town()
    Town { ann, alder, cedar, .. } = town
    _ = town.skip_band()
    for step in each(0..4)..4 {
      match step {
        0 => town.close(cedar, 26)
        1 => town.reopen(alder, 22)
        2 => expect ann.delete("/schools/{add_school(ann, "Elm", weekly, "skip")}").status() == 204
        else => {
          kill()
          start([])
        }
      }

      expect listing(town.lessons(cedar)) == "4/1 9/1"
      expect listing(town.lessons(alder)) == "1/1 3/1 8/1:clash 11/1"
      expect town.physics_lessons()[2].owed?.gave_way_to
        == town.lessons(cedar).text_at("lessons.1.id")
      expect town.uncovered(alder) == [9]
    }
  })
}

test "a clash that a skip decided ends when its winner is cancelled, or its loser's period moves" {
  with_server(() => {
    town = Town()
    Town { alder, cedar, .. } = town
    band = town.skip_band()
    if each(true, false) {
      town.cancel(cedar, band)
    } else {
      town.reopen(alder, 5)
      expect listing(town.lessons(alder)) == "1/1 3/1 8/1 10/1"
      town.close(alder, 5)
      expect listing(town.lessons(cedar)) == "4/1 9/1:clash"
    }

    expect listing(town.lessons(alder)) == "1/1 3/1 9/1 11/1" and town.uncovered(alder).is_empty()
  })
}

test "a skip also holds against a lesson that had a replacement then, and loses it" {
  with_server(() => {
    town = Town()
    Town { ann, alder, cedar, .. } = town
    expect replace_lesson(ann, alder, town.slide_out(), 8, 2).status() == 200
    _ = town.book_band("tuesday", 9)
    expect town.extend_physics(11, skip_clashes: true).status() == 200
    town.take_off(8, 8)
    expect listing(town.lessons(cedar)) == "4/1 9/1"
    expect listing(town.lessons(alder)) == "1/1 3/1 8/1:time_off 11/1"
  })
}

test "a skip for time off decides no clash" {
  with_server(() => {
    town = Town()
    entry = town.take_off(9, 9, `,"ends":"08:30"`)
    _ = town.skip_band()
    town.give_back(entry)
    expect listing(town.lessons(town.alder)) == "1/1 3/1 9/1 11/1"
    expect listing(town.lessons(town.cedar)) == "4/1 9/1:clash"
  })
}

test "a rebooked lesson keeps its replacement, and its period gets a lesson with another id" {
  with_server(() => {
    town = Town()
    Town { ann, alder, .. } = town
    rebooked = town.slide_out()
    expect replace_lesson(ann, alder, rebooked, 8, 2).status() == 200
    expect town.extend_physics(9).json_at("uncovered") == "[]"
    expect listing(town.lessons(alder)) == "1/1 3/1 8/2* 9/1"
    expect town.physics_lessons()[2..].map(it => it.id) == [rebooked, "{rebooked}-2"]
  })
}

test "a rebooked lesson's period is uncovered if an extension skips it" {
  with_server(() => {
    town = Town()
    Town { ann, alder, .. } = town
    expect replace_lesson(ann, alder, town.slide_out(), 8, 2).status() == 200
    _ = town.book_band("tuesday", 9)
    expect town.extend_physics(11, skip_clashes: true).json_at("uncovered") == `["2027-03-09"]`
    expect listing(town.lessons(alder)) == "1/1 3/1 8/2* 11/1"
  })
}

test "a lesson that's rebooked for its own period doesn't clash with an extension over it" {
  with_server(() => {
    town = Town()
    Town { ann, alder, .. } = town
    expect replace_lesson(ann, alder, town.slide_out(), 9, 1).status() == 200
    expect town.extend_physics(9).json_at("uncovered") == "[]"
    expect listing(town.lessons(alder)) == "1/1 3/1 9/1*"
  })
}

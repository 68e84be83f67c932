// Two schools with a booking each, with which many scenes begin.
import json
import server/scenarios { Reply, TestClient }
import ./helpers {
  add_school, book, close, extend, lessons_in, listing, put_travel, reopen, sign_up,
}
import ./samples { alternating, new_york, time_off_json, weekly }
import ./views { BookingView, LessonView }

pub const alder_periods = "08:00-08:50 13:00-13:50"
const cedar_periods = "09:00-09:50 13:00-13:50"

// Ann is the teacher. Physics is booked at Alder until the 8th, so it's on the 1st, 3rd and 5th, at
// 08:00. Art is at Cedar, which ranks second and is 20 minutes away, on the 4th at 09:00.
pub data Town { ann: TestClient, alder: Text, cedar: Text, physics: Text, art: Text }

pub fn Town.new(time_zone: Str = new_york) -> Town {
  ann = sign_up("ann")
  alder =
    add_school(ann, "Alder", alternating, "slide", periods: alder_periods, time_zone: time_zone)
  cedar = add_school(ann, "Cedar", weekly, "skip", periods: cedar_periods, time_zone: time_zone)
  expect put_travel(ann, alder, cedar, 20).status() == 200
  physics = book(ann, alder, "A", 1, until: 8).text_at("id")
  art = book(ann, cedar, "thursday", 1, from: 4, until: 4, title: "Art").text_at("id")
  Town { ann, alder, cedar, physics, art }
}

pub fn Town.extend_physics(self, until: Int, skip_clashes: Bool = false) -> Reply {
  extend(@ann, @alder, @physics, until, skip_clashes)
}

// Books Cedar's period 1 on one day, and returns the booking's id.
pub fn Town.book_band(self, weekday: Str, day: Int) -> Text {
  book(@ann, @cedar, weekday, 1, from: day, until: day, title: "Band").text_at("id")
}

pub fn Town.close(self, school: Str, day: Int) -> ignorable Reply { close(@ann, school, day) }
pub fn Town.reopen(self, school: Str, day: Int) -> ignorable Reply { reopen(@ann, school, day) }

// Takes these days off. `more` is any further fields.
pub fn Town.take_off(self, from: Int, until: Int, more: Str = "") -> ignorable Reply {
  added = @ann.post("/time-off", time_off_json(from, until, more))
  expect added.status() == 201
  added
}

// Removes the entry of time off that this reply added.
pub fn Town.give_back(self, added: Reply) -> ignorable Reply {
  removed = @ann.delete("/time-off/{added.text_at("id")}")
  expect removed.status() == 200
  removed
}

pub fn Town.cancel(self, school: Str, booking: Str) {
  expect @ann.delete("/schools/{school}/bookings/{booking}").status() == 200
}

// The days of March that the school's bookings list as uncovered.
pub fn Town.uncovered(self, school: Str) -> List<Int> {
  bookings = json.decode<List<BookingView>>(@bookings(school).json_at("bookings"))
  bookings.flat_map(booking => booking.uncovered.map(date => Int(date.day)))
}

pub fn Town.lessons(self, school: Str) -> Reply { @ann.get("/schools/{school}/lessons") }
pub fn Town.bookings(self, school: Str) -> Reply { @ann.get("/schools/{school}/bookings") }

pub fn Town.physics_lessons(self) -> List<LessonView> { lessons_in(@lessons(@alder)) }

pub fn Town.everything(self) -> List<Text> {
  [@ann.get("/lessons").body, @bookings(@alder).body, @bookings(@cedar).body]
}

// Two snow days slide Physics from the 5th to the 9th, out of its dates. Returns that lesson's id.
pub fn Town.slide_out(self) -> Text {
  for day in [4, 5] { @close(@alder, day) }
  expect listing(@lessons(@alder)) == "1/1 3/1 8/1:outside_booking"
  @physics_lessons()[2].id
}

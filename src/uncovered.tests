// Scenes about which of a booking's dates are listed as uncovered.
import server/scenarios
import ./helpers { book, listing, put_in_office, replace_lesson, sign_up, with_server }
import ./samples { march }
import ./town { Town }

with scenarios

const afternoon = `,"starts":"12:00"`

fn Town.rebook(self, lesson: Str, day: Int, period: Int) {
  expect replace_lesson(@ann, @alder, lesson, day, period).status() == 200
}

test "a skipped date is only listed until a lesson has been confirmed there" {
  with_server(() => {
    town = Town()
    _ = town.slide_out()
    ninth = town.take_off(9, 9)
    expect town.extend_physics(11, skip_clashes: true).status() == 200
    expect town.uncovered(town.alder) == [9]
    town.give_back(ninth)
    expect listing(town.lessons(town.alder)) == "1/1 3/1 9/1 11/1"

    entry = town.take_off(9, 11)
    expect listing(town.lessons(town.alder)) == "1/1 3/1 9/1:time_off 11/1:time_off"
    expect town.uncovered(town.alder) == []
    for i, lesson in town.physics_lessons()[2..] { town.rebook(lesson.id, 15 + i, 2) }
    town.give_back(entry)
    expect town.uncovered(town.alder) == []
  })
}

test "another school's secretary may free a skipped date, and it's then covered for good" {
  with_server(() => {
    (town, tom) = (Town(), sign_up("tom"))
    Town { ann, alder, cedar, .. } = town
    expect put_in_office(ann, cedar, "tom").status() == 201
    _ = town.slide_out()
    band = town.book_band("tuesday", 9)
    expect town.extend_physics(11, skip_clashes: true).status() == 200
    expect tom.delete("/schools/{cedar}/bookings/{band}").status() == 200
    town.take_off(9, 9)
    expect town.uncovered(alder) == []
  })
}

test "another booking's displaced lesson covers a date, until that booking is cancelled" {
  with_server(() => {
    town = Town()
    Town { ann, alder, .. } = town
    expect book(ann, alder, "A", 2, from: 8, until: 12, title: "Chem").status() == 201
    town.close(alder, 2)
    expect town.uncovered(alder) == [8]
    lab = book(ann, alder, "A", 2, from: 8, until: 8, title: "Lab").text_at("id")
    town.take_off(8, 8, afternoon)
    expect listing(town.lessons(alder)) == "1/1 4/1 8/1 8/2:time_off 10/2 12/2"
    expect town.uncovered(alder) == []
    town.cancel(alder, lab)
    expect town.uncovered(alder) == [8]
  })
}

test "a lesson that has slid out of its booking only covers a date while it's rebooked for it" {
  with_server(() => {
    town = Town()
    Town { ann, alder, physics, .. } = town
    expect book(ann, alder, "A", 1, from: 9, until: 12, title: "Chem").status() == 201
    for day in [4, 5] { town.close(alder, day) }
    expect town.uncovered(alder) == [9]
    town.rebook("{physics}-5", 9, 1)
    expect town.uncovered(alder) == []
    town.take_off(9, 9)
    expect town.uncovered(alder) == [9]
  })
}

test "a skipped date stays listed once it's free, except while a replacement is in it" {
  with_server(() => {
    town = Town()
    Town { alder, cedar, physics, .. } = town
    town.rebook(town.slide_out(), 8, 2)
    band = town.book_band("tuesday", 9)
    expect town.extend_physics(11, skip_clashes: true).status() == 200
    town.cancel(cedar, band)
    expect town.uncovered(alder) == [9]

    town.take_off(3, 3)
    town.rebook("{physics}-3", 9, 1)
    expect town.uncovered(alder) == []
    town.take_off(9, 9)
    expect town.uncovered(alder) == [9]
  })
}

test "a skip follows its period when the cycle slides" {
  with_server(() => {
    town = Town()
    alder = town.alder
    _ = town.slide_out()
    town.take_off(9, 10)
    expect town.extend_physics(11, skip_clashes: true).status() == 200
    expect town.uncovered(alder) == [9]

    town.close(alder, 8)
    expect town.uncovered(alder) == [10]
    expect listing(town.lessons(alder)) == "1/1 3/1 8/1:time_off 11/1:outside_booking"
    expect town.physics_lessons()[2].owed?.wanted?.date == march(10)
  })
}

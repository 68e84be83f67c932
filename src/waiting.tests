// Scenes in which two owed lessons of one school want the same period.
import server/scenarios { kill, start }
import ./helpers { book, lessons_in, replace_lesson, with_server }
import ./samples { march }
import ./town { Town }

with scenarios

// The titles of the lessons that are confirmed at this school on this day.
fn Town.confirmed(self, school: Str, day: Int) -> List<Text> {
  reply =
    @ann.get("/schools/{school}/lessons?status=confirmed&from={march(day)}&until={march(day)}")
  lessons_in(reply).map(it => it.title)
}

test "a lesson that loses its replacement goes behind the one that had its period last" {
  with_server(() => {
    town = Town()
    Town { ann, cedar, art, .. } = town
    town.close(cedar, 4)
    expect replace_lesson(ann, cedar, "{art}-4", 5, 2).status() == 200
    town.reopen(cedar, 4)
    _ = town.book_band("thursday", 4)

    order = each(0..3)
    if order == 1 { town.take_off(5, 5, `,"starts":"12:00"`) }
    fourth = town.take_off(4, if order == 2 { 5 } else { 4 })
    if order == 0 { town.take_off(5, 5, `,"starts":"12:00"`) }
    if each(false, true) {
      kill()
      start([])
    }

    town.give_back(fourth)
    expect town.confirmed(cedar, 4) == ["Band"]
    expect ann.get("/lessons?status=owed").text_at("lessons.0.title") == "Art"
  })
}

test "a lesson that has been outside its booking goes behind, even if it had the period last" {
  with_server(() => {
    town = Town()
    Town { ann, alder, .. } = town
    for day in [2, 3] { town.close(alder, day) }
    expect book(ann, alder, "A", 1, from: 8, until: 9, title: "Chem").status() == 201
    town.reopen(alder, 3)
    expect town.confirmed(alder, 8) == ["Chem"]

    entry = town.take_off(5, 8)
    leaves_booking = each(false, true)
    if leaves_booking {
      town.reopen(alder, 2)
      town.close(alder, 2)
    }

    town.give_back(entry)
    expect town.confirmed(alder, 8) == [if leaves_booking { "Physics" } else { "Chem" }]
  })
}

import tasks
import server/scenarios { wait }
import ./helpers { add_school, book, listing, replace_lesson, sign_up, with_server }
import ./samples { alternating, six_days, weekly }
import ./town { Town }

with scenarios

test "a booking that clashes is refused whole, with the dates, unless it skips them" {
  with_server(() => {
    ann = sign_up("ann")
    alder = add_school(ann, "Alder", alternating, "slide")
    cedar = add_school(ann, "Cedar", weekly, "skip")
    expect book(ann, alder, "A", 1).status() == 201

    refused = book(ann, cedar, "monday", 1)
    expect refused.status() == 409 and refused.json_at("dates") == `["2027-03-01","2027-03-15"]`
    expect ann.get("/schools/{cedar}/bookings").int_at("bookings.size") == 0

    expect book(ann, cedar, "monday", 1, skip_clashes: true).status() == 201
    listed = ann.get("/schools/{cedar}/bookings")
    expect listed.json_at("bookings.0.uncovered") == `["2027-03-01","2027-03-15"]`
    expect book(ann, cedar, "monday", 1, skip_clashes: true).text_at("error") == "clash"
  })
}

test "a booking needs a period that's still to come" {
  with_server(() => {
    ann = sign_up("ann")
    birch = add_school(ann, "Birch", six_days, "skip")
    expect book(ann, birch, "7", 1).text_at("error") == "no_periods"
    expect book(ann, birch, "1", 4).text_at("error") == "no_periods"
    expect book(ann, birch, "1", 1, from: 2, until: 8).text_at("error") == "no_periods"
    expect book(ann, birch, "1", 1, from: 9, until: 8).status() == 400

    wait(4h + 10m)  // It's now just after 08:10 in New York.
    expect book(ann, birch, "1", 1, until: 1).text_at("error") == "no_periods"
    expect book(ann, birch, "1", 2, until: 1).status() == 201
  })
}

test "when two schools ask for the same time at once, only one gets it" {
  with_server(() => {
    ann = sign_up("ann")
    schools = ["Alder", "Aspen"].map(name => add_school(ann, name, alternating, "slide"))
    statuses =
      simulate(only: [], () => tasks.map_index(2, i => book(ann, schools[i], "A", 1).status()))
    expect statuses.sorted() == [201, 409]
  })
}

test "cancelling keeps what's taught, owed or rebooked, and frees the rest for others" {
  with_server(() => {
    ann = sign_up("ann")
    alder = add_school(ann, "Alder", alternating, "slide")
    cedar = add_school(ann, "Cedar", weekly, "skip")
    at_alder = book(ann, alder, "A", 1).text_at("id")
    at_cedar = book(ann, cedar, "thursday", 1, until: 18, skip_clashes: true).text_at("id")
    wait(24h)
    closed = ann.put("/schools/{alder}/closures/2027-03-02", "")
    expect listing(closed, "displaced") == "4/1:clash 18/1:clash"
    expect replace_lesson(ann, cedar, closed.text_at("displaced.0.id"), 5, 2).status() == 200
    expect ann.delete("/schools/{cedar}/bookings/{at_alder}").status() == 404

    // An owed lesson goes back to its period only if its own booking still stands.
    is_cedar_cancelled = each(false, true)
    if is_cedar_cancelled {
      expect ann.delete("/schools/{cedar}/bookings/{at_cedar}").status() == 200
    }

    expect ann.delete("/schools/{alder}/bookings/{at_alder}").status() == 200
    expect listing(ann.get("/lessons"))
      == "1/1 5/2* 18/1{if is_cedar_cancelled { ":clash" } else { "" }}"
    expect ann.get("/schools/{alder}/bookings").json_at("bookings.0.uncovered") == "[]"
  })
}

test "a cancelled booking is listed, with when it was first cancelled, while it has a lesson" {
  with_server(() => {
    town = Town()
    Town { ann, alder, cedar, physics, art } = town
    town.close(cedar, 4)
    town.cancel(cedar, art)
    cancelled_at = town.bookings(cedar).text_at("bookings.0.cancelled_at")
    wait(1m)
    town.cancel(cedar, art)
    expect town.bookings(cedar).text_at("bookings.0.cancelled_at") == cancelled_at

    town.cancel(alder, physics)
    expect town.bookings(alder).int_at("bookings.size") == 0
    expect ann.delete("/schools/{alder}/bookings/{physics}").status() == 404
  })
}

import server/scenarios { wait }
import ./helpers { add_school, book, listing, put_priorities, put_travel, sign_up, with_server }
import ./samples { alternating, weekly }
import ./town { Town }

with scenarios

test "a booking needs the travel time, and a longer journey displaces the lower school's lessons" {
  with_server(() => {
    ann = sign_up("ann")
    alder = add_school(ann, "Alder", weekly, "skip")
    cedar = add_school(ann, "Cedar", weekly, "skip")
    expect book(ann, alder, "monday", 2, until: 15).status() == 201
    expect book(ann, cedar, "monday", 3, until: 15).status() == 409

    // There are 30 minutes between those periods.
    expect put_travel(ann, cedar, alder, 30).status() == 200
    expect ann.get("/travel").int_at("travel.0.minutes") == 30
    expect book(ann, cedar, "monday", 3, until: 15).status() == 201
    expect put_priorities(ann, [cedar, alder]).status() == 204

    wait(24h)  // The first Monday's lessons have been taught, so they stay.
    expect listing(put_travel(ann, alder, cedar, 31), "displaced") == "8/2:clash 15/2:clash"
    expect listing(put_travel(ann, alder, cedar, 30), "restored") == "8/2 15/2"
  })
}

test "priorities list each school once, and a journey joins two of them" {
  with_server(() => {
    ann = sign_up("ann")
    alder = add_school(ann, "Alder", alternating, "slide")
    cedar = add_school(ann, "Cedar", alternating, "slide")
    expect put_priorities(ann, [alder]).status() == 400
    expect put_priorities(ann, [alder, alder]).status() == 400
    expect put_priorities(ann, [alder, "other"]).status() == 400
    expect put_priorities(ann, [cedar, alder]).status() == 204
    expect ann.get("/schools").text_at("schools.0.name") == "Cedar"

    expect put_travel(ann, alder, alder, 5).status() == 400
    expect put_travel(ann, alder, cedar, -1).status() == 400
    expect put_travel(ann, alder, "other", 5).status() == 404
  })
}

test "a journey takes at most 720 minutes" {
  with_server(() => {
    Town { ann, alder, cedar, .. } = Town()
    expect put_travel(ann, alder, cedar, 720).status() == 200
    expect put_travel(ann, alder, cedar, 721).status() == 400
  })
}

import server/scenarios
import ./helpers { add_school, book, listing, sign_up, with_server }
import ./samples { alternating, short_wednesdays, six_days }

with scenarios

test "booked lessons are listed in order, with their real times" {
  with_server(() => {
    ann = sign_up("ann")
    alder = add_school(ann, "Alder", alternating, "slide")
    birch = add_school(ann, "Birch", six_days, "skip", short_wednesdays)
    expect book(ann, birch, "1", 2).status() == 201
    expect book(ann, alder, "B", 1, until: 5).status() == 201

    // Birch's Day 1 on Wednesday the 17th has no second period.
    expect listing(ann.get("/lessons")) == "1/2 2/1 4/1 9/2 25/2"
    expect listing(ann.get("/lessons?from=2027-03-02&until=2027-03-09")) == "2/1 4/1 9/2"
    expect listing(ann.get("/lessons?status=owed")) == ""

    at_birch = ann.get("/schools/{birch}/lessons")
    expect listing(at_birch) == "1/2 9/2 25/2"
    expect at_birch.text_at("lessons.1.time.starts") == "2027-03-09T14:00:00.000Z"
    expect at_birch.text_at("lessons.2.time.ends") == "2027-03-25T13:50:00.000Z"
  })
}

import server/scenarios
import ./helpers { add_school, put_in_office, sign_up, with_server }
import ./samples { alternating }

with scenarios

test "a teacher appoints a secretary, until either ends that or the school is removed" {
  with_server(() => {
    (ann, sue, bo) = (sign_up("ann"), sign_up("sue"), sign_up("bo"))
    alder = add_school(ann, "Alder", alternating, "slide")
    expect put_in_office(ann, alder, "nobody").status() == 404
    expect put_in_office(ann, alder, "ann").status() == 400
    path = "/schools/{alder}/secretaries/{put_in_office(ann, alder, "sue").text_at("id")}"
    expect ann.get("/schools/{alder}/secretaries").text_at("secretaries.0.name") == "sue"
    expect sue.get("/appointments").text_at("appointments.0.school") == alder
    expect sue.get("/appointments").text_at("appointments.0.teacher") == "ann"
    expect put_in_office(sue, alder, "bo").status() == 404
    expect bo.get("/schools/{alder}/secretaries").status() == 404
    expect bo.delete(path).status() == 404

    ended = match each(0..3) {
      0 => ann.delete(path)
      1 => sue.delete(path)
      else => ann.delete("/schools/{alder}")
    }

    expect ended.status() == 204
    expect sue.get("/appointments").int_at("appointments.size") == 0
  })
}

test "a school has at most 20 secretaries" {
  with_server(() => {
    ann = sign_up("ann")
    alder = add_school(ann, "Alder", alternating, "slide")
    for i in 1..=21 {
      scenarios.wait(1h)  // Sign-ups are limited.
      _ = sign_up("sue{i}")
      expect put_in_office(ann, alder, "sue{i}").status() == if i <= 20 { 201 } else { 409 }
    }
  })
}

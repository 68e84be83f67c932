// Everything that one teacher has planned.
import error
import server/store
import ./school { School }

pub const max_schools = 50

pub type Planner { pub readonly schools: List<School> = [] }
pub Planner is store.Row

pub fn Planner.new() -> Planner { Planner {} }

pub fn Planner.school(self, id: Str) -> read School {
  @schools.first_where(school => school.id == id) else fail error.not_found()
}

pub fn Planner.add_school(edit self, take school: School) {
  if @schools.size >= max_schools {
    fail error.conflict("a teacher has at most {max_schools} schools", code: "too_many_schools")
  }

  @schools.push(school)
}

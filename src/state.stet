// The stored data, and the rules that every change to it follows.
import server/private_rows { Private }
import server/saved_state { Tx }
import server/store
import ./bystanders
import ./planner { Planner }

// A teacher has let a member work as a secretary at one of their schools.
pub data Appointment { teacher: Text, school_name: Text }

pub data AppointmentIndexes { teacher: store.Index<Text>, school: store.Index<Text> }

pub AppointmentIndexes is store.Indexes<(Text, Text), Appointment> {
  fn add_keys(edit self, key: (Text, Text), appointment: Appointment) {
    @teacher.add(appointment.teacher)
    @school.add(key.1)
  }
}

pub type State {
  // A teacher's planner is one row, under their id, because a change at one school can displace
  // lessons at any other.
  pub planners: store.Table<Text, Private<Planner>> = store.Table(),

  // By secretary and school.
  pub appointments: store.Table<(Text, Text), Appointment, store.InMemory, AppointmentIndexes> =
    store.Table(),
}

pub State is store.Tables

pub const database = saved_state.Database<State>.new()

// Deletes a removed member's rows. The library calls it as that member.
pub fn State.remove_member(edit self, edit tx: Tx, _member_id: Str) {
  // A new table won't compile until it's listed here.
  State { planners: _, appointments: _ } = self
  @planners.remove(tx.user_id)
  _ = @appointments.remove_range(:under(tx.user_id))
  for key in @appointments.all_with_key(it => it.teacher, tx.user_id).keys() {
    @appointments.remove(key)
  }
}

// Returns whether every lesson is still there that was owed, or rebooked and not yet taught.
pub fn keeps_displaced_lessons(before: Planner, after: Planner, now: Moment) -> Bool {
  kept = Set.of(after.timetable.lessons.map(lesson => lesson.id))
  before.timetable.lessons.all(lesson => {
    lesson.status is :confirmed(_) or lesson.is_taught(now) or kept.has(lesson.id)
  })
}

pub State is saved_state.Stored {
  keeps_members = true

  // A repeated request gets its stored response with no test of access. So however an appointment
  // ends, its secretary's responses are withheld.
  fn add_to_change(before: State, edit after: State, edit tx: Tx) {
    _ = after.appointments.all_changes(before.appointments, ((secretary, _), _, row) => {
      if row is none { tx.withhold_stored_responses(secretary) }
      true
    })
  }

  fn rules(before: State, after: State, edit tx: Tx) {
    State { planners, appointments } = after  // A new table won't compile until it's listed here.

    in_bounds = planners.all_changes(before.planners, (teacher, was, row) => {
      if teacher == tx.user_id { return true }
      reader = private_rows.read_as(teacher)
      (some(old_row), some(new_row)) = (was, row) else return false
      old_planner = old_row.read(reader) else return false
      new_planner = new_row.read(reader) else return false
      new_planner.schools.any(school => {
        before.appointments.get((tx.user_id, school.id))?.teacher == teacher
          and bystanders.differs_only_at(school.id, old_planner, new_planner)
          and bystanders.are_respected(school.id, old_planner, new_planner.timetable, tx.now)
      })
    })

    tx.guard_rule(
      "a planner is changed by its teacher, or for one school by its secretary",
      in_bounds,
    )

    none_lost = planners.all_changes(before.planners, (teacher, was, row) => {
      reader = private_rows.read_as(teacher)
      (some(old_row), some(new_row)) = (was, row) else return true
      old_planner = old_row.read(reader) else return false
      new_planner = new_row.read(reader) else return false
      keeps_displaced_lessons(old_planner, new_planner, tx.now)
    })

    tx.guard_rule("a displaced lesson is kept until it's been taught", none_lost)

    // A row's owner decides who can read it.
    true_owner = planners.all_changes(before.planners, (teacher, _, row) => {
      row is none or row?.owner == teacher
    })

    kept_true_owner = tx.keeps_rule("a planner belongs to its teacher", true_owner)
    proved require kept_true_owner

    by_teacher = appointments.all_changes(before.appointments, ((secretary, _), was, row) => {
      (row is none or row?.teacher == tx.user_id)
        and (was is none or was?.teacher == tx.user_id or (row is none and secretary == tx.user_id))
    })

    tx.guard_rule("only the teacher appoints a secretary, and either may end that", by_teacher)
  }
}

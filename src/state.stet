// The stored data, and the rules that every change to it follows.
import server/private_rows { Private }
import server/saved_state { Tx }
import server/store
import ./planner { Planner }

// A teacher's planner is one row, under their id, because a change at one school can displace
// lessons at any other.
pub type State { pub planners: store.Table<Text, Private<Planner>> = store.Table() }
pub State is store.Tables

pub const database = saved_state.Database<State>.new()

// Deletes a removed member's rows. The library calls it as that member.
pub fn State.remove_member(edit self, edit tx: Tx, _member_id: Str) {
  State { planners: _ } = self  // A new table won't compile until it's listed here.
  @planners.remove(tx.user_id)
}

pub State is saved_state.Stored {
  keeps_members = true

  fn rules(before: State, after: State, edit tx: Tx) {
    State { planners } = after  // A new table won't compile until it's listed here.

    only_own = planners.all_changes(before.planners, (teacher, _, _) => teacher == tx.user_id)
    tx.guard_rule("a teacher changes only their own planner", only_own)

    // A row's owner decides who can read it.
    true_owner = planners.all_changes(before.planners, (teacher, _, row) => {
      row is none or row?.owner == teacher
    })

    tx.guard_rule("a planner belongs to its teacher", true_owner)
  }
}

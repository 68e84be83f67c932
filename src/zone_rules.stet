// Brings this build's rules for time zones to the lessons that an older one saved.
import server/rules
import server/saved_state { Operator }
import ./access
import ./state { database }

// Each planner is a change of its own, made for its teacher. If this is cut short, the next start
// does the rest.
pub fn apply(operator: Operator) {
  for teacher in database.state().planners.all().keys() {
    database.change(rules.no_caller(), (state, tx) => {
      tx.act_for(operator, teacher)
      viewer = access.writer_for(tx)
      var planner = viewer.planner(state)
      if planner.follow_zone_rules(tx.now) { viewer.save(edit state, planner) }
    })
  }
}

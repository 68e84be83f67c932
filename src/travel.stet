// How long the teacher needs to get from one school to another.
import server/store
import ./bells { Slot }

pub const max_minutes = 720
pub type Minutes = Int where 0 <= it <= max_minutes

// Setting a time can't change the past, so it only covers lessons that start after `since`.
pub data Journey { minutes: Minutes, since: Moment }

// A journey's key is the ids of the schools where it starts and ends. One that hasn't been set is
// taken to need `max_minutes`.
pub type Travel { pub readonly journeys: Map<(Text, Text), Journey> = Map() }
pub Travel is store.Row

pub fn Travel.new() -> Travel { Travel {} }

// Whether these are the times `before`, with this one for the journey either way between a and b.
pub spec fn Travel.is_after(self, before: Travel, a: Text, b: Text, journey: Journey) -> Bool {
  @journeys.get((a, b)) == journey
    and @journeys.get((b, a)) == journey
    and every key: (Text, Text) {
      key == (a, b) or key == (b, a) or @journeys.get(key) == before.journeys.get(key)
    }
}

// Whether these are the times `before`, less the journeys to and from this school.
pub spec fn Travel.is_without(self, before: Travel, school: Text) -> Bool {
  every key: (Text, Text) {
    is_forgotten = key.0 == school or key.1 == school
    @journeys.get(key) == if is_forgotten { none } else { before.journeys.get(key) }
  }
}

// A journey takes as long in either direction.
pub fn Travel.set(edit self, a: Str, b: Str, journey: Journey) {
  claim @is_after(old self, a, b, journey)

  @journeys[(a, b)] = journey
  @journeys[(b, a)] = journey
}

pub fn Travel.forget(edit self, school: Str) {
  claim @is_without(old self, school)

  @journeys.retain(((from, to), _) => from != school and to != school)
}

// The gap that has to come before a lesson at `to` that starts then, after one at `from`.
pub spec fn Travel.gap_needed(self, from: Text, to: Text, starts: Moment) -> Duration {
  if from == to { return 0s }
  journey = @journeys.get((from, to)) else return 1m * max_minutes
  if starts > journey.since { 1m * journey.minutes } else { 0s }
}

// Returns whether a teacher who leaves one school then can start a lesson at the other in time.
pub fn Travel.is_in_time(self, from: Text, leaves: Moment, to: Text, starts: Moment) -> Bool {
  claim result == (starts - leaves >= @gap_needed(from, to, starts))

  if starts < leaves { return false }
  if starts - leaves >= 1m * max_minutes or from == to { return true }
  journey = @journeys.get((from, to)) else return false
  starts <= journey.since or starts - leaves >= 1m * journey.minutes
}

// Returns whether the teacher can't give both of two lessons, at these schools and times.
pub fn Travel.is_clash(self, school: Text, slot: Slot, other_school: Text, other: Slot) -> Bool {
  not @is_in_time(school, slot.ends, other_school, other.starts)
    and not @is_in_time(other_school, other.ends, school, slot.starts)
}

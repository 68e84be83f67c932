// All of a teacher's time off, sorted so that it's quick to ask about thousands of periods.
import ./bells { Slot }
import ./time_off { Span, TimeOff }

// `entry` is the index of the entry that the span comes from.
data Absence { entry: Int, span: Span }

pub type Absences { pub readonly entries: [TimeOff], by_start: List<Absence>, longest: Duration }

// The entries are in the order that they were added.
pub fn Absences.new(entries: [TimeOff]) -> Absences {
  var all = List<Absence>(), longest = 0s
  for entry, time_off in entries {
    for span in time_off.spans() {
      all.push(Absence { entry, span })
      longest = max(longest, span.ends - span.starts)
    }
  }

  Absences { entries, by_start: all.sorted_by(it => it.span.starts), longest }
}

// Returns the id of the first entry added that covers any part of this period.
pub fn Absences.first_covering(self, slot: Slot) -> Text? {
  first = @by_start.partition_point(it => it.span.starts < slot.starts - @longest)
  end = @by_start.partition_point(it => it.span.starts < slot.ends)
  covering = @by_start[first..end].filter(it => it.span.overlaps(slot))
  @entries[try covering.min_by(it => it.entry)?.entry].id
}

pub fn Absences.covers(self, slot: Slot) -> Bool { @first_covering(slot) is not none }

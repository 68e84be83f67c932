// All of a teacher's time off, sorted so that it's quick to ask about thousands of periods.
import ./bells { Slot }
import ./time_off { Span, TimeOff, is_first_to_cover, is_off }

// `entry` is the index of the entry that the span comes from.
data Absence { entry: Int, span: Span }

spec fn Absence.is_from(self, entries: [TimeOff]) -> Bool {
  entries.get(@entry) is some(time_off) and time_off.spans().has(@span)
}

pub type Absences { pub readonly entries: [TimeOff], by_start: List<Absence>, longest: Duration }
  claim every it in @by_start {
    it.is_from(@entries) and it.span.ends - it.span.starts <= @longest
  }
  claim every entry, time_off in @entries {
    every span in time_off.spans() { @by_start.has(Absence { entry, span }) }
  }

  claim every i in 0..@by_start.size {
    every j in 0..i { @by_start[j].span.starts <= @by_start[i].span.starts }
  }

// The entries are in the order that they were added.
pub fn Absences.new(entries: [TimeOff]) -> Absences {
  claim identical(result.entries, entries)

  var all = List<Absence>(), longest = 0s
  for entry, time_off in entries {
    for span in time_off.spans() {
      all.push(Absence { entry, span })
      longest = max(longest, span.ends - span.starts)
    }
  }

  Absences { entries, by_start: all.sorted_by(it => it.span.starts), longest }
}

// Returns the id of the first entry added that covers any part of this period.
pub fn Absences.first_covering(self, slot: Slot) -> Text? {
  claim match result {
    some(id) => is_first_to_cover(id, slot, @entries)
    none => not is_off(slot, @entries)
  }

  @entries[try @covering(slot).min_by(it => it.entry)?.entry].id
}

pub fn Absences.is_covered_by_last(self, slot: Slot) -> Bool {
  claim result == (@entries.last() is some(entry) and entry.covers(slot))

  @covering(slot).any(it => it.entry == @entries.size - 1)
}

fn Absences.covering(self, slot: Slot) -> List<Absence> {
  first = @by_start.partition_point(it => it.span.starts < slot.starts - @longest)
  end = @by_start.partition_point(it => it.span.starts < slot.ends)
  @by_start[first..end].filter(it => it.span.overlaps(slot))
}

pub fn Absences.covers(self, slot: Slot) -> Bool { @first_covering(slot) is not none }

// Decides which lessons get the times that they want, when the teacher can't be at them all.
import ./bells { Slot }
import ./travel { Travel, max_minutes }

// Which of its times a lesson wants. It can only have one of them.
pub type Aim = home | replacement

// `lesson` is the lesson's index in the timetable. `is_in_place` says that it already has exactly
// this time. `lost_to` is the starts of the lessons that it has lost exactly this time to.
pub data Bid {
  lesson: Int,
  aim: Aim,
  school: Text,
  slot: Slot,
  is_in_place: Bool,
  lost_to: List<Moment> = [],
}

// A bid is known by its position, and gives way to the earlier ones.
pub type Contest {
  pub readonly bids: List<Bid>,
  travel: read Travel,
  positions: Map<(Int, Aim), Int>,
  by_start: List<Int>,
  // Two bids can't clash if they start further apart than this.
  reach: Duration,
  // For each bid, those that it lost to and that are still in its way, at the same times. It gives
  // way to them too, even if new priorities have put them after it.
  old_winners: List<List<Int>> = [],
  has_won: List<Bool>,
}

// The bids are in order of right, best first, and a lesson's replacement comes before its home.
pub fn Contest.new(take bids: List<Bid>, travel: Travel) -> Contest {
  var positions = Map<(Int, Aim), Int>(), in_place = Map<Moment, Int>(), longest = 0s
  for at, bid in bids {
    positions[(bid.lesson, bid.aim)] = at
    if bid.is_in_place { in_place[bid.slot.starts] = at }
    longest = max(longest, bid.slot.ends - bid.slot.starts)
  }

  by_start = positions.values().sorted_by(at => bids[at].slot.starts)
  has_won = List.filled(bids.size, false)
  reach = longest + 1m * max_minutes
  var contest = Contest { bids, travel, positions, by_start, reach, has_won }
  contest.old_winners = List.filled_by(contest.bids.size, at => {
    contest.bids[at].lost_to.filter_map(it => in_place.get(it)).filter(it => contest.clash(at, it))
  })

  contest.decide()
  contest
}

fn Contest.clash(self, a: Int, b: Int) -> Bool {
  @travel.is_clash(@bids[a].school, @bids[a].slot, @bids[b].school, @bids[b].slot)
}

// Returns the bids that can't win along with this one.
fn Contest.rivals(self, at: Int) -> List<Int> {
  bid = @bids[at]
  first = @by_start.partition_point(it => @bids[it].slot.starts < bid.slot.starts - @reach)
  end = @by_start.partition_point(it => @bids[it].slot.starts <= bid.slot.starts + @reach)
  var rivals = @by_start[first..end].filter(it => it != at and @clash(at, it))
  other_aim: Aim = if bid.aim is :home { :replacement } else { :home }
  if @positions.get((bid.lesson, other_aim)) is some(other) { rivals.push_unique(other) }
  rivals
}

// Bids are tried in order. But one that lost to a later bid is tried after all the rest, when it's
// known whether that one has kept its time.
fn Contest.turn(self, at: Int) -> (Bool, Int) { (@old_winners[at].any(it => it > at), at) }

// A bid that was tried late may displace others, and the time that this frees is offered again. It
// ends because a bid only displaces later ones.
fn Contest.decide(edit self) {
  turns = List.filled_by(@bids.size, at => @turn(at))
  var waiting = Heap.of(copy turns, (a, b) => a < b), is_waiting = List.filled(@bids.size, true)
  while waiting.pop((a, b) => a < b) is some((_, at)) {
    is_waiting[at] = false
    in_the_way = @rivals(at).filter(it => @has_won[it])
    if in_the_way.any(it => it < at) or @old_winners[at].any(it => @has_won[it]) { continue }

    @has_won[at] = true
    for loser in in_the_way {
      @has_won[loser] = false
      for next in @rivals(loser) {
        if @has_won[next] or is_waiting[next] { continue }
        is_waiting[next] = true
        waiting.push(turns[next], (a, b) => a < b)
      }
    }
  }
}

fn Contest.position(self, lesson: Int, aim: Aim) -> Int {
  @positions.get((lesson, aim)) else panic("the lesson made that bid")
}

// Returns the bids that this one lost to before, and that still keep it from its time.
pub fn Contest.standing_winners(self, lesson: Int, aim: Aim) -> List<Int> {
  @old_winners[@position(lesson, aim)].filter(it => @has_won[it])
}

// Returns all the bids that this one gives way to, with the standing ones first. There are none
// if it has won.
pub fn Contest.winners(self, lesson: Int, aim: Aim) -> List<Int> {
  at = @position(lesson, aim)
  if @has_won[at] { return [] }
  var ahead = Set.of(@old_winners[at])
  ahead.extend(@rivals(at).filter(it => it < at and @has_won[it]).sorted())
  ahead.keys().filter(it => @has_won[it])
}

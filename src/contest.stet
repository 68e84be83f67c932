// Decides which lessons get the times that they want, when the teacher can't be at them all.
part contest_proofs

import ./bells { Slot }
import ./travel { Travel, max_minutes }

// Which of its times a lesson wants. It can only have one of them.
pub type Aim = home | replacement

// `lesson` is the lesson's index in the timetable. `is_in_place` says that it already has exactly
// this time. `lost_to` is the starts of the lessons that it has lost exactly this time to. A bid
// that `is_barred` can't win, and is only made to find out which of those clashes still stand.
pub data Bid {
  lesson: Int,
  aim: Aim,
  school: Text,
  slot: Slot,
  is_in_place: Bool,
  is_barred: Bool,
  lost_to: List<Moment> = [],
}

fn Bid.clashes_with(self, other: Bid, travel: Travel) -> Bool {
  travel.is_clash(@school, @slot, other.school, other.slot)
}

// Whether `other` still has the time that it had when this bid lost to it.
pub spec fn Bid.has_lost_to(self, other: Bid) -> Bool {
  other.is_in_place and @lost_to.has(other.slot.starts)
}

// A bid is known by its position, and gives way to the earlier ones.
pub type Contest {
  pub readonly bids: List<Bid>,
  pub readonly travel: read Travel,
  positions: Map<(Int, Aim), Int>,
  by_start: List<Int>,
  // Two bids can't clash if they start further apart than this.
  reach: Duration,
  // For each bid, those that it lost to and that are still in its way, at the same times. It gives
  // way to them too, even if new priorities have put them after it.
  old_winners: List<List<Int>>,
  pub readonly has_won: List<Bool>,
}
  claim @has_won.size == @bids.size and @old_winners.size == @bids.size
  claim every at, bid in @bids { @positions.get((bid.lesson, bid.aim)) == at }
  claim every key, at in @positions {
    0 <= at < @bids.size and key == (@bids[at].lesson, @bids[at].aim)
  }

  claim every at in @by_start { 0 <= at < @bids.size }
  claim every at in 0..@bids.size { @by_start.has(at) }
  claim every i in 0..@by_start.size {
    every j in 0..i {
      @bids[@by_start[j]].slot.starts <= @bids[@by_start[i]].slot.starts
    }
  }

  claim every bid in @bids { bid.slot.ends - bid.slot.starts + 1m * max_minutes <= @reach }
  claim every at, bid in @bids {
    every it in @old_winners[at] {
      0 <= it < @bids.size and bid.has_lost_to(@bids[it]) and bid.clashes_with(@bids[it], @travel)
    }
  }

// Whether these are two bids that can't both win, since they clash or are for one lesson.
pub spec fn Contest.are_rivals(self, a: Int, b: Int) -> Bool {
  0 <= a < @bids.size
    and 0 <= b < @bids.size
    and a != b
    and (@bids[a].lesson == @bids[b].lesson or @bids[a].clashes_with(@bids[b], @travel))
}

pub spec fn Contest.lost_before(self, at: Int, to: Int) -> Bool {
  @bids.get(at) is some(bid)
    and @bids.get(to) is some(winner)
    and bid.has_lost_to(winner)
    and bid.clashes_with(winner, @travel)
    and @old_winners[at].has(to)
}

// Whether a rival has won that has the better right, by its position or by an earlier contest.
pub spec fn Contest.gives_way(self, at: Int, to: Int) -> Bool {
  @are_rivals(at, to) and @has_won[to] and (to < at or @lost_before(at, to))
}

pub spec fn Contest.is_decided(self) -> Bool {
  every at in 0..@bids.size {
    if @has_won[at] {
      not @bids[at].is_barred
        and every other in 0..@bids.size { not (@has_won[other] and @are_rivals(at, other)) }
    } else {
      @bids[at].is_barred or any other in 0..@bids.size { @gives_way(at, other) }
    }
  }
}

pub spec fn has_no_repeats(bids: [Bid]) -> Bool { bids.all_distinct(bid => (bid.lesson, bid.aim)) }

// The bids are in order of right, best first, and a lesson's replacement comes before its home.
pub fn Contest.new(take bids: List<Bid>, travel: Travel) -> Contest {
  proved require has_no_repeats(bids)
  claim identical(result.bids, old bids) and identical(result.travel, travel)

  // No two winners clash, and each loser is barred or has a winner in its way with the better
  // right.
  claim result.is_decided()
  claim terminates

  var positions = Map<(Int, Aim), Int>(), in_place = Map<Moment, Int>(), longest = 0s
  for at, bid in bids {
    invariant every i in 0..at { positions.get((bids[i].lesson, bids[i].aim)) == i }
    invariant every key, i in positions { 0 <= i < at and key == (bids[i].lesson, bids[i].aim) }
    invariant every starts, i in in_place {
      0 <= i < at and bids[i].is_in_place and bids[i].slot.starts == starts
    }

    invariant every i in 0..at { bids[i].slot.ends - bids[i].slot.starts <= longest }

    positions[(bid.lesson, bid.aim)] = at
    if bid.is_in_place { in_place[bid.slot.starts] = at }
    longest = max(longest, bid.slot.ends - bid.slot.starts)
  }

  by_start = List.filled_by(bids.size, at => at).sorted_by(at => bids[at].slot.starts)
  has_won = List.filled(bids.size, false)
  reach = longest + 1m * max_minutes
  old_winners = bids.map(bid => {
    bid.lost_to.filter_map(it => in_place.get(it)).filter(it => bid.clashes_with(bids[it], travel))
  })

  var contest = Contest { bids, travel, positions, by_start, reach, old_winners, has_won }
  contest.decide()
  contest
}

// Returns the bids that can't win along with this one.
fn Contest.rivals(self, at: Int) -> List<Int> {
  require 0 <= at < @bids.size
  claim every it in result { @are_rivals(at, it) }
  claim every it in 0..@bids.size {
    if @are_rivals(at, it) { result.has(it) }
  }

  bid = @bids[at]
  first = @by_start.partition_point(it => @bids[it].slot.starts < bid.slot.starts - @reach)
  end = @by_start.partition_point(it => @bids[it].slot.starts <= bid.slot.starts + @reach)
  var rivals = @by_start[first..end].filter(it => it != at and bid.clashes_with(@bids[it], @travel))
  other_aim: Aim = if bid.aim is :home { :replacement } else { :home }
  if @positions.get((bid.lesson, other_aim)) is some(other) { rivals.push_unique(other) }
  rivals
}

// Bids are tried in order. But one that lost to a later bid is tried after all the rest, when it's
// known whether that one has kept its time.
fn Contest.turn(self, at: Int) -> (Bool, Int) { (@old_winners[at].any(it => it > at), at) }

// A bid that was tried late may displace others, and the time that this frees is offered again. It
// ends because a bid only displaces later ones.
fn Contest.decide(edit self) {
  proved require every won in @has_won { not won }
  claim identical(self, Contest { ..old self, has_won: @has_won })
  claim @is_decided()
  claim terminates

  turns = List.filled_by(@bids.size, at => @turn(at))
  var waiting = Heap.of(copy turns, (a, b) => a < b), is_waiting = List.filled(@bids.size, true)
  while waiting.pop((a, b) => a < b) is some((_, at)) {
    decreases (losses(@has_won), waiting.size)
    invariant is_queued(is_waiting, turns, waiting.items())
    invariant @losers_give_way(is_waiting) and @winners_fit(none)

    is_waiting[at] = false
    if @bids[at].is_barred { continue }
    in_the_way = @rivals(at).filter(it => @has_won[it])
    if in_the_way.any(it => it < at) or @old_winners[at].any(it => @has_won[it]) { continue }

    spec had_won = @has_won
    spec were_waiting = waiting.size
    @has_won[at] = true
    for done, loser in in_the_way {
      invariant is_queued(is_waiting, turns, waiting.items())
      invariant @losers_give_way(is_waiting) and @winners_fit(at) and @has_won[at]
      invariant every i in 0..at { @has_won[i] == had_won[i] }
      invariant if had_won[at] { @has_won == had_won and waiting.size == were_waiting }
      invariant every i in 0..@bids.size {
        if @has_won[i] and @are_rivals(at, i) { in_the_way[done..].has(i) }
      }

      @has_won[loser] = false
      rivals = @rivals(loser)
      spec was_waiting = is_waiting
      for seen, next in rivals {
        invariant is_queued(is_waiting, turns, waiting.items())
        invariant every i in 0..@bids.size { is_waiting[i] or not was_waiting[i] }
        invariant every i in 0..seen { @has_won[rivals[i]] or is_waiting[rivals[i]] }

        if @has_won[next] or is_waiting[next] { continue }
        is_waiting[next] = true
        waiting.push(turns[next], (a, b) => a < b)
      }
    }

    proof earlier_win_counts_more(had_won, @has_won, at)
  }
}

pub spec fn has_bid(bids: [Bid], lesson: Int, aim: Aim) -> Bool {
  any bid in bids { bid.lesson == lesson and bid.aim == aim }
}

fn Contest.position(self, lesson: Int, aim: Aim) -> Int {
  proved require has_bid(@bids, lesson, aim)
  claim never panics
  claim 0 <= result < @bids.size and @bids[result].lesson == lesson and @bids[result].aim == aim

  @positions.get((lesson, aim)) else panic("the lesson made that bid")
}

// Returns the bids that this one lost to before, and that still keep it from its time.
pub fn Contest.standing_winners(self, lesson: Int, aim: Aim) -> List<Int> {
  proved require has_bid(@bids, lesson, aim)
  claim every it in result { @lost_before(@position(lesson, aim), it) and @has_won[it] }

  @old_winners[@position(lesson, aim)].filter(it => @has_won[it])
}

// Returns all the bids that this one gives way to, with the standing ones first. There are none
// if it has won.
pub fn Contest.winners(self, lesson: Int, aim: Aim) -> List<Int> {
  proved require @is_decided() and has_bid(@bids, lesson, aim)
  claim @bids[@position(lesson, aim)].is_barred
    or result.is_empty() == @has_won[@position(lesson, aim)]
  claim every it in result { @gives_way(@position(lesson, aim), it) }

  at = @position(lesson, aim)
  if @has_won[at] { return [] }
  var ahead = Set.of(@old_winners[at])
  ahead.extend(@rivals(at).filter(it => it < at and @has_won[it]).sorted())
  prove every it in ahead {
    @old_winners[at].has(it) or (it < at and @are_rivals(at, it))
  }

  prove every it in 0..@bids.size {
    if @gives_way(at, it) { ahead.has(it) }
  }

  winners = ahead.keys().filter(it => @has_won[it])
  prove every it in 0..@bids.size {
    if @gives_way(at, it) { winners.has(it) }
  }

  winners
}

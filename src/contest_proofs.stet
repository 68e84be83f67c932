// Why `Contest.decide` is right, and why it ends. None of this runs.
part of contest

// Whether each bid that's marked as waiting has its turn in the queue.
spec fn is_queued(is_waiting: [Bool], turns: [(Bool, Int)], queue: [(Bool, Int)]) -> Bool {
  is_waiting.size == turns.size
    and every turn in queue { 0 <= turn.1 < turns.size }
    and every i, turn in turns { queue.has(turn) or not is_waiting[i] }
}

// Whether each bid has won, is still to be tried, or has a winner in its way. A barred one never
// wins.
spec fn Contest.losers_give_way(self, is_waiting: [Bool]) -> Bool {
  is_waiting.size == @bids.size and every i in 0..@bids.size {
    if @bids[i].is_barred {
      not @has_won[i]
    } else {
      @has_won[i] or is_waiting[i] or any to in 0..@bids.size { @gives_way(i, to) }
    }
  }
}

// Whether no two rivals have won, apart from a bid that's still displacing its own.
spec fn Contest.winners_fit(self, newest: Int?) -> Bool {
  every a in 0..@bids.size {
    every b in 0..@bids.size {
      a == newest or b == newest or not (@has_won[a] and @has_won[b] and @are_rivals(a, b))
    }
  }
}

// Reads the bids that haven't won as the digits of a binary number.
spec fn losses(has_won: [Bool]) -> Int {
  claim result >= 0

  last = has_won.last() else return 0
  2 * losses(has_won[..has_won.size - 1]) + if last { 0 } else { 1 }
}

// A bid's win outweighs the losses of all the bids after it.
proof fn earlier_win_counts_more(before: [Bool], after: [Bool], at: Int) {
  require 0 <= at < before.size, before.size == after.size, after[at]
  require every i in 0..at { before[i] == after[i] }
  claim before[at] or losses(after) < losses(before)

  last = before.size - 1
  if at < last { earlier_win_counts_more(before[..last], after[..last], at) }
}

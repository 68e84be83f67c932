// Why `settle` keeps its promises. None of this runs.
part of settle

// Whether this is a bid for a time that its lesson wants, and says what's true of that lesson.
spec fn Facts.is_true_bid(self, bid: Bid, lessons: [Lesson]) -> Bool {
  lesson = lessons.get(bid.lesson) else return false
  bid.school == lesson.school
    and bid.slot == @wanted_time(lesson, bid.aim)
    and bid.is_barred == @is_kept_off(bid.slot)
    and (not bid.is_in_place or lesson.status.slot() == bid.slot)
    and every starts in bid.lost_to { bid.aim is :home and lesson.has_lost(bid.slot, starts) }
}

spec fn Facts.wanted_time(self, lesson: Lesson, aim: Aim) -> Slot? {
  match aim {
    :home => @wanted_home(lesson)
    :replacement => if @wanted_status(lesson) is :rebooked(_, slot) { slot } else { none }
  }
}

spec fn Facts.has_bids_of(self, bids: [Bid], lesson: Lesson, index: Int) -> Bool {
  (@wanted_time(lesson, :home) is none or has_bid(bids, index, :home))
    and (@wanted_time(lesson, :replacement) is none or has_bid(bids, index, :replacement))
}

spec fn Facts.is_in_order_of_right(self, bids: [Bid]) -> Bool {
  every i, later in bids {
    every j in 0..i {
      (bids[j].slot.starts <= @now or is_ranked_as_high(bids[j].school, later.school, @schools))
        and (bids[j].lesson != later.lesson or later.aim is :home)
    }
  }
}

// Whether the lesson at this index has a time just if a bid of its own has won that time.
spec fn has_what_it_won(lesson: Lesson, index: Int, contest: Contest) -> Bool {
  (lesson.status.slot() is none
      or any at, bid in contest.bids { contest.has_won[at] and bid.lesson == index })
    and every at, bid in contest.bids {
      if contest.has_won[at] and bid.lesson == index {
        lesson.status.slot() == bid.slot and lesson.school == bid.school
      }
    }
}

spec fn fit(travel: Travel, a: Lesson, b: Lesson) -> Bool {
  (some(x), some(y)) = (a.status.slot(), b.status.slot()) else return true
  not travel.is_clash(a.school, x, b.school, y)
}

proof fn winners_fit(contest: Contest, travel: Travel, a: Lesson, i: Int, b: Lesson, j: Int) {
  require contest.is_decided(), identical(contest.travel, travel), i != j
  require has_what_it_won(a, i, contest), has_what_it_won(b, j, contest)
  claim fit(travel, a, b)
}

// Whether the lessons' bids have had their contest, and the timetable has the outcome.
spec fn Facts.has_settled(self, lessons: [Lesson], contest: Contest, after: Timetable) -> Bool {
  contest.is_decided()
    and @is_in_order_of_right(contest.bids)
    and every bid in contest.bids { @is_true_bid(bid, lessons) }
    and identical(after.travel, contest.travel)
    and after.lessons.size == lessons.size
    and every i, lesson in after.lessons {
      lesson.id == lessons[i].id and has_what_it_won(lesson, i, contest)
    }
}

// Whether each bid's lesson is beaten by those of the other bids that it gives way to.
spec fn Facts.winners_beat(self, lessons: [Lesson], contest: Contest, after: Timetable) -> Bool {
  every at, loser in contest.bids {
    every to, winner in contest.bids {
      gives_way = contest.gives_way(at, to) and loser.lesson != winner.lesson
      if gives_way or (contest.has_won[to] and contest.lost_before(at, to)) {
        (after.lessons.get(winner.lesson), lessons.get(loser.lesson)) is (some(won), some(lost))
          and won.id == lessons[winner.lesson].id
          and won.status.slot() == winner.slot
          and @beats(won, lost, loser.slot, after.travel)
      }
    }
  }
}

proof fn outcome_is_fair(
  facts: Facts,
  lessons: [Lesson],
  contest: Contest,
  after: Timetable,
  index: Int,
) {
  require facts.has_settled(lessons, contest, after), 0 <= index < lessons.size
  require facts.has_bids_of(contest.bids, lessons[index], index)
  require facts.outcome(lessons, index, contest) returns _
  require facts.outcome(lessons, index, contest) == after.lessons[index]
  claim facts.is_fair_to(lessons[index], after.lessons[index], after)

  prove facts.winners_beat(lessons, contest, after)
  prove facts.is_owed_fairly(lessons[index], after.lessons[index], after)
  prove facts.keeps_replacement(lessons[index], after.lessons[index], after)
  prove facts.remembers_truly(lessons[index], after.lessons[index], after)
}

proof fn fair_in_any_order(facts: Facts, lessons: [Lesson], in_order: [Lesson], after: Timetable) {
  require is_permutation(in_order, lessons), after.lessons.size == in_order.size
  require every i in 0..in_order.size { facts.is_fair_to(in_order[i], after.lessons[i], after) }
  claim facts.is_fair(lessons, after)

  unfold facts.is_fair(lessons, after)
}

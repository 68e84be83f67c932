# Notes

In these notes, a *change* is a request that README.md marks †, and a *replacement* is the time that a lesson has been rebooked for. A lesson's *own period* is the one that it was booked for, wherever the cycle has since put that.

## Rules that must always hold
1. The teacher always has time to travel between confirmed lessons, and is never in two at once.
2. A closure changes only that school's cycle: it skips that cycle day, or slides the later ones back, as the school's policy says.
3. No displaced lesson is lost, whether a school or time off displaced it. It has one new time, or it's listed as owed.
4. When a change makes lessons clash, the school that the teacher ranks higher keeps its lesson. No lesson is left owed for the sake of a lower school's. The exceptions are under "Clashes" and "Skipped dates".
5. No lesson is given a time that has already passed, or a day when its school is closed, and none that has started ends later while it keeps its start. The one exception is the earlier end that new bells give a lesson that's under way.
6. Unless it's confirmed as backdated, no closure, reopening, change of bells or new time off alters a lesson that has started, or makes it owed.
7. A confirmed or rebooked lesson that's still to come is always listed at the time that its school's days give its period.
8. The teacher never has a lesson during time off. The one exception is under "New rules for a time zone".
9. An owed lesson's reason says what keeps it from its own period today, and the time that it lost doesn't change. For a clash, it gives that period's present time, and a lesson that's in its way and wins against it. For time off, it gives that time and the first entry added that covers it, even if a lesson is in the way too. The exceptions are under "Owed lessons".
10. When time off or a clash displaces a confirmed lesson, its period doesn't become `uncovered`.
11. An extension books nothing outside the dates that it adds, and a refused one changes nothing.
12. A change that alters nothing, such as reopening an open day, gives no lesson a time and takes none away.
13. When several schools close for a day that's still to come, the same lessons end up confirmed, at the same times, in whatever order the closures are entered. That's provided that no lesson was rebooked, the priorities never changed, and no clash stands that a skip decided for a lower school.
14. A secretary sees and changes only their own school, and nobody sees another teacher's timetable. A secretary can't change time off, and never sees an entry, its id or its note. Their change may displace or restore other schools' lessons, by rule 4. They may work out what's listed under "Secretaries", and no more.

## Other rules

### Schools and journeys
- A rotation waits through weekends and planned holidays, under either policy. A weekly school that slides runs Monday's timetable on Tuesday from then on.
- Bells belong to the date, so a cycle day that slides onto a short day gets the short day's times, and a period that it lacks is owed.
- A closure covers the whole day. For half a day, give the date shorter bells.
- A period or a day's time off during a clock change is read so that it's longest.
- A school's description is fixed once it's added. To correct it, cancel its bookings, remove it and add it again.
- A journey takes as long in either direction, and has to fit between any two lessons, even with a third between them.

### Clashes
- After a change, an owed lesson takes its own period if that's still to come, is within its booking, isn't in time off, and has only lower schools' lessons in its way. Those become owed, even if they're replacements. Higher schools are served first, and the time that this frees goes to other owed lessons by the same rule.
- A lesson that has started wins any clash. So does one of the same school that already has the time.
- A new booking, an extension or a replacement displaces nothing when it's made.
- A lesson that time off keeps from its period displaces nobody from it, and loses no new clash meanwhile.
- A rebooked lesson keeps its replacement while it can. If it loses that, it's owed again, and doesn't go back to it even if that time is free again.
- An owed lesson of a cancelled booking doesn't go back to its period.
- Changing the priorities reopens nothing. A clash stays as it was decided while both lessons' periods keep their times and still clash. It's decided against every lesson in the way that won, and not only the one in `gave_way_to`. It outlasts a replacement, and time off that covers only its loser. It ends if a third lesson or time off displaces its winner. The loser may then take the period, even from that third lesson.
- If two owed lessons of one school want the same period, the one that had it last, or else has waited longest for it, is served first.
  - A lesson isn't waiting while it has a replacement, or is outside its booking. It is while its period is in time off, or its day is closed, lacks its period or is off the end of the term.
  - When it begins to wait again, it goes behind those that are waiting, and behind one that loses the period in the same change. That's so even if it once had the period, or its replacement was that very period.

### Owed lessons
- A lesson that loses a replacement says why it lost that, until the next change.
- A lesson keeps its old reason if its booking was cancelled, or its own period has started. So it may name an entry of time off that has since been removed.
- A lesson whose period is closed, missing, outside its booking or already past has that reason, even in time off.
- A replacement is at the lesson's own school, on any open day of its term, even outside the booking's dates. It slides with the cycle, and has its school's priority. Whether the class is free then is for the school to judge.
- Nobody may write off an owed lesson. So a school that ends its term with one can never be removed, and it and its lessons count toward the teacher's limits for good.

### Bookings and extensions
- A booking's lessons are fixed when it's made or extended. One that slides out of its dates is owed, and a cycle day that slides into them is uncovered until it's booked. An extension leaves earlier uncovered dates as they are.
- A booking's date that's still to come is `uncovered`, unless one of these holds:
  - Any lesson of that school's is in that period, even a replacement.
  - A lesson that was booked for that period is owed or rebooked, whichever booking it belongs to. It doesn't count if it has slid out of its own booking's dates, that booking is cancelled, or the date is skipped.
- If an owed lesson of a booking has slid to a date that an extension adds, it takes its period back, and no new lesson is made. A rebooked one keeps its replacement, and the period gets a new lesson, since the class meets then. If the replacement is that very period, the date needs no other lesson, and isn't busy.

### Skipped dates
With `skip_clashes`, an extension skips the dates when the teacher is busy. If one of the booking's own lessons has slid to such a date, whether it's owed or rebooked:
- It loses the clash to every lesson in its way, whatever their rank. That lasts and ends as any decided clash does, so losing a replacement doesn't take the date from a lower school. A skip for time off decides no clash, even if a lesson is in the way too.
- If it's owed, it stays so, with the reason `clash` or `time_off`.
- It doesn't keep the date from being `uncovered`, until a lesson of any booking has been confirmed there. A replacement there isn't enough to end the skip, which follows the period when the cycle slides.

### Lessons that have started
- A lesson, even a replacement, has started from the moment when its time begins. It's under way until the moment of its own end, whatever its period's is. An owed lesson has no time, so it never makes a change need confirming.
- A lesson that would move to a time that has passed is owed, since the teacher can't have known to come. Taking a late closure back doesn't undo that.
- A closure that's confirmed calls off even the lessons that have started. One that's called off after it started is taken not to have been taught, and no journey from it is kept free. So if one school closes at 08:55, an owed lesson an hour away may be confirmed for 09:00.
- If new bells keep the start of a lesson that's under way, and end it sooner, it takes the new end, even if that has just passed. It's listed as `moved`, so it needs confirming, and the time that this frees goes to owed lessons. Bells never change the end alone of a lesson that has ended. Taking a date's bells back is a change of bells like any other.
- A new travel time applies only to lessons that haven't started.

### New rules for a time zone
- They count as a change, whether the zone is a school's or time off's. That's only so for a teacher who has a lesson to come whose time they alter, or which they put in or out of time off, and that includes an owed lesson's own period. A further restart changes nothing.
- A clash whose periods they move is decided afresh.
- They leave a lesson that has started at the time that it had, even if time off then covers it, so they make no other day's change need confirming. New bells for its own school and date are read by the new rules, but bells that the date already has aren't new. New time off is compared with the time that it had. If that covers it, and the new rules leave its period still to come, it moves there if it can.
- The server doesn't start if it can't save what they change.

### Time off
- It changes no school's calendar.
- It's listed as it was sent, except that a clock time loses any digits after its milliseconds. An `ends` of 00:00 is the day's first midnight, so leave it out to mean the last.

### Secretaries
- Of the other schools, a secretary may work out:
  - When the teacher is busy, which includes the journey, and whether their own school lost a clash. The busy hours may hint that what's shown as a clash is time off.
  - How many lessons the others have, if that's over 2,000, by booking up to the teacher's limit of 5,000.
  - That one of them has made a change, since that updates the reason on a lost replacement.
- A secretary's lists put lessons that tie in order of id.
- Once any appointment of a secretary's ends, a repeat of one of their earlier requests, under its `idempotency-key`, gets 409 `already_done` and not its first reply.
- An appointment needs no accepting, and any member can appoint any other by name. Ending it may spoil a repeat in that way, but nothing is done twice.

### Data from older builds
- Their skips are only forgotten if a lesson is confirmed in the period, or is owed and lost that very time, since they didn't save whether one had been confirmed there. So a date whose lesson has since been rebooked stays `uncovered`.
- Their skips don't hold against a lesson that had a replacement, since nothing says whether the skip was for a lesson or for time off.
- Their waiting lessons keep the order that they had, except that one which had just lost a replacement goes to the back.

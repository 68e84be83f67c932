# Notes

## Rules that must always hold
1. The teacher always has time to travel between confirmed lessons, and is never in two at once.
2. A closure changes only that school's cycle: it skips that cycle day, or slides the later ones back, as the school's policy says.
3. No displaced lesson is lost, whether a school or time off displaced it. It has one new time, or it's listed as owed.
4. When a change makes lessons clash, the school that the teacher ranks higher keeps its lesson. No lesson is left owed for the sake of a lower school's, apart from the exceptions below.
5. No lesson is given a time that has already passed, or a day when its school is closed. The one exception is the earlier end that new bells give a lesson that's under way.
6. A secretary sees and changes only their own school, and nobody sees another teacher's timetable. A secretary can't change time off, and never sees an entry, its id or its note. They may learn when the teacher is busy, and their change may displace or restore other schools' lessons, by rule 4. They may work out what's listed below, and no more.
7. When several schools close for a day that's still to come, the same lessons end up confirmed, at the same times, in whatever order the closures are entered, provided that no lesson was rebooked, the priorities never changed, and no clash stands that a skip decided for a lower school.
8. An owed lesson's reason says what keeps it from its own period today, and the time that it lost doesn't change. For a clash, it gives that period's present time, and a lesson that's in its way and had the better right. For time off, it gives that time and the first entry added that covers it, even if a lesson is in the way too.
9. Without `?backdated=true`, no closure, reopening, change of bells or new time off alters a lesson that has started, or makes it owed.
10. No change makes a lesson that has started end later while it keeps its start.
11. The teacher never has a lesson during time off. The one exception is a lesson that had started when new rules for a time zone put it there.
12. An extension books nothing outside the dates that it adds.
13. A refused extension changes nothing.
14. A confirmed or rebooked lesson that's still to come is always listed at the time that its school's days give its period.
15. A change that alters nothing, such as reopening an open day, gives no lesson a time and takes none away.
16. When time off or a clash displaces a confirmed lesson, its period doesn't become `uncovered`.

The exceptions to rule 4:
- Time off outranks every school. A lesson that it keeps from a period displaces nobody from it.
- A lesson that has started wins any clash. So does one of the same school that already has the time.
- A new booking, an extension or a replacement displaces nothing when it's made.
- If an extension skips the period of one of its own lessons, whether that's owed or rebooked, it decides the clash for every lesson that's in the way, whatever its rank. That lasts and ends as any decided clash does. So losing a replacement doesn't take the skipped date from a lower school. A skip for time off decides no clash, even if a lesson is in the way too.
- A rebooked lesson keeps its replacement while it can, and doesn't go back to one that it has lost, even if that time is free again. It has to be rebooked.
- An owed lesson of a cancelled booking doesn't go back to its period.
- Changing the priorities reopens nothing. A clash stays as it was decided while both lessons' periods keep their times and still clash. It's decided against every lesson that was in the way with the better right, and not only the one in `gave_way_to`. It outlasts a replacement, and time off that covers only its loser. It ends if a third lesson or time off displaces its winner. The loser may then take the period, even from that third lesson.

What a secretary may work out of the other schools, under rule 6:
- When the teacher is busy, which includes the journey, and whether their own school lost a clash. A lesson in time off is shown as one that lost a clash, though the busy hours may hint at which it is.
- How many lessons the others have, if that's over 2,000, by booking up to the teacher's limit of 5,000.
- That one of them has made a change, since that updates the reason on a lost replacement.

The exceptions to rule 8:
- A lesson that loses a replacement says why it lost that, until the next change.
- A lesson keeps its old reason if its booking was cancelled, or its own period has started. So it may name an entry of time off that has since been removed.

## Other rules
- A rotation waits through weekends and planned holidays, under either policy. A weekly school that slides runs Monday's timetable on Tuesday from then on.
- Bells belong to the date, so a cycle day that slides onto a short day gets the short day's times, and a period that it lacks is owed.
- A booking's lessons are fixed when it's made or extended. One that slides out of its dates is owed, and a cycle day that slides into them is uncovered until it's booked.
- A booking's date that's still to come is `uncovered`, unless one of these holds:
  - Any lesson of that school's is in that period, even a replacement.
  - A lesson that was booked for that period is owed or rebooked, whichever booking it belongs to. It doesn't count if it has slid out of its own booking's dates, or that booking is cancelled. If its booking's extension skipped the period, it only counts once a lesson of any booking has been confirmed there. A replacement there isn't enough, and the skip follows the period when the cycle slides.
- If a booking's lesson has slid to a date that an extension adds:
  - An owed one takes its period back, and no new lesson is made. If the teacher is busy then and the date is skipped, the date is uncovered, and the lesson stays owed with the reason `clash` or `time_off`.
  - A rebooked one keeps its replacement, and the period gets a new lesson, since the class meets then. If the replacement is that very period, the date needs no other lesson, and isn't busy.
- Older builds didn't save whether a lesson had been confirmed in a skipped period. In their data, the skip is only forgotten if a lesson is confirmed there, or is owed and lost that very time. So a date whose lesson has since been rebooked stays `uncovered`. Their skips don't hold against a lesson that had a replacement, since nothing says whether the skip was for a lesson or for time off. Their waiting lessons keep the order that they had, except that one which had just lost a replacement goes to the back.
- A new school has the lowest priority.
- A new travel time applies only to lessons that haven't started.
- A journey takes as long in either direction, and has to fit between any two lessons, even with a third between them.
- After a closure, a reopening, a change of bells, travel time or time off, or a cancellation, an owed lesson takes its own period if that's still to come, is within its booking, isn't in time off, and has only lower schools' lessons in its way. Those become owed, even if they're replacements. Higher schools are served first, and the time that this frees goes to other owed lessons by the same rule.
- If two owed lessons of one school want the same period, the one that had it last, or else has waited longest for it, is served first.
  - A lesson isn't waiting while it has a replacement, or is outside its booking. It is while its day is closed, lacks its period or is off the end of the term.
  - When it begins to wait again, it goes behind those that are waiting, and behind one that loses the period in the same change. That's so even if it once had the period, or its replacement was that very period.
- A lesson has one replacement at a time, and is owed again if it loses it.
- Nobody may write off an owed lesson. So a school that ends its term with one can never be removed, and it and its lessons count toward the teacher's limits for good.
- A replacement is at the lesson's own school, on any open day of its term, even outside the booking's dates. It slides with the cycle, and has its school's priority. Whether the class is free then is for the school to judge.
- A closure covers the whole day, even lessons that have started, once it's confirmed. For half a day, give the date shorter bells.
- A lesson has started from the moment when its time begins, and that includes a replacement. An owed lesson has no time, so it never makes a change need confirming.
- Taking a date's bells back is a change of bells like any other, so it shortens a lesson that's under way if the usual ones end sooner. A lesson is under way until the moment of its own end, whatever its period's is.
- A lesson that would move to a time that has passed is owed, since the teacher can't have known to come. Taking a late closure back doesn't undo that.
- A lesson that's called off after it started is taken not to have been taught, and no journey from it is kept free.
- A period or a day's time off during a clock change is read so that it's longest.
- New rules for a time zone count as a change that may move lessons, but only for a teacher who has a lesson to come whose time they alter, or which they put in or out of time off. That includes an owed lesson's own period. A clash whose periods they move is decided afresh. The server doesn't start if it can't save what they change.
- New rules leave a lesson that has started at the time that it had, even if time off then covers it, so they make no other day's change need confirming. New bells for its own school and date are read by the new rules, but bells that the date already has aren't new. New time off is compared with the time that it had. If that covers it, and the new rules leave its period still to come, it moves there if it can.
- Time off changes no school's calendar. A lesson that it keeps from its period is waiting for that period, but loses no new clash meanwhile.
- A lesson whose period is closed, missing, outside its booking or already past has that reason, even in time off.
- Time off is listed as it was sent, except that a clock time loses any digits after its milliseconds. An `ends` of 00:00 is the day's first midnight, so leave it out to mean the last.
- A school's description is fixed once it's added. To correct it, cancel its bookings, remove it and add it again. It can't be removed while a lesson there is owed, or within 12 hours of one, which is the longest that a journey takes.
- Deleting a teacher's account deletes their schools, time off and lessons, including the owed ones.
- An appointment needs no accepting. Any member can appoint any other by name. That may spoil a repeat, as below, but nothing is done twice.
- A secretary's lists put lessons that tie in order of id.
- Once any appointment of a secretary's ends, a repeat of one of their earlier requests, under its `idempotency-key`, gets 409 `already_done` and not its first reply.

# Notes

## Open questions
- **What does "rebooked once" mean when the replacement is displaced too?** Here a lesson never has two replacements at once. If it loses its replacement, it's owed again and can be rebooked again.
- **May an owed lesson be forgiven?** The spec says that it's rebooked or stays owed, so it can't be, even after its booking is cancelled or the term ends.
- **Does a booking follow its dates or its lessons when the cycle slides?** Here its lessons are fixed when it's made. One that slides out of the booking's dates is owed. A cycle day that slides into them is listed as uncovered, for the secretary to book.

## Rules that must always hold
1. The teacher always has time to travel between confirmed lessons, and is never in two at once.
2. A closure changes only that school's cycle: it skips that cycle day, or slides the later ones back, as the school's policy says.
3. No displaced lesson is lost. It has one new time, or it's listed as owed.
4. When a change makes lessons clash, the school that the teacher ranks higher keeps its lesson.
5. No lesson is given a time that has already passed, or a day when its school is closed.
6. A secretary sees and changes only their own school, and nobody sees another teacher's timetable.

## Other rules
- A rotation waits through weekends and planned holidays, under either policy. A weekly school that slides runs Monday's timetable on Tuesday from then on.
- Bells belong to the date, so a cycle day that slides onto a short day gets the short day's times, and a period that it lacks is owed.
- A new booking or a replacement never displaces a lesson, whatever the priorities are.
- A new school has the lowest priority. Changing the priorities decides later clashes, and doesn't reopen earlier ones.
- A lesson that has started wins any clash. A new travel time applies only to lessons that haven't started.
- A journey takes as long in either direction, and has to fit between any two lessons, even with a third between them.
- An owed lesson goes back to its own period if that becomes free and is still to come, unless its booking was cancelled. A rebooked one keeps its replacement.
- A replacement is at the lesson's own school, on any open day of its term, even outside the booking's dates. It slides with the cycle, and has its school's priority. Whether the class is free then is for the school to judge.
- A closure covers the whole day, even lessons that have started. For half a day, give the date shorter bells.
- A lesson that would move to a time that has passed is owed, since the teacher can't have known to come. Taking a late closure back doesn't undo that.
- A period during a clock change is read so that it's longest.
- A school's description is fixed once it's added. To correct it, cancel its bookings, remove it and add it again.
- Deleting a teacher's account deletes their schools and lessons, including the owed ones.

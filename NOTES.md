# Notes

## Open questions
- **What does "rebooked once" mean when the replacement is displaced too?** Here a lesson never has two replacements at once. If it loses its replacement, it's owed again and can be rebooked again.
- **May an owed lesson be forgiven?** The spec says that it's rebooked or stays owed, so it can't be, even after its booking is cancelled or the term ends.
- **Does a booking follow its dates or its lessons when the cycle slides?** Here its lessons are fixed when it's made. One that slides out of the booking's dates is owed. A cycle day that slides into them is listed as uncovered, for the secretary to book.

## Rules that must always hold
1. The teacher always has time to travel between confirmed lessons, and is never in two at once.
2. A closure changes only that school's cycle: it skips that cycle day, or slides the later ones back, as the school's policy says.
3. No displaced lesson is lost. It has one new time, or it's listed as owed.
4. When a change makes lessons clash, the school that the teacher ranks higher keeps its lesson.
5. No lesson is given a time that has already passed, or a day when its school is closed.
6. A secretary sees and changes only their own school, and nobody sees another teacher's timetable.

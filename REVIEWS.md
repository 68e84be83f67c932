# Reviews

## 2027-01-09, at 646b9fb
Two small bugs. Neither loses a lesson or makes two clash.

Each case below begins afresh, as those of the ticket "Let a school extend a booking" do. It's March 2038 in New York. Alder ranks first, has days A and B, and slides. Cedar has ordinary weeks and skips. They're 20 minutes apart. Period 1 is 08:00 to 08:50 at Alder and 09:00 to 09:50 at Cedar, and period 2 is 13:00 to 13:50 at both. Physics has Alder's Day A, period 1, from the 1st until the 8th. Art has Cedar's period 1 on Thursday the 4th.

### Bug 1: a date that an extension once skipped is `uncovered` again, after its lesson came back
1. Close Alder on the 4th and the 5th. The last Physics lesson slides to the 9th, and is owed.
2. Take the 9th off, and extend Physics until the 11th with `skip_clashes`. The 9th is `uncovered`.
3. Remove the time off. The lesson is confirmed on the 9th, and nothing is `uncovered`.
4. Take off the 9th to the 11th. Rebook the two owed lessons for period 2 on the 15th and the 16th. Remove the time off.

**Right answer:** nothing is `uncovered`. Both dates had a confirmed lesson, and both lessons have been made up. A date whose lesson is displaced isn't listed otherwise, and the 11th isn't here.

**What it did:** from the new time off on, `GET /schools/ID/bookings` lists the 9th as `uncovered`. A secretary who books that date gets 201, so the school has a lesson more than it asked for.

It also reaches a date that no extension added. After step 2, reopen the 4th and the 5th, so that the lesson is confirmed on the 5th again, and take off the 3rd to the 5th. The 5th is `uncovered`, and the 3rd isn't.

### Bug 2: of one school's two owed lessons, the one that had the period last doesn't get it back
1. Close Cedar on the 4th, rebook Art for period 2 on the 5th, and reopen the 4th.
2. Book Band at Cedar for period 1 on the 4th. It's confirmed.
3. Take the 4th off, so Band is owed. Then take the 5th off from 12:00, so Art is owed.
4. Remove the time off on the 4th.

**Right answer:** Band is restored, and Art stays owed. NOTES.md says that "the one that had it last, or else has waited longest for it, is served first". Band had it last, and has been owed longer.

**What it did:** Art is confirmed on the 4th, and Band is owed for a `clash`. With step 3's entries added in the other order, Band is restored.

### For the owner to decide
These gaps are named in README.md or NOTES.md, and could hurt a user. Each was seen.
- **A skipped date is taken from a lower school later, and perhaps with no word** (the second open question in NOTES.md). Close Alder on the 4th and the 5th, book Band at Cedar for period 1 on the 9th, and extend Physics until the 11th with `skip_clashes`. The reply says that the 9th is `uncovered`, and Band is confirmed. Then removing an unrelated, empty school makes Band owed, and its 204 lists nothing. Alder's secretary does the same by reopening a day that's already open. The ticket says that skipping "leaves those `uncovered`".
- **An extension can give a school one lesson twice** (the first open question), and the second outlasts the closures. Close Alder on the 4th and the 5th, rebook the owed lesson for period 2 on the 8th, extend Physics until the 9th, and reopen both days. The 1st, 3rd and 5th are confirmed, the replacement still stands, and the 9th is `uncovered`. If the replacement is then lost, it's owed though no Physics class was missed.
- You've already settled these three. An owed lesson can't be written off, so its school can't be removed, even once the booking is cancelled. Time off may begin the moment that a lesson ends, with no journey. And when a started lesson was called off, one an hour away was confirmed at two minutes' notice.

### What was tried, and held
- About 160,000 random changes over HTTP, by a teacher and three secretaries, against a separate checker with its own time zone data. It checked travel, time off, priorities, reasons, offers, refusals, the lists in each reply, and what secretaries were sent. They ran over a clock change in four zones, and about 13,000 ran on the real clock while lessons began and ended. It didn't check `uncovered`, ties within a school, or the order of a storm's closures.
- A stranger and another school's secretary on Alder's routes. A repeated extension, also after a kill and after a dismissal. Sixteen extensions and bookings at once. Deleting a teacher's account.
- A second server on the same data, data reached through a link, and a journal cut short, which loses its end and logs that.
- Odd dates, clock times, zones and JSON, and the years 0 and 9999.
- 50 schools, 5,000 lessons reached by extending, and 200 entries of time off. The slowest change that was timed took 0.11 s.

New rules for a time zone weren't tried, since that takes another build.

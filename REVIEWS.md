# Reviews

Bugs 1 to 4 below have been fixed, and the owner has answered the questions. The program was right in "Bug 2 again". NOTES.md has today's rules.

## 2027-01-09, at 646b9fb
Two small bugs. Neither loses a lesson or makes two clash.

Each case below begins afresh, as those of the ticket "Let a school extend a booking" do. It's March 2038 in New York. Alder ranks first, has days A and B, and slides. Cedar has ordinary weeks and skips. They're 20 minutes apart. Period 1 is 08:00 to 08:50 at Alder and 09:00 to 09:50 at Cedar, and period 2 is 13:00 to 13:50 at both. Physics has Alder's Day A, period 1, from the 1st until the 8th. Art has Cedar's period 1 on Thursday the 4th.

### Bug 1: a date that an extension once skipped is `uncovered` again, after its lesson came back
1. Close Alder on the 4th and the 5th. The last Physics lesson slides to the 9th, and is owed.
2. Take the 9th off, and extend Physics until the 11th with `skip_clashes`. The 9th is `uncovered`.
3. Remove the time off. The lesson is confirmed on the 9th, and nothing is `uncovered`.
4. Take off the 9th to the 11th. Rebook the two owed lessons for period 2 on the 15th and the 16th. Remove the time off.

**Right answer:** nothing is `uncovered`. Both dates had a confirmed lesson, and both lessons have been made up. A date whose lesson is displaced isn't listed otherwise, and the 11th isn't here.

**What it did:** from the new time off on, `GET /schools/ID/bookings` lists the 9th as `uncovered`. A secretary who books that date gets 201, so the school has a lesson more than it asked for.

It also reaches a date that no extension added. After step 2, reopen the 4th and the 5th, so that the lesson is confirmed on the 5th again, and take off the 3rd to the 5th. The 5th is `uncovered`, and the 3rd isn't.

### Bug 2: of one school's two owed lessons, the one that had the period last doesn't get it back
1. Close Cedar on the 4th, rebook Art for period 2 on the 5th, and reopen the 4th.
2. Book Band at Cedar for period 1 on the 4th. It's confirmed.
3. Take the 4th off, so Band is owed. Then take the 5th off from 12:00, so Art is owed.
4. Remove the time off on the 4th.

**Right answer:** Band is restored, and Art stays owed. NOTES.md says that "the one that had it last, or else has waited longest for it, is served first". Band had it last, and has been owed longer.

**What it did:** Art is confirmed on the 4th, and Band is owed for a `clash`. With step 3's entries added in the other order, Band is restored.

### For the owner to decide
These gaps are named in README.md or NOTES.md, and could hurt a user. Each was seen.
- **A skipped date is taken from a lower school later, and perhaps with no word** (the second open question in NOTES.md). Close Alder on the 4th and the 5th, book Band at Cedar for period 1 on the 9th, and extend Physics until the 11th with `skip_clashes`. The reply says that the 9th is `uncovered`, and Band is confirmed. Then removing an unrelated, empty school makes Band owed, and its 204 lists nothing. Alder's secretary does the same by reopening a day that's already open. The ticket says that skipping "leaves those `uncovered`".
- **An extension can give a school one lesson twice** (the first open question), and the second outlasts the closures. Close Alder on the 4th and the 5th, rebook the owed lesson for period 2 on the 8th, extend Physics until the 9th, and reopen both days. The 1st, 3rd and 5th are confirmed, the replacement still stands, and the 9th is `uncovered`. If the replacement is then lost, it's owed though no Physics class was missed.
- You've already settled these three. An owed lesson can't be written off, so its school can't be removed, even once the booking is cancelled. Time off may begin the moment that a lesson ends, with no journey. And when a started lesson was called off, one an hour away was confirmed at two minutes' notice.

### What was tried, and held
- About 160,000 random changes over HTTP, by a teacher and three secretaries, against a separate checker with its own time zone data. It checked travel, time off, priorities, reasons, offers, refusals, the lists in each reply, and what secretaries were sent. They ran over a clock change in four zones, and about 13,000 ran on the real clock while lessons began and ended. It didn't check `uncovered`, ties within a school, or the order of a storm's closures.
- A stranger and another school's secretary on Alder's routes. A repeated extension, also after a kill and after a dismissal. Sixteen extensions and bookings at once. Deleting a teacher's account.
- A second server on the same data, data reached through a link, and a journal cut short, which loses its end and logs that.
- Odd dates, clock times, zones and JSON, and the years 0 and 9999.
- 50 schools, 5,000 lessons reached by extending, and 200 entries of time off. The slowest change that was timed took 0.11 s.

New rules for a time zone weren't tried, since that takes another build.

## 2027-01-09, second review, at 1609c24
Two more small bugs, and another way to reach bug 2. None loses a lesson or makes two times clash. Each case begins afresh, with the schools and bookings of the review above, and the numbers go on from there.

### Bug 3: after new rules for a time zone, a period that has a lesson is offered and booked again
Put both schools in America/Vancouver, and save the data with a build that has that zone's older rules. I made one from a copy of this commit, by having `School.zone` load America/Los_Angeles for it. Physics is saved at 16:00 UTC. Then run the committed build on that data, for which the period is at 15:00.

1. Book Chem at Alder for Day A, period 1, from the 1st until the 8th, which is just what Physics has.
2. Reopen Cedar on the 10th, or make any other change marked †.

**Right answer:** step 1 gets 409 `clash` for the 1st, 3rd and 5th. The teacher has that very period at that very school, under either set of rules. The owner settled that saved times wait for the next change, but not that their periods are free meanwhile.

**What it did:** it replied 201, and listed two confirmed lessons for period 1 on each date. Step 2 made all three Chem lessons owed. They stay owed when Chem is cancelled, and can't be written off.

The other ways to take a period do the same:
- **Offers and rebooking.** Take the 1st off in the older build. The committed one offers period 1 on the 3rd for the owed lesson, and accepts it. Step 2 then keeps the replacement, and makes the 3rd's own lesson owed.
- **An extension.** Book Chem for period 1 on the 9th in the older build. Extending Physics until the 9th gets 200, and step 2 makes that lesson owed.

### Bug 4: an `uncovered` date that was booked is listed again when its lesson is displaced
This needs no extension, unlike bug 1.

1. Book Chem at Alder for Day A, period 2, from the 8th until the 12th. Close Alder on the 2nd. A Day A slides onto the 8th, which is `uncovered`.
2. Book Lab for that period on the 8th alone. Nothing is `uncovered`.
3. Take off the 8th to the 10th, from 12:00. Rebook the two lessons that this displaces for period 2 on the 15th and the 16th. Remove the time off.

**Right answer:** nothing is `uncovered`. NOTES.md says that such a date "is uncovered until it's booked". The 8th was booked, and its lesson has been made up. So has the 10th's, and that date isn't listed.

**What it did:** from the new time off on, Chem lists the 8th as `uncovered`. Booking it once more gets 201, so the school has a lesson more than it asked for. A date that `skip_clashes` left, and a second booking filled, comes back in the same way.

### Bug 2 again, with no replacement
1. Close Alder on the 2nd and the 3rd, and book Chem for Day A, period 1, from the 8th until the 9th.
2. Reopen the 3rd. Chem is confirmed on the 8th, and the last Physics lesson is owed for a `clash` with it.
3. Take off the 5th to the 8th. Reopen the 2nd, close it again, and remove the time off.

**Right answer:** Chem is restored, since it had the period last. It is if the 2nd is left closed.

**What it did:** Physics is confirmed on the 8th, and Chem is owed.

### For the owner to decide
- **Until the next change marked †, new zone rules leave every lesson in that zone at the wrong hour.** README.md stresses only time off. In bug 3's setting, `GET /lessons` gives 16:00 for a period that `GET /schools/ID/days` puts at 15:00, so the teacher would be an hour late. Bookings are judged by the saved times too. Alder's Day B, period 1, on the 4th gets 201, though either set of rules leaves 10 minutes to reach Art, and the next change makes Art owed.
- **A date stays `uncovered` when the booking's own owed lesson is rebooked for it.** Book Chem as in bug 4, but until the 11th, and close the 2nd. One lesson slides out, and the 8th is `uncovered`. Rebook that lesson for period 2 on the 8th. Chem then has the teacher on each of its days, but the 8th is still listed, and booking it gets 409 `clash`. Neither README.md nor NOTES.md says whether a replacement covers a date.
- **Any member can spoil another's repeats,** because an appointment needs no accepting. A stranger appointed a teacher by name and dismissed them. The teacher's repeat of an earlier `POST /time-off` then got 409 `already_done`, and not its first reply. Nothing is done twice.

### What was tried, and held
- About 19,000 storms, each entered in three orders, after random bookings, extensions, bells and time off. The same lessons always ended up confirmed, at the same times.
- Data saved by four earlier builds (c804add, d506fdb, d23be5b and 7dfe867), and under the older zone rules, with 250 random planners for each. The lessons, schools and travel times read back the same. Further changes by the teacher and a secretary met no panic and broke no rule of the store's.
- 70,000 random changes with no rebooking, checking ties within a school, and `uncovered` against the school's days. No date without a lesson was left out, and none with a confirmed one was listed.
- 251 appointments in pages, a 21st secretary, and a secretary who deletes their account and joins again under the same name.
- 5,000 lessons in five days at 50 schools, 3,000 bookings that each span the term, and 10,800 days with their own bells. The slowest change took 0.36 s. A repeat of a change whose reply was about 2 MB or more got 409 `already_done`, and wasn't done twice.

Nothing here ran while lessons began or ended, so new zone rules weren't tried on a lesson that has started.

# Teacher Across Rotating Timetables

This is an HTTP service for a substitute teacher who travels between schools. One school may alternate A and B days, another may have a six-day cycle, and a third ordinary weeks. Each school's secretary books periods by cycle day, and the service turns them into real times, with room for the journeys between them.

A snow day skips one of a school's cycle days, or slides the later ones back, and that can put two lessons at the same time. The school that the teacher ranks higher then keeps its lesson. The other lesson is listed as *owed*, and the service offers periods to make it up in. The teacher can also take time off, which outranks every school.

## Run it

    stet build && tmp/main

It listens on `HOST` and `PORT` (127.0.0.1:8080), and keeps its data in the folder `DATA` (data/). Paste this into another shell, which needs curl and Python. It makes a booking at each of two schools, and then has a snow day.

```sh
field() { python3 -c "import json, sys; print(json.load(sys.stdin)$1)"; }
TOKEN=$(curl -s 127.0.0.1:8080/join --json '{"name": "ann", "password": "a long password"}' | field '["token"]')
api() { curl -s -X "$1" "127.0.0.1:8080$2" -H "Authorization: Bearer $TOKEN" ${3:+--json "$3"}; echo; }

# Two schools, 20 minutes apart. Alder is added first, so it has the higher priority.
TERM_AND_BELLS='"time_zone": "America/New_York", "first_day": "2038-03-01", "last_day": "2038-03-26",
  "bells": [{"period": 1, "starts": "08:00", "ends": "08:50"}, {"period": 2, "starts": "09:30", "ends": "10:20"}]'
ALDER=$(api POST /schools '{"name": "Alder", "cycle": {"kind": "rotating", "days": ["A", "B"]}, "on_closure": "slide", '"$TERM_AND_BELLS}" | field '["id"]')
CEDAR=$(api POST /schools '{"name": "Cedar", "cycle": {"kind": "weekly"}, "on_closure": "skip", '"$TERM_AND_BELLS}" | field '["id"]')
api PUT /travel '{"from": "'$ALDER'", "to": "'$CEDAR'", "minutes": 20}'

api POST /schools/$ALDER/bookings '{"title": "Physics", "cycle_day": "A", "period": 1, "from": "2038-03-01", "until": "2038-03-08"}'
api POST /schools/$CEDAR/bookings '{"title": "Art", "cycle_day": "thursday", "period": 1, "from": "2038-03-01", "until": "2038-03-08"}'

# Snow on Tuesday slides Alder's Day A onto Thursday, so Art is owed. Rebook it for period 2.
ART=$(api PUT /schools/$ALDER/closures/2038-03-02 | field '["displaced"][0]["id"]')
api GET "/schools/$CEDAR/lessons/$ART/offers?from=2038-03-04&limit=3"
api POST /schools/$CEDAR/lessons/$ART/rebook '{"date": "2038-03-04", "period": 2}'
api GET /lessons
```

You'll see six replies in JSON. The first says that the travel time moved nothing, and the next two are the bookings. The fourth offers three periods for the Art lesson that the snow day displaced, beginning with period 2 on March 4. The fifth shows Art `rebooked` for then. Last comes the whole timetable: Physics on the 1st, 4th and 8th, where it had been on the 1st, 3rd and 5th, and Art after Physics on the 4th.

## Routes

Teachers and secretaries are all members. They use `POST /join` and `POST /login` with a `name` and a `password`, and send the token as a bearer token. `POST /logout` ends a session. `DELETE /me` deletes the account, with a teacher's schools, time off and lessons, even the owed ones. Whoever adds a school is its teacher. Dates and bells are on the school's clock, and times in replies are in UTC.

| For the teacher | |
|-|-|
| `POST /schools` | Adds a school, as above, with the lowest priority. A rotation's `days` begin with the term's first day. It may also have `weekdays` (Monday to Friday if left out), `holidays` (dates) and `weekday_bells` (`[{"weekday", "bells"}]`) |
| `GET /schools`, `PUT /priorities` | Lists the schools, highest priority first, or reorders them by `{"schools": [ids]}` |
| `GET /travel`, `PUT /travel` † | The minutes between two schools, up to 720. **Until it's set, a journey is taken to need 12 hours** |
| `POST /time-off` † ‡ | Adds an entry of time off, as below. The reply is 201, and has its `id` too |
| `GET /time-off`, `DELETE /time-off/ID` † | Lists the entries as they were sent, in the order added, or removes one |
| `GET /lessons` | Every lesson, in order. It takes `from`, `until` and `status` (`confirmed`, `rebooked` or `owed`) |
| `GET`, `POST /schools/ID/secretaries` | Lists the secretaries, or appoints a member by `{"name"}` |
| `DELETE /schools/ID/secretaries/ID` | Ends an appointment, which that secretary may do too |
| `DELETE /schools/ID` | Removes a school that has no lesson owed or still to come, once 12 hours have passed since its last one |

| For the teacher or the school's secretaries | |
|-|-|
| `GET /appointments` | The schools where the caller is a secretary. Pass `next` as `from` for more |
| `GET /schools/ID`, `GET /schools/ID/days` | The school's closures, and its open days with their cycle days and times |
| `POST /schools/ID/bookings` | Books a period. A clash gets 409 with the `dates`, unless `"skip_clashes": true` books the rest |
| `GET /schools/ID/bookings` | Lists them, each with the dates that are `uncovered`, which NOTES.md defines |
| `POST /schools/ID/bookings/ID/extend` | Gives a booking a later `{"until"}`, as below |
| `DELETE /schools/ID/bookings/ID` † | Cancels a booking's confirmed lessons that haven't started |
| `PUT`, `DELETE /schools/ID/closures/DATE` † ‡ | Closes the school on a date, or opens it again |
| `PUT`, `DELETE /schools/ID/bells/DATE` † ‡ | Gives a date its own `{"bells"}`, or its usual ones again |
| `GET /schools/ID/lessons` | As `GET /lessons`, for one school |
| `GET /schools/ID/lessons/ID/offers` | The earliest free periods for an owed lesson. It takes `from` and `limit` |
| `POST /schools/ID/lessons/ID/rebook` | Gives an owed lesson the period `{"date", "period"}` |

† This change may move lessons. The reply lists those that were `moved`, `displaced` and `restored`, and the school's bookings with `uncovered` dates.

‡ This change may have to be confirmed, by adding `?backdated=true` (`TRUE` and `1` do too). Without that, it gets 409 and changes nothing. The error is `past_day` for a school's past date, and `lesson_started` if the change would alter the time of a lesson that has started, or make one owed.

**An owed lesson** shows the time that it `lost`, and a `reason`: `closed`, `clash`, `time_off`, `past_term`, `outside_booking`, `no_such_period` or `too_late`. For a clash or time off, it also shows the time that it `wanted`, and the teacher sees the lesson or the entry that it `gave_way_to`. A secretary is shown time off as a `clash`. An owed lesson may get its own period back at a later change, even from a lower-ranked school. The service doesn't know where the teacher is, so that may happen at short notice.

**An extension** books the dates after the booking's old `until`, up to and including the new one, and replies with the booking. It takes `skip_clashes`, and is refused as a new booking is, with `clash`, `no_periods` or `too_many_lessons`. It also gets 409 `cancelled` for a cancelled booking, and otherwise `not_later` unless the date is later.

**An entry of time off** needs a `time_zone`, and `from` and `until`, which span 1 to 400 dates. It may have `weekdays` (all seven if left out), the clock times `starts` and `ends` (the whole day if left out), and a `note` of up to 200 bytes. So `{"time_zone": "America/New_York", "from": "2038-03-01", "until": "2038-03-26", "weekdays": ["friday"], "starts": "12:00"}` keeps Friday afternoons free. Entries may overlap. A period is in time off if any part of it is, and merely touching doesn't count. A lesson in such a period is owed, and the period can't be booked and isn't offered. No journey is kept to or from time off, and a journey between schools may run through it.

A teacher may have 50 schools, 5,000 lessons and 200 entries of time off. A school may have 3,000 of those lessons, 400 days, 30 days in its cycle, 20 periods a day and 20 secretaries. NOTES.md has the finer rules.

## Upgrading

Take a backup first, since an older build may refuse what a newer one has saved. Afterwards, read the lessons again. A newer build may have new rules for a time zone, which it applies as it starts, and no reply lists the lessons that this moves.

## What's proved, and what's only tested

`stet prove` checks the proofs, and `stet test --scripts` runs the tests.

**These are proved** of the code that plans a teacher's lessons, for any schools, lessons and time:
- No two lessons overlap. Those at different schools are at least the travel time apart, unless both had started when that time was set.
- A closure changes only its own school's calendar, by that school's policy. Every lesson that has a time is on the date where its school's cycle puts it, and the school is open then.
- No closure, change of bells, travel time or time off loses or doubles a lesson. Only cancelling a booking or removing a school drops lessons, and never an owed one.
- No change gives a lesson a new time that has passed, except that new bells may end one sooner while it's under way.
- While the time zones' rules stay the same, no change leaves a lesson in time off. New rules leave each lesson that's still to come at its period's time, and out of time off.
- After a change marked †, a lesson whose period is still to come and within its booking is only owed if time off covers that period, or another lesson is in the way. That other lesson has started, is at a school that's ranked as high, or starts when an earlier winner of the clash did. The reason names such a lesson or the time off, unless the owed one has just lost a replacement.
- A booking or an extension gives times only to its own lessons, within the dates that it asks for, and displaces nothing.
- The function that lists lessons for a secretary shows no other school's, nor what theirs gave way to, nor the reason `time_off`.

The proofs take the real times of periods and time off as given, and whether a period is in a day's bells and a booking's dates. They assume that ids are unique, and say nothing of a call that panics. The one about owed lessons leaves out a lesson that had started, if new rules for its zone have put its period later that day.

**These are checked as the server runs,** and a request that breaks one is refused:
- A closure, a reopening, a change of bells or new time off leaves the lessons that have started alone, unless it's confirmed.
- A secretary changes no other school or its bookings, and no priority, travel time or time off. Other schools' lessons may only give way to a school that's ranked as high, or go back to their own periods.
- No owed lesson is dropped, unless the account is deleted, and only a teacher appoints their secretaries.

**Everything else is only tested.** That includes turning terms and bells into cycle days and real times, which periods a booking takes, the offers, the `uncovered` dates, remembering who won a clash, and which of one school's lessons is served first. So are the routes themselves: who may call each, what it passes to the proved code, and that a secretary learns when the teacher is busy but not where or why. So too is that saved data survives crashes, races and upgrades.

The scheduling is compared with a slow, separate model in src/model/, and test/run.stet runs the largest planner through the built server.

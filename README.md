# Teacher Across Rotating Timetables

An HTTP service that books a traveling substitute at schools with different day cycles. Secretaries book periods by cycle day, and the service turns them into real times. When a snow day skips or slides one school's cycle, it finds the clashes, lets the teacher's higher-priority school keep its lesson, lists the other as owed, and offers replacement periods. The teacher can also take time off, which outranks every school.

## Run it

    stet build && tmp/main

It listens on `HOST` and `PORT` (127.0.0.1:8080), and keeps its data in `DATA` (data/). In another shell:

```sh
field() { python3 -c "import json, sys; print(json.load(sys.stdin)$1)"; }
TOKEN=$(curl -s 127.0.0.1:8080/join --json '{"name": "ann", "password": "a long password"}' | field '["token"]')
api() { curl -s -X "$1" "127.0.0.1:8080$2" -H "Authorization: Bearer $TOKEN" ${3:+--json "$3"}; echo; }

# Two schools, 20 minutes apart. Alder is added first, so it has the higher priority.
TERM_AND_BELLS='"time_zone": "America/New_York", "first_day": "2038-03-01", "last_day": "2038-03-26",
  "bells": [{"period": 1, "starts": "08:00", "ends": "08:50"}, {"period": 2, "starts": "09:30", "ends": "10:20"}]'
ALDER=$(api POST /schools '{"name": "Alder", "cycle": {"kind": "rotating", "days": ["A", "B"]}, "on_closure": "slide", '"$TERM_AND_BELLS}" | field '["id"]')
CEDAR=$(api POST /schools '{"name": "Cedar", "cycle": {"kind": "weekly"}, "on_closure": "skip", '"$TERM_AND_BELLS}" | field '["id"]')
api PUT /travel '{"from": "'$ALDER'", "to": "'$CEDAR'", "minutes": 20}'

api POST /schools/$ALDER/bookings '{"title": "Physics", "cycle_day": "A", "period": 1, "from": "2038-03-01", "until": "2038-03-08"}'
api POST /schools/$CEDAR/bookings '{"title": "Art", "cycle_day": "thursday", "period": 1, "from": "2038-03-01", "until": "2038-03-08"}'

# Snow on Tuesday slides Alder's Day A onto Thursday, so Art is owed. Rebook it for period 2.
ART=$(api PUT /schools/$ALDER/closures/2038-03-02 | field '["displaced"][0]["id"]')
api GET "/schools/$CEDAR/lessons/$ART/offers?from=2038-03-04&limit=3"
api POST /schools/$CEDAR/lessons/$ART/rebook '{"date": "2038-03-04", "period": 2}'
api GET /lessons
```

## Routes

Teachers and secretaries are all members. They use `POST /join` and `POST /login` with a `name` and a `password`, and send the token as a bearer token. `POST /logout` ends a session, and `DELETE /me` deletes the account. Whoever adds a school is its teacher. Dates and bells are on the school's clock, and times in replies are in UTC.

| For the teacher | |
|-|-|
| `POST /schools` | Adds a school, as above. A rotation's `days` begin with the term's first day. It may also have `weekdays` (Monday to Friday if left out), `holidays` (dates) and `weekday_bells` (`[{"weekday", "bells"}]`) |
| `GET /schools`, `PUT /priorities` | Lists the schools, highest priority first, or reorders them by `{"schools": [ids]}` |
| `GET /travel`, `PUT /travel` † | The minutes between two schools. **Until it's set, a journey is taken to need 12 hours** |
| `POST /time-off` † ‡ | Adds an entry of time off, as below. The reply is 201, and has its `id` too |
| `GET /time-off`, `DELETE /time-off/ID` † | Lists the entries as they were sent, in the order added, or removes one |
| `GET /lessons` | Every lesson, in order. It takes `from`, `until` and `status` (`confirmed`, `rebooked` or `owed`) |
| `GET`, `POST /schools/ID/secretaries` | Lists the secretaries, or appoints a member by `{"name"}` |
| `DELETE /schools/ID/secretaries/ID` | Ends an appointment, which that secretary may do too |
| `DELETE /schools/ID` | Removes a school that has no lesson owed or still to come, once 12 hours have passed since its last one |

| For the teacher or the school's secretaries | |
|-|-|
| `GET /appointments` | The schools where the caller is a secretary. Pass `next` as `from` for more |
| `GET /schools/ID`, `GET /schools/ID/days` | The school's closures, and its open days with their cycle days and times |
| `POST /schools/ID/bookings` | Books a period. A clash gets 409 with the `dates`, unless `"skip_clashes": true` books the rest |
| `GET /schools/ID/bookings` | Lists them, each with the dates that are `uncovered`, which NOTES.md defines |
| `POST /schools/ID/bookings/ID/extend` | Gives a booking a later `{"until"}`, and books the dates that this adds. It takes `skip_clashes` too |
| `DELETE /schools/ID/bookings/ID` † | Cancels a booking's confirmed lessons that haven't started |
| `PUT`, `DELETE /schools/ID/closures/DATE` † | Closes the school on a date, or opens it again ‡ |
| `PUT`, `DELETE /schools/ID/bells/DATE` † | Gives a date its own `{"bells"}`, or its usual ones again ‡ |
| `GET /schools/ID/lessons` | As `GET /lessons`, for one school |
| `GET /schools/ID/lessons/ID/offers` | The earliest free periods for an owed lesson. It takes `from` and `limit` |
| `POST /schools/ID/lessons/ID/rebook` | Gives an owed lesson the period `{"date", "period"}` |

† The reply lists the lessons that were `moved`, `displaced` and `restored`, and the school's bookings with `uncovered` dates.

‡ Some changes have to be confirmed by adding `?backdated=true`, and otherwise get 409 and change nothing. The error is `past_day` for a school's past date, and `lesson_started` if the change would alter the time of a lesson that has started, or make one owed.

An extension adds the dates after the booking's old `until`, up to and including the new one, and replies with the booking as it's listed. It displaces nothing, and is refused as a new booking is, with `clash`, `no_periods` or `too_many_lessons`. It also gets 409 `cancelled` for a cancelled booking, and otherwise `not_later` unless the date is later. Earlier dates that were `uncovered` stay so. An owed lesson of that booking which has slid to an added date takes its period back. If that date is skipped, the lessons in its way have won the clash, whatever their rank. NOTES.md has the other cases.

If new bells keep the start of a lesson that's under way, and end it sooner, it takes the new end, even if that has just passed. It's listed as `moved`, so it needs confirming, and the time that this frees goes to owed lessons. Bells never make a started lesson longer, even when shorter ones are taken back, and never change the end alone of one that has ended.

An entry of time off needs a `time_zone`, and `from` and `until`, which span 1 to 400 dates. It may have `weekdays` (all seven if left out), the clock times `starts` and `ends` (the day's first and last midnight if left out), and a `note` of up to 200 bytes. So `{"time_zone": "America/New_York", "from": "2038-03-01", "until": "2038-03-26", "weekdays": ["friday"], "starts": "12:00"}` keeps Friday afternoons free. Entries may overlap.

A period is in time off if any part of it is, and merely touching doesn't count. **No journey is kept to or from time off, and a journey between schools may run through it.** A lesson in time off is owed, and to a booking, an offer or a rebooking the teacher is busy then.

An owed lesson has the time that it `lost`, and a `reason`: `closed`, `clash`, `time_off`, `past_term`, `outside_booking`, `no_such_period` or `too_late`. For a clash, it also has the time that it `wanted`, and the teacher sees the lesson that it `gave_way_to`. For time off it has the same, with the first entry added that covers it, and a secretary is shown it as a `clash`. After each change marked †, owed lessons take their own periods back, from lower-ranked schools if need be, and the rest have their reasons brought up to date. NOTES.md has the exceptions.

The service doesn't know where the teacher is, and may confirm a lesson at short notice. A lesson that's called off after it started is taken not to have been taught, and no journey from it is kept free. So if one school closes at 08:55, an owed lesson an hour away may be confirmed for 09:00.

A newer build may have new rules for a time zone, whether it's a school's or time off's. They apply as it starts, before any reply. Lessons move, become owed or are restored as after a change marked †, and one that has started keeps its time. **No reply lists that, so the lessons are worth reading again after an upgrade.** A teacher whose times the rules don't alter sees no change, and a further restart changes nothing. Take a backup before an upgrade, since an older build may refuse what a newer one has saved.

A teacher may have 50 schools, 5,000 lessons and 200 entries of time off. A school may have 3,000 of those lessons, 400 days, 30 days in its cycle, 20 periods a day and 20 secretaries.

## What's proved, and what isn't

**Proved** of a teacher's planner, for any schools, lessons and time. The numbers are those of the rules in NOTES.md.
- **Travel (1).** No two confirmed or rebooked lessons overlap. Those at different schools are at least the travel time apart, unless both had started when that time was set. Setting a travel time stores it for both directions and changes no other. Removing a school forgets only its own, and no other change touches them. A lesson that has started isn't deleted until there's been time for any journey from it.
- **Closures (2).** Any school day can be closed or reopened, though that may need confirming. It changes only that school's calendar. Each later cycle day moves by one if the school slides, and none moves if it skips. New bells are stored for just that date and school.
- **No lesson is lost (3).** Each has one time or is owed. A closure, a change of bells, a new travel time or a change of time off neither loses nor doubles one. Only cancelling a booking or removing a school drops lessons, and never an owed one.
- **Priorities (4).** After a change marked †, a school's removal, or a start that applies new rules for a zone, take any lesson whose own period is still to come and within its booking. It's only owed if that period is in time off, or a lesson with the better right is in the way. The better right belongs to a lesson that has started, one at the same or a higher school, or one that starts when an earlier winner of this clash did. A replacement is only lost in the same ways, as long as the school still has that period and it's still to come. Deciding the clashes always ends.
- **No past times or closed days (5, 10).** No change gives a lesson a new time that has passed, except that new bells for its own school and date may end it sooner while it's under way. So a started lesson that keeps its start never ends later. After bells that differ from those that the day had, each of that day's lessons has ended or fits within its period. A lesson that has a time is always on the date where its school's cycle puts it, and the school is open then.
- **Reasons (8).** After the same changes as for priorities, an owed lesson still shows the time that it lost. If its own period is still to come and within its booking, the reason gives that period's time. It names the first entry of time off that covers it, or else a lesson in the way with the better right. The reason is only `closed` or `past_term` if the lesson's day was skipped or slid off the term. Nothing is proved of the reason once the period has started or the booking is cancelled, or on a lesson that has just lost a replacement.
- **Time off (11).** While the time zones' rules stay the same, no change puts a lesson in time off or leaves one there, and no period in time off is offered. Adding or removing an entry changes no other entry, school or booking. No other change touches the entries.
- **New rules for a zone (14).** Applying them leaves each lesson that's still to come at its period's time, and out of time off. It loses no lesson, and gives none a new time that has passed. The server doesn't serve until the step that does this has succeeded.
- **Bookings.** A booking adds only confirmed lessons of its own, within its dates and still to come, and changes no other lesson. It leaves its school with no more than 3,000. Only a booking or an extension adds to the number of lessons. New priorities change no lesson. Only an owed lesson can be rebooked, for a time still to come, and no other lesson changes when it is.
- **Extensions (12, 13).** An extension gives times only to its own booking's new or owed lessons. Those times are on the dates that it adds, and still to come. It's only accepted for a later date, and for a booking of that school's that isn't cancelled. The booking keeps its id, title, cycle day, period and `from`. It keeps to the limits on lessons, and a refused one changes nothing. It changes no other booking or its lessons, and neither moves nor displaces any lesson.
- **Privacy (6).** The function that lists lessons for a secretary shows none of another school's, nor what theirs gave way to, nor the reason `time_off`. No route can store a planner under one teacher and mark it as another's.

Where these proofs stop:
- It's only tested that a route passes the planner the right school, date and time, reports the answer truly, and lists a secretary's lessons through that function.
- They take the code's word for the real times of a period or of time off, and for whether a period is in the day's bells and the booking's dates.
- They assume that no two schools have the same id, nor any two lessons.
- Priorities and reasons leave out a lesson that had started, if new rules for its zone have put its period later that day.
- They say nothing of a call that panics, as one would if a lesson's school or booking were missing.

**Checked on every call:** a closure, a reopening, a change of bells or new time off that isn't confirmed leaves each lesson that has started as it was (9). It's proved that the check is enough for that, that a refusal changes nothing, that no route goes round it, and that a confirmed change is accepted for any school day, or for any entry of time off up to the 200th.

**Checked on every save:**
- A secretary changes no other school or its bookings, and no priority, travel time or time off. Another school's skipped date is only forgotten if a lesson is confirmed there.
- A secretary's change adds, drops or rebooks no lesson of another school's. Such a lesson may only go back to its own period, or give way before it starts to a school that's ranked as high.
- No owed lesson leaves a teacher's planner, unless the account is deleted.
- Only a teacher appoints their secretaries.

**Only tested:**
- That a school's term and bells give the right cycle days and real times, that a lesson has its period's hours, and that the reasons `no_such_period`, `outside_booking` and `too_late` are true.
- That an entry of time off covers the right real times, and that one which makes no sense is refused.
- That a lesson in time off displaces nobody, that a clash ends when time off displaces its winner but outlasts time off that covers only its loser, and that the reason is right on a replacement or a started lesson that time off displaces.
- That a school's change needs confirming for a past date, and that otherwise a change needs it only for a lesson that has started, and that a route takes only `?backdated=true` as confirming it.
- That a shortened lesson ends just when the new bells say, and no sooner, and that a school's different periods don't clash on a day when the clocks stay the same.
- That a lesson which has started keeps its time through the other changes, and through new rules for its zone.
- That new rules are saved for every teacher and restore the owed lessons that they should, and that a start changes nothing if they alter no time.
- That new priorities reopen no clash, and which of one school's lessons wins a clash.
- That a change which alters nothing gives no lesson a time and takes none away (15).
- That the order of a storm's closures doesn't matter (7).
- That a booking's lessons are on the cycle day that it names, that it takes every free period that it asks for, and that cancelling it withdraws them.
- That an extension is accepted when it should be, and takes every free period of its cycle day on the added dates. So too that an owed lesson which has slid to those dates isn't doubled. If its date is skipped, its reason is only tested, and so is the record of who won that clash, on which the proof of priorities relies.
- Which dates are listed as `uncovered`, and that displacing a lesson adds none (16).
- That a valid replacement or order of priority is accepted, that a replacement is on the date and in the period that were asked for, and that the offers are the earliest free periods.
- That each route admits only the right people, and that a secretary learns when the teacher is busy, but not where or why (6). NOTES.md lists what else one can work out. A repeated request shows nothing to one whose appointment has ended.
- That an older build's skips and waiting lessons are carried over.
- That saved changes survive crashes and races.

src/settle/rules.stet states rules 4, 5 and 8 for the prover. src/settle.tests checks the scheduling against a separate model, src/privacy.tests compares what a secretary is sent in two different worlds, and test/run.stet runs the largest planner through the built server.

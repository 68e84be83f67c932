# Teacher Across Rotating Timetables

An HTTP service that books a traveling substitute at schools with different day cycles. Secretaries book periods by cycle day, and the service turns them into real times. When a snow day skips or slides one school's cycle, it finds the clashes, lets the teacher's higher-priority school keep its lesson, lists the other as owed, and offers replacement periods.

## Run it

    stet build && tmp/main

It listens on `HOST` and `PORT` (127.0.0.1:8080), and keeps its data in `DATA` (data/). In another shell:

```sh
field() { python3 -c "import json, sys; print(json.load(sys.stdin)$1)"; }
TOKEN=$(curl -s 127.0.0.1:8080/join --json '{"name": "ann", "password": "a long password"}' | field '["token"]')
api() { curl -s -X "$1" "127.0.0.1:8080$2" -H "Authorization: Bearer $TOKEN" ${3:+--json "$3"}; echo; }

# Two schools, 20 minutes apart. Alder is added first, so it has the higher priority.
TERM_AND_BELLS='"time_zone": "America/New_York", "first_day": "2038-03-01", "last_day": "2038-03-26",
  "bells": [{"period": 1, "starts": "08:00", "ends": "08:50"}, {"period": 2, "starts": "09:30", "ends": "10:20"}]'
ALDER=$(api POST /schools '{"name": "Alder", "cycle": {"kind": "rotating", "days": ["A", "B"]}, "on_closure": "slide", '"$TERM_AND_BELLS}" | field '["id"]')
CEDAR=$(api POST /schools '{"name": "Cedar", "cycle": {"kind": "weekly"}, "on_closure": "skip", '"$TERM_AND_BELLS}" | field '["id"]')
api PUT /travel '{"from": "'$ALDER'", "to": "'$CEDAR'", "minutes": 20}'

api POST /schools/$ALDER/bookings '{"title": "Physics", "cycle_day": "A", "period": 1, "from": "2038-03-01", "until": "2038-03-08"}'
api POST /schools/$CEDAR/bookings '{"title": "Art", "cycle_day": "thursday", "period": 1, "from": "2038-03-01", "until": "2038-03-08"}'

# Snow on Tuesday slides Alder's Day A onto Thursday, so Art is owed. Rebook it for period 2.
ART=$(api PUT /schools/$ALDER/closures/2038-03-02 | field '["displaced"][0]["id"]')
api GET "/schools/$CEDAR/lessons/$ART/offers?from=2038-03-04&limit=3"
api POST /schools/$CEDAR/lessons/$ART/rebook '{"date": "2038-03-04", "period": 2}'
api GET /lessons
```

## Routes

Teachers and secretaries are all members. They use `POST /join` and `POST /login` with a `name` and a `password`, and send the token as a bearer token. `POST /logout` ends a session, and `DELETE /me` deletes the account. Whoever adds a school is its teacher. Dates and bells are on the school's clock, and times in replies are in UTC.

| For the teacher | |
|-|-|
| `POST /schools` | Adds a school, as above. A rotation's `days` begin with the term's first day. It may also have `weekdays` (Monday to Friday if left out), `holidays` (dates) and `weekday_bells` (`[{"weekday", "bells"}]`) |
| `GET /schools`, `PUT /priorities` | Lists the schools, highest priority first, or reorders them by `{"schools": [ids]}` |
| `GET /travel`, `PUT /travel` † | The minutes between two schools. **Until it's set, a journey is taken to need 12 hours** |
| `GET /lessons` | Every lesson, in order. It takes `from`, `until` and `status` (`confirmed`, `rebooked` or `owed`) |
| `GET`, `POST /schools/ID/secretaries` | Lists the secretaries, or appoints a member by `{"name"}` |
| `DELETE /schools/ID/secretaries/ID` | Ends an appointment, which that secretary may do too |
| `DELETE /schools/ID` | Removes a school that has no lesson owed or still to come |

| For the teacher or the school's secretaries | |
|-|-|
| `GET /appointments` | The schools where the caller is a secretary. Pass `next` as `from` for more |
| `GET /schools/ID`, `GET /schools/ID/days` | The school's closures, and its open days with their cycle days and times |
| `POST /schools/ID/bookings` | Books a period. A clash gets 409 with the `dates`, unless `"skip_clashes": true` books the rest |
| `GET /schools/ID/bookings` | Lists them, each with the dates that are `uncovered` |
| `DELETE /schools/ID/bookings/ID` † | Cancels a booking's confirmed lessons that haven't started |
| `PUT`, `DELETE /schools/ID/closures/DATE` † | Closes the school on a date, or opens it again. A past date needs `?backdated=true` |
| `PUT`, `DELETE /schools/ID/bells/DATE` † | Gives a date its own `{"bells"}`, or its usual ones again. A past date needs `?backdated=true` here too |
| `GET /schools/ID/lessons` | As `GET /lessons`, for one school |
| `GET /schools/ID/lessons/ID/offers` | The earliest free periods for an owed lesson. It takes `from` and `limit` |
| `POST /schools/ID/lessons/ID/rebook` | Gives an owed lesson the period `{"date", "period"}` |

† The reply lists the lessons that were `moved`, `displaced` and `restored`, and the school's bookings with `uncovered` dates.

An owed lesson has the time that it `lost`, and a `reason`: `closed`, `clash`, `past_term`, `outside_booking`, `no_such_period` or `too_late`. For a clash, it also has the time that it `wanted`, and the teacher sees the lesson that it `gave_way_to`. After each change marked †, and when a school is removed, owed lessons take their own periods back, from lower-ranked schools if need be, and the rest have their reasons brought up to date. NOTES.md has the exceptions.

A teacher may have 50 schools and 5,000 lessons. A school may have 400 days, 30 days in its cycle, 20 periods a day and 20 secretaries.

## What's proved, and what isn't

**Proved**
- No two confirmed or rebooked lessons overlap, and those at different schools are at least the stored travel time apart, unless both had started when that time was set. When lessons move, that is checked for each one, and a change that broke it would fail and save nothing.
- Closing a day in a calendar pushes each later cycle day back by one if the school slides, and moves none if it skips. Closing a school, or changing its bells, leaves every other school's calendar as it was.
- A closure, a change of bells or a new travel time neither loses nor doubles a lesson, and each lesson has one time or is owed. Cancelling a booking or removing a school never drops an owed lesson.
- Only an owed lesson can be rebooked, for a time still to come, and no other lesson changes when it is.
- The function that lists lessons for a secretary shows none of another school's, nor which one theirs gave way to.

**Checked on every save:** a secretary changes no other school or its bookings, and no priority or travel time, and no owed lesson leaves a teacher's planner.

**Only tested:** that a closure reaches the right day, and lessons then get the right dates and real times; that the higher priority wins, in whatever order closures are entered; that new priorities reopen no clash; that an owed lesson's reason is true; that the offers are the earliest free periods; that each route admits only the right people; and that saved changes survive crashes and races. src/settle.tests checks the scheduling against a separate model, and test/run.stet runs the largest planner through the built server.

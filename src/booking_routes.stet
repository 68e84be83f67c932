// The routes with which a school books the teacher.
import error
import json { Json }
import time { Date }
import server/http { Created, Reply, Request, Response, SignedIn }
import server/verbs { Verbs }
import ./access
import ./bells { PeriodNumber }
import ./booking { Booking }
import ./calendar { CycleDay }
import ./changes
import ./planner { Busy }
import ./school { Name }
import ./state { database }
import ./views { BookingView }

pub fn add_routes(edit router: http.Router<Text>) {
  router.write("POST /schools/:school/bookings", add_booking)
  router.read("GET /schools/:school/bookings", list_bookings)
  router.write("POST /schools/:school/bookings/:booking/extend", extend)
  router.write("DELETE /schools/:school/bookings/:booking", cancel)
}

data NewBooking is Json {
  title: Name,
  cycle_day: CycleDay,
  period: PeriodNumber,
  from: Date,
  until: Date,
  skip_clashes: Bool = false,
}

// This gives only dates, since a school may not know where else the teacher works.
data BusyReply is Json { error: Text, message: Text, dates: List<Date> }

fn busy_reply(busy: Busy) -> Response {
  message = "the teacher isn't free on these dates"
  http.json(409, json.encode(BusyReply { error: "clash", message, dates: busy.dates }))
}

fn add_booking(caller: SignedIn<Text>, request: Request, school: Str, new: NewBooking) -> Response {
  NewBooking { title, cycle_day, period, from, until, skip_clashes } = new
  error.check(from <= until, "a booking can't end before it begins")
  database.write(request, caller, (state, tx) => {
    viewer = access.writer_for(tx).at(state, school)
    var planner = viewer.planner(state)
    booking = Booking { id: tx.new_id(), school, title, cycle_day, period, from, until }
    planner.book(booking, skip_clashes, tx.now) catch Busy(busy) { return busy_reply(busy) }
    reply = views.booking_views(planner, school, [booking], tx.now)[0]
    viewer.save(edit state, planner)
    Created(reply).respond()
  })
}

data Bookings is Json { bookings: List<BookingView> }

fn list_bookings(caller: SignedIn<Text>, request: Request, school: Str) -> Bookings {
  now = Clock.now()
  database.read(request, state => {
    planner = access.viewer_for(caller).at(state, school).planner(state)
    Bookings { bookings: views.booking_views(planner, school, planner.bookings_at(school), now) }
  })
}

data Extension is Json { until: Date, skip_clashes: Bool = false }

fn extend(
  caller: SignedIn<Text>,
  request: Request,
  school: Str,
  booking: Str,
  extension: Extension,
) -> Response {
  Extension { until, skip_clashes } = extension
  database.write(request, caller, (state, tx) => {
    viewer = access.writer_for(tx).at(state, school)
    var planner = viewer.planner(state)
    planner.extend(school, booking, until, skip_clashes, tx.now) catch Busy(busy) {
      return busy_reply(busy)
    }

    reply = views.booking_views(planner, school, [planner.bookings[booking]], tx.now)[0]
    viewer.save(edit state, planner)
    http.json_of(200, reply)
  })
}

fn cancel(caller: SignedIn<Text>, request: Request, school: Str, booking: Str) -> Response {
  changes.apply(caller, request, school, (planner, now) => planner.cancel(school, booking, now))
}

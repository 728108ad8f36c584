// Calendars and clocks in a project's places.
import time
import tzdata
import zone { Zone }
import ../share/places { Place }

fn zone_of(place: Place) -> Zone { tzdata.load(place.zone) else panic("each place has a zone") }

pub fn today(place: Place, now: Moment) -> time.Date { zone_of(place).to_local(now).date }

// Such as "2027-01-09 14:05".
pub fn text(place: Place, at: Moment) -> Text { zone_of(place).format("%Y-%m-%d %H:%M", at) }

// The next time that it's eight in the morning there.
pub fn next_morning(place: Place, now: Moment) -> Moment {
  schedule = zone.parse_cron("0 8 * * *") catch _ { panic("that's a schedule") }
  schedule.next(zone_of(place), now) else panic("there's a morning every day")
}

test "morning follows the client's clocks when they change" {
  saturday_noon = time.parse("2027-03-13T18:00:00Z") else never
  expect next_morning(:chicago, saturday_noon) == time.parse("2027-03-14T13:00:00Z")
}

test "each place has a zone" { expect tzdata.load(each(Place.all).zone) is not none }

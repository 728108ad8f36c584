// Calendars and clocks in a project's places.
import time
import tzdata
import zone { Zone }
import ../share/places { Place }

fn zone_of(place: Place) -> Zone { tzdata.load(place.zone) else panic("each place has a zone") }

pub fn today(place: Place, now: Moment) -> time.Date { zone_of(place).to_local(now).date }

test "each place has a zone" { expect tzdata.load(each(Place.all).zone) is not none }

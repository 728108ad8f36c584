// Where a team or a client can be. Each place stands for its time zone.

pub table Place | label: Str     | zone: Str {
  los_angeles   | "Los Angeles"  | "America/Los_Angeles"
  phoenix       | "Phoenix"      | "America/Phoenix"
  denver        | "Denver"       | "America/Denver"
  mexico_city   | "Mexico City"  | "America/Mexico_City"
  chicago       | "Chicago"      | "America/Chicago"
  new_york      | "New York"     | "America/New_York"
  toronto       | "Toronto"      | "America/Toronto"
  sao_paulo     | "São Paulo"    | "America/Sao_Paulo"
  london        | "London"       | "Europe/London"
  amsterdam     | "Amsterdam"    | "Europe/Amsterdam"
  berlin        | "Berlin"       | "Europe/Berlin"
  paris         | "Paris"        | "Europe/Paris"
  johannesburg  | "Johannesburg" | "Africa/Johannesburg"
  helsinki      | "Helsinki"     | "Europe/Helsinki"
  riyadh        | "Riyadh"       | "Asia/Riyadh"
  dubai         | "Dubai"        | "Asia/Dubai"
  india         | "India"        | "Asia/Kolkata"
  singapore     | "Singapore"    | "Asia/Singapore"
  manila        | "Manila"       | "Asia/Manila"
  tokyo         | "Tokyo"        | "Asia/Tokyo"
  sydney        | "Sydney"       | "Australia/Sydney"
  auckland      | "Auckland"     | "Pacific/Auckland"
}

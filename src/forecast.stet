// Looks ahead to each acrobat's next time on the bed, by running a copy of the trampoline with no
// keys pressed.
import ./trampoline { Performer, Trampoline, Transfer }
import ./units { ticks_per_lane_cell, ticks_per_second }

// Enough for the longest flight, with all of its wall steps, and the landing after it.
const horizon = 6 * ticks_per_second

// Landing any sooner than this after the partner can give bounce away. See rule 4 in NOTES.md.
const safe_lag = ticks_per_second / 5

// A time on the bed, in ticks from now. A moment that has already passed is 0. It's open to a steal
// by a partner who lands from `opening` until `bottom`.
pub data Contact { landing: Int, opening: Int, bottom: Int, takeoff: Int }

// An acrobat who is in a window, or is about to catch one, has no contact.
pub data Forecast {
  contacts: Map<Performer, Contact> = Map(),
  // The first transfer that's made before those contacts are over.
  transfer: Transfer? = none,
}

pub fn Forecast.new(now: Trampoline) -> Forecast {
  var future = now, forecast = Forecast {}
  var landings = Map<Performer, Int>(), bottoms = Map<Performer, Int>()
  for tick in 0..horizon {
    awaited = Performer.all.filter(
      who => not forecast.contacts.has(who) and not future.acrobat(who).is_resting()
    )
    if awaited.is_empty() { break }

    was = future
    transfer = future.tick()
    forecast.transfer = forecast.transfer else transfer
    for who in awaited {
      if was.acrobat(who).pose is not :on_bed(_) { continue }
      landing = landings.get_or_insert(who, tick)
      if not was.acrobat(who).is_rising { continue }
      bottom = bottoms.get_or_insert(who, tick)
      if future.acrobat(who).pose is :in_air(_) {
        opening = max(landing + safe_lag - now.acrobat(who).ticks_on_bed, 0)
        forecast.contacts[who] = Contact { landing, opening, bottom, takeoff: tick + 1 }
      }
    }
  }

  forecast
}

// What would happen if a resting performer dropped now. Returns none if they aren't resting.
pub fn Forecast.if_dropped(now: Trampoline, who: Performer) -> Forecast? {
  if not now.acrobat(who).is_resting() { return none }
  var dropped = now
  dropped.toggle_rest(who)
  Forecast.new(dropped)
}

// Whether the taker lands in the partner's opening, with a lane's cell to spare. Their ▼ is then in
// line with the ▓ however the cells fall, and doesn't slip onto the ● as the two slide.
pub fn Forecast.stays_in_line(self, taker: Performer) -> Bool {
  own = @contacts.get(taker) else return false
  partners = @contacts.get(taker.partner()) else return false
  partners.opening <= own.landing <= partners.bottom - ticks_per_lane_cell
}

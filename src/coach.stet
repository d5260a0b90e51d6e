// Suggests what to do next. The plan is a plain one that moves one acrobat at a time until a steal
// is needed, so a player who keeps both going can beat it.
import ./acrobat { solo_limit }
import ./forecast { Forecast }
import ./keys { keys_of }
import ./rehearsal
import ./routine { Call }
import ./trampoline { Performer, Trampoline }
import ./units { Floor, one_floor, ticks_per_lane_cell, ticks_per_second }

const solo_floor = solo_limit / one_floor

// A partner in a window has no ▓ to aim at, so their drop is timed by counting cells. A landing
// this long after theirs is always on the ▓.
const drop_lead_ticks = ticks_per_second * 3 / 10
const drop_lead_cells = drop_lead_ticks / ticks_per_lane_cell

expect drop_lead_cells * ticks_per_lane_cell == drop_lead_ticks

type Advice =
  | drop(Performer)
  | push(Performer)
  // The called performer is reaching for this window, which is above the called one.
  | call_off(Floor)
  // The called window is still to come on this flight, or can be caught late.
  | catch_window
  // Rest in any window, to keep the height for later or to clear the bed.
  | park(Performer)
  // Drop this performer at the moment that has the called one land on the other's ▓.
  | time_drop(Performer)
  // Wall steps would have the called performer land on the other's ▓.
  | step
  // The called performer is about to steal, and still will if both push at each ●.
  | steal

// The advice in words, on one line of the narrowest screen.
pub fn hint(trampoline: Trampoline, call: Call) -> Text {
  star = call.who.title
  helper = call.who.partner().title
  match advise(trampoline, call) {
    :drop(who) if who == call.who and trampoline.acrobat(who).pose == :resting(call.floor) =>
      "{star} came early, and has to arrive again. Press {keys_of(who).rest} to drop."
    :drop(who) => "Press {keys_of(who).rest} to drop {who.title} onto the bed."
    :push(who) => "Build up {who.title}'s bounce: press {keys_of(who).push} as ● meets the line."
    :call_off(floor) =>
      "{star} is reaching for window {floor}. Press {keys_of(call.who).rest} to call it off."
    :catch_window if trampoline.acrobat(call.who).window_in_reach() != call.floor =>
      "Press {keys_of(call.who).rest} when {star} has fallen clear of window {call.floor + 1}."
    :catch_window => reach_hint(trampoline, call.who, "window {call.floor}")
    :park(who) => reach_hint(trampoline, who, "any window")
    :time_drop(who) if who == call.who =>
      "Keep pushing. Drop {star} with {keys_of(who).rest} when ▽ lines up with {helper}'s ▓."
    :time_drop(who) => "Keep pushing. Drop {helper} with {keys_of(who).rest} when ▽ is {drop_lead_cells} cells left of ▼, so {star} hits {helper}'s ▓."
    :step => "Press {keys_of(call.who).step} to step on the wall, until {star}'s ▼ lines up with {helper}'s ▓."
    :steal => "Here comes the steal: push {keys_of(call.who.partner()).push}, then {keys_of(call.who).push}."
  }
}

// A second press would call the reach off, so this stops asking after the first.
fn reach_hint(trampoline: Trampoline, who: Performer, goal: Str) -> Text {
  if trampoline.acrobat(who).is_reaching() {
    "{who.title} is reaching for a window."
  } else {
    "Press {keys_of(who).rest} now to rest {who.title} in {goal}."
  }
}

fn advise(trampoline: Trampoline, call: Call) -> Advice {
  // A rest in any window is suggested only while there's one to be had.
  claim if result is :park(who) { trampoline.acrobat(who).window_in_reach() is not none }

  star = trampoline.acrobat(call.who)
  helper = trampoline.acrobat(call.who.partner())
  if star.window_in_reach() is some(floor) and floor >= call.floor {
    return if floor > call.floor and star.is_reaching() { :call_off(floor) } else { :catch_window }
  }

  if call.floor <= solo_floor or (star.is_resting() and star.height > call.floor * one_floor) {
    return build_up(trampoline, call.who)
  }

  if not star.is_resting() and not helper.is_resting() {
    forecast = Forecast.new(trampoline)
    if not forecast.stays_in_line(call.who) and can_step_into_steal(trampoline, call.who) {
      return :step
    }

    if is_good_steal(trampoline, forecast, call.who) { return :steal }
    higher = if star.bounce >= helper.bounce { call.who } else { call.who.partner() }
    return park_or_push(trampoline, higher)
  }

  // A steal is worth most when both come down from as high as they can get alone.
  low = Performer.all.filter(who => trampoline.acrobat(who).bounce < solo_floor * one_floor)
  if low.first_where(who => not trampoline.acrobat(who).is_resting()) is some(who) {
    return :push(who)
  }

  active = Performer.all.first_where(who => not trampoline.acrobat(who).is_resting())
  match active {
    some(who) if not low.is_empty() => park_or_push(trampoline, who)
    some(who) => :time_drop(who.partner())
    none => :drop(
      low.first() else if star.height > helper.height { call.who } else { call.who.partner() }
    )
  }
}

// Whoever has no window left on this flight has to bounce once more.
fn park_or_push(trampoline: Trampoline, who: Performer) -> Advice {
  if trampoline.acrobat(who).window_in_reach() is none { :push(who) } else { :park(who) }
}

fn build_up(trampoline: Trampoline, who: Performer) -> Advice {
  // A partner who is left bouncing can fall into step, and take a share of every push.
  if trampoline.acrobat(who.partner()).window_in_reach() is not none { return :park(who.partner()) }
  if trampoline.acrobat(who).is_resting() { :drop(who) } else { :push(who) }
}

fn can_step_into_steal(trampoline: Trampoline, taker: Performer) -> Bool {
  var stepped = trampoline
  while stepped.step_on_wall(taker) {
    forecast = Forecast.new(stepped)
    if forecast.stays_in_line(taker) and is_good_steal(stepped, forecast, taker) { return true }
  }

  false
}

// The forecast is for no keys, but the hint asks for pushes, and those can move a later landing.
fn is_good_steal(trampoline: Trampoline, forecast: Forecast, taker: Performer) -> Bool {
  transfer = forecast.transfer else return false
  last_takeoff = forecast.contacts.map((_, contact) => contact.takeoff).max() else return false
  transfer.to == taker
    and transfer.amount >= one_floor / 2
    and rehearsal.gains_with_pushes(trampoline, taker, within_ticks: last_takeoff)
}

import random
import ./acrobat { about_to_fall, falling_at, in_window, rising_at }
import ./duet { Duet, falling }
import ./encore { Show, call_at }
import ./lanes { Lanes }
import ./performance { Input, Performance, after_inputs, with_calls }
import ./routine { Routine }
import ./trampoline { each_sill, is_at_bottom, run, trampoline_with }
import ./units { ticks_per_frame }

// Plays by the coach's advice and the lanes, and by nothing else.
type Player {
  performance: Performance,
  rng: random.Rng,
  // Each push and timed drop is early or late by up to this many ticks.
  sloppiness: Int,
  timing_error: Int = 0,
  // Whether drops are timed by the hint's own words, and not by a feel for the lag.
  is_literal: Bool,
}

// The player looks at the screen this often, in ticks.
const glance = 8

fn Player.reroll(edit self) {
  @timing_error = @rng.below(2 * @sloppiness + 1) - @sloppiness
}

fn Player.rest(edit self, who: Performer) {
  if @performance.trampoline.acrobat(who).is_reaching() { return }
  @performance.toggle_rest(who)
}

// If these words say to press now for a window, this presses, and sees where the acrobat ends up.
fn expect_press_gets_window(take trampoline: Trampoline, words: Str) {
  who = Performer.all.first_where(who => words.starts_with("Press {keys_of(who).rest} now"))
    else return
  trampoline.toggle_rest(who)
  while trampoline.acrobat(who).pose is :in_air(_) { _ = trampoline.move(who) }
  expect trampoline.acrobat(who).pose is :resting(floor)
    and ["any window", "window {floor}"].any(goal => words.ends_with("{who.title} in {goal}."))
}

fn Player.follow(edit self, call: Call) {
  trampoline = @performance.trampoline
  words = hint(trampoline, call)
  expect words.char_count() < 80
  expect_press_gets_window(trampoline, words)
  match advise(trampoline, call) {
    :drop(who) | :park(who) => @rest(who)
    :call_off(_) => @performance.toggle_rest(call.who)
    :catch_window => if trampoline.acrobat(call.who).window_in_reach() == call.floor {
      @rest(call.who)
    }
    :time_drop(who) if @is_literal => if is_time_to_drop(trampoline, call) {
      @rest(who)
      expect Lanes.new(@performance.trampoline).is_in_line(call.who)
    }
    :time_drop(who) => {
      contacts = (Forecast.if_dropped(trampoline, who) else panic("they aren't resting")).contacts
      star = contacts.get(call.who) else return
      helper = contacts.get(call.who.partner()) else return
      if (star.landing - helper.landing - 45 - @timing_error).abs() <= glance { @rest(who) }
    }
    :step => {
      expect Lanes.new(after_hinted_steps(trampoline, call)).is_in_line(call.who)
      _ = @performance.step_on_wall(call.who)
    }
    :push(_) | :steal => {}
  }
}

fn play(routine: Routine, sloppiness: Int, seed: u64) -> Int? {
  finish(Performance.new(:routine(routine)), sloppiness, seed)
}

// Returns the ticks that the routine took, or none if it isn't over in five more minutes.
fn finish(
  take performance: Performance,
  sloppiness: Int,
  seed: u64,
  is_literal: Bool = false,
) -> Int? {
  deadline = performance.ticks + 300 * ticks_per_second
  var player = Player { performance, rng: random.new(seed), sloppiness, is_literal }
  var push_ticks = Map<Performer, Int>()
  while player.performance.call() is some(call) {
    now = player.performance.ticks
    if now > deadline { return none }
    player.follow(call)
    for who in Performer.all {
      if player.performance.trampoline.acrobat(who).pose is not :on_bed(:unused) {
        _ = push_ticks.swap_remove(who)
      } else if push_ticks.get(who) is some(due) {
        if now >= due { _ = player.performance.push(who) }
      } else {
        player.reroll()
        push_ticks[who] = now
          + Forecast.new(player.performance.trampoline).contacts[who].bottom
          + player.timing_error
      }
    }

    for _ in 0..glance { player.performance.tick() }
  }

  player.performance.ticks
}

test "the advice finishes every routine, even when each key is up to 0.15 seconds off" (seed: u64) {
  set_time_limit(120s)
  expect play(each(Routine.all), 30, seed) is not none
}

test "when both are landing together, the advice is a wall step, and that sets up a steal" {
  call = Call { who: each(Performer.all), floor: 5 }
  var trampoline = Trampoline.new()
  for who in Performer.all { trampoline.toggle_rest(who) }
  expect advise(trampoline, call) is :step
  _ = trampoline.step_on_wall(call.who)
  expect advise(trampoline, call) is :steal
}

test "a performer who is already in the called window is told to arrive again" {
  expect hint(Trampoline.new(), Call { who: :jun, floor: 1 }).starts_with("Jun came early")
}

test "a steady player makes par in every routine" {
  routine = each(Routine.all)
  expect play(routine, 0, 1) is some(ticks) and routine.stars(ticks) == 3
}

test "the advice answers a show's calls, as it does a routine's" (show: Show) {
  set_time_limit(120s)
  calls = List.filled_by(8, at => call_at(show, at))
  expect finish(with_calls(calls), 0, 1) is not none
}

test "whatever has been pressed, the advice still finishes the routine" (
  routine: Routine,
  inputs: List<Input>,
) {
  set_time_limit(120s)
  expect finish(after_inputs(routine.calls(), inputs), 0, 1) is not none
}

test "a partner who is left bouncing is parked first, so that they don't take each push" {
  performance =
    after_inputs(Routine.first_loan.calls(), [:wait(240), :push(:fay), :push(:jun), :wait(150)])
  expect performance.trampoline.jun.window_in_reach() == 2
  expect advise(performance.trampoline, Call { who: :fay, floor: 4 }) == :park(:jun)
}

// Whether the lanes show the moment at which a hint for this call says to drop.
fn is_time_to_drop(trampoline: Trampoline, call: Call) -> Bool {
  words = hint(trampoline, call)
  lanes = Lanes.new(trampoline)
  if words.contains("▽ lines up with {call.who.partner().title}'s ▓") {
    return lanes.is_in_line(call.who)
  }

  (_, some(place)) = words.cut_text("▽ is ") else return false
  cells = place.cut_text(" cells left of").0.to_int() else panic("a player can't follow {words}")
  lanes.landing(call.who.partner()) is some(dropped) and lanes.landing(call.who) == dropped + cells
}

// Steps on the wall for as long as the hint says to.
fn after_hinted_steps(take trampoline: Trampoline, call: Call) -> Trampoline {
  while hint(trampoline, call).contains("to step on the wall") {
    expect trampoline.step_on_wall(call.who)
  }

  trampoline
}

test "dropping the partner when the hint says to puts the called one on the ▓" {
  call = Call { who: :jun, floor: 7 }
  var trampoline = trampoline_with(:jun, about_to_fall(7 * one_floor), in_window(4))
  expect advise(trampoline, call) == :time_drop(:fay)
  while not is_time_to_drop(trampoline, call) {
    expect trampoline.jun.pose is :in_air(_)
    _ = trampoline.move(:jun)
  }

  expect hint(trampoline, call)
    == "Keep pushing. Drop Fay with S when ▽ is 5 cells left of ▼, so Jun hits Fay's ▓."
  trampoline.toggle_rest(:fay)
  expect Lanes.new(trampoline).is_in_line(:jun)
}

test "the hint to step goes on past the landings that are too soon" {
  trampoline = falling(:jun, 4 * one_floor, 4 * one_floor, -ticks_per_second / 10)
  expect Lanes.new(after_hinted_steps(trampoline, Call { who: :jun, floor: 5 })).is_in_line(:jun)
}

test "the hints' own words finish every routine, and each timed drop or step is onto the ▓" (
  inputs: List<Input>,
) {
  set_time_limit(120s)
  expect finish(after_inputs(each(Routine.all).calls(), inputs), 0, 1, is_literal: true) is not none
}

test "at every lag, the steps that are hinted end on the ▓, and a steal that's announced comes" {
  set_time_limit(120s)
  call = Call { who: each(Performer.all), floor: 7 }
  (peak, partners_peak) = (each_sill(), each_sill())
  for lag in -ticks_per_second / 2..=ticks_per_second / 2 {
    trampoline = falling(call.who, peak, partners_peak, lag)
    stepped = after_hinted_steps(trampoline, call)
    if stepped != trampoline {
      expect Lanes.new(stepped).is_in_line(call.who) and advise(stepped, call) is :steal
    }

    if advise(stepped, call) is :steal {
      expect Duet.new(stepped, [:at_bottom, :at_bottom]).gain(call.who) > 0
    }
  }
}

// Pushes at each ● that's still to come. One that's on the line already is tried both ways.
fn expect_announced_steal_gains(trampoline: Trampoline, call: Call) {
  if not hint(trampoline, call).starts_with("Here comes the steal") { return }
  choices: List<List<Performer>> = [[], [:fay], [:jun], [:fay, :jun]]
  for catching_up in choices {
    var start = trampoline
    for who in catching_up {
      if is_at_bottom(start.acrobat(who)) { _ = start.push(who) }
    }

    expect Duet.new(start, [:at_end_of_frame, :at_end_of_frame]).next_taker() == call.who
  }
}

test "whatever has been pressed, pushing at each ● gains the steal that's announced" (
  called: Performer,
  seed: u64,
) {
  set_time_limit(120s)
  var trampoline = Trampoline.new(), rng = random.new(seed)
  for _ in 0..20 * ticks_per_second / ticks_per_frame {
    for who in Performer.all {
      acrobat = trampoline.acrobat(who)
      if rng.below(if acrobat.is_resting() { 40 } else { 1000 }) == 0 {
        trampoline.toggle_rest(who)
      }

      if rng.below(if acrobat.is_rising { 8 } else { 100 }) == 0 { _ = trampoline.push(who) }
      if rng.below(200) == 0 { _ = trampoline.step_on_wall(who) }
    }

    _ = run(edit trampoline, ticks_per_frame)
    expect_announced_steal_gains(trampoline, Call { who: called, floor: 7 })
  }
}

// Announcing nothing at all would pass the test above.
test "a steal of half a floor from a landing on the ▓ is announced, from every pair of floors" {
  call = Call { who: each(Performer.all), floor: 7 }
  (peak, partners_peak) = (each_sill(), each_sill())
  for lag in ticks_per_second / 5..=ticks_per_second * 3 / 10 by 5 {
    trampoline = falling(call.who, peak, partners_peak, lag)
    expect hint(trampoline, call).starts_with("Here comes the steal")
      == (Duet.new(trampoline, [:skipped, :skipped]).gain(call.who) >= one_floor / 2)
  }
}

test "at every tick of a fall and a landing, a press gets the window that the hint says it will" {
  set_time_limit(120s)
  call = Call { who: each(Performer.all), floor: each(1, 2, 4, 7) }
  peak = each(9, 19, 20, 43, 48, 73, 81) * one_floor / 10
  var trampoline = trampoline_with(:fay, about_to_fall(peak), in_window(1))
  for _ in 0..3 * ticks_per_second {
    expect_press_gets_window(trampoline, hint(trampoline, call))
    _ = trampoline.move(:fay)
  }
}

// Does just what the hints say, whether that's to press or to wait, until the flight is over.
fn expect_hints_get_window(take trampoline: Trampoline, call: Call) {
  key = keys_of(call.who).rest
  while trampoline.acrobat(call.who).pose is :in_air(_) {
    words = hint(trampoline, call)
    if words.contains("Press {key} now") or words.contains("Press {key} to") {
      trampoline.toggle_rest(call.who)
    }

    _ = trampoline.move(call.who)
  }

  expect trampoline.acrobat(call.who).pose == :resting(call.floor)
}

type Tenths = Int where 1 <= it <= 90

test "while the called window or a higher one is in reach, the hints end in the called one" (
  call: Call,
  heights: (Tenths, Tenths),
) {
  (height, peak) = (min(heights.0, heights.1) * 10, max(heights.0, heights.1) * 10)
  acrobat = each(rising_at(height, peak), falling_at(height, peak))
  var trampoline = trampoline_with(call.who, acrobat, in_window(1))
  if each(false, true) { trampoline.toggle_rest(call.who) }
  if each(false, true) { _ = trampoline.step_on_wall(call.who) }
  if trampoline.acrobat(call.who).window_in_reach() is some(floor) and floor >= call.floor {
    expect_hints_get_window(trampoline, call)
  }
}

fn hint_for_fay_2(height: Int, peak: Int) -> Text {
  hint(trampoline_with(:fay, falling_at(height, peak), in_window(1)), Call { who: :fay, floor: 2 })
}

const press_now = "Press S now to rest Fay in window 2."

test "the hint waits until the window above can't be caught, and then lasts through a late catch" {
  expect hint_for_fay_2(each(310, 290, 275), peak: 430)
    == "Press S when Fay has fallen clear of window 3."
  expect hint_for_fay_2(each(274, 270, 200, 175), peak: 430) == press_now
  expect hint_for_fay_2(174, peak: 430).starts_with("Build up Fay's bounce")
}

test "the hint doesn't wait for a window that was just left, or that's above the peak" {
  expect hint_for_fay_2(290, peak: 295) == press_now
  var trampoline = trampoline_with(:fay, in_window(3), in_window(1))
  trampoline.toggle_rest(:fay)
  for _ in 0..each(0, 40) { _ = trampoline.move(:fay) }
  expect hint(trampoline, Call { who: :fay, floor: 2 }) == press_now
}

test "the hint says to call off a reach for a higher window, and not one for the called window" {
  var trampoline = trampoline_with(:jun, rising_at(100, peak: 430), in_window(1))
  trampoline.toggle_rest(:jun)
  expect hint(trampoline, Call { who: :jun, floor: 2 })
    == "Jun is reaching for window 4. Press L to call it off."
  expect hint(trampoline, Call { who: :jun, floor: 4 }) == "Jun is reaching for a window."
}

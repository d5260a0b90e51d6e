import ./acrobat { Acrobat, about_to_fall, about_to_rest, falling_at }
import ./encore { show_17 }
import ./trampoline { trampoline_with }
import ./units { Floor, one_floor }

pub fn call(who: Performer, floor: Floor) -> Call { Call { who, floor } }

// A routine that has these calls in place of its own.
pub fn with_calls(take calls: List<Call>) -> Performance {
  Performance { ..Performance.new(:routine(:warm_up)), listed_calls: calls }
}

pub fn drop_both(edit performance: Performance) {
  for who in Performer.all {
    if performance.trampoline.acrobat(who).is_resting() { performance.toggle_rest(who) }
  }
}

pub type Input = push(Performer) | step(Performer) | rest(Performer) | wait(u8)

// Both drop, and then these keys are pressed.
pub fn after_inputs(take calls: List<Call>, inputs: [Input]) -> Performance {
  var performance = with_calls(calls)
  drop_both(edit performance)
  for input in inputs {
    match input {
      :push(who) => _ = performance.push(who)
      :step(who) => _ = performance.step_on_wall(who)
      :rest(who) => performance.toggle_rest(who)
      :wait(ticks) => for _ in 0..ticks { performance.tick() }
    }
  }

  performance
}

// A `where` on Input would do, but it changes the mix of keys that a test draws.
pub type InputWithoutRest = push(Performer) | step(Performer) | wait(u8)

// Leaves both acrobats bouncing, with this performer called to the top floor.
pub fn after_inputs_without_rest(called: Performer, inputs: [InputWithoutRest]) -> Performance {
  after_inputs([call(called, 7)], inputs.map(input => match input {
    :push(who) => Input.push(who)
    :step(who) => Input.step(who)
    :wait(ticks) => Input.wait(ticks)
  }))
}

// Drops from any window, bounces until the flight clears `floor`, and comes to rest there.
fn Performance.climb(edit self, who: Performer, floor: Floor) {
  if @trampoline.acrobat(who).is_resting() { @toggle_rest(who) }
  while @trampoline.acrobat(who).pose is not :resting(_) {
    acrobat = @trampoline.acrobat(who)
    if acrobat.push_strength() == 100 { _ = @push(who) }
    if acrobat.pose is :in_air(flight)
        and not flight.is_reaching
        and not acrobat.is_rising
        and floor * one_floor < acrobat.height < (floor + 1) * one_floor - one_floor / 4 {
      @toggle_rest(who)
    }

    @tick()
  }
}

test "the clock waits for the first drop, and stops at the last window" {
  var performance = with_calls([call(:fay, 2)])
  performance.tick()
  expect performance.ticks == 0

  performance.climb(:fay, 2)
  ticks = performance.ticks
  performance.tick()
  expect performance.is_finished() and performance.ticks == ticks > 0
}

test "the wrong performer or the wrong window scores nothing" {
  var performance = with_calls([call(:fay, 3)])
  performance.climb(:jun, 3)
  performance.climb(:fay, 2)
  performance.climb(:fay, 4)
  expect performance.score() == 0
  performance.climb(:fay, 3)
  expect performance.score() == 1
}

test "a window that's reached too early has to be reached again" {
  var performance = with_calls([call(:fay, 2), call(:jun, 3)])
  performance.climb(:jun, 3)
  performance.climb(:fay, 2)
  for _ in 0..100 { performance.tick() }
  expect performance.score() == 1
  performance.climb(:jun, 3)
  expect performance.is_finished()
}

test "two windows that are reached in one tick both score" {
  first = each(Performer.all)
  var performance = with_calls([call(first, 2), call(first.partner(), 2)])
  for who in Performer.all { performance.climb(who, 3) }
  for who in Performer.all {
    performance.toggle_rest(who)
    performance.toggle_rest(who)
  }

  for _ in 0..ticks_per_second { performance.tick() }
  expect performance.is_finished()
}

// Has these performers come to rest in the next tick. A partner who is bouncing is put in the air.
pub fn stage_rests(edit performance: Performance, rests: [Call]) {
  [fay, jun] = Performer.all.map(who => {
    if rests.first_where(rest => rest.who == who) is some(rest) { return about_to_rest(rest.floor) }
    acrobat = performance.trampoline.acrobat(who)
    if acrobat.is_resting() { acrobat } else { about_to_fall(one_floor) }
  }) else panic("there are two performers")

  performance.trampoline = trampoline_with(:fay, fay, jun)
}

// Puts a performer in the air. The partner may not be on the bed.
pub fn place(edit performance: Performance, who: Performer, acrobat: Acrobat) {
  partner = performance.trampoline.acrobat(who.partner())
  performance.trampoline = trampoline_with(who, acrobat, partner)
}

fn Performance.rest(edit self, rests: [Call]) {
  stage_rests(edit self, rests)
  @tick()
}

fn Performance.flying(self) -> List<Bool> { @windows.map(window => window.is_flying) }

fn both_bouncing() -> Performance {
  var performance = with_calls([call(:fay, 2), call(:jun, 3), call(:jun, 4)])
  drop_both(edit performance)
  performance
}

test "a window is flying only while the partner isn't resting" {
  var performance = both_bouncing()
  performance.climb(:fay, 2)
  expect performance.flying() == [true] and not performance.is_spoiled
  performance.climb(:jun, 3)
  expect performance.flying() == [true, false] and performance.flying_count() == 1
}

test "a rest that doesn't score spoils that window, and not the next" {
  var performance = both_bouncing()
  performance.rest(
    each<List<Call>>([call(:jun, 1)], [call(:fay, 3)], [call(:fay, 1), call(:jun, 1)])
  )
  drop_both(edit performance)
  expect performance.is_spoiled
  performance.rest([call(:fay, 2)])
  expect not performance.is_spoiled
  drop_both(edit performance)
  performance.rest([call(:jun, 3)])
  expect performance.flying() == [false, true]
}

test "when both come to rest at one instant, no window is flying and the next isn't spoiled" {
  jun_floor = each(3, 1)
  var performance = both_bouncing()
  performance.rest([call(:fay, 2), call(:jun, jun_floor)])
  drop_both(edit performance)
  performance.rest([performance.call() else panic("a call is left")])
  expect performance.flying() == if jun_floor == 3 { [false, false, true] } else { [false, true] }
}

fn Performance.catch_late(edit self, rest: Call) {
  place(edit self, rest.who, falling_at(rest.floor * 100 - 10, peak: rest.floor * 100 + 20))
  @toggle_rest(rest.who)
}

test "a late catch at the instant of the partner's rest counts as two reaches do, in either order" {
  rests = [call(:fay, each(1, 2)), call(:jun, each(1, 3))]
  first = each(0, 1)
  var reached = Performance.new(:show(show_17))
  drop_both(edit reached)
  if each(false, true) {
    reached.rest([call(:jun, 1)])
    drop_both(edit reached)
  }

  var caught = copy reached
  reached.rest(rests)
  if each(false, true) {
    caught.rest([rests[first]])
  } else {
    caught.tick()
    caught.catch_late(rests[first])
  }

  // It's still one instant if the first has already dropped out again.
  if each(false, true) { drop_both(edit caught) }
  caught.catch_late(rests[1 - first])
  expect caught.windows == reached.windows and caught.is_spoiled == reached.is_spoiled
  expect caught.ticks_left() == reached.ticks_left()
}

test "a late catch a tick after the partner's rest is judged by itself" {
  var performance = Performance.new(:show(show_17))
  drop_both(edit performance)
  (first, second, flying) = each(
    (call(:fay, 2), call(:jun, 3), copy [true, false][..]),
    (call(:jun, 3), call(:fay, 2), copy [false][..]),
  )
  performance.catch_late(first)
  performance.tick()
  performance.catch_late(second)
  expect performance.flying() == flying and not performance.is_spoiled
}

test "a transfer goes into the history" {
  var performance = with_calls([call(:fay, 7)])
  for who in Performer.all { performance.climb(who, 4) }
  for tick in 0..3 * ticks_per_second {
    if tick == 0 { performance.toggle_rest(:fay) }
    if tick == 40 { performance.toggle_rest(:jun) }
    performance.tick()
  }

  [timed] = performance.transfers else panic("expected one transfer")
  expect timed.transfer.to == :jun and timed.transfer.bounce == performance.trampoline.jun.bounce
  expect performance.samples.size == performance.ticks.ceil_div(ticks_per_sample)
}

fn expect_both_can_climb(inputs: [Input]) {
  var performance = after_inputs([call(:fay, 7), call(:jun, 7), call(:fay, 7)], inputs)

  // Each in turn pushes at every landing, and takes any window from the fourth floor up. The other
  // takes any window at all, since they would otherwise take a share of the pushes.
  deadline = performance.ticks + 120 * ticks_per_second
  for who in Performer.all {
    while not (performance.trampoline.acrobat(who).pose is :resting(floor) and floor >= 4) {
      acrobat = performance.trampoline.acrobat(who)
      match acrobat.pose {
        :resting(_) => performance.toggle_rest(who)
        :on_bed(_) => if acrobat.is_rising { _ = performance.push(who) }
        :in_air(flight) => if flight.is_reaching != (acrobat.height > 4 * one_floor) {
          performance.toggle_rest(who)
        }
      }

      if performance.trampoline.acrobat(who.partner()).pose is :in_air(flight)
          and not flight.is_reaching {
        performance.toggle_rest(who.partner())
      }

      performance.tick()
      expect performance.ticks < deadline
    }
  }
}

test "whatever has been pressed, both can still climb to the fourth floor" (inputs: List<Input>) {
  expect_both_can_climb(inputs)
}

// After these keys, Jun takes a share of each of Fay's pushes until one of them rests.
test "two acrobats who have fallen into step can be parted" {
  expect_both_can_climb([
    :wait(5),
    :step(:jun),
    :step(:jun),
    :wait(118),
    :step(:fay),
    :wait(22),
    :step(:jun),
    :wait(190),
    :push(:jun),
    :step(:fay),
    :step(:fay),
    :wait(24),
    :step(:fay),
    :wait(229),
    :step(:jun),
    :wait(25),
    :step(:jun),
    :wait(124),
    :step(:jun),
  ])
}

// These keys once left Jun in the bed for good, with too little motion to sink any further.
test "an acrobat who is robbed of almost everything still comes back up" {
  expect_both_can_climb([
    :wait(56),
    :wait(58),
    :wait(169),
    :wait(42),
    :wait(253),
    :step(:fay),
    :wait(169),
    :wait(77),
    :step(:fay),
    :wait(204),
    :push(:jun),
    :wait(101),
    :push(:fay),
    :wait(169),
    :wait(158),
    :push(:jun),
    :rest(:fay),
    :wait(57),
    :step(:jun),
    :wait(213),
    :wait(58),
    :rest(:fay),
    :push(:jun),
    :step(:fay),
    :wait(169),
    :step(:fay),
    :step(:fay),
    :wait(134),
    :rest(:jun),
    :wait(130),
    :rest(:jun),
    :wait(73),
    :rest(:fay),
    :step(:jun),
    :step(:fay),
    :rest(:fay),
    :wait(253),
    :step(:fay),
    :step(:fay),
    :wait(115),
    :wait(101),
    :rest(:jun),
    :wait(130),
    :rest(:jun),
    :step(:jun),
    :step(:jun),
    :step(:jun),
  ])
}

test "a steal goes to the later one from any two windows up to the fourth" {
  var performance = with_calls([call(:fay, 7)])
  (fay_floor, jun_floor) = (each(2..=4), each(2..=4))
  performance.climb(:fay, fay_floor)
  performance.climb(:jun, jun_floor)

  // A fall of n floors takes the square root of 20,000 n ticks. Jun lands a quarter second late.
  fay_drop = 300 - (20_000 * fay_floor).isqrt()
  jun_drop = 350 - (20_000 * jun_floor).isqrt()
  for tick in 0..540 {
    if tick == fay_drop { performance.toggle_rest(:fay) }
    if tick == jun_drop { performance.toggle_rest(:jun) }
    performance.tick()
  }

  expect performance.trampoline.jun.borrowed > one_floor
    and performance.trampoline.fay.borrowed == 0
}

test "in an hour of bouncing, nobody sticks in the bed or flies off" {
  set_time_limit(120s)
  is_pushing = each(false, true)
  var performance = with_calls([call(:fay, 7)]), ticks_on_bed = [0, 0]
  drop_both(edit performance)
  for _ in 0..3600 * ticks_per_second {
    performance.tick()
    for who in Performer.all {
      acrobat = performance.trampoline.acrobat(who)
      if is_pushing and acrobat.is_rising { _ = performance.push(who) }
      ticks_on_bed[Int(who)] = if acrobat.pose is :on_bed(_) {
        ticks_on_bed[Int(who)] + 1
      } else {
        0
      }

      expect ticks_on_bed[Int(who)] < 2 * ticks_per_second and acrobat.height < 12 * one_floor
    }
  }
}

fn Performance.run_to(edit self, tick: Int) {
  for _ in @ticks..tick { @tick() }
}

fn Performance.answer(edit self, is_flying: Bool) {
  called = @call() else panic("the show is over")
  drop_both(edit self)
  if not is_flying { @rest([call(called.who.partner(), 1)]) }
  @rest([called])
}

test "a show's minute starts at the first drop, and then nothing moves" {
  var performance = Performance.new(:show(1))
  performance.run_to(5 * ticks_per_second)
  expect performance.ticks_left() == 60 * ticks_per_second
  performance.toggle_rest(:fay)
  performance.run_to(60 * ticks_per_second - 1)
  expect performance.ticks_left() == 1 and not performance.is_finished()
  performance.tick()
  expect performance.is_finished() and performance.call() is none

  finished = performance
  performance.tick()
  expect performance == finished
}

test "a window at the very last instant keeps the show going, and one a tick later is too late" {
  lateness = each(0, 1)
  var performance = Performance.new(:show(show_17))
  performance.toggle_rest(:fay)
  performance.run_to(60 * ticks_per_second - 1 + lateness)
  performance.rest([call(:fay, 2)])
  expect (performance.score(), performance.ticks_left(), performance.is_finished())
    == if lateness == 0 { (1, some(3 * ticks_per_second), false) } else { (0, some(0), true) }
}

test "two windows at one instant add six seconds, and the next can be flying" {
  var performance = Performance.new(:show(show_17))
  drop_both(edit performance)
  performance.rest([call(:fay, 2), call(:jun, 3)])
  expect performance.ticks_left() == 66 * ticks_per_second - 1
  drop_both(edit performance)
  performance.rest([call(:jun, 4)])
  expect performance.flying() == [false, false, true]
  expect performance.ticks_left() == 74 * ticks_per_second - 2
}

test "the 12th window adds 8 or 3, the 13th 7 or 2, the 37th 5 or 0 and the 97th nothing" {
  (nth, if_flying, otherwise) = each((12, 8, 3), (13, 7, 2), (37, 5, 0), (97, 0, 0))
  is_flying = each(true, false)
  var performance = Performance.new(:show(show_17))
  for _ in 1..nth { performance.answer(true) }
  end = performance.end_tick()
  performance.answer(is_flying)
  expect performance.end_tick() - end
    == (if is_flying { if_flying } else { otherwise }) * ticks_per_second
  expect performance.score() == nth
    and performance.flying_count() == if is_flying { nth } else { nth - 1 }
}

fn Performance.end_tick(self) -> Int { @ticks + (@ticks_left() else panic("it isn't a show")) }

test "a window that adds nothing still counts at the last instant, and the show ends there" {
  var performance = Performance.new(:show(show_17))
  for _ in 0..96 { performance.answer(true) }
  performance.run_to(performance.end_tick() - 1)
  performance.answer(true)
  expect performance.score() == 97 and performance.is_finished()
  expect performance.ticks == (60 + 12 * 36) * ticks_per_second
}

test "a late catch scores until a show's end, and not after it" {
  is_over = each(false, true)
  var performance = Performance.new(:show(show_17))
  performance.toggle_rest(:fay)
  performance.run_to(60 * ticks_per_second - if is_over { 0 } else { 1 })
  performance.catch_late(call(:fay, 2))
  expect (performance.score(), performance.ticks_left())
    == if is_over { (0, some(0)) } else { (1, some(3 * ticks_per_second + 1)) }
}

test "a show ends at its last instant if the partner's late catch leaves that window adding nothing" {
  var performance = Performance.new(:show(show_17))
  for _ in 0..36 { performance.answer(true) }
  performance.run_to(performance.end_tick() - 1)
  partner = (performance.call() else panic("the show is over")).who.partner()
  performance.answer(true)
  expect performance.ticks_left() == 5 * ticks_per_second
  performance.catch_late(call(partner, 1))
  expect performance.score() == 37 and performance.is_finished()
}

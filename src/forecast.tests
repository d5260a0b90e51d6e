import ./performance { Performance, with_calls }
import ./routine { Call }
import ./units { one_floor }

fn Trampoline.run(edit self, ticks: Int) -> List<Transfer> {
  var transfers = List<Transfer>()
  for _ in 0..ticks {
    for who in Performer.all {
      if @move(who) is some(transfer) { transfers.push(transfer) }
    }
  }

  transfers
}

test "acrobats in their windows have nothing ahead" {
  expect Forecast.new(Trampoline.new()) == Forecast {}
}

test "the forecast names the ticks of the landing, the best push and the takeoff" {
  var trampoline = Trampoline.new()
  trampoline.toggle_rest(:jun)
  for _ in 0..each(0..=3) { _ = trampoline.step_on_wall(:jun) }
  contact = Forecast.new(trampoline).contacts[:jun]

  _ = trampoline.run(contact.landing - 1)
  expect trampoline.jun.pose is :in_air(_)
  _ = trampoline.run(1)
  expect trampoline.jun.pose is :on_bed(_)
  _ = trampoline.run(contact.bottom - contact.landing)
  expect trampoline.jun.push_strength() == 100
  _ = trampoline.run(contact.takeoff - contact.bottom - 1)
  expect trampoline.jun.pose is :on_bed(_)
  _ = trampoline.run(1)
  expect trampoline.jun.pose is :in_air(_)
}

test "the steal that's forecast for a drop is the one that happens" {
  var trampoline = Trampoline.new()
  trampoline.toggle_rest(:fay)
  _ = trampoline.run(40)
  expect Forecast.if_dropped(trampoline, :fay) is none
  forecast = Forecast.if_dropped(trampoline, :jun) else panic("Jun is resting")
  expect forecast.transfer?.to == :jun

  trampoline.toggle_rest(:jun)
  expect trampoline.run(forecast.contacts[:jun].takeoff).first() == forecast.transfer
}

test "the steal that's forecast is the one that happens while Jun is called" {
  var performance = with_calls([Call { who: :jun, floor: 7 }])
  performance.toggle_rest(:fay)
  for _ in 0..10 { performance.tick() }
  performance.toggle_rest(:jun)
  forecast = Forecast.new(performance.trampoline)

  while performance.transfers.is_empty() { performance.tick() }
  expect performance.transfers[0].transfer == forecast.transfer
}

type Input = push(Performer) | step(Performer) | wait(u8)

// Plays on with no keys pressed, and checks each moment that the lanes would have marked.
fn expect_true_forecast(take performance: Performance) {
  forecast = Forecast.new(performance.trampoline)
  expect forecast.contacts.size == 2
  earlier_transfers = performance.transfers.size
  var history: List<Trampoline> = [performance.trampoline]
  while forecast.contacts.any((_, contact) => contact.takeoff >= history.size) {
    performance.tick()
    history.push(performance.trampoline)
  }

  expect forecast.transfer == performance.transfers.get(earlier_transfers)?.transfer
  for who, contact in forecast.contacts {
    states = history.map(trampoline => trampoline.acrobat(who))
    expect states.find_where(now => now.pose is :on_bed(_)) == contact.landing
    since = states[contact.landing..]
    expect since.find_where(now => now.is_rising) == contact.bottom - contact.landing
    expect since.find_where(now => now.pose is :in_air(_)) == contact.takeoff - contact.landing
  }
}

fn after_inputs(called: Performer, inputs: [Input]) -> Performance {
  var performance = with_calls([Call { who: called, floor: 7 }])
  for who in Performer.all { performance.toggle_rest(who) }
  for input in inputs {
    match input {
      :push(who) => _ = performance.push(who)
      :step(who) => _ = performance.step_on_wall(who)
      :wait(ticks) => for _ in 0..ticks { performance.tick() }
    }
  }

  performance
}

test "whoever is called and whatever was pressed, what's forecast is what happens" (
  called: Performer,
  inputs: List<Input>,
) {
  expect_true_forecast(after_inputs(called, inputs))
}

// Presses the push key now, and compares that with waiting for a ● that's this far off.
fn expect_push_counts_at_bottom(take early: Trampoline, who: Performer, ticks_to_bottom: Int) {
  var timely = copy early
  strength = early.push(who)
  for _ in 0..ticks_to_bottom {
    expect early.push(who) is none

    // A held push is in the taker's bounce a moment sooner, so that's compared only at the end.
    (early_transfer, timely_transfer) = (early.tick(), timely.tick())
    expect early_transfer?.to == timely_transfer?.to
    expect early_transfer?.amount == timely_transfer?.amount
  }

  expect strength is not none and timely.push(who) == strength and early == timely
}

fn expect_push_acts_at_once(take trampoline: Trampoline, who: Performer) {
  was = trampoline.acrobat(who)
  strength = was.push_strength() else panic("they can't push")
  expect trampoline.push(who) == strength
  expect trampoline.acrobat(who).motion == was.motion + one_floor * 145 * strength / 10_000
}

test "whatever was pressed, a push counts at the ● exactly if it's 0.1 seconds early or less" (
  who: Performer,
  inputs: List<Input>,
  is_alone: Bool,
) {
  set_time_limit(120s)
  var trampoline = after_inputs(who, inputs).trampoline
  if is_alone { trampoline.toggle_rest(who.partner()) }
  for _ in 0..3 * ticks_per_second {
    if trampoline.acrobat(who).push_strength() is not none {
      ticks_to_bottom = Forecast.new(trampoline).contacts[who].bottom
      if 1 <= ticks_to_bottom <= ticks_per_second / 10 {
        expect_push_counts_at_bottom(trampoline, who, ticks_to_bottom)
      } else {
        expect_push_acts_at_once(trampoline, who)
      }
    }

    _ = trampoline.run(1)
  }
}

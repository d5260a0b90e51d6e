import ./performance { Performance }
import ./routine { Call }

fn Trampoline.run(edit self, ticks: Int) -> List<Transfer> {
  var transfers = List<Transfer>()
  for _ in 0..ticks {
    for who in Performer.all {
      if @move(who) is some(transfer) { transfers.push(transfer) }
    }
  }

  transfers
}

test "acrobats in their windows have nothing ahead" {
  expect Forecast.new(Trampoline.new()) == Forecast {}
}

test "the forecast names the ticks of the landing, the best push and the takeoff" {
  var trampoline = Trampoline.new()
  trampoline.toggle_rest(:jun)
  for _ in 0..each(0..=3) { _ = trampoline.step_on_wall(:jun) }
  contact = Forecast.new(trampoline).contacts[:jun]

  _ = trampoline.run(contact.landing - 1)
  expect trampoline.jun.pose is :in_air(_)
  _ = trampoline.run(1)
  expect trampoline.jun.pose is :on_bed(_)
  _ = trampoline.run(contact.bottom - contact.landing)
  expect trampoline.jun.push_strength() == 100
  _ = trampoline.run(contact.takeoff - contact.bottom - 1)
  expect trampoline.jun.pose is :on_bed(_)
  _ = trampoline.run(1)
  expect trampoline.jun.pose is :in_air(_)
}

test "the steal that's forecast for a drop is the one that happens" {
  var trampoline = Trampoline.new()
  trampoline.toggle_rest(:fay)
  _ = trampoline.run(40)
  expect Forecast.if_dropped(trampoline, :fay) is none
  forecast = Forecast.if_dropped(trampoline, :jun) else panic("Jun is resting")
  expect forecast.transfer?.to == :jun

  trampoline.toggle_rest(:jun)
  expect trampoline.run(forecast.contacts[:jun].takeoff).first() == forecast.transfer
}

test "the steal that's forecast is the one that happens while Jun is called" {
  var performance = Performance.new([Call { who: :jun, floor: 7 }])
  performance.toggle_rest(:fay)
  for _ in 0..10 { performance.tick() }
  performance.toggle_rest(:jun)
  forecast = Forecast.new(performance.trampoline)

  while performance.loans.is_empty() { performance.tick() }
  expect performance.loans[0].transfer == forecast.transfer
}

type Input = push(Performer) | step(Performer) | wait(u8)

// Plays on with no keys pressed, and checks each moment that the lanes would have marked.
fn expect_true_forecast(take performance: Performance) {
  forecast = Forecast.new(performance.trampoline)
  expect forecast.contacts.size == 2
  earlier_loans = performance.loans.size
  var history: List<Trampoline> = [performance.trampoline]
  while forecast.contacts.any((_, contact) => contact.takeoff >= history.size) {
    performance.tick()
    history.push(performance.trampoline)
  }

  expect forecast.transfer == performance.loans.get(earlier_loans)?.transfer
  for who, contact in forecast.contacts {
    states = history.map(trampoline => trampoline.acrobat(who))
    expect states.find_where(now => now.pose is :on_bed(_)) == contact.landing
    since = states[contact.landing..]
    expect since.find_where(now => now.is_rising) == contact.bottom - contact.landing
    expect since.find_where(now => now.pose is :in_air(_)) == contact.takeoff - contact.landing
  }
}

test "whoever is called and whatever was pressed, what's forecast is what happens" (
  called: Performer,
  inputs: List<Input>,
) {
  var performance = Performance.new([Call { who: called, floor: 7 }])
  for who in Performer.all { performance.toggle_rest(who) }
  for input in inputs {
    match input {
      :push(who) => _ = performance.push(who)
      :step(who) => _ = performance.step_on_wall(who)
      :wait(ticks) => for _ in 0..ticks { performance.tick() }
    }
  }

  expect_true_forecast(performance)
}

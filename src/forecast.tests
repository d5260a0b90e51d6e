import ./performance { InputWithoutRest, Performance, after_inputs_without_rest, call, with_calls }
import ./trampoline { run }

test "acrobats in their windows have nothing ahead" {
  expect Forecast.new(Trampoline.new()) == Forecast {}
}

test "the forecast names the ticks of the landing, the best push and the takeoff" {
  var trampoline = Trampoline.new()
  trampoline.toggle_rest(:jun)
  for _ in 0..each(0..=3) { _ = trampoline.step_on_wall(:jun) }
  contact = Forecast.new(trampoline).contacts[:jun]

  _ = run(edit trampoline, contact.landing - 1)
  expect trampoline.jun.pose is :in_air(_)
  _ = trampoline.tick()
  expect trampoline.jun.pose is :on_bed(_)
  _ = run(edit trampoline, contact.bottom - contact.landing)
  expect trampoline.jun.push_strength() == 100
  _ = run(edit trampoline, contact.takeoff - contact.bottom - 1)
  expect trampoline.jun.pose is :on_bed(_)
  _ = trampoline.tick()
  expect trampoline.jun.pose is :in_air(_)
}

test "the steal that's forecast for a drop is the one that happens" {
  var trampoline = Trampoline.new()
  trampoline.toggle_rest(:fay)
  _ = run(edit trampoline, 40)
  expect Forecast.if_dropped(trampoline, :fay) is none
  forecast = Forecast.if_dropped(trampoline, :jun) else panic("Jun is resting")
  expect forecast.transfer?.to == :jun

  trampoline.toggle_rest(:jun)
  expect run(edit trampoline, forecast.contacts[:jun].takeoff).first() == forecast.transfer
}

test "the steal that's forecast is the one that happens while Jun is called" {
  var performance = with_calls([call(:jun, 7)])
  performance.toggle_rest(:fay)
  for _ in 0..10 { performance.tick() }
  performance.toggle_rest(:jun)
  forecast = Forecast.new(performance.trampoline)

  while performance.transfers.is_empty() { performance.tick() }
  expect performance.transfers[0].transfer == forecast.transfer
}

// Plays on with no keys pressed, and checks each moment that the lanes would have marked.
fn expect_true_forecast(take performance: Performance) {
  forecast = Forecast.new(performance.trampoline)
  expect forecast.contacts.size == 2
  earlier_transfers = performance.transfers.size
  var history: List<Trampoline> = [performance.trampoline]
  while forecast.contacts.any((_, contact) => contact.takeoff >= history.size) {
    performance.tick()
    history.push(performance.trampoline)
  }

  expect forecast.transfer == performance.transfers.get(earlier_transfers)?.transfer
  for who, contact in forecast.contacts {
    states = history.map(trampoline => trampoline.acrobat(who))
    expect states.find_where(now => now.pose is :on_bed(_)) == contact.landing
    since = states[contact.landing..]
    expect since.find_where(now => now.is_rising) == contact.bottom - contact.landing
    expect since.find_where(now => now.pose is :in_air(_)) == contact.takeoff - contact.landing
  }
}

test "whoever is called and whatever was pressed, what's forecast is what happens" (
  called: Performer,
  inputs: List<InputWithoutRest>,
) {
  expect_true_forecast(after_inputs_without_rest(called, inputs))
}

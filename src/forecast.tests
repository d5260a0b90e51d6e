import ./performance { Performance }
import ./routine { Call }

fn Trampoline.run(edit self, ticks: Int) -> List<Transfer> {
  var transfers = List<Transfer>()
  for _ in 0..ticks {
    for who in Performer.all {
      if @move(who) is some(transfer) { transfers.push(transfer) }
    }
  }

  transfers
}

test "acrobats in their windows have nothing ahead" {
  expect Forecast.new(Trampoline.new()) == Forecast {}
}

test "the forecast names the ticks of the landing, the best push and the takeoff" {
  var trampoline = Trampoline.new()
  trampoline.toggle_rest(:jun)
  for _ in 0..each(0..=3) { _ = trampoline.step_on_wall(:jun) }
  contact = Forecast.new(trampoline).contacts[:jun]

  _ = trampoline.run(contact.landing - 1)
  expect trampoline.jun.pose is :in_air(_)
  _ = trampoline.run(1)
  expect trampoline.jun.pose is :on_bed(_)
  _ = trampoline.run(contact.bottom - contact.landing)
  expect trampoline.jun.push_strength() == 100
  _ = trampoline.run(contact.takeoff - contact.bottom - 1)
  expect trampoline.jun.pose is :on_bed(_)
  _ = trampoline.run(1)
  expect trampoline.jun.pose is :in_air(_)
}

test "the steal that's forecast for a drop is the one that happens" {
  var trampoline = Trampoline.new()
  trampoline.toggle_rest(:fay)
  _ = trampoline.run(40)
  expect Forecast.if_dropped(trampoline, :fay) is none
  forecast = Forecast.if_dropped(trampoline, :jun) else panic("Jun is resting")
  expect forecast.transfer?.to == :jun

  trampoline.toggle_rest(:jun)
  expect trampoline.run(forecast.contacts[:jun].takeoff).first() == forecast.transfer
}

test "the steal that's forecast is the one that happens while Jun is called" {
  var performance = Performance.new([Call { who: :jun, floor: 7 }])
  performance.toggle_rest(:fay)
  for _ in 0..10 { performance.tick() }
  performance.toggle_rest(:jun)
  forecast = Forecast.new(performance.trampoline)

  while performance.loans.is_empty() { performance.tick() }
  expect performance.loans[0].transfer == forecast.transfer
}

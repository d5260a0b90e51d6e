import ./units { one_floor, ticks_per_second }

// Moves one performer, and leaves the other where they are, until `is_done`.
fn Trampoline.move_until(edit self, who: Performer, is_done: fn(Acrobat) -> Bool) -> Int {
  var ticks = 0
  while not is_done(@acrobat(who)) {
    expect @move(who) is none
    ticks += 1
  }

  ticks
}

fn is_at_bottom(acrobat: Acrobat) -> Bool { acrobat.pose is :on_bed(false) and acrobat.is_rising }

// Bounces alone with the best pushes, and stops just before the next landing.
fn Trampoline.pump(edit self, who: Performer, pushes: Int) {
  for _ in 0..pushes {
    _ = @move_until(who, is_at_bottom)
    _ = @push(who)
  }

  _ = @move_until(who, now => now.pose is :in_air and not now.is_rising and now.height < 40_000)
}

// Both have built up a bounce of about four floors. `leader` then lands `lag_ms` ahead.
fn after_shared_landing(leader: Performer, lag_ms: Int) -> (Trampoline, List<Transfer>) {
  var trampoline = Trampoline.new(), transfers = List<Transfer>()
  for who in Performer.all { trampoline.pump(who, 4) }
  for tick in 0..ticks_per_second * 3 / 2 {
    for who in Performer.all {
      if who != leader and tick * 1000 < lag_ms * ticks_per_second { continue }
      if is_at_bottom(trampoline.acrobat(who)) { _ = trampoline.push(who) }
      if trampoline.move(who) is some(transfer) { transfers.push(transfer) }
    }
  }

  (trampoline, transfers)
}

test "a fall of one floor takes 0.7 seconds, and the bed returns it in 0.8" {
  var trampoline = Trampoline.new()
  expect 140 <= trampoline.move_until(:fay, now => now.pose is :on_bed(_)) <= 143
  expect 150 <= trampoline.move_until(:fay, now => now.pose is :in_air) <= 160
  expect trampoline.fay.bounce == 833_334
}

test "a push is weak at first touch and full at the bottom" {
  var early = Trampoline.new(), timely = Trampoline.new()
  _ = early.move_until(:fay, now => now.pose is :on_bed(_))
  _ = timely.move_until(:fay, is_at_bottom)
  expect early.push(:fay) == 25 and timely.push(:fay) == 100
}

test "there's one push for each landing, and none in the air" {
  var trampoline = Trampoline.new()
  for _ in 0..3 {
    expect trampoline.push(:jun) is none
    _ = trampoline.move_until(:jun, is_at_bottom)
    expect trampoline.push(:jun) is not none
    _ = trampoline.move(:jun)
    expect trampoline.push(:jun) is none
    _ = trampoline.move_until(:jun, now => now.pose is :in_air)
  }
}

test "alone, four pushes reach the fourth floor, and forty don't reach the fifth" {
  var trampoline = Trampoline.new()
  trampoline.pump(:fay, each(4, 40))
  expect trampoline.fay.bounce / one_floor == 4
}

test "landing just after the partner steals their bounce" {
  leader = each(Performer.all)
  (trampoline, transfers) = after_shared_landing(leader, each(100, 200, 300, 380))
  [transfer] = transfers else panic("expected one transfer")
  expect transfer.to == leader.partner() and transfer.amount > one_floor
  expect trampoline.acrobat(transfer.to).bounce > 5 * one_floor
  expect trampoline.acrobat(leader).bounce < 4 * one_floor
}

test "landing together moves next to nothing, and landing apart nothing at all" {
  expect after_shared_landing(:fay, 0).1.sum(transfer => transfer.amount) < one_floor / 10
  expect after_shared_landing(:fay, 900).1.is_empty()
}

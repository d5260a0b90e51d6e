import codec
import sim
import system { FakeDisk }
import tasks
import ./encore { show_after }
import ./records { Act, Outcome, time_of }
import ./routine { Routine }

with Fs, Disk, FileInfo, FileControl = FakeDisk.new()

const warm_up: Act = :routine(:warm_up)
const first_loan: Act = :routine(:first_loan)

fn records_of(finishes: [(Act, Outcome)]) -> Records {
  var records = Records.new()
  for (act, outcome) in finishes { _ = records.credit(act, outcome) }
  records
}

fn some_records() -> Records {
  records_of([
    (warm_up, time_of(3600)),
    (first_loan, time_of(6000, is_half_speed: true)),
    (:show(7), Outcome { ticks: 20_400, windows: 9, flying: 3, is_half_speed: false }),
  ])
}

test "a missing file has no records, and what's saved is there at the next start" {
  expect load("records") == Records.new() and Fs.files.is_empty()
  expect save("records", some_records()) == Records.new()
  expect load("records") == some_records()
}

test "a file from the first version that saved records still opens" {
  hex = "81381466c1355ac069ea84aa06db7d98df7df30019100e0003c1355ac0933d84aa06db"
    + "7d98df7df3001970170103c17b4b0784aa06db7d98df7df30319b04f00098d64d1ad"
  rest = codec.from_hex(hex) else panic("it isn't hex")
  Fs.files["records"] = concat(["Borrowed Bounce records\n", rest])
  expect load("records") == some_records()
}

test "a record for everything fits in the file" {
  longest = Outcome { ticks: 1 << 40, windows: 1000, flying: 1000, is_half_speed: true }
  acts = Routine.all.map(routine => Act.routine(routine))
    + List.filled_by(99, at => Act.show(show_after(1, at)))
  _ = save("records", records_of(acts.map(act => (act, longest))))
  expect load("records").best.size == 104 and Fs.files["records"].size < 4000
}

fn expect_untouched(contents: [u8]) {
  Fs.files["records"] = contents
  expect load("records") fails NotRecords {}
  expect save("records", some_records()) fails NotRecords {}
  expect Fs.files["records"] == contents
}

test "a file that's something else's, cut short, added to or changed in any bit is left untouched" {
  good = encode(some_records())
  expect_untouched("shopping list")
  expect_untouched(good + [0])
  for at in 0..good.size {
    expect_untouched(good[..at])
    for bit in 0..8 {
      var changed = copy good
      changed[at] ^= u8(1 << bit)
      expect_untouched(changed)
    }
  }
}

test "a full disk leaves the earlier records" {
  _ = save("records", some_records())
  Fs.free_bytes = 0
  expect save("records", records_of([(warm_up, time_of(3000))])) fails io.Error {
    reason: :full,
    ..,
  }

  expect load("records") == some_records()
}

test "losing power at any point of a save loses no earlier record" {
  _ = save("records", some_records())
  Disk.power_loss_after = each(0..12)
  _ = save("records", records_of([(warm_up, time_of(3000))])) catch _ { Records.new() }
  Disk.restart(each(0..10))

  var better = some_records()
  _ = better.credit(warm_up, time_of(3000))
  expect load("records") == some_records() or load("records") == better
}

test "copies that save at the same time keep each other's records, the better one winning" {
  finishes = [(warm_up, time_of(5000)), (warm_up, time_of(3600)), (first_loan, time_of(6000))]
  simulate(only: [], () => {
    _ = tasks.map(finishes, finish => save("records", records_of([finish])))
  })

  expect load("records") == records_of(finishes[1..])
}

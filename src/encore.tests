import crc

// Its calls begin Fay 2, Jun 3, Jun 4.
pub const show_17: Show = 17

fn first_calls(show: Show, count: Size) -> List<Call> {
  List.filled_by(count, at => call_at(show, at))
}

fn in_words(calls: [Call]) -> Text {
  calls.map(call => "{call.who.title} {call.floor}").join(", ")
}

fn every_show() -> List<Show> { List.filled_by(show_count, at => show_after(1, at)) }

test "the shows go around from 99 to 1, and back" {
  expect [show_after(1, 1), show_after(99, 1), show_after(1, -1)] == [2, 1, 99]
}

test "every show starts low, has each floor once in a set, and varies its floors and performers" {
  for show in every_show() {
    calls = first_calls(show, 300)
    expect calls[0].floor <= 4
    for set in calls.chunks(6) {
      expect set.map(call => call.floor).sorted() == [2, 3, 4, 5, 6, 7]
    }

    for at in 1..calls.size { expect calls[at].floor != calls[at - 1].floor }
    for at in 2..calls.size {
      expect calls[at - 2..=at].any(call => call.who != calls[at].who)
    }
  }
}

test "each set is freshly shuffled" {
  for show in every_show() {
    orders = first_calls(show, 120).chunks(6).map(set => set.map(call => call.floor))
    expect Set.of(orders).size >= 17
  }
}

test "no two shows share their first twelve calls" {
  expect Set.of(every_show().map(show => in_words(first_calls(show, 12)))).size == 99
}

// This would catch a new release of the random library that dealt them differently.
test "the calls are still those on which records were set" {
  expect in_words(first_calls(1, 6)) == "Fay 2, Jun 5, Fay 3, Jun 7, Jun 4, Fay 6"
  all = every_show().map(show => in_words(first_calls(show, 300))).join("\n")
  expect crc.crc32(0, all) == 1_183_485_400
}

test "both amounts shrink by a second after every twelve windows, down to nothing" {
  amounts = [1, 12, 13, 24, 25, 36, 37, 96, 97, 1000].map(
    nth => (bonus(nth - 1, true), bonus(nth - 1, false))
  )
  expect amounts == [(8, 3), (8, 3), (7, 2), (7, 2), (6, 1), (6, 1), (5, 0), (1, 0), (0, 0), (0, 0)]
}

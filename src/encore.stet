// The Encore's shows, whose calls never run out, and the time that they allow.
//
// Saved records were earned on these very calls, so a change here must leave them as they are.
import random
import ./routine { Call }
import ./trampoline { Performer }
import ./units { Floor }

const show_count = 99

pub type Show = Int where 1 <= it <= show_count

// Counts on from a show, or back, and around at the ends.
pub fn show_after(show: Show, offset: Int) -> Show { (show - 1 + offset).floor_mod(show_count) + 1 }

pub const opening_seconds = 60

pub type Bonus = Int where 0 <= it <= 8

// The seconds that a window adds, after this many have scored before it.
pub fn bonus(earlier: Size, is_flying: Bool) -> Bonus {
  max((if is_flying { 8 } else { 3 }) - earlier / 12, 0)
}

const set_size = 6
const highest_first_floor = 4

// A show's call at this position, counting from 0. It's given nothing else and can use no port, so
// it can't depend on how the show is played, or when.
pub fn call_at(show: Show, at: Size) -> Call uses nothing {
  Call { who: performer_at(show, at), floor: floors_of_set(show, at / set_size)[at % set_size] }
}

pub proof fn sets_have_every_floor(show: Show, set: Size, floor: Floor) {
  require set < 1 << 50, floor >= 2
  claim any at in 0..6 { call_at(show, 6 * set + at).floor == floor }

  prove every at in 0..6 {
    call_at(show, 6 * set + at).floor == floors_of_set(show, set)[at]
  }

  prove has_each_floor_once(floors_of_set(show, set))
}

pub proof fn starts_low(show: Show) { claim call_at(show, 0).floor <= 4 }

pub proof fn calls_vary(show: Show, at: Size) {
  require at < 1 << 50
  claim call_at(show, at).floor != call_at(show, at + 1).floor
  claim not (call_at(show, at).who == call_at(show, at + 1).who
    and call_at(show, at).who == call_at(show, at + 2).who)
}

// Each pair of calls names both performers, so neither comes three times running. The pairs draw
// on the show's odd random streams, and the sets on its even ones.
fn performer_at(show: Show, at: Size) -> Performer {
  var rng = random.stream(show, at / 2 * 2 + 1)
  if rng.below(2) == at % 2 { :fay } else { :jun }
}

// A floor that can't open the set changes places with the first that can. That's never the last, so
// each set can be dealt without dealing all of those before it.
fn floors_of_set(show: Show, set: Size) -> [Floor; set_size] {
  claim has_each_floor_once(result) and result[5] == shuffled(show, set)[5]
  claim if set == 0 { result[0] <= 4 } else { result[0] != shuffled(show, set - 1)[5] }

  var floors = shuffled(show, set)
  opener = if set == 0 {
    floors.find_where(floor => floor <= highest_first_floor)
  } else {
    previous = shuffled(show, set - 1)[set_size - 1]
    floors.find_where(floor => floor != previous)
  }

  floors.swap(0, opener else panic("every set has a floor that can open it"))
  floors
}

fn shuffled(show: Show, set: Size) -> [Floor; set_size] {
  claim has_each_floor_once(result)

  var floors: [Floor; set_size] = [2, 3, 4, 5, 6, 7], rng = random.stream(show, set * 2)
  rng.shuffle(edit floors)
  floors
}

spec fn has_each_floor_once(floors: [Floor; set_size]) -> Bool {
  (every floor in 2..=7 {
    any at in 0..6 { floors[at] == floor }
  })
    and every later in 0..6 {
      every earlier in 0..later { floors[earlier] != floors[later] }
    }
}

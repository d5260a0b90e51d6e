// The routines, each of which calls for windows in order.
import ./trampoline { Performer }
import ./units { Floor, ticks_per_second }

pub data Call { who: Performer, floor: Floor }

pub table Routine | title: Str        | par_seconds: Int {
  warm_up         | "Warm-up"         | 24
  first_loan      | "First Loan"      | 32
  seesaw          | "Seesaw"          | 70
  ladder          | "The Ladder"      | 60
  top_of_the_bill | "Top of the Bill" | 82
}

pub fn Routine.par_ticks(self) -> Int { @par_seconds * ticks_per_second }

// Three for par, two for up to half as long again, and one for finishing.
pub fn Routine.stars(self, ticks: Int) -> Int {
  if ticks <= @par_ticks() { 3 } else if ticks <= @par_ticks() * 3 / 2 { 2 } else { 1 }
}

expect [24, 25, 36, 37].map(seconds => Routine.warm_up.stars(seconds * ticks_per_second))
  == [3, 2, 2, 1]

expect [24, 36].map(seconds => Routine.warm_up.stars(seconds * ticks_per_second + 1)) == [2, 1]

pub fn Routine.calls(self) -> List<Call> {
  match self {
    :warm_up => [fay(2), jun(3), fay(4)]
    :first_loan => [fay(4), jun(4), jun(5)]
    :seesaw => [fay(5), jun(5), fay(6), jun(6)]
    :ladder => [jun(3), fay(4), jun(5), fay(6), jun(7)]
    :top_of_the_bill => [fay(6), jun(2), fay(7), jun(6), fay(3), jun(7)]
  }
}

fn fay(floor: Floor) -> Call { Call { who: :fay, floor } }
fn jun(floor: Floor) -> Call { Call { who: :jun, floor } }

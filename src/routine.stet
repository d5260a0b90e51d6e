// The routines, each of which calls for windows in order.
import ./trampoline { Performer }
import ./units { Floor }

pub data Call { who: Performer, floor: Floor }

pub table Routine | title: Str {
  warm_up         | "Warm-up"
  first_loan      | "First Loan"
  seesaw          | "Seesaw"
  ladder          | "The Ladder"
  top_of_the_bill | "Top of the Bill"
}

pub fn Routine.calls(self) -> List<Call> {
  match self {
    :warm_up => [fay(2), jun(3), fay(4)]
    :first_loan => [fay(4), jun(4), jun(5)]
    :seesaw => [fay(5), jun(5), fay(6), jun(6)]
    :ladder => [jun(3), fay(4), jun(5), fay(6), jun(7)]
    :top_of_the_bill => [fay(6), jun(2), fay(7), jun(7), fay(3), jun(6)]
  }
}

fn fay(floor: Floor) -> Call { Call { who: :fay, floor } }
fn jun(floor: Floor) -> Call { Call { who: :jun, floor } }

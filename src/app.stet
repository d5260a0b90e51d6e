// The state of the game, and what the player can do to it.
import ./acrobat { Strength }
import ./performance { Performance }
import ./routine { Routine }
import ./trampoline { Performer }
import ./units { one_floor, ticks_per_second }

pub const frame_time = 20ms
const ticks_per_frame = ticks_per_second / 50

const cheer_ticks = ticks_per_second * 3 / 2

pub data Push { strength: Strength, tick: Int }

pub type App {
  pub readonly routine: Routine,
  pub readonly performance: Performance,
  pub readonly last_pushes: Map<Performer, Push> = Map(),
  last_score_tick: Int? = none,
}

pub fn App.new() -> App {
  App { routine: :warm_up, performance: Performance.new(Routine.warm_up.calls()) }
}

pub fn App.push(edit self, who: Performer) {
  strength = @performance.push(who) else return
  @last_pushes[who] = Push { strength, tick: @performance.ticks }
}

pub fn App.step_on_wall(edit self, who: Performer) { _ = @performance.step_on_wall(who) }

pub fn App.toggle_rest(edit self, who: Performer) { @performance.toggle_rest(who) }

pub fn App.advance_frame(edit self) {
  score = @performance.score
  for _ in 0..ticks_per_frame { @performance.tick() }
  if @performance.score > score { @last_score_tick = @performance.ticks }
}

// The neighbors cheer a window that scores, and a big steal.
pub fn App.is_crowd_cheering(self) -> Bool {
  since = @performance.ticks - cheer_ticks
  (@last_score_tick is some(tick) and tick > since)
    or (@performance.loans.last() is some(loan)
      and loan.tick > since
      and loan.transfer.amount > one_floor)
}

// The state of the game, and what the player can do to it.
import ./acrobat { Strength }
import ./encore { Show, show_after }
import ./performance { Performance }
import ./routine { Routine, Time }
import ./trampoline { Performer }
import ./units { one_floor, ticks_per_second }

pub const frame_time = 20ms
const ticks_per_frame = ticks_per_second / 50

const cheer_ticks = ticks_per_second * 3 / 2

pub data Push { strength: Strength, tick: Int }

// The chart can be reviewed during a pause and after the finish. That screen holds the
// position of the transfer that's selected.
pub type Screen = menu | playing | reviewing(Size?)

pub type App {
  pub readonly screen: Screen = :menu,
  // The menu's chosen row, or none for the Encore's.
  pub readonly routine: Routine?,
  // The Encore's show, which stays chosen while another row is.
  pub readonly show: Show = 1,
  pub readonly performance: Performance,
  pub readonly is_half_speed: Bool = false,
  pub readonly best_times: Map<Routine, Time> = Map(),
  pub readonly last_pushes: Map<Performer, Push> = Map(),
  has_run_at_half_speed: Bool = false,
}
  // No best time is ever lost, or replaced by a worse one.
  claim every method {
    every routine, was in old @best_times {
      @best_times.get(routine) is some(now) and is_as_good(now, was)
    }
  }
  claim every method except [advance_frame] { @best_times == old @best_times }
  // Switching speed neither marks a run nor clears its mark, and no key moves its clock.
  claim every method except [start, advance_frame] { @time() == (old self).time() }

// At the same speed it's no slower. Otherwise, it's the one at full speed.
spec fn is_as_good(time: Time, other: Time) -> Bool {
  if time.is_half_speed == other.is_half_speed {
    time.ticks <= other.ticks
  } else {
    other.is_half_speed
  }
}

pub fn App.new() -> App {
  claim result.best_times.is_empty() and not result.time().is_half_speed

  App { routine: :warm_up, performance: Performance.new(Routine.warm_up.calls()) }
}

pub fn App.open_menu(edit self) { @screen = :menu }

// Moves down the menu, or up it, and around at its ends. The Encore comes after the routines.
pub fn App.choose_row(edit self, offset: Int) {
  row = if @routine is some(routine) { Int(routine) } else { Routine.all.size }
  @routine = Routine.all.get((row + offset).floor_mod(Routine.all.size + 1))
}

pub fn App.choose_show(edit self, offset: Int) {
  if @routine is none { @show = show_after(@show, offset) }
}

// Chooses what comes after a finish: the next row, or in the Encore the next show.
pub fn App.choose_next(edit self) {
  if @routine is none { @choose_show(1) } else { @choose_row(1) }
}

pub fn App.start(edit self) {
  claim match @routine {
    some(routine) => @performance.calls is :listed(calls) and calls == routine.calls()
    none => @performance.calls == :show(@show)
  }

  claim @performance.score == 0 and @performance.ticks == 0 and not @time().is_half_speed

  @screen = :playing
  @performance = match @routine {
    some(routine) => Performance.new(routine.calls())
    none => Performance.of_show(@show)
  }

  @last_pushes.clear()
  @has_run_at_half_speed = false
}

pub fn App.time(self) -> Time {
  claim result.ticks == @performance.ticks

  Time { ticks: @performance.ticks, is_half_speed: @has_run_at_half_speed }
}

pub fn App.pause(edit self) { @screen = :reviewing(none) }

pub fn App.resume(edit self) {
  if not @performance.is_finished() { @screen = :playing }
}

pub fn App.toggle_speed(edit self) { @is_half_speed = not @is_half_speed }

// Moves to a later transfer or an earlier one, and around at the ends.
pub fn App.select_transfer(edit self, offset: Int) {
  count = @performance.loans.size
  if count == 0 { return }
  from = if @selected_transfer() is some(at) { at } else if offset < 0 { count } else { -1 }
  @screen = :reviewing((from + offset).floor_mod(count))
}

pub fn App.selected_transfer(self) -> Size? {
  if @screen is :reviewing(selected) { selected } else { none }
}

pub fn App.push(edit self, who: Performer) {
  strength = @performance.push(who) else return
  @last_pushes[who] = Push { strength, tick: @performance.ticks }
}

pub fn App.step_on_wall(edit self, who: Performer) { _ = @performance.step_on_wall(who) }

pub fn App.toggle_rest(edit self, who: Performer) { @performance.toggle_rest(who) }

pub fn App.advance_frame(edit self) {
  // A run is a half-speed run exactly once its clock has advanced at half speed.
  claim @time().is_half_speed
    == ((old self).time().is_half_speed
      or (old @is_half_speed) and @performance.ticks != old @performance.ticks)

  // A finish is the routine's best time unless there's one as good. Nothing else sets a time.
  claim every routine: Routine {
    was = (old @best_times).get(routine)
    is_record = routine == old @routine
      and @performance.is_finished()
      and not (was is some(best) and is_as_good(best, @time()))
    @best_times.get(routine) == if is_record { some(@time()) } else { was }
  }

  // A half-speed run never sets a full-speed time, and never replaces one.
  claim if @time().is_half_speed {
    every routine: Routine {
      full_speed_ticks(@best_times.get(routine)) == full_speed_ticks((old @best_times).get(routine))
    }
  }

  ticks_before = @performance.ticks
  ticks = if @is_half_speed { ticks_per_frame / 2 } else { ticks_per_frame }
  for _ in 0..ticks { @performance.tick() }
  if @is_half_speed and @performance.ticks > ticks_before { @has_run_at_half_speed = true }
  if @performance.is_finished() {
    if @routine is some(routine) {
      time = @time()
      edit best = @best_times.get_or_insert(routine, time)
      if time.beats(best) { best = time }
    }

    @screen = :reviewing(none)
  }
}

spec fn full_speed_ticks(best: Time?) -> Int? {
  if best is some(time) and not time.is_half_speed { time.ticks } else { none }
}

// The neighbors cheer a window that scores, and a big steal.
pub fn App.is_crowd_cheering(self) -> Bool {
  since = @performance.ticks - cheer_ticks
  (@performance.windows.last() is some(window) and window.tick > since)
    or (@performance.loans.last() is some(loan)
      and loan.tick > since
      and loan.transfer.amount > one_floor)
}

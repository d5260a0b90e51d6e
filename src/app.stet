// The state of the game, and what the player can do to it.
import ./acrobat { Strength }
import ./encore { Show, show_after }
import ./performance { Performance }
import ./record_file
import ./records { Act, Outcome, Records, has_as_good, keeps_all }
import ./routine { Routine }
import ./trampoline { Performer }
import ./units { one_floor, ticks_per_frame, ticks_per_second }

pub const frame_time = 20ms

const cheer_ticks = ticks_per_second * 3 / 2

// A push as the status line reports it, with when its key was pressed.
pub data PushCaption { strength: Strength, tick: Int }

// The chart can be reviewed during a pause and after the finish. That screen holds the
// position of the transfer that's selected.
pub type Screen = menu | playing | reviewing(Size?)

pub type App {
  pub readonly screen: Screen = :menu,
  // The menu's chosen row. It has one for each routine, and then the Encore's.
  menu_row: Size = 0,
  // The show in the Encore's row, which stays there while another row is chosen.
  pub readonly encore_show: Show = 1,
  pub readonly performance: Performance,
  pub readonly is_half_speed: Bool = false,
  pub readonly records: Records,
  // Whether this run has finished, and set a record.
  pub readonly is_new_record: Bool = false,
  // This is false if the last try at reading or saving the records failed.
  pub readonly is_saving_records: Bool = true,
  // This is none if there's nowhere to keep them.
  records_file: Path?,
  pub readonly last_pushes: Map<Performer, PushCaption> = Map(),
  has_run_at_half_speed: Bool = false,
}
  // No record is ever lost, or replaced by a worse one.
  claim every method { keeps_all(old @records, @records) }
  claim every method except [toggle_rest, advance_frame, finish, load_records, save_records] {
    @records == old @records
  }
  // Switching speed neither marks a run nor clears its mark, and no key moves its clock.
  claim every method except [start, toggle_rest, advance_frame] {
    @outcome() == (old self).outcome()
  }

pub fn App.new(take records_file: Path?) -> App {
  claim result.records.best.is_empty() and not result.outcome().is_half_speed

  App { performance: Performance.new(:routine(:warm_up)), records: Records.new(), records_file }
}

pub fn App.load_records(edit self) {
  @is_saving_records = false
  file = @records_file else return
  saved = record_file.load(file) catch _ { return }
  @records.merge(saved)
  @is_saving_records = true
}

// Saves the record that a finish has set, along with any that couldn't be saved before.
pub fn App.save_records(edit self) {
  // The player is warned unless a new record has been saved.
  claim if (old @is_new_record) and @is_saving_records { record_file.save returned _ }

  if @is_saving_records and not @is_new_record { return }
  @is_saving_records = false
  file = @records_file else return
  saved = record_file.save(file, @records) catch _ { return }

  // Another copy of the game may have done as well since this one last looked.
  @is_new_record = @is_new_record and saved.is_beaten_by(@performance.act, @outcome())
  @records.merge(saved)
  @is_saving_records = true
}

pub fn App.open_menu(edit self) { @screen = :menu }

// What the menu would start. What's being played is the performance's `act`.
pub fn App.chosen_act(self) -> Act {
  if Routine.all.get(@menu_row) is some(routine) { :routine(routine) } else { :show(@encore_show) }
}

// Moves down the menu, or up it, and around at its ends.
pub fn App.choose_row(edit self, offset: Int) {
  @menu_row = (@menu_row + offset).floor_mod(Routine.all.size + 1)
}

pub fn App.choose_show(edit self, offset: Int) {
  if @chosen_act() is :show(show) { @encore_show = show_after(show, offset) }
}

// Chooses what comes after a finish: the next row, or in the Encore the next show.
pub fn App.choose_next(edit self) {
  if @chosen_act() is :show(_) { @choose_show(1) } else { @choose_row(1) }
}

pub fn App.start(edit self) {
  claim @performance.act == @chosen_act()
  claim if @chosen_act() is :routine(routine) { @performance.listed_calls == routine.calls() }
  claim @performance.score() == 0 and @performance.ticks == 0 and not @outcome().is_half_speed
  claim not @is_new_record

  @screen = :playing
  @performance = Performance.new(@chosen_act())
  @last_pushes.clear()
  @has_run_at_half_speed = false
  @is_new_record = false
}

pub fn App.outcome(self) -> Outcome {
  claim result.ticks == @performance.ticks and result.windows == @performance.score()
  claim result.flying == @performance.windows.count(window => window.is_flying)

  Outcome {
    ticks: @performance.ticks,
    windows: @performance.score(),
    flying: @performance.flying_count(),
    is_half_speed: @has_run_at_half_speed,
  }
}

pub fn App.pause(edit self) { @screen = :reviewing(none) }

pub fn App.resume(edit self) {
  if not @performance.is_finished() { @screen = :playing }
}

pub fn App.toggle_speed(edit self) { @is_half_speed = not @is_half_speed }

// Moves to a later transfer or an earlier one, and around at the ends.
pub fn App.select_transfer(edit self, offset: Int) {
  count = @performance.transfers.size
  if count == 0 { return }
  from = if @selected_transfer() is some(at) { at } else if offset < 0 { count } else { -1 }
  @screen = :reviewing((from + offset).floor_mod(count))
}

pub fn App.selected_transfer(self) -> Size? {
  if @screen is :reviewing(selected) { selected } else { none }
}

pub fn App.push(edit self, who: Performer) {
  strength = @performance.push(who) else return
  @last_pushes[who] = PushCaption { strength, tick: @performance.ticks }
}

pub fn App.step_on_wall(edit self, who: Performer) { _ = @performance.step_on_wall(who) }

pub fn App.toggle_rest(edit self, who: Performer) {
  // A late catch can score, but it neither moves the clock nor changes the mark of half speed.
  claim @outcome().ticks == (old self).outcome().ticks
  claim @outcome().is_half_speed == (old self).outcome().is_half_speed
  claim credits_only_a_finish(old self, self)
  claim keeps_full_speed_records(old self, self)

  if @performance.is_finished() { return }
  @performance.toggle_rest(who)
  if @performance.is_finished() { @finish() }
}

pub fn App.advance_frame(edit self) {
  // A run is a half-speed run exactly once its clock has advanced at half speed.
  claim @outcome().is_half_speed
    == ((old self).outcome().is_half_speed
      or (old @is_half_speed) and @performance.ticks != old @performance.ticks)

  claim credits_only_a_finish(old self, self)
  claim keeps_full_speed_records(old self, self)

  if @performance.is_finished() { return }
  ticks_before = @performance.ticks
  ticks = if @is_half_speed { ticks_per_frame / 2 } else { ticks_per_frame }
  for _ in 0..ticks { @performance.tick() }
  if @is_half_speed and @performance.ticks > ticks_before { @has_run_at_half_speed = true }
  if @performance.is_finished() { @finish() }
}

fn App.finish(edit self) {
  @is_new_record = @performance.score() > 0 and @records.credit(@performance.act, @outcome())
  @screen = :reviewing(none)
}

// A finish with a window sets the record unless there's one as good. Nothing else sets one.
spec fn credits_only_a_finish(was: App, now: App) -> Bool {
  is_finish = finishes(was.performance, now.performance)
  is_record =
    now.performance.score() > 0 and not has_as_good(was.records, now.performance.act, now.outcome())
  now.is_new_record == (if is_finish { is_record } else { was.is_new_record }) and every act: Act {
    now.records.best.get(act)
      == if is_finish and is_record and act == now.performance.act {
        some(now.outcome())
      } else {
        was.records.best.get(act)
      }
  }
}

// A half-speed run never sets a full-speed record, and never replaces one.
spec fn keeps_full_speed_records(was: App, now: App) -> Bool {
  not now.outcome().is_half_speed or every act: Act {
    at_full_speed(now.records.best.get(act)) == at_full_speed(was.records.best.get(act))
  }
}

spec fn finishes(was: Performance, now: Performance) -> Bool {
  not was.is_finished() and now.is_finished()
}

spec fn at_full_speed(best: Outcome?) -> Outcome? {
  if best is some(outcome) and not outcome.is_half_speed { outcome } else { none }
}

// The neighbors cheer a window that scores, and a big steal.
pub fn App.is_crowd_cheering(self) -> Bool {
  since = @performance.ticks - cheer_ticks
  (@performance.windows.last() is some(window) and window.tick > since)
    or (@performance.transfers.last() is some(timed)
      and timed.tick > since
      and timed.transfer.amount > one_floor)
}

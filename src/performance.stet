// One attempt at a routine or a show: the trampoline, the score, and the history that the chart
// draws.
import ./acrobat { Strength, bounce_due }
import ./encore { Bonus }
import ./records { Act }
import ./routine { Call }
import ./trampoline { Performer, Trampoline, Transfer, keeps_moving, tells_of_tick }
import ./units { ticks_per_second }

pub const ticks_per_sample = ticks_per_second / 8

pub data Heights { fay: Int, jun: Int }

pub fn Heights.of_performer(self, who: Performer) -> Int {
  if who is :fay { @fay } else { @jun }
}

// A transfer in the history, with when it was settled.
pub data TimedTransfer { transfer: Transfer, tick: Int }

// A call that was answered, and when. The bonus is what it adds to a show's countdown.
pub data Window { call: Call, tick: Int, is_flying: Bool, bonus: Bonus }

// The window at this position, counting from 0.
fn Window.new(at: Size, call: Call, tick: Int, is_flying: Bool) -> Window {
  Window { call, tick, is_flying, bonus: encore.bonus(at, is_flying) }
}

pub type Performance {
  // A routine ends with its last call. A show's calls never run out, and it ends when its time
  // does.
  pub readonly act: Act,
  // A routine's calls. A show lists none, since each is dealt when it's asked for.
  pub readonly listed_calls: List<Call>,
  // The calls that have been answered, from the first.
  pub readonly windows: List<Window> = [],
  // Whether somebody has come to rest without scoring since the last window, or since the start.
  pub readonly is_spoiled: Bool = false,
  // A rest at this very tick that hasn't scored, which `judge` keeps in case the partner's follows.
  unscored_rest: Call? = none,
  pub readonly trampoline: Trampoline,
  pub readonly ticks: Int = 0,
  // Sample n was taken at tick n * `ticks_per_sample`.
  pub readonly samples: List<Heights> = [],
  pub readonly transfers: List<TimedTransfer> = [],
}
  claim if @act is :routine(_) { @windows.size <= @listed_calls.size }
  // Each window is worth exactly its amount, and a show never runs past the time that it has
  // earned.
  claim every at, window in @windows { window.bonus == seconds_due(at + 1, window.is_flying) }
  claim if @act is :show(_) { @ticks <= ticks_earned(@windows) }
  // A window comes in time without the help of its own bonus.
  claim if @act is :show(_) and @windows.last() is some(window) {
    window.tick <= ticks_earned(@windows) - window.bonus * ticks_per_second
  }
  claim every window in @windows { window.tick <= @ticks }
  // An instant at which a window scores spoils nothing, and any other with a rest does.
  claim if @is_spoiled { not has_just_scored(@windows, @ticks) } else { @unscored_rest is none }
  // The history accounts for all that each of them has borrowed.
  claim total_to(:fay, @transfers) == @trampoline.fay.borrowed
  claim total_to(:jun, @transfers) == @trampoline.jun.borrowed
  // No sample is missed, and the transfers are in order of time, which is how the chart finds them.
  claim @ticks >= 0 and @samples.size == @ticks.ceil_div(ticks_per_sample)
  claim is_in_order(@transfers) and every timed in @transfers { 0 <= timed.tick <= @ticks }
  // The history is only ever added to.
  claim every method {
    (old @samples).is_prefix_of(@samples) and (old @transfers).is_prefix_of(@transfers)
  }
  claim every method except [toggle_rest, judge] { (old @windows).is_prefix_of(@windows) }
  // A window stays as it scored, except that it can stop being flying before the clock has moved.
  claim every method {
    (old @windows).size <= @windows.size and every at, was in old @windows {
      @windows[at] == was
        or was.tick == @ticks
          and @windows[at].tick == was.tick
          and @windows[at].call == was.call
          and not @windows[at].is_flying
    }
  }
  // Time passing never pushes for the player.
  claim every method except [push] {
    bounce_due(@trampoline.fay) + bounce_due(@trampoline.jun)
      <= bounce_due(old @trampoline.fay) + bounce_due(old @trampoline.jun)
  }
  // A push or a wall step never scores or spoils a window, and nothing changes the calls.
  claim every method except [tick, toggle_rest, judge, add_window] {
    @score() == old @score()
      and @is_spoiled == old @is_spoiled
      and @unscored_rest == old @unscored_rest
  }
  claim every method { @act == old @act and @listed_calls == old @listed_calls }

spec fn has_just_scored(windows: [Window], now: Int) -> Bool {
  windows.last() is some(window) and window.tick == now
}

// What the nth window of a show adds.
spec fn seconds_due(nth: Int, is_flying: Bool) -> Int {
  shrinkage = (nth - 1) / 12
  if is_flying { 8 - min(shrinkage, 8) } else { 3 - min(shrinkage, 3) }
}

spec fn ticks_earned(windows: [Window]) -> Int {
  (60 + windows.sum(window => window.bonus)) * ticks_per_second
}

spec fn total_to(who: Performer, transfers: [TimedTransfer]) -> Int {
  transfers.sum(timed => if timed.transfer.to == who { timed.transfer.amount } else { 0 })
}

pub spec fn is_in_order(transfers: [TimedTransfer]) -> Bool {
  every later in 0..transfers.size {
    every earlier in 0..later { transfers[earlier].tick <= transfers[later].tick }
  }
}

pub fn Performance.new(act: Act) -> Performance {
  claim result.act == act and result.score() == 0 and not result.is_spoiled
  claim match act {
    :routine(routine) => result.listed_calls == routine.calls()
    :show(_) => result.ticks_left() == 60 * ticks_per_second
  }

  listed_calls: List<Call> = if act is :routine(routine) { routine.calls() } else { [] }
  Performance { act, listed_calls, trampoline: Trampoline.new() }
}

pub fn Performance.score(self) -> Size { @windows.size }

// The call at this position, counting from 0, or none past the end of a routine.
pub fn Performance.call_at(self, at: Size) -> Call? {
  claim match @act {
    :routine(_) => result == @listed_calls.get(at)
    :show(show) => result == encore.call_at(show, at)
  }

  match @act {
    :routine(_) => @listed_calls.get(at)
    :show(show) => encore.call_at(show, at)
  }
}

// The window that's called now, or none once it's all over.
pub fn Performance.call(self) -> Call? {
  if @is_finished() { none } else { @call_at(@score()) }
}

pub fn Performance.is_finished(self) -> Bool {
  // A routine can't be failed, and a show neither ends early nor runs on.
  claim result == match @act {
    :routine(_) => @score() == @listed_calls.size
    :show(_) => @ticks == ticks_earned(@windows)
  }

  if @act is :routine(_) { @score() == @listed_calls.size } else { @ticks_left() == 0 }
}

// A show's countdown. A routine has none.
pub fn Performance.ticks_left(self) -> Int? {
  // Time comes only from the windows that have scored, once from each.
  claim match @act {
    :routine(_) => result is none
    :show(_) => result is some(left) and left == ticks_earned(@windows) - @ticks and left >= 0
  }

  if @act is :routine(_) { return none }
  (encore.opening_seconds + @windows.sum(window => Int(window.bonus))) * ticks_per_second - @ticks
}

pub fn Performance.flying_count(self) -> Size { @windows.count(window => window.is_flying) }

// The clock starts when somebody first leaves a window.
pub fn Performance.has_started(self) -> Bool {
  @ticks > 0 or Performer.all.any(who => not @trampoline.acrobat(who).is_resting())
}

pub fn Performance.push(edit self, who: Performer) -> Strength? { @trampoline.push(who) }

pub fn Performance.step_on_wall(edit self, who: Performer) -> Bool { @trampoline.step_on_wall(who) }

// A late catch is judged at once, so this can finish a routine.
pub fn Performance.toggle_rest(edit self, who: Performer) {
  claim @ticks == old @ticks
  claim if (old self).is_finished() { identical(self, old self) }

  // Only a press that catches a window changes the score.
  claim if not comes_to_rest(who, old @trampoline, @trampoline) {
    @windows == old @windows
      and @is_spoiled == old @is_spoiled
      and @unscored_rest == old @unscored_rest
  }

  // The catch scores exactly if it's called. A rest of that same instant then does if it's next.
  claim if @call_at(old @score()) is some(next) and arrives(next, old @trampoline, @trampoline) {
    is_followed = (old @unscored_rest) is some(rest) and @call_at(old @score() + 1) == rest
    @score() == old @score() + if is_followed { 2 } else { 1 }
  } else {
    @score() == old @score()
  }

  claim every at in old @score()..@score() {
    @call_at(at) == @windows[at].call and @windows[at].tick == @ticks
  }

  // It's flying exactly if the partner isn't resting, hasn't just scored, and no rest has spoiled
  // it.
  claim every window in @windows[old @score()..] {
    window.is_flying
      == (not old @is_spoiled
        and not @trampoline.acrobat(who.partner()).is_resting()
        and not has_just_scored(old @windows, @ticks))
  }

  // It spoils the window unless one scores at that instant, and then that one can't be flying.
  claim if comes_to_rest(who, old @trampoline, @trampoline) {
    if has_just_scored(old @windows, @ticks) {
      not @is_spoiled and not @windows[old @score() - 1].is_flying
    } else {
      @is_spoiled == (@score() == old @score()) and (old @windows).is_prefix_of(@windows)
    }
  }

  claim if comes_to_rest(who, old @trampoline, @trampoline) {
    if @unscored_rest is some(rest) {
      arrives(rest, old @trampoline, @trampoline)
    } else {
      not @is_spoiled
    }
  }

  if @is_finished() { return }
  was = @trampoline
  @trampoline.toggle_rest(who)
  if @arrival(who, was) is some(rest) { @judge(rest) }
}

pub fn Performance.tick(edit self) {
  // Whatever is scored was next to be called, and has its named performer newly sitting in it.
  claim @score() >= old @score()
  claim every at in old @score()..@score() {
    @call_at(at) == @windows[at].call
      and arrives(@windows[at].call, old @trampoline, @trampoline)
      and @windows[at].tick == @ticks
  }

  // An arrival in the called window always scores, even at a show's last instant, and only once.
  claim if @call_at(@score()) is some(next) and arrives(next, old @trampoline, @trampoline) {
    any at in old @score()..@score() { @windows[at].call.who == next.who }
  }

  claim every at in old @score()..@score() {
    every earlier in old @score()..at { @windows[earlier].call.who != @windows[at].call.who }
  }

  // A window is flying exactly if the partner isn't resting, and no rest has spoiled it.
  claim every window in @windows[old @score()..] {
    window.is_flying
      == (not old @is_spoiled and not @trampoline.acrobat(window.call.who.partner()).is_resting())
  }

  // A rest spoils the window unless one scores at that instant, and only a score clears that.
  claim @is_spoiled
    == (@score() == old @score()
      and (old @is_spoiled
        or not (old @trampoline.fay).is_resting() and @trampoline.fay.is_resting()
        or not (old @trampoline.jun).is_resting() and @trampoline.jun.is_resting()))

  // A rest that hasn't scored is remembered for the rest of its instant, and no longer.
  claim if @ticks > old @ticks {
    match @unscored_rest {
      some(rest) => arrives(rest, old @trampoline, @trampoline) and @score() == old @score()
      none => @score() > old @score()
        or not (comes_to_rest(:fay, old @trampoline, @trampoline)
          or comes_to_rest(:jun, old @trampoline, @trampoline))
    }
  }

  // A new sample has each acrobat's own height.
  claim every at in (old @samples).size..@samples.size {
    @samples[at].of_performer(:fay) == old @trampoline.fay.height
      and @samples[at].of_performer(:jun) == old @trampoline.jun.height
  }

  // Nothing stands still until it's over, and nothing scores or moves after that.
  claim if (old self).is_finished() {
    identical(self, old self)
  } else {
    keeps_moving(old @trampoline, @trampoline)
      and @ticks == old @ticks + if (old self).has_started() { 1 } else { 0 }
  }

  if not @has_started() or @is_finished() { return }
  if @ticks % ticks_per_sample == 0 {
    @samples.push(Heights { fay: @trampoline.fay.height, jun: @trampoline.jun.height })
  }

  @ticks += 1
  @unscored_rest = none

  was = @trampoline
  @move_acrobats()
  if @arrival(:fay, was) is some(rest) { @judge(rest) }
  if @arrival(:jun, was) is some(rest) { @judge(rest) }
}

fn Performance.move_acrobats(edit self) {
  // Each transfer is in the history once, with who gained, when, and from what bounce to what.
  claim @transfers.size <= (old @transfers).size + 1
  claim every timed in @transfers[(old @transfers).size..] {
    timed.tick == @ticks and tells_of_tick(timed.transfer, old @trampoline, @trampoline)
  }

  if @trampoline.tick() is some(transfer) {
    @transfers.push(TimedTransfer { transfer, tick: @ticks })
  }
}

// Scores a rest that has just happened, or has it spoil the window.
//
// Two rests at one instant come here one after the other, from a tick or from a late catch, and
// their order must make no difference. The one that's called counts as first, and the other scores
// too if it's called next. Neither window is flying, and the instant spoils the window only if
// neither scores. So the second rest may have to undo what was made of the first.
fn Performance.judge(edit self, rest: Call) {
  // This can't ask `call`, which is already none at a show's last instant.
  is_called = @call_at(@score()) == rest
  if @windows.last() is some(partners) and partners.tick == @ticks {
    // The partner has scored at this instant. That window isn't flying after all.
    at = @score() - 1
    @windows[at] = Window.new(at, partners.call, @ticks, is_flying: false)
    if is_called { @add_window(rest, is_flying: false) }
  } else if is_called {
    // If the partner's rest came at this instant, it spoiled nothing after all, and may be next.
    partners_rest = @unscored_rest.take()
    is_partner_resting = @trampoline.acrobat(rest.who.partner()).is_resting()
    @add_window(rest, is_flying: not (@is_spoiled or is_partner_resting))
    if partners_rest is some(next) and @call_at(@score()) == next {
      @add_window(next, is_flying: false)
    }
  } else {
    // This spoils the window, unless the partner scores before the clock has moved.
    @is_spoiled = true
    @unscored_rest = rest
  }
}

fn Performance.add_window(edit self, call: Call, is_flying: Bool) {
  proved require @call_at(@score()) == call and @unscored_rest is none

  @windows.push(Window.new(@score(), call, @ticks, is_flying))
  @is_spoiled = false
}

// The call that this performer would answer, if they have just come to rest.
fn Performance.arrival(self, who: Performer, was: Trampoline) -> Call? {
  if not was.acrobat(who).is_resting() and @trampoline.acrobat(who).pose is :resting(floor) {
    Call { who, floor }
  } else {
    none
  }
}

spec fn comes_to_rest(who: Performer, was: Trampoline, now: Trampoline) -> Bool {
  not was.acrobat(who).is_resting() and now.acrobat(who).is_resting()
}

spec fn arrives(call: Call, was: Trampoline, now: Trampoline) -> Bool {
  is_answered(call, now) and not is_answered(call, was)
}

spec fn is_answered(call: Call, trampoline: Trampoline) -> Bool {
  acrobat = if call.who is :fay { trampoline.fay } else { trampoline.jun }
  acrobat.pose is :resting(floor) and floor == call.floor
}

import ./acrobat { Acrobat }
import ./performance as performances
import ./routine { Call }
import ./trampoline { is_at_bottom }

// Has these performers come to rest in the next tick.
pub fn stage_rests(edit app: App, rests: [Call]) {
  performances.stage_rests(edit app.performance, rests)
}

pub fn place(edit app: App, who: Performer, acrobat: Acrobat) {
  performances.place(edit app.performance, who, acrobat)
}

pub fn drop_both(edit app: App) { performances.drop_both(edit app.performance) }

// Moves the clock on by less than a frame.
pub fn tick(edit app: App) { app.performance.tick() }

// Presses whichever key takes this performer toward the window.
pub fn go_for(edit app: App, call: Call) {
  acrobat = app.performance.trampoline.acrobat(call.who)
  if is_at_bottom(acrobat) { app.push(call.who) }
  if acrobat.is_resting() or acrobat.window_in_reach() == call.floor and not acrobat.is_reaching() {
    app.toggle_rest(call.who)
  }
}

// Plays a frame of Warm-up without drawing it. Each starts off as soon as the other is reaching.
pub fn play_frame(edit app: App) {
  call = app.performance.call() else return
  if app.performance.trampoline.acrobat(call.who).is_reaching()
      and app.performance.call_at(app.performance.score() + 1) is some(next) {
    go_for(edit app, next)
  }

  go_for(edit app, call)
  app.advance_frame()
}

pub fn play_to_the_end(edit app: App) {
  while app.screen is :playing { play_frame(edit app) }
}

import ./acrobat { Acrobat }
import ./performance as performances
import ./routine { Call }

// Has these performers come to rest in the next tick.
pub fn stage_rests(edit app: App, rests: [Call]) {
  performances.stage_rests(edit app.performance, rests)
}

pub fn place(edit app: App, who: Performer, acrobat: Acrobat) {
  performances.place(edit app.performance, who, acrobat)
}

// Moves the clock on by less than a frame.
pub fn tick(edit app: App) { app.performance.tick() }

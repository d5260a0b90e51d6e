// The two acrobats on their shared bed.
import ./acrobat { Acrobat, Strength, full_push }
import ./bed

pub table Performer | title: Str {
  fay               | "Fay"
  jun               | "Jun"
}

pub fn Performer.partner(self) -> Performer {
  if self is :fay { :jun } else { :fay }
}

// Bounce that passed through the bed to one performer from the other.
pub data Transfer { to: Performer, amount: Int }

pub type Trampoline { pub readonly fay: Acrobat, pub readonly jun: Acrobat }
  // The two shares account for all the energy that there is.
  claim @fay.bounce + @jun.bounce == physical_energy(@fay, @jun)
  // There's no free height.
  claim every method except [push] {
    physical_energy(@fay, @jun) <= physical_energy(old @fay, old @jun)
  }
  // Borrowing needs both of them on the bed.
  claim every method {
    (old @fay.pose) is :on_bed(_) and (old @jun.pose) is :on_bed(_)
      or @fay.borrowed == old @fay.borrowed and @jun.borrowed == old @jun.borrowed
  }
  // A push that has been used comes back only with the next landing.
  claim every method {
    keeps_push_spent(old @fay, @fay) and keeps_push_spent(old @jun, @jun)
  }

// The energy of height, of motion and of the stretched bed.
spec fn physical_energy(one: Acrobat, other: Acrobat) -> Int {
  max(one.height, 0)
    + one.motion
    + max(other.height, 0)
    + other.motion
    + bed.stored_energy(one.depth(), other.depth())
}

spec fn keeps_push_spent(was: Acrobat, now: Acrobat) -> Bool {
  if was.pose is :on_bed(true) { now.pose is not :on_bed(false) } else { true }
}

pub fn Trampoline.new() -> Trampoline {
  claim result.fay.borrowed == 0 and result.jun.borrowed == 0

  Trampoline { fay: Acrobat.new(), jun: Acrobat.new() }
}

pub fn Trampoline.acrobat(self, who: Performer) -> Acrobat {
  if who is :fay { @fay } else { @jun }
}

// Returns none, and does nothing, unless the performer is on the bed and hasn't pushed since
// landing.
pub fn Trampoline.push(edit self, who: Performer) -> Strength? {
  claim (result is not none) == ((old self).acrobat(who).pose is :on_bed(false))
  claim if result is none { self == old self } else { @acrobat(who).pose is :on_bed(true) }
  claim 0 <= @acrobat(who).bounce - (old self).acrobat(who).bounce <= full_push
  claim @acrobat(who.partner()) == (old self).acrobat(who.partner())

  if who is :fay { @fay.push() } else { @jun.push() }
}

pub fn Trampoline.step_on_wall(edit self, who: Performer) -> Bool {
  claim @fay.bounce == old @fay.bounce and @jun.bounce == old @jun.bounce

  if who is :fay { @fay.step_on_wall() } else { @jun.step_on_wall() }
}

pub fn Trampoline.toggle_rest(edit self, who: Performer) {
  claim @fay.bounce == old @fay.bounce and @jun.bounce == old @jun.bounce

  if who is :fay { @fay.toggle_rest() } else { @jun.toggle_rest() }
}

// Moves one performer on by a tick. A transfer is settled when the first of the two leaves the bed.
pub fn Trampoline.move(edit self, who: Performer) -> Transfer? {
  // Nobody gains any bounce except by the transfer that's reported.
  claim if result is none {
    @fay.bounce <= old @fay.bounce and @jun.bounce <= old @jun.bounce
  }

  // A transfer needs both of them on the bed, and costs one just what it gives the other.
  claim if result is some(transfer) {
    (old @fay.pose) is :on_bed(_)
      and (old @jun.pose) is :on_bed(_)
      and transfer.amount > 0
      and @acrobat(transfer.to).bounce == (old self).acrobat(transfer.to).bounce + transfer.amount
      and @fay.bounce + @jun.bounce == old @fay.bounce + old @jun.bounce
  }

  gain = if who is :fay { move_one(edit @fay, edit @jun) } else { move_one(edit @jun, edit @fay) }
  if gain == 0 { return none }
  Transfer { to: if gain > 0 { who } else { who.partner() }, amount: gain.abs() }
}

fn move_one(edit mover: Acrobat, edit partner: Acrobat) -> Int {
  match mover.pose {
    :resting(_) => 0
    :in_air(_) => {
      mover.fly()
      0
    }
    :on_bed(_) => {
      gain = mover.ride_bed(partner.depth())
      partner.settle(gain)
      gain
    }
  }
}

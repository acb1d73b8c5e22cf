// The player's own rig for a wall, and the one that they're looking at in its place, if any.
import ./rig { Rig }

pub type Lender = guidebook | friend

data Loan { rig: Rig, lender: Lender }

pub type Draft { pub readonly own: Rig, loan: Loan? = none }
  // A rig that's the same as the player's own isn't borrowed.
  claim if @loan is some(loan) { loan.rig != @own }
  // No amount of looking at other rigs alters the player's own.
  claim every method except [change] { identical(@own, old @own) }

pub fn Draft.new(take own: Rig) -> Draft {
  claim identical(result.own, own) and result.lender() is none

  Draft { own }
}

pub fn Draft.shown(self) -> Rig {
  claim (result == @own) == (@lender() is none)

  if @loan is some(loan) { loan.rig } else { @own }
}

pub fn Draft.lender(self) -> Lender? { @loan?.lender }

pub fn Draft.borrow(edit self, take rig: Rig, lender: Lender) {
  claim @shown() == rig
  claim @lender() == if rig == @own { none } else { some(lender) }

  @loan = if rig == @own { none } else { Loan { rig, lender } }
}

pub fn Draft.give_back(edit self) {
  claim @lender() is none

  @loan = none
}

// Takes the rig as the player has left it. If that's any different from what was shown, it's
// theirs.
pub fn Draft.change(edit self, take rig: Rig) {
  claim if rig == old @shown() {
    identical(self, old self)
  } else {
    @own == rig and @lender() is none
  }

  if rig == @shown() { return }
  @loan = none

  // An equal rig may have been tied in another order, and it's the saved order that's kept.
  if rig != @own { @own = rig }
}

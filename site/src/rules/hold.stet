// When an anchor holds, and when it fails. Loads are in newtons.

pub type Grip = holding | ripped(load: F64) | let_go

pub type Hold {
  pub readonly rating: F64,
  pub readonly is_weak: Bool,
  pub readonly grip: Grip = :holding,
}
  // An anchor is ripped out only by a load above its rating.
  claim if @grip is :ripped(load) { load > @rating }
  // Only the weak bolt goes without one.
  claim if @grip is :let_go { @is_weak }

pub fn Hold.new(rating: F64, is_weak: Bool = false) -> Hold {
  claim result.is_holding()

  Hold { rating, is_weak }
}

pub fn Hold.is_holding(self) -> Bool { @grip is :holding }

pub spec fn Hold.is_same_anchor(self, other: Hold) -> Bool {
  identical(@rating, other.rating) and @is_weak == other.is_weak
}

pub fn Hold.bear(edit self, load: F64) {
  claim @is_holding() == (old @is_holding() and not (load > @rating))
  claim identical(self, Hold { ..old self, grip: @grip })

  if @is_holding() and load > @rating { @grip = :ripped(load) }
}

// The announced hour has come.
pub fn Hold.let_go_if_weak(edit self) {
  claim @is_holding() == (old @is_holding() and not @is_weak)
  claim identical(self, Hold { ..old self, grip: @grip })

  if @is_holding() and @is_weak { @grip = :let_go }
}

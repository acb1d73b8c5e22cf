// The worst load so far, in newtons, and the frame in which it first came.
pub type Peak { pub readonly load: F64, pub readonly frame: Int = 0 }
  claim @load >= 0.0

pub fn Peak.new(load_at_dusk: F64) -> Peak {
  Peak { load: if load_at_dusk > 0.0 { load_at_dusk } else { 0.0 } }
}

pub fn Peak.note(edit self, load: F64, frame: Int) {
  claim not (load > @load) and not (old @load > @load)
  claim identical(self, old self) or (@load == load and @frame == frame)

  if load > @load { self = Peak { load, frame } }
}

// Whether this is the worst load after one more, given what the worst was before it.
pub spec fn Peak.follows(self, was: Peak, load: F64, frame: Int) -> Bool {
  if load > was.load { @load == load and @frame == frame } else { identical(self, was) }
}

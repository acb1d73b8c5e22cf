// The worst load so far, in newtons, and the frame in which it first came.
pub type Peak { pub readonly load: F64 = 0.0, pub readonly frame: Int = 0 }

pub fn Peak.new() -> Peak { Peak {} }

pub fn Peak.note(edit self, load: F64, frame: Int) {
  claim not (load > @load) and not (old @load > @load)
  claim identical(self, old self) or (@load == load and @frame == frame)

  if load > @load { self = Peak { load, frame } }
}

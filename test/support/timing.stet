// Times calls for the scripts. Only a call's best time counts, so that a busy machine doesn't fail
// them.

pub data Timings { best: Map<Text, Duration> = Map() }

pub fn Timings.time<E>(edit self, name: Str, call: fn() fails E) fails E {
  start = Clock.monotonic()
  call()
  taken = Clock.monotonic() - start
  @best[name] = min(@best.get(name) else taken, taken)
}

pub fn Timings.of(self, name: Str) -> Duration { @best.get(name) else panic("it was timed") }

// This is for a call that can simply be repeated.
pub fn fastest<E>(runs: Size, call: fn() fails E) -> Duration fails E {
  var timings = Timings {}
  for _ in 0..runs { timings.time("call", call) }
  timings.of("call")
}

// How the scripts here check and time things. This has no main, so it isn't a script itself.
import unix

// No timed run may take longer than this.
const limit = 20s

pub fn check(holds: Bool, rule: Str) {
  if not holds { panic("it isn't true that {rule}") }
}

// One piece of work that's being timed, and how often it has called the user's test.
pub type Run { title: Text, start: Duration, pub readonly calls: Int = 0 }

pub fn Run.new(title: Str) -> Run { Run { title, start: cpu_time() } }

// Counts a call of the user's test, and passes on its answer.
pub fn Run.count(edit self, answer: Bool) -> Bool {
  @calls += 1
  answer
}

// Prints the time since the run began, and returns it.
pub fn Run.finish(self) -> Duration {
  time = cpu_time() - @start
  Console.print(if @calls == 0 { "{@title}: {time}" } else { "{@title}: {time}, {@calls} calls" })
  check(time <= limit, "a run takes at most {limit}")
  time
}

// Does the work as one run.
pub fn timed<T: Owned, E>(title: Str, work: fn() -> T fails E) -> T fails E {
  run = Run(title)
  answer = work()
  _ = run.finish()
  answer
}

// The scripts run side by side, so the clock on the wall would count the others' work too.
fn cpu_time() -> Duration {
  nanoseconds = unix.Process.read_clock(:thread)
  1us * (nanoseconds / 1000)
}

// How the scripts in test/ time a large search, and say what was wrong with it.

pub data WrongAnswer { case: Text }
pub data WrongCalls { case: Text, calls: Int }
pub data TooSlow { case: Text }

pub type Stopwatch { case: Text, allowed: Duration, start: MonotonicTime }

pub fn Stopwatch.new(case: Str, allowed: Duration = 10s) -> Stopwatch {
  Stopwatch { case, allowed, start: Clock.monotonic() }
}

pub fn Stopwatch.elapsed(self) -> Duration { Clock.monotonic() - @start }

// Fails if the time that's allowed has passed.
pub fn Stopwatch.check(self) {
  if @elapsed() > @allowed { fail TooSlow { case: @case } }
}

// Prints the time so far, and checks it.
pub fn Stopwatch.report(self) {
  Console.print("{@case}: {@elapsed().micros().with_commas()} us")
  @check()
}

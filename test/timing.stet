// Times the jobs of the scripts here, and fails a script whose job is wrong or too slow.

pub data WrongAnswer { job: Text, answer: Text }
pub data TooSlow { job: Text, done: Int }

// Only what's passed to `time` counts, so a script can prepare and check answers for free.
pub type Job { title: Text, spent: Duration }

pub fn Job.new(title: Str) -> Job { Job { title, spent: 0s } }

pub fn Job.time<T, E>(edit self, work: fn() -> T fails E) -> T fails E {
  start = Clock.monotonic()
  answer = work()
  @spent += Clock.monotonic() - start
  answer
}

pub fn Job.check_answer<T: Equal + Shown>(self, answer: T, expected: T) fails WrongAnswer {
  if answer != expected { fail WrongAnswer { job: @title, answer: "{answer}" } }
}

// Call this as the job goes, so that one that's far too slow ends early, and says how far it got.
pub fn Job.check_time(self, limit: Duration, done: Int) fails TooSlow {
  if @spent >= limit { fail TooSlow { job: @title, done } }
}

pub fn Job.print(self) { Console.print("{@title}: {@spent}") }

// What has happened so far in a pass.

pub type Progress {
  pub readonly times: List<Int?>,  // A step's time is none until it's done.
  pub readonly now: Int,
}
  claim every step in 0..@times.size {
    if @times[step] is some(time) { time <= @now }
  }

pub fn Progress.new(step_count: Size) -> Progress {
  Progress { times: List.filled<Int?>(step_count, none), now: 0 }
}

pub fn Progress.is_done(self, step: Size) -> Bool { @times[step] is not none }

// A step that isn't done can't happen before now.
pub fn Progress.time_or_now(self, step: Size) -> Int { @times[step] else @now }

pub fn Progress.record(edit self, step: Size, time: Int) {
  require time >= @now

  @times[step] = time
  @now = time
}

// Returns the same pass at a later time, with nothing more done.
pub spec fn Progress.idle_until(self, time: Int) -> Progress {
  require @now <= time <= Int.max_value()

  Progress { times: @times, now: time }
}

// The schedule has the times so far, and puts none of the other steps in the past.
pub spec fn continues(schedule: [Int], progress: Progress) -> Bool {
  schedule.size == progress.times.size and every step in 0..schedule.size {
    if progress.times[step] is some(time) {
      schedule[step] == time
    } else {
      schedule[step] >= progress.now
    }
  }
}

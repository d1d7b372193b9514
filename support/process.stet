// What Linux says that this process has used. Each function returns none on other systems.

import io

pub fn peak_kibibytes() -> Int? {
  status = io.read("/proc/self/status") catch _ { return none }
  text = status.utf8_lossy()
  line = try text.lines().first_where(line => line.starts_with("VmHWM:"))
  (try line.words().get(1)).to_int()
}

// The processor time of each of its threads so far, by the thread's id.
pub fn thread_times() -> Map<Text, Duration>? {
  var times = Map<Text, Duration>()
  for thread in io.list_names("/proc/self/task") catch _ { return none } {
    stats = io.read("/proc/self/task/{thread}/schedstat") catch _ { return none }
    text = stats.utf8_lossy()
    nanoseconds = try (try text.words().first()).to_int()
    times[thread] = 1us * (nanoseconds / 1000)
  }

  times
}

// What Linux says that this process has used. Each function returns none on other systems.

import io

pub fn peak_kibibytes() -> Int? {
  status = io.read("/proc/self/status") catch _ { return none }
  text = status.utf8_lossy()
  line = try text.lines().first_where(line => line.starts_with("VmHWM:"))
  (try line.words().get(1)).to_int()
}

// Measures the memory that a call takes, as Linux sees it.
import exec
import io
import runtime
import tasks

// Skips the script, and returns true, on a machine that can't say.
pub fn skip_if_unable() -> Bool {
  if io.exists("/proc/self/status") { return false }
  io.save("{Env.get("SKIP_FILE") else panic("this needs Linux")}", "it needs Linux's /proc")
  true
}

fn status_bytes(name: Str) -> Int {
  status = io.read("/proc/self/status").utf8_lossy()
  line = status.lines().first_where(line => line.starts_with(name)) else panic("Linux gives {name}")
  1024 * (line.words().get(1)?.to_int() else panic("{name} is in kB"))
}

// Returns how far some work raised this process's memory, at its highest. It can only overstate
// that, if an earlier peak was higher.
pub fn peak_of<E>(work: fn() fails E) -> Int {
  before = status_bytes("VmRSS:")
  work()
  status_bytes("VmHWM:") - before
}

// Returns the memory that's allocated, which includes pages of zeros that Linux hasn't handed over.
pub fn allocated() -> Int {
  _ = tasks.sleep(20ms)  // The number is a sample, which can be 10 ms old.
  runtime.read(:memory) else panic("a native program knows its memory")
}

// Runs this script again with some numbers as its arguments, and returns what it prints. Memory
// that was freed earlier would hide a call's own, so each measurement needs a new process.
pub fn in_new_process(numbers: [Int], folder: Path = ".") -> Text {
  words = ["/proc/self/exe"] + numbers.map(number => "{number}")
  exec.output(exec.any_command(words), exec.Start { error: :inherit, folder })
}

pub fn own_numbers() -> List<Int> {
  Env.args().map(arg => arg.to_int() else panic("not a number"))
}

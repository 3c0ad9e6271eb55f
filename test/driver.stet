// Runs the built program, PROGRAM, on a terminal of its own, for the scripts in this folder.
import exec
import io
import tasks
import extra/tui

// `screen` is a terminal emulator, on which the program's output is played.
pub type Driver { child: exec.Child, screen: tui.Pane }

// Starts the program on these records, calls `use`, and then checks that q ends it cleanly.
pub fn run<E>(records: Str, plan: Str? = none, columns: u16 = 80, use: fn(edit Driver) fails E) {
  program = Env.get("PROGRAM") else panic("PROGRAM isn't set")
  options = exec.Start {
    input: :terminal,
    output: :terminal,
    rows: 24,
    columns,
    input_permit: exec.any_input(),
  }

  io.save("flock.csv", records)
  started = if plan is some(file) {
    exec.start("{program} flock.csv --plan {exec.any_argument(file)}", options)
  } else {
    exec.start("{program} flock.csv", options)
  }

  :started(child) = take started else panic("it didn't start")
  var driver = Driver { child, screen: tui.Pane.new(columns, 24, 0) }
  driver.wait_for("q quit")
  use(edit driver)
  driver.press("q")

  // Read to the end, since it can't end while the terminal's buffer is full.
  while driver.next_output() is not none {}
  if not exec.wait_for_end(driver.child) is :exited(0) { panic("it didn't end cleanly") }
}

pub fn Driver.press(edit self, keys: Str) {
  terminal = Exec.stream(@child, :input) else panic("it has no terminal")
  terminal.add(keys.bytes)
}

pub fn Driver.text(self) -> Text { @screen.frame(0).text() }

// Returns how many bytes of memory the program is using now.
pub fn Driver.memory(self) -> Int {
  status = io.read_text("/proc/{Exec.pid(@child)}/status")
  for line in status.lines() {
    if line.words().list() is ["VmRSS:", size, "kB"] and size.to_int() is some(kb) {
      return kb * 1024
    }
  }

  panic("its memory isn't in {status}")
}

pub fn Driver.wait_for(edit self, text: Str) {
  while not @text().contains(text) {
    output = @next_output() catch _ { none }
    _ = @screen.push(output else panic("it didn't show {text}, but {@text()}"))
  }
}

fn Driver.next_output(self) -> List<u8>? {
  terminal = Exec.stream(@child, :input) else panic("it has no terminal")
  tasks.limit_waits(30s, () => terminal.next())
}

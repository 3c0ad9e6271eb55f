// Runs the real main on a fake terminal and disk, for any file of tests that says `with main`. Time
// is simulated, so waiting takes no time.
import sockets { FakeSignals }
import system { FakeDisk, FakeEnv, FakeLog, FakeStdin, FakeStdout }
import unix { FakeTerminal }
import extra/tui
import ./flocks
import ./screens
import ./sheets { two_joins }

fn disk_with_records() -> FakeDisk {
  var disk = FakeDisk.new()
  disk.files["flock.csv"] = flocks.text_of(flocks.station_rows).into_bytes()
  disk
}

with Env = FakeEnv { vars: Map(), arguments: ["flock.csv"] },
  Fs, Disk, FileInfo, FileControl = disk_with_records(),
  Log = FakeLog.new(),
  Signals = FakeSignals.new(),
  Stdin = FakeStdin { input: [], stays_open: true },
  Stdout, Console = FakeStdout.new(),
  Terminal = FakeTerminal.new()

// Puts these records on the disk, and the plan unless it's none, and names both on the command
// line.
pub fn use_files(rows: [Text], plan: Str?, plan_path: Str = "plan.csv") {
  run_as_written()
  Fs.files["flock.csv"] = flocks.text_of(rows).into_bytes()
  if plan is some(text) { Fs.files[plan_path] = copy text.bytes }
  Env.arguments = ["flock.csv", "--plan", plan_path]
}

// Returns the exit code of a start that's refused, which needs no keys.
pub fn run() -> u8 { main() }

// Types the keys, and any `later` ones once the screen has been drawn. Returns the exit code, which
// is Ctrl-C's, 130, if they didn't end the program.
pub fn run_with(keys: Str, later: Str? = none) -> u8 {
  Stdin.after(1s, keys)
  if later is some(more) { Stdin.after(2s, more) }
  Stdin.after(9s, "\x03")
  main()
}

// Returns what was on the screen when the program ended.
pub fn last_screen() -> Text {
  var pane = tui.Pane.new(80, 24, 0)
  _ = pane.push(Stdout.out.cut_bytes("\x1b[?1049l").0)
  screens.squeezed(pane.frame(0).text())
}

pub fn file_text(name: Str) -> Text? { Fs.files.get(name).map(bytes => bytes.utf8_lossy()) }

// These are the reasons that q gives for asking first.
pub const about_places = "The rams' places have changed"
pub const about_limit = "The limit has changed"
pub const about_sheet = "The sheet for the yards is out of date"

pub const stale_notice = "The sheet is out of date"

// Ends with q on the plan page, once that has been drawn, and says whether q asked first.
pub fn asks_after(keys: Str) -> Bool {
  has_asked = run_with("{keys}m", later: "q") == 130
  expect last_screen().contains("Mating plan")
  has_asked
}

// Checks that the page and q agree.
pub fn is_stale_after(keys: Str) -> Bool {
  has_asked = asks_after(keys)
  expect last_screen().contains(stale_notice) == has_asked
  has_asked
}

// Saves the plan, and returns the rows after the two joins.
pub fn saved_after_joins() -> List<Text> {
  expect run_with("mwq") == 0
  saved = file_text("plan.csv") else panic("nothing was saved")
  rest = saved.strip_prefix(two_joins) else panic("it saved {saved}")
  rest.lines().map(row => copy row)
}

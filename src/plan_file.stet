// The file that --plan names, which is the only one that the program writes.
import io

pub data PlanFile { path: Path, records_path: Path }

pub data NotSaved { reason: Text }

// Returns none if the file doesn't exist yet.
pub fn PlanFile.read(self) -> Text? {
  io.read_text(@path) catch io.Error { reason: :missing, .. } { return none }
}

// Fails with `NotSaved`, and the old file is then still whole.
pub fn PlanFile.save(self, text: Str) {
  {
    // The records can't be loaded as a plan, but a link to them could have been made since.
    if io.is_same_file(@path, @records_path) {
      fail NotSaved { reason: "that file is the records" }
    }

    io.save(@path, text)
  } catch io.Error(error) {
    fail NotSaved { reason: "{error}" }
  }
}

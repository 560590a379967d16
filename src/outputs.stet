// Saves the scale file and the list, and guards what they might replace: the table, each other, or
// a file of another kind. main's claims say what that guarantees.
import io
import ./exception_list
import ./scale_file

pub data Refusal { message: Text }

pub table Output | beginning: Str           | noun: Str {
  scale          | scale_file.beginning     | "a scale file"
  list           | exception_list.beginning | "a list of exceptions"
}

// Refuses a run before its search, so that nothing is saved if either file has to be kept.
pub fn check_paths(table_path: Path, scale_path: Path, list_path: Path?) {
  if io.is_same_file(table_path, scale_path) { fail Refusal { message: "OUT is the table itself" } }
  if list_path is some(path) and io.is_same_file(table_path, path) {
    fail Refusal { message: "--exceptions {path} is the table itself" }
  }

  check_replaceable(scale_path, :scale)
  if list_path is some(path) { check_replaceable(path, :list) }
}

pub fn save_scale(path: Path, text: Str) { save(path, text, :scale) }

pub fn save_list(path: Path, text: Str, scale_path: Path) {
  // Two names for a new file can only be told to be the same once it's there.
  if io.is_same_file(scale_path, path) {
    fail Refusal { message: "--exceptions {path} is the scale file itself" }
  }

  save(path, text, :list)
}

// The search can take a while, so the file may have changed since the run first looked at it.
fn save(path: Path, text: Str, output: Output) {
  check_replaceable(path, output)
  io.save(path, text)
}

fn check_replaceable(path: Path, output: Output) {
  if not may_replace(path, output) {
    fail Refusal { message: "{path} isn't empty or {output.noun}, so it won't be replaced" }
  }
}

fn may_replace(path: Path, output: Output) -> Bool {
  if is_standard_stream(path) { return true }
  stat = io.stat(path) else return true
  if stat.kind != :file or stat.size == 0 { return true }
  start = io.open(path).read_exact(0, output.beginning.size) else return false
  start == output.beginning.bytes
}

pub fn is_standard_stream(path: Path) -> Bool {
  path.display() is "/dev/stdout" | "/dev/stderr" | "/dev/fd/1" | "/dev/fd/2"
}

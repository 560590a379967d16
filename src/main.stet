// wagescale [--two-part] [--exceptions FILE] TABLE OUT
//
// Reads a table of proposed wages, saves a scale file that expands to it, and reports what it
// found.
import cli
import io
import system
import ./cells
import ./exception_list
import ./old_reader { OldReader }
import ./proposal { Proposal }
import ./report
import ./scale_file
import ./search

// Writes a wage scale file for a table of proposed wages.
data Options {
  wages: cli.File,  // a CSV file with the columns grade and step, and then one per year
  out: cli.File,    // the scale file to write
  // also look for raises such as "0.50 then 2%", "2% then 0.50", "3% min 0.90" and "3% max 1.00"
  two_part: Bool,
  exceptions: cli.File?,  // also save the exceptions in this CSV file, replacing any earlier one
}

Options is cli.Cli {
  wages as "TABLE", out as "OUT", exceptions as "--exceptions FILE"
}

table Cause    | exit_code: u8 {
  bad_table    | 1
  file         | 2
  failed_check | 3
}

data Failure { cause: Cause, message: Text }

// The first file that's written is one that the old reader expanded to the table that was read.
claim before io.save(_, bytes, _) {
  io.save returned _ or any read_table(_) returned proposed {
    any OldReader.expand(text) returned :ok(expanded) {
      text.bytes == bytes and expanded == proposed
    }
  }
}

// That expansion has each wage that the CSV file's text has, in its place, and no others.
claim before io.save(_, bytes, _) {
  io.save returned _ or any io.read_text(_, _) returned csv {
    any OldReader.expand(text) returned :ok(expanded) {
      text.bytes == bytes
        and proposal.trimmed_rows(csv) returns rows
        and expanded.is_read_from(rows)
    }
  }
}

// The only other file is the list, which is written once that one is saved, and not over it.
claim before io.save(path, bytes, _) {
  if io.save called {
    io.save.calls.size == 1
      and (any io.save(out, _, _) returned _ { last io.is_same_file(out, path) returned false })
      and any exception_list.text(_, _) returned list { list.bytes == bytes }
  }
}

// Neither is written over the table.
claim before io.save(out, _, _) {
  any read_table(input) returned _ { io.is_same_file(input, out) returned false }
}

// A file that has anything in it is only replaced by one of the same kind. Standard output and
// error are added to, and never replaced.
claim before io.save(path, bytes, _) {
  is_standard_stream(path)
    or (last io.stat(path) returned found and not has_contents(found))
    or (last io.File.read_exact(file, 0, _) returned some(start)
      and file.name == path.display()
      and are_same_kind(start, bytes))
}

spec fn has_contents(found: io.Stat?) -> Bool {
  found is some(stat) and stat.kind == :file and stat.size > 0
}

spec fn are_same_kind(first: [u8], second: [u8]) -> Bool {
  header = "grade,step,year,proposed,by rule,difference,note"
  (first.starts_with("wage-scale") and second.starts_with("wage-scale"))
    or (first.starts_with(header) and second.starts_with(header))
}

claim never uses files except [files.read, io.save]

fn read_table(path: Path) -> Proposal {
  claim before io.read_text(from, _) { from == path }

  text = io.read_text(path) catch e { fail Failure { cause: :file, message: "{e}" } }
  proposal.parse(text) catch e {
    fail Failure { cause: :bad_table, message: "line {e.line}: {e.problem}" }
  }
}

fn is_same_file(first: Path, second: Path) -> Bool {
  io.is_same_file(first, second) catch e { fail Failure { cause: :file, message: "{e}" } }
}

table Output | beginning: Str           | noun: Str {
  scale      | scale_file.beginning     | "a scale file"
  list       | exception_list.beginning | "a list of exceptions"
}

fn is_standard_stream(path: Path) -> Bool {
  path.display() is "/dev/stdout" | "/dev/stderr" | "/dev/fd/1" | "/dev/fd/2"
}

fn may_replace(path: Path, output: Output) -> Bool {
  if is_standard_stream(path) { return true }
  stat = io.stat(path) else return true
  if stat.kind != :file or stat.size == 0 { return true }
  start = io.open(path).read_exact(0, output.beginning.size) else return false
  start == output.beginning.bytes
}

fn check_replaceable(path: Path, output: Output) {
  is_allowed = may_replace(path, output) catch e { fail Failure { cause: :file, message: "{e}" } }
  if not is_allowed {
    message = "{path} isn't empty or {output.noun}, so it won't be replaced"
    fail Failure { cause: :file, message }
  }
}

// The search can take a while, so the file may have changed since the run first looked at it.
fn save(path: Path, text: Str, output: Output) {
  check_replaceable(path, output)
  io.save(path, text) catch e { fail Failure { cause: :file, message: "{e}" } }
}

fn save_checked(path: Path, text: Str, proposed: Proposal) {
  problem = match OldReader.expand(text) {
    :ok(expanded) if expanded == proposed => {
      save(path, text, :scale)
      return
    }
    :ok(_) => "expanded the file to other wages"
    :failed(e) => "refused the file ({e.message})"
    :timed_out | :canceled | :malformed => "didn't answer"
  }

  fail Failure { cause: :failed_check, message: "the old reader {problem}, so nothing was saved" }
}

fn save_list(path: Path, text: Str, scale_path: Path) {
  // Two names for a new file can only be told to be the same once it's there.
  if is_same_file(scale_path, path) {
    fail Failure { cause: :file, message: "--exceptions {path} is the scale file itself" }
  }

  save(path, text, :list)
}

fn run(options: Options) {
  // The whole report is printed, and it's about the table that was read and the file that was
  // saved.
  claim if succeeds {
    any read_table(_) returned proposed {
      any search.infer(_, _) returned finding {
        spec grades = cells.trace_all(finding.best, proposed)
        io.printed() == report.of(proposed, finding, grades).text().bytes
          and any io.save(_, bytes, _) returned _ {
            bytes == scale_file.text(proposed, finding.best, cells.exceptions(grades)).bytes
          }
      }
    }
  }

  // Nothing is saved if either file has to be kept.
  claim before io.save(_, _, _) {
    if options.exceptions is some(file) { check_replaceable(file.path(), :list) returned _ }
  }

  // Nothing but OUT is written until OUT has been saved.
  claim before io.save(path, _, _) {
    path == options.out.path() or io.save(options.out.path()) returned _
  }

  // A list is saved just if it's asked for, and it's of the same exceptions.
  claim if options.exceptions is none { io.save.calls.size <= 1 }
  claim if succeeds and options.exceptions is some(file) {
    any read_table(_) returned proposed {
      any search.infer(_, _) returned finding {
        spec exceptions = cells.exceptions(cells.trace_all(finding.best, proposed))
        any io.save(path, bytes, _) returned _ {
          path == file.path() and bytes == exception_list.text(proposed, exceptions).bytes
        }
      }
    }
  }

  // Its rows are the report's, in the same order.
  claim if succeeds and options.exceptions is not none {
    any exception_list.rows(_, _) returned listed {
      any report.of(_, _, _) returned reported {
        listed.size == reported.exceptions.size
          and every at, row in listed { exception_list.says_the_same(row, reported.exceptions[at]) }
      }
    }
  }

  // Asking for a list doesn't change what's searched for.
  claim before search.infer(proposed, allows_two_parts) {
    allows_two_parts == options.two_part and last read_table(_) returned read and read == proposed
  }

  proposed = read_table(options.wages.path())
  if is_same_file(options.wages.path(), options.out.path()) {
    fail Failure { cause: :file, message: "OUT is the table itself" }
  }

  if options.exceptions is some(file) and is_same_file(options.wages.path(), file.path()) {
    fail Failure { cause: :file, message: "--exceptions {file} is the table itself" }
  }

  check_replaceable(options.out.path(), :scale)
  if options.exceptions is some(file) { check_replaceable(file.path(), :list) }

  finding = search.infer(proposed, allows_two_parts: options.two_part)
  grades = cells.trace_all(finding.best, proposed)
  text = scale_file.text(proposed, finding.best, cells.exceptions(grades))
  save_checked(options.out.path(), text, proposed)
  if options.exceptions is some(file) {
    list = exception_list.text(proposed, cells.exceptions(grades))
    save_list(file.path(), list, options.out.path())
  }

  io.write_stdout(report.of(proposed, finding, grades).text()) catch e {
    fail Failure { cause: :file, message: "the file was saved, but the report is incomplete: {e}" }
  }
}

fn main() -> u8 {
  options = cli.read<Options>("wagescale") catch e { return cli.report(e) }
  run(options) catch e {
    return io.report(e.cause.exit_code, "wagescale: {system.unquoted_line(e.message)}")
  }

  0
}

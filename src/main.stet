// wagescale [--two-part] [--exceptions FILE] TABLE OUT
//
// Reads a table of proposed wages, saves a scale file that expands to it, and reports what it
// found.
import cli
import io
import system
import ./cells
import ./exception_list
import ./old_reader { OldReader }
import ./outputs { Refusal }
import ./proposal { BadTable, Proposal }
import ./report
import ./scale_file
import ./search

// Writes a wage scale file for a table of proposed wages.
data Options {
  wages: cli.File,  // a CSV file with the columns grade and step, and then one per year
  out: cli.File,    // the scale file to write
  // also look for raises such as "0.50 then 2%", "2% then 0.50", "3% min 0.90" and "3% max 1.00"
  two_part: Bool,
  exceptions: cli.File?,  // also save the exceptions in this CSV file, replacing any earlier one
}

Options is cli.Cli {
  wages as "TABLE", out as "OUT", exceptions as "--exceptions FILE"
}

// The old reader didn't expand the scale file to the table.
data Unconfirmed { problem: Text }

data IncompleteReport { cause: io.Error }

// The first file that's written is one that the old reader expanded to the table that was read.
claim before io.save(_, bytes, _) {
  io.save returned _ or any read_table(_) returned proposed {
    any OldReader.expand(text) returned :ok(expanded) {
      text.bytes == bytes and expanded == proposed
    }
  }
}

// That expansion has each wage that the CSV file's text has, in its place, and no others.
claim before io.save(_, bytes, _) {
  io.save returned _ or any io.read_text(_, _) returned csv {
    any OldReader.expand(text) returned :ok(expanded) {
      text.bytes == bytes
        and proposal.trimmed_rows(csv) returns rows
        and expanded.is_read_from(rows)
    }
  }
}

// The only other file is the list, which is written once that one is saved, and not over it.
claim before io.save(path, bytes, _) {
  if io.save called {
    io.save.calls.size == 1
      and (any io.save(out, _, _) returned _ { last io.is_same_file(out, path) returned false })
      and any exception_list.text(_, _) returned list { list.bytes == bytes }
  }
}

// Neither is written over the table.
claim before io.save(out, _, _) {
  any read_table(input) returned _ { io.is_same_file(input, out) returned false }
}

// A file that has anything in it is only replaced by one of the same kind. Standard output and
// error are added to, and never replaced.
claim before io.save(path, bytes, _) {
  outputs.is_standard_stream(path)
    or (last io.stat(path) returned found and not has_contents(found))
    or (last io.File.read_exact(file, 0, _) returned some(start)
      and file.name == path.display()
      and are_same_kind(start, bytes))
}

spec fn has_contents(found: io.Stat?) -> Bool {
  found is some(stat) and stat.kind == :file and stat.size > 0
}

spec fn are_same_kind(first: [u8], second: [u8]) -> Bool {
  header = "grade,step,year,proposed,by rule,difference,note"
  (first.starts_with("wage-scale") and second.starts_with("wage-scale"))
    or (first.starts_with(header) and second.starts_with(header))
}

claim never uses files except [files.read, io.save]

fn read_table(path: Path) -> Proposal {
  claim before io.read_text(from, _) { from == path }

  proposal.parse(io.read_text(path))
}

fn confirm(text: Str, proposed: Proposal) {
  problem = match OldReader.expand(text) {
    :ok(expanded) if expanded == proposed => return
    :ok(_) => "expanded the file to other wages"
    :failed(e) => "refused the file ({e.message})"
    :timed_out | :canceled | :malformed => "didn't answer"
  }

  fail Unconfirmed { problem }
}

fn run(options: Options) {
  // The whole report is printed, and it's about the table that was read and the file that was
  // saved.
  claim if succeeds {
    any read_table(_) returned proposed {
      any search.infer(_, _) returned finding {
        spec grades = cells.trace_all(finding.best, proposed)
        io.printed() == report.of(proposed, finding, grades).text().bytes
          and any io.save(_, bytes, _) returned _ {
            bytes == scale_file.text(proposed, finding.best, cells.exceptions(grades)).bytes
          }
      }
    }
  }

  // Nothing is saved if either file has to be kept.
  claim before io.save(_, _, _) {
    if options.exceptions is some(file) { outputs.check_replaceable(file.path(), :list) returned _ }
  }

  // Nothing but OUT is written until OUT has been saved.
  claim before io.save(path, _, _) {
    path == options.out.path() or io.save(options.out.path()) returned _
  }

  // A list is saved just if it's asked for, and it's of the same exceptions.
  claim if options.exceptions is none { io.save.calls.size <= 1 }
  claim if succeeds and options.exceptions is some(file) {
    any read_table(_) returned proposed {
      any search.infer(_, _) returned finding {
        spec exceptions = cells.exceptions(cells.trace_all(finding.best, proposed))
        any io.save(path, bytes, _) returned _ {
          path == file.path() and bytes == exception_list.text(proposed, exceptions).bytes
        }
      }
    }
  }

  // Its rows are the report's, in the same order.
  claim if succeeds and options.exceptions is not none {
    any exception_list.rows(_, _) returned listed {
      any report.of(_, _, _) returned reported {
        listed.size == reported.exceptions.size
          and every at, row in listed { exception_list.says_the_same(row, reported.exceptions[at]) }
      }
    }
  }

  // Asking for a list doesn't change what's searched for.
  claim before search.infer(proposed, allows_two_parts) {
    allows_two_parts == options.two_part and last read_table(_) returned read and read == proposed
  }

  proposed = read_table(options.wages.path())
  outputs.check_paths(options.wages.path(), options.out.path(), options.exceptions?.path())

  finding = search.infer(proposed, allows_two_parts: options.two_part)
  grades = cells.trace_all(finding.best, proposed)
  exceptions = cells.exceptions(grades)
  text = scale_file.text(proposed, finding.best, exceptions)
  confirm(text, proposed)

  outputs.save_scale(options.out.path(), text)
  if options.exceptions is some(file) {
    outputs.save_list(file.path(), exception_list.text(proposed, exceptions), options.out.path())
  }

  // Without this step, the first claim above takes a long search.
  prove any io.save(_, bytes, _) returned _ { bytes == text.bytes }

  io.write_stdout(report.of(proposed, finding, grades).text()) catch cause {
    fail IncompleteReport { cause }
  }
}

fn main() -> u8 {
  options = cli.read<Options>("wagescale") catch e { return cli.report(e) }
  run(options) catch e {
    return match e {
      BadTable(bad) => stop(1, "line {bad.line}: {bad.problem}")
      io.Error(problem) => stop(2, "{problem}")
      Refusal(refusal) => stop(2, refusal.message)
      IncompleteReport(lost) =>
        stop(2, "the file was saved, but the report is incomplete: {lost.cause}")
      Unconfirmed(check) => stop(3, "the old reader {check.problem}, so nothing was saved")
    }
  }

  0
}

fn stop(exit_code: u8, message: Str) -> u8 {
  io.report(exit_code, "wagescale: {system.unquoted_line(message)}")
}

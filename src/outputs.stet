// Checks that saving --out or --report won't overwrite an input, the other one or what's printed.
import file_details
import io
import ./command_line { Options }
import ./failures { BadFile }

const standard_output: Path = "/dev/stdout"

// True if --report names this path, and since the training file was saved, it was seen not to be
// that.
pub spec fn is_report_file(path: Path, options: Options) -> Bool {
  options.report is some(report)
    and path == report.path()
    and after io.save(saved, _, _) returned _ {
      io.is_same_file(path, saved) returned false or is_device(path)
    }
}

pub spec fn is_apart_from_inputs(output: Path, options: Options) -> Bool {
  io.is_same_file(output, options.labels.path()) returned false
    and any file_details.resolve_link(link) returned target {
      link == output and io.is_within(target, options.snapshots.path()) returned false
    }
}

// A device such as a terminal or /dev/null keeps nothing, so it can take more than one output.
spec fn is_device(output: Path) -> Bool {
  any io.stat(path) returned stat { path == output and stat?.kind == :char_device }
}

pub spec fn is_apart_from_standard_output(output: Path) -> Bool {
  io.is_same_file(output, standard_output) returned false or is_device(output)
}

// `option` is the one that names `output`.
fn check_output(option: Str, output: Path, options: Options) {
  claim if succeeds {
    is_apart_from_inputs(output, options) and is_apart_from_standard_output(output)
  }

  if io.is_same_file(output, options.labels.path()) {
    fail BadFile { message: "{option} would overwrite the labels" }
  }

  if io.is_same_file(output, standard_output) and io.stat(output)?.kind != :char_device {
    printed = if options.report is none { "report" } else { "summary" }
    fail BadFile { message: "{option} is standard output, where the {printed} goes" }
  }

  // For a missing folder, is_within would look at its parents, which the limits don't allow.
  snapshots = options.snapshots.path()
  if not io.exists(snapshots) { fail io.error(snapshots, :missing) }

  // A save follows a link to a file that doesn't exist yet, but is_within doesn't.
  if io.is_within(file_details.resolve_link(output), snapshots) {
    fail BadFile { message: "{option} is inside the snapshot folder" }
  }
}

pub fn check_report(report: Path, options: Options) {
  check_output("--report", report, options)
  if is_same_place(report, options.out.path()) and io.stat(report)?.kind != :char_device {
    fail BadFile { message: "--report would overwrite the training file" }
  }
}

// Unlike is_same_file alone, this also works for a file that hasn't been saved yet.
fn is_same_place(first: Path, second: Path) -> Bool {
  if io.is_same_file(first, second) { return true }
  first_target = file_details.resolve_link(first)
  second_target = file_details.resolve_link(second)
  io.is_within(first_target, second_target) and io.is_within(second_target, first_target)
}

pub fn check_all(options: Options) {
  check_output("--out", options.out.path(), options)
  if options.report is some(report) { check_report(report.path(), options) }
}

// Reads the labels from disk, and remembers which file they came from, so that it can't also be
// served as a snapshot.
import io
import ./failures { BadFile, TableProblem }
import ./features { Snapshot }
import ./labels { LabelFile }
import ./promises

pub data LabelInput { file: LabelFile, path: Path, stat_when_read: io.Stat? }

pub fn load(path: Path) -> LabelInput {
  stat_when_read = io.stat(path)
  text = io.read_text(path)
  file = labels.parse(text) catch e { fail BadFile { message: "{path}: {e}" } }
  LabelInput { file, path, stat_when_read }
}

// The labels may have been moved or replaced since they were read, so this looks for both files.
pub fn LabelInput.check_not_among(self, snapshots: [Snapshot]) {
  claim if succeeds {
    promises.excludes_file(snapshots, @stat_when_read) and any io.stat(path) returned stat {
      path == @path and promises.excludes_file(snapshots, stat)
    }
  }

  if has_file(snapshots, @stat_when_read) or has_file(snapshots, io.stat(@path)) {
    fail TableProblem.labels_are_a_snapshot
  }
}

fn has_file(snapshots: [Snapshot], stat: io.Stat?) -> Bool {
  file = stat else return false
  snapshots.any(snapshot => snapshot.device == file.device and snapshot.inode == file.inode)
}

// Why a run stops, where that's the fault of a file or a table, and what the user is told.
import ./tables { Table }

// A file that the command line names can't be used. The message says which, and why.
pub data BadFile { message: Text }

// What can go wrong with one table. Only a TableFailure says which table that was.
pub type TableProblem =
  | bad_snapshots(message: Text)
  | labels_are_a_snapshot
  | server_stopped(message: Text)
  | response_rejected(reason: Text)

pub data TableFailure { table: Table, problem: TableProblem }

pub fn TableFailure.message(self) -> Text {
  @table.prefix(": ") + match @problem {
    :bad_snapshots(message) | :server_stopped(message) => message
    :labels_are_a_snapshot =>
      "--labels is one of the snapshots, so each label would be joined to itself"
    :response_rejected(reason) => "the feature server's response was rejected: {reason}"
  }
}

pub fn TableFailure.exit_code(self) -> u8 {
  if @problem is :response_rejected(_) { 3 } else { 1 }
}

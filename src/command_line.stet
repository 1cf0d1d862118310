// The program's options. The comments on them are the text of --help.
import cli
import ./tables

// Builds a training file, in which each label has the latest features at or before its time.
pub data Options {
  snapshots: cli.File,             // the folder of feature snapshots
  labels: cli.File,                // the labeled events, as CSV
  out: cli.File,                   // where to save the training file
  report: cli.File?,               // save the report here, and print only its warnings and counts
  table_names: List<tables.Name>,  // a subfolder to join as a table, in place of the folder itself
  delays: List<Text>,              // how long after its stamp a row is known, such as 6h
  max_ages: List<Text>,            // how long after its stamp a row expires, such as 7d
}

pub Options is cli.Cli {
  snapshots as "--snapshots FOLDER"
  report as "--report FILE"
  table_names as "--table NAME"
  delays as "--delay [NAME=]SPAN"
  max_ages as "--max-age [NAME=]SPAN"
}

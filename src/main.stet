// The command that drives the engine.
import cli
import io
import system
import ./catalog { Catalog }
import ./counting
import ./loading
import ./problems { Damaged, Refused }
import ./questions
import ./report
import ./store

// Counts a table's rows, and keeps the summaries that save the most reading.
data Options {
  folder: cli.File,  // the folder that holds the store
  command: Command,
}

type Command =
  | create(columns: List<Text>)  // make a store for a table with these columns
  | load(file: cli.FileOrDash)   // add the rows of a CSV file, whose first line names its columns
  | count(words: List<Text>)     // count rows by each COLUMN, where each COLUMN=VALUE holds
  | report                       // show the summaries, and the questions that each serves

Options is cli.Cli { folder as "STORE", command as "COMMAND" }

// Returns what to print. The store is closed by then, so a slow reader holds nobody up.
fn run(folder: Path, command: Command) -> Text {
  match command {
    :create(names) => {
      store.create(folder, Catalog.new(names))
      ""
    }
    :load(file) => {
      var opened = store.open_to_edit(folder)
      rows = loading.load(edit opened, io.reader_or_stdin(file.path()))
      "Loaded {rows.with_noun("row")}.\n"
    }
    :count(words) => {
      opened = store.open_to_read(folder)
      counting.answer(opened, opened.catalog.base, questions.parse(opened.catalog, words))
    }
    :report => report.overview(store.open_to_read(folder).catalog)
  }
}

fn report_error(exit_code: u8, message: Str) -> u8 {
  io.report(exit_code, "summaries: {system.unquoted_line(message)}")
}

pub fn main() -> u8 {
  options = cli.read<Options>("summaries") catch e { return cli.report(e) }
  output = run(options.folder.path(), options.command) catch e {
    return match e {
      Refused(refused) => report_error(1, refused.message)
      Damaged(damaged) => report_error(3, "\"{damaged.file}\" is damaged")
      io.Error(failure) => report_error(3, "{failure}")
    }
  }

  io.with_stdout(add => add(output)) catch e { return report_error(3, "output was lost: {e}") }
  0
}

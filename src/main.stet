// The command that drives the engine.
import cli
import io
import system
import ./building
import ./catalog { Catalog }
import ./commands { ChangeOptions, CountOptions }
import ./history
import ./problems { Damaged, Refused, Unsound }
import ./report
import ./sizing
import ./store { Store }

// Only `commit_summary_pages` writes to a summary's file, so its claims cover every command.
claim never uses files except [
  files.read,
  store.create,
  store.open_to_read,
  store.open_to_edit,
  store.spool,
  Store.remove_leftovers,
  Store.commit,
  Store.write_values,
  Store.replace_values,
  Store.write_rows,
  Store.commit_summary_pages,
]

// A save replaces whatever has its name, so it's only for the catalog.
claim before io.Folder.save(_, name, _, _, _) { name == "catalog" }

// Counts a table's rows, and keeps the summaries that save the most reading.
data Options {
  folder: cli.File,  // the folder that holds the store
  command: Command,
}

type Command =
  | create(columns: List<Text>)                 // make a store for a table with these columns
  | load(file: cli.FileOrDash, ChangeOptions)   // add the rows of a CSV file that names its columns
  | remove(filters: List<Text>, ChangeOptions)  // remove the rows that match each COLUMN=VALUE
  // remove the rows that match each COLUMN=VALUE, and add a CSV file's in their place
  | replace(file: cli.FileOrDash, filters: List<Text>, ChangeOptions)
  // give the value NEW to every row that has OLD in a column
  | rename(column: Text, old: cli.AnyText, new: cli.AnyText)
  | count(words: List<Text>, CountOptions)  // count by each COLUMN, where COLUMN=VALUE
  | history(HistoryCommand)  // show or change the record of past questions
  | sizes(SizingOptions)  // estimate the size of each summary that could save some reading
  | allow(size: Text)  // set the disk allowance for summaries, such as 500K or 2G
  | plan(SizingOptions)  // pick the summaries to keep, and plan the move to them
  | apply(ApplyOptions)  // build and drop summaries as planned, from where the move last stopped
  | report  // show the summaries, and the questions that each serves
  | repair  // check the rows and the values, and then drop any summary that is damaged

type HistoryCommand =
  | show                       // list the questions, the commonest first
  | add(file: cli.FileOrDash)  // add lines such as `40 term level=graduate`
  | clear                      // forget every question

data SizingOptions {
  max_unions: Size = sizing.usual_max_unions,  // the most mixes of questions to size
}

data ApplyOptions {
  steps: Steps?,                                      // stop after this many steps
  step_pages: StepPages = building.usual_step_pages,  // the most pages that a step writes
}

type Steps = Int where it >= 1
type StepPages = Int where 1 <= it < 1 << 51

Options is cli.Cli { folder as "STORE", command as "COMMAND" }

fn dispatch(folder: Path, command: Command) {
  match command {
    :create(names) => store.create(folder, Catalog.new(names))
    :load(file, options) => print(commands.load(folder, file.path(), options, line => print(line)))
    :remove(words, options) => print(commands.remove(folder, words, options, line => print(line)))
    :replace(file, words, options) =>
      print(commands.replace(folder, file.path(), words, options, line => print(line)))
    :rename(column, from, to) => print(commands.rename(folder, column, from.text(), to.text()))
    :count(words, options) => print(commands.count(folder, words, options))
    :history(:show) => print(history.as_log(store.read(folder)))
    :history(:add(file)) => commands.add_history(folder, file.path())
    :history(:clear) => commands.clear_history(folder)
    :sizes(options) => print(commands.sizes(folder, options.max_unions))
    :allow(size) => print(commands.allow(folder, size))
    :plan(options) => print(commands.plan(folder, options.max_unions))
    :apply(options) =>
      print(commands.apply(folder, options.steps, options.step_pages, line => print(line)))
    :repair => print(commands.repair(folder))
    :report => print(report.overview(store.read(folder)))
  }
}

fn print(text: Str) { io.with_stdout(add => add(text)) }

fn report_error(exit_code: u8, message: Str) -> u8 {
  io.report(exit_code, "summaries: {system.unquoted_line(message)}")
}

pub fn main() -> u8 {
  options = cli.read<Options>("summaries") catch e { return cli.report(e) }
  dispatch(options.folder.path(), options.command) catch e {
    return match e {
      Refused(refused) => report_error(1, refused.message)
      Damaged(damaged) => report_error(3, damaged.message())
      Unsound(unsound) => {
        for message in unsound.messages { _ = report_error(3, message) }
        3
      }
      io.Error(failure) => report_error(3, "{failure}")
    }
  }

  0
}

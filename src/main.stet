// The command line. Each command returns the text to print.
import cli
import io
import system
import time { Date }
import zone
import ./folder
import ./rows { InputError }
import ./wording

// Tells each airline how its meals differ from the declarations that it last accepted.
type Command =
  | show(kitchen: cli.File, meal: Text, ShowOptions)  // explain a meal's declaration

data ShowOptions {
  on: Date?,  // the day to show, if not today
}

Command is cli.Cli
ShowOptions is cli.Cli { on as "--on DATE" }

// A request that can't be met, although the kitchen's files are in order.
data Refusal { message: Text }

fn local_date() -> Date {
  local = zone.local(system.time_zone()) catch e { fail Refusal { message: "{e}" } }
  local.to_local(Clock.now()).date
}

fn show(path: Path, typed_name: Str, options: ShowOptions) -> Text {
  cookbook = folder.read_cookbook(path)
  name = rows.normal_name(typed_name)
  if not cookbook.has(name) {
    fail Refusal { message: "{name} has no recipe and no stock" }
  }

  wording.breakdown(cookbook.meal(name), options.on else local_date())
}

fn perform(command: Command) -> Text {
  match command {
    :show(kitchen, meal, options) => show(kitchen.path(), meal, options)
  }
}

fn report_error(exit_code: u8, message: Str) -> u8 {
  io.report(exit_code, "meal-notices: {system.unquoted_line(message)}")
}

fn main() -> u8 {
  command = cli.read<Command>("meal-notices") catch e { return cli.report(e) }
  io.write_stdout(perform(command)) catch failure {
    return match failure {
      Refusal(e) => report_error(1, e.message)
      InputError(e) => report_error(1, e.describe())
      io.Error(e) => report_error(3, "{e.unquoted()}")
    }
  }

  0
}

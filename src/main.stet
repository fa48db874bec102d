// The command line. Each command returns the text to print.
import cli
import io
import system
import time { Date }
import zone
import ./account { Acknowledgement }
import ./airline { Reference }
import ./folder
import ./kitchen { Kitchen }
import ./labels
import ./ledger { Ledger, adds_batches, keeps_records }
import ./names { Name }
import ./review { Review, adds_true_notices, is_full_review }
import ./rows { InputError }
import ./status
import ./unused { leaves_nothing_out }
import ./warnings
import ./wording

// Tells each airline how its meals differ from the declarations that it last accepted.
type Command =
  | run(kitchen: cli.File, RunOptions)  // write notices and attention.csv
  | ack(kitchen: cli.File, notices: Notices, AckOptions)  // record that notices were acknowledged
  | labels(kitchen: cli.File, LabelsOptions)  // list the labels to print
  | printed(kitchen: cli.File, notices: Notices, PrintedOptions)  // record batches of labels
  | status(kitchen: cli.File, StatusOptions)  // list the outstanding notices
  | show(kitchen: cli.File, meal: Text, ShowOptions)  // explain a meal's declaration

data RunOptions {
  dry_run: Bool,  // print drafts of the notices, and change nothing
  today: Date?,   // run as of an earlier date
}

type Notices = List<Text> where it.size > 0

data AckOptions {
  signer: Text?,  // who acknowledged them for the airline
  today: Date?,   // record it as of an earlier date
}

data LabelsOptions {
  recorded: Bool,  // list the batches that were printed instead
  today: Date?,    // list them as of an earlier date
}

data PrintedOptions {
  first_day: Date?,  // the first day that the labels are used, if not today
  today: Date?,      // record them as of an earlier date
}

data StatusOptions {
  all: Bool,  // list the acknowledged ones too
}

data ShowOptions {
  on: Date?,  // the day to show, if not today
}

Command is cli.Cli
RunOptions is cli.Cli { today as "--today DATE" }

AckOptions is cli.Cli {
  signer as "--by NAME"
  today as "--today DATE"
}

LabelsOptions is cli.Cli { today as "--today DATE" }

PrintedOptions is cli.Cli {
  first_day as "--from DATE"
  today as "--today DATE"
}

ShowOptions is cli.Cli { on as "--on DATE" }

// A request that can't be met, although the kitchen's files are in order.
data Refusal { message: Text }

// No command, present or future, saves a ledger that has lost or changed a record.
claim before folder.save_ledger(_, saved) {
  last folder.load_ledger returned loaded and keeps_records(loaded, saved)
}

// And nothing else writes to the kitchen's folder.
claim never uses files except [
  files.read,
  io.lock,
  folder.save_ledger,
  folder.write_notices,
  folder.write_attention,
]

fn local_date() -> Date {
  local = zone.local(system.time_zone()) catch e { fail Refusal { message: "{e}" } }
  local.to_local(Clock.now()).date
}

// A mistyped date mustn't reach the ledger, since nothing there can be taken back.
fn working_date(requested: Date?, ledger: Ledger) -> Date {
  now = local_date()
  today = requested else now
  if now < today { fail Refusal { message: "{today} is in the future" } }
  if ledger.last_issued() is some(issued) and today < issued {
    fail Refusal { message: "{today} is before the last notice, which was issued on {issued}" }
  }

  today
}

// Prints the warnings, and refuses a kitchen that has unused names.
fn check_kitchen(path: Path, kitchen: Kitchen, today: Date) {
  unused_names = unused.find(kitchen, folder.read_unused(path))
  for warning in warnings.find(kitchen, unused_names, today) {
    io.print_error("meal-notices: warning: {warning}")
  }

  refusals = unused_names.refusals()
  if not refusals.is_empty() {
    for refusal in refusals { io.print_error("meal-notices: {refusal}") }
    fail Refusal { message: "correct the spelling of each unused name, or list it in unused.csv" }
  }
}

fn run(path: Path, options: RunOptions) -> Text {
  // No airline can be sent a notice whose number a crash could free again.
  claim before folder.write_notices(_, written) { folder.save_ledger(ledger: written) returned _ }
  claim if options.dry_run {
    folder.save_ledger never called and folder.write_attention never called
  }

  // The notices are written last, so if any other file fails, the next run writes and names them.
  claim before folder.write_notices(_, _) { folder.write_attention returned _ }

  // It only adds notices, each of them true of the kitchen that was read.
  claim before folder.save_ledger(_, saved) {
    last folder.load_ledger returned loaded and any folder.read_kitchen(_, today) returned kitchen {
      adds_true_notices(loaded, saved, kitchen, today)
    }
  }

  // The ledger that's saved and the flights that are listed are a full review of what was read.
  claim if succeeds and not options.dry_run {
    folder.write_notices returned _ and folder.write_attention returned _
  }

  claim before folder.write_attention(_, entries) {
    any folder.read_kitchen(_, today) returned kitchen {
      any folder.save_ledger(_, saved) returned _ { is_full_review(entries, kitchen, saved, today) }
    }
  }

  // Even a dry run succeeds only if every row reaches a meal on a menu, or is excused.
  claim if succeeds {
    last folder.read_kitchen returned kitchen
      and last folder.read_unused returned listed
      and leaves_nothing_out(kitchen, listed)
  }

  // A run that's refused writes nothing, and so uses up no number.
  claim if fails Refusal(_) or fails InputError(_) {
    folder.save_ledger never called
      and folder.write_attention never called
      and folder.write_notices never called
  }

  _lock = io.lock("{path}/")
  var ledger = folder.load_ledger(path)
  today = working_date(options.today, ledger)
  kitchen = folder.read_kitchen(path, today)
  check_kitchen(path, kitchen, today)
  review = Review.of(kitchen, edit ledger, today)
  if options.dry_run { return review.drafts(ledger) }

  folder.save_ledger(path, ledger)
  folder.write_attention(path, review.flights)
  written = folder.write_notices(path, ledger)
  review.summary(ledger, written)
}

fn not_a_number(typed: Str) -> Text { "{typed} isn't a notice number, such as NW-0001" }

// Records all of the acknowledgements, or none if one is wrong.
fn acknowledge(path: Path, notices: [Text], options: AckOptions) -> Text {
  // It settles each notice that's named, and no other.
  claim before folder.save_ledger(_, saved) {
    last folder.load_ledger returned loaded and settles(notices, loaded, saved)
  }

  claim if succeeds { folder.save_ledger returned _ }

  _lock = io.lock("{path}/")
  var ledger = folder.load_ledger(path), report = ""
  spec loaded = ledger
  reply = Acknowledgement { recorded: working_date(options.today, ledger), signer: options.signer }
  for index, typed in notices {
    invariant keeps_records(loaded, ledger) and settles(notices[..index], loaded, ledger)

    reference = Reference.parse(typed) else fail Refusal { message: not_a_number(typed) }
    match ledger.acknowledge(reference, reply) {
      :recorded => report.add("{reference} is acknowledged.\n")
      :already_recorded => report.add("{reference} was already acknowledged.\n")
      :no_such_notice => fail Refusal {
        message: "there is no notice {reference}, so nothing was recorded",
      }
    }
  }

  folder.save_ledger(path, ledger)
  report
}

spec fn settles(named: [Text], before: Ledger, after: Ledger) -> Bool {
  every reference: Reference {
    after.is_outstanding(reference)
      == (before.is_outstanding(reference)
        and every typed in named { Reference.parse(typed) != reference })
  }
}

fn list_labels(path: Path, options: LabelsOptions) -> Text {
  claim never uses files except [files.read, io.lock]

  // No wording is given out while a misspelled row could be hiding an allergen.
  claim if succeeds and not options.recorded {
    last folder.read_kitchen returned kitchen
      and last folder.read_unused returned listed
      and leaves_nothing_out(kitchen, listed)
  }

  _lock = io.lock("{path}/", shared: true)
  ledger = folder.load_ledger(path)
  if options.recorded {
    check_has_notices(ledger)

    // This list needs no date, so like `status`, it can't be stopped by a clock that's wrong.
    if options.today is not none { _ = working_date(options.today, ledger) }
    return labels.recorded(ledger)
  }

  today = working_date(options.today, ledger)
  kitchen = folder.read_kitchen(path, today)
  check_kitchen(path, kitchen, today)
  lines = labels.needed(kitchen, ledger, today)
    else fail Refusal { message: "notices are due, so run first" }
  labels.report(lines)
}

// Records a batch of labels for each notice, or none if one is refused.
fn record_batches(path: Path, notices: [Text], options: PrintedOptions) -> Text {
  // It adds a batch for each notice that's named, never from a past day, and changes nothing else.
  claim before folder.save_ledger(_, saved) {
    last folder.load_ledger returned loaded
      and last working_date returned today
      and today <= (options.first_day else today)
      and adds_batches(loaded, saved, references(notices), options.first_day else today)
  }

  claim if succeeds { folder.save_ledger returned _ }
  claim if fails Refusal(_) or fails InputError(_) { folder.save_ledger never called }

  _lock = io.lock("{path}/")
  var ledger = folder.load_ledger(path), report = "", problems = List<Text>()
  spec loaded = ledger
  today = working_date(options.today, ledger)
  first_day = options.first_day else today
  if first_day < today {
    fail Refusal { message: "{first_day} is in the past, so nothing was recorded" }
  }

  for index, typed in notices {
    invariant keeps_records(loaded, ledger)
    invariant if problems.is_empty() {
      adds_batches(loaded, ledger, references(notices[..index]), first_day)
    }

    notice = Reference.parse(typed) else {
      problems.push(not_a_number(typed))
      continue
    }

    batch = ledger.record_batch(notice, first_day) catch e {
      problems.push(match e {
        :no_such_notice => "there is no notice {notice}"
        :allergens_unknown => "the allergens of {notice} are unknown on {first_day}"
      })

      continue
    }

    report.add("{batch.describe(notice.airline)}\n")
  }

  if not problems.is_empty() {
    for problem in problems { io.print_error("meal-notices: {problem}") }
    fail Refusal { message: "nothing was recorded" }
  }

  folder.save_ledger(path, ledger)
  report
}

spec fn references(named: [Text]) -> [Reference] {
  named.filter_map(typed => Reference.parse(typed))
}

fn list_notices(path: Path, options: StatusOptions) -> Text {
  _lock = io.lock("{path}/", shared: true)
  ledger = folder.load_ledger(path)
  check_has_notices(ledger)
  status.report(ledger, options.all)
}

// In the wrong folder, an empty list would be a false comfort.
fn check_has_notices(ledger: Ledger) {
  if ledger.accounts.is_empty() {
    fail Refusal { message: "no notice has been issued in that folder" }
  }
}

fn show(path: Path, typed_name: Str, options: ShowOptions) -> Text {
  (cookbook, _) = folder.read_cookbook(path)
  name = Name(typed_name)
  if not cookbook.has(name.key) {
    fail Refusal { message: "{name} has no recipe and no stock" }
  }

  wording.breakdown(cookbook.meal(name.key), options.on else local_date())
}

fn perform(command: Command) -> Text {
  match command {
    :run(kitchen, options) => run(kitchen.path(), options)
    :ack(kitchen, notices, options) => acknowledge(kitchen.path(), notices, options)
    :labels(kitchen, options) => list_labels(kitchen.path(), options)
    :printed(kitchen, notices, options) => record_batches(kitchen.path(), notices, options)
    :status(kitchen, options) => list_notices(kitchen.path(), options)
    :show(kitchen, meal, options) => show(kitchen.path(), meal, options)
  }
}

fn report_error(exit_code: u8, message: Str) -> u8 {
  io.report(exit_code, "meal-notices: {system.unquoted_line(message)}")
}

fn main() -> u8 {
  command = cli.read<Command>("meal-notices") catch e { return cli.report(e) }
  io.write_stdout(perform(command)) catch failure {
    return match failure {
      Refusal(e) => report_error(1, e.message)
      InputError(e) => report_error(1, e.describe())
      io.Error(e) => report_error(3, "{e.unquoted()}")
    }
  }

  0
}

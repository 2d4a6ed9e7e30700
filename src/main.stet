// The `returns` command, which keeps each customer's history in a file and drives the library.
import cli
import io
import json { Json }
import system
import ./counter
import ./history { History }
import ./plan { Visit }
import ./policy { Name, Policy }
import ./purchase { Sale }
import ./report

// Decides whether returned cosmetics earn a refund, an exchange or nothing.
data Options { command: Command }

type Command =
  | buy(history: cli.File, sale: cli.File)  // record a sale
  | quote(history: cli.File, visit: cli.File, Quote)  // decide a return, and change nothing
  | accept(history: cli.File, visit: cli.File, Accept)  // decide a return, and record it
  | cancel(history: cli.File, Cancel)  // take out a return that was entered by mistake
  | show(history: cli.File)  // list what was bought and returned

data Quote {
  policy: cli.File?,  // the store's policy
}

data Accept {
  policy: cli.File?,  // the store's policy
  slip: Name,         // a name for this return, which no other may have
}

data Cancel {
  slip: Name,  // the name of the return
}

Options is cli.Cli { command as "COMMAND" }
Quote is cli.Cli { policy as "--policy FILE" }
Accept is cli.Cli { policy as "--policy FILE", slip as "--slip NAME" }
Cancel is cli.Cli { slip as "--slip NAME" }

type Failure = refused(Text) | bad_file(Text)

fn read_json<T: Json + Owned>(file: cli.File) -> T {
  source = io.read(file.path())
  json.decode_strict<T>(source) catch e { fail Failure.bad_file("{file.path()}: {e}") }
}

fn read_policy(file: cli.File?) -> Policy {
  if file is some(named) { read_json<Policy>(named) } else { Policy {} }
}

fn parse_history(file: cli.File, source: [u8]) -> History {
  History.from_json(source) catch e { fail Failure.bad_file("{file.path()}: {e}") }
}

fn read_history(file: cli.File) -> History { parse_history(file, io.read(file.path())) }

// It draws on the slips inside the update, so that two tills can't both spend the same credit.
fn buy(file: cli.File, sale: Sale) -> Text {
  var output = ""
  io.update(file.path(), saved => {
    var past = if saved is some(source) { parse_history(file, source) } else { History.new() }
    payment = past.add_sale(sale) catch e { fail Failure.refused("{e}") }
    if not sale.slips.is_empty() { output = report.of_payment(payment) }
    past.to_json().into_bytes()
  })

  output
}

fn quote(file: cli.File, visit: Visit, terms: Policy) -> Text {
  past = read_history(file)
  decision = counter.quote(terms, past, visit) catch e { fail Failure.refused("{e}") }
  report.of_decision(visit.items, decision)
}

// It decides inside the update, so that two clerks can't both take the same unit.
fn accept(file: cli.File, visit: Visit, terms: Policy, slip: Name) -> Text {
  var output = ""
  io.update(file.path(), saved => {
    var past = parse_history(file, saved else fail io.error(file.path(), :missing))
    decision = counter.accept(terms, edit past, visit, slip) catch e { fail Failure.refused("{e}") }
    output = report.of_decision(visit.items, decision)
    past.to_json().into_bytes()
  })

  output
}

// It looks for the slip inside the update, so that two tills can't both cancel it.
fn cancel(file: cli.File, slip: Name) -> Text {
  var output = ""
  io.update(file.path(), saved => {
    var past = parse_history(file, saved else fail io.error(file.path(), :missing))
    totals = past.cancel(slip) catch e { fail Failure.refused("{e}") }
    output = report.of_cancellation(slip, totals)
    past.to_json().into_bytes()
  })

  output
}

// Returns what to print.
fn run(command: Command) -> Text {
  match command {
    :buy(file, sale) => buy(file, read_json<Sale>(sale))
    :quote(file, visit, options) =>
      quote(file, read_json<Visit>(visit), read_policy(options.policy))
    :accept(file, visit, options) => {
      accept(file, read_json<Visit>(visit), read_policy(options.policy), options.slip)
    }
    :cancel(file, options) => cancel(file, options.slip)
    :show(file) => report.of_history(read_history(file))
  }
}

fn report_error(exit_code: u8, message: Str) -> u8 {
  io.report(exit_code, "returns: {system.unquoted_line(message)}")
}

fn main() -> u8 {
  options = cli.read<Options>("returns") catch e { return cli.report(e) }
  output = run(options.command) catch e {
    return match e {
      Failure(:refused(message)) => report_error(1, message)
      Failure(:bad_file(message)) => report_error(2, message)
      io.Error(reason) => report_error(2, "{reason.unquoted()}")
    }
  }

  io.write_stdout(output) catch e { return report_error(3, "done, but the output was lost: {e}") }
  0
}

// The command line. This is the only module that touches files.
import cli
import io
import json
import scan
import system
import time { Date }
import ./approval
import ./book
import ./by_category
import ./claims_file
import ./expenses { Expenses }
import ./expenses_file
import ./ledger { Ledger }
import ./report
import ./respelling
import ./terms { Terms }

// Builds grant reimbursement claims from expenses, award terms and earlier claims.
type Command =
  | init(Init)                        // start an award's claims file
  | draft(Inputs, Layout)             // print the next claim, and change nothing
  | finalize(code: Text, Inputs)      // make the draft with this code final
  | show(number: Int?, Show, Layout)  // print a final claim, or list them all

data Init {
  terms: cli.File,   // the award's terms, in JSON
  claims: cli.File,  // the file to create
}

data Inputs {
  terms: cli.File,     // the award's terms, in JSON
  expenses: cli.File,  // costs and refunds, in CSV
  claims: cli.File,    // the award's final claims
  through: Date,       // the last day that the claim covers, as in 2026-03-31
}

data Show {
  claims: cli.File,  // the award's final claims
}

data Layout {
  by_category: Bool,  // print only the claim's totals by category, as CSV
}

Command is cli.Cli
Inputs is cli.Cli { through as "--through DATE" }

// Only these two write anything.
claim never uses files except [files.read, init, finalize]

// The message is for the user.
data Refusal { message: Text }

fn refusal_of(file: cli.File, problem: Str) -> Refusal {
  Refusal { message: "{file.text()}: {problem}" }
}

fn read_terms(file: cli.File) -> Terms {
  text = io.read_text(file.path())
  terms.read(text) catch e {
    if e is json.Error(mistake) and mistake.offset is some(at) {
      fail refusal_of(file, "line {scan.position(text, at).line}: {e}")
    }

    fail refusal_of(file, "{e}")
  }
}

fn read_expenses(file: cli.File) -> Expenses {
  text = io.read_text(file.path())
  expenses_file.read(text, line => warn_of_line_break(file, line)) catch e {
    fail refusal_of(file, "{e}")
  }
}

// It's printed at once, since a hidden row may be why the file or the draft is then refused.
fn warn_of_line_break(file: cli.File, line: Int) {
  io.print_error(
    "grantclaim: {file.text()}: line {line}: warning: a cell has a line break. Look for a stray "
      + "quote, which could be hiding a row"
  )
}

// A missing file isn't taken for an empty one, or a mistyped name would claim everything again.
fn decode_claims(file: cli.File, contents: [u8]?) -> Ledger {
  saved = contents else fail refusal_of(file, "no such file. For a new award, run init first")
  claims_file.decode(saved) catch e { fail refusal_of(file, "not a valid claims file: {e}") }
}

fn read_claims(file: cli.File) -> Ledger {
  contents = io.read(file.path()) catch io.Error { reason: :missing, .. } {
    return decode_claims(file, none)
  }

  decode_claims(file, contents)
}

fn init(options: Init) -> Text {
  award = read_terms(options.terms).award
  io.save_new(options.claims.path(), claims_file.encode(Ledger(award)))
  "Started a claims file, with no claims in it yet.\n"
}

fn draft(inputs: Inputs, layout: Layout) -> Text {
  (award, file) = (read_terms(inputs.terms), read_expenses(inputs.expenses))
  history = read_claims(inputs.claims)
  next = history.draft(award, file, inputs.through)
  if layout.by_category { return by_category.render(history.claims, next) }
  "{report.render(next, :draft)}Draft code: {approval.code_of(next)}\n"
}

// The draft is made again while other runs are kept waiting, so two can't claim the same expenses.
fn finalize(code: Str, inputs: Inputs) -> Text {
  // The claims that are saved begin with all those that were just loaded.
  claim before claims_file.encode(saved) {
    last decode_claims returned loaded and loaded.claims.is_prefix_of(saved.claims)
  }

  // The last of them has the code that was given.
  claim before claims_file.encode(saved) {
    saved.claims.last() is some(added) and approval.code_of(added) == code
  }

  (award, file) = (read_terms(inputs.terms), read_expenses(inputs.expenses))
  var output = ""
  io.update(inputs.claims.path(), contents => {
    var history = decode_claims(inputs.claims, contents)
    if approval.is_last(history, code, inputs.through) {
      output = "This claim was already final, so nothing has been added.\n\n"
    } else {
      history = approval.finalize(history, award, file, inputs.through, code)
      output = ""
    }

    output.add(report.render(history.claims[history.claims.size - 1], :final))
    claims_file.encode(history).into_bytes()
  })

  output
}

fn show(number: Int?, options: Show, layout: Layout) -> Text {
  history = read_claims(options.claims)
  wanted = number else return report.list(history)
  at = history.claims.find_where(each => each.number == wanted)
    else fail refusal_of(options.claims, "there's no claim {wanted}")
  if layout.by_category {
    return by_category.render(history.claims[..at], history.claims[at])
  }

  report.render(history.claims[at], :final)
}

// Returns what to print.
fn run(command: Command) -> Text {
  match command {
    :init(options) => init(options)
    :draft(inputs, layout) => draft(inputs, layout)
    :finalize(code, inputs) => finalize(code, inputs)
    :show(number, options, layout) => show(number, options, layout)
  }
}

fn main() -> u8 {
  command = cli.read<Command>("grantclaim", reject_repeats: true) catch e { return cli.report(e) }
  if command is :show(none, _, layout) and layout.by_category {
    return cli.report(cli.invalid("grantclaim", "show --by-category needs a claim's number"))
  }

  output = run(command) catch e {
    message = match e {
      Refusal(refusal) => refusal.message
      io.Error(failure) => "{failure.unquoted()}"
      approval.StaleCode(stale) => "{stale}"
      book.Conflict(conflict) => "{conflict}"
      respelling.Respelled(respelled) => "{respelled}"
      ledger.Mismatch(mismatch) => "{mismatch}"
    }

    return io.report(1, "grantclaim: {system.unquoted_line(message)}")
  }

  io.with_stdout(print => print(output)) catch e {
    return io.report(3, "grantclaim: the output is incomplete: {e}")
  }

  0
}

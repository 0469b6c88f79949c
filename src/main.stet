// The command: it reads the profiles and the sessions, and prints the report, or else the
// customers' totals or one's statement.
import cli
import io
import json
import system
import ./outline { Outline }
import ./copies
import ./customers { Customers, Mistake }
import ./lines
import ./output
import ./profiles { Carrier }
import ./statements
import ./traffic { Traffic }

// Says which texts arrived, from recorded SMPP sessions. For example:
// receipt-matcher --profiles carriers.json --carrier mtn a.smpp b.smpp --carrier glo c.smpp
data Options {
  profiles: cli.File,    // a JSON file that says how each carrier writes its identifiers
  json: Bool,            // print a JSON object on each line
  customers: cli.File?,  // print totals for the customers whose senders this JSON file lists
  statement: Text?,      // print this customer's statement in place of the totals
  save: cli.File?,       // also write each customer's statement to DIR/NAME.csv
  inputs: List<Input>,
}

type Input =
  | carrier(Text)      // the carrier of the sessions that follow
  | session(cli.File)  // the PDUs of one connection, in both directions

Options is cli.Cli {
  profiles as "-p --profiles FILE",
  customers as "--customers FILE",
  statement as "--statement NAME",
  save as "--save DIR"
}

Input is cli.Cli { carrier as "-c --carrier NAME", session as "SESSION" }

// Why a run can't begin, in words for the user.
data Refusal { message: Text }

// The error's own text hides a Map's keys, which here are the carriers' or the customers' names.
fn bad_json(file: cli.File, error: json.Error) -> Refusal {
  place = if error.path.is_empty() { "" } else { "{error.path}: " }
  Refusal { message: "{file.text()}: {place}{error.reason}" }
}

fn read_profiles(file: cli.File) -> List<Carrier> {
  profiles.parse(io.read(file.path())) catch json.Error(e) { fail bad_json(file, e) }
}

fn read_customers(file: cli.File) -> Customers {
  source = io.read(file.path())
  customers.parse(source) catch e {
    fail match e {
      json.Error(error) => bad_json(file, error)
      Mistake(mistake) => Refusal { message: "{file.text()}: {mistake.message()}" }
    }
  }
}

// Returns none if the options ask for the report.
fn customers_for(options: Options) -> Customers? {
  file = options.customers else {
    if options.statement is some(name) {
      fail Refusal { message: "--statement {name} needs --customers" }
    }

    if options.save is not none { fail Refusal { message: "--save needs --customers" } }
    return none
  }

  if options.json {
    fail Refusal { message: "--customers can't be used with --json" }
  }

  known = read_customers(file)
  if options.statement is some(name) and not known.senders.has(name) {
    fail Refusal { message: "there's no customer {name} in {file.text()}" }
  }

  known
}

fn read_sessions(inputs: [Input], carriers: [Carrier]) -> Traffic {
  claim if succeeds { result.is_sound() }

  // No send is reported or billed twice, however often the files have it.
  claim if succeeds {
    every at in 0..result.submissions.size { not copies.is_copy(result.submissions, at) }
  }

  if inputs.last() is not some(:session(_)) {
    fail Refusal { message: "expected --carrier NAME, and then that carrier's session files" }
  }

  var seen = Traffic {}, current: Carrier? = none
  var identities = Set<(Int, Int)>()
  for input in inputs {
    match input {
      :carrier(name) => current = carriers.first_where(carrier => carrier.name == name)
        else fail Refusal { message: "there's no profile for the carrier {name}" }
      :session(file) => {
        carrier = current else fail Refusal { message: "{file.text()} needs a --carrier before it" }

        // A session that was read twice would make each of its receipts fit two submissions.
        if io.stat(file.path()) is some(stat) and not identities.add((stat.device, stat.inode)) {
          fail Refusal { message: "{file.text()} is given twice" }
        }

        seen.add_file(file.text(), carrier, io.reader(file.path()).read_all())
      }
    }
  }

  seen.finish()
  seen
}

fn print_report(listed: Outline, as_json: Bool) {
  claim if succeeds {
    if as_json {
      output.print_json(listed) returned _
    } else {
      output.print_listing(listed) returned _
    }
  }

  claim output.print_json.calls.size + output.print_listing.calls.size <= 1

  if as_json { output.print_json(listed) } else { output.print_listing(listed) }
}

fn complain(exit_code: u8, message: Str) -> u8 {
  io.report(exit_code, "receipt-matcher: {system.unquoted_line(message)}")
}

fn main() -> u8 {
  // A problem in the sessions, or output that wasn't all printed and saved, shows in the exit code.
  claim if result == 0 {
    any customers_for(options) returned _ {
      (if options.customers is none {
        print_report returned _
      } else {
        output.print_accounts returned _
      }) and if options.save is not none { output.save_statements returned _ }
    }
  }

  claim if result == 0 {
    every read_sessions(_, _) returned seen { seen.problems.size == 0 }
  }

  // What's printed is the report on all that was read.
  claim before print_report(listed, _) {
    last read_sessions(_, _) returned seen and identical(listed.seen, seen)
  }

  // The statements are on all that was read, too.
  claim before statements.accounts(_, all) {
    last read_sessions(_, _) returned seen and all == lines.of(seen)
  }

  // A run that's refused prints and saves nothing.
  claim if result == 2 {
    print_report never called
      and output.print_accounts never called
      and output.save_statements never called
  }

  claim never uses files except [files.read, output.save_statements]

  options = cli.read<Options>("receipt-matcher") catch e { return cli.report(e) }
  (billed, seen) = (
    customers_for(options),
    read_sessions(options.inputs, read_profiles(options.profiles)),
  ) catch e {
    return match e {
      Refusal(refusal) => complain(2, refusal.message)
      io.Error(error) => complain(2, "{error}")
    }
  }

  problem_count = seen.problems.size
  if billed is some(known) {
    accounts = statements.accounts(known, lines.of(seen))

    // This comes first, so that a reader that goes away, as `| head` does, can't cut it short.
    if options.save is some(folder) {
      output.save_statements(accounts, folder.path()) catch e {
        return complain(3, "the statements weren't all saved: {e}")
      }
    }

    output.print_accounts(accounts, options.statement) catch e {
      return complain(3, "the output is incomplete: {e}")
    }
  } else {
    print_report(outline.of(seen), options.json) catch e {
      return complain(3, "the report is incomplete: {e}")
    }
  }

  if problem_count == 0 { return 0 }
  complain(
    1,
    "the sessions have {problem_count.with_noun("problem", "problems")}, listed in the report",
  )
}

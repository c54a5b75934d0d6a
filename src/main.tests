// These tests run the real main on a simulated machine. This file has the helpers, and then the
// tests of the commands themselves. end_to_end/ has a file for each other subject.
import server/scenarios {
  CommandResult, check_all_or_nothing, check_concurrent, read_file, run_command, write_file,
}
import ./samples { example_claim_2, example_q1, example_q2, example_terms, header }

const init_line = "init --terms terms --claims claims"

// Runs the scene on a machine that has the files "terms", "rows" and "claims", with no claims yet.
pub fn with_award(award: [u8], rows: Str, scene: fn()) {
  files: [(Str, [u8]); 2] = [("terms", award), ("rows", rows.bytes)]
  scenarios.run(main, autostart: false, files: files, () => {
    expect run_command(init_line) == success("Started a claims file, with no claims in it yet.\n")
    scene()
  })
}

// The terms of an award for 2026, which have these JSON members besides its name and dates.
pub fn terms_of(award: Str, members: List<Str>) -> Text {
  """
    \{"award": "{award}", "start": "2026-01-01", "end": "2026-12-31",
    {members.join(", ")}}
    """
}

// The rows have every column, with the description last.
pub fn write_rows(rows: Str) { write_file("rows", "{header.trim()},description\n{rows}\n") }

pub fn inputs_through(day: Str) -> Text {
  "--terms terms --expenses rows --claims claims --through {day}"
}

// Drafts a claim, and returns the command that makes it final.
fn finalize_line(inputs: Str) -> Text {
  printed = run_command("draft {inputs}").stdout
  code = printed.cut_text("Draft code: ").1 else panic("a draft has a code")
  "finalize {code.trim()} {inputs}"
}

pub fn run_draft(through: Str) -> CommandResult { run_command("draft {inputs_through(through)}") }

pub fn draft_totals(through: Str) -> CommandResult {
  run_command("draft {inputs_through(through)} --by-category")
}

pub fn run_finalize(through: Str) -> CommandResult {
  run_command(finalize_line(inputs_through(through)))
}

// Runs the test once for each command. It's for files that are refused before the code is read.
pub fn draft_or_finalize(through: Str) -> CommandResult {
  run_command("{each("draft", "finalize 0")} {inputs_through(through)}")
}

// Makes the first claim final, and checks that it's saved just as an earlier build saved it.
pub fn finalize_as_before(checksum: Str) {
  expect run_finalize("2026-03-31").exit_code == 0
  expect (read_file("claims") else "").contains(checksum)
}

pub fn success(stdout: Str) -> CommandResult { CommandResult { stdout } }

pub fn totals(rows: Str) -> CommandResult {
  success("category,budget,earlier,this_claim,to_date,left,over_budget\n{rows}\n")
}

pub fn refused(message: Str) -> CommandResult {
  CommandResult { exit_code: 1, stderr: "grantclaim: {message}\n" }
}

pub fn line_break_warning(line: Int) -> Text {
  "grantclaim: rows: line {line}: warning: a cell has a line break. Look for a stray quote, which "
    + "could be hiding a row\n"
}

pub fn warned(line: Int, outcome: CommandResult) -> CommandResult {
  CommandResult { ..outcome, stderr: line_break_warning(line) + outcome.stderr }
}

const q1 = "--terms terms --expenses q1 --claims claims --through 2026-03-31"
const q2 = "--terms terms --expenses q2 --claims claims --through 2026-06-30"

fn with_example(scene: fn()) {
  with_award(example_terms, header, () => {
    write_file("q1", example_q1)
    write_file("q2", example_q2)
    scene()
  })
}

test "a draft is printed, and changes nothing" with scenarios {
  with_example(() => {
    before = read_file("claims")
    first = run_command("draft {q1}")
    expect first.exit_code == 0 and first.stderr == ""
    expect first.stdout.starts_with("Claim 1 for RIVER-26, through 2026-03-31 (DRAFT)\n")
    expect first.stdout.contains("\nAmount claimed: $39,296.00\nDraft code: ")
    expect run_command("draft {q1}") == first
    expect read_file("claims") == before
  })
}

test "a claims file is never started again, or taken to be empty" with scenarios {
  with_example(() => {
    expect run_command(init_line) == refused("claims: it already exists")
    expect run_command("draft {q1.replace("claims claims", "claims clams")}")
      == refused("clams: no such file. For a new award, run init first")
    write_file("claims", "")
    expect run_command("draft {q1}").stderr
      .starts_with("grantclaim: claims: not a valid claims file")
  })
}

test "a claims file that has been edited can't be used to claim a cost again" with scenarios {
  with_example(() => {
    expect run_command(finalize_line(q1)).exit_code == 0
    line = finalize_line(q2)
    edited = (read_file("claims") else "").replace("E-102", "E-999")
    write_file("claims", edited)
    expect run_command(each("draft {q1}", line, "show --claims claims"))
      == refused("claims: not a valid claims file: {claims_file.Altered {}}")
    expect read_file("claims") == edited
  })
}

test "a mistake in a file says where it is" with scenarios {
  with_example(() => {
    write_file("q1", "{header}a,2026-02-01,travel,-5,,,")
    expect run_command("draft {q1}") == refused(
      "q1: line 2: a negative amount needs refund_of, the id of the cost that was refunded"
    )
    write_file("q1", "{header}r,2026-02-01,,-5,,,a")
    expect run_command("draft {q1}") == refused("r refunds a, but no cost has that id")
    write_file("terms", example_terms.replace("250000,", "250000"))
    expect run_command("draft {q1}").stderr.starts_with("grantclaim: terms: line 7: must be JSON")
    write_file("terms", example_terms.replace("RIVER", "LAKE"))
    expect run_command("draft {q1}")
      == refused("the terms are for LAKE-26, but the claims are for RIVER-26")
  })
}

test "twelve thousand isn't read as twelve" with scenarios {
  row = each("S-1,2026-02-02,partners,12.000,,Delta Lab,,Testing", "R-1,2026-02-02,,-12.000,,,E-1,")
  with_award(example_terms, header, () => {
    write_rows("E-1,2026-02-01,travel,100.00,,,,Flight\n{row}")
    expect draft_or_finalize("2026-03-31") == refused(
      "rows: line 3: the amount has three digits after its point, so it could be in thousands. "
        + "Write it with two, and with no mark between thousands"
    )
  })
}

test "a wrong command line exits with 2" with scenarios {
  with_example(() => {
    expect run_command("draft {q1.replace("03-31", "02-30")}").exit_code == 2
    expect run_command("").exit_code == 2
    expect run_command("--help").stdout.contains("usage")
  })
}

test "only a draft or one final claim can be totaled" with scenarios {
  with_example(() => {
    result = run_command("{each("show --claims claims", finalize_line(q1))} --by-category")
    expect result.exit_code == 2 and result.stdout == ""
    expect run_command("show 1 --claims claims --by-category")
      == refused("claims: there's no claim 1")
  })
}

test "the example's two quarters" with scenarios {
  with_example(() => {
    expect run_command(finalize_line(q1)).stdout.ends_with("\nAmount claimed: $39,296.00\n")
    expect run_command(finalize_line(q2)) == CommandResult { stdout: example_claim_2.utf8_lossy() }
    expect run_command("draft {q2}").stdout.contains("\nAmount claimed: $0.00\n")
  })
}

test "a final claim is shown as it was, whatever happens later" with scenarios {
  with_example(() => {
    expect run_command("show --claims claims").stdout == "There are no final claims yet.\n"
    first = run_command(finalize_line(q1))
    write_file("terms", example_terms.replace(`"percent": 10`, `"percent": 5`))
    expect run_command(finalize_line(q2)).exit_code == 0
    expect run_command("show 1 --claims claims") == first
    expect run_command("show 3 --claims claims") == refused("claims: there's no claim 3")
    expect run_command("show --claims claims").stdout == """
      Claim  Through        Amount    To date
      1      2026-03-31  39,296.00  39,296.00
      2      2026-06-30  11,224.00  50,520.00

      """
  })
}

test "finalizing again adds nothing" with scenarios {
  with_example(() => {
    line = finalize_line(q1)
    first = run_command(line).stdout
    saved = read_file("claims")
    expect run_command(line).stdout
      == "This claim was already final, so nothing has been added.\n\n{first}"
    expect run_command(line.replace(q1, q2)) == refused("{approval.StaleCode {}}")
    expect read_file("claims") == saved
  })
}

test "a draft can't be made final once its files have changed" with scenarios {
  with_example(() => {
    line = finalize_line(q1)
    match each(0..3) {
      0 => write_file("q1", example_q1.replace("1200.00", "1200.01"))
      1 => write_file("terms", example_terms.replace("250000", "260000"))
      else => expect run_command(finalize_line(q1.replace("03-31", "01-31"))).exit_code == 0
    }

    saved = read_file("claims")
    expect run_command(line) == refused("{approval.StaleCode {}}")
    expect read_file("claims") == saved
  })
}

test "finalize doesn't create a claims file, or replace another file" with scenarios {
  with_example(() => {
    line = finalize_line(q1)
    expect run_command(line.replace("claims claims", "claims clams")).exit_code == 1
    expect run_command(line.replace("claims claims", "claims terms")).exit_code == 1
    expect read_file("clams") is none and read_file("terms") == example_terms.utf8_lossy()
  })
}

test "two commands at once act as if one ran after the other" with scenarios {
  with_example(() => {
    line = finalize_line(q1)
    rival = finalize_line(q1.replace("03-31", "01-31"))
    check_concurrent(line, each(line, rival, "draft {q1}", init_line))
  })
}

test "whatever fails, a claim is either final or not made" with scenarios {
  with_example(() => {
    expect run_command(finalize_line(q1.replace("03-31", "02-28"))).exit_code == 0
    check_all_or_nothing(finalize_line(q1), reads: ["draft {q1}"])
  })
}

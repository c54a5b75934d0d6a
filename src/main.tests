// These tests run the real main on a simulated machine.
import server/scenarios {
  CommandResult, check_all_or_nothing, check_concurrent, read_file, run_command, write_file,
}
import ./samples { header }

const terms_file: [u8] = embed "../example/terms.json"
const first_quarter: [u8] = embed "../example/q1.csv"
const second_quarter: [u8] = embed "../example/q2.csv"
const second_claim: [u8] = embed "../example/claim-2.txt"

const init_line = "init --terms terms --claims claims"
const q1 = "--terms terms --expenses q1 --claims claims --through 2026-03-31"
const q2 = "--terms terms --expenses q2 --claims claims --through 2026-06-30"

// Runs the scene on a machine that has the example's files, and a claims file with no claims.
fn with_award(scene: fn()) {
  files: [(Str, [u8]); 3] = [("terms", terms_file), ("q1", first_quarter), ("q2", second_quarter)]
  scenarios.run(main, autostart: false, files: files, () => {
    expect run_command(init_line).exit_code == 0
    scene()
  })
}

fn refused(message: Str) -> CommandResult {
  CommandResult { exit_code: 1, stderr: "grantclaim: {message}\n" }
}

// Drafts a claim, and returns the command that makes it final.
fn finalize_line(inputs: Str) -> Text {
  printed = run_command("draft {inputs}").stdout
  code = printed.cut_text("Draft code: ").1 else panic("a draft has a code")
  "finalize {code.trim()} {inputs}"
}

test "a draft is printed, and changes nothing" with scenarios {
  with_award(() => {
    before = read_file("claims")
    first = run_command("draft {q1}")
    expect first.exit_code == 0 and first.stderr == ""
    expect first.stdout.starts_with("Claim 1 for RIVER-26, through 2026-03-31 (DRAFT)\n")
    expect first.stdout.contains("\nAmount claimed: $39,296.00\nDraft code: ")
    expect run_command("draft {q1}") == first
    expect read_file("claims") == before
  })
}

test "a claims file is never started again, or taken to be empty" with scenarios {
  with_award(() => {
    expect run_command(init_line) == refused("claims: it already exists")
    expect run_command("draft {q1.replace("claims claims", "claims clams")}")
      == refused("clams: no such file. For a new award, run init first")
    write_file("claims", "")
    expect run_command("draft {q1}").stderr
      .starts_with("grantclaim: claims: not a valid claims file")
  })
}

test "a claims file that has been edited can't be used to claim a cost again" with scenarios {
  with_award(() => {
    expect run_command(finalize_line(q1)).exit_code == 0
    line = finalize_line(q2)
    edited = (read_file("claims") else "").replace("E-102", "E-999")
    write_file("claims", edited)
    expect run_command(each("draft {q1}", line, "show --claims claims"))
      == refused("claims: not a valid claims file: {claims_file.Altered {}}")
    expect read_file("claims") == edited
  })
}

test "a mistake in a file says where it is" with scenarios {
  with_award(() => {
    write_file("q1", "{header}a,2026-02-01,travel,-5,,,")
    expect run_command("draft {q1}") == refused(
      "q1: line 2: a negative amount needs refund_of, the id of the cost that was refunded"
    )
    write_file("q1", "{header}r,2026-02-01,,-5,,,a")
    expect run_command("draft {q1}") == refused("r refunds a, but no cost has that id")
    write_file("terms", terms_file.replace("250000,", "250000"))
    expect run_command("draft {q1}").stderr.starts_with("grantclaim: terms: line 7: must be JSON")
    write_file("terms", terms_file.replace("RIVER", "LAKE"))
    expect run_command("draft {q1}")
      == refused("the terms are for LAKE-26, but the claims are for RIVER-26")
  })
}

test "a wrong command line exits with 2" with scenarios {
  with_award(() => {
    expect run_command("draft {q1.replace("03-31", "02-30")}").exit_code == 2
    expect run_command("").exit_code == 2
    expect run_command("--help").stdout.contains("usage")
  })
}

test "the example's two quarters" with scenarios {
  with_award(() => {
    expect run_command(finalize_line(q1)).stdout.ends_with("\nAmount claimed: $39,296.00\n")
    expect run_command(finalize_line(q2)) == CommandResult { stdout: second_claim.utf8_lossy() }
    expect run_command("draft {q2}").stdout.contains("\nAmount claimed: $0.00\n")
  })
}

test "a final claim is shown as it was, whatever happens later" with scenarios {
  with_award(() => {
    expect run_command("show --claims claims").stdout == "There are no final claims yet.\n"
    first = run_command(finalize_line(q1))
    write_file("terms", terms_file.replace(`"percent": 10`, `"percent": 5`))
    expect run_command(finalize_line(q2)).exit_code == 0
    expect run_command("show 1 --claims claims") == first
    expect run_command("show 3 --claims claims") == refused("claims: there's no claim 3")
    expect run_command("show --claims claims").stdout == """
      Claim  Through        Amount    To date
      1      2026-03-31  39,296.00  39,296.00
      2      2026-06-30  11,224.00  50,520.00

      """
  })
}

test "finalizing again adds nothing" with scenarios {
  with_award(() => {
    line = finalize_line(q1)
    first = run_command(line).stdout
    saved = read_file("claims")
    expect run_command(line).stdout
      == "This claim was already final, so nothing has been added.\n\n{first}"
    expect run_command(line.replace(q1, q2)) == refused("{approval.StaleCode {}}")
    expect read_file("claims") == saved
  })
}

test "a draft can't be made final once its files have changed" with scenarios {
  with_award(() => {
    line = finalize_line(q1)
    match each(0..3) {
      0 => write_file("q1", first_quarter.replace("1200.00", "1200.01"))
      1 => write_file("terms", terms_file.replace("250000", "260000"))
      else => expect run_command(finalize_line(q1.replace("03-31", "01-31"))).exit_code == 0
    }

    saved = read_file("claims")
    expect run_command(line) == refused("{approval.StaleCode {}}")
    expect read_file("claims") == saved
  })
}

test "finalize doesn't create a claims file, or replace another file" with scenarios {
  with_award(() => {
    line = finalize_line(q1)
    expect run_command(line.replace("claims claims", "claims clams")).exit_code == 1
    expect run_command(line.replace("claims claims", "claims terms")).exit_code == 1
    expect read_file("clams") is none and read_file("terms") == terms_file.utf8_lossy()
  })
}

test "two commands at once act as if one ran after the other" with scenarios {
  with_award(() => {
    line = finalize_line(q1)
    rival = finalize_line(q1.replace("03-31", "01-31"))
    check_concurrent(line, each(line, rival, "draft {q1}", init_line))
  })
}

test "whatever fails, a claim is either final or not made" with scenarios {
  with_award(() => {
    expect run_command(finalize_line(q1.replace("03-31", "02-28"))).exit_code == 0
    check_all_or_nothing(finalize_line(q1), reads: ["draft {q1}"])
  })
}

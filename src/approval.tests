import ./samples { day, first_draft, rows, sample_terms }

fn code_for(lines: List<Str>) -> Text {
  code_of(first_draft(sample_terms(), rows(lines.join("\n"))))
}

test "a draft's code depends on what's in it, and not on the order of the rows" {
  (a, b) = ("a,2026-02-01,partners,800,,Trust,", "b,2026-02-01,partners,700,,Trust,")
  (r, s) = ("r,2026-03-01,,-100,,,a", "s,2026-03-01,,-50,,,a")
  code = code_for([a, b, r, s, "x,2026-02-01,meals,5,,,"])
  expect code_for(["x,2026-02-01,meals,5,,,", s, r, b, a]) == code
  expect code_for([a, b, r, s, "x,2026-02-01,meals,6,,,"]) != code
}

test "the code covers every part of a claim" {
  file = rows("a,2026-02-01,travel,9,,,\nx,2026-02-01,meals,5,,,\nr,2026-09-01,,-1,,,x")
  reviewed = first_draft(sample_terms(), file)
  var edited = copy reviewed
  match each(0..8) {
    0 => edited.number = 2
    1 => edited.through = day("2026-03-30")
    2 => edited.terms.ceiling += 1
    3 => edited.lines[0].spending.cost.description = "Bus"
    4 => edited.excluded.clear()
    5 => edited.refunds.excluded.clear()
    6 => edited.before.reimbursable += 1
    else => edited.after.reimbursable += 1
  }

  expect code_of(edited) != code_of(reviewed)
}

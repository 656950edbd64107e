// The fields and scripts in examples/.
import server/scenarios { run_command }
import ./support/commands { examples, with_examples }
import ./support/helpers { rows_in }

fn example_rows(name: Str, script: Str) -> List<Text> {
  outcome = run_command("replay examples/{name}.field -", input: script)
  expect (outcome.exit_code, outcome.stderr) == (0, "")
  rows_in(outcome.stdout)
}

fn value_in(display: Str) -> Text { display.replace(" ", "").replace("-", "") }

// Returns the row for a paste that leaves this display, with the cursor at its end.
fn pasted_row(display: Str, mask_number: Int, status: Str) -> Text {
  "paste \"{display}|\" {display.size} \"{value_in(display)}\" {mask_number} {status}"
}

test "every example field can be explained, and every example script replayed" with scenarios {
  with_examples(
    () => for (name, _) in examples {
      arguments = if name.strip_suffix(".script") is some(stem) {
        "replay examples/{stem}.field examples/{name}"
      } else {
        "explain examples/{name}"
      }

      outcome = run_command(arguments)
      expect (outcome.exit_code, outcome.stderr) == (0, "")
    }
  )
}

test "the example fields take whole account numbers, and no more" with scenarios {
  (name, account_number, mask_number) = each(
    ("account", "DE89 3704 0044 0532 0130 00", 1),
    ("account", "GB29 NWBK 6016 1331 9268 19", 2),
    ("account", "IE29 AIBK 9311 5212 3456 78", 2),
    ("account", "NO93 8601 1117 947", 3),
    ("sort-code", "60-16-13 31926819", 1),
  )
  value = value_in(account_number)
  with_examples(() => {
    rows = example_rows(name, "paste {value}0\npaste {value}")
    expect rows[0].ends_with("(refused: too long)")
    expect rows[1] == pasted_row(account_number, mask_number, "complete")
  })
}

test "the example fields take a line that's copied from an invoice" with scenarios {
  (name, label, account_number, mask_number) = each(
    ("account", "IBAN: ", "DE89 3704 0044 0532 0130 00", 1),
    ("account", "iban\u{a0}: ", "NO93 8601 1117 947", 3),
    ("account", "Account ", "GB29 NWBK 6016 1331 9268 19", 2),
    ("sort-code", "Account ", "60-16-13 31926819", 1),
  )
  with_examples(() => {
    expect example_rows(name, "paste {label}{account_number}")
      == [pasted_row(account_number, mask_number, "complete")]
  })
}

test "the example account field takes an IBAN that's copied with a direction mark" with scenarios {
  iban = "DE89 3704 0044 0532 0130 00"
  text = each("\u{200e}{iban}", "\u{202a}{iban}", "{iban}\u{200e}")
  with_examples(() => {
    expect example_rows("account", "paste {text}")
      == [`paste "DE89 3704 0044 0532 0130 00|" 27 "DE89370400440532013000" 1 complete`]
  })
}

test "the example account field refuses an IBAN that's pasted with dashes" with scenarios {
  with_examples(() => {
    expect example_rows("account", "paste DE89-3704-0044-0532-0130-00")
      == [`paste "|" 0 "" - incomplete (refused: doesn't fit the mask)`]
  })
}

test "the example account field notices a mistyped IBAN from each country" with scenarios {
  (mistyped, mask_number, check_number) = each(
    ("DE89 3704 0044 0532 0130 01", 1, 1),
    ("GB28 NWBK 6016 1331 9268 19", 2, 1),
    ("IE29 AIBK 9311 5212 3456 87", 2, 1),
    ("NO93 8601 1117 948", 3, 1),
    ("NO66 8601 1117 948", 3, 2),
  )
  with_examples(() => {
    expect example_rows("account", "paste {mistyped}")
      == [pasted_row(mistyped, mask_number, "fails check {check_number}")]
  })
}

test "an IBAN from another country leaves the example account field empty" with scenarios {
  iban = each("BE68 5390 0754 7034", "MO93 8601 1117 947")
  refused = `"|" 0 "" - incomplete (refused: no mask starts this way)`
  with_examples(() => {
    expect example_rows("account", "type {iban}").last() == "type {iban.last_bytes(1)} {refused}"
    expect example_rows("account", "paste {iban}") == ["paste {refused}"]
  })
}

type Digit = Int where 0 <= it <= 9
type Letter = Char where 'A' <= it <= 'Z'

// Each key has a row, so this tries the shorter numbers too.
test "under any other country's code, no digits make the example account field complete" (
  first: Letter,
  digits: [Digit; 22],
) with scenarios {
  number = digits.map(digit => "{digit}").join("")
  script = "ABCDEFGHIJKLMNOPQRSTUVWXYZ".chars
    .map(second => "{first}{second}")
    .filter(code => code is not "DE" | "GB" | "IE" | "NO")
    .map(code => "type {code}{number}\nbackspace 24\n")
    .join("")
  with_examples(() => {
    expect example_rows("account", script).first_where(row => row.contains(" complete")) is none
  })
}

test "the example sort code field needs all eight digits of an account number" with scenarios {
  with_examples(() => {
    expect example_rows("sort-code", "paste 60-16-13 3192681\ntype 9") == [
      `paste "60-16-13 3192681|" 16 "6016133192681" 1 incomplete`,
      `type 9 "60-16-13 31926819|" 17 "60161331926819" 1 complete`,
    ]
  })
}

// With two lengths, a number that's cut short may be complete. A payment reference names no
// account, and has two on purpose.
test "each mask of an example that takes accounts is complete at just one length" with scenarios {
  with_examples(
    () => for (name, _) in examples {
      if not name.ends_with(".field") or name == "reference.field" { continue }
      explanation = run_command("explain examples/{name}").stdout
      sizes = explanation.lines().filter_map(line => line.strip_prefix("  complete at  "))
      expect not sizes.is_empty()
      for size in sizes { expect size.trim_suffix(" characters").to_int() is not none }
    }
  )
}

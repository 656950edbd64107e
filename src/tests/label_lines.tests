// Which `label` lines a field file may have.
import server/scenarios { CommandResult, run_command, write_file }
import ../checks { Check }
import ../field_file { NoMasks, parse }
import ../lines { InvalidLine }
import ./support/commands { complaint, with_tool }
import ./support/helpers { mistake_in }
import ./support/model
import ./support/sessions { Name, Pattern, modeled, with_labels }

test "a label may stand anywhere, in either case, and more than once" {
  field = parse("label Iban\nmask 9 when 1\nlabel\t azAZ \ncheck luhn\nmask 99\nlabel IBAN")
  expect field.labels.map(label => Text.from_chars(label)) == ["IBAN", "AZAZ"]
  expect field.choices.map(choice => choice.mask_number) == [1, 2]
  expect field.checks_of(1) == [Check { method: :luhn }]
}

expect parse("label IBAN\n") fails NoMasks {}

test "explain says nothing of labels" with scenarios {
  stdout = """
    Mask 1: 99-99
      used for     every entry
      made of      2 digits, "-", 2 digits
      complete at  4 characters
      check 1      luhn, from character 1 to the end

    """
  with_tool(() => {
    write_file("a.field", "mask 99-99\nlabel Account\ncheck luhn\n")
    expect run_command("explain a.field") == CommandResult { stdout }
  })
}

test "a label is one word of the letters A to Z" {
  word =
    each("", "Sort code", "IBAN:", "No1", "A-C", "Nº", "ıban", "IBAN\u{a0}", "@", "[", "`", "\{")
  expect mistake_in("mask 99\nlabel {word}")
    == InvalidLine { number: 2, message: "a label must be one word of the letters A to Z" }
}

test "a label that isn't one word is reported with its line" with scenarios {
  (field, line) = each(
    ("mask 99-99-99\nlabel Sort code\n", 2),
    ("mask 99-99-99\nlabel Account\nlabel IBAN:\n", 3),
  )
  with_tool(() => {
    write_file("a.field", field)
    expect run_command("replay a.field -", input: "type 1\n")
      == complaint(1, "a.field: line {line}: a label must be one word of the letters A to Z")
  })
}

test "the first label that an entry could start with is reported with its line" with scenarios {
  (field, line, label) = each(
    ("label IBAN\nmask XXXX XXXX XXXX XXXX XXXX XX[XX XX]\n", 1, "IBAN"),
    ("label Ref\nmask XXX XXX\n", 1, "Ref"),
    ("mask 99-99\nlabel Account\nlabel ref\nmask AAAA-99 when REFX\nlabel R\n", 3, "ref"),
    ("mask [9]A-A\nlabel Id\nlabel ID\n", 2, "Id"),
  )
  with_tool(() => {
    write_file("a.field", field)
    expect run_command(each("explain a.field", "replay a.field -"), input: "type 1\n")
      == complaint(1, "a.field: line {line}: an entry could start with the label \"{label}\"")
  })
}

test "a field is refused if a display could begin with its label" {
  mask =
    each("XXX XXX", "AAA 999", "AAA:999", "AAA : 999", "[9] AAA 99", "AAA 99\ncheck luhn from 4")
  expect mistake_in("label Ref\nmask {mask}")?.number == 1
}

test "any other mistake comes before a label that an entry could start with" {
  other = each("check luhn to 7", "mask 99", "label Ref:", "lable Ref", "# a\u{2028}b")
  expect mistake_in("label Ref\nmask XXX XXX\n{other}")?.number == 3
}

test "a label is allowed if its letters wouldn't go in alone" {
  masks = each("XX", "AA9", "9XXX", "AAAA when REX", "AAA when RA\nmask 9", "XXX\nmask AA9 when RE")
  expect mistake_in("label Ref\nmask {masks}") is none
}

test "a field is refused for the first label that the model doesn't allow" (
  masks: [Pattern?; 4],
  above: Name,
  below: [Name; 2],
) {
  (plain_field, session) = modeled(masks, [], [])
  text = with_labels("label {above.text}\n{plain_field}", below.map(name => Text(name.text)))
  first_refused = text.lines().find_where(line => {
    line.strip_prefix("label ") is some(label)
      and not model.allows_label(session.model.rules, label)
  })

  expect mistake_in(text)?.number == first_refused.map(at => at + 1)
}

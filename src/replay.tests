import ./field_file
import ./model { Model, Rule }
import ./script

// The masks are short and the keys are few, so that edits often fill a mask or switch to another.
table Pattern | text: Str {
  short       | "X-X"
  long        | "XX-XX-XX"
  account     | "AA-9[-99]"
  leading     | "[A-]99"
  middle      | "X[X]--9[9[A]]"
  enclosed    | "-X[9]-"
}

table Key | text: Str {
  a       | "a"
  b       | "B"
  one     | "1"
  two     | "2"
  dash    | "-"
  stray   | "?"
}

type Position = Int where 0 <= it <= 9
type Edit = key(Key) | paste(Key, [Key?; 3]) | backspace | delete | left | right | cursor(Position)

// Makes the edit in the model, and returns it as a line of a script.
fn apply(edit model: Model, change: Edit) -> Text {
  match change {
    :key(key) => {
      model.type_key(key.text)
      "type {key.text}"
    }
    :paste(first, others) => {
      text = first.text + others.filter_map(key => key?.text).join("")
      model.paste(text)
      "paste {text}"
    }
    :backspace => {
      model.backspace()
      "backspace"
    }
    :delete => {
      model.delete()
      "delete"
    }
    :left => {
      model.move_to(model.cursor - 1)
      "left"
    }
    :right => {
      model.move_to(model.cursor + 1)
      "right"
    }
    :cursor(position) => {
      model.move_to(position)
      "cursor {position}"
    }
  }
}

// Leaves out the rules that a field file would be refused for.
fn usable(masks: [(Str, Pattern?)]) -> List<Rule> {
  rules = masks.filter_map(((prefix, pattern)) => Rule { prefix, mask: (try pattern).text })
  rules.filter(rule => model.format(rule.mask, rule.prefix).1 != "mismatch")
}

test "a replay prints what the model does" (masks: [Pattern?; 4], edits: [Edit; 40]) {
  rules =
    usable([("", masks[0]), ("1", masks[1]), ("12", masks[2]), ("AB", masks[3]), ("B", :long)])
  var plain = Model { rules }, text = "", expected = List<List<Text>>()
  plain.set("", "")
  for change in edits {
    text.add(apply(edit plain, change) + "\n")
    expected.push(plain.columns())
  }

  lines = rules.map(
    rule => "mask {rule.mask}" + if rule.prefix == "" { "" } else { " when {rule.prefix}" }
  )
  var printed = List<List<Text>>()
  play(field_file.parse(lines.join("\n")), script.parse(text), line => {
    if line.find('"') is some(start) {
      words = line[start..].words().list()
      printed.push([words[0], words[1], words[2], words[4]])
    }
  })

  expect printed == expected
}

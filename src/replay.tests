import ./tests/support/helpers { printed_replay, replayed }
import ./tests/support/sessions { Edit, Pattern, modeled }

test "a replay prints what the model does" (masks: [Pattern?; 4], edits: [Edit; 40]) {
  (field_text, session) = modeled(masks, [], edits)
  expect replayed(field_text, session.lines.join("\n")) == session.rows
}

test "a long paste goes in whole, or is refused whole" {
  size = each(34, 35, 64, 255, 256, 257)
  mask = "mask {"X".repeat(size)}"
  text = "7".repeat(size - 1) + "Z"
  expect replayed(mask, "paste {text}") == ["paste \"{text}|\" {size} \"{text}\" 1 complete"]
  expect replayed(mask, "paste {text}7") == [`paste "|" 0 "" 1 incomplete (refused: too long)`]
}

test "columns line up when a separator is wide, or takes several bytes" {
  expect printed_replay("mask €9－9－9", "type 12") == """
    edit         display      cursor  value  mask  status
    type 1       "€1－|"      3       "1"    1     incomplete
    type 2       "€1－2－|"   5       "12"   1     incomplete

    """
}

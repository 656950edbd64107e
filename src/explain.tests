import ./field_file
import ./helpers
import ./model

fn sizes_of(source: Str) -> Text { describe_sizes(complete_sizes(Mask.parse(source))) }

expect sizes_of("9") == "1 character"
expect sizes_of("99[ 99][ 999]") == "2, 4 to 5 or 7 characters"
expect sizes_of("99[ 99[ 999]]") == "2, 4 or 7 characters"
expect sizes_of("[X]".repeat(140)) == "0 to 140 characters"

expect describe_steps(Mask.parse("[A[XX]][9] - 99"))
  == `optionally (1 letter, optionally (2 letters or digits)), optionally (1 digit), " - ", 2 digits`

expect describe_use([""], true) == "every entry"
expect describe_use(["A", "B", "C"], true) == "entries that start with A, B or C"

test "every small mask's sizes agree with the model" {
  for mask in helpers.small_masks() {
    sizes = Set.of(model.shapes(mask.source).map(shape => model.places(shape)))
    expect complete_sizes(mask) == sizes.keys().sorted()
  }
}

// Returns what's said of each mask under this heading.
fn explained(field: Field, heading: Str) -> List<Text> {
  describe(field).lines().filter_map(line => Text((try line.strip_prefix("  {heading}")).trim()))
}

test "a mask isn't said to take the entries that a longer prefix gives to another" {
  field = field_file.parse("mask 9999 when 3 4\nmask 99-9 when 34 37")
  expect explained(field, "used for")
    == ["entries that start with 3 (but not 34 or 37) or 4", "entries that start with 34 or 37"]
}

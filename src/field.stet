// A field's masks, and the choice among them by a value's first characters.
import ./characters { all_storable, bare, is_storable }
import ./checks { Check }
import ./labels { Label }
import ./layout { Layout, Status, displayed, lay_out }
import ./lemmas/fields { fitting_value_is_held }
import ./lemmas/masks { beginning_is_held, only_kind_matters }
import ./mask { Mask }
import ./specs/check_passing { is_in_range, passes }
import ./specs/mask_matching { begins, fills, has_next_place }

// A mask has one of these for each of its prefixes. The default mask's prefix is empty.
pub data Choice { prefix: List<Char>, mask_number: Int, mask: Mask }

pub type Field {
  pub readonly choices: List<Choice>,
  separators: Set<Char>,
  checks: Map<Int, List<Check>>,  // by mask number
  pub readonly labels: Set<Label>,
}
  // No two masks have the same prefix, so a value never has two to choose from.
  claim every later, choice in @choices {
    every earlier in 0..later { @choices[earlier].prefix != choice.prefix }
  }
  claim every choice in @choices {
    all_storable(choice.prefix) and choice.prefix.size <= choice.mask.capacity()
  }
  // The separators of all the masks are kept together, and no others.
  claim every char: Char {
    @separators.has(char) == any choice in @choices { choice.mask.has_separator(char) }
  }
  // A label can't be taken for the start of a number, or a number's start for a label.
  claim every label in @labels { not @fits(label) }

pub type InvalidPrefix = already_used(Text) | does_not_fit(Text)

pub fn InvalidPrefix.message(self) -> Text {
  match self {
    :already_used("") => "only one mask may have no \"when\""
    :already_used(prefix) => "the prefix \"{prefix}\" is already used"
    :does_not_fit(prefix) => "nothing that starts with \"{prefix}\" fits this mask"
  }
}

pub fn Field.new() -> Field {
  Field { choices: [], separators: Set(), checks: Map(), labels: Set() }
}

pub fn Field.add(edit self, take choice: Choice) {
  proved require @labels.is_empty()  // A label is judged against all the masks, so they come first.
  claim succeeds
    == (begins(choice.mask, choice.prefix, 0, 0)
      and every other in old @choices { other.prefix != choice.prefix })
  claim @choices == if succeeds { old @choices + [choice] } else { old @choices }

  prefix = Text.from_chars(choice.prefix)
  if @choices.any(other => other.prefix == choice.prefix) {
    fail InvalidPrefix.already_used(prefix)
  }

  if not choice.suits(choice.prefix) { fail InvalidPrefix.does_not_fit(prefix) }
  proof beginning_is_held(choice.mask, choice.prefix, 0, 0)
  @separators.extend(choice.mask.separators())
  @choices.push(choice)
}

pub fn Field.checks_of(self, mask_number: Int) -> [Check] { @checks.get(mask_number) else [] }

pub fn Field.add_check(edit self, mask_number: Int, take check: Check) {
  claim @checks_of(mask_number) == (old self).checks_of(mask_number) + [old check]
  claim every other: Int {
    if other != mask_number { @checks_of(other) == (old self).checks_of(other) }
  }

  claim @choices == old @choices

  @checks.get_or_insert(mask_number, []).push(check)
}

pub data AmbiguousLabel {}

// Refuses a label that an entry could start with, since a paste can't say which is meant.
pub fn Field.add_label(edit self, take label: Label) {
  claim succeeds == not (old self).fits(old label)

  if @refusal(label) is none { fail AmbiguousLabel {} }
  @labels.add(label)
}

fn Choice.suits(self, value: [Char]) -> Bool {
  claim result == begins(@mask, value, 0, 0)

  lay_out(@mask, value).status != :mismatch
}

// A mask treats all letters alike, and all digits.
fn Choice.has_place_after(self, value: [Char]) -> Bool {
  claim result == has_next_place(@mask, value)

  prove every char: Char {
    if begins(@mask, value + [char], 0, 0) {
      value.size < @mask.capacity()
        and (begins(@mask, value + ['0'], 0, 0) or begins(@mask, value + ['A'], 0, 0))
    }
  } by {
    beginning_is_held(@mask, value + [char], 0, 0)
    only_kind_matters(@mask, value, char, 0, 0)
  }

  value.size < @mask.capacity() and (@suits(value + ['0']) or @suits(value + ['A']))
}

// Returns true if the value is the beginning of this prefix, but not yet all of it.
fn Choice.is_ahead_of(self, value: [Char]) -> Bool {
  value.size < @prefix.size and @prefix.starts_with(value)
}

// The choice has the longest prefix that the value starts with.
pub spec fn Field.chooses(self, choice: Choice, value: [Char]) -> Bool {
  choice.prefix.is_prefix_of(value) and every other in @choices {
    if other.prefix.is_prefix_of(value) { other.prefix.size <= choice.prefix.size }
  }
}

// The value is partway through the choice's prefix, or chooses it and suits its mask so far.
pub spec fn Field.leads_to(self, choice: Choice, value: [Char]) -> Bool {
  is_partway = value.is_prefix_of(choice.prefix) and value != choice.prefix
  is_partway or (@chooses(choice, value) and begins(choice.mask, value, 0, 0))
}

pub spec fn Field.fits(self, value: [Char]) -> Bool {
  any choice in @choices { @leads_to(choice, value) }
}

pub spec fn Field.can_hold(self, head: [Char], size: Int) -> Bool {
  any choice in @choices { @leads_to(choice, head) and size <= choice.mask.capacity() }
}

pub spec fn Field.is_filled_by(self, value: [Char]) -> Bool {
  any choice in @choices { @chooses(choice, value) and fills(choice.mask, value, 0, 0) }
}

// The value fills the mask that it chooses, and passes all that mask's checks.
pub spec fn Field.is_completed_by(self, value: [Char]) -> Bool {
  any choice in @choices {
    @chooses(choice, value)
      and fills(choice.mask, value, 0, 0)
      and every check in @checks_of(choice.mask_number) { passes(check, value) }
  }
}

// That check is the first of the mask's that the value fails. It's "so far" just when the mask has
// a place for one more character, which the check would cover.
spec fn Field.is_first_failure(
  self,
  choice: Choice,
  value: [Char],
  number: Int,
  is_so_far: Bool,
) -> Bool {
  checks = @checks_of(choice.mask_number)
  1 <= number <= checks.size
    and not passes(checks[number - 1], value)
    and is_so_far
      == (has_next_place(choice.mask, value) and is_in_range(checks[number - 1], value.size + 1))
    and every earlier in 0..number - 1 { passes(checks[earlier], value) }
}

// A check is named just when the value fills its mask without completing it, and is the right one.
pub spec fn Field.is_checked_as(self, value: [Char], status: Status) -> Bool {
  :fails_check(number, is_so_far) = status else return (status == :complete) == @is_filled_by(value)
  any choice in @choices {
    @chooses(choice, value)
      and fills(choice.mask, value, 0, 0)
      and @is_first_failure(choice, value, number, is_so_far)
  }
}

pub fn Field.choose(self, value: [Char]) -> Choice? {
  claim if result is some(choice) { @choices.has(choice) and @chooses(choice, value) }
  claim every choice in @choices {
    if @chooses(choice, value) { result == choice }
  }

  claim (result is none) == every choice in @choices { not value.starts_with(choice.prefix) }

  @choices.filter(choice => value.starts_with(choice.prefix)).max_by(choice => choice.prefix.size)
}

// How a field shows a value. While no mask is in use, the value is shown bare.
pub data View { layout: Layout, mask_number: Int? }

// The value chooses this mask, and either suits it or isn't partway through a longer prefix.
spec fn Field.uses(self, choice: Choice, value: [Char]) -> Bool {
  @chooses(choice, value) and (begins(choice.mask, value, 0, 0) or not @fits(value))
}

// The view has the separators and the number of the mask that's in use, if one is.
pub spec fn Field.is_shown_as(self, value: [Char], view: View) -> Bool {
  match view.mask_number {
    some(number) => any choice in @choices {
      @uses(choice, value)
        and number == choice.mask_number
        and view.layout.display == displayed(choice.mask, value, 0, 0)
    }
    none => view.layout.display == value and every choice in @choices { not @uses(choice, value) }
  }
}

// Returns the display that the value would get.
pub spec fn Field.display_of(self, value: [Char]) -> [Char] {
  choice = @choices.first_where(choice => @uses(choice, value)) else return value
  displayed(choice.mask, value, 0, 0)
}

// Returns the status of a value that fills the mask that it chooses.
fn Field.checked_status(self, choice: Choice, value: [Char]) -> Status {
  proved require begins(choice.mask, value, 0, 0)
  claim match result {
    :complete => every check in @checks_of(choice.mask_number) { passes(check, value) }
    :fails_check(number, is_so_far) => @is_first_failure(choice, value, number, is_so_far)
    :incomplete | :mismatch => false
  }

  proof beginning_is_held(choice.mask, value, 0, 0)
  checks = @checks_of(choice.mask_number)
  at = checks.find_where(check => not check.accepts(value)) else return :complete
  :fails_check(at + 1, checks[at].covers(value.size + 1) and choice.has_place_after(value))
}

pub fn Field.view(self, value: [Char]) -> View {
  claim if all_storable(value) { bare(result.layout.display) == value }
  claim (result.layout.status == :complete) == @is_completed_by(value)
  claim @is_checked_as(value, result.layout.status)
  claim (result.layout.status != :mismatch) == @fits(value)
  claim @is_shown_as(value, result)
  claim result.layout.display == @display_of(value)

  is_undecided = @choices.any(choice => choice.is_ahead_of(value))
  if @choose(value) is some(choice) {
    var layout = lay_out(choice.mask, value)
    if layout.status == :complete { layout.status = @checked_status(choice, value) }
    if layout.status != :mismatch or not is_undecided {
      return View { layout, mask_number: choice.mask_number }
    }
  }

  View {
    layout: Layout { display: value, status: if is_undecided { :incomplete } else { :mismatch } },
    mask_number: none,
  }
}

// The character is whitespace, or is written as a separator in one of the field's masks.
pub spec fn Field.is_filler(self, char: Char) -> Bool {
  char.is_space() or any choice in @choices { choice.mask.has_separator(char) }
}

// Returns the characters that a text stands for when it's typed or pasted.
pub spec fn Field.entered(self, text: [Char]) -> [Char] {
  text.filter(char => not @is_filler(char)).map(char => char.upper_ascii())
}

// Returns true for what the user may type or paste between characters, which is never stored.
pub fn Field.skips(self, char: Char) -> Bool {
  claim result == @is_filler(char)
  claim if char is 'A'..='Z' | 'a'..='z' | '0'..='9' { not result }

  // Each character of a paste is tested, so the work mustn't grow with the field.
  char.is_space() or @separators.has(char)
}

pub fn Field.value_of(self, text: [Char]) -> List<Char> {
  claim result == @entered(text)

  text.filter(char => not @skips(char)).map(char => char.upper_ascii())
}

pub table Refusal     | message: Str {
  too_long            | "too long"
  wrong_character     | "doesn't fit the mask"
  no_mask             | "no mask starts this way"
  misplaced_separator | "separator out of place"
}

// The reason is true of a value that doesn't fit. Only its letters and digits make it too long.
pub spec fn Field.is_reason(self, reason: Refusal, value: [Char]) -> Bool {
  match reason {
    :no_mask => every choice in @choices { not value.starts_with(choice.prefix) }
    :too_long => any choice in @choices {
      @chooses(choice, value) and bare(value).size > choice.mask.capacity()
    }
    :wrong_character => any choice in @choices {
      @chooses(choice, value) and bare(value).size <= choice.mask.capacity()
    }
    :misplaced_separator => false  // That's about how a paste was written, and not its value.
  }
}

// Returns why the value doesn't fit the field, or none if it does.
pub fn Field.refusal(self, value: [Char]) -> Refusal? {
  claim (result is none) == @fits(value)
  claim if result is none { all_storable(value) and @can_hold(value, value.size) }
  claim if result is some(reason) { @is_reason(reason, value) }

  // This looks at sizes first, so a huge paste is refused without being laid out.
  proof fitting_value_is_held(self, value)
  if @has_room(value, value.size) { return none }
  choice = @choose(value) else return :no_mask
  is_too_long = value.count(is_storable) > choice.mask.capacity()
  if is_too_long { :too_long } else { :wrong_character }
}

// Returns true if a value that starts with `head` could get a mask that holds `size` characters.
pub fn Field.has_room(self, head: [Char], size: Int) -> Bool {
  claim result == @can_hold(head, size)

  if @choose(head) is some(choice) and size <= choice.mask.capacity() and choice.suits(head) {
    return true
  }

  @choices.any(choice => choice.is_ahead_of(head) and size <= choice.mask.capacity())
}

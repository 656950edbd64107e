// A field's masks, checks and labels, and the rules for adding them. What a field does with a value
// is in the parts, each of which has the definitions that its claims use, and then its code.
import ./characters { all_storable, bare, is_storable }
import ./checks { Check }
import ./labels { Label }
import ./layout { Layout, Status, displayed, lay_out }
import ./lemmas/fields { fitting_value_is_held }
import ./lemmas/masks { beginning_is_held, only_kind_matters }
import ./mask { Mask }
import ./specs/check_passing { is_in_range, passes }
import ./specs/mask_matching { begins, fills, has_next_place }

part field/choosing, field/checking, field/showing, field/skipping, field/refusing

// A mask has one of these for each of its prefixes. The default mask's prefix is empty.
pub data Choice { prefix: List<Char>, mask_number: Int, mask: Mask }

pub type Field {
  pub readonly choices: List<Choice>,
  separators: Set<Char>,
  checks: Map<Int, List<Check>>,  // by mask number
  pub readonly labels: Set<Label>,
}
  // No two masks have the same prefix, so a value never has two to choose from.
  claim every later, choice in @choices {
    every earlier in 0..later { @choices[earlier].prefix != choice.prefix }
  }
  claim every choice in @choices {
    all_storable(choice.prefix) and choice.prefix.size <= choice.mask.capacity()
  }
  // The separators of all the masks are kept together, and no others.
  claim every char: Char {
    @separators.has(char) == any choice in @choices { choice.mask.has_separator(char) }
  }
  // A label can't be taken for the start of a number, or a number's start for a label.
  claim every label in @labels { not @fits(label) }

pub type InvalidPrefix = already_used(Text) | does_not_fit(Text)

pub fn InvalidPrefix.message(self) -> Text {
  match self {
    :already_used("") => "only one mask may have no \"when\""
    :already_used(prefix) => "the prefix \"{prefix}\" is already used"
    :does_not_fit(prefix) => "nothing that starts with \"{prefix}\" fits this mask"
  }
}

pub fn Field.new() -> Field {
  Field { choices: [], separators: Set(), checks: Map(), labels: Set() }
}

pub fn Field.add(edit self, take choice: Choice) {
  proved require @labels.is_empty()  // A label is judged against all the masks, so they come first.
  claim succeeds
    == (begins(choice.mask, choice.prefix, 0, 0)
      and every other in old @choices { other.prefix != choice.prefix })
  claim @choices == if succeeds { old @choices + [choice] } else { old @choices }

  prefix = Text.from_chars(choice.prefix)
  if @choices.any(other => other.prefix == choice.prefix) {
    fail InvalidPrefix.already_used(prefix)
  }

  if not choice.suits(choice.prefix) { fail InvalidPrefix.does_not_fit(prefix) }
  proof beginning_is_held(choice.mask, choice.prefix, 0, 0)
  @separators.extend(choice.mask.separators())
  @choices.push(choice)
}

pub fn Field.checks_of(self, mask_number: Int) -> [Check] { @checks.get(mask_number) else [] }

pub fn Field.add_check(edit self, mask_number: Int, take check: Check) {
  claim @checks_of(mask_number) == (old self).checks_of(mask_number) + [old check]
  claim every other: Int {
    if other != mask_number { @checks_of(other) == (old self).checks_of(other) }
  }

  claim @choices == old @choices

  @checks.get_or_insert(mask_number, []).push(check)
}

pub data AmbiguousLabel {}

// Refuses a label that an entry could start with, since a paste can't say which is meant.
pub fn Field.add_label(edit self, take label: Label) {
  claim succeeds == not (old self).fits(old label)

  if @refusal(label) is none { fail AmbiguousLabel {} }
  @labels.add(label)
}

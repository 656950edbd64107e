// A field's masks, and the choice among them by a value's first characters.
import ./characters { is_storable }
import ./layout { Layout, lay_out }
import ./mask { Mask }

// A mask has one of these for each of its prefixes. The default mask's prefix is empty.
pub data Choice { prefix: List<Char>, mask_number: Int, mask: Mask }

pub type Field { pub readonly choices: List<Choice> }

pub type InvalidPrefix = already_used(Text) | does_not_fit(Text)

pub fn InvalidPrefix.message(self) -> Text {
  match self {
    :already_used("") => "only one mask may have no \"when\""
    :already_used(prefix) => "the prefix \"{prefix}\" is already used"
    :does_not_fit(prefix) => "nothing that starts with \"{prefix}\" fits this mask"
  }
}

pub fn Field.new() -> Field { Field { choices: [] } }

pub fn Field.add(edit self, take choice: Choice) {
  prefix = Text.from_chars(choice.prefix)
  if @choices.any(other => other.prefix == choice.prefix) {
    fail InvalidPrefix.already_used(prefix)
  }

  if not choice.suits(choice.prefix) { fail InvalidPrefix.does_not_fit(prefix) }
  @choices.push(choice)
}

fn Choice.suits(self, value: [Char]) -> Bool { lay_out(@mask, value).status != :mismatch }

// Returns true if the value is the beginning of this prefix, but not yet all of it.
fn Choice.is_ahead_of(self, value: [Char]) -> Bool {
  value.size < @prefix.size and @prefix.starts_with(value)
}

// Returns the choice with the longest prefix that the value starts with.
pub fn Field.choose(self, value: [Char]) -> Choice? {
  @choices.filter(choice => value.starts_with(choice.prefix)).max_by(choice => choice.prefix.size)
}

// How a field shows a value. While no mask is in use, the value is shown bare.
pub data View { layout: Layout, mask_number: Int? }

pub fn Field.view(self, value: [Char]) -> View {
  is_undecided = @choices.any(choice => choice.is_ahead_of(value))
  if @choose(value) is some(choice) {
    layout = lay_out(choice.mask, value)
    if layout.status != :mismatch or not is_undecided {
      return View { layout, mask_number: choice.mask_number }
    }
  }

  View {
    layout: Layout { display: value, status: if is_undecided { :incomplete } else { :mismatch } },
    mask_number: none,
  }
}

// Returns true for what the user may type or paste between characters, which is never stored.
pub fn Field.skips(self, char: Char) -> Bool {
  char.is_space() or @choices.any(choice => choice.mask.has_separator(char))
}

pub table Refusal | message: Str {
  too_long        | "too long"
  wrong_character | "doesn't fit the mask"
  no_mask         | "no mask starts this way"
}

// Returns why the value doesn't fit the field, or none if it does.
pub fn Field.refusal(self, value: [Char]) -> Refusal? {
  if @view(value).layout.status != :mismatch { return none }
  choice = @choose(value) else return :no_mask
  is_too_long = value.count(is_storable) > choice.mask.capacity()
  if is_too_long { :too_long } else { :wrong_character }
}

// Returns true if a value that starts with `head` could get a mask that holds `size` characters.
pub fn Field.has_room(self, head: [Char], size: Int) -> Bool {
  if @choose(head) is some(choice) and size <= choice.mask.capacity() and choice.suits(head) {
    return true
  }

  @choices.any(choice => choice.is_ahead_of(head) and size <= choice.mask.capacity())
}

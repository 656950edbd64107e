// Chooses a mask by a value's first characters, and says whether there's room in it.
part of field

// The choice has the longest prefix that the value starts with.
pub spec fn Field.chooses(self, choice: Choice, value: [Char]) -> Bool {
  choice.prefix.is_prefix_of(value) and every other in @choices {
    if other.prefix.is_prefix_of(value) { other.prefix.size <= choice.prefix.size }
  }
}

// The value is partway through the choice's prefix, or chooses it and suits its mask so far.
pub spec fn Field.leads_to(self, choice: Choice, value: [Char]) -> Bool {
  is_partway = value.is_prefix_of(choice.prefix) and value != choice.prefix
  is_partway or (@chooses(choice, value) and begins(choice.mask, value, 0, 0))
}

pub spec fn Field.fits(self, value: [Char]) -> Bool {
  any choice in @choices { @leads_to(choice, value) }
}

pub spec fn Field.can_hold(self, head: [Char], size: Int) -> Bool {
  any choice in @choices { @leads_to(choice, head) and size <= choice.mask.capacity() }
}

fn Choice.suits(self, value: [Char]) -> Bool {
  claim result == begins(@mask, value, 0, 0)

  lay_out(@mask, value).status != :mismatch
}

// Returns true if the value is the beginning of this prefix, but not yet all of it.
fn Choice.is_ahead_of(self, value: [Char]) -> Bool {
  value.size < @prefix.size and @prefix.starts_with(value)
}

pub fn Field.choose(self, value: [Char]) -> Choice? {
  claim if result is some(choice) { @choices.has(choice) and @chooses(choice, value) }
  claim every choice in @choices {
    if @chooses(choice, value) { result == choice }
  }

  claim (result is none) == every choice in @choices { not value.starts_with(choice.prefix) }

  @choices.filter(choice => value.starts_with(choice.prefix)).max_by(choice => choice.prefix.size)
}

// Returns true if a value that starts with `head` could get a mask that holds `size` characters.
pub fn Field.has_room(self, head: [Char], size: Int) -> Bool {
  claim result == @can_hold(head, size)

  if @choose(head) is some(choice) and size <= choice.mask.capacity() and choice.suits(head) {
    return true
  }

  @choices.any(choice => choice.is_ahead_of(head) and size <= choice.mask.capacity())
}

// Gives a value its display, its status and its mask's number.
part of field

// How a field shows a value. While no mask is in use, the value is shown bare.
pub data View { layout: Layout, mask_number: Int? }

// The value chooses this mask, and either suits it or isn't partway through a longer prefix.
spec fn Field.uses(self, choice: Choice, value: [Char]) -> Bool {
  @chooses(choice, value) and (begins(choice.mask, value, 0, 0) or not @fits(value))
}

// The view has the separators and the number of the mask that's in use, if one is.
pub spec fn Field.is_shown_as(self, value: [Char], view: View) -> Bool {
  match view.mask_number {
    some(number) => any choice in @choices {
      @uses(choice, value)
        and number == choice.mask_number
        and view.layout.display == displayed(choice.mask, value, 0, 0)
    }
    none => view.layout.display == value and every choice in @choices { not @uses(choice, value) }
  }
}

// Returns the display that the value would get.
pub spec fn Field.display_of(self, value: [Char]) -> [Char] {
  choice = @choices.first_where(choice => @uses(choice, value)) else return value
  displayed(choice.mask, value, 0, 0)
}

pub fn Field.view(self, value: [Char]) -> View {
  claim if all_storable(value) { bare(result.layout.display) == value }
  claim (result.layout.status == :complete) == @is_completed_by(value)
  claim @is_checked_as(value, result.layout.status)
  claim (result.layout.status != :mismatch) == @fits(value)
  claim @is_shown_as(value, result)
  claim result.layout.display == @display_of(value)

  is_undecided = @choices.any(choice => choice.is_ahead_of(value))
  if @choose(value) is some(choice) {
    var layout = lay_out(choice.mask, value)
    if layout.status == :complete { layout.status = @checked_status(choice, value) }
    if layout.status != :mismatch or not is_undecided {
      return View { layout, mask_number: choice.mask_number }
    }
  }

  View {
    layout: Layout { display: value, status: if is_undecided { :incomplete } else { :mismatch } },
    mask_number: none,
  }
}

// What follows from a value's fitting a field.
import ../characters { all_storable }
import ../field { Field }
import ../specs/mask_matching { begins }
import ./masks { beginning_is_held, head_begins }

pub proof fn fitting_value_is_held(field: Field, value: [Char]) {
  claim if field.fits(value) { all_storable(value) and field.can_hold(value, value.size) }

  prove every choice in field.choices {
    if begins(choice.mask, value, 0, 0) {
      all_storable(value) and value.size <= choice.mask.capacity()
    }
  } by {
    if begins(choice.mask, value, 0, 0) { beginning_is_held(choice.mask, value, 0, 0) }
  }
}

pub proof fn beginning_has_room(field: Field, head: [Char], tail: [Char]) {
  require field.fits(head + tail)
  claim field.can_hold(head, head.size + tail.size)

  fitting_value_is_held(field, head + tail)
  prove every choice in field.choices {
    if field.leads_to(choice, head + tail) { field.leads_to(choice, head) }
  } by {
    if begins(choice.mask, head + tail, 0, 0) { head_begins(choice.mask, head, tail, 0, 0) }
  }
}

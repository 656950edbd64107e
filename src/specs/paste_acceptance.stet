// When an entry accepts a pasted number. This definition is only used in claims.
import ../entry { Entry }
import ../grouping { shows_separators }

pub spec fn goes_in(entry: Entry, number: [Char]) -> Bool {
  entered = entry.field.entered(number)
  whole = entry.before_cursor() + entered + entry.after_cursor()
  entered.size > 0
    and entry.field.fits(whole)
    and shows_separators(entry.field.display_of(whole), number, entry.before_cursor().size)
}

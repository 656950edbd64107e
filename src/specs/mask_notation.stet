// What the symbols of a written mask mean. These definitions are only used in claims, and share
// nothing with the parser.
import ../mask { Step }

pub spec fn is_place(symbol: Char) -> Bool { symbol is 'A' | '9' | 'X' }
pub spec fn is_separator(symbol: Char) -> Bool { symbol is not 'A' | '9' | 'X' | '[' | ']' }

// Returns how many brackets are open just before `at`.
pub spec fn depth(symbols: [Char], at: Int) -> Int {
  require at <= symbols.size
  decreases at

  if at <= 0 { return 0 }
  depth(symbols, at - 1) + match symbols[at - 1] {
    '[' => 1
    ']' => -1
    else => 0
  }
}

// The bracket at `close_at` is the first to get back to the depth outside the one at `open_at`.
spec fn are_paired(symbols: [Char], open_at: Int, close_at: Int) -> Bool {
  0 <= open_at < close_at < symbols.size
    and symbols[close_at] == ']'
    and depth(symbols, close_at) == depth(symbols, open_at) + 1
    and every inside in open_at + 1..close_at { depth(symbols, inside) > depth(symbols, open_at) }
}

pub spec fn means(symbols: [Char], at: Int, step: Step) -> Bool {
  require 0 <= at < symbols.size

  match symbols[at] {
    'A' => step is :place(:letter)
    '9' => step is :place(:digit)
    'X' => step is :place(:letter_or_digit)
    '[' => step is :open(close_at) and are_paired(symbols, at, close_at)
    ']' => step is :close
    else => step is :separator(separator) and separator == symbols[at]
  }
}

pub spec fn is_read_as(symbols: [Char], steps: [Step]) -> Bool {
  steps.size == symbols.size and every at, step in steps { means(symbols, at, step) }
}

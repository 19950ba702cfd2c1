// A wording that has been read for its placeholders.

// A placeholder holds its argument's position, which counts from 0.
internal type Piece = text(Text) | placeholder(Size)

// A placeholder that isn't for any of the arguments, as it was written.
internal data UnknownPlaceholder { written: Text }

const ascii_digits = ascii_set("0123456789")

internal fn read_pieces(wording: Str, argument_count: Size) -> List<Piece>
    fails UnknownPlaceholder {
  claim terminates
  claim if succeeds { are_for_arguments(result, argument_count) }

  var pieces = List<Piece>(), rest = wording
  loop {
    decreases rest.size

    (before, after) = rest.cut('#')
    if not before.is_empty() { pieces.push(:text(before)) }
    after_mark = after else return pieces
    if after_mark.strip_prefix("#") is some(after_pair) {
      pieces.push(:text("#"))
      rest = after_pair
    } else {
      rest = after_mark.trim_start_chars(ascii_digits)
      digits = after_mark.first_bytes(after_mark.size - rest.size)
      at = position_of(digits, argument_count) else fail UnknownPlaceholder { written: "#{digits}" }
      pieces.push(:placeholder(at))
    }
  }
}

// Returns the position of the argument that's named by the digits after a "#".
fn position_of(digits: Str, argument_count: Size) -> Size? {
  if digits.starts_with("0") { return none }
  argument = if digits.is_empty() and argument_count == 1 { 1 } else { try digits.to_int() }
  if 1 <= argument <= argument_count { argument - 1 } else { none }
}

internal spec fn are_for_arguments(pieces: [Piece], argument_count: Int) -> Bool {
  every piece in pieces {
    if piece is :placeholder(at) { at < argument_count }
  }
}

// A message whose placeholders have been checked, and the text that it gives for some counts.

import ./message { Message, WrongArgumentCount, write_keys }
import ./number { Count }
import ./padding { InvalidMinDecimals, are_padded, have_same_values, is_valid_list, pad_counts }
import ./rules { Rules }
import ./style { Style, default_style }
import ./wording { Piece, are_for_arguments, read_pieces }

// Each of the message's variants has its wording at the same position in `wordings`.
pub type PreparedMessage {
  pub readonly message: Message,
  internal readonly wordings: List<List<Piece>>,

  // The positions of each variant and of each argument that it has a placeholder for. A search asks
  // often, and a wording can be long.
  shown: Set<(Size, Size)>,
}
  claim @wordings.size == @message.variants.size
  claim every pieces in @wordings { are_for_arguments(pieces, @message.argument_count) }
  claim every variant: Size {
    every argument: Size {
      @shown.has((variant, argument)) == has_placeholder(@wordings, variant, argument)
    }
  }

pub data InvalidPlaceholder { placeholder: Text, keys: Text }

InvalidPlaceholder is Shown {
  fn text(self) -> Text {
    "\"{@placeholder}\" in the variant for \"{@keys}\" doesn't name one of the message's numbers"
  }
}

// Reads every wording of a message. "#1" is a placeholder for the first argument, and so is "#" if
// there's no other. "##" is a plain "#".
pub fn PreparedMessage.new(take message: Message) -> PreparedMessage fails InvalidPlaceholder {
  claim if succeeds { identical(result.message, old message) }

  var wordings = List<List<Piece>>(), shown = Set<(Size, Size)>()
  for position, variant in message.variants {
    invariant wordings.size == position
    invariant every done: Size {
      every at: Size { shown.has((done, at)) == has_placeholder(wordings, done, at) }
    }

    pieces = read_pieces(variant.wording, message.argument_count) catch unknown {
      fail InvalidPlaceholder { placeholder: unknown.written, keys: write_keys(variant.selectors) }
    }

    spec before = shown
    for seen, piece in pieces {
      invariant every done: Size {
        every at: Size {
          shown.has((done, at))
            == (before.has((done, at))
              or (done == position and pieces[..seen].has(:placeholder(at))))
        }
      }

      if piece is :placeholder(at) { shown.add((position, at)) }
    }

    wordings.push(pieces)
  }

  PreparedMessage { message, wordings, shown }
}

// Whether the variant at this position has a placeholder for the argument at that one.
internal fn PreparedMessage.shows(self, variant: Size, argument: Size) -> Bool {
  claim result == has_placeholder(@wordings, variant, argument)

  @shown.has((variant, argument))
}

// Chooses a wording for the counts as they'll be shown, and puts them in place of its placeholders.
//
// `min_decimals` has the fewest decimals to show for each argument, from 0 to 20. Zeros are added
// before the wording is chosen, so with two decimals 1 gets the wording for 1.00, which may not be
// the one that Message.choose gives for 1.
pub fn PreparedMessage.fill(
  self,
  rules: Rules,
  counts: [Count],
  style: Style = default_style,
  min_decimals: [Size]? = none,
) -> Text fails WrongArgumentCount | InvalidMinDecimals {
  claim if counts.size != @message.argument_count { fails WrongArgumentCount }
  claim succeeds
    == (counts.size == @message.argument_count
      and if min_decimals is some(list) { is_valid_list(list, counts.size) })

  claim if succeeds and min_decimals is none { @gives(rules, counts, style, result) }
  claim if succeeds and min_decimals is some(list) {
    any shown: List<Count> {
      are_padded(shown, counts, list)
        and have_same_values(shown, counts)
        and @gives(rules, shown, style, result)
    }
  }

  if counts.size != @message.argument_count {
    fail WrongArgumentCount { expected: @message.argument_count, given: counts.size }
  }

  entries = min_decimals else return @choose_and_write(rules, counts, style)
  @choose_and_write(rules, pad_counts(counts, entries), style)
}

// The same counts choose the wording and are shown in it, so the two always agree.
fn PreparedMessage.choose_and_write(self, rules: Rules, counts: [Count], style: Style) -> Text {
  require counts.size == @message.argument_count
  claim @gives(rules, counts, style, result)

  var text = ""
  pieces = @wordings[@message.find_best(counts, counts.map(count => rules.category(count)))]
  for done, piece in pieces {
    invariant text.bytes == finished_text(pieces[..done], counts, style)

    match piece {
      :text(plain) => text.add(plain)
      :placeholder(at) => text.add(style.write(counts[at]))
    }
  }

  text
}

// What the pieces of a wording mean. Only claims use these.

internal spec fn has_placeholder(wordings: [List<Piece>], variant: Int, argument: Size) -> Bool {
  wordings.get(variant) is some(pieces) and pieces.has(:placeholder(argument))
}

// The text is the wording that these counts choose, with the same counts in it.
spec fn PreparedMessage.gives(
  self,
  rules: Rules,
  counts: [Count],
  style: Style,
  text: [u8],
) -> Bool {
  any position, variant in @message.variants {
    @message.is_best(variant, counts, counts.map(count => rules.category(count)))
      and text == finished_text(@wordings[position], counts, style)
  }
}

spec fn finished_text(pieces: [Piece], counts: [Count], style: Style) -> [u8] {
  last = pieces.last() else return []
  finished_text(pieces[..pieces.size - 1], counts, style) + match last {
    :text(plain) => plain.bytes
    :placeholder(at) => if counts.get(at) is some(count) { style.spelling(count) } else { [] }
  }
}

// A message whose placeholders have been checked, and the text that it gives for some counts.

import ./message { Message, WrongArgumentCount, write_keys }
import ./number { Count }
import ./rules { Rules }
import ./style { Style, default_style }
import ./wording { Piece, read_pieces }

// Each of the message's variants has its wording at the same position in `wordings`.
pub type PreparedMessage {
  pub readonly message: Message,
  internal readonly wordings: List<List<Piece>>,

  // The positions of each variant and of each argument that it has a placeholder for. A search asks
  // often, and a wording can be long.
  shown: Set<(Size, Size)>,
}
  claim @wordings.size == @message.variants.size
  claim every pieces in @wordings {
    every piece in pieces {
      if piece is :placeholder(at) { at < @message.argument_count }
    }
  }

pub data InvalidPlaceholder { placeholder: Text, keys: Text }

InvalidPlaceholder is Shown {
  fn text(self) -> Text {
    "\"{@placeholder}\" in the variant for \"{@keys}\" doesn't name one of the message's numbers"
  }
}

// Reads every wording of a message. "#1" is a placeholder for the first argument, and so is "#" if
// there's no other. "##" is a plain "#".
pub fn PreparedMessage.new(take message: Message) -> PreparedMessage fails InvalidPlaceholder {
  var wordings = List<List<Piece>>(), shown = Set<(Size, Size)>()
  for position, variant in message.variants {
    pieces = read_pieces(variant.wording, message.argument_count) catch unknown {
      fail InvalidPlaceholder { placeholder: unknown.written, keys: write_keys(variant.selectors) }
    }

    for piece in pieces {
      if piece is :placeholder(at) { shown.add((position, at)) }
    }

    wordings.push(pieces)
  }

  PreparedMessage { message, wordings, shown }
}

// Whether the variant at this position has a placeholder for the argument at that one.
internal fn PreparedMessage.shows(self, variant: Size, argument: Size) -> Bool {
  @shown.has((variant, argument))
}

// Returns the wording that Message.choose gives, with the counts in place of its placeholders.
pub fn PreparedMessage.fill(
  self,
  rules: Rules,
  counts: [Count],
  style: Style = default_style,
) -> Text fails WrongArgumentCount {
  if counts.size != @message.argument_count {
    fail WrongArgumentCount { expected: @message.argument_count, given: counts.size }
  }

  var text = ""
  for piece in @wordings[@message.find_best(counts, counts.map(count => rules.category(count)))] {
    match piece {
      :text(plain) => text.add(plain)
      :placeholder(at) => text.add(style.write(counts[at]))
    }
  }

  text
}

// Skips the block comments that may keep a line from counting as code.
//
// long_strings.stet reads block comments too, but a mistake there costs something else. It has to
// follow every kind, wherever one starts, or a quote inside would open a string. A mistake here
// would hide untested code, and not every kind of string is known. So this takes only C's kind, and
// only if it starts a line and is closed before another starts.
import ./languages { Block }

// Goes through a file's lines in order.
pub type BlockComments {
  // Says of each line whether a comment that's open at its end is closed before another starts.
  is_closed_below: List<Bool>,
  pub readonly is_open: Bool = false,  // at the end of the last line that was read
}

pub fn BlockComments.new(lines: [List<u8>]) -> BlockComments {
  var is_closed_below = List.filled(lines.size, false)
  for at in reverse 1..lines.size {
    (before, after) = lines[at].cut_bytes(Block.c.end)
    is_closed_below[at - 1] = if after is none {
      is_closed_below[at] and not before.trim_start().starts_with(Block.c.start)
    } else {
      not before.contains(Block.c.start)
    }
  }

  BlockComments { is_closed_below }
}

// Returns what follows the comments at the start of `line`, which is at position `at` in the file.
pub fn BlockComments.skip(edit self, at: Int, line: [u8]) -> [u8] {
  var rest = line
  loop {
    var inside = rest
    if not @is_open {
      inside = rest.trim_start().strip_prefix(Block.c.start) else return rest
    }

    (_, after) = inside.cut_bytes(Block.c.end)
    @is_open = after is none and @is_closed_below[at]
    if @is_open { return rest[..0] }

    // A start that's never closed is no comment.
    rest = after else return rest
  }
}

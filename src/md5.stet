// MD5 (RFC 1321), which LCOV uses for the checksum of a source line. It's no use for security.

const shifts: [Int; 16] = [7, 12, 17, 22, 5, 9, 14, 20, 4, 11, 16, 23, 6, 10, 15, 21]
const sines: List<u32> = List.filled_by(64, step => scaled_sine(step + 1))

fn scaled_sine(radians: Int) -> u32 {
  u32((F64(radians).sin().abs() * 4294967296.0).floor().to_int() else panic("a sine is finite"))
}

pub fn digest(message: [u8]) -> List<u8> {
  var padded = copy message
  padded.push(0x80)
  padded.grow_to((padded.size + 8).round_up(64) - 8, 0)
  padded.put_le64(u64(message.size) * 8)

  var state: [u32; 4] = [0x67452301, 0xefcdab89, 0x98badcfe, 0x10325476]
  for block in padded.chunks(64) { add_block(edit state, block) }

  var bytes = List<u8>()
  for word in state { bytes.put_le32(word) }
  bytes
}

fn add_block(edit state: [u32; 4], block: [u8]) {
  var a = state[0], b = state[1], c = state[2], d = state[3]
  for step in 0..64 {
    round = step / 16
    (mixed, index) = match round {
      0 => ((b & c) | (~b & d), step)
      1 => ((d & b) | (~d & c), 5 * step + 1)
      2 => (b ^ c ^ d, 3 * step + 5)
      else => (c ^ (b | ~d), 7 * step)
    }

    word = block.le32(index % 16 * 4) else panic("a block has 16 words")
    sum = a +% mixed +% sines[step] +% word
    a = d
    d = c
    c = b
    b = b +% sum.rotate_left(shifts[round * 4 + step % 4])
  }

  state = [state[0] +% a, state[1] +% b, state[2] +% c, state[3] +% d]
}

// MD5 (RFC 1321) and SHA-1 (RFC 3174), which old inventories use. They share their padding, and
// differ in byte order and in how they mix a block.

type State = md5([u32; 4]) | sha1([u32; 5])

// `pending` holds the bytes after the last whole block.
pub type OldHash { state: State, pending: List<u8> = [], size: Int = 0 }

const block_size = 64

pub fn md5() -> OldHash {
  OldHash { state: :md5([0x6745_2301, 0xefcd_ab89, 0x98ba_dcfe, 0x1032_5476]) }
}

pub fn sha1() -> OldHash {
  OldHash { state: :sha1([0x6745_2301, 0xefcd_ab89, 0x98ba_dcfe, 0x1032_5476, 0xc3d2_e1f0]) }
}

pub fn OldHash.add(edit self, piece: [u8]) {
  @size += piece.size
  @pending.extend(piece)
  whole = @pending.size - @pending.size % block_size
  for at in 0..whole by block_size {
    block = @pending[at..at + block_size]
    match edit @state {
      :md5(words) => mix_md5(edit words, block)
      :sha1(words) => mix_sha1(edit words, block)
    }
  }

  @pending.remove_range(0, whole)
}

pub fn OldHash.digest(self) -> List<u8> {
  var padded = copy self
  padded.add([0x80])
  while padded.pending.size != block_size - 8 { padded.add([0]) }

  // Both standards take the length modulo 2^64.
  bits = u64(@size) *% 8
  padded.add(if @state is :md5(_) { bits.le_bytes() } else { bits.be_bytes() })
  match padded.state {
    :md5(words) => words.flat_map(word => word.le_bytes().list())
    :sha1(words) => words.flat_map(word => word.be_bytes().list())
  }
}

const md5_shifts = [[7, 12, 17, 22], [5, 9, 14, 20], [4, 11, 16, 23], [6, 10, 15, 21]]

// The whole part of 2^32 * |sin(n)|, for n from 1 to 64.
const md5_sines: [u32; 64] = [
  0xd76a_a478, 0xe8c7_b756, 0x2420_70db, 0xc1bd_ceee,
  0xf57c_0faf, 0x4787_c62a, 0xa830_4613, 0xfd46_9501,
  0x6980_98d8, 0x8b44_f7af, 0xffff_5bb1, 0x895c_d7be,
  0x6b90_1122, 0xfd98_7193, 0xa679_438e, 0x49b4_0821,
  0xf61e_2562, 0xc040_b340, 0x265e_5a51, 0xe9b6_c7aa,
  0xd62f_105d, 0x0244_1453, 0xd8a1_e681, 0xe7d3_fbc8,
  0x21e1_cde6, 0xc337_07d6, 0xf4d5_0d87, 0x455a_14ed,
  0xa9e3_e905, 0xfcef_a3f8, 0x676f_02d9, 0x8d2a_4c8a,
  0xfffa_3942, 0x8771_f681, 0x6d9d_6122, 0xfde5_380c,
  0xa4be_ea44, 0x4bde_cfa9, 0xf6bb_4b60, 0xbebf_bc70,
  0x289b_7ec6, 0xeaa1_27fa, 0xd4ef_3085, 0x0488_1d05,
  0xd9d4_d039, 0xe6db_99e5, 0x1fa2_7cf8, 0xc4ac_5665,
  0xf429_2244, 0x432a_ff97, 0xab94_23a7, 0xfc93_a039,
  0x655b_59c3, 0x8f0c_cc92, 0xffef_f47d, 0x8584_5dd1,
  0x6fa8_7e4f, 0xfe2c_e6e0, 0xa301_4314, 0x4e08_11a1,
  0xf753_7e82, 0xbd3a_f235, 0x2ad7_d2bb, 0xeb86_d391,
]

fn mix_md5(edit state: [u32; 4], block: [u8]) {
  var a = state[0], b = state[1], c = state[2], d = state[3]
  for step in 0..64 {
    (mixed, position) = match step / 16 {
      0 => ((b & c) | (~b & d), step)
      1 => ((d & b) | (~d & c), 5 * step + 1)
      2 => (b ^ c ^ d, 3 * step + 5)
      else => (c ^ (b | ~d), 7 * step)
    }

    word = block.le32(4 * (position % 16)) else panic("a block has 16 words")
    sum = a +% md5_sines[step] +% word +% mixed
    (a, b, c, d) = (d, b +% sum.rotate_left(md5_shifts[step / 16][step % 4]), b, c)
  }

  for at, word in [a, b, c, d] { state[at] = state[at] +% word }
}

fn mix_sha1(edit state: [u32; 5], block: [u8]) {
  var schedule = [u32(0); 80]
  for at in 0..16 {
    schedule[at] = block.be32(4 * at) else panic("a block has 16 words")
  }

  for at in 16..80 {
    schedule[at] =
      (schedule[at - 3] ^ schedule[at - 8] ^ schedule[at - 14] ^ schedule[at - 16]).rotate_left(1)
  }

  var a = state[0], b = state[1], c = state[2], d = state[3], e = state[4]
  for step, word in schedule {
    mixed = match step / 20 {
      0 => ((b & c) | (~b & d)) +% 0x5a82_7999
      1 => (b ^ c ^ d) +% 0x6ed9_eba1
      2 => ((b & c) | (b & d) | (c & d)) +% 0x8f1b_bcdc
      else => (b ^ c ^ d) +% 0xca62_c1d6
    }

    (a, b, c, d, e) = (a.rotate_left(5) +% mixed +% e +% word, a, b.rotate_left(30), c, d)
  }

  for at, word in [a, b, c, d, e] { state[at] = state[at] +% word }
}

// The checksums that an inventory may record, and how to compute them.
import codec
import crc
import sha256 { Sha256 }
import ./old_hashes { OldHash }

pub table Algorithm | digest_size: Int {
  crc32             | 4
  cksum             | 4
  md5               | 16
  sha1              | 20
  sha256            | 32
}

pub data Checksum { algorithm: Algorithm, digest: List<u8> }

pub fn Checksum.is_of_nothing(self) -> Bool { self == Summer(@algorithm).checksum() }

// Reads "md5:HEX" and the like, or "cksum:DECIMAL". Bare hex is known by its length.
pub fn parse(text: Str) -> Checksum? {
  (label, some(value)) = text.cut(':') else {
    digest = try codec.from_hex(text)
    algorithm = try Algorithm.all.first_where(known => known.digest_size == digest.size)
    return Checksum { algorithm, digest }
  }

  algorithm = try Algorithm.from_name(label.lower_ascii())
  digest: List<u8> = if algorithm is :cksum {
    (try u32.of(try value.parse_digits(10))).be_bytes().list()
  } else {
    try codec.from_hex(value)
  }

  if digest.size == algorithm.digest_size { Checksum { algorithm, digest } } else { none }
}

const posix_crc = crc.HighCrc.of(0x04c1_1db7, 32)

// A checksum that's being computed, a piece of the file at a time.
pub type Summer =
  | crc32(u32)
  | cksum(register: u32, size: Int)
  | old_hash(Algorithm, OldHash)
  | sha256(Sha256)

pub fn Summer.new(algorithm: Algorithm) -> Summer {
  match algorithm {
    :crc32 => :crc32(0)
    :cksum => :cksum(0, 0)
    :md5 => :old_hash(algorithm, old_hashes.md5())
    :sha1 => :old_hash(algorithm, old_hashes.sha1())
    :sha256 => :sha256(Sha256())
  }
}

pub fn Summer.add(edit self, piece: [u8]) {
  match edit self {
    :crc32(sum) => sum = crc.crc32(sum, piece)
    :cksum(register, size) => {
      register = posix_crc.update_raw(register, piece)
      size += piece.size
    }
    :old_hash(_, hash) => hash.add(piece)
    :sha256(hash) => hash.add(piece)
  }
}

pub fn Summer.checksum(self) -> Checksum {
  match self {
    :crc32(sum) => Checksum { algorithm: :crc32, digest: sum.be_bytes().list() }
    :cksum(register, size) => {
      // POSIX appends the file's size, low byte first, without its leading zeros.
      var sum = register, rest = size
      while rest > 0 {
        sum = posix_crc.update_raw(sum, [u8(rest % 256)])
        rest /= 256
      }

      Checksum { algorithm: :cksum, digest: (~sum).be_bytes().list() }
    }
    :old_hash(algorithm, hash) => Checksum { algorithm, digest: hash.digest() }
    :sha256(hash) => Checksum { algorithm: :sha256, digest: hash.digest().list() }
  }
}

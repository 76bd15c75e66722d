fn sum_of(algorithm: Algorithm, pieces: [Str]) -> Checksum {
  var summer = Summer.new(algorithm)
  for piece in pieces { summer.add(piece) }
  summer.checksum()
}

// These are what zlib and GNU coreutils give for "123456789".
table reference(algorithm: Algorithm) -> Str {
  :crc32  => "cbf43926"
  :cksum  => "930766865"
  :md5    => "25f9e794323b453885f5181f1b624d0b"
  :sha1   => "f7c3bc1d808e04732adf679965ccc34ca7ae3441"
  :sha256 => "15e2b0d3c33891ebb0f1ef609ec419420c20e320ce94c65fbc8c3312448eb225"
}

test "each algorithm agrees with the usual tool, however the file is cut" {
  algorithm = each(Algorithm.all)
  cut = each(0..=9)
  expect parse("{algorithm.name}:{reference(algorithm)}")
    == sum_of(algorithm, ["123456789".first_bytes(cut), "123456789".last_bytes(9 - cut)])
}

test "bare hex is known by its length, in either case" {
  algorithm = each(Algorithm.crc32, Algorithm.md5, Algorithm.sha1, Algorithm.sha256)
  expect parse(reference(algorithm).upper_ascii()) == sum_of(algorithm, ["123456789"])
}

expect parse("CKSUM:4294967295") == sum_of(:cksum, [])

test "a malformed checksum is refused" {
  text =
    each("", "abc", "abcdef", "md5:cbf43926", "sum:12", "cksum:4294967296", "cksum:-1", "crc32:")
  expect parse(text) is none
}

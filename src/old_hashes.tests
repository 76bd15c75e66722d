import codec

// Hashes the digests of messages of 0 to 199 bytes, which covers each way that padding can fall.
fn digest_of_digests(empty: OldHash) -> Text {
  var total = copy empty
  for size in 0..200 {
    var hash = copy empty
    for piece in List.filled_by(size, at => u8(at)).chunks(70) { hash.add(piece) }
    total.add(hash.digest())
  }

  codec.hex(total.digest())
}

// These are from Python's hashlib.
expect digest_of_digests(md5()) == "eefa41f088d589fcf4e0f2c1cfdb7a3f"
expect digest_of_digests(sha1()) == "ab05664693b2d32b84dd4616c5284c285cc0684a"

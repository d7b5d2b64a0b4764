import codec

const secret: Secret = List.filled_by(16, i => u8(i))
const nonce: Nonce = List.filled_by(16, i => u8(16 + i))

// The code was worked out with Python's hmac module.
test "an answer has the documented layout and code" {
  expect codec.hex(signed(:answer, nonce, "ann", secret).bytes())
    == "43434d31"
      + "41"
      + "101112131415161718191a1b1c1d1e1f"
      + "616e6e"
      + "9ac7825b92cf8019fb814f589d676c026efc7d6abe8a6d540250d9780093ea58"
}

test "a packet reads back as it was written" (kind: Kind) {
  packet = signed(kind, nonce, each("a", "z".repeat(32)), secret)
  expect packet.bytes().size <= max_size
  expect parse(packet.bytes()) == packet and packet.is_signed_with(secret)
  expect not packet.is_signed_with(List.filled(16, u8(1)))
}

fn is_accepted(bytes: [u8]) -> Bool {
  parse(bytes) is some(packet) and packet.is_signed_with(secret)
}

test "a packet with any bit changed, or cut short, or with a byte added, isn't accepted" {
  bytes = signed(each(Kind.all), nonce, "ann", secret).bytes()
  expect is_accepted(bytes) and not is_accepted(bytes + [0])
  for at in 0..bytes.size {
    expect not is_accepted(bytes[..at])
    for bit in 0..8 {
      var changed = copy bytes
      changed[at] ^= u8(1) << bit
      expect not is_accepted(changed)
    }
  }
}

test "junk isn't accepted" (junk: List<u8>) {
  expect not is_accepted(junk) and not is_accepted(concat(["CCM1A", nonce, "ann", junk]))
}

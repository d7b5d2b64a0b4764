import codec

const secret: Secret = List.filled_by(16, i => u8(i))
const nonce: Nonce = List.filled_by(16, i => u8(16 + i))

// The code was worked out with Python's hmac module.
test "an answer has the documented layout and code" {
  expect codec.hex(signed(:answer, nonce, "ann", secret).bytes())
    == "43434d31"
      + "41"
      + "101112131415161718191a1b1c1d1e1f"
      + "616e6e"
      + "9ac7825b92cf8019fb814f589d676c026efc7d6abe8a6d540250d9780093ea58"
}

test "a request, a grant and a wake have the documented layouts and codes" {
  (kind, letter, seconds, code) = each(
    (
      Kind.request(0x01020304),
      "52",
      "01020304",
      "31f4bd8ad5c93309f1bc2bd3a8830f876f5db4dcfc1fd079ab674e64e27ed301",
    ),
    (
      Kind.grant(30),
      "47",
      "0000001e",
      "9292d35635fb6a4cbfa83ccdb86b084abaa2d472bd40e139e24f17599ee00710",
    ),
    (Kind.wake, "57", "", "a00e341ee30e96f501fad2e601c53ced91282be4aa948866e325c94d80eafe3e"),
  )
  expect codec.hex(signed(kind, nonce, "ann", secret).bytes())
    == "43434d31{letter}101112131415161718191a1b1c1d1e1f{seconds}616e6e{code}"
}

test "a packet reads back as it was written" (kind: Kind) {
  packet = signed(kind, nonce, each("a", "z".repeat(32)), secret)
  expect packet.bytes().size <= max_size
  expect parse(packet.bytes()) == packet and packet.is_signed_with(secret)
  expect not packet.is_signed_with(List.filled(16, u8(1)))
}

fn is_accepted(bytes: [u8]) -> Bool {
  parse(bytes) is some(packet) and packet.is_signed_with(secret)
}

test "a packet with any bit changed, or cut short, or with a byte added, isn't accepted" {
  kind = each(Kind.hello, Kind.challenge, Kind.answer, Kind.request(30), Kind.grant(30), Kind.wake)
  bytes = signed(kind, nonce, "ann", secret).bytes()
  expect is_accepted(bytes) and not is_accepted(bytes + [0])
  for at in 0..bytes.size {
    expect not is_accepted(bytes[..at])
    for bit in 0..8 {
      var changed = copy bytes
      changed[at] ^= u8(1) << bit
      expect not is_accepted(changed)
    }
  }
}

test "junk isn't accepted" (junk: List<u8>) {
  expect not is_accepted(junk) and not is_accepted(concat(["CCM1A", nonce, "ann", junk]))
  expect not is_accepted(concat(["CCM1R", nonce, junk]))
}

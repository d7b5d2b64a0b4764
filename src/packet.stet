// The datagrams between the server and a device. Every kind has the same layout:
//
//     "CCM1" | kind, 1 byte | nonce, 16 bytes | name, 1 to 32 bytes | code, 32 bytes
//
// The code is the HMAC-SHA-256 of all that comes before it, keyed with the climber's secret. It
// covers the kind, so a challenge that's sent back isn't an answer, and the name, so one climber's
// answer isn't another's. A challenge is no larger than the hello that asks for it, so the server
// can't be used to amplify a flood.
must not panic

import sha256
import ./terms { Name, Secret }

const magic = "CCM1"
const nonce_size = 16
const code_size = 32
const nonce_at = magic.size + 1
const name_at = nonce_at + nonce_size
pub const max_size = name_at + terms.max_name_size + code_size

pub table Kind | letter: u8 {
  hello        | 'H'  // A device asks for its current challenge. The nonce means nothing.
  challenge    | 'C'  // The server sends the nonce to answer.
  answer       | 'A'  // The device sends that nonce back.
}

pub type Nonce = List<u8> where it.size == nonce_size
pub data Packet { kind: Kind, nonce: Nonce, name: Name, code: List<u8> }

pub fn random_nonce() -> Nonce {
  claim any Random.bytes(size) returned bytes { size == 16 and result == bytes }

  Random.bytes(nonce_size)
}

fn signed_part(kind: Kind, nonce: Nonce, name: Name) -> List<u8> {
  concat([magic, [kind.letter], nonce, name])
}

pub fn signed(kind: Kind, nonce: Nonce, name: Name, secret: Secret) -> Packet {
  Packet {
    kind,
    nonce,
    name,
    code: copy sha256.hmac_bytes(secret, signed_part(kind, nonce, name))[..],
  }
}

pub fn Packet.is_signed_with(self, secret: Secret) -> Bool {
  claim result == (sha256.hmac_of(secret, signed_part(@kind, @nonce, @name)) == @code)

  sha256.verify(secret, signed_part(@kind, @nonce, @name), @code)
}

pub fn Packet.bytes(self) -> List<u8> { signed_part(@kind, @nonce, @name) + @code }

// This only reads the layout. It doesn't check the code.
pub fn parse(bytes: [u8]) -> Packet? {
  code_at = bytes.size - code_size
  if code_at < name_at or not bytes.starts_with(magic) { return none }
  Packet {
    kind: try Kind.all.first_where(kind => kind.letter == bytes[magic.size]),
    nonce: copy bytes[nonce_at..name_at],
    name: try terms.parse_name(bytes[name_at..code_at]),
    code: copy bytes[code_at..],
  }
}

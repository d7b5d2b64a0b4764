// The datagrams between the server and a device. They're laid out like this:
//
//     "CCM1" | kind, 1 byte | nonce, 16 bytes | name, 1 to 32 bytes | code, 32 bytes
//
// A request and a grant also have their seconds, in four big-endian bytes before the name.
//
// The code is the HMAC-SHA-256 of all that comes before it, keyed with the climber's secret. It
// covers the kind, so a challenge that's sent back isn't an answer, and the name, so one climber's
// answer isn't another's. A reply is no larger than the call that asks for it, so the server can't
// be used to amplify a flood.
must not panic

import sha256
import ./terms { Name, Secret }

const magic = "CCM1"
const nonce_size = 16
const seconds_size = 4
const code_size = 32
const nonce_at = magic.size + 1
const nonce_end = nonce_at + nonce_size
const max_size = nonce_end + seconds_size + terms.max_name_size + code_size

pub type Kind =
  | hello                  // A device asks for its current challenge. The nonce means nothing.
  | challenge              // The server sends the nonce to answer.
  | answer                 // The device sends that nonce back.
  | request(seconds: u32)  // The same, but it also asks for a rest.
  | grant(seconds: u32)    // The server says how long a rest that request got, which may be 0.
  | wake                   // The device ends the rest that began with this nonce.

fn Kind.letter(self) -> u8 {
  match self {
    :hello => 'H'
    :challenge => 'C'
    :answer => 'A'
    :request(_) => 'R'
    :grant(_) => 'G'
    :wake => 'W'
  }
}

pub type Nonce = List<u8> where it.size == nonce_size
pub data Packet { kind: Kind, nonce: Nonce, name: Name, code: List<u8> }

pub fn random_nonce() -> Nonce {
  claim any Random.bytes(size) returned bytes { size == 16 and result == bytes }

  Random.bytes(nonce_size)
}

fn signed_part(kind: Kind, nonce: Nonce, name: Name) -> List<u8> {
  match kind {
    :request(seconds) | :grant(seconds) =>
      concat([magic, [kind.letter()], nonce, seconds.be_bytes(), name])
    :hello | :challenge | :answer | :wake => concat([magic, [kind.letter()], nonce, name])
  }
}

pub fn signed(kind: Kind, nonce: Nonce, name: Name, secret: Secret) -> Packet {
  Packet {
    kind,
    nonce,
    name,
    code: copy sha256.hmac_bytes(secret, signed_part(kind, nonce, name))[..],
  }
}

pub fn Packet.is_signed_with(self, secret: Secret) -> Bool {
  claim result == (sha256.hmac_of(secret, signed_part(@kind, @nonce, @name)) == @code)

  sha256.verify(secret, signed_part(@kind, @nonce, @name), @code)
}

pub fn Packet.bytes(self) -> List<u8> { signed_part(@kind, @nonce, @name) + @code }

// This only reads the layout. It doesn't check the code.
pub fn parse(bytes: [u8]) -> Packet? {
  code_at = bytes.size - code_size
  if code_at < nonce_end or bytes.size > max_size or not bytes.starts_with(magic) { return none }
  (kind, name_at) = match bytes[magic.size] {
    'H' => (Kind.hello, nonce_end)
    'C' => (Kind.challenge, nonce_end)
    'A' => (Kind.answer, nonce_end)
    'R' => (Kind.request(try bytes.be32(nonce_end)), nonce_end + seconds_size)
    'G' => (Kind.grant(try bytes.be32(nonce_end)), nonce_end + seconds_size)
    'W' => (Kind.wake, nonce_end)
    else => return none
  }

  Packet {
    kind,
    nonce: copy bytes[nonce_at..nonce_end],
    name: try terms.parse_name(try bytes.slice(name_at, code_at)),
    code: copy bytes[code_at..],
  }
}

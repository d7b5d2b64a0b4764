// What a climber is registered with: a name, a secret and an interval. An allowance may follow.
must not panic

import codec

pub const max_name_size = 32

// A name goes into packets and into lines of words, so it has no spaces or control characters.
pub type Name = Text
  where 1 <= it.size <= max_name_size and it.bytes.all(byte => is_name_byte(byte))

pub type Secret = List<u8> where 16 <= it.size <= 64

// The time from one check to the next. It's at most a year.
pub type Interval = Duration where 1s <= it <= 8760h

// The longest rest that a climber may take, in seconds. It's at most a day.
pub type Allowance = u32 where it <= 86_400

fn is_name_byte(byte: u8) -> Bool { byte is 'a'..='z' | '0'..='9' | '-' | '_' }

pub fn parse_name(word: [u8]) -> Name? { Name.of(try word.utf8()) }

pub fn parse_secret(hex: [u8]) -> Secret? { Secret.of(try codec.from_hex(hex)) }

pub fn parse_interval(seconds: [u8]) -> Interval? {
  Interval.of(Duration.from_seconds(try seconds.parse_digits(10)))
}

pub fn parse_allowance(seconds: [u8]) -> Allowance? {
  Allowance.of(try u32.of(try seconds.parse_digits(10)))
}

expect parse_name("ann-2_b") is some("ann-2_b") and parse_name("a".repeat(32)) is not none
expect parse_name(each("", "Ann", "a\r", "é")) is none and parse_name("a".repeat(33)) is none
expect parse_secret("aB".repeat(each(16, 64))) is not none
expect parse_secret("ab".repeat(each(0, 15, 65))) is none and parse_secret("x".repeat(32)) is none
expect parse_interval("1") is some(shortest) and shortest == 1s
expect parse_interval("31536000") is not none
expect parse_interval(each("0", "-5", "1.5", "31536001", "9223372036854775807", "")) is none
expect parse_allowance("0") is some(0) and parse_allowance("86400") is some(86_400)
expect parse_allowance(each("86401", "-1", "+1", "1.5", "4294967296", "9".repeat(30), "")) is none

// The lines that a coordinator sends, and the lines that they get back.
import time
import ./feed { Announcement }
import ./station { Standing }
import ./steady_clock { Reading }
import ./terms { Allowance, Interval, Name, Secret }

pub type Command =
  | register(name: Name, interval: Interval, secret: Secret)
  | remove(name: Name)
  | allow(name: Name, allowance: Allowance)
  | show_allowance(name: Name)
  | wake(name: Name)
  | check(name: Name)
  | status
  | history
  | watch

pub type Mistake = bad_command | bad_name | bad_interval | bad_secret | bad_allowance

// Returns the token.
pub fn parse_login(line: [u8]) -> Text? {
  ["login", token] = (try line.utf8()).words().list()[..] else return none
  token
}

pub fn parse(line: [u8]) -> Command fails Mistake {
  text = line.utf8() else fail :bad_command
  match text.words().list() {
    ["register", name, interval, secret] => :register(
      terms.parse_name(name) else fail :bad_name,
      terms.parse_interval(interval) else fail :bad_interval,
      terms.parse_secret(secret) else fail :bad_secret,
    )
    ["remove", name] => :remove(terms.parse_name(name) else fail :bad_name)
    ["allow", name, allowance] => :allow(
      terms.parse_name(name) else fail :bad_name,
      terms.parse_allowance(allowance) else fail :bad_allowance,
    )
    ["allow", name] => :show_allowance(terms.parse_name(name) else fail :bad_name)
    ["wake", name] => :wake(terms.parse_name(name) else fail :bad_name)
    ["check", name] => :check(terms.parse_name(name) else fail :bad_name)
    ["status"] => :status
    ["history"] => :history
    ["watch"] => :watch
    else => fail :bad_command
  }
}

pub fn standing_line(standing: Standing, clock: Reading) -> Text {
  Standing { name, stage, interval, emergency_at, resting_until } = standing
  until = if resting_until is some(end) { " {time_text(end, clock)}" } else { "" }
  "climber {name} {stage.name} {interval.seconds()} {time_text(emergency_at, clock)}{until}\n"
}

pub fn announcement_line(announcement: Announcement, clock: Reading) -> Text {
  Announcement { at, name, event } = announcement
  until = if event is :resting(end) { " {time_text(end, clock)}" } else { "" }
  "event {name} {event.word()} {time_text(at, clock)}{until}\n"
}

// In UTC, to the second, as in 2027-03-01T09:00:30Z.
fn time_text(moment: Moment, clock: Reading) -> Text {
  time.Timestamp.of(clock.to_wall(moment)).format_fixed(0)
}

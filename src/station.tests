import ./packet { Nonce }

const secret: Secret = List.filled(16, u8(7))
const start = Moment.from_seconds(1_800_000_000)

fn Station.nonce_for(self, name: Name, now: Moment) -> Nonce? {
  @reply_to_hello(packet.signed(:hello, List.filled(16, u8(0)), name, secret), now)?.nonce
}

// A nonce made from the time, the name or the secret would be the same in both stations.
test "two stations with the same climbers and times issue different challenges" {
  var nonces = Set<Nonce>()
  for _ in 0..2 {
    var station = Station.restore([("ann", Record { secret, interval: 1m, due: start })], start)
    expect station.register("bo", secret, 1m, start) is none
    for now in [start, start + 1m] {
      station.tick(now)
      for name in ["ann", "bo"] {
        expect station.nonce_for(name, now) is some(nonce) and nonces.add(nonce)
      }
    }
  }
}

test "a spot check as a rest ends, before the next tick, is never later than its end" {
  end = start + 10m
  grant = Grant { nonce: List.filled(16, u8(1)), seconds: 600 }
  var station = Station.restore([("ann", Record { secret, interval: 1m, due: end, grant })], start)
  now = end + each(-1us, 0s, 1us)
  expect station.spot_check("ann", now) is none and station.nonce_for("ann", now) is not none
  expect station.standings().climbers[0].emergency_at == min(now, end) + 150s
  expect station.announcements_from(1).announcements.map(each => each.event) == [:rest_over]
}

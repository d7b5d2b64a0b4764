// Sends a coordinator the replies that are lists: where everyone stands, and announcements.
import server/listener
import ./commands
import ./feed { Batch }
import ./station { Base, Standings }
import ./steady_clock { Time }

pub fn send_standings(edit connection: listener.Connection, standings: Standings) {
  clock = Time.read()
  for standing in standings.climbers.sorted_by(standing => standing.name) {
    connection.send(commands.standing_line(standing, clock))
  }

  connection.send("ok\n")
}

pub fn send_batch(edit connection: listener.Connection, batch: Batch) {
  clock = Time.read()
  for announcement in batch.announcements {
    connection.send(commands.announcement_line(announcement, clock))
  }
}

pub fn send_history(edit connection: listener.Connection) {
  claim before Base.announcements_from(number) {
    if last Base.announcements_from returned batch {
      last send_batch(batch: batch) returned _ and number == batch.next
    } else {
      number == 0
    }
  }

  end = Base.next_announcement()
  var next = 0
  while next < end {
    batch = Base.announcements_from(next)
    if batch.lost > 0 { connection.send("lost {batch.lost}\n") }
    send_batch(edit connection, batch)
    next = batch.next
  }

  connection.send("ok\n")
}

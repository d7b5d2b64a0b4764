// Checks on climbers, and tells their coordinator when one goes quiet. README.md has the protocols.
// The variable TOKENS lists the coordinators, as name:token pairs with commas between them, and
// DATA names the folder where the climbers are saved.
import cli
import cores
import net
import serving
import system
import tasks
import server/config
import server/listener
import server/saved_state
import ./alarms
import ./climber { Climber }
import ./coordinator
import ./devices
import ./log_queue { Backlog, Lines, QueuedLog }
import ./saving { database }
import ./station { Base, Station }
import ./steady_clock { Time }

// Only the station's methods issue challenges, and they claim that the nonces are random.
claim never uses Climber.issue_challenge except [
  Station.register,
  Station.tick,
  Station.wake,
  Station.spot_check,
  Station.receive_wake,
]

// Only a spot check stops a challenge from starting a rest.
claim never uses Climber.rule_out_rest except [Station.spot_check]

// Only these two sign a grant, and they claim that it's on disk.
claim never uses Climber.grant_packet except [Station.repeat_grant, Station.grants_to_send]

// Only a coordinator's connection changes or looks up climbers.
claim never uses Base.register except [coordinator.handle_connection]
claim never uses Base.remove except [coordinator.handle_connection]
claim never uses Base.allow except [coordinator.handle_connection]
claim never uses Base.allowance_of except [coordinator.handle_connection]
claim never uses Base.wake except [coordinator.handle_connection]
claim never uses Base.spot_check except [coordinator.handle_connection]
claim never uses Base.standings except [coordinator.handle_connection]

// The runtime reports a datagram that's too large for a receive straight to the log, which may
// hang. So every receive takes the most that UDP's length field can give.
claim before Udp.receive(_, _, max_bytes) { max_bytes >= u16.max_value() }
claim never uses Udp.receive_now

const max_shutdown_wait = 10s

data Options is cli.Cli {
  devices: net.Address,      // where devices call, over UDP
  coordinator: net.Address,  // where coordinators connect, over TCP
}

// The listener logs the reason.
type CantListen {}

CantListen is Shown {
  fn text(self) -> LogLine { "can't listen for coordinators" }
}

fn monitor(socket: net.Socket) {
  _ = tasks.all(
    alarms.keep_ticking,
    () => devices.keep_receiving(socket),
    () => devices.keep_sending(socket),
    () => devices.keep_confirming(socket),
  )
}

fn serve(options: Options, tokens: config.Tokens) {
  // This core raises the alarms and sends them, so it mustn't wait for a disk.
  claim never uses files

  socket = net.listen_udp(options.devices.host, options.devices.port)
  has_listened = listener.serve(
    options.coordinator.host,
    options.coordinator.port,
    coordinator.options,
    port => Console.line("listening on {options.coordinator.line_with_port(port)}"),
    connection => coordinator.handle_connection(edit connection, tokens),
    coordinator.send_goodbye,
    background: () => monitor(socket),
  )
  if not has_listened { fail CantListen {} }
  Base.stop()
}

// A write to a stalled disk blocks its whole core, so the store and the log each have their own.
fn run(options: Options, tokens: config.Tokens) {
  cores.each(3, core => match core {
    0 => with Log = QueuedLog {} { serve(options, tokens) }
    1 => database.upkeep().run(saving.keep_saving)
    else => tasks.cancel_when(alarms.keep_logging, log_queue.keep_writing)
  })
}

// Nobody is watched once the station has stopped, so a disk that hangs mustn't keep the process
// alive. This logs nothing, since it may be the log that hangs.
fn limit_shutdown() {
  has_stopped = station.changed.wait_until(() => Base.has_stopped())
  if has_stopped and tasks.sleep(max_shutdown_wait) is :woke { tasks.quit(1) }
}

// The exit code is 2 for a bad setting, 3 if the data is in use, 4 if it's damaged, and 1 for any
// other failure.
fn main() {
  system.private_file_modes()  // The saved data has the climbers' secrets.
  options = cli.read<Options>("monitor")
  tokens = config.tokens_from_env("TOKENS")
  _serving = serving.begin()
  with saved_state.Store = database.open() {
    with Time = saving.load_clock() {
      with Base = saving.load_station(), Backlog = Lines {} {
        tasks.cancel_when(() => run(options, tokens), limit_shutdown)
      }
    }
  }
}

// Checks on climbers, and tells their coordinator when one goes quiet. README.md has the protocols.
// The variable TOKENS lists the coordinators, as name:token pairs with commas between them.
import cli
import net
import serving
import tasks
import server/config
import server/listener
import ./alarms
import ./coordinator
import ./devices
import ./station { Base, Station }

data Options is cli.Cli {
  devices: net.Address,      // where devices call, over UDP
  coordinator: net.Address,  // where coordinators connect, over TCP
}

fn monitor(socket: net.Socket) {
  _ = tasks.all(
    alarms.keep_ticking,
    alarms.keep_logging,
    () => devices.keep_receiving(socket),
    () => devices.keep_sending(socket),
  )
}

// The exit code is 2 for a bad setting, and 1 for any other failure.
fn main() {
  options = cli.read<Options>("monitor")
  tokens = config.tokens_from_env("TOKENS")
  _serving = serving.begin()
  socket = net.listen_udp(options.devices.host, options.devices.port)
  with Base = Station.new() {
    has_listened = listener.serve(
      options.coordinator.host,
      options.coordinator.port,
      coordinator.options,
      port => Console.line("listening on {options.coordinator.line_with_port(port)}"),
      connection => coordinator.handle_connection(edit connection, tokens),
      coordinator.send_goodbye,
      background: () => monitor(socket),
    )
    if not has_listened { tasks.quit(1) }
  }
}

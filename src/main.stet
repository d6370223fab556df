// The command line.
import cli
import io
import settings
import sockets
import ./services { Services }
import ./store { Store }
import ./watcher { Timing, Watcher }

// Parks idle tool sessions when colleagues are waiting for their licenses. RECLAIMER_DIR names the
// folder that all the commands share.
data Options { command: Command }

type Command =
  | watch(Timing)  // poll LICENSE_URL and TOOLS_URL, and warn owners through NOTIFY_URL

Options is cli.Cli { command as "COMMAND" }

fn watch(store: Store, timing: Timing) -> u8 {
  services = Services.from_settings() catch e { return io.report(2, "reclaimer: {e}") }
  (exit_code, received) = sockets.until_signal(
    [:int, :term, :hup],
    watcher.finishing_time + 5s,
    () => {
      Watcher { services, store, timing }.run() catch e { return io.report(1, "reclaimer: {e}") }
      0
    },
  )

  if received is some(signal) { Signals.exit_with_signal(signal) }
  exit_code
}

fn main() -> u8 {
  options = cli.read<Options>("reclaimer") catch e { return cli.report(e) }
  folder =
    settings.path("RECLAIMER_DIR") else return io.report(2, "reclaimer: RECLAIMER_DIR isn't set")
  store = Store.at(folder)
  match options.command {
    :watch(timing) => watch(store, timing)
  }
}

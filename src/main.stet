// The Outback grocery order line. README.md says how to run it, and lists the commands.
import cli
import net
import system
import tasks
import tzdata
import server/config
import server/listener
import server/saved_state
import ./commands
import ./privacy
import ./state { database }
import ./talk

// `respond` is where a caller's rights are proved, so nothing else may run a command.
claim never uses commands.household_query except [talk.respond]
claim never uses commands.order_change except [talk.respond]
claim never uses commands.keeper_query except [talk.respond]
claim never uses commands.keeper_change except [talk.respond]

data Options is cli.Cli {
  listen: net.Address,              // where callers connect
  data: cli.File?,                  // the folder that holds the orders (data by default)
  zone: Text = "Australia/Darwin",  // the time zone of the cutoff
}

fn run_listener(address: net.Address, shop: talk.Shop) {
  has_listened = listener.serve(
    address.host,
    address.port,
    talk.options,
    port => Console.line("listening on {address.line_with_port(port)}"),
    connection => talk.handle_connection(edit connection, shop),
    talk.send_goodbye,
  )
  if not has_listened { tasks.quit(1) }
}

// The exit code is 2 for a bad setting, 3 if the data is in use, 4 if it's damaged, and 1 for any
// other failure.
fn main() {
  system.private_file_modes()  // so that this machine's other users can't read the orders
  options = cli.read<Options>("orderline")
  local = tzdata.load(options.zone)
    else fail cli.invalid("orderline", "--zone takes a name such as Australia/Perth")
  shop = talk.Shop { keeper_tokens: config.token_from_env("KEEPER_TOKEN", "keeper"), local }
  data: Path = options.data?.path() else "data"
  with saved_state.Store = database.open_in(data, saved_state.Options {}) {
    database.upkeep().run(() => run_listener(options.listen, shop))
  }
}

// notifier --listen HOST:PORT --clients FILE [--data FOLDER] [--new]
//
// A UDP server that keeps each subscriber's alarm bits until it acknowledges them.
import cli
import error
import net
import serving
import system
import tasks
import server/saved_state
import ./clients { Clients }
import ./data_folder
import ./deliveries { RouteTable, Routes }
import ./escalations
import ./lifts
import ./questions
import ./refusals { Refusals, Tally }
import ./requests
import ./schedule { Schedule, Timetable }
import ./state { State, database }

// Only a request, an escalation, a rewound wait or a lift changes what's saved, and only a matching
// tag makes a request.
claim never uses saved_state.Database.change except [
  requests.carry_out,
  escalations.escalate,
  escalations.save_rewound,
  lifts.lift,
]

// The server sends only replies, reports and notices, and the function for each has its own claims.
claim never uses Udp except [
  net.listen_udp,
  Udp.receive,
  requests.reply,
  questions.answer,
  deliveries.send_if_due,
]

// Only the function that handles a request replies to it, or gives its subscriber an address.
claim never uses requests.reply except [requests.handle]
claim never uses questions.answer except [requests.handle]
claim never uses Routes.note_request except [requests.handle]

// Only the function that saves escalations makes one, and its claim says for whom.
claim never uses State.escalate except [escalations.escalate]

// Only the function that saves lifts makes one.
claim never uses State.lift except [lifts.lift]

// A notice counts as sent only when it's being sent, or if it's empty at startup.
claim never uses Routes.add_fixed except [deliveries.add_fixed_routes]
claim never uses Routes.take_due except [deliveries.send_if_due]

data Options is cli.Cli {
  listen: net.Address,  // where clients send their datagrams
  clients: cli.File,    // the JSON file that lists the clients and their secrets
  data: cli.File?,      // the folder that holds the alarms (data by default)
  new: Bool = false,    // create the data, which only the first start may do
}

fn serve_until_stopped(address: net.Address, clients: Clients) {
  _serving = serving.begin()
  socket = net.listen_udp(address.host, address.port)
  deliveries.add_fixed_routes(clients)
  Console.line("listening on {address}")
  (was_told_to_stop, _, _, _, _, _) = tasks.race(
    () => {
      requests.serve(socket, clients)
      tasks.is_canceled()
    },
    () => deliveries.keep_resending(socket, clients),
    () => escalations.keep_escalating(socket, clients),
    () => lifts.keep_lifting(socket, clients),
    refusals.keep_reporting_skipped,
    () => Signal.wait_for_term(),
  )
  if not was_told_to_stop { fail error.other("the socket failed") }
}

// The exit code is 2 for a bad setting, 3 if the data is in use, 4 if it's damaged, and 1 for any
// other failure.
fn main() {
  // The store is opened only where data was found, or with `--new` only where none was.
  claim before saved_state.Database<State>.open_in(_, folder, _) {
    last cli.read<Options> returned given
      and last data_folder.holds_data(folder) returned has_data
      and has_data != given.new
  }

  system.private_file_modes()  // so that this machine's other users can't read what it saves
  options = cli.read<Options>("notifier")
  known_clients = clients.load(options.clients.path())
  data: Path = options.data?.path() else "data"
  data_folder.check(data, is_new: options.new)
  with saved_state.Store = database.open_in(data),
      Routes = RouteTable(),
      Refusals = Tally(),
      Schedule = Timetable(known_clients) {
    database.upkeep().run(() => serve_until_stopped(options.listen, known_clients))
  }
}

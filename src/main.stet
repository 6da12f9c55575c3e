// lidmarks --listen HOST:PORT --data FOLDER --palette FILE --carriers FILE
//
// A UDP server that issues marks for lunchbox lids. README.md describes the protocol.
import cli
import io
import net
import serving
import system
import tasks
import server/config
import server/rules
import server/saved_state
import ./lids
import ./palette { Palette }
import ./server
import ./state { database }

// Phones reach the data only through the functions whose claims say what they may do with it.
claim never uses Udp.reply except [server.handle_datagram]

claim never uses saved_state.Database.change except [
  server.respond,
  adopt_palette,
  recall_departures,
]

data Options is cli.Cli {
  listen: net.Address,  // where phones send their requests
  data: cli.File,       // the folder that holds the saved data
  palette: cli.File,    // the colors, the symbols and their look-alikes
  carriers: cli.File,   // each carrier's name and token
}

fn read_palette(file: Path) -> Frozen<Palette> {
  Frozen.of(palette.parse(io.read_text(file)) catch e {
    fail config.exit_error(2, "can't read the palette: {e}")
  })
}

fn adopt_palette(listed: Frozen<Palette>) {
  if database.state().lids.palette == listed { return }
  database.change(rules.no_caller(), (state, _) => state.adopt(listed)) catch lids.Misfit(e) {
    fail config.exit_error(2, "can't change the palette: {e}")
  }
}

// Once any departure has been recorded, they all have.
fn recall_departures() {
  if database.state().lids.departures.size() > 0 { return }
  database.change(rules.no_caller(), (state, _) => state.recall_departures())
}

fn serve_until_stopped(address: net.Address, carriers: config.Tokens) {
  _serving = serving.begin()
  socket = net.listen_udp(address.host, address.port)
  Console.line("listening on {address}")
  was_told_to_stop =
    tasks.cancel_when(() => server.serve(socket, carriers), () => { _ = Signal.wait_for_term() })
  if not was_told_to_stop { fail config.exit_error(1, "the socket failed") }
}

// The exit code is 2 for a bad setting, 3 if the data is in use, 4 if it's damaged, and 1 for any
// other failure.
fn main() {
  system.private_file_modes()  // The routes say where customers live and work.
  options = cli.read<Options>("lidmarks")
  listed = read_palette(options.palette.path())
  carriers = config.tokens_from_file(options.carriers.path())
  with saved_state.Store = database.open_in(options.data.path()) {
    adopt_palette(listed)
    recall_departures()
    database.upkeep().run(() => serve_until_stopped(options.listen, carriers))
  }
}

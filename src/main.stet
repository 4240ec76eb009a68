// TOKENS=NAME:TOKEN,… kennel --listen HOST:PORT --site FILE [--data DIR]
//
// A traffic board for a boarding kennel. README.md has the protocol.
import cli
import cores
import net
import settings
import system
import tasks
import server/config
import server/listener
import server/saved_state
import ./board { Board }
import ./live { Live }
import ./saved { database }
import ./saver { Saving }
import ./site { Name, Plan, Site }
import ./talk

const max_handlers = 200
const max_wait_for_last_save = 5s

// The board is only reached by a handheld's connection, which has to sign in, and by saving it.
claim never uses Live except [talk.handle_connection, saver.keep_saving, saver.wait_for_last_save]

claim never uses Saving except [
  talk.handle_connection,
  saver.allow_saving,
  saver.keep_saving,
  saver.wait_for_last_save,
]

data Options is cli.Cli {
  listen: net.Address,  // where handhelds connect
  site: cli.File,       // the JSON file that lists the spaces and gates
  data: cli.File?,      // the folder that the board is saved in (data by default)
}

fn read_site(file: Path) -> Site {
  plan = settings.json_file<Plan>(file)
  Site(plan) catch e { fail config.exit_error(2, "in the site file, {e}") }
}

// The handlers are the people who have a token.
fn roster(tokens: config.Tokens) -> List<Name> {
  names = Set.of(tokens.names()).keys().sorted()
  if names.size > max_handlers {
    fail config.exit_error(2, "TOKENS may have {max_handlers} handlers at most")
  }

  // A bad name isn't quoted, since it may be a token in the wrong place.
  names.map(name => {
    Name.of(name) else fail config.exit_error(
      2,
      "in TOKENS, a handler's name isn't a valid name: use 1 to 32 of a-z, 0-9 and -, and don't begin with -",
    )
  })
}

fn read_board(site: Site, handlers: [Name]) -> Board {
  database.state().value.read(site, handlers) catch e {
    fail config.exit_error(2, "{e.dog} is in {e.space}, which is no longer in the site file")
  }
}

fn serve(address: net.Address, tokens: config.Tokens) {
  // A call on a file blocks its whole core, so a slow one here would hold up every handheld.
  claim never uses files
  claim never uses saved_state.Store

  has_listened = listener.serve(
    address.host,
    address.port,
    talk.options,
    port => {
      saver.allow_saving()
      Console.line("listening on {address.line_with_port(port)}")
    },
    connection => talk.handle_connection(edit connection, tokens),
    talk.send_goodbye,
  )
  if not has_listened { tasks.quit(1) }
  if not saver.wait_for_last_save(max_wait_for_last_save) {
    Log.line("the latest changes weren't saved")
    tasks.quit(1)  // A failure would wait for the other core, which may be stuck in a write.
  }
}

// The exit code is 2 for a bad setting, 3 if the data is in use, 4 if it's damaged, and 1 for any
// other failure.
pub fn main() {
  system.private_file_modes()  // so that this machine's other users can't read what it saves
  options = cli.read<Options>("kennel")
  site = read_site(options.site.path())
  tokens = config.tokens_from_env("TOKENS")
  handlers = roster(tokens)
  data: Path = options.data?.path() else "data"
  with saved_state.Store = database.open_in(data) {
    with Live = live.new(read_board(site, handlers)), Saving = saver.new() {
      // Saving has a core to itself, even on one processor, since a slow write blocks its core.
      cores.each(2, core => match core {
        0 => database.upkeep().run(saver.keep_saving)
        else => serve(options.listen, tokens)
      })
    }
  }
}

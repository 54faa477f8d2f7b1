// broker --listen HOST:PORT --config FILE [--data DIR]
//
// Gives each outside reviewer a live audit feed, with stand-ins for internal names.
import cli
import json
import net
import settings
import system
import tasks
import server/config { exit_error }
import server/listener
import server/rules
import server/saved_state
import ./access
import ./disguises
import ./domains { is_domain }
import ./lookups
import ./policies { Config }
import ./state { database }
import ./talk
import ./views
import ./watching

// A stand-in is turned back into its original only for a member of the team.
claim never uses disguises.Disguise.original except [lookups.look_up]

// A record is viewed only for a reviewer that has signed in, and by the feed that's proved for it.
claim never uses views.view except [watching.serve]

data Options is cli.Cli {
  listen: net.Address,  // where clients connect
  config: cli.File,     // the JSON file that has the policies
  data: cli.File?,      // the folder that holds what's saved (data by default)
}

fn read_config(file: Path, tokens: access.Tokens) -> Config {
  config = settings.json_file<Config>(file)
  for name in tokens.reviewer_names() {
    if not config.reviewers.has(name) { fail exit_error(2, "reviewer {name} has no policy") }
  }

  for name, _ in config.reviewers {
    // Otherwise LOOKUP couldn't name it.
    if name.words().list() != [name[..]] {
      fail exit_error(2, "reviewer {name} has to be one word")
    }
  }

  if config.undeclared_field() is some(field) {
    fail exit_error(2, "a policy replaces {field}, which isn't listed in fields")
  }

  for domain in config.domains {
    if not is_domain(domain) { fail exit_error(2, "{domain} in domains isn't a domain") }
  }

  config.folded()
}

// Raise this when a release finds names in a field that the last one didn't, as 2 does with zones.
const learning_version = 2

fn list_domains(config: Config) {
  if config.domains.all(domain => database.state().names.domains.has(domain)) { return }

  var next: u32? = 0
  while next is some(start) {
    next = database.change(rules.no_caller(), (state, _) => state.list_domains(config, start))
  }
}

fn apply_config(config: Config) {
  list_domains(config)  // Otherwise a host that's new in the config's names would keep one alias.
  database.change(rules.no_caller(), (state, _) => state.apply_config(config)) catch failure {
    // After a crash on a full disk, the store may refuse even a change that has nothing to save.
    if not database.state().has_applied(config) { fail failure }
  }

  // If a field has just been declared, the backlog has names in it that text would give away.
  fields = "{learning_version} {json.encode(config.fields)}"
  if database.state().learned_fields == fields { return }

  var next = database.state().backlog.first
  while next < database.state().backlog.next {
    next = database.change(rules.no_caller(), (state, _) => state.relearn(next, config))
  }

  database.change(rules.no_caller(), (state, _) => state.learned_fields = fields)
}

// A backlog may be too large to drop in one change, and publishers get a turn after each.
fn shrink_backlog(config: Config) {
  while database.state().backlog.is_over(config.backlog_bytes) {
    var pause = 0s
    database.change(rules.no_caller(), (state, _) => state.shrink_backlog(config)) catch failure {
      Log.line("can't shrink the backlog: {failure}")
      pause = 5s
    }

    if tasks.sleep(pause) is not :woke { return }
  }
}

fn run_listener(address: net.Address, tokens: access.Tokens, config: Config) {
  has_listened = listener.serve(
    address.host,
    address.port,
    talk.options,
    port => Console.line("listening on {address.line_with_port(port)}"),
    connection => talk.handle_connection(edit connection, tokens, config),
    talk.send_goodbye,
    background: () => shrink_backlog(config),
  )
  if not has_listened { tasks.quit(1) }
}

// The exit code is 2 for a bad setting, 3 if the data is in use, 4 if it's damaged, and 1 for any
// other failure.
fn main() {
  system.private_file_modes()  // so that this machine's other users can't read what it saves
  options = cli.read<Options>("broker")
  tokens = access.tokens_from_env()
  config = read_config(options.config.path(), tokens)
  data: Path = options.data?.path() else "data"
  with saved_state.Store = database.open_in(data) {
    apply_config(config)
    database.upkeep().run(() => run_listener(options.listen, tokens, config))
  }
}

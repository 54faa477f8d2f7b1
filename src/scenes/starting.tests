// The settings that the broker refuses to start with.
import server/scenarios { checkpoint, kill, program_is_running, start, write_file }
import ../main {
  Setup, as_seen, restart, usual_reviewers, watch, with_broker, with_originals, with_stopped_broker,
}

with scenarios

// Returns the exit codes that a start with these variables and this config file leads to.
fn exits_at_start(variables: [Text], config: Str) -> List<Int> {
  var codes = List<Int>()
  with_stopped_broker(() => {
    write_file("config.json", config)
    since = checkpoint()
    start([Setup {}.tokens()] + variables)
    codes = since.exit_codes()
    expect not program_is_running() and not since.output().contains("listening")
  })

  codes
}

test "the broker won't start if a token has two roles, or two reviewers" {
  variable: Text = each(
    "TEAM_TOKENS=tess:token-of-acme-0123",
    "TEAM_TOKENS=tess:token-of-billing-0123",
    "PUBLISHER_TOKENS=billing:token-of-acme-0123",
    "REVIEWER_TOKENS=acme:token-of-acme-0123,birch:token-of-acme-0123",
  )
  expect exits_at_start([variable], Setup {}.config_file()) == [2]
}

test "the broker won't start with a policy that's missing, misspelled or unclear" {
  (right, wrong) = each((`"birch"`, `"beech"`), (`"drop"`, `"dorp"`), (`"drop"`, `"replace"`))
  expect exits_at_start([], Setup {}.config_file().replace(right, wrong)) == [2]
}

test "the broker won't start with a reviewer that a lookup couldn't name" {
  setup = Setup { reviewers: usual_reviewers + [("cedar inc", `{}`)] }
  expect exits_at_start([], setup.config_file()) == [2]
}

test "the broker won't start with an ordinary word that's listed twice" {
  expect exits_at_start([], Setup { ordinary_words: ["ann", "ann"] }.config_file()) == [2]
}

test "the broker won't start if it's told that its data is there, and it isn't" {
  expect exits_at_start(["DATA_THERE=1"], Setup {}.config_file()) == [2]
}

test "the broker names an entry that isn't a domain, won't start, and lists none of the others" {
  entry: Text = each("*.corp.example", ".corp.example", "corp..example", "10.0.0.1", "")
  with_broker(() => {
    kill()
    write_file("config.json", Setup { domains: ["internal", entry] }.config_file())
    since = checkpoint()
    start([])
    expect since.exit_codes() == [2]
    expect since.was_logged("\"{entry}\" in domains")

    restart()
    expect watch("acme").starts_with("OK ")
    expect with_originals(as_seen("from", "db.internal")) == "‹db.internal›"
  })
}

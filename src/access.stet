// Who may connect, and as what. Only this module can make a Publisher, a Reviewer or a TeamMember,
// so a function that takes one can't be reached without the right token.
import net
import server/auth_throttle
import server/config

pub check Publisher {}
pub check Reviewer { pub readonly name: Text }
pub check TeamMember { pub readonly name: Text }

pub type Client = publisher(Publisher) | reviewer(Reviewer) | team(TeamMember)

pub type Tokens { publishers: config.Tokens, reviewers: config.Tokens, team: config.Tokens }

pub fn tokens_from_env() -> Tokens {
  publishers = config.tokens_from_env("PUBLISHER_TOKENS")
  reviewers = config.tokens_from_env("REVIEWER_TOKENS")
  team = config.tokens_from_env("TEAM_TOKENS")

  // A reviewer who could look up or publish could learn what its stand-ins mean.
  if reviewers.overlaps(team) or reviewers.overlaps(publishers) or publishers.overlaps(team) {
    fail config.exit_error(2, "a token can have only one role")
  }

  Tokens { publishers, reviewers, team }
}

pub fn Tokens.reviewer_names(self) -> List<Text> { @reviewers.names() }

pub type Refusal = denied | try_later

// Reads a connection's first line, which is `AUTH role token`.
pub fn sign_in(socket: net.Conn, line: [u8], tokens: Tokens) -> Client fails Refusal {
  // A client gets a role, and a name, only from a token in that role's list.
  claim if succeeds {
    any auth_throttle.verify_token_text(_, _, list) returned :valid(name) {
      match result {
        :publisher(_) => identical(list, tokens.publishers)
        :reviewer(reviewer) => identical(list, tokens.reviewers) and reviewer.name == name
        :team(member) => identical(list, tokens.team) and member.name == name
      }
    }
  }

  text = line.utf8() else fail Refusal.denied
  match text.words().list() {
    ["AUTH", "publisher", token] => {
      _ = owner(socket, token, tokens.publishers)
      :publisher(Publisher {})
    }
    ["AUTH", "reviewer", token] =>
      :reviewer(Reviewer { name: owner(socket, token, tokens.reviewers) })
    ["AUTH", "team", token] => :team(TeamMember { name: owner(socket, token, tokens.team) })
    else => fail Refusal.denied
  }
}

fn owner(socket: net.Conn, token: Str, tokens: config.Tokens) -> Text {
  match auth_throttle.verify_token_text(socket, token, tokens) {
    :valid(name) => name
    :invalid => fail Refusal.denied
    :try_later => fail Refusal.try_later
  }
}

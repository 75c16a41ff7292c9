// Who a token belongs to. The tokens come from the environment, with a variable for each role.
import net
import server/auth
import server/auth_throttle
import server/config
import ./terms { Name }

pub type Role = admin | producer | reviewer

pub data User { role: Role, name: Name }

pub type Directory { roles: List<(Role, config.Tokens)> }

pub fn Directory.from_env() -> Directory {
  roles: List<(Role, config.Tokens)> = [
    (:admin, config.tokens_from_env("ADMINS")),
    (:producer, config.tokens_from_env("PRODUCERS")),
    (:reviewer, config.tokens_from_env("REVIEWERS")),
  ]
  for index, (_, tokens) in roles {
    if tokens.names().any(name => Name.of(name) is none) {
      fail config.exit_error(2, "a token's name must be 1 to 64 letters, digits or - _ . @")
    }

    if roles[..index].any(((_, earlier)) => earlier.overlaps(tokens)) {
      fail config.exit_error(2, "two roles have the same token")
    }
  }

  Directory { roles }
}

// Returns none if the token is wrong, or if the client's address has guessed too often.
pub fn Directory.identify(self, socket: net.Conn, token: Str) -> User? {
  // This is one try, however many roles it looks through.
  source = auth_throttle.from_conn(socket).unless_long_token_text(token)
  if auth_throttle.attempt(source, () => @owner_of(token)) is :valid(user) { user } else { none }
}

fn Directory.owner_of(self, token: Str) -> User? {
  for (role, tokens) in @roles {
    if auth.verify_token_text(token, tokens) is some(owner) {
      name = Name.of(owner.subject) else panic("the names were checked at startup")
      return User { role, name }
    }
  }

  none
}

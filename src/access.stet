// Who may sign in, and as what.
import net
import server/auth_throttle
import server/config
import ./protocol { SignIn }
import ./ranch { Ranch }

pub type Access { telescopes: config.Tokens, operators: config.Tokens }

pub type Role = controller(telescope: Size) | operator
pub type Denial = bad_token | try_later

// A telescope with no token would block every closing, and a token with no telescope probably
// belongs to one that the roof would hit. So both stop the broker from starting.
pub fn from_env(ranch: Ranch) -> Access {
  telescopes = config.tokens_from_env("TELESCOPE_TOKENS")
  operators = config.tokens_from_env("OPERATOR_TOKENS")
  for telescope in ranch.telescopes {
    if not telescopes.has(telescope.name) {
      fail config.exit_error(2, "TELESCOPE_TOKENS has no token for {telescope.name}")
    }
  }

  for name in telescopes.names() {
    if ranch.find(name) is none {
      fail config.exit_error(2, "TELESCOPE_TOKENS names {name}, which isn't in the ranch file")
    }
  }

  if telescopes.overlaps(operators) {
    fail config.exit_error(2, "a telescope and an operator have the same token")
  }

  Access { telescopes, operators }
}

// The number of telescopes and operators that may sign in.
pub fn Access.client_count(self) -> Int { @telescopes.names().size + @operators.names().size }

pub fn Access.role(self, ranch: Ranch, socket: net.Conn, sign_in: SignIn) -> Role {
  // A role takes a valid token from its own list, and a telescope's token only speaks for it.
  claim if succeeds {
    last auth_throttle.verify_token_text(_, token, tokens) returned :valid(name) and match result {
      :controller(telescope) => sign_in == :telescope(token)
        and identical(tokens, @telescopes)
        and ranch.telescopes[telescope].name == name
      :operator => sign_in == :operator(token) and identical(tokens, @operators)
    }
  }

  match sign_in {
    :telescope(token) => {
      name = owner(socket, token, @telescopes)
      :controller(ranch.find(name) else panic("from_env checked that each token has a telescope"))
    }
    :operator(token) => {
      _ = owner(socket, token, @operators)
      :operator
    }
  }
}

fn owner(socket: net.Conn, token: Str, tokens: config.Tokens) -> Text {
  match auth_throttle.verify_token_text(socket, token, tokens) {
    :valid(name) => name
    :invalid => fail Denial.bad_token
    :try_later => fail Denial.try_later
  }
}

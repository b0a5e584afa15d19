// Who may sign in, and as what.
import json
import net
import settings
import server/auth_throttle
import server/config
import ./protocol { SignIn }
import ./ranch { Ranch }

pub type Access { telescopes: config.Tokens, operators: config.Tokens, operator_names: List<Text> }

pub type Role = controller(telescope: Size) | operator(index: Size)
pub type Denial = bad_token | try_later

// Wrong guesses aren't slowed on a private network, so a token has to be too long to guess.
const min_token_size = 16
const max_token_size = protocol.max_line_size - "telescope ".size

// A telescope with no token would block every closing, and a token with no telescope probably
// belongs to one that the roof would hit. So both stop the broker from starting.
pub fn from_env(ranch: Ranch) -> Access {
  telescopes = read_tokens("TELESCOPE_TOKENS")
  operators = read_tokens("OPERATOR_TOKENS")
  for telescope in ranch.telescopes {
    if not telescopes.has(telescope.name) {
      fail config.exit_error(2, "TELESCOPE_TOKENS has no token for {telescope.name}")
    }
  }

  for name in telescopes.names() {
    if ranch.find(name) is none {
      fail config.exit_error(2, "TELESCOPE_TOKENS names {name}, which isn't in the ranch file")
    }
  }

  if telescopes.overlaps(operators) {
    fail config.exit_error(2, "a telescope and an operator have the same token")
  }

  // Nobody else can end the hold or ask to close.
  operator_names = operators.names()
  if operator_names.is_empty() {
    fail config.exit_error(2, "OPERATOR_TOKENS needs at least one operator")
  }

  Access { telescopes, operators, operator_names }
}

fn read_tokens(variable: Literal) -> config.Tokens {
  tokens = config.tokens_from_env(variable)

  // That only keeps the tokens' hashes, so the list has to be read again to see them.
  list = settings.secret(variable) else panic("tokens_from_env has just read it")
  if tokens_in(list.expose()).find_where(token => not is_good(token)) is some(index) {
    // The error gives a place and not a name, since the name may have been swapped with the token.
    fail config.invalid(
      variable,
      "token {index + 1} must have {min_token_size} to {max_token_size} bytes and no space",
    )
  }

  tokens
}

// `list` has passed `config.tokens_from_env`, so it's in one of that function's two forms.
fn tokens_in(list: Str) -> List<Text> {
  if list.trim().starts_with("\{") {
    (json.try_decode<Map<Text, Text>>(list) else panic("it maps tokens to names")).keys()
  } else {
    list.split(',').map(pair => Text(pair.cut(':').1 else panic("each pair is name:token")))
  }
}

fn is_good(token: Str) -> Bool {
  min_token_size <= token.size <= max_token_size and not token.bytes.any(byte => byte.is_space())
}

// Tokens that have the same name belong to one operator.
pub fn Access.operator_count(self) -> Size { @operator_names.size }

pub fn Access.role(self, ranch: Ranch, socket: net.Conn, sign_in: SignIn) -> Role {
  // A role takes a valid token from its own list, and a telescope's token only speaks for it.
  claim if succeeds {
    last auth_throttle.verify_token_text(_, token, tokens) returned :valid(name) and match result {
      :controller(telescope) => sign_in == :telescope(token)
        and identical(tokens, @telescopes)
        and ranch.telescopes[telescope].name == name
      :operator(_) => sign_in == :operator(token) and identical(tokens, @operators)
    }
  }

  match sign_in {
    :telescope(token) => {
      name = owner(socket, token, @telescopes)
      :controller(ranch.find(name) else panic("from_env checked that each token has a telescope"))
    }
    :operator(token) => {
      name = owner(socket, token, @operators)
      :operator(@operator_names.find(name) else panic("each token's name is listed"))
    }
  }
}

fn owner(socket: net.Conn, token: Str, tokens: config.Tokens) -> Text {
  match auth_throttle.verify_token_text(socket, token, tokens) {
    :valid(name) => name
    :invalid => fail Denial.bad_token
    :try_later => fail Denial.try_later
  }
}

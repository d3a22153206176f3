// Who may connect. Each vessel and each validator has a token, which gives it its name.
import json
import net
import settings
import server/auth_throttle { Outcome }
import server/config
import ./records { Name }
import ./requests

const name_rule: LogLine = "needs names of 1 to 64 letters, digits, dots, dashes or underscores"

const token_rule: LogLine =
  "has a token with a space in it, or one too long for a request. Put commas between the entries"

pub type Role = vessel | validator
pub type Accounts { vessels: config.Tokens, validators: config.Tokens }

pub fn from_env() -> Accounts {
  vessels = read_tokens("VESSELS", :vessel)
  validators = read_tokens("VALIDATORS", :validator)
  if vessels.overlaps(validators) { fail config.invalid("VALIDATORS", "has a vessel's token") }

  Accounts { vessels, validators }
}

fn read_tokens(setting: Literal, role: Role) -> config.Tokens {
  tokens = config.tokens_from_env(setting)
  if tokens.names().any(name => Name.of(name) is none) { fail config.invalid(setting, name_rule) }

  value = settings.secret(setting) else panic("the setting has just been read")
  if not tokens_in(value.expose()).all(token => requests.can_sign_in(role, token)) {
    fail config.invalid(setting, token_rule)
  }

  tokens
}

// A `config.Tokens` doesn't give its tokens back, so this finds them in a value that it accepted.
// That's either JSON, which maps each to its name, or pairs of a name and a token.
fn tokens_in(value: Str) -> List<Text> {
  if json.try_decode<Map<Text, Text>>(value) is some(names) { return names.keys() }

  value.split(',').map(pair => Text(pair.cut(':').1 else panic("a pair has a colon")))
}

pub fn Accounts.sign_in(self, socket: net.Conn, role: Role, token: Str) -> Outcome<Name> {
  tokens = match role {
    :vessel => @vessels
    :validator => @validators
  }

  match auth_throttle.verify_token_text(socket, token, tokens) {
    :valid(name) => :valid(Name.of(name) else panic("the names were checked at startup"))
    :invalid => :invalid
    :try_later => :try_later
  }
}

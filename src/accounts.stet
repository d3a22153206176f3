// Who may connect. Each vessel and each validator has a token, which gives it its name.
import net
import server/auth_throttle { Outcome }
import server/config
import ./records { Name }

const name_rule: LogLine = "needs names of 1 to 64 letters, digits, dots, dashes or underscores"

pub type Role = vessel | validator
pub type Accounts { vessels: config.Tokens, validators: config.Tokens }

pub fn from_env() -> Accounts {
  vessels = config.tokens_from_env("VESSELS")
  validators = config.tokens_from_env("VALIDATORS")
  if not has_plain_names(vessels) { fail config.invalid("VESSELS", name_rule) }
  if not has_plain_names(validators) { fail config.invalid("VALIDATORS", name_rule) }
  if vessels.overlaps(validators) { fail config.invalid("VALIDATORS", "has a vessel's token") }

  Accounts { vessels, validators }
}

fn has_plain_names(tokens: config.Tokens) -> Bool {
  tokens.names().all(name => Name.of(name) is not none)
}

pub fn Accounts.sign_in(self, socket: net.Conn, role: Role, token: Str) -> Outcome<Name> {
  tokens = match role {
    :vessel => @vessels
    :validator => @validators
  }

  match auth_throttle.verify_token_text(socket, token, tokens) {
    :valid(name) => :valid(Name.of(name) else panic("the names were checked at startup"))
    :invalid => :invalid
    :try_later => :try_later
  }
}

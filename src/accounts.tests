import json
import server/scenarios { checkpoint, send_sigterm, start, wait }
import ./scenes { send, with_server }

with scenarios

// Starts the server again with the setting. Returns false if it exits, which it has to do with code
// 2, naming the setting and showing no token.
fn starts_with_setting(name: Str, value: Str, token_part: Str) -> Bool {
  send_sigterm()
  since = checkpoint()
  start(["{name}={value}"])
  wait(1s)
  if since.exit_codes().is_empty() { return true }

  expect since.exit_codes() == [2]
  expect since.was_logged(name) and not since.was_logged(token_part)
  false
}

test "the server won't start with a name that isn't one word, or a token that has two roles" {
  with_server(() => {
    (name, value) = each(
      ("VESSELS", "sea star:sea-star-0123456789abcdef"),
      ("VALIDATORS", "ann lee:ann-0123456789abcdef"),
      ("VALIDATORS", "ann:aurora-0123456789abcdef"),
    )
    expect not starts_with_setting(name, value, "0123456789abcdef")
  })
}

test "the server won't start with a space in place of a comma" {
  with_server(() => {
    (name, value) = each(
      ("VESSELS", "aurora:aurora-0123456789abcdef borealis:borealis-0123456789abcdef"),
      ("VALIDATORS", "ann:ann-0123456789abcdef bo:bo-0123456789abcdef"),
    )
    expect not starts_with_setting(name, value, "0123456789abcdef")
  })
}

test "a token may be as long as fits in a request, and no longer" {
  with_server(() => {
    (role, longest) = each(("VESSEL", 4089), ("VALIDATOR", 4086))
    token = "x".repeat(longest)
    if each(true, false) {
      expect starts_with_setting("{role}S", "dee:{token}", "xxxx")
      expect send("dee", "{role} {token}") == "OK dee"
    } else {
      expect not starts_with_setting("{role}S", "dee:{token}x", "xxxx")
    }
  })
}

table Piece | text: Text {
  letter    | "x"
  space     | " "
  tab       | "\t"
  colon     | ":"
  comma     | ","
  quote     | "\""
  brace     | "\{"
  backslash | "\\"
  accented  | "é"
  no_break  | "\u{a0}"
  long_run  | "y".repeat(4066)
}

type Pieces = List<Piece> where it.size <= 6

test "a token is either refused at the start or signs in, in both forms of the setting" (
  pieces: Pieces,
  is_vessel: Bool,
  is_json: Bool,
  is_first: Bool,
) {
  role = if is_vessel { "VESSEL" } else { "VALIDATOR" }
  token = "0123456789{pieces.map(piece => piece.text).join("")}abcdef"
  var entries: List<(Text, Text)> = [("eve-0123456789abcdef", "eve")]
  entries.insert(if is_first { 0 } else { 1 }, (token, "dee"))

  // Only JSON can give a token a comma. Otherwise it begins another entry.
  value = if is_json or token.has(',') {
    json.encode(Map.of_pairs(entries))
  } else {
    entries.map(((secret, name)) => "{name}:{secret}").join(",")
  }

  with_server(() => {
    if starts_with_setting("{role}S", value, "0123456789") {
      expect send("dee", "{role} {token}") == "OK dee"
    } else {
      // The settings' own rules refuse a tab, and a quote outside JSON.
      expect "{role} {token}".size > 4096
        or pieces.any(piece => piece is :space | :tab)
        or (pieces.has(:quote) and not value.starts_with("\{"))
    }
  })
}

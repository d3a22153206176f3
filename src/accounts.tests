import server/scenarios { checkpoint, send_sigterm, start, wait }
import ./scenes { send, with_server }

with scenarios

// Starts the server again with the setting. Returns false if it exits, which it has to do with code
// 2, naming the setting and showing no token.
fn starts_with_setting(name: Str, value: Str, token_part: Str) -> Bool {
  send_sigterm()
  since = checkpoint()
  start(["{name}={value}"])
  wait(1s)
  if since.exit_codes().is_empty() { return true }

  expect since.exit_codes() == [2]
  expect since.was_logged(name) and not since.was_logged(token_part)
  false
}

test "the server won't start with a space in place of a comma" {
  with_server(() => {
    (name, value) = each(
      ("VESSELS", "aurora:aurora-0123456789abcdef borealis:borealis-0123456789abcdef"),
      ("VALIDATORS", "ann:ann-0123456789abcdef bo:bo-0123456789abcdef"),
    )
    expect not starts_with_setting(name, value, "0123456789abcdef")
  })
}

test "a token may be as long as fits in a request, and no longer" {
  with_server(() => {
    (role, longest) = each(("VESSEL", 4089), ("VALIDATOR", 4086))
    token = "x".repeat(longest)
    if each(true, false) {
      expect starts_with_setting("{role}S", "dee:{token}", "xxxx")
      expect send("dee", "{role} {token}") == "OK dee"
    } else {
      expect not starts_with_setting("{role}S", "dee:{token}x", "xxxx")
    }
  })
}

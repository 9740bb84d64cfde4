// What the server says. A reply is any number of indented lines, and then one that starts with OK
// or ERR, so a caller on a bad link can tell when it has all arrived.

pub data Reply { lines: List<Text> = [], summary: Text }

pub type Code =
  | unknown  // There's no such command.
  | usage    // An argument is missing or malformed.
  | denied   // The caller hasn't signed in as someone who may do this.
  | missing  // Something that the command names doesn't exist.
  | exists   // The name or the reference is taken.
  | in_use   // An order or the truck has the item, or the name's account isn't settled.
  | early    // The week hasn't got that far yet.
  | stale    // The proposal isn't the current one, or the count may be an old one, sent again.
  | unfair   // One box would have a second unit while another waits for its first.
  | full     // A quota has been reached.
  | down     // The change couldn't be saved, or it isn't known whether it was.
  | closing  // The server is ending the connection.

pub data Rejection { code: Code, message: Text }

pub fn ok(summary: Str) -> Reply { Reply { summary } }

pub fn rejection(code: Code, message: Str) -> Rejection { Rejection { code, message } }

pub fn Reply.wire(self) -> Text {
  var text = ""
  for line in @lines { text.add("  {line}\r\n") }

  text + "OK {@summary}\r\n"
}

pub fn Rejection.wire(self) -> Text { "ERR {@code.name}: {@message}\r\n" }

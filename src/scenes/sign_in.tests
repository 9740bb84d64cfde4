// Signing in, and what a refused sign-in does to the call.
import server/scenarios { set_disk_fault, wait, write_bytes }
import ../main {
  dial, enrol, keeper_token, login_line, open_shop, send, set_cutoff_in, sign_in, sign_in_keeper,
  with_server,
}

with scenarios

// Each line that came back, up to its colon, such as "ERR usage".
fn codes(replies: [u8]) -> List<Text> {
  replies.utf8_lossy().lines().map(line => copy line.cut(':').0)
}

test "a code signs in its own household alone, and isn't stored" {
  with_server(() => {
    sign_in_keeper("keeper")
    login = enrol("ann")
    _ = enrol("bob")
    expect send("keeper", "ENROL Ann").starts_with("ERR exists")
    expect send("keeper", "HOUSEHOLDS") == "  ann\n  bob\nOK 2 households"

    sign_in("ann", login.upper_ascii())
    code = login.trim_prefix("LOGIN ann ")
    expect send("ann", "LOGIN bob {code}") == "ERR denied: that sign-in is wrong"
    expect scenarios.count_files_containing(code) == 0
  })
}

test "a new code or a removal shuts out a call that's already open" {
  with_server(() => {
    sign_in_keeper("keeper")
    sign_in("old", enrol("ann"))
    expect send("old", "ITEMS") == "OK 0 items"

    if each(true, false) {
      sign_in("new", login_line(send("keeper", "NEWCODE ann")))
    } else {
      expect send("keeper", "REMOVE ann") == "OK ann is removed"
      expect send("keeper", "REMOVE ann") == "ERR missing: no household is called ann"
      sign_in("new", enrol("ann"))
    }

    for line in ["ITEMS", "ORDER", "SKIP", "ACCOUNT"] {
      expect send("old", line) == "ERR denied: your code no longer works, ask the shopkeeper"
    }

    expect send("new", "ITEMS") == "OK 0 items"
  })
}

test "a wrong sign-in ends a call that had signed in" {
  with_server(() => {
    _ = open_shop()
    caller = each("ann", "keeper")
    reply = write_bytes(caller, "{each("LOGIN ann guess", "KEEPER guess")}\nITEMS\n", 5s)
    expect reply.bytes() == "ERR denied: that sign-in is wrong\r\n" and reply.is_closed()
  })
}

test "the lines after a sign-in that can't be read don't change the last household's order" {
  with_server(() => {
    login = open_shop()
    line = each("LOGIN bob", "login bob x y", "LOGIN b@b x", "KEEPER")
    reply = write_bytes("ann", "{line}\nSET milk 9\n", 5s)
    expect codes(reply.bytes()) == ["ERR usage"] and reply.is_closed()

    sign_in("later", login)
    expect send("later", "ORDER") == "  milk: 2 a week\nOK 1 item (week 1)"
  })
}

test "a sign-in that can't be read doesn't leave the shopkeeper's commands open" {
  with_server(() => {
    _ = open_shop()
    reply = write_bytes("keeper", "LOGIN ann\nREMOVE ann\n", 5s)
    expect codes(reply.bytes()) == ["ERR usage"] and reply.is_closed()

    sign_in_keeper("later")
    expect send("later", "HOUSEHOLDS") == "  ann\nOK 1 household"
  })
}

// `opening` is LOGIN or KEEPER, with the space around it. Only the right token can be accepted.
fn check_sign_in(is_keepers_call: Bool, is_login: Bool, opening: [u8], rest: [u8]) {
  with_server(() => {
    _ = open_shop()
    caller = if is_keepers_call { "keeper" } else { "ann" }
    reply = write_bytes(caller, concat([opening, rest, "\nWEEK\n"]), 5s)
    if rest.cut('\n').0.trim() == keeper_token and not is_login {
      expect codes(reply.bytes()).first() == "OK hello, shopkeeper"
    } else {
      expect codes(reply.bytes()) is [code] and code.starts_with("ERR ") and reply.is_closed()
    }
  })
}

test "the right token is accepted on a call that has already signed in" {
  check_sign_in(each(true, false), is_login: false, opening: "KEEPER ", rest: keeper_token)
}

type Gap = u8 where it is ' ' | '\t' | '\r' | 12

test "any refused line that begins with LOGIN or KEEPER ends the call" (
  is_keepers_call: Bool,
  is_login: Bool,
  capitals: [Bool; 6],
  indent: Gap?,
  gap: Gap,
  rest: List<u8>,
) {
  var line = List<u8>()
  if indent is some(space) { line.push(space) }
  verb = if is_login { "login" } else { "keeper" }
  for at, letter in verb.bytes {
    line.push(if capitals[at] { letter.upper_ascii() } else { letter })
  }

  check_sign_in(is_keepers_call, is_login, concat([line, [gap]]), rest)
}

test "a household's other mistakes leave its call open, even a misspelt LOGIN" {
  with_server(() => {
    _ = open_shop()
    expect send("ann", "SET milk") == "ERR usage: SET item quantity"
    for line in ["LOGN bob x", "LOGINS bob x", "x LOGIN"] {
      expect send("ann", line) == "ERR unknown: no such command, try HELP"
    }

    expect send("ann", "SET milk 3") == "OK milk: 3 a week (week 1)"
  })
}

test "a sign-in that's refused because the cutoff can't be saved doesn't sign the caller in" {
  with_server(() => {
    login = open_shop()
    set_cutoff_in(5m)
    set_disk_fault(:full)
    wait(6m)

    dial("late")
    reply = write_bytes("late", "{each(login, "KEEPER {keeper_token}")}\nHELP\n", 5s)
    expect reply.bytes() == "ERR down: that wasn't saved, send it again later\r\n"
    expect reply.is_closed()
  })
}

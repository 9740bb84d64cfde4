// These tests run the real main on a simulated network, disk and clock.
import tasks
import tzdata
import zone { Zone }
import server/scenarios {
  checkpoint, move_clock, power_loss, send_sigterm, set_disk_fault, start, wait, write_bytes,
}

with scenarios

const keeper_token = "a-token-only-for-these-tests"

fn with_server(scenario: fn()) {
  scenarios.run(
    main,
    settings: ["--listen", "127.0.0.1:8090", "KEEPER_TOKEN={keeper_token}"],
    scenario,
  )
}

// Sends a line on the named connection, which stays open. Returns what comes back, with plain line
// ends, which is empty if nothing does.
fn send(connection: Str, line: Str) -> Text {
  write_bytes(connection, "{line}\r\n", 10s).bytes().utf8_lossy().replace("\r\n", "\n").trim_end()
}

// Sends lines that all have to be accepted.
fn run(connection: Str, lines: [Str]) {
  for line in lines {
    expect send(connection, line).lines().last()?.starts_with("OK ") == true
  }
}

// Each line that came back, up to its colon, such as "ERR usage".
fn codes(replies: [u8]) -> List<Text> {
  replies.utf8_lossy().lines().map(line => copy line.cut(':').0)
}

fn dial(connection: Str) {
  expect send(connection, "").starts_with("OK Outback order line")
}

fn sign_in_keeper(connection: Str) {
  dial(connection)
  expect send(connection, "KEEPER {keeper_token}").starts_with("OK hello, shopkeeper")
}

// Enrols a household from the connection called "keeper", and returns its LOGIN line.
fn enrol(name: Str) -> Text { login_line(send("keeper", "ENROL {name}")) }

fn login_line(reply: Str) -> Text { reply.cut_text(" signs in with ").1 else panic("no code") }

fn sign_in(connection: Str, login: Str) {
  dial(connection)
  expect send(connection, login).starts_with("OK hello, ")
}

// Cuts the power, and then signs the keeper in on a new connection.
fn restart(connection: Str) {
  power_loss()
  start([])
  sign_in_keeper(connection)
}

fn darwin() -> Zone { tzdata.load("Australia/Darwin") else panic("no such zone") }

fn set_cutoff_in(delay: Duration) {
  cutoff = darwin().format("%F %H:%M", Clock.now() + delay)
  expect send("keeper", "CUTOFF {cutoff}").starts_with("OK week 1 is open until")
}

// ## Shops to start from

// Ann has a standing order for 2 milk, and she and the keeper are connected. Returns her LOGIN
// line.
fn open_shop() -> Text {
  sign_in_keeper("keeper")
  expect send("keeper", "ITEM milk 2 L") == "OK milk: 2 L"
  login = enrol("ann")
  sign_in("ann", login)
  expect send("ann", "SET milk 2") == "OK milk: 2 a week (week 1)"
  login
}

// Closes week 1, and makes proposal 1 for that much milk. It's billed if there's a price.
fn propose_milk(arrived: Int, price: Str? = none) {
  if price is some(amount) { run("keeper", ["PRICE milk {amount}"]) }
  run("keeper", ["CLOSE 1", "ARRIVED milk {arrived}", "PROPOSE"])
}

const damaging_lines: List<Text> = ["ARRIVED milk 8 1", "PROPOSE", "DAMAGED ann milk 2 1"]

// Ann and Bob ordered 4 milk each. All 8 came, and proposal 2 has lost 2 of Ann's.
fn damage_a_week() {
  sign_in_keeper("keeper")
  run("keeper", ["ITEM milk x", "ITEM tea x", "PRICE milk 4.50", "PRICE tea 3.00"])
  for name in ["ann", "bob"] {
    sign_in(name, enrol(name))
    run(name, ["SET milk 4"])
  }

  run("keeper", ["CLOSE 1"])
  for line in damaging_lines { run("keeper", [line]) }
}

test "the shopkeeper's catalog survives a power failure" {
  with_server(() => {
    sign_in_keeper("before")
    expect send("before", "item Milk  2 L Full Cream") == "OK milk: 2 L Full Cream"
    expect send("before", "ITEM bread white loaf") == "OK bread: white loaf"

    restart("after")
    expect send("after", "ITEMS") == "  bread: white loaf\n  milk: 2 L Full Cream\nOK 2 items"
    expect send("after", "ITEMS M") == "  milk: 2 L Full Cream\nOK 1 item"
  })
}

test "a stranger's first mistake ends the call, and the lines after it aren't run" {
  with_server(() => {
    dial("stranger")
    (line, refusal) = each(
      ("HELLO", "ERR unknown: no such command, try HELP"),
      ("LOGIN ann guess", "ERR denied: that sign-in is wrong"),
      ("KEEPER guess", "ERR denied: that sign-in is wrong"),
      ("ORDER", "ERR denied: sign in first"),
      ("SKIP", "ERR denied: sign in first"),
      ("ACCOUNT", "ERR denied: sign in first"),
      ("ITEMS", "ERR denied: sign in first"),
      ("ITEM tea bags", "ERR denied: that's for the shopkeeper"),
      ("x".repeat(600)[..], "ERR closing: a line is up to 512 bytes"),
    )
    reply = write_bytes("stranger", "{line}\nHELP\n", 5s)
    expect reply.bytes() == "{refusal}\r\n" and reply.is_closed()
  })
}

test "a typing mistake doesn't end the call of someone who has signed in" {
  with_server(() => {
    sign_in_keeper("keeper")
    expect send("keeper", "ITME tea bags") == "ERR unknown: no such command, try HELP"
    expect send("keeper", "ITEM tea") == "ERR usage: ITEM item description"
    expect send("keeper", "ITEM tea \u{1b}[2J").starts_with("ERR usage: a description")
    expect send("keeper", "HELP").contains("  ITEMS [prefix]: list what can be ordered\n")

    reply = write_bytes("keeper", "QUIT\n", 5s)
    expect reply.bytes() == "OK goodbye\r\n" and reply.is_closed()
  })
}

test "a line may take minutes to arrive" {
  with_server(() => {
    sign_in_keeper("keeper")
    _ = write_bytes("keeper", "ITEM tea 100", 1s)
    wait(3m)
    expect send("keeper", " bags") == "OK tea: 100 bags"
  })
}

test "a shutdown doesn't wait for an idle caller" {
  with_server(() => {
    sign_in_keeper("keeper")
    since = checkpoint()
    send_sigterm()
    expect since.exit_codes() == [0]
    expect checkpoint().at - since.at < 1000
  })
}

test "a code signs in its own household alone, and isn't stored" {
  with_server(() => {
    sign_in_keeper("keeper")
    login = enrol("ann")
    _ = enrol("bob")
    expect send("keeper", "ENROL Ann").starts_with("ERR exists")
    expect send("keeper", "HOUSEHOLDS") == "  ann\n  bob\nOK 2 households"

    sign_in("ann", login.upper_ascii())
    code = login.trim_prefix("LOGIN ann ")
    expect send("ann", "LOGIN bob {code}") == "ERR denied: that sign-in is wrong"
    expect scenarios.count_files_containing(code) == 0
  })
}

test "a wrong sign-in ends a call that had signed in" {
  with_server(() => {
    _ = open_shop()
    caller = each("ann", "keeper")
    reply = write_bytes(caller, "{each("LOGIN ann guess", "KEEPER guess")}\nITEMS\n", 5s)
    expect reply.bytes() == "ERR denied: that sign-in is wrong\r\n" and reply.is_closed()
  })
}

test "the lines after a sign-in that can't be read don't change the last household's order" {
  with_server(() => {
    login = open_shop()
    line = each("LOGIN bob", "login bob x y", "LOGIN b@b x", "KEEPER")
    reply = write_bytes("ann", "{line}\nSET milk 9\n", 5s)
    expect codes(reply.bytes()) == ["ERR usage"] and reply.is_closed()

    sign_in("later", login)
    expect send("later", "ORDER") == "  milk: 2 a week\nOK 1 item (week 1)"
  })
}

test "a sign-in that can't be read doesn't leave the shopkeeper's commands open" {
  with_server(() => {
    _ = open_shop()
    reply = write_bytes("keeper", "LOGIN ann\nREMOVE ann\n", 5s)
    expect codes(reply.bytes()) == ["ERR usage"] and reply.is_closed()

    sign_in_keeper("later")
    expect send("later", "HOUSEHOLDS") == "  ann\nOK 1 household"
  })
}

type Gap = u8 where it is ' ' | '\t' | '\r' | 12

test "any refused line that begins with LOGIN or KEEPER ends the call" (
  is_keepers_call: Bool,
  is_login: Bool,
  capitals: [Bool; 6],
  indent: Gap?,
  gap: Gap,
  rest: List<u8>,
) {
  var line = List<u8>()
  if indent is some(space) { line.push(space) }
  verb = if is_login { "login" } else { "keeper" }
  for at, letter in verb.bytes {
    line.push(if capitals[at] { letter.upper_ascii() } else { letter })
  }

  with_server(() => {
    _ = open_shop()
    caller = if is_keepers_call { "keeper" } else { "ann" }
    reply = write_bytes(caller, concat([line, [gap], rest, "\nWEEK\n"]), 5s)
    if rest.cut('\n').0.trim() == keeper_token and not is_login {
      expect codes(reply.bytes()).first() == "OK hello, shopkeeper"  // The right token was drawn.
    } else {
      expect codes(reply.bytes()) is [code] and code.starts_with("ERR ") and reply.is_closed()
    }
  })
}

test "a household's other mistakes leave its call open, even a misspelt LOGIN" {
  with_server(() => {
    _ = open_shop()
    expect send("ann", "SET milk") == "ERR usage: SET item quantity"
    for line in ["LOGN bob x", "LOGINS bob x", "x LOGIN"] {
      expect send("ann", line) == "ERR unknown: no such command, try HELP"
    }

    expect send("ann", "SET milk 3") == "OK milk: 3 a week (week 1)"
  })
}

test "a household can't use the shopkeeper's commands" {
  with_server(() => {
    sign_in_keeper("keeper")
    sign_in("ann", enrol("ann"))
    for line in [
      "ITEM tea bags", "CLOSE 1", "BOX bob", "SHARES tea", "PROPOSE", "CONFIRM 1", "ENROL bob",
      "NEWCODE ann", "REMOVE ann", "HOUSEHOLDS", "PRICE milk 0.00", "PAID ann 5.00 x",
      "CHARGE bob 1.00 x", "STATEMENT bob", "STATEMENT ann", "BALANCES",
    ] {
      expect send("ann", line) == "ERR denied: that's for the shopkeeper"
    }
  })
}

test "the shopkeeper can't use a household's commands, and the call stays open" {
  with_server(() => {
    _ = open_shop()
    for line in ["ORDER", "SET milk 1", "PACKING", "ACCOUNT"] {
      expect send("keeper", line) == "ERR denied: that's for a household"
    }

    expect send("keeper", "WEEK") == "OK week 1 is open, with no cutoff set"
  })
}

// Each of these is a different secret of Bob's, and Ann is sent the same bytes for all of them.
test "a household can't tell what another has ordered, or whether it's enrolled" {
  with_server(() => {
    _ = open_shop()
    expect send("keeper", "ITEM tea bags") == "OK tea: bags"
    secret = each("", "SKIP", "SET milk 3", "SET tea 9;ESSENTIAL tea;SUBS tea milk", "ONCE tea 1")
    if not secret.is_empty() {
      sign_in("bob", enrol("bob"))
      run("bob", secret.split(';').list())
    }

    expect send("ann", "ORDER") == "  milk: 2 a week\nOK 1 item (week 1)"
    expect send("ann", "ESSENTIAL tea") == "ERR missing: tea isn't on your order, so SET it first"
    propose_milk(20)
    expect send("ann", "PACKING") == "ERR early: week 1 hasn't been packed yet"
    for line in ["TOTALS", "REVIEW", "DELIST tea"] {
      expect send("ann", line) == "ERR denied: that's for the shopkeeper"
    }

    expect send("keeper", "CONFIRM 1").starts_with("OK")
    expect send("ann", "PACKING") == "  milk: 2\nOK ann, week 1, confirmed"
    expect send("ann", "LOGIN bob guess") == "ERR denied: that sign-in is wrong"
  })
}

test "a new code or a removal shuts out a call that's already open" {
  with_server(() => {
    sign_in_keeper("keeper")
    sign_in("old", enrol("ann"))
    expect send("old", "ITEMS") == "OK 0 items"

    if each(true, false) {
      sign_in("new", login_line(send("keeper", "NEWCODE ann")))
    } else {
      expect send("keeper", "REMOVE ann") == "OK ann is removed"
      expect send("keeper", "REMOVE ann") == "ERR missing: no household is called ann"
      sign_in("new", enrol("ann"))
    }

    for line in ["ITEMS", "ORDER", "SKIP", "ACCOUNT"] {
      expect send("old", line) == "ERR denied: your code no longer works, ask the shopkeeper"
    }

    expect send("new", "ITEMS") == "OK 0 items"
  })
}

test "a line that a dropped link cuts short isn't run" {
  with_server(() => {
    sign_in_keeper("keeper")
    run("keeper", ["ITEM milk 2 L"])
    login = enrol("ann")
    sign_in("first", login)
    _ = write_bytes("first", "SET milk 1", 1s)  // It was going to be 12.
    scenarios.close("first")

    sign_in("second", login)
    expect send("second", "ORDER").starts_with("OK 0 items")
  })
}

test "a cutoff that passes while the server is down still closes the week, for good" {
  with_server(() => {
    sign_in_keeper("keeper")
    set_cutoff_in(2h)

    send_sigterm()
    move_clock(3h)
    start([])
    sign_in_keeper("after")
    expect send("after", "WEEK").starts_with("OK week 2 is open until")
    move_clock(-3h)
    expect send("after", "WEEK").starts_with("OK week 2 is open until")
  })
}

test "a restart in another time zone doesn't close two weeks in one day" {
  with_server(() => {
    sign_in_keeper("keeper")
    set_cutoff_in(2h)

    send_sigterm()
    start(["--listen", "127.0.0.1:8090", "--zone", "Australia/Perth"])
    sign_in_keeper("after")
    for _ in 0..2 {
      move_clock(3h)
      expect send("after", "WEEK").starts_with("OK week 2 is open until")
    }
  })
}

test "whichever command is the first after a cutoff finds the week closed" {
  with_server(() => {
    _ = open_shop()
    set_cutoff_in(5m)
    expect send("ann", "ONCE milk 5").ends_with("(week 1)")

    wait(6m)
    (caller, line, reply) = each(
      ("ann", "ORDER", "  milk: 2 a week\nOK 1 item (week 2)"),
      ("ann", "SKIP", "OK nothing this week, and your standing order is kept (week 2)"),
      ("keeper", "TOTALS", "  milk: 5 ordered\nOK 1 item (week 1, closed)"),
      ("keeper", "ARRIVED milk 1", "OK milk: 1 arrived (week 1)"),
      (
        "keeper",
        "PROPOSE",
        "  item milk: 5 ordered, 0 arrived\n  box ann: 0 of 5\nOK week 1, proposal 1, not confirmed",
      ),
    )
    expect send(caller, line) == reply
    expect send("keeper", "TOTALS 1").starts_with("  milk: 5 ordered")
  })
}

// ## Prices, bills and accounts

// README.md's households and orders, with tea in the catalog too. Returns Ann's LOGIN line.
fn open_readme_shop() -> Text {
  sign_in_keeper("keeper")
  run("keeper", ["ITEM milk 2 L full cream", "ITEM tea loose leaf", "ITEM uht 1 L long life"])
  login = enrol("ann")
  sign_in("ann", login)
  run("ann", ["SET milk 2", "ONCE milk 4", "SUBS milk uht"])
  sign_in("bob", enrol("bob"))
  run("bob", ["SET milk 3", "ESSENTIAL milk"])
  login
}

fn today() -> Text { darwin().format("%F", Clock.now()) }

test "four weeks are priced, billed and paid for, and a removed household settles up" {
  with_server(() => {
    login = open_readme_shop()
    expect send("keeper", "PRICE milk 4.50") == "OK milk: $4.50"
    run("keeper", ["PRICE uht 2.00"])
    expect send("keeper", "ITEMS").lines() == [
      "  milk: 2 L full cream ($4.50)",
      "  tea: loose leaf",
      "  uht: 1 L long life ($2.00)",
      "OK 3 items",
    ]
    expect send("ann", "ORDER").ends_with("\n  about $18.00 this week\nOK 1 item (week 1)")

    // Week 1 is short of milk.
    run("keeper", ["CLOSE 1", "ARRIVED milk 3 1", "ARRIVED uht 2 1"])
    expect send("keeper", "PROPOSE")
      .contains("  box ann: 3 of 4, 2 substituted, $8.50\n  box bob: 2 of 3, $9.00\n")
    expect send("keeper", "BOX ann").lines()[5..] == [
      "    1 not filled: there was no more uht to spare",
      "  1 milk at $4.50: $4.50",
      "  2 uht for milk at $2.00: $4.00",
      "  total $8.50",
      "OK ann, week 1, proposal 1, not confirmed",
    ]
    expect send("ann", "ACCOUNT") == "OK ann: balance $0.00"
    run("keeper", ["CONFIRM 1", "CONFIRM 1"])
    restart("till")
    sign_in("ann-again", login)
    run("till", ["CONFIRM 1"])
    expect send("till", "BALANCES") == "  ann: $8.50\n  bob: $9.00\nOK $17.50 in all"

    // The price of milk rises after week 2's cutoff, and then falls.
    run("till", ["CLOSE 2", "PRICE milk 5.00", "CLOSE 3", "ARRIVED milk 5 2"])
    second =
      "  box ann: 2 of 2, $9.00\n  box bob: 3 of 3, $13.50\nOK week 2, proposal 2, not confirmed"
    expect send("till", "PROPOSE") == second
    run("till", ["PRICE milk 6.00"])
    expect send("till", "REVIEW") == second
    run("till", ["PRICE milk 4.00"])
    expect send("till", "CONFIRM 2").starts_with("ERR stale")
    expect send("till", "PROPOSE")
      .starts_with("  box ann: 2 of 2, $8.00\n  box bob: 3 of 3, $12.00\n")
    run("till", ["CONFIRM 3"])
    expect send("ann-again", "PACKING 1").contains("\n  total $8.50\n")

    // Week 3 brings no milk, and some tea that has no price.
    run("till", ["PRICE milk 1.50", "ARRIVED uht 2 3", "ARRIVED tea 1 3"])
    expect send("till", "PROPOSE") == "ERR missing: tea has no price, try PRICE"
    run("till", ["PRICE tea 3.00", "PROPOSE", "CONFIRM 4"])
    expect send("ann-again", "PACKING")
      .contains("on your list\n  2 uht for milk at $2.00: $4.00\n  total $4.00\nOK")
    expect send("till", "BOX bob").contains("you list no substitutes\n  total $0.00\nOK")
    expect send("till", "STATEMENT bob").replace(today(), "DATE")
      == "  DATE week 1: $9.00\n  DATE week 2: $12.00\nOK bob: balance $21.00"

    expect send("till", "PAID ann 20.00 r1") == "OK ann: balance $0.50"
    expect send("till", "PAID ann 20.00 R1") == "OK ann: balance $0.50, already entered"
    expect send("till", "PAID ann 25.00 r1").starts_with("ERR exists")
    expect send("till", "CHARGE ann 20.00 r1").starts_with("ERR exists")
    expect send("till", "PAID zed 1.00 r1").starts_with("ERR missing")
    expect send("till", "CHARGE ann 2.00 freight") == "OK ann: balance $2.50"
    expect send("till", "PAID bob 1.00 r1") == "OK bob: balance $20.00"
    expect send("ann-again", "ACCOUNT").replace(today(), "DATE").lines() == [
      "  DATE week 1: $8.50",
      "  DATE week 2: $8.00",
      "  DATE week 3: $4.00",
      "  DATE paid r1: -$20.00",
      "  DATE charged freight: $2.00",
      "OK ann: balance $2.50",
    ]
    expect send("till", "STATEMENT ann") == send("ann-again", "ACCOUNT")

    // Bob leaves after week 4's cutoff.
    run("till", ["PRICE milk 4.00", "CLOSE 4", "REMOVE bob"])
    expect send("till", "PAID bob 20.00 r2") == "OK bob: balance $0.00"
    expect send("till", "ENROL bob").starts_with("ERR in_use")
    run("till", ["ARRIVED milk 5 4", "PROPOSE", "CONFIRM 5"])
    expect send("till", "BALANCES") == "  ann: $10.50\n  bob (removed): $12.00\nOK $22.50 in all"
    expect send("till", "ENROL bob").starts_with("ERR in_use")
    run("till", ["PAID bob 12.00 r3"])
    sign_in("newcomer", login_line(send("till", "ENROL bob")))
    expect send("newcomer", "ACCOUNT") == "OK bob: balance $0.00"
    expect send("till", "PAID bob 1.00 r1") == "OK bob: balance -$1.00"
  })
}

test "HELP offers the commands about money to those who may use them" {
  with_server(() => {
    _ = open_shop()
    (keepers, anns) = (send("keeper", "HELP"), send("ann", "HELP"))
    expect anns.contains("  ACCOUNT [ALL]: ") and not keepers.contains("ACCOUNT")
    expect anns.contains("A substitute costs its own price")
    for usage in [
      "PRICE item amount",
      "PAID household amount reference",
      "CHARGE household amount reference",
      "STATEMENT household [ALL]",
      "BALANCES",
    ] {
      expect keepers.contains("  {usage}: ") and not anns.contains(usage)
    }
  })
}

// ## Goods damaged in packing

// Proposal 1 fills Ann's order, and gives Bob a uht for one of his milk. Returns Ann's LOGIN line.
fn propose_two_boxes() -> Text {
  sign_in_keeper("keeper")
  for item in ["eggs", "milk", "tea", "uht"] { run("keeper", ["ITEM {item} x"]) }

  run("keeper", ["PRICE eggs 6.00", "PRICE milk 4.50", "PRICE tea 3.00", "PRICE uht 2.00"])
  login = enrol("ann")
  sign_in("ann", login)
  run("ann", ["SET eggs 3", "SET milk 4", "SET tea 1"])
  sign_in("bob", enrol("bob"))
  run("bob", ["SET eggs 2", "SET milk 4", "SUBS milk uht", "SET tea 1"])
  run("keeper", ["CLOSE 1", "ARRIVED eggs 7", "ARRIVED milk 7", "ARRIVED tea 2", "ARRIVED uht 1"])
  expect send("keeper", "PROPOSE")
    .contains("  box ann: 8 of 8, $39.00\n  box bob: 7 of 7, 1 substituted, $30.50\n")
  login
}

// A box's lines, without the summary that names the proposal.
fn box(name: Str) -> Text { send("keeper", "BOX {name}").cut_text("OK ").0 }

test "two boxes are put right a line at a time, and then confirmed or divided afresh" {
  with_server(() => {
    login = propose_two_boxes()
    bobs = box("bob")
    expect send("keeper", "DAMAGED ann milk 1 1") == "OK ann: 3 milk packed (week 1, proposal 2)"
    (anns, second) = (box("ann"), send("keeper", "REVIEW"))
    expect anns.contains("  milk: 3 of 4\n    1 damaged in packing\n  tea: 1\n")
    expect anns.ends_with("  total $34.50\n")
    expect second.contains("  item milk: 8 ordered, 6 arrived\n")
    expect second.contains("  box ann: 7 of 8, $34.50\n")
    expect box("bob") == bobs

    expect send("keeper", "DAMAGED ann milk 1 1").starts_with("ERR stale")
    expect send("keeper", "CONFIRM 1").starts_with("ERR stale")
    expect send("keeper", "TOTALS").contains("  milk: 8 ordered, 6 arrived\n")
    expect send("keeper", "PROPOSE") == second

    // Two eggs were left over.
    expect send("keeper", "DAMAGED ann eggs 1 2") == "OK ann: 3 eggs packed (week 1, proposal 3)"
    expect box("ann") == anns
    expect send("keeper", "REVIEW").contains("  item eggs: 5 ordered, 6 arrived, 1 left over\n")
    expect send("keeper", "DAMAGED ann eggs 2 3") == "OK ann: 2 eggs packed (week 1, proposal 4)"
    expect box("ann").starts_with("  eggs: 2 of 3\n    1 damaged in packing\n  milk: ")
    expect box("ann").ends_with("  total $28.50\n")
    expect send("keeper", "REVIEW").contains("  item eggs: 5 ordered, 4 arrived\n")

    run("keeper", ["DAMAGED ann milk 1 4"])
    expect box("ann").contains("  milk: 2 of 4\n    2 damaged in packing\n  tea: 1\n")
    expect box("ann").ends_with("  total $24.00\n")
    run("keeper", ["DAMAGED bob milk 1 5"])
    expect box("bob").lines()[1..7] == [
      "  milk: 2 of 4, and instead 1 uht",
      "    7 arrived, and 8 were ordered in all",
      "    shared one at a time, and your turn was 2 of 2",
      "    uht is substitute 1 on your list",
      "    1 damaged in packing",
      "  tea: 1",
    ]
    expect box("bob").ends_with("  total $26.00\n")

    expect send("keeper", "DAMAGED bob tea 1 6") == "OK bob: 0 tea packed (week 1, proposal 7)"
    expect box("bob").contains("  tea: 0 of 1\n    1 damaged in packing\n  2 eggs at ")
    expect not box("bob").contains("tea at")
    seventh = send("keeper", "REVIEW")
    expect seventh.contains("  box bob: 5 of 7, 1 substituted, $23.00\nOK week 1, proposal 7,")

    for rest in ["ann milk 0 7", "ann milk 1000 7", "ann milk 1", "zed milk 0 6", "ann milk 1 x"] {
      expect send("keeper", "DAMAGED {rest}").starts_with("ERR usage")
    }

    expect send("keeper", "DAMAGED zed milk 1 6").starts_with("ERR stale")
    for rest in ["zed milk 1 7", "ann nosuch 1 7", "ann milk 3 7", "bob uht 1 7"] {
      expect send("keeper", "DAMAGED {rest}").starts_with("ERR missing")
    }

    expect send("ann", "DAMAGED ann milk 1 7").starts_with("ERR denied")
    expect send("keeper", "DAMAGED ann milk 2 7").starts_with("ERR unfair")
    expect send("keeper", "REVIEW") == seventh

    if each(true, false) { confirm_after_a_restart(login) } else { divide_afresh() }
  })
}

fn confirm_after_a_restart(login: Str) {
  reviewed = box("ann")
  restart("till")
  sign_in("ann-again", login)
  run("till", ["CONFIRM 7"])
  expect send("till", "BALANCES") == "  ann: $24.00\n  bob: $23.00\nOK $47.00 in all"
  expect send("ann-again", "PACKING") == "{reviewed}OK ann, week 1, confirmed"
  expect send("till", "DAMAGED ann milk 1 7").starts_with("ERR stale")
  run("till", ["CLOSE 2", "ARRIVED eggs 1 2", "PROPOSE"])
  expect send("till", "SHARES eggs").starts_with("  ann (short of it last time): 1 of 3\n")
}

fn divide_afresh() {
  expect send("keeper", "ARRIVED milk 8 1").starts_with("ERR stale")
  run("keeper", ["ARRIVED milk 8 1 7"])
  expect send("keeper", "PROPOSE").ends_with("OK week 1, proposal 8, not confirmed")
  both = "  2 eggs at $6.00: $12.00\n  4 milk at $4.50: $18.00\n"
  expect box("ann").ends_with("{both}  1 tea at $3.00: $3.00\n  total $33.00\n")
  expect box("bob").ends_with("{both}  total $30.00\n")
  expect not (box("ann") + box("bob")).contains("damaged")
}

test "HELP offers DAMAGED to the shopkeeper alone" {
  with_server(() => {
    _ = open_shop()
    expect send("keeper", "HELP").contains("  DAMAGED household item count proposal: ")
    expect not send("ann", "HELP").contains("DAMAGED")
  })
}

// ## Boxes that are taped up

test "lines that are sent again don't undo a DAMAGED, even after a power failure" {
  with_server(() => {
    damage_a_week()
    second = send("keeper", "REVIEW")
    for call in ["keeper", "till"] {
      if call == "till" { restart(call) }
      replies = damaging_lines.map(line => send(call, line))
      expect replies[1] == second
      expect replies[0].starts_with("ERR stale") and replies[2].starts_with("ERR stale")
    }

    for rest in ["milk 8", "milk 5 1", "tea 1 1"] {
      expect send("till", "ARRIVED {rest}").starts_with("ERR stale")
    }

    expect send("till", "ARRIVED milk 6 1") == "OK milk: 6 arrived (week 1)"
    run("till", ["ARRIVED tea 0 1", "CONFIRM 2"])
    expect send("till", "BALANCES") == "  ann: $9.00\n  bob: $18.00\nOK $27.00 in all"
    run("till", ["CLOSE 2", "ARRIVED milk 8 2"])
  })
}

test "a count is corrected after a DAMAGED by naming the last proposal, withdrawn or not" {
  with_server(() => {
    damage_a_week()
    expect send("keeper", "HELP").contains("  ARRIVED item count [week [proposal]]: ")
    second = send("keeper", "REVIEW")
    for (rest, code) in [
      ("milk 7 1 1", "stale"),
      ("milk 7 1 3", "stale"),
      ("milk 6 1 1", "stale"),
      ("milk 7 2 1", "early"),
      ("nosuch 7 1 1", "missing"),
      ("milk 7 1 x", "usage"),
    ] {
      expect send("keeper", "ARRIVED {rest}").starts_with("ERR {code}")
    }

    expect send("keeper", "REVIEW") == second
    expect send("keeper", "ARRIVED milk 5 1 2") == "OK milk: 5 arrived (week 1)"
    run("keeper", ["ARRIVED milk 7 1 2"])
    expect send("keeper", "PROPOSE")
      .contains("  box ann: 4 of 4, $18.00\n  box bob: 3 of 4, $13.50\nOK week 1, proposal 3,")
    for rest in ["milk 8 1", "milk 5 1 2"] {
      expect send("keeper", "ARRIVED {rest}").starts_with("ERR stale")
    }
  })
}

test "a price leaves the boxes as they were, even across a power failure, until a count changes" {
  with_server(() => {
    damage_a_week()
    anns = box("ann")
    run("keeper", ["ITEM jam j", "PRICE jam 5.00"])
    expect send("keeper", "CONFIRM 2").starts_with("ERR stale")
    expect send("keeper", "PROPOSE")
      .contains("  box ann: 2 of 4, $9.00\n  box bob: 4 of 4, $18.00\nOK week 1, proposal 3,")
    expect box("ann") == anns and anns.contains("    2 damaged in packing\n")

    run("keeper", ["PRICE milk 4.00"])
    restart("till")
    expect send("till", "PROPOSE")
      .contains("  box ann: 2 of 4, $8.00\n  box bob: 4 of 4, $16.00\nOK week 1, proposal 4,")

    run("till", ["PRICE milk 3.00", "ARRIVED milk 5 1 4", "ARRIVED milk 6 1 4"])
    expect send("till", "PROPOSE")
      .contains("  box ann: 3 of 4, $9.00\n  box bob: 3 of 4, $9.00\nOK week 1, proposal 5,")
    expect not (send("till", "BOX ann") + send("till", "BOX bob")).contains("damaged")
  })
}

// ## Races and failures

// Sends each line on a shopkeeper's call of its own, all at once, and returns their replies.
fn send_at_once(lines: [Str]) -> List<Text> {
  for at in 0..lines.size { sign_in_keeper("keeper-{at}") }

  simulate(only: [], () => tasks.map_index(lines.size, at => send("keeper-{at}", lines[at])))
}

test "a change that races the cutoff lands in exactly the week that its reply names" {
  with_server(() => {
    _ = open_shop()
    (reply, _) = simulate(
      only: [],
      () => tasks.all(() => send("ann", "ONCE milk 5"), () => send("keeper", "CLOSE 1")),
    )
    was_in_time = reply.ends_with("(week 1)")
    expect was_in_time or reply.ends_with("(week 2)")
    (first, second) = if was_in_time { (5, 2) } else { (2, 5) }
    expect send("keeper", "TOTALS 1").starts_with("  milk: {first} ordered")
    expect send("keeper", "TOTALS 2").starts_with("  milk: {second} ordered")
  })
}

test "two callers from one household don't undo each other's changes" {
  with_server(() => {
    sign_in("ann-too", open_shop())
    _ = simulate(
      only: [],
      () => tasks.all(() => send("ann", "ONCE milk 5"), () => send("ann-too", "ESSENTIAL milk")),
    )
    expect send("ann", "ORDER").starts_with("  milk: 2 a week, 5 this week only, essential\n")
  })
}

test "of a correction and a confirmation at once, only one goes through" {
  with_server(() => {
    _ = open_shop()
    propose_milk(1)
    sign_in_keeper("dock")
    (confirmed, corrected) = simulate(
      only: [],
      () => tasks.all(() => send("keeper", "CONFIRM 1"), () => send("dock", "ARRIVED milk 0")),
    )
    expect confirmed.starts_with("OK") != corrected.starts_with("OK")
    expect send("ann", "PACKING").starts_with("  milk: 1 of 2") == confirmed.starts_with("OK")
  })
}

test "a count that races a confirmation never reaches the next week, even after a power failure" {
  with_server(() => {
    _ = open_shop()
    propose_milk(1)
    expect send("keeper", "CLOSE 2").starts_with("OK")
    sign_in_keeper("dock")
    count = each("ARRIVED milk 1", "ARRIVED milk 1 1")
    _ = simulate(
      only: [],
      () => tasks.all(() => send("keeper", "CONFIRM 1"), () => send("dock", count)),
    )
    expect send("dock", count).starts_with("ERR stale")

    restart("after")
    expect send("after", count).starts_with("ERR stale")
    expect send("after", "TOTALS 2") == "  milk: 2 ordered\nOK 1 item (week 2, closed)"
  })
}

test "two proposals and a correction at once leave a proposal for what really came" {
  with_server(() => {
    _ = open_shop()
    run("keeper", ["CLOSE 1", "ARRIVED milk 2"])
    _ = send_at_once(["PROPOSE", "ARRIVED milk 1", "PROPOSE"])
    expect send("keeper", "PROPOSE").contains("  box ann: 1 of 2\n")
  })
}

test "a change that can't be saved is reported, and orders can still be read" {
  with_server(() => {
    _ = open_shop()
    set_disk_fault(:full)
    expect send("ann", "SET milk 7") == "ERR down: that wasn't saved, send it again later"
    expect send("ann", "ORDER").starts_with("  milk: 2 a week\n")

    set_disk_fault(:ok)
    expect send("ann", "SET milk 7") == "OK milk: 7 a week (week 1)"
  })
}

test "a sign-in that's refused because the cutoff can't be saved doesn't sign the caller in" {
  with_server(() => {
    login = open_shop()
    set_cutoff_in(5m)
    set_disk_fault(:full)
    wait(6m)

    dial("late")
    reply = write_bytes("late", "{each(login, "KEEPER {keeper_token}")}\nHELP\n", 5s)
    expect reply.bytes() == "ERR down: that wasn't saved, send it again later\r\n"
    expect reply.is_closed()
  })
}

// These run many times, with a crash, a power loss or a disk fault at each write in turn.
test "whatever fails, a change that got OK is kept" {
  with_server(() => {
    login = open_shop()
    reply = simulate(() => send("ann", "SET milk 7"))

    sign_in("later", login)
    order = send("later", "ORDER")
    expect order.starts_with("  milk: 7 a week\n")
      or (order.starts_with("  milk: 2 a week\n") and not reply.starts_with("OK"))
  })
}

test "whatever fails, confirming again gives the reviewed list, and one week is packed" {
  with_server(() => {
    login = open_shop()
    propose_milk(1)
    reviewed = send("keeper", "BOX ann")
    _ = simulate(() => send("keeper", "CONFIRM 1"))

    sign_in_keeper("keeper-later")
    expect send("keeper-later", "CONFIRM 1").starts_with("OK week 1 is confirmed")
    sign_in("later", login)
    expect send("later", "PACKING") == reviewed.replace("proposal 1, not confirmed", "confirmed")
  })
}

test "of a price cut and a confirmation at once, only what was reviewed is ever charged" {
  with_server(() => {
    _ = open_shop()
    propose_milk(1, price: "4.50")
    sign_in_keeper("till")
    (confirmed, _) = simulate(
      only: [],
      () => tasks.all(() => send("keeper", "CONFIRM 1"), () => send("till", "PRICE milk 4.00")),
    )
    if confirmed.starts_with("OK") {
      expect send("ann", "PACKING").contains("  total $4.50\n")
      expect send("ann", "ACCOUNT").ends_with("OK ann: balance $4.50")
    } else {
      expect confirmed.starts_with("ERR stale")
      expect send("ann", "ACCOUNT") == "OK ann: balance $0.00"
    }
  })
}

test "a proposal and a price cut at once never leave a proposal at the old price" {
  with_server(() => {
    _ = open_shop()
    run("keeper", ["PRICE milk 4.50", "CLOSE 1", "ARRIVED milk 1"])
    sign_in_keeper("till")
    _ = simulate(
      only: [],
      () => tasks.all(() => send("keeper", "PROPOSE"), () => send("till", "PRICE milk 4.00")),
    )
    expect send("keeper", "PROPOSE").contains("  box ann: 1 of 2, $4.00\n")
  })
}

test "a payment and a confirmation that are each sent twice at once are each counted once" {
  with_server(() => {
    _ = open_shop()
    propose_milk(1, price: "4.50")
    lines = ["PAID ann 1.00 r1", "CONFIRM 1", "PAID ann 1.00 r1", "CONFIRM 1"]
    replies = send_at_once(lines)
    expect replies.all(reply => reply.starts_with("OK"))
    expect replies.count(reply => reply.ends_with("already entered")) == 1
    expect send("ann", "ACCOUNT").lines() is [_, _, "OK ann: balance $3.50"]
  })
}

test "whatever fails, a bill or a payment that got OK is kept, and is counted once if it's repeated" {
  with_server(() => {
    _ = open_shop()
    propose_milk(1, price: "4.50")
    (line, entry, balance) =
      each(("CONFIRM 1", "week 1", "$4.50"), ("PAID ann 1.00 r1", "paid r1", "-$1.00"))
    reply = simulate(() => send("keeper", line))

    sign_in_keeper("later")
    kept = send("later", "STATEMENT ann")
    run("later", [line])
    statement = send("later", "STATEMENT ann")
    expect statement.cut_text(" {entry}: ") is (date, some(rest))
      and date.trim().size == 10
      and rest == "{balance}\nOK ann: balance {balance}"
    expect kept == statement or (kept == "OK ann: balance $0.00" and not reply.starts_with("OK"))
  })
}

test "of a confirmation and a DAMAGED that's sent twice, all at once, only one goes through" {
  with_server(() => {
    _ = open_shop()
    propose_milk(2, price: "4.50")
    lines = ["CONFIRM 1", "DAMAGED ann milk 1 1", "DAMAGED ann milk 1 1"]
    replies = send_at_once(lines)
    expect replies.count(reply => reply.starts_with("ERR stale")) == 2
    was_confirmed = replies[0].starts_with("OK")
    if not was_confirmed { run("keeper", ["CONFIRM 2"]) }
    expect send("ann", "ACCOUNT").ends_with(if was_confirmed { "$9.00" } else { "$4.50" })
  })
}

test "a PROPOSE that's still dividing never puts a damaged unit back" {
  with_server(() => {
    _ = open_shop()
    run("keeper", ["CLOSE 1", "ARRIVED milk 2"])
    sign_in_keeper("dock")
    _ = simulate(
      only: [],
      () => tasks.all(
        () => send("keeper", "PROPOSE"),
        () => send("dock", "PROPOSE") + send("dock", "DAMAGED ann milk 1 1"),
      ),
    )
    expect send("keeper", "BOX ann")
      == "  milk: 1 of 2\n    1 damaged in packing\nOK ann, week 1, proposal 2, not confirmed"
  })
}

test "two calls that send the same count, PROPOSE and DAMAGED at once leave the damage out" {
  with_server(() => {
    _ = open_shop()
    run("keeper", ["CLOSE 1"])
    sign_in_keeper("dock")
    lines = "ARRIVED milk 2 1\nPROPOSE\nDAMAGED ann milk 1 1"
    _ = simulate(only: [], () => tasks.map(["keeper", "dock"], call => send(call, lines)))
    expect send("keeper", "BOX ann")
      == "  milk: 1 of 2\n    1 damaged in packing\nOK ann, week 1, proposal 2, not confirmed"
  })
}

test "prices and proposals at once, or whatever fails, leave a damaged box as it was" {
  with_server(() => {
    damage_a_week()
    lines = ["PRICE milk 4.00", "PROPOSE", "PRICE tea 1.00", "PROPOSE"]
    if each(true, false) {
      _ = send_at_once(lines)
    } else {
      _ = simulate(() => send("keeper", lines[..2].join("\n")))
    }

    sign_in_keeper("later")
    run("later", lines[..1])
    expect send("later", "PROPOSE")
      .contains("  box ann: 2 of 4, $8.00\n  box bob: 4 of 4, $16.00\n")
  })
}

test "whatever fails, a DAMAGED that got OK is kept, and takes out no more if it's repeated" {
  with_server(() => {
    _ = open_shop()
    propose_milk(2, price: "4.50")
    reply = simulate(() => send("keeper", "DAMAGED ann milk 1 1"))

    sign_in_keeper("later")
    again = send("later", "DAMAGED ann milk 1 1")
    if reply.starts_with("OK") { expect again.starts_with("ERR stale") }
    expect send("later", "ARRIVED milk 2").starts_with("ERR stale")
    expect send("later", "REVIEW").lines() == [
      "  item milk: 2 ordered, 1 arrived",
      "  box ann: 1 of 2, $4.50",
      "OK week 1, proposal 2, not confirmed",
    ]
  })
}

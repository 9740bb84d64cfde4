// What the tests in scenes/ share. They run the real main on a simulated network, disk and clock,
// and only this file can name it.
import tzdata
import zone { Zone }
import server/scenarios { power_loss, start, write_bytes }

pub const keeper_token = "a-token-only-for-these-tests"

pub fn with_server(scenario: fn()) {
  scenarios.run(
    main,
    settings: ["--listen", "127.0.0.1:8090", "KEEPER_TOKEN={keeper_token}"],
    scenario,
  )
}

// Sends a line on the named connection, which stays open. Returns what comes back, with plain line
// ends, which is empty if nothing does.
pub fn send(connection: Str, line: Str) -> Text {
  write_bytes(connection, "{line}\r\n", 10s).bytes().utf8_lossy().replace("\r\n", "\n").trim_end()
}

// Sends lines that all have to be accepted.
pub fn run(connection: Str, lines: [Str]) {
  for line in lines {
    expect send(connection, line).lines().last()?.starts_with("OK ") == true
  }
}

pub fn dial(connection: Str) {
  expect send(connection, "").starts_with("OK Outback order line")
}

pub fn sign_in_keeper(connection: Str) {
  dial(connection)
  expect send(connection, "KEEPER {keeper_token}").starts_with("OK hello, shopkeeper")
}

// Enrols a household from the connection called "keeper", and returns its LOGIN line.
pub fn enrol(name: Str) -> Text { login_line(send("keeper", "ENROL {name}")) }

pub fn login_line(reply: Str) -> Text { reply.cut_text(" signs in with ").1 else panic("no code") }

pub fn sign_in(connection: Str, login: Str) {
  dial(connection)
  expect send(connection, login).starts_with("OK hello, ")
}

// Cuts the power, and then signs the keeper in on a new connection.
pub fn restart(connection: Str) {
  power_loss()
  start([])
  sign_in_keeper(connection)
}

pub fn darwin() -> Zone { tzdata.load("Australia/Darwin") else panic("no such zone") }

pub fn set_cutoff_in(delay: Duration) {
  cutoff = darwin().format("%F %H:%M", Clock.now() + delay)
  expect send("keeper", "CUTOFF {cutoff}").starts_with("OK week 1 is open until")
}

// ## Shops to start from

// Ann has a standing order for 2 milk, and she and the keeper are connected. Returns her LOGIN
// line.
pub fn open_shop() -> Text {
  sign_in_keeper("keeper")
  expect send("keeper", "ITEM milk 2 L") == "OK milk: 2 L"
  login = enrol("ann")
  sign_in("ann", login)
  expect send("ann", "SET milk 2") == "OK milk: 2 a week (week 1)"
  login
}

// Closes week 1, and makes proposal 1 for that much milk. It's billed if there's a price.
pub fn propose_milk(arrived: Int, price: Str? = none) {
  if price is some(amount) { run("keeper", ["PRICE milk {amount}"]) }
  run("keeper", ["CLOSE 1", "ARRIVED milk {arrived}", "PROPOSE"])
}

pub const damaging_lines: List<Text> = ["ARRIVED milk 8 1", "PROPOSE", "DAMAGED ann milk 2 1"]

// Ann and Bob ordered 4 milk each. All 8 came, and proposal 2 has lost 2 of Ann's.
pub fn damage_a_week() {
  sign_in_keeper("keeper")
  run("keeper", ["ITEM milk x", "ITEM tea x", "PRICE milk 4.50", "PRICE tea 3.00"])
  for name in ["ann", "bob"] {
    sign_in(name, enrol(name))
    run(name, ["SET milk 4"])
  }

  run("keeper", ["CLOSE 1"])
  for line in damaging_lines { run("keeper", [line]) }
}

// Prices, bills and accounts over several weeks.
import server/scenarios
import ../main {
  darwin, enrol, login_line, restart, run, send, sign_in, sign_in_keeper, with_server,
}

with scenarios

// README.md's households and orders, with tea in the catalog too. Returns Ann's LOGIN line.
fn open_readme_shop() -> Text {
  sign_in_keeper("keeper")
  run("keeper", ["ITEM milk 2 L full cream", "ITEM tea loose leaf", "ITEM uht 1 L long life"])
  login = enrol("ann")
  sign_in("ann", login)
  run("ann", ["SET milk 2", "ONCE milk 4", "SUBS milk uht"])
  sign_in("bob", enrol("bob"))
  run("bob", ["SET milk 3", "ESSENTIAL milk"])
  login
}

fn today() -> Text { darwin().format("%F", Clock.now()) }

test "four weeks are priced, billed and paid for, and a removed household settles up" {
  with_server(() => {
    login = open_readme_shop()
    expect send("keeper", "PRICE milk 4.50") == "OK milk: $4.50"
    run("keeper", ["PRICE uht 2.00"])
    expect send("keeper", "ITEMS").lines() == [
      "  milk: 2 L full cream ($4.50)",
      "  tea: loose leaf",
      "  uht: 1 L long life ($2.00)",
      "OK 3 items",
    ]
    expect send("ann", "ORDER").ends_with("\n  about $18.00 this week\nOK 1 item (week 1)")

    // Week 1 is short of milk.
    run("keeper", ["CLOSE 1", "ARRIVED milk 3 1", "ARRIVED uht 2 1"])
    expect send("keeper", "PROPOSE")
      .contains("  box ann: 3 of 4, 2 substituted, $8.50\n  box bob: 2 of 3, $9.00\n")
    expect send("keeper", "BOX ann").lines()[5..] == [
      "    1 not filled: there was no more uht to spare",
      "  1 milk at $4.50: $4.50",
      "  2 uht for milk at $2.00: $4.00",
      "  total $8.50",
      "OK ann, week 1, proposal 1, not confirmed",
    ]
    expect send("ann", "ACCOUNT") == "OK ann: balance $0.00"
    run("keeper", ["CONFIRM 1", "CONFIRM 1"])
    restart("till")
    sign_in("ann-again", login)
    run("till", ["CONFIRM 1"])
    expect send("till", "BALANCES") == "  ann: $8.50\n  bob: $9.00\nOK $17.50 in all"

    // The price of milk rises after week 2's cutoff, and then falls.
    run("till", ["CLOSE 2", "PRICE milk 5.00", "CLOSE 3", "ARRIVED milk 5 2"])
    second =
      "  box ann: 2 of 2, $9.00\n  box bob: 3 of 3, $13.50\nOK week 2, proposal 2, not confirmed"
    expect send("till", "PROPOSE") == second
    run("till", ["PRICE milk 6.00"])
    expect send("till", "REVIEW") == second
    run("till", ["PRICE milk 4.00"])
    expect send("till", "CONFIRM 2").starts_with("ERR stale")
    expect send("till", "PROPOSE")
      .starts_with("  box ann: 2 of 2, $8.00\n  box bob: 3 of 3, $12.00\n")
    run("till", ["CONFIRM 3"])
    expect send("ann-again", "PACKING 1").contains("\n  total $8.50\n")

    // Week 3 brings no milk, and some tea that has no price.
    run("till", ["PRICE milk 1.50", "ARRIVED uht 2 3", "ARRIVED tea 1 3"])
    expect send("till", "PROPOSE") == "ERR missing: tea has no price, try PRICE"
    run("till", ["PRICE tea 3.00", "PROPOSE", "CONFIRM 4"])
    expect send("ann-again", "PACKING")
      .contains("on your list\n  2 uht for milk at $2.00: $4.00\n  total $4.00\nOK")
    expect send("till", "BOX bob").contains("you list no substitutes\n  total $0.00\nOK")
    expect send("till", "STATEMENT bob").replace(today(), "DATE")
      == "  DATE week 1: $9.00\n  DATE week 2: $12.00\nOK bob: balance $21.00"

    expect send("till", "PAID ann 20.00 r1") == "OK ann: balance $0.50"
    expect send("till", "PAID ann 20.00 R1") == "OK ann: balance $0.50, already entered"
    expect send("till", "PAID ann 25.00 r1").starts_with("ERR exists")
    expect send("till", "CHARGE ann 20.00 r1").starts_with("ERR exists")
    expect send("till", "PAID zed 1.00 r1").starts_with("ERR missing")
    expect send("till", "CHARGE ann 2.00 freight") == "OK ann: balance $2.50"
    expect send("till", "PAID bob 1.00 r1") == "OK bob: balance $20.00"
    expect send("ann-again", "ACCOUNT").replace(today(), "DATE").lines() == [
      "  DATE week 1: $8.50",
      "  DATE week 2: $8.00",
      "  DATE week 3: $4.00",
      "  DATE paid r1: -$20.00",
      "  DATE charged freight: $2.00",
      "OK ann: balance $2.50",
    ]
    expect send("till", "STATEMENT ann") == send("ann-again", "ACCOUNT")

    // Bob leaves after week 4's cutoff.
    run("till", ["PRICE milk 4.00", "CLOSE 4", "REMOVE bob"])
    expect send("till", "PAID bob 20.00 r2") == "OK bob: balance $0.00"
    expect send("till", "ENROL bob").starts_with("ERR in_use")
    run("till", ["ARRIVED milk 5 4", "PROPOSE", "CONFIRM 5"])
    expect send("till", "BALANCES") == "  ann: $10.50\n  bob (removed): $12.00\nOK $22.50 in all"
    expect send("till", "ENROL bob").starts_with("ERR in_use")
    run("till", ["PAID bob 12.00 r3"])
    sign_in("newcomer", login_line(send("till", "ENROL bob")))
    expect send("newcomer", "ACCOUNT") == "OK bob: balance $0.00"
    expect send("till", "PAID bob 1.00 r1") == "OK bob: balance -$1.00"
  })
}

// Crashes, power failures and disk faults.
import server/scenarios { set_disk_fault }
import ../main { open_shop, propose_milk, restart, run, send, sign_in, sign_in_keeper, with_server }

with scenarios

test "the shopkeeper's catalog survives a power failure" {
  with_server(() => {
    sign_in_keeper("before")
    expect send("before", "item Milk  2 L Full Cream") == "OK milk: 2 L Full Cream"
    expect send("before", "ITEM bread white loaf") == "OK bread: white loaf"

    restart("after")
    expect send("after", "ITEMS") == "  bread: white loaf\n  milk: 2 L Full Cream\nOK 2 items"
    expect send("after", "ITEMS M") == "  milk: 2 L Full Cream\nOK 1 item"
  })
}

test "a change that can't be saved is reported, and orders can still be read" {
  with_server(() => {
    _ = open_shop()
    set_disk_fault(:full)
    expect send("ann", "SET milk 7") == "ERR down: that wasn't saved, send it again later"
    expect send("ann", "ORDER").starts_with("  milk: 2 a week\n")

    set_disk_fault(:ok)
    expect send("ann", "SET milk 7") == "OK milk: 7 a week (week 1)"
  })
}

// These run many times, with a crash, a power loss or a disk fault at each write in turn.
test "whatever fails, a change that got OK is kept" {
  with_server(() => {
    login = open_shop()
    reply = simulate(() => send("ann", "SET milk 7"))

    sign_in("later", login)
    order = send("later", "ORDER")
    expect order.starts_with("  milk: 7 a week\n")
      or (order.starts_with("  milk: 2 a week\n") and not reply.starts_with("OK"))
  })
}

test "whatever fails, confirming again gives the reviewed list, and one week is packed" {
  with_server(() => {
    login = open_shop()
    propose_milk(1)
    reviewed = send("keeper", "BOX ann")
    _ = simulate(() => send("keeper", "CONFIRM 1"))

    sign_in_keeper("keeper-later")
    expect send("keeper-later", "CONFIRM 1").starts_with("OK week 1 is confirmed")
    sign_in("later", login)
    expect send("later", "PACKING") == reviewed.replace("proposal 1, not confirmed", "confirmed")
  })
}

test "whatever fails, a bill or a payment that got OK is kept, and is counted once if it's repeated" {
  with_server(() => {
    _ = open_shop()
    propose_milk(1, price: "4.50")
    (line, entry, balance) =
      each(("CONFIRM 1", "week 1", "$4.50"), ("PAID ann 1.00 r1", "paid r1", "-$1.00"))
    reply = simulate(() => send("keeper", line))

    sign_in_keeper("later")
    kept = send("later", "STATEMENT ann")
    run("later", [line])
    statement = send("later", "STATEMENT ann")
    expect statement.cut_text(" {entry}: ") is (date, some(rest))
      and date.trim().size == 10
      and rest == "{balance}\nOK ann: balance {balance}"
    expect kept == statement or (kept == "OK ann: balance $0.00" and not reply.starts_with("OK"))
  })
}

test "whatever fails, a DAMAGED that got OK is kept, and takes out no more if it's repeated" {
  with_server(() => {
    _ = open_shop()
    propose_milk(2, price: "4.50")
    reply = simulate(() => send("keeper", "DAMAGED ann milk 1 1"))

    sign_in_keeper("later")
    again = send("later", "DAMAGED ann milk 1 1")
    if reply.starts_with("OK") { expect again.starts_with("ERR stale") }
    expect send("later", "ARRIVED milk 2").starts_with("ERR stale")
    expect send("later", "REVIEW").lines() == [
      "  item milk: 2 ordered, 1 arrived",
      "  box ann: 1 of 2, $4.50",
      "OK week 1, proposal 2, not confirmed",
    ]
  })
}

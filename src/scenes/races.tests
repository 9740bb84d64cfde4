// Callers that act at once. Each test is run with their lines in many orders.
import tasks
import server/scenarios
import ../main {
  damage_a_week, open_shop, propose_milk, restart, run, send, sign_in, sign_in_keeper, with_server,
}

with scenarios

// Sends each line on a shopkeeper's call of its own, all at once, and returns their replies.
fn send_at_once(lines: [Str]) -> List<Text> {
  for at in 0..lines.size { sign_in_keeper("keeper-{at}") }

  simulate(only: [], () => tasks.map_index(lines.size, at => send("keeper-{at}", lines[at])))
}

test "a change that races the cutoff lands in exactly the week that its reply names" {
  with_server(() => {
    _ = open_shop()
    (reply, _) = simulate(
      only: [],
      () => tasks.all(() => send("ann", "ONCE milk 5"), () => send("keeper", "CLOSE 1")),
    )
    was_in_time = reply.ends_with("(week 1)")
    expect was_in_time or reply.ends_with("(week 2)")
    (first, second) = if was_in_time { (5, 2) } else { (2, 5) }
    expect send("keeper", "TOTALS 1").starts_with("  milk: {first} ordered")
    expect send("keeper", "TOTALS 2").starts_with("  milk: {second} ordered")
  })
}

test "two callers from one household don't undo each other's changes" {
  with_server(() => {
    sign_in("ann-too", open_shop())
    _ = simulate(
      only: [],
      () => tasks.all(() => send("ann", "ONCE milk 5"), () => send("ann-too", "ESSENTIAL milk")),
    )
    expect send("ann", "ORDER").starts_with("  milk: 2 a week, 5 this week only, essential\n")
  })
}

test "of a correction and a confirmation at once, only one goes through" {
  with_server(() => {
    _ = open_shop()
    propose_milk(1)
    sign_in_keeper("dock")
    (confirmed, corrected) = simulate(
      only: [],
      () => tasks.all(() => send("keeper", "CONFIRM 1"), () => send("dock", "ARRIVED milk 0")),
    )
    expect confirmed.starts_with("OK") != corrected.starts_with("OK")
    expect send("ann", "PACKING").starts_with("  milk: 1 of 2") == confirmed.starts_with("OK")
  })
}

test "a count that races a confirmation never reaches the next week, even after a power failure" {
  with_server(() => {
    _ = open_shop()
    propose_milk(1)
    expect send("keeper", "CLOSE 2").starts_with("OK")
    sign_in_keeper("dock")
    count = each("ARRIVED milk 1", "ARRIVED milk 1 1")
    _ = simulate(
      only: [],
      () => tasks.all(() => send("keeper", "CONFIRM 1"), () => send("dock", count)),
    )
    expect send("dock", count).starts_with("ERR stale")

    restart("after")
    expect send("after", count).starts_with("ERR stale")
    expect send("after", "TOTALS 2") == "  milk: 2 ordered\nOK 1 item (week 2, closed)"
  })
}

test "two proposals and a correction at once leave a proposal for what really came" {
  with_server(() => {
    _ = open_shop()
    run("keeper", ["CLOSE 1", "ARRIVED milk 2"])
    _ = send_at_once(["PROPOSE", "ARRIVED milk 1", "PROPOSE"])
    expect send("keeper", "PROPOSE").contains("  box ann: 1 of 2\n")
  })
}

test "of a price cut and a confirmation at once, only what was reviewed is ever charged" {
  with_server(() => {
    _ = open_shop()
    propose_milk(1, price: "4.50")
    sign_in_keeper("till")
    (confirmed, _) = simulate(
      only: [],
      () => tasks.all(() => send("keeper", "CONFIRM 1"), () => send("till", "PRICE milk 4.00")),
    )
    if confirmed.starts_with("OK") {
      expect send("ann", "PACKING").contains("  total $4.50\n")
      expect send("ann", "ACCOUNT").ends_with("OK ann: balance $4.50")
    } else {
      expect confirmed.starts_with("ERR stale")
      expect send("ann", "ACCOUNT") == "OK ann: balance $0.00"
    }
  })
}

test "a proposal and a price cut at once never leave a proposal at the old price" {
  with_server(() => {
    _ = open_shop()
    run("keeper", ["PRICE milk 4.50", "CLOSE 1", "ARRIVED milk 1"])
    sign_in_keeper("till")
    _ = simulate(
      only: [],
      () => tasks.all(() => send("keeper", "PROPOSE"), () => send("till", "PRICE milk 4.00")),
    )
    expect send("keeper", "PROPOSE").contains("  box ann: 1 of 2, $4.00\n")
  })
}

test "a payment and a confirmation that are each sent twice at once are each counted once" {
  with_server(() => {
    _ = open_shop()
    propose_milk(1, price: "4.50")
    lines = ["PAID ann 1.00 r1", "CONFIRM 1", "PAID ann 1.00 r1", "CONFIRM 1"]
    replies = send_at_once(lines)
    expect replies.all(reply => reply.starts_with("OK"))
    expect replies.count(reply => reply.ends_with("already entered")) == 1
    expect send("ann", "ACCOUNT").lines() is [_, _, "OK ann: balance $3.50"]
  })
}

test "of a confirmation and a DAMAGED that's sent twice, all at once, only one goes through" {
  with_server(() => {
    _ = open_shop()
    propose_milk(2, price: "4.50")
    lines = ["CONFIRM 1", "DAMAGED ann milk 1 1", "DAMAGED ann milk 1 1"]
    replies = send_at_once(lines)
    expect replies.count(reply => reply.starts_with("ERR stale")) == 2
    was_confirmed = replies[0].starts_with("OK")
    if not was_confirmed { run("keeper", ["CONFIRM 2"]) }
    expect send("ann", "ACCOUNT").ends_with(if was_confirmed { "$9.00" } else { "$4.50" })
  })
}

test "a PROPOSE that's still dividing never puts a damaged unit back" {
  with_server(() => {
    _ = open_shop()
    run("keeper", ["CLOSE 1", "ARRIVED milk 2"])
    sign_in_keeper("dock")
    _ = simulate(
      only: [],
      () => tasks.all(
        () => send("keeper", "PROPOSE"),
        () => send("dock", "PROPOSE") + send("dock", "DAMAGED ann milk 1 1"),
      ),
    )
    expect send("keeper", "BOX ann")
      == "  milk: 1 of 2\n    1 damaged in packing\nOK ann, week 1, proposal 2, not confirmed"
  })
}

test "two calls that send the same count, PROPOSE and DAMAGED at once leave the damage out" {
  with_server(() => {
    _ = open_shop()
    run("keeper", ["CLOSE 1"])
    sign_in_keeper("dock")
    lines = "ARRIVED milk 2 1\nPROPOSE\nDAMAGED ann milk 1 1"
    _ = simulate(only: [], () => tasks.map(["keeper", "dock"], call => send(call, lines)))
    expect send("keeper", "BOX ann")
      == "  milk: 1 of 2\n    1 damaged in packing\nOK ann, week 1, proposal 2, not confirmed"
  })
}

test "prices and proposals at once, or whatever fails, leave a damaged box as it was" {
  with_server(() => {
    damage_a_week()
    lines = ["PRICE milk 4.00", "PROPOSE", "PRICE tea 1.00", "PROPOSE"]
    if each(true, false) {
      _ = send_at_once(lines)
    } else {
      _ = simulate(() => send("keeper", lines[..2].join("\n")))
    }

    sign_in_keeper("later")
    run("later", lines[..1])
    expect send("later", "PROPOSE")
      .contains("  box ann: 2 of 4, $8.00\n  box bob: 4 of 4, $16.00\n")
  })
}

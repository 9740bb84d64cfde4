import ./helpers { new_shop, TestShop }

test "the totals follow the open week, and then stay as they were at the cutoff" {
  var shop = new_shop()
  shop.run("ann", ["SET milk 2", "SET tea 1", "ONCE tea 0"])
  shop.run("bob", ["SET milk 1", "ONCE milk 4"])
  expect shop.send("keeper", "TOTALS") == "  milk: 6 ordered\nOK 1 item (week 1, still open)"

  shop.run("keeper", ["CLOSE 1"])
  expect shop.send("keeper", "TOTALS") == "  milk: 6 ordered\nOK 1 item (week 1, closed)"
  expect shop.send("keeper", "TOTALS 2")
    == "  milk: 3 ordered\n  tea: 1 ordered\nOK 2 items (week 2, still open)"
  expect shop.send("keeper", "TOTALS 3") == "ERR missing: week 3 hasn't opened"
}

test "what arrived is entered after the cutoff, and can be corrected" {
  var shop = new_shop()
  shop.run("ann", ["SET milk 2"])
  expect shop.send("keeper", "ARRIVED milk 2") == "ERR early: week 1 is still taking orders"

  shop.run("keeper", ["CLOSE 1", "CLOSE 2", "ARRIVED milk 10", "ARRIVED uht 3"])
  expect shop.send("keeper", "ARRIVED milk 1") == "OK milk: 1 arrived (week 1)"
  expect shop.send("keeper", "ARRIVED caviar 1").starts_with("ERR missing")
  expect shop.send("keeper", "ARRIVED milk 1000001").starts_with("ERR usage")
  expect shop.send("keeper", "TOTALS")
    == "  milk: 2 ordered, 1 arrived\n  uht: 0 ordered, 3 arrived\nOK 2 items (week 1, closed)"
}

// Weeks 1 and 2 closed, and then Ann's 2 milk came for week 1, which is confirmed.
fn second_week_queued() -> TestShop {
  var shop = new_shop()
  shop.run("ann", ["SET milk 2"])
  shop.run("keeper", ["CLOSE 1", "CLOSE 2", "ARRIVED milk 2", "PROPOSE", "CONFIRM 1"])
  shop
}

test "a count that's sent again after CONFIRM isn't taken for the next week" {
  var shop = second_week_queued()
  expect shop.send("keeper", "ARRIVED milk 2")
    == "ERR stale: week 1 is confirmed, so if this is for week 2, send ARRIVED item count 2"
  expect shop.send("keeper", "ARRIVED milk 2 1") == "ERR stale: week 1 is already confirmed"
  expect shop.send("keeper", "TOTALS 2") == "  milk: 2 ordered\nOK 1 item (week 2, closed)"
}

test "a count can't name a week that's open, or queued behind another" {
  var shop = new_shop()
  shop.run("ann", ["SET milk 2"])
  expect shop.send("keeper", "ARRIVED milk 2 1") == "ERR early: week 1 is still taking orders"

  shop.run("keeper", ["CLOSE 1", "CLOSE 2"])
  for week in [2, 3, 9] {
    expect shop.send("keeper", "ARRIVED milk 2 {week}")
      == "ERR early: week 1 has to be packed first"
  }

  for week in ["0", "-1", "one", "1 x", "1 -1", "1 1 1"] {
    expect shop.send("keeper", "ARRIVED milk 2 {week}").starts_with("ERR usage")
  }

  expect shop.send("keeper", "ARRIVED milk") == "ERR usage: ARRIVED item count [week [proposal]]"
  expect shop.send("keeper", "ARRIVED milk 2") == "OK milk: 2 arrived (week 1)"
}

test "counts need their week until one that names it is accepted, and only if it was queued" {
  var shop = second_week_queued()
  expect shop.send("keeper", "ARRIVED nosuch 1 2").starts_with("ERR missing")
  expect shop.send("keeper", "ARRIVED milk 2").starts_with("ERR stale")
  expect shop.send("keeper", "ARRIVED milk 0 2") == "OK milk: 0 arrived (week 2)"
  shop.run("keeper", ["CONFIRM 1"])
  expect shop.send("keeper", "ARRIVED milk 1") == "OK milk: 1 arrived (week 2)"
  shop.run("keeper", ["PROPOSE"])
  expect shop.send("keeper", "ARRIVED milk 5 1").starts_with("ERR stale")
  shop.run("keeper", ["CONFIRM 2"])
  expect shop.send("ann", "PACKING 2").starts_with("  milk: 1 of 2\n")

  expect shop.send("keeper", "ARRIVED milk 1 2").starts_with("ERR stale")
  expect shop.send("keeper", "ARRIVED milk 1").starts_with("ERR early")
  shop.run("keeper", ["CLOSE 3"])
  expect shop.send("keeper", "ARRIVED milk 2") == "OK milk: 2 arrived (week 3)"
}

test "a week whose cutoff passed just before CONFIRM has to be named too" {
  var shop = new_shop()
  shop.run("keeper", ["CLOSE 1", "CUTOFF 2027-01-04 11:00", "ARRIVED milk 2", "PROPOSE"])
  shop.now += 1h
  shop.run("keeper", ["CONFIRM 1"])
  expect shop.send("keeper", "ARRIVED milk 2").starts_with("ERR stale")
}

test "a count for a week that's no longer kept is stale" {
  var shop = new_shop()
  for week in 1..=14 {
    shop.run("keeper", ["CLOSE {week}", "PROPOSE", "CONFIRM {week}"])
  }

  expect shop.state.is_forgotten(1)
  expect shop.send("keeper", "ARRIVED milk 2 1") == "ERR stale: week 1 is already confirmed"
}

test "a count that names a proposal is never undone by one that doesn't, until the next week" {
  var shop = new_shop()
  shop.run("keeper", ["CLOSE 1", "CLOSE 2"])
  for number in [0, 1] {
    expect shop.send("keeper", "ARRIVED milk 2 1 {number}")
      == "ERR stale: proposal {number} isn't the last one made, try PROPOSE"
  }

  // Lines that are refused start nothing.
  shop.run("keeper", ["ARRIVED milk 2", "PROPOSE"])
  for line in ["ARRIVED nosuch 1 1 1", "DAMAGED ann milk 1 1"] {
    expect shop.send("keeper", line).starts_with("ERR missing")
  }

  shop.run("keeper", ["ARRIVED milk 3", "ARRIVED tea {each(0, 1)} 1 1"])
  expect shop.send("keeper", "ARRIVED milk 2")
    == "ERR stale: week 1's counts have been corrected, so if 3 is wrong, send ARRIVED milk 2 1 1"
  shop.run("keeper", ["ARRIVED milk 2 1 1", "PROPOSE", "CONFIRM 2", "ARRIVED milk 9 2"])

  // Nor does a CONFIRM that's sent again end it.
  shop.run("keeper", ["PROPOSE", "ARRIVED milk 8 2 3", "CONFIRM 2"])
  expect shop.send("keeper", "ARRIVED milk 9 2").starts_with("ERR stale")
}

test "until a week has a proposal of its own, a count may name the week before's" {
  var shop = new_shop()
  shop.run("ann", ["SET milk 2"])
  shop.run("keeper", ["CLOSE 1", "PROPOSE", "CONFIRM 1", "CLOSE 2"])
  expect shop.send("keeper", "ARRIVED milk 2 2 1") == "OK milk: 2 arrived (week 2)"
  expect shop.send("keeper", "ARRIVED milk 1 2")
    == "ERR stale: week 2's counts have been corrected, so if 2 is wrong, send ARRIVED milk 1 2 1"

  shop.run("keeper", ["ARRIVED milk 1 2 1", "ARRIVED milk 2 2 1"])
  expect shop.send("keeper", "PROPOSE") == "  box ann: 2 of 2\nOK week 2, proposal 2, not confirmed"
  expect shop.send("keeper", "ARRIVED milk 1 2 1").starts_with("ERR stale")
}

type Few = Int where 1 <= it <= 4

type Step = close | propose | confirm | confirm_again | count(milk: Few, week: Few?)

test "whatever the shopkeeper sends, a count reaches just the week that it's for, or nothing" (
  steps: [Step; 24],
) {
  var shop = new_shop()
  var closed = 0, confirmed = 0, to_be_named = Set<Int>(), counts = Map<Int, Int>()
  for step in steps {
    match step {
      :close => {
        closed += 1
        shop.run("keeper", ["CLOSE {closed}"])
      }
      :propose => if confirmed < closed { shop.run("keeper", ["PROPOSE"]) }
      :confirm => if confirmed < closed {
        shop.run("keeper", ["PROPOSE"])
        shop.run("keeper", ["CONFIRM {shop.state.proposals_made}"])
        confirmed += 1
        if confirmed < closed { to_be_named.add(confirmed + 1) }
      }
      :confirm_again => if shop.state.last_confirmed is some(number) {
        shop.run("keeper", ["CONFIRM {number}"])
      }
      :count(milk, named) => {
        week: Int = named else confirmed + 1
        proposal = shop.state.proposal
        reply = shop.send(
          "keeper",
          if named is none { "ARRIVED milk {milk}" } else { "ARRIVED milk {milk} {week}" },
        )
        if week <= confirmed or (named is none and to_be_named.has(week)) {
          expect reply.starts_with("ERR stale") and shop.state.proposal == proposal
        } else if week > closed or week > confirmed + 1 {
          expect reply.starts_with("ERR early") and shop.state.proposal == proposal
        } else {
          expect reply == "OK milk: {milk} arrived (week {week})"
          counts[week] = milk
          to_be_named.swap_remove(week)
        }
      }
    }

    for week in 1..=closed + 4 {
      expect arrivals(shop.state, week).get("milk") == counts.get(week)
    }
  }
}

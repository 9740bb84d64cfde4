// What DAMAGED, counts and prices do to boxes that are being packed.
import server/scenarios
import ../main {
  damage_a_week, damaging_lines, enrol, restart, run, send, sign_in, sign_in_keeper, with_server,
}

with scenarios

// Proposal 1 fills Ann's order, and gives Bob a uht for one of his milk. Returns Ann's LOGIN line.
fn propose_two_boxes() -> Text {
  sign_in_keeper("keeper")
  for item in ["eggs", "milk", "tea", "uht"] { run("keeper", ["ITEM {item} x"]) }

  run("keeper", ["PRICE eggs 6.00", "PRICE milk 4.50", "PRICE tea 3.00", "PRICE uht 2.00"])
  login = enrol("ann")
  sign_in("ann", login)
  run("ann", ["SET eggs 3", "SET milk 4", "SET tea 1"])
  sign_in("bob", enrol("bob"))
  run("bob", ["SET eggs 2", "SET milk 4", "SUBS milk uht", "SET tea 1"])
  run("keeper", ["CLOSE 1", "ARRIVED eggs 7", "ARRIVED milk 7", "ARRIVED tea 2", "ARRIVED uht 1"])
  expect send("keeper", "PROPOSE")
    .contains("  box ann: 8 of 8, $39.00\n  box bob: 7 of 7, 1 substituted, $30.50\n")
  login
}

// A box's lines, without the summary that names the proposal.
fn box(name: Str) -> Text { send("keeper", "BOX {name}").cut_text("OK ").0 }

fn confirm_after_a_restart(login: Str) {
  reviewed = box("ann")
  restart("till")
  sign_in("ann-again", login)
  run("till", ["CONFIRM 7"])
  expect send("till", "BALANCES") == "  ann: $24.00\n  bob: $23.00\nOK $47.00 in all"
  expect send("ann-again", "PACKING") == "{reviewed}OK ann, week 1, confirmed"
  expect send("till", "DAMAGED ann milk 1 7").starts_with("ERR stale")
  run("till", ["CLOSE 2", "ARRIVED eggs 1 2", "PROPOSE"])
  expect send("till", "SHARES eggs").starts_with("  ann (short of it last time): 1 of 3\n")
}

fn divide_afresh() {
  expect send("keeper", "ARRIVED milk 8 1").starts_with("ERR stale")
  run("keeper", ["ARRIVED milk 8 1 7"])
  expect send("keeper", "PROPOSE").ends_with("OK week 1, proposal 8, not confirmed")
  both = "  2 eggs at $6.00: $12.00\n  4 milk at $4.50: $18.00\n"
  expect box("ann").ends_with("{both}  1 tea at $3.00: $3.00\n  total $33.00\n")
  expect box("bob").ends_with("{both}  total $30.00\n")
  expect not (box("ann") + box("bob")).contains("damaged")
}

test "two boxes are put right a line at a time, and then confirmed or divided afresh" {
  with_server(() => {
    login = propose_two_boxes()
    bobs = box("bob")
    expect send("keeper", "DAMAGED ann milk 1 1") == "OK ann: 3 milk packed (week 1, proposal 2)"
    (anns, second) = (box("ann"), send("keeper", "REVIEW"))
    expect anns.contains("  milk: 3 of 4\n    1 damaged in packing\n  tea: 1\n")
    expect anns.ends_with("  total $34.50\n")
    expect second.contains("  item milk: 8 ordered, 6 arrived\n")
    expect second.contains("  box ann: 7 of 8, $34.50\n")
    expect box("bob") == bobs

    expect send("keeper", "DAMAGED ann milk 1 1").starts_with("ERR stale")
    expect send("keeper", "CONFIRM 1").starts_with("ERR stale")
    expect send("keeper", "TOTALS").contains("  milk: 8 ordered, 6 arrived\n")
    expect send("keeper", "PROPOSE") == second

    // Two eggs were left over.
    expect send("keeper", "DAMAGED ann eggs 1 2") == "OK ann: 3 eggs packed (week 1, proposal 3)"
    expect box("ann") == anns
    expect send("keeper", "REVIEW").contains("  item eggs: 5 ordered, 6 arrived, 1 left over\n")
    expect send("keeper", "DAMAGED ann eggs 2 3") == "OK ann: 2 eggs packed (week 1, proposal 4)"
    expect box("ann").starts_with("  eggs: 2 of 3\n    1 damaged in packing\n  milk: ")
    expect box("ann").ends_with("  total $28.50\n")
    expect send("keeper", "REVIEW").contains("  item eggs: 5 ordered, 4 arrived\n")

    run("keeper", ["DAMAGED ann milk 1 4"])
    expect box("ann").contains("  milk: 2 of 4\n    2 damaged in packing\n  tea: 1\n")
    expect box("ann").ends_with("  total $24.00\n")
    run("keeper", ["DAMAGED bob milk 1 5"])
    expect box("bob").lines()[1..7] == [
      "  milk: 2 of 4, and instead 1 uht",
      "    7 arrived, and 8 were ordered in all",
      "    shared one at a time, and your turn was 2 of 2",
      "    uht is substitute 1 on your list",
      "    1 damaged in packing",
      "  tea: 1",
    ]
    expect box("bob").ends_with("  total $26.00\n")

    expect send("keeper", "DAMAGED bob tea 1 6") == "OK bob: 0 tea packed (week 1, proposal 7)"
    expect box("bob").contains("  tea: 0 of 1\n    1 damaged in packing\n  2 eggs at ")
    expect not box("bob").contains("tea at")
    seventh = send("keeper", "REVIEW")
    expect seventh.contains("  box bob: 5 of 7, 1 substituted, $23.00\nOK week 1, proposal 7,")

    for rest in ["ann milk 0 7", "ann milk 1000 7", "ann milk 1", "zed milk 0 6", "ann milk 1 x"] {
      expect send("keeper", "DAMAGED {rest}").starts_with("ERR usage")
    }

    expect send("keeper", "DAMAGED zed milk 1 6").starts_with("ERR stale")
    for rest in ["zed milk 1 7", "ann nosuch 1 7", "ann milk 3 7", "bob uht 1 7"] {
      expect send("keeper", "DAMAGED {rest}").starts_with("ERR missing")
    }

    expect send("ann", "DAMAGED ann milk 1 7").starts_with("ERR denied")
    expect send("keeper", "DAMAGED ann milk 2 7").starts_with("ERR unfair")
    expect send("keeper", "REVIEW") == seventh

    if each(true, false) { confirm_after_a_restart(login) } else { divide_afresh() }
  })
}

test "lines that are sent again don't undo a DAMAGED, even after a power failure" {
  with_server(() => {
    damage_a_week()
    second = send("keeper", "REVIEW")
    for call in ["keeper", "till"] {
      if call == "till" { restart(call) }
      replies = damaging_lines.map(line => send(call, line))
      expect replies[1] == second
      expect replies[0].starts_with("ERR stale") and replies[2].starts_with("ERR stale")
    }

    for rest in ["milk 8", "milk 5 1", "tea 1 1"] {
      expect send("till", "ARRIVED {rest}").starts_with("ERR stale")
    }

    expect send("till", "ARRIVED milk 6 1") == "OK milk: 6 arrived (week 1)"
    run("till", ["ARRIVED tea 0 1", "CONFIRM 2"])
    expect send("till", "BALANCES") == "  ann: $9.00\n  bob: $18.00\nOK $27.00 in all"
    run("till", ["CLOSE 2", "ARRIVED milk 8 2"])
  })
}

test "a count is corrected after a DAMAGED by naming the last proposal, withdrawn or not" {
  with_server(() => {
    damage_a_week()
    expect send("keeper", "HELP").contains("  ARRIVED item count [week [proposal]]: ")
    second = send("keeper", "REVIEW")
    for (rest, code) in [
      ("milk 7 1 1", "stale"),
      ("milk 7 1 3", "stale"),
      ("milk 6 1 1", "stale"),
      ("milk 7 2 1", "early"),
      ("nosuch 7 1 1", "missing"),
      ("milk 7 1 x", "usage"),
    ] {
      expect send("keeper", "ARRIVED {rest}").starts_with("ERR {code}")
    }

    expect send("keeper", "REVIEW") == second
    expect send("keeper", "ARRIVED milk 5 1 2") == "OK milk: 5 arrived (week 1)"
    run("keeper", ["ARRIVED milk 7 1 2"])
    expect send("keeper", "PROPOSE")
      .contains("  box ann: 4 of 4, $18.00\n  box bob: 3 of 4, $13.50\nOK week 1, proposal 3,")
    for rest in ["milk 8 1", "milk 5 1 2"] {
      expect send("keeper", "ARRIVED {rest}").starts_with("ERR stale")
    }
  })
}

test "a price leaves the boxes as they were, even across a power failure, until a count changes" {
  with_server(() => {
    damage_a_week()
    anns = box("ann")
    run("keeper", ["ITEM jam j", "PRICE jam 5.00"])
    expect send("keeper", "CONFIRM 2").starts_with("ERR stale")
    expect send("keeper", "PROPOSE")
      .contains("  box ann: 2 of 4, $9.00\n  box bob: 4 of 4, $18.00\nOK week 1, proposal 3,")
    expect box("ann") == anns and anns.contains("    2 damaged in packing\n")

    run("keeper", ["PRICE milk 4.00"])
    restart("till")
    expect send("till", "PROPOSE")
      .contains("  box ann: 2 of 4, $8.00\n  box bob: 4 of 4, $16.00\nOK week 1, proposal 4,")

    run("till", ["PRICE milk 3.00", "ARRIVED milk 5 1 4", "ARRIVED milk 6 1 4"])
    expect send("till", "PROPOSE")
      .contains("  box ann: 3 of 4, $9.00\n  box bob: 3 of 4, $9.00\nOK week 1, proposal 5,")
    expect not (send("till", "BOX ann") + send("till", "BOX bob")).contains("damaged")
  })
}

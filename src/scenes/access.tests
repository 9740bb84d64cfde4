// Who may use each command, and what a household can learn of the others.
import server/scenarios
import ../main { enrol, open_shop, propose_milk, run, send, sign_in, sign_in_keeper, with_server }

with scenarios

test "a household can't use the shopkeeper's commands" {
  with_server(() => {
    sign_in_keeper("keeper")
    sign_in("ann", enrol("ann"))
    for line in [
      "ITEM tea bags", "CLOSE 1", "BOX bob", "SHARES tea", "PROPOSE", "CONFIRM 1", "ENROL bob",
      "NEWCODE ann", "REMOVE ann", "HOUSEHOLDS", "PRICE milk 0.00", "PAID ann 5.00 x",
      "CHARGE bob 1.00 x", "STATEMENT bob", "STATEMENT ann", "BALANCES",
    ] {
      expect send("ann", line) == "ERR denied: that's for the shopkeeper"
    }
  })
}

test "the shopkeeper can't use a household's commands, and the call stays open" {
  with_server(() => {
    _ = open_shop()
    for line in ["ORDER", "SET milk 1", "PACKING", "ACCOUNT"] {
      expect send("keeper", line) == "ERR denied: that's for a household"
    }

    expect send("keeper", "WEEK") == "OK week 1 is open, with no cutoff set"
  })
}

// Each of these is a different secret of Bob's, and Ann is sent the same bytes for all of them.
test "a household can't tell what another has ordered, or whether it's enrolled" {
  with_server(() => {
    _ = open_shop()
    expect send("keeper", "ITEM tea bags") == "OK tea: bags"
    secret = each("", "SKIP", "SET milk 3", "SET tea 9;ESSENTIAL tea;SUBS tea milk", "ONCE tea 1")
    if not secret.is_empty() {
      sign_in("bob", enrol("bob"))
      run("bob", secret.split(';').list())
    }

    expect send("ann", "ORDER") == "  milk: 2 a week\nOK 1 item (week 1)"
    expect send("ann", "ESSENTIAL tea") == "ERR missing: tea isn't on your order, so SET it first"
    propose_milk(20)
    expect send("ann", "PACKING") == "ERR early: week 1 hasn't been packed yet"
    for line in ["TOTALS", "REVIEW", "DELIST tea"] {
      expect send("ann", line) == "ERR denied: that's for the shopkeeper"
    }

    expect send("keeper", "CONFIRM 1").starts_with("OK")
    expect send("ann", "PACKING") == "  milk: 2\nOK ann, week 1, confirmed"
    expect send("ann", "LOGIN bob guess") == "ERR denied: that sign-in is wrong"
  })
}

test "HELP offers the commands about money to those who may use them" {
  with_server(() => {
    _ = open_shop()
    (keepers, anns) = (send("keeper", "HELP"), send("ann", "HELP"))
    expect anns.contains("  ACCOUNT [ALL]: ") and not keepers.contains("ACCOUNT")
    expect anns.contains("A substitute costs its own price")
    for usage in [
      "PRICE item amount",
      "PAID household amount reference",
      "CHARGE household amount reference",
      "STATEMENT household [ALL]",
      "BALANCES",
    ] {
      expect keepers.contains("  {usage}: ") and not anns.contains(usage)
    }
  })
}

test "HELP offers DAMAGED to the shopkeeper alone" {
  with_server(() => {
    _ = open_shop()
    expect send("keeper", "HELP").contains("  DAMAGED household item count proposal: ")
    expect not send("ann", "HELP").contains("DAMAGED")
  })
}

// The cutoff, as the clock moves and the server restarts.
import server/scenarios { move_clock, send_sigterm, start, wait }
import ../main { open_shop, send, set_cutoff_in, sign_in_keeper, with_server }

with scenarios

test "a cutoff that passes while the server is down still closes the week, for good" {
  with_server(() => {
    sign_in_keeper("keeper")
    set_cutoff_in(2h)

    send_sigterm()
    move_clock(3h)
    start([])
    sign_in_keeper("after")
    expect send("after", "WEEK").starts_with("OK week 2 is open until")
    move_clock(-3h)
    expect send("after", "WEEK").starts_with("OK week 2 is open until")
  })
}

test "a restart in another time zone doesn't close two weeks in one day" {
  with_server(() => {
    sign_in_keeper("keeper")
    set_cutoff_in(2h)

    send_sigterm()
    start(["--listen", "127.0.0.1:8090", "--zone", "Australia/Perth"])
    sign_in_keeper("after")
    for _ in 0..2 {
      move_clock(3h)
      expect send("after", "WEEK").starts_with("OK week 2 is open until")
    }
  })
}

test "whichever command is the first after a cutoff finds the week closed" {
  with_server(() => {
    _ = open_shop()
    set_cutoff_in(5m)
    expect send("ann", "ONCE milk 5").ends_with("(week 1)")

    wait(6m)
    (caller, line, reply) = each(
      ("ann", "ORDER", "  milk: 2 a week\nOK 1 item (week 2)"),
      ("ann", "SKIP", "OK nothing this week, and your standing order is kept (week 2)"),
      ("keeper", "TOTALS", "  milk: 5 ordered\nOK 1 item (week 1, closed)"),
      ("keeper", "ARRIVED milk 1", "OK milk: 1 arrived (week 1)"),
      (
        "keeper",
        "PROPOSE",
        "  item milk: 5 ordered, 0 arrived\n  box ann: 0 of 5\nOK week 1, proposal 1, not confirmed",
      ),
    )
    expect send(caller, line) == reply
    expect send("keeper", "TOTALS 1").starts_with("  milk: 5 ordered")
  })
}

// A call's lines, its mistakes and its end.
import server/scenarios { checkpoint, send_sigterm, wait, write_bytes }
import ../main { dial, enrol, run, send, sign_in, sign_in_keeper, with_server }

with scenarios

test "a stranger's first mistake ends the call, and the lines after it aren't run" {
  with_server(() => {
    dial("stranger")
    (line, refusal) = each(
      ("HELLO", "ERR unknown: no such command, try HELP"),
      ("LOGIN ann guess", "ERR denied: that sign-in is wrong"),
      ("KEEPER guess", "ERR denied: that sign-in is wrong"),
      ("ORDER", "ERR denied: sign in first"),
      ("SKIP", "ERR denied: sign in first"),
      ("ACCOUNT", "ERR denied: sign in first"),
      ("ITEMS", "ERR denied: sign in first"),
      ("ITEM tea bags", "ERR denied: that's for the shopkeeper"),
      ("x".repeat(600)[..], "ERR closing: a line is up to 512 bytes"),
    )
    reply = write_bytes("stranger", "{line}\nHELP\n", 5s)
    expect reply.bytes() == "{refusal}\r\n" and reply.is_closed()
  })
}

test "a typing mistake doesn't end the call of someone who has signed in" {
  with_server(() => {
    sign_in_keeper("keeper")
    expect send("keeper", "ITME tea bags") == "ERR unknown: no such command, try HELP"
    expect send("keeper", "ITEM tea") == "ERR usage: ITEM item description"
    expect send("keeper", "ITEM tea \u{1b}[2J").starts_with("ERR usage: a description")
    expect send("keeper", "HELP").contains("  ITEMS [prefix]: list what can be ordered\n")

    reply = write_bytes("keeper", "QUIT\n", 5s)
    expect reply.bytes() == "OK goodbye\r\n" and reply.is_closed()
  })
}

test "a line may take minutes to arrive" {
  with_server(() => {
    sign_in_keeper("keeper")
    _ = write_bytes("keeper", "ITEM tea 100", 1s)
    wait(3m)
    expect send("keeper", " bags") == "OK tea: 100 bags"
  })
}

test "a line that a dropped link cuts short isn't run" {
  with_server(() => {
    sign_in_keeper("keeper")
    run("keeper", ["ITEM milk 2 L"])
    login = enrol("ann")
    sign_in("first", login)
    _ = write_bytes("first", "SET milk 1", 1s)  // It was going to be 12.
    scenarios.close("first")

    sign_in("second", login)
    expect send("second", "ORDER").starts_with("OK 0 items")
  })
}

test "a shutdown doesn't wait for an idle caller" {
  with_server(() => {
    sign_in_keeper("keeper")
    since = checkpoint()
    send_sigterm()
    expect since.exit_codes() == [0]
    expect checkpoint().at - since.at < 1000
  })
}

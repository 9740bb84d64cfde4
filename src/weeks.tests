import tzdata
import ./helpers { new_shop }

test "a change counts for this week until the cutoff, and for the next from then on" {
  var shop = new_shop()
  expect shop.send("keeper", "CUTOFF 2027-01-04 11:00")
    == "OK week 1 is open until Mon 2027-01-04 11:00 ACST"
  shop.now += 1h - 1ms
  expect shop.send("ann", "SET milk 2") == "OK milk: 2 a week (week 1)"
  shop.now += 1ms
  expect shop.send("ann", "SET milk 9") == "OK milk: 9 a week (week 2)"
  expect shop.state.closed_orders.get((1, "ann"))?.line("milk").wanted() == 2
  expect shop.send("ann", "WEEK") == "OK week 2 is open until Mon 2027-01-11 11:00 ACST"
}

test "one-week changes end at the cutoff, and leave the standing order" {
  var shop = new_shop()
  shop.run("ann", ["SET milk 2", "ESSENTIAL milk", "SUBS milk uht", "SET bread 1"])
  shop.run("ann", ["SKIP", "ONCE milk 5", "ONCE tea 1"])
  shop.run("keeper", ["CLOSE 1"])
  expect shop.send("ann", "ORDER")
    == "  bread: 1 a week\n  milk: 2 a week, essential, or else uht\nOK 2 items (week 2)"
}

test "closing early closes one week, however often it's sent, and uses up its cutoff" {
  var shop = new_shop()
  shop.run("keeper", ["CUTOFF 2027-01-07 17:00", "CLOSE 1"])
  expect shop.send("keeper", "CLOSE 1")
    == "OK week 1 is closed, and week 2 is open until Thu 2027-01-14 17:00 ACST"
  expect shop.send("keeper", "CLOSE 3") == "ERR missing: week 3 hasn't opened"
}

test "a long silence closes one week" {
  var shop = new_shop()
  shop.run("keeper", ["CUTOFF 2027-01-07 17:00"])
  shop.now += 24h * 30
  expect shop.send("ann", "WEEK") == "OK week 2 is open until Thu 2027-02-04 17:00 ACST"
}

test "a cutoff keeps its local time when the clocks change" {
  var shop = new_shop()
  shop.local = tzdata.load("Australia/Adelaide") else panic("no such zone")
  expect shop.send("keeper", "CUTOFF 2027-10-03 02:30")
    == "ERR usage: the clocks go forward over that time"
  shop.run("keeper", ["CUTOFF 2027-04-01 17:00", "CLOSE 1"])
  expect shop.send("ann", "WEEK") == "OK week 2 is open until Thu 2027-04-08 17:00 ACST"
}

test "a cutoff has to be a real time, soon to come" {
  var shop = new_shop()
  time = each("2027-01-04 10:00", "9999-12-31 23:59", "2027-02-30 10:00", "2027-01-07 24:00")
  expect shop.send("keeper", "CUTOFF {time}").starts_with("ERR usage")
}

type Pick = Int where 0 <= it < 1_000
type MinuteOfYear = Int where 60 <= it < 365 * 24 * 60
type HoursLate = Int where -48 <= it <= 5 * 24

fn any_zone(pick: Pick) -> Zone {
  names = tzdata.names()
  tzdata.load(names[pick % names.size]) else panic("no such zone")
}

test "a week lasts about a week, whenever the last one was closed and whatever the zone becomes" (
  zones: [Pick; 2],
  minute: MinuteOfYear,
  late: HoursLate,
) {
  var shop = new_shop()
  shop.local = any_zone(zones[0])
  shop.run("keeper", ["CUTOFF {shop.local.format("%F %H:%M", shop.now + 2h + 1m * minute)}"])
  first = shop.state.cutoff?.at else panic("it was set")

  shop.local = any_zone(zones[1])
  shop.now = first + 1h * late
  shop.run("keeper", ["CLOSE 1"])
  second = shop.state.cutoff?.at else panic("it repeats")

  // No two zones are more than 26 hours apart.
  expect shop.state.open_week == 2 and 24h * 7 - 26h <= second - first <= 24h * 7 + 26h
}

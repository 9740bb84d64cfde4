// Handles one connection: who the caller is, what they may do, and when their changes are saved.
import cores
import error
import net
import zone { Zone }
import server/auth_throttle
import server/config
import server/listener
import server/rules
import ./commands
import ./households { Pass }
import ./proposals
import ./protocol { Request }
import ./reply { ok, rejection, Rejection, Reply }
import ./state { database, State }
import ./weeks
import ./words { Name }

const max_line_size = 512

// The timeouts are long because the links are slow, and people type their lines by hand.
pub const options: listener.Options = listener.Options {
  idle_timeout: 15m,
  request_read_timeout: 5m,
  write_timeout: 5m,
  shutdown_timeout: 10s,
}

pub data Shop { keeper_tokens: config.Tokens, local: Zone }

type Caller = stranger | household(Pass) | keeper

pub fn handle_connection(edit connection: listener.Connection, shop: Shop) {
  // Once a sign-in has been refused, for any reason, no other line is read or run.
  claim before listener.Connection.read_line(_, _) { no_sign_in_was_refused() }
  claim before respond(_, _, _, _) { no_sign_in_was_refused() }

  var caller = Caller.stranger
  connection.send(ok("Outback order line. Sign in, or try HELP").wire())
  loop {
    // When the line is full, a quiet caller who hasn't signed in gives way to a new one.
    connection.evict_when_full = if caller is :stranger { :any_idle } else { :unused }
    connection.mark_idle()  // A shutdown doesn't wait for a connection that is between requests.
    line = connection.read_line(max_line_size)
    if line.trim().is_empty() { continue }

    request = protocol.parse(line) catch refusal {
      connection.send(refusal.wire())

      // A stranger may be speaking some other protocol, and what follows a sign-in isn't meant for
      // the last caller.
      if caller is :stranger or protocol.is_sign_in(line) { return }
      continue
    }

    answer = respond(edit caller, request, connection.socket, shop) catch e {
      match e {
        Rejection(refusal) => connection.send(refusal.wire())
        error.Error(failure) => connection.send(report_unsaved(failure).wire())
      }

      if caller is :stranger { return }
      continue
    }

    connection.send(answer.wire())
    if request is :quit { return }
  }
}

spec fn no_sign_in_was_refused() -> Bool {
  (every protocol.parse(line) failed _ { not protocol.is_sign_in(line) })
    and every respond(_, request, _, _) failed _ {
      request is not :sign_in(_, _) | :keeper_sign_in(_)
    }
}

fn respond(edit caller: Caller, request: Request, socket: net.Conn, shop: Shop) -> Reply {
  // An order is only read or changed for the household that signed in, while its code is good.
  claim before commands.household_query(state, name, _, _) { (old caller).speaks_for(name, state) }
  claim before commands.order_change(state, name, _, _, _) { (old caller).speaks_for(name, state) }

  claim before commands.keeper_query(_, _, _) { old caller is :keeper }
  claim before commands.keeper_change(_, _, _, _) { old caller is :keeper }
  claim before propose(_) { old caller is :keeper }

  // Only a sign-in that's accepted makes a caller someone else.
  claim match caller {
    _ if identical(caller, old caller) => true
    :stranger => true
    :household(pass) => request is :sign_in(name, code) and pass.is_for(name, code)
    :keeper => request is :keeper_sign_in(_) and auth_throttle.verify_token_text returned :valid(_)
  }

  // A caller who is refused never gains by it.
  claim if fails { caller is :stranger or identical(caller, old caller) }
  claim if fails and request is :sign_in(_, _) | :keeper_sign_in(_) { caller is :stranger }

  match request {
    :help => Reply { lines: protocol.help(caller.audiences()), summary: "one command to a line" }
    :quit => ok("goodbye")
    :sign_in(name, code) => {
      caller = :stranger
      source = auth_throttle.from_conn(socket).unless_long_token_text(code)
      outcome =
        auth_throttle.attempt(source, () => households.sign_in(database.state(), name, code))
      pass = verified(outcome)
      status = weeks.status(shop.current_state(), shop.local)
      caller = :household(pass)
      ok("hello, {name}: {status}")
    }
    :keeper_sign_in(token) => {
      caller = :stranger
      _ = verified(auth_throttle.verify_token_text(socket, token, shop.keeper_tokens))
      status = weeks.status(shop.current_state(), shop.local)
      caller = :keeper
      ok("hello, shopkeeper: {status}")
    }
    :public_query(query) => {
      state = shop.current_state()
      if caller is not :keeper { _ = caller.household_name(state) }
      commands.public_query(state, query, shop.local)
    }
    :order_change(change) => database.change(rules.no_caller(), (state, tx) => {
      commands.order_change(edit state, caller.household_name(state), change, tx.now, shop.local)
    })
    :household_query(query) => {
      state = shop.current_state()
      commands.household_query(state, caller.household_name(state), query, shop.local)
    }
    :keeper_change(change) => {
      caller.check_keeper()
      database.change(rules.no_caller(), (state, tx) => {
        commands.keeper_change(edit state, change, tx.now, shop.local)
      })
    }
    :keeper_query(query) => {
      caller.check_keeper()
      commands.keeper_query(shop.current_state(), query, shop.local)
    }
    :propose => {
      caller.check_keeper()
      propose(shop)
    }
  }
}

// The division runs outside the store, so that other callers are served meanwhile.
fn propose(shop: Shop) -> Reply {
  before = shop.current_state()
  draft: Frozen<proposals.Draft>? = match proposals.begin(before) {
    :show => return commands.keeper_query(before, :review(none), shop.local)
    :bill_afresh => none
    :divide => {
      job = proposals.Job(before)
      cores.compute(() => Frozen.of(job.run()))
        else fail rejection(:down, "the division was interrupted, send it again later")
    }
  }

  database.change(rules.no_caller(), (state, _) => proposals.finish(edit state, draft))
}

// Saves a cutoff that has passed, so that nobody is shown a week that's no longer open.
fn Shop.current_state(self) -> Frozen<State> {
  if weeks.is_past_cutoff(database.state(), Clock.now()) {
    database.change(rules.no_caller(), (state, tx) => weeks.catch_up(edit state, tx.now, @local))
  }

  database.state()
}

fn Caller.audiences(self) -> List<protocol.Audience> {
  match self {
    :stranger => [:anyone, :stranger]
    :household(_) => [:anyone, :signed_in, :household]
    :keeper => [:anyone, :signed_in, :keeper]
  }
}

fn Caller.household_name(self, state: State) -> Name {
  match self {
    :stranger => fail rejection(:denied, "sign in first")
    :keeper => fail rejection(:denied, "that's for a household")
    :household(pass) if pass.is_valid(state) => pass.name
    :household(_) => fail rejection(:denied, "your code no longer works, ask the shopkeeper")
  }
}

spec fn Caller.speaks_for(self, name: Name, state: State) -> Bool {
  self is :household(pass) and pass.name == name and pass.has_code_of(state)
}

fn Caller.check_keeper(self) {
  if self is not :keeper { fail rejection(:denied, "that's for the shopkeeper") }
}

fn verified<T: Owned>(take outcome: auth_throttle.Outcome<T>) -> T {
  match take outcome {
    :valid(value) => value
    :invalid => fail rejection(:denied, "that sign-in is wrong")
    :try_later => fail rejection(:denied, "too many wrong sign-ins, try later")
  }
}

fn report_unsaved(failure: error.Error) -> Rejection {
  Log.line("can't save a change: {failure}")
  outcome = if failure.had_no_effect() {
    "that wasn't saved"
  } else {
    "that may not have been saved"
  }

  rejection(:down, "{outcome}, send it again later")
}

// The listener calls this whenever a connection ends, unless handle_connection returned normally.
pub fn send_goodbye(socket: net.Conn, reason: listener.EndReason) {
  message = match reason {
    :full => "the line is busy, call again later"
    :draining => "the line is shutting down, call again later"
    :idle => "nothing heard for too long"
    :too_long => "a line is up to {max_line_size} bytes"
    :stopped(_) | :closed | :aborted => return
  }

  _ = Net.write(socket, rejection(:closing, message).wire())
}

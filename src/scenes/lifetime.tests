// How long a table is kept.
import random
import server/scenarios {
  day, kill, move_clock, power_loss, send_sigterm, set_disk_fault, start, wait,
}
import ../help
import ../main { with_server }
import ./helpers {
  Key, key_in, no_longer_seated, no_such_table, receive, seat, send, start_game, trio, visit,
  wrong_key,
}

with scenarios

// Uses a wrong key, so that asking doesn't keep the table.
fn is_there(key: Key) -> Bool {
  reply = visit("resume {key.code} 00")
  expect reply == wrong_key or reply == no_such_table
  reply == wrong_key
}

// Moves on to `moment`, with the server running for the last hour and a bit.
fn run_until(moment: Moment) {
  move_clock(moment - 61m - Clock.now())
  wait(61m, jumps: 2)
}

test "an unused table closes after a day, and an unused game after thirty" {
  with_server(() => {
    _ = start_game()
    _ = seat(["dahl"])
    move_clock(day * 29)
    wait(61m, jumps: 5)
    expect receive("dahl") == no_longer_seated
    expect send("alder", "say Still here") == "[Alder] Still here\n"

    move_clock(day * 29)
    wait(61m, jumps: 5)
    expect receive("alder") == ""
    move_clock(day)
    wait(61m, jumps: 5)
    expect receive("alder") == no_longer_seated
  })
}

test "`help` says how long a table is kept" {
  expect help.commands.contains("removed after 30 days") and help.commands.contains("after one day")
}

// ## What counts as using a table

test "`resume` keeps a game for thirty days more, even across a crash" {
  with_server(() => {
    keys = start_game()
    move_clock(day * 30 - 30m)
    expect send("phone", keys[0].resume_line).contains("Welcome back, Alder family.")
    expect send("phone", "scores").starts_with("Family ")
    kill()
    start([])

    wait(day * 29, jumps: 5)
    expect visit(keys[1].resume_line).starts_with("Welcome back, Birch family.")
    wait(day * 30 + 2h, jumps: 5)
    expect visit(keys[1].resume_line) == no_such_table
  })
}

test "a `resume` with a wrong key keeps nothing" {
  with_server(() => {
    keys = start_game()
    move_clock(day * 30 - 30m)
    expect visit("resume {keys[0].code} 00") == wrong_key
    wait(2h, jumps: 5)
    expect visit(keys[0].resume_line) == no_such_table
  })
}

table Use       | keeps: Bool {
  talk          | true
  move          | true
  right_resume  | true
  wrong_resume  | false
  seated_resume | false
  refused_join  | false
  refused_move  | false
  look          | false
}

test "a table lasts for its whole time after each kind of use, and nothing else keeps it" {
  (use, has_started, is_power_lost) = (each(Use.all), each(true, false), each(true, false))
  with_server(() => {
    key = (if has_started { start_game() } else { seat(trio) })[0]
    lifetime = if has_started { day * 30 } else { day }
    move_clock(lifetime - 30m)
    _ = match use {
      :talk => send("alder", "say Hello")
      :move => send("alder", if has_started { "rest" } else { "invite Dahl" })
      :right_resume => visit(key.resume_line)
      :wrong_resume => visit("resume {key.code} 00")
      :seated_resume => send("alder", key.resume_line)
      :refused_join => visit("join {key.code} Birch")
      :refused_move => send("alder", "roll 1")
      :look => send("alder", "look")
    }

    used = Clock.now()
    if is_power_lost {
      power_loss()
      start([])
    }

    run_until(used + lifetime - 1m)
    expect is_there(key) == use.keeps
    run_until(used + lifetime + 62m)
    expect not is_there(key)
  })
}

// ## Stopping and starting the server

test "after a long stop, an unstarted table goes within a minute, and a game has an hour" {
  with_server(() => {
    (alder, dahl) = (start_game()[0], seat(["dahl"])[0])
    send_sigterm()
    wait(day * 40)
    start([])

    wait(55s)
    expect visit(dahl.resume_line) == no_such_table
    wait(54m, jumps: 5)
    expect visit(alder.resume_line).starts_with("Welcome back, Alder family.")
    wait(2h, jumps: 5)
    expect is_there(alder)
  })
}

test "an unstarted table outlasts a stop of twenty hours" {
  with_server(() => {
    dahl = seat(["dahl"])[0]
    send_sigterm()
    wait(20h)
    start([])

    wait(1m)
    expect visit(dahl.resume_line).starts_with("Welcome back, Dahl family.")
  })
}

// A table that nobody has used since `used`.
data Unused { key: Key, has_started: Bool, used: Moment }

fn Unused.was_overdue(self, at: Moment) -> Bool {
  at - @used > if @has_started { day * 30 } else { day }
}

fn leave_unused(has_started: Bool) -> Unused {
  rest = if has_started { "\ninvite Birch\ninvite Cedar\nstart" } else { "" }
  Unused { key: key_in(visit("new Alder{rest}")), has_started, used: Clock.now() }
}

test "however the server is stopped and run, tables go when they're due, and no sooner" {
  var luck = random.new(each(0..8))
  with_server(() => {
    var tables = List<Unused>()
    for _ in 0..6 {
      tables.append([leave_unused(false), leave_unused(true)])
      if luck.below(2) == 0 { send_sigterm() } else { power_loss() }
      wait([1m, 20h, 25h, day * 10, day * 29, day * 40][luck.below(6)], jumps: 1)
      start([])

      began = Clock.now()
      run = [55s, 55m, 62m, 5h][luck.below(4)]
      wait(run, jumps: 10)
      for unused in tables {
        is_spared = unused.has_started and run < 1h
        if is_spared or not unused.was_overdue(Clock.now() + 1m) {
          expect is_there(unused.key)
        } else if unused.was_overdue(max(began, Clock.now() - 62m)) {
          expect not is_there(unused.key)
        }
      }

      tables.retain(unused => is_there(unused.key))
    }
  })
}

test "on a slow disk, many unused tables still go within the minute" {
  with_server(() => {
    var tables = List<Unused>()
    for _ in 0..4 {
      tables.append(List.filled_by(30, _ => leave_unused(false)))
      send_sigterm()  // A restart lets this address open 30 more.
      start([])
    }

    send_sigterm()
    wait(day * 2, jumps: 1)
    set_disk_fault(:slow(700ms))
    start([])

    wait(55s)
    set_disk_fault(:ok)
    probes = tables.map(unused => "resume {unused.key.code} 00").join("\n")
    expect visit(probes) == no_such_table.repeat(120)
  })
}

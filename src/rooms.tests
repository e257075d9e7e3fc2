import random

const four_families: List<Name> = ["Alder", "Birch", "Cedar", "Dahl"]

fn started_room(edit turn: Turn) -> Room {
  var room = Room(Moment.epoch())
  for family in four_families { room.join(family, Ticket("CODE", family), edit turn) }

  _ = room.run(Ticket("CODE", "Alder"), :start, Moment.epoch(), edit turn)
  room
}

// Returns the news or the refusal. What a refused command did is discarded, as the server does.
fn Room.hear(edit self, family: Name, command: Command, now: Moment) -> List<Text> {
  var draft = copy self, turn = Turn(now.ms())
  _ = draft.run(Ticket("CODE", family), command, now, edit turn) catch refusal {
    return [refusal.reason]
  }

  self = draft
  turn.news
}

// The last warning that the players heard. Once the table moves on, it names nobody.
data Heard { named: List<Name> = [], at: Moment = Moment.epoch() }

type Hurried = too_soon | went_on | warned | warned_again

// Has a family that is here, and has made its own choice, type `hurry`.
fn expect_fair_hurry(edit room: Room, family: Name, now: Moment, edit heard: Heard) -> Hurried {
  before = copy room.started_game()
  late = heard.named.filter(name => before.awaited().has(name))
  told = room.hear(family, :hurry, now)
  after = room.started_game()

  if late.is_empty() or now - heard.at >= 5m {
    heard = Heard { named: before.awaited(), at: now }
    expect after == before
    expect told == [
      "Hurry up, {heard.named.join(", ")}! In a minute, another `hurry` will go on without you.",
    ]
    return if late.is_empty() { :warned } else { :warned_again }
  }

  if now - heard.at < 1m {
    expect told == ["their minute isn't up yet."]
    return :too_soon
  }

  for was in before.families {
    expect after.family(was.name).is_away == (was.is_away or late.has(was.name))
  }

  :went_on
}

fn random_command(game: Game, edit luck: random.Rng) -> Command {
  match luck.below(14) {
    0 => :say("Hello?")
    1 => :leave
    2 | 3 => :back
    4 => :play(:court(none))  // At the wills, this is a move that leaves the choice still to make.
    5 | 6 => :play(match game.phase {
      :workshop(_) => :enter(none, none)
      :race(_) => :roll(1)
      :wills(_) | :over => :seal
    })
    7 => :play(:rest)
    8 => :autoplay
    else => :hurry
  }
}

test "whatever happens in between, `hurry` goes by the last warning and its age" {
  ages = [0s, 30s, 1m - 1ms, 1m, 3m, 5m - 1ms, 5m, 6m, 24h * 7]
  var luck = random.new(each(0..10)), turn = Turn(luck.next()), room = started_room(edit turn)
  var now = Moment.epoch(), heard = Heard {}, outcomes = Set<Hurried>()
  while room.started_game().phase is not :over {
    game = copy room.started_game()
    family = four_families[luck.below(four_families.size)]
    command = random_command(game, edit luck)
    if luck.below(3) == 0 { now = max(now, heard.at + ages[luck.below(ages.size)]) }

    if command is :hurry and not game.must_choose(family) and not game.family(family).is_away {
      outcomes.add(expect_fair_hurry(edit room, family, now, edit heard))
    } else {
      _ = room.hear(family, command, now)
    }

    if room.started_game().step != game.step { heard.named.clear() }
  }

  expect outcomes.size == Hurried.all.size
}

test "a seat that an earlier version saved has a recap of its own from its next final move" {
  var turn = Turn(1), room = started_room(edit turn)
  for edit seat in room.seats { seat.recap_from = none }
  room.news_count = 70

  _ = room.hear("Alder", :say("Hello?"), Moment.epoch())
  _ = room.hear("Birch", :play(:rest), Moment.epoch())
  expect room.recap_from("Alder") is none and room.recap_from("Birch") == 70
}

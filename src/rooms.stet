// A room is one table of players. The players' word is "table", which the code keeps for the store.
part secrecy

import codec
import sha256
import server/store
import ./game {
  await_the_same, carries_on, Game, look_alike, make_away_in_both, max_families, Move, min_families,
  Outcome, play_in_both, return_control_in_both, start_autoplay_in_both,
}
import ./names { Name }
import ./protocol { Command, Query }
import ./refusal { Refusal }
import ./stories
import ./turn { Turn }
import ./views

// What a player's connection holds, to show which seat is theirs.
pub data Ticket { code: Text, key_hash: [u8; 32] }

pub fn Ticket.new(code: Str, key: Str) -> Ticket { Ticket { code, key_hash: sha256.sha256(key) } }

// Codes are read aloud, and with no vowels they don't spell words.
const code_letters = "BCDFGHJKLMNPQRSTVWXZ"

pub fn new_code() -> Text {
  var code = ""
  for _ in 0..6 {
    code.push_char(Char(code_letters[Random.below(code_letters.size)]))
  }

  code
}

pub fn new_key() -> Text { codec.hex(Random.bytes(16)) }

const grace_period = 60s
const warning_lifetime = 5m
const unstarted_lifetime = 24h
const game_lifetime = 24h * 30

// The families that were told to hurry in one step of the game.
data Warning { step: Int, families: List<Name>, given: Moment }

fn Warning.stands(self, step: Int, now: Moment) -> Bool {
  step == @step and now < @given + warning_lifetime
}

fn Warning.late_among(self, awaited: [Name]) -> List<Name> {
  awaited.filter(name => @families.has(name))
}

// A computer family's seat has no key, so nobody can resume it or give a command for it.
data Seat {
  family: Name,
  key_hash: [u8; 32]?,
  // The first line of news from its last typed final move, or else from its sitting down. A seat
  // that an earlier version saved has none until its next such move.
  recap_from: Int? = none,
}

spec fn Seat.has_holder_of(self, other: Seat) -> Bool {
  @family == other.family and @key_hash == other.key_hash
}

fn Seat.is_computer(self) -> Bool { @key_hash is none }

pub type Room {
  seats: List<Seat> = [],
  pub readonly game: Game? = none,
  warning: Warning? = none,
  pub last_used: Moment,
  pub news_count: Int = 0,  // How many lines of news it has ever had.
} where seats.size <= max_families
  // No two seats play the same family.
  claim every at, seat in @seats {
    every earlier in 0..at { @seats[earlier].family != seat.family }
  }

pub Room is store.Row

pub fn Room.new(now: Moment) -> Room { Room { last_used: now } }

pub fn Room.is_abandoned(self, now: Moment) -> Bool {
  // `State.rules` lets a started game be removed only if this is true.
  claim if result and @game is not none { now - @last_used > 720h }

  now - @last_used > if @game is none { unstarted_lifetime } else { game_lifetime }
}

// Says that this room is `was`, but last used `now`.
pub spec fn Room.is_same_but_used_at(self, was: Room, now: Moment) -> Bool {
  identical(self, Room { ..was, last_used: now })
}

pub fn Room.has_people(self) -> Bool { @seats.any(seat => not seat.is_computer()) }

fn Room.families(self) -> List<Name> { @seats.map(seat => seat.family) }

fn Room.computers(self) -> List<Name> {
  claim every seat in @seats { result.has(seat.family) == (seat.key_hash is none) }

  @seats.filter(seat => seat.is_computer()).map(seat => seat.family)
}

fn Room.seating_text(self) -> Text {
  @seats.map(seat => "{seat.family}{views.computer_mark(seat.is_computer())}").join(", ")
}

pub fn Room.family_with(self, ticket: Ticket) -> Name? {
  claim match result {
    some(family) => any seat in @seats {
      seat.family == family and seat.key_hash == ticket.key_hash
    }
    none => every seat in @seats { seat.key_hash != ticket.key_hash }
  }

  @seats.first_where(seat => seat.key_hash == ticket.key_hash)?.family
}

pub fn Room.recap_from(self, family: Name) -> Int? {
  @seats.first_where(seat => seat.family == family)?.recap_from
}

pub fn Room.join(edit self, family: Name, ticket: Ticket, edit turn: Turn) {
  @add_seat(family, ticket.key_hash, edit turn)
}

fn Room.add_seat(edit self, family: Name, key_hash: [u8; 32]?, edit turn: Turn) {
  if @game is not none { fail Refusal("that table's game has already started.") }
  if @seats.size >= max_families { fail Refusal("that table is full.") }
  if @families().has(family) {
    fail Refusal("that table already has a family called {family}.")
  }

  @seats.push(Seat { family, key_hash, recap_from: @news_count })
  turn.announce("The {family} family sits down. At the table: {@seating_text()}.")
}

fn Room.free_seat(edit self, family: Name, edit turn: Turn) {
  @seats.retain(seat => seat.family != family)
  turn.announce("The {family} family leaves the table.")
}

// Runs a command for the family that holds this ticket, and returns what only they are told.
pub fn Room.run(
  edit self,
  ticket: Ticket,
  command: Command,
  now: Moment,
  edit turn: Turn,
) -> List<Text> {
  // Every command needs a seat's key, and a move is played only for that seat's family.
  claim if succeeds {
    any seat in old @seats { seat.key_hash == ticket.key_hash }
  }

  claim before Game.play(_, family) {
    any seat in old @seats { seat.family == family and seat.key_hash == ticket.key_hash }
  }

  // The game is given the command's own move, once.
  claim before Game.play(_, _, move) { command == :play(move) }
  claim if succeeds and command is :play(_) { Game.play.calls.size == 1 }

  // Once a game has started, no command replaces it, harms its sleds or changes who plays whom.
  claim if old @game is some(earlier) {
    @game is some(later)
      and carries_on(earlier, later)
      and @seats.size == (old @seats).size
      and every at, was in old @seats { @seats[at].has_holder_of(was) }
  } else {
    if @game is some(started) { started.is_in_order() }
  }

  // `hurry` makes a family away only if it was warned of this same choice, at least one minute and
  // less than five minutes ago, and still hasn't made it. Otherwise only its own `leave` or
  // `autoplay` does.
  claim if succeeds and old @game is some(earlier) and @game is some(later) {
    every at, was in earlier.families {
      if later.families[at].is_away and not was.is_away {
        if command is :hurry {
          old @warning is some(warning)
            and warning.families.has(was.name)
            and warning.step == earlier.step
            and 1m <= now - warning.given < 5m
            and earlier.must_choose(was.name)
        } else {
          command is :leave | :autoplay and (old self).family_with(ticket) == was.name
        }
      }
    }
  }

  // Only a `hurry` that's accepted changes the warning. The new one names whoever is awaited, and
  // nobody is played for.
  claim if @warning != old @warning {
    succeeds
      and command is :hurry
      and identical(@game, old @game)
      and @game is some(game)
      and @warning == Warning { step: game.step, families: game.awaited(), given: now }
  }

  // A game starts with the computer playing just the families that have no key.
  claim if old @game is none and @game is some(started) {
    every at, seat in @seats {
      started.families[at].is_on_autoplay == (seat.key_hash is none)
    }
  }

  // From then on, only a family's own `autoplay` hands it over, and just its own `back` or move
  // takes it back.
  claim if succeeds
      and old @game is some(earlier)
      and earlier.is_in_order()
      and @game is some(later) {
    every at, was in earlier.families {
      is_own = (old self).family_with(ticket) == was.name
      later.families[at].is_on_autoplay == match command {
        :autoplay if is_own => true
        :back | :play(_) if is_own => false
        else => was.is_on_autoplay
      }
    }
  }

  // A person loses their seat only by their own `leave`.
  claim every seat in old @seats {
    @seats.any(kept => kept.has_holder_of(seat))
      or seat.key_hash is none
      or (command is :leave and seat.key_hash == ticket.key_hash)
  }

  family = @seated_family(ticket)
  match command {
    :say(message) => turn.announce("[{family}] {message}")
    :invite(guest) => @add_seat(guest, none, edit turn)
    :dismiss(guest) => @dismiss(guest, edit turn)
    :leave => @leave(family, edit turn)
    :autoplay => @started_game().start_autoplay(family, edit turn)
    :back => return @come_back(family, edit turn)
    :hurry => @hurry(family, now, edit turn)
    :start => @start(edit turn)
    :play(move) => return @play(family, move, edit turn)
  }

  []
}

pub fn Room.started_game(self) -> edit Game fails Refusal {
  @game else fail Refusal("the game hasn't started.")
}

fn Room.seated_family(self, ticket: Ticket) -> Name {
  @family_with(ticket) else fail Refusal("you no longer have a seat.")
}

fn Room.dismiss(edit self, family: Name, edit turn: Turn) {
  if @game is not none { fail Refusal("the game has already started.") }
  if not @computers().has(family) { fail Refusal("there's no computer family called {family}.") }
  @free_seat(family, edit turn)
}

// Once the game has started, the seat is kept, and its key still works.
fn Room.leave(edit self, family: Name, edit turn: Turn) {
  if edit @game is some(game) { return game.make_away([family], edit turn) }
  @free_seat(family, edit turn)
}

fn Room.come_back(edit self, family: Name, edit turn: Turn) -> List<Text> {
  edit game = @started_game()
  if not game.family(family).is_away { fail Refusal("you aren't away.") }
  step = game.step
  game.return_control(family, edit turn)
  if game.step == step { views.prompt(game, family) } else { [] }
}

// The first `hurry` is a warning. While that stands, another after the grace period goes on without
// those who are late.
fn Room.hurry(edit self, family: Name, now: Moment, edit turn: Turn) {
  edit game = @started_game()
  if game.phase is :over { fail Refusal("the game is over.") }
  if game.family(family).is_away { fail Refusal("you're away yourself. Type `back`.") }
  if game.must_choose(family) { fail Refusal("make your own choice first.") }

  awaited = game.awaited()
  if @warning is some(warning) and warning.stands(game.step, now) {
    late = warning.late_among(awaited)
    if not late.is_empty() {
      if now < warning.given + grace_period { fail Refusal("their minute isn't up yet.") }
      return game.make_away(late, edit turn)
    }
  }

  @warning = Warning { step: game.step, families: awaited, given: now }
  turn.announce(
    "Hurry up, {awaited.join(", ")}! In a minute, another `hurry` will go on without you."
  )
}

fn Room.start(edit self, edit turn: Turn) {
  if @game is not none { fail Refusal("the game has already started.") }
  if @seats.size < min_families {
    fail Refusal(
      "it takes at least {min_families} families. `invite FAMILY` seats one that the computer plays."
    )
  }

  @game = Game(@families(), @computers(), edit turn)
}

fn Room.play(edit self, family: Name, move: Move, edit turn: Turn) -> List<Text> {
  edit game = @started_game()
  step = game.step
  var reply = game.play(family, move, edit turn)
  if game.step == step and not game.must_choose(family) { reply.push(views.waiting_line(game)) }
  if move.is_final() { @start_recap(family) }
  reply
}

// A command's news isn't counted until the room is saved, so the recap starts with that news.
fn Room.start_recap(edit self, family: Name) {
  claim identical(self, Room { ..old self, seats: @seats }) and @seats.size == (old @seats).size
  claim every at, was in old @seats {
    @seats[at] == if was.family == family { Seat { ..was, recap_from: @news_count } } else { was }
  }

  for edit seat in @seats {
    if seat.family == family { seat.recap_from = @news_count }
  }
}

// ## What players are shown

pub fn Room.answer(self, ticket: Ticket, query: Query) -> List<Text> {
  // Looking needs a seat's key too.
  claim if succeeds {
    any seat in @seats { seat.key_hash == ticket.key_hash }
  }

  family = @seated_family(ticket)
  game = @game else return [
    "At table {ticket.code}: {@seating_text()}.",
    "When {min_families} to {max_families} families are seated, anyone can type `start`.",
  ]
  match query {
    :look => views.prompt(game, family)
    :families => views.all_families(game, @computers())
    :scores => views.scores(game)
    :story(sled) => stories.tell(game.sleds[game.named_sled(sled)])
  }
}

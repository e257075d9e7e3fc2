// Games that look alike to one family, and proofs that they still do after the same move. Only the
// proofs in secrecy.stet call this code.
part of game

// Says that two games differ at most in the wills and courtships of the viewer's rivals.
pub spec fn look_alike(first: Game, second: Game, viewer: Name) -> Bool {
  differ_in_secret(first, second)
    and first.phase is :wills(ours)
    and second.phase is :wills(theirs)
    and identical(ours.plans_of(viewer), theirs.plans_of(viewer))
}

// Everyone may know who has sealed their plans.
spec fn differ_in_secret(first: Game, second: Game) -> Bool {
  identical(first, Game { ..second, phase: first.phase })
    and first.phase is :wills(ours)
    and second.phase is :wills(theirs)
    and ours.cradles == theirs.cradles
    and every family: Name {
      ours.plans_of(family).is_sealed == theirs.plans_of(family).is_sealed
    }
}

pub proof fn await_the_same(first: Game, second: Game) {
  require differ_in_secret(first, second)

  about first.is_held_up(), second.is_held_up()
  claim first.awaited() == second.awaited() and first.is_held_up() == second.is_held_up()

  filter_same(
    first.family_names(),
    name => first.must_choose(name) and not first.family(name).is_away,
    name => second.must_choose(name) and not second.family(name).is_away,
  )
}

// A refusal could give a secret away too, so it's compared like any other reply.
pub type Outcome = replied(List<Text>) | refused(Refusal)

// All that a call leads to. A claim can't call a method that edits, so it calls one of those below.
pub data Effect { game: Game, turn: Turn, outcome: Outcome = :replied([]) }

// Unless the wills have been read in both games, nothing tells them apart.
pub spec fn agree(first: Effect, second: Effect, viewer: Name, step: Int) -> Bool {
  first.outcome == second.outcome
    and if first.game.step == step {
      identical(first.turn, second.turn) and look_alike(first.game, second.game, viewer)
    } else {
      second.game.step != step
    }
}

fn moved(take game: Game, family: Name, move: Move, take turn: Turn) -> Effect {
  outcome = Outcome.replied(game.make_move(family, move, edit turn)) catch refusal {
    :refused(refusal)
  }

  Effect { game, turn, outcome }
}

pub fn played(take game: Game, family: Name, move: Move, take turn: Turn) -> Effect {
  outcome = Outcome.replied(game.play(family, move, edit turn)) catch refusal { :refused(refusal) }
  Effect { game, turn, outcome }
}

pub fn with_away(take game: Game, families: [Name], take turn: Turn) -> Effect {
  game.make_away(families, edit turn)
  Effect { game, turn }
}

pub fn with_control(take game: Game, family: Name, take turn: Turn) -> Effect {
  game.return_control(family, edit turn)
  Effect { game, turn }
}

pub fn with_autoplay(take game: Game, family: Name, take turn: Turn) -> Effect {
  game.start_autoplay(family, edit turn) catch refusal {
    return Effect { game, turn, outcome: :refused(refusal) }
  }

  Effect { game, turn }
}

// These five are lemmas. Each makes the calls that it compares, so that they're known to return.

fn move_in_both(first: Game, second: Game, viewer: Name, family: Name, move: Move, turn: Turn) {
  proved require look_alike(first, second, viewer)
  claim agree(
    moved(first, family, move, turn),
    moved(second, family, move, turn),
    viewer,
    first.step,
  ) by {
    cases move
  }

  _ = (moved(first, family, move, turn), moved(second, family, move, turn))
}

pub fn play_in_both(first: Game, second: Game, viewer: Name, family: Name, move: Move, turn: Turn) {
  proved require look_alike(first, second, viewer)
  claim agree(
    played(first, family, move, turn),
    played(second, family, move, turn),
    viewer,
    first.step,
  )

  var ours = copy first, theirs = copy second, our_turn = copy turn, their_turn = copy turn
  ours.family(family).regain_control(edit our_turn)
  theirs.family(family).regain_control(edit their_turn)
  move_in_both(ours, theirs, viewer, family, move, our_turn)
  _ = (played(first, family, move, turn), played(second, family, move, turn))
}

pub fn make_away_in_both(first: Game, second: Game, viewer: Name, families: [Name], turn: Turn) {
  proved require look_alike(first, second, viewer)
  claim agree(
    with_away(first, families, turn),
    with_away(second, families, turn),
    viewer,
    first.step,
  )

  _ = (with_away(first, families, turn), with_away(second, families, turn))
}

pub fn return_control_in_both(first: Game, second: Game, viewer: Name, family: Name, turn: Turn) {
  proved require look_alike(first, second, viewer)
  claim agree(
    with_control(first, family, turn),
    with_control(second, family, turn),
    viewer,
    first.step,
  )

  _ = (with_control(first, family, turn), with_control(second, family, turn))
}

pub fn start_autoplay_in_both(first: Game, second: Game, viewer: Name, family: Name, turn: Turn) {
  proved require look_alike(first, second, viewer)
  claim agree(
    with_autoplay(first, family, turn),
    with_autoplay(second, family, turn),
    viewer,
    first.step,
  )

  _ = (with_autoplay(first, family, turn), with_autoplay(second, family, turn))
}

// Says that two races differ at most in the dice that the viewer's rivals have picked up.
spec fn races_look_alike(first: Game, second: Game, viewer: Name) -> Bool {
  identical(first, Game { ..second, phase: first.phase })
    and first.phase is :race(ours)
    and second.phase is :race(theirs)
    and ours.hill == theirs.hill
    and ours.stretch == theirs.stretch
    and ours.racer_of(viewer) == theirs.racer_of(viewer)
}

// With the same lots, the computer makes the same moves whatever its rivals have chosen in secret.
// Nothing is secret in the workshop, and the computer is never given the dice.
pub proof fn computer_never_peeks(first: Game, second: Game, family: Name, lots: random.Rng) {
  require look_alike(first, second, family) or races_look_alike(first, second, family)

  claim if computer.moves(first, family, lots) returns moves {
    computer.moves(second, family, lots) == moves
  }
}

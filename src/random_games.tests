// Games that are played at random, for the referee to judge.
import random
import ./game { court, Game, Move, Table, three_families }
import ./names { Name }
import ./referee { Played, Referee }
import ./sleds { Slot }
import ./turn { Turn }

// ## Setting up

const five_families: List<Name> = ["Alder", "Birch", "Cedar", "Dahl", "Elm"]

type RandomGame {
  table: Table,
  luck: random.Rng,  // What the people draw their choices from.
  computers: List<Name> = [],
  past_moves: List<Move> = [:court(none), :enter(none, none)],
}

fn families_for(seed: Int) -> List<Name> { five_families[..3 + seed.floor_mod(3)] }

fn game_of_people(seed: Int) -> RandomGame {
  RandomGame { table: Table(seed, families_for(seed)), luck: random.stream(seed, 1) }
}

fn game_with_computers(seed: Int, at_least: Int) -> RandomGame {
  families = families_for(seed)
  var luck = random.stream(seed, 1)
  computers = luck.sample(families, luck.between(at_least, families.size - 1))
  RandomGame { table: Table(seed, families, computers), luck, computers }
}

// ## Playing

fn pick<T: Copy>(edit luck: random.Rng, choices: [T]) -> T {
  luck.choice(choices) else panic("none")
}

// Most of these are legal. The rest name a rival's sled or child, or cost too much.
fn random_move(game: Game, family: Name, edit luck: random.Rng) -> Move {
  own_sleds = game.sleds_of(family).map(sled => sled.name)
  sled_names = own_sleds + own_sleds + [pick(edit luck, game.sleds).name]
  (sled, other) = (pick(edit luck, sled_names), pick(edit luck, sled_names))
  slot = pick(edit luck, Slot.all)
  child = pick(edit luck, game.youngsters_of(family) + [pick(edit luck, game.tree.everyone())]).name

  match game.phase {
    :workshop(_) => match luck.below(15) {
      0 => :job(:mend(sled, slot))
      1 => :job(:replace(sled, slot))
      2 => :job(:swap(sled, other, slot))
      3 => :job(:build(names.pick(names.for_sleds, _ => false, edit luck), child))
      4 | 5 => :job(:fetch(sled, child))
      6 => :rest
      7..=9 => :undo
      else => :enter(sled, child)
    }
    :wills(succession) => match luck.below(5) {
      0 => :seal
      1 | 2 => court(pick(edit luck, succession.cradles).parents[0], luck.between(0, 3))
      else => :will(sled, luck.sample(succession.cradles, luck.between(0, 3)).map(it => it.name))
    }
    else => :roll(luck.between(1, 4))
  }
}

// Thinks of a move, and gives the table fresh dice and no news, as the server does for a command.
fn RandomGame.prepare_move(edit self, family: Name) -> Move {
  move = random_move(@table.game, family, edit @luck)
  @table.turn = Turn(@luck.next())
  move
}

// Returns none if the move is refused.
fn RandomGame.try_move(edit self, family: Name, move: Move) -> Played? {
  if @table.refusal(family, move) is not none { return none }
  @past_moves.push(move)
  (family, move)
}

fn RandomGame.move_in_turn(edit self) -> Played? {
  family = pick(edit @luck, @table.game.awaited())
  move = @prepare_move(family)
  @try_move(family, move)
}

// What an unruly player may do in place of a fresh move.
type Whim = come_or_go | repeat_a_move | autoplay

// Each entry has one chance in twelve.
const usual_whims: List<Whim> = [:come_or_go, :repeat_a_move, :repeat_a_move]
const whims_with_autoplay: List<Whim> = usual_whims + [:autoplay, :autoplay]

// Has a person act, who may not have been asked to.
fn RandomGame.act_on_a_whim(edit self, whims: [Whim]) -> Played? {
  awaited = @table.game.awaited()
  people = @table.game.family_names().filter(name => not @computers.has(name))
  is_out_of_turn = awaited.is_empty() or @luck.below(3) == 0
  family = pick(edit @luck, if is_out_of_turn { people } else { awaited })
  var move = @prepare_move(family)
  match whims.get(@luck.below(12)) {
    some(:come_or_go) => {
      if @table.game.family(family).is_away {
        @table.game.return_control(family, edit @table.turn)
      } else {
        @table.game.make_away([family], edit @table.turn)
      }

      return none
    }
    some(:autoplay) => if not @table.game.family(family).is_on_autoplay {
      @table.autoplay(family)
      return none
    }
    some(:repeat_a_move) => move = pick(edit @luck, @past_moves)
    none => {}
  }

  @try_move(family, move)
}

// `act` gives one command, and returns its move if one was accepted.
fn RandomGame.play_out(take self, act: fn(edit RandomGame) -> Played?) {
  var referee = Referee(@table.game, @computers)
  while @table.game.phase is not :over {
    before = copy @table.game
    played = act(edit self)
    referee.judge(before, played, @table.game, @table.turn.news)
  }

  referee.judge_ending(@table.game)
}

// ## The games

test "whatever the families try, the game ends and its rules hold" {
  set_time_limit(120s)
  game_of_people(each(0..60)).play_out(game => game.move_in_turn())
}

test "the rules also hold when families come and go, and move out of turn" {
  set_time_limit(120s)
  game_of_people(each(60..120)).play_out(game => game.act_on_a_whim(usual_whims))
}

test "the computer keeps the rules, and plays as the referee expects" {
  set_time_limit(120s)
  game_with_computers(each(120..150), at_least: 1).play_out(game => game.move_in_turn())
}

test "it does so too when people come and go, and turn autoplay on and off" {
  set_time_limit(120s)
  game_with_computers(each(150..195), at_least: 0)
    .play_out(game => game.act_on_a_whim(whims_with_autoplay))
}

// The whole games seldom have a long run of jobs in one winter.
test "in any run of jobs and undos, just the fair undos are accepted, and none gains anything" (
  seed: Int,
) {
  var table = Table(seed), referee = Referee(table.game, []), luck = random.stream(seed, 1)
  for _ in 0..2 {
    before = copy table.game
    table.turn = Turn(luck.next())
    table.everyone_plays(:rest)
    referee.judge(before, none, table.game, table.turn.news)
  }

  for _ in 0..120 {
    family = pick(edit luck, three_families)
    move = random_move(table.game, family, edit luck)
    if move is not :job(_) | :undo { continue }
    before = copy table.game
    table.turn = Turn(seed)
    is_accepted = table.refusal(family, move) is none
    if move is :undo { expect is_accepted == referee.has_undo(family) }
    if not is_accepted { continue }

    referee.judge(before, (family, move), table.game, table.turn.news)
    referee.expect_same_scores(table.game)
  }
}

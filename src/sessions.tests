import random
import ./game { Phase }
import ./protocol { Command }

test "a player who has fallen behind the news that's kept is told so" {
  var state = State()
  ticket = Ticket(state.open_room(Moment.epoch()), "key")
  state.join("Alder", ticket, Moment.epoch())
  var session = Session { ticket, news_shown: 1 }
  for n in 1..=510 { _ = state.run(ticket, :say("{n}"), Moment.epoch()) }

  expect session.is_behind(state)
  expect session.catch_up(state) is some(lines)
    and lines[..2] == ["(You fell behind, and missed 10 lines.)", "[Alder] 11"]
  expect not session.is_behind(state)
}

// One table, with all the news that it has ever had, and where each family's recap has to begin.
type Witness { state: State, code: Text, news: List<Text> = [], due_from: Map<Name, Int> = Map() }

fn Witness.ticket(self, family: Name) -> Ticket { Ticket(@code, family) }

fn Witness.listen(edit self) { @news.append(@state.news_from(@code, @news.size)) }

fn Witness.seat(edit self, family: Name) {
  @due_from[family] = @news.size
  @state.join(family, @ticket(family), Moment.epoch())
  @listen()
}

fn Witness.give(edit self, family: Name, command: Command) {
  _ = @state.run(@ticket(family), command, Moment.epoch()) catch _ { return }
  if command is :play(:enter(..) | :rest | :roll(_) | :seal) { @due_from[family] = @news.size }
  @listen()
}

type Recap = last_twenty | since_my_choice | partly_missed

fn Witness.expect_recap(self, family: Name) -> Recap {
  due_from = @due_from.get(family) else panic("no seat")
  owed = @news.last_items(max(@news.size - due_from, 20))
  var expected = copy owed.last_items(500)
  if owed.size > 500 {
    expected.insert(0, "(You fell behind, and missed {owed.size - 500} lines.)")
  }

  if @state.room(@code).game is some(game) { expected.append(views.prompt(game, family)) }

  var session = resume(@state, @ticket(family)).0
  expect session.catch_up(@state) == expected
  if owed.size > 500 {
    :partly_missed
  } else if owed.size > 20 {
    :since_my_choice
  } else {
    :last_twenty
  }
}

// Many of these are refused, and several are moves that aren't final.
fn random_command(state: State, code: Str, family: Name, edit luck: random.Rng) -> Command {
  game = state.room(code).game else panic("no game")
  sled = game.sleds_of(family)[0].name
  commands: List<Command> = [
    :play(:enter(none, none)),
    :play(:rest),
    :play(:roll(1)),
    :play(:roll(3)),
    :play(:seal),
    :play(:job(:mend(sled, :left))),
    :play(:undo),
    :play(:will(sled, [])),
    :play(:court(none)),
    :say("Hello?"),
    :hurry,
    :leave,
    :autoplay,
    :back,
  ]
  commands[luck.below(commands.size)]
}

test "at any point of a game, `resume` shows all that I'm owed, or says how much is missing" {
  families: List<Name> = ["Alder", "Birch", "Cedar", "Dahl"]
  var luck = random.new(each(0..6)), state = State(), recaps = Set<Recap>()
  code = state.open_room(Moment.epoch())
  var witness = Witness { state, code }

  // Birch gives up a seat, and takes a new one later.
  for family in families[..2] { witness.seat(family) }
  witness.give("Birch", :leave)
  for family in families[1..] {
    for _ in 0..luck.below(30) { witness.give("Alder", :say("Anyone?")) }
    witness.seat(family)
    recaps.add(witness.expect_recap(family))
  }

  witness.give("Alder", :start)
  while witness.state.room(code).game?.phase != Phase.over {
    family = families[luck.below(families.size)]
    witness.give(family, random_command(witness.state, code, family, edit luck))
    if luck.below(100) == 0 {
      for n in 0..460 + luck.below(60) { witness.give(family, :say("{n}")) }
    }

    for reader in families { recaps.add(witness.expect_recap(reader)) }
  }

  expect recaps.size == Recap.all.size
}

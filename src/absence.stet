// Families that are away or on autoplay, and the moves that are made for them.
part of game

// ## Going away and coming back

// Nobody waits for a family that's away.
pub fn Game.make_away(edit self, families: [Name], edit turn: Turn) {
  claim if (old self).is_in_order() {
    follows_wills(old self, self) and keeps_wills(old self, self)
  }

  // Just the named families go, however many steps are then settled, and autoplay is unchanged.
  claim every at, was in old @families {
    @families[at].is_away == (was.is_away or families.has(was.name))
      and @families[at].is_on_autoplay == was.is_on_autoplay
  }

  for edit family in @families {
    if families.has(family.name) { family.go_away(edit turn) }
  }

  @advance(edit turn)
}

fn Family.go_away(edit self, edit turn: Turn) {
  claim self == Family { ..old self, is_away: true }

  if @is_away { return }
  @is_away = true
  turn.announce("The {@name} family is away.")
}

// Gives the family back to its person, whether it was only away or on autoplay.
pub fn Game.return_control(edit self, family: Name, edit turn: Turn) {
  claim if (old self).is_in_order() {
    follows_wills(old self, self) and keeps_wills(old self, self)
  }

  // Just this family comes back, however many steps are then settled, and its autoplay ends.
  claim every at, was in old @families {
    @families[at].is_away == (was.is_away and was.name != family)
      and @families[at].is_on_autoplay == (was.is_on_autoplay and was.name != family)
  }

  for edit own in @families {
    if own.name == family { own.regain_control(edit turn) }
  }

  @advance(edit turn)
}

fn Family.regain_control(edit self, edit turn: Turn) {
  claim self == Family { ..old self, is_away: false, is_on_autoplay: false }

  if not @is_away { return }
  self = Family { ..self, is_away: false, is_on_autoplay: false }
  turn.announce("The {@name} family is back.")
}

// Makes the family away, and has the computer play it until it's back.
pub fn Game.start_autoplay(edit self, family: Name, edit turn: Turn) {
  claim if succeeds and (old self).is_in_order() {
    follows_wills(old self, self) and keeps_wills(old self, self)
  }

  // Just this family is handed over, however many steps are then settled.
  claim if succeeds {
    every at, was in old @families {
      now = @families[at]
      if was.name == family {
        now.is_on_autoplay or not (old self).is_in_order()
      } else {
        now.is_away == was.is_away and now.is_on_autoplay == was.is_on_autoplay
      }
    }
  }

  if @phase is :over { fail Refusal("the game is over.") }
  @family(family).hand_to_computer(edit turn)
  @advance(edit turn)
}

fn Family.hand_to_computer(edit self, edit turn: Turn) {
  if @is_on_autoplay { fail Refusal("the computer is already playing for you.") }
  self = Family { ..self, is_away: true, is_on_autoplay: true }
  turn.announce("The computer plays for the {@name} family.")
}

// ## Moving for absent families

// Makes the choices that are left in this step, family by family in seat order.
fn Game.play_for_absent(edit self, edit turn: Turn) {
  claim carries_on(old self, self) and has_same_step(old self, self)
  claim only_autoplay_spends(old self, self) and only_autoplay_plans(old self, self)
  claim if (old self).is_in_order() { only_autoplay_works(old self, self) }
  claim if old @phase is :over { identical(self, old self) }

  // Each family gets its own seat's lots, whatever was drawn or thrown before.
  claim before computer.moves(_, family, lots) {
    any seat, own in old @families { own.name == family and lots == (old turn).lots(seat) }
  }

  for seat, family in @family_names() {
    invariant carries_on(old self, self) and has_same_step(old self, self)
    invariant only_autoplay_spends(old self, self) and only_autoplay_plans(old self, self)
    invariant if (old self).is_in_order() { only_autoplay_works(old self, self) }

    if @must_choose(family) { @play_for(family, turn.lots(seat), edit turn) }
  }
}

fn Game.play_for(edit self, family: Name, lots: random.Rng, edit turn: Turn) {
  proved require @must_choose(family)
  claim carries_on(old self, self) and has_same_step(old self, self)
  claim only_autoplay_spends(old self, self) and only_autoplay_plans(old self, self)
  claim if (old self).is_in_order() { only_autoplay_works(old self, self) }

  moves: List<Move> = if @family(family).is_on_autoplay {
    computer.moves(self, family, lots)
  } else {
    [@cautious_move(family)]
  }

  for move in moves {
    invariant carries_on(old self, self) and has_same_step(old self, self)
    invariant only_autoplay_spends(old self, self) and only_autoplay_plans(old self, self)

    @move_for(family, move, edit turn)
  }
}

// The reply is dropped, since it would tell of a will or a courtship.
fn Game.move_for(edit self, family: Name, move: Move, edit turn: Turn) {
  proved require move is not :job(:build(..)) | :undo
  proved require @autoplays(family) or move is :enter(..) | :rest | :roll(_) | :seal
  claim carries_on(old self, self) and has_same_step(old self, self)
  claim only_autoplay_spends(old self, self)
  claim if (old self).is_in_order() { only_autoplay_works(old self, self) }
  claim every other: Name {
    (was, now) = ((old self).plans_of(other), @plans_of(other))
    (now.is_sealed or not was.is_sealed)
      and (now.courtship == was.courtship or (other == family and move is :court(_)))
      and every sled: Name {
        now.heirs_to(sled) == was.heirs_to(sled)
          or (other == family and move is :will(named, _) and named == sled)
      }
  }

  _ = @make_move(family, move, edit turn) catch refusal {
    panic("a move for an absent family was refused: {refusal.reason}")
  }
}

// What's played for a family that's away, unless it's on autoplay.
fn Game.cautious_move(self, family: Name) -> Move {
  match @phase {
    :workshop(_) => if @soundest_sled(family) is none { :rest } else { :enter(none, none) }
    :race(_) => :roll(2)
    :wills(_) => :seal
    :over => panic("nobody has to choose once the game is over")
  }
}

// ## Terms for the claims above

spec fn Game.autoplays(self, name: Name) -> Bool {
  any family in @families { family.name == name and family.is_on_autoplay }
}

spec fn has_same_step(earlier: Game, later: Game) -> Bool {
  identical(later, Game {
    ..earlier,
    families: later.families,
    sleds: later.sleds,
    phase: later.phase,
  })
    and (later.phase is :wills(_)) == (earlier.phase is :wills(_))
    and (later.phase is :over) == (earlier.phase is :over)
}

// No family has changed, but for the coins of those on autoplay.
spec fn only_autoplay_spends(earlier: Game, later: Game) -> Bool {
  later.families.size == earlier.families.size and every at, was in earlier.families {
    now = later.families[at]
    now == Family { ..was, coins: now.coins }
      and (now.coins == was.coins or earlier.autoplays(was.name))
  }
}

// No sled has changed, but for jobs on those of families on autoplay.
spec fn only_autoplay_works(earlier: Game, later: Game) -> Bool {
  later.sleds.size == earlier.sleds.size and every at, was in earlier.sleds {
    now = later.sleds[at]
    now == was
      or (earlier.phase is not :wills(_)
        and earlier.autoplays(was.keeper.family())
        and (now.keeper == was.keeper or is_fetched(was, now)))
  }
}

// No will or courtship has changed, but for blanks in the unsealed plans of families on autoplay.
spec fn only_autoplay_plans(earlier: Game, later: Game) -> Bool {
  every family: Name {
    (was, now) = (earlier.plans_of(family), later.plans_of(family))
    is_open = earlier.autoplays(family) and not was.is_sealed
    (now.is_sealed or not was.is_sealed)
      and (now.courtship == was.courtship or (is_open and was.courtship is none))
      and every sled: Name {
        now.heirs_to(sled) == was.heirs_to(sled) or (is_open and was.heirs_to(sled).is_empty())
      }
  }
}

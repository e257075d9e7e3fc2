// What has to be true of a game after every command. The store saves nothing that fails these.
import ./game { Game, keeps_sleds }
import ./sleds { Sled }

// No sled is listed twice, and each is with someone who lives in the family that it counts for, or
// in a real family's attic.
pub fn has_each_sled_in_one_place(game: Game) -> Bool {
  claim if game.is_in_order() { result }

  Set.of(game.sleds.map(sled => sled.name)).size == game.sleds.size
    and game.sleds.all(sled => has_real_keeper(game, sled))
}

fn has_real_keeper(game: Game, sled: Sled) -> Bool {
  match sled.keeper {
    :owner(name, family) => game.tree.find(name)?.family == family
    :attic(family) => game.family_names().has(family)
  }
}

// Every sled is still there, with all of its story.
pub fn keeps_every_story(earlier: Game, later: Game) -> Bool {
  claim if keeps_sleds(earlier, later) { result }

  earlier.sleds.all(was => later.sleds.any(now => sleds.continues(was, now)))
}

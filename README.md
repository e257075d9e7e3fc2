# The Family Sled

A dice game for three to five players, served over TCP. Each guides a family through four
generations of winter races, and mends, swaps and bequeaths sleds that remember every owner. Wills
are secret, and a rival who guesses your heir can marry the sled away. The game ends with the life
story of every sled.

## Running it

    stet build
    tmp/main --listen 127.0.0.1:7000 --data data

Games are saved in the `--data` folder, and carry on after a restart. Players connect with any
line-by-line client, such as `nc 127.0.0.1 7000`. Nothing is encrypted, so play on a network that
you trust, or through a tunnel.

## Playing

One player types `new Alder`, and is given a table's code. The others type `join CODE Birch` and
so on, and then anyone types `start`. Each player is also given a secret `resume` line, which gets
their seat back on a new connection. `rules` explains the whole game, and `help` lists the commands.

Everyone chooses at the same time. A line that starts with `>` asks for your choice:

| When | Type, for example | To |
|-|-|-|
| Before a race | `mend Comet left`, `swap Comet Gale back` | spend coins on your sleds |
| | `race` | take your least worn sled to the hill |
| On each of its three stretches | `roll 3` | throw three dice, and spill if they beat the hill's limit |
| After every third winter but the last | `will Comet Finn Greta` | name the sled's heirs, in order |
| | `court Ada 2` | propose to a rival's Ada, with a gift of two coins |
| | `seal` | make your plans final |

Races win ribbons. A sled scores for its owners, and for the original parts that it has raced on
and kept. If someone stops answering, `hurry` lets the game go on without them.

## What's proved

- Given the people's ages and how closely each is related, a sled goes to the first heir in its
  will who is small enough to ride. If there's none, it goes to the nearest young relative, the
  elder in a tie. It goes to an attic only if there's no young relative. Working out those ages and
  relations, finding the will and handing the sled over are only tested.
- Swapping a part moves it with its wear and its origin, and changes no other part. That the `swap`
  command picks the right sleds is only tested.
- Whoever has a sled is in its story, and nothing that a sled can do changes or drops what's
  already there. Printing the story is only tested.
- A throw is a spill exactly when it's over the limit, and a spill gains nothing.

Two rules are checked on every save, and a move that would break one isn't saved: every sled has
exactly one owner or sits in one attic, and no sled is lost from a game or forgets its story.

The rest is only tested. That includes scoring, weddings, that wills and courtships stay secret,
that nobody can play another's family, and that an answered move survives a crash or a power cut.
The tests play whole games at random, and test/play.py plays 24 at once against the built server.

## The code

Everything is in src/. The game's rules never wait, and are given their dice.

| Files | What's there |
|-|-|
| sleds, people, inheritance, hills | one sled, the family tree, who inherits, and one throw |
| game, with its parts workshop, racing, wills and weddings | a game's state, and each move |
| scoring, stories, views, help | points, and what players read |
| rooms, state, audit | seats, the saved tables, and the rules on every save |
| protocol, sessions, talk, main | parsing, connections and startup |

# Notes

## Open questions about the spec
- **Who is an "eligible" heir?** Here it's anyone who is still small enough to ride (12 or under)
  when the will is read, in any family. A child may inherit several sleds.
- **Which way does age break a tie?** Here the elder wins. Between two of the same age, it's the
  one who was entered in the family tree first.
- **Who is the "nearest" relative?** Here it's counted in steps between parent and child, through
  a shared ancestor: a child is 1, a niece 3, a cousin's child 5. In-laws aren't relatives.
- **What if there's no young relative?** Here the sled goes to the attic of its owner's family.

## Rules that must always hold
1. My sled goes to the first eligible heir in my will. If there's none, it goes to the nearest
   young relative, the elder in a tie. It never goes to someone who is too big to ride it.
2. Every sled has exactly one owner or sits in one attic. No sled is ever lost or doubled.
3. A part keeps its wear when it's moved between sleds.
4. A sled remembers every owner. Nothing in its story is ever changed or dropped.
5. Nobody else sees my will, or whom I'm courting, until the wills are read.
6. Only I can play my family, spend its coins or touch its sleds.
7. A move that the server has answered is never lost, even if the server crashes.

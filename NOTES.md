# Notes

## Open questions
- **Does shutting a gate bring the animals back?** SPEC.md doesn't say, and we take the safe reading:
  it doesn't. A group could be anywhere that it has been able to reach since it was last seen, until
  somebody reports where it is. So if the bull can reach the road already, there's no plan that
  begins by shutting his gate. The service says to shut it, find him and ask again.
- **Which groups must be kept apart?** We keep every group from every other, unless the map says that
  the two may mix. A pair that a parent forgets is then safe.
- **Does a report go stale?** We believe one until the next, however old it is, and show when it was
  made.
- **One farm or many?** One. Everyone who can sign in belongs to it.

## What must always hold
1. After every single step of a plan, no group can reach the road.
2. After every single step of a plan, no group can reach a group that it must be kept from.
3. A two-way swing gate is always in exactly one position. It never shuts both of its ways.
4. A gate whose position is unknown is assumed to let animals through.
5. No place that a group could have wandered to is left off its list.
6. A plan ends with the way to the shed known to be open. If there's no plan, we're told why, and
   moving the groups that are named is enough to get one.
7. Only a parent changes the map, and nobody's report is lost.

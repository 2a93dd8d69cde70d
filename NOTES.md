# Notes

## Open questions
- **Does shutting a gate bring the animals back?** SPEC.md doesn't say, and we take the safe reading:
  it doesn't. A group could be anywhere that it has been able to reach since it was last seen, until
  somebody reports where it is. So if the bull can reach the road already, there's no plan that
  begins by shutting his gate. The service says to shut it, find him and ask again.
- **Which groups must be kept apart?** We keep every group from every other, unless the map says that
  the two may mix. A pair that a parent forgets is then safe.
- **Does a report go stale?** We believe one until the next, however old it is, and show when it was
  made.
- **May a herd be walked by hand to a place whose road gate isn't known to be shut?** We don't advise
  it. If the herd has to be walked all the way to such a place, the answer is `shut_first`, with the
  steps that shut it off. The alternative is to leave the gate open for them to come in by.
- **Should a report say which map it was made from?** It doesn't, so it's read by the map that's there
  when it arrives. If a parent has just swapped a swing gate's `left` and `right`, it's read the wrong
  way around. The alternative is to send the map's `version`, and refuse a report from an older one.
- **When a parent's access ends, what of the tokens that they handed out?** Those still work, though
  that parent has seen them, and `GET /people` doesn't show who added whom or who still has a token.
  The alternative is to end them too, which would lock out honest helpers.
- **One farm or many?** One. Everyone who can sign in belongs to it.

## What must always hold
1. After every single step of a plan, no group can reach the road.
2. After every single step of a plan, no group can reach a group that it must be kept from.
3. A two-way swing gate is always in exactly one position. It never shuts both of its ways.
4. A gate whose position is unknown is assumed to let animals through.
5. No place that a group could have wandered to is left off its list.
6. A plan ends with the way to the shed known to be open. If there's no plan, we're told why, and
   there is one once the groups that are named are out of the way.
7. Only a parent changes the map, and nobody's report is lost.
8. Nothing is saved for somebody once their token has been ended, even by a request that's under way.

## Other rules
- A report is never refused for showing a danger. It's saved whole, or refused whole if it has a name
  that isn't on the map, a position that doesn't suit its gate, or the same group twice.
- Reports count in the order that they arrive. A swing gate moves in an instant.
- A group that has never been seen could be anywhere, and there's no plan for anybody until it's found.
- Two groups can reach each other if there's any place where both could be.
- On a new map, a gate keeps its position only if its name and its ways are written just as before. A
  group has to be found again if it's renamed, or if a place where it could be is renamed or removed.
- A plan shuts gates first, then moves swing gates, and then opens gates from the far end back.
- A plan prefers a route with few gates to open, and may pass through paddocks.
  No step can be left out, but another plan may be shorter. It leaves a harmless side gate open.
- An unknown gate on the route gets a step to open it.
- If any of several groups could be the one to move, the one that's last on the map is named.
- `move_first` doesn't say where to put a group, or which gates to open along `walk_route`.
- `walk_to` is the first place on the shortest way from which the gates can do the rest. `walk_route`
  takes to the road only if the map has no other way there, even if that means moving a group.
- Asking for a plan changes nothing, and a plan isn't updated if somebody then reports a gate.
- A name has 1 to 60 printable characters, and is matched exactly, including its case.
- If the database is edited by hand so that its gates and groups don't fit together, every request that
  loads them gets a 500 until the rows are mended. That includes `PUT /map`.
- `GET /healthz` says that the server is up, and doesn't ask the database.

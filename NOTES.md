# Notes

## What must always hold
1. After every single step that we give, no group can reach the road or a group that it must be kept
   from, wherever its stragglers are. That goes for a plan and for a leg, including the steps that shut
   a group in and a turn that's made to clear the way.
2. A two-way swing gate is always in exactly one position. It never shuts both of its ways.
3. A gate whose position is unknown is assumed to let animals through.
4. No place that a group could have wandered to is left off its list.
5. A plan ends with the way to the shed known to be open. If there's no plan, we're told why, and
   there is one once the groups that are named are out of the way.
6. We're never sent by hand through a place that could be open to the road without being told so.
7. Once a leg's `report` is sent, its group could be in exactly its `pen`. Anywhere else that one of
   its animals could be is in `sweep`.
8. An earlier leg never sends a group anywhere but where it was seen or a holding paddock.
9. `no_room` means that there are no legs, with one exception. A leg may turn a swing gate that's away
   from its pen, but such turns are tried only for a short while, and the answer is then `no_room`.
10. Nobody's report is lost. It's saved whole or refused whole, and that includes its round.
11. A round (`all_shut`) does just what listing the gates that it shut, one by one, would have done.
12. Only a parent changes the map.
13. Nothing is saved for somebody once their token has been ended, even by a request that's under way.

## Other rules

### People and maps
- There's one farm, and everyone who can sign in belongs to it.
- When a parent's access ends, the tokens that they handed out still work.
- A name has 1 to 60 printable characters, and is matched exactly, including its case.
- A map's `holding` lists only paddocks, each once.
- On a new map, a gate keeps its position only if its name and its ways are written just as before. A
  group has to be found again if it's renamed, or if a place where it could be is renamed or removed.
  No other change loses a position or a sighting.

### Reports
- Reports count in the order that they arrive, and each is read by the map that's there at that time.
- A report is believed until the next, however old it is. A swing gate moves in an instant.
- A report is refused if it has a name that isn't on the map, a position that doesn't suit its gate, or
  the same group twice. It's never refused for showing a danger.
- `all_shut` is `true`, `false` or left out. Anything else is refused, including `null`.
- A group that has never been seen could be anywhere, and there's no plan for anybody until it's found.
- Two groups can reach each other if there's any place where both could be.

### Plans
- Asking for a plan or for legs changes nothing, and neither is updated if somebody then reports a gate.
- If the bull can reach the road already, no plan begins by shutting his gate. We say to shut it, find
  him and ask again.
- A plan prefers a route with few gates to open, and may pass through paddocks. An unknown gate on the
  route gets a step to open it.
- A plan shuts gates first, then moves swing gates, and then opens gates from the far end back.
- No step can be left out, but another plan may be shorter. A harmless side gate is left open.
- If any of several groups could be the one to move, the one that's last on the map is named.
- `move_first` doesn't say where to put a group, or which gates to open along `walk_route`.

### Walks by hand
- `walk_to` is the first place on the shortest way from which the gates can do the rest. `walk_route`
  takes to the road only if the map has no other way there, even if that means moving a group.
- If that way names a group, we take the shortest way that keeps clear of every group instead. If no place
  on it will do, `walk_to` is the nearest other place that will, or else it's `shut_first` with no groups.
- A herd is never sent by hand to a place that isn't known to be shut off from the road. If it has to be
  walked all the way to such a place, the answer is `shut_first`.
- `open_to_road` is left out unless there's a `walk_to`.

### Legs
- A leg has the steps and the route that `GET /plan` would give once the earlier legs had been reported.
  Its `report` never has `all_shut` in it, and the same farm always gets the same legs.
- Any group may have one earlier leg, and no more, and no leg can be left out. A group stays where it was
  seen if that serves, and otherwise goes to the first holding paddock that does.
- Legs move as few groups as they can, even if more have to be shut in where they are. Then we take the
  fewest legs, and only then the best holding paddocks. So nobody gets a leg just to free a better
  paddock, when a worse one is ready.
- When paddocks are chosen leg by leg and two groups could take the same one, the group that's first on
  the map does.
- A leg of more than 1,500 steps gets `too_tangled`, since its report would be refused.
- A group counts as gone from its `sweep` only when its whole leg is done.
- `shut_behind` shuts every plain gate by which the group could leave, and then turns each swing gate
  that can safely make the pen smaller by itself. No step can be left out.
- A pen is smaller if it has fewer places, even if some of them are new. Two swing gates that only make
  it smaller together aren't turned, and `pen` then shows the larger pen.
- Only if there would otherwise be no legs, an earlier leg may turn one swing gate that leaves its pen no
  smaller, or leave out a turn that would make it smaller. It takes the smallest pen that clears the way.
  If all that helps is a plain gate that such a turn would have us shut, that's shut and the turn left out.
  The last leg never does any of this.
- A gate is away from a pen unless it's open within it, and is turned only if nothing else will do. For
  rule 9, a turn also counts as away from the pen if it keeps nobody out of anywhere until a later leg.

### The server
- If the database is edited by hand so that its gates and groups don't fit together, every request that
  loads them gets a 500 until the rows are mended. That includes `PUT /map`.
- `GET /healthz` says that the server is up, and doesn't ask the database.

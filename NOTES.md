# Notes

## Open questions
- **May a leg turn a swing gate that's nowhere near its pen?** The ticket speaks of the bull's own gate,
  but its rule doesn't say which. Such a turn now and then helps a later leg, but a large farm has far
  too many to try. So rule 17 covers the turns of a group's own gates, meaning those that are open
  within its pen, that keep some animal out of some place. We then look for others for a short while, and
  give those legs if we find them. The alternative is `too_tangled` whenever that last look is cut
  short, which would replace `no_room` on about one drawn dairy in 1,000.

## What must always hold
1. After every single step of a plan, no group can reach the road.
2. After every single step of a plan, no group can reach a group that it must be kept from.
3. A two-way swing gate is always in exactly one position. It never shuts both of its ways.
4. A gate whose position is unknown is assumed to let animals through.
5. No place that a group could have wandered to is left off its list.
6. A plan ends with the way to the shed known to be open. If there's no plan, we're told why, and
   there is one once the groups that are named are out of the way.
7. Only a parent changes the map, and nobody's report is lost.
8. Nothing is saved for somebody once their token has been ended, even by a request that's under way.
9. After every single step of every leg, shutting behind included, no group can reach the road or a
   group that it must be kept from.
10. Once a leg's `report` is sent, its group could be in exactly its `pen`. Anywhere else that one of
    its animals could be is in `sweep`.
11. An earlier leg never sends a group anywhere but where it was seen or a holding paddock.
12. A round (`all_shut`) does just what listing the gates that it shut, one by one, would have done.
13. If any part of a report is refused, its round isn't saved either.
14. A report with no round means just what it did before there were rounds.
15. We're never sent by hand through a place that could be open to the road without being told so.
16. A turn that's made to clear the way is as safe as every other step, wherever the stragglers are.
17. `no_room` means that there are no legs, and not that some were missed.

## Other rules
- Shutting a gate doesn't bring animals back. A group could be anywhere that it has been able to reach
  since it was last seen, until somebody reports where it is. So if the bull can reach the road already,
  no plan begins by shutting his gate. We say to shut it, find him and ask again.
- Every group is kept from every other, unless the map says that the two may mix.
- A report is believed until the next, however old it is, and we show when it was made.
- A herd is never sent by hand to a place that isn't known to be shut off from the road. If it has to be
  walked all the way to such a place, the answer is `shut_first`.
- A report doesn't say which map it was made from. It's read by the map that's there when it arrives.
- When a parent's access ends, the tokens that they handed out still work.
- There's one farm, and everyone who can sign in belongs to it.
- A report is never refused for showing a danger. It's saved whole, or refused whole if it has a name
  that isn't on the map, a position that doesn't suit its gate, or the same group twice.
- An entry that moves an earlier entry's gate again doesn't count toward a report's 500 gates, but does
  toward its 1,500 entries. A leg of more than 1,500 steps gets `too_tangled`.
- A round shuts every plain gate on the map that's there when it arrives, and gives each the report's
  sender and time, even if it was closed already. It comes before `gates`, and counts toward neither limit.
- A round leaves a swing gate alone. It keeps its position, its sender and its time, and an unknown one
  stays unknown. Whoever turns one on the way round has to list it in `gates`.
- `all_shut` is `true`, `false` or left out. Anything else is refused, including `null`.
- Reports count in the order that they arrive. A swing gate moves in an instant.
- A group that has never been seen could be anywhere, and there's no plan for anybody until it's found.
- Two groups can reach each other if there's any place where both could be.
- On a new map, a gate keeps its position only if its name and its ways are written just as before. A
  group has to be found again if it's renamed, or if a place where it could be is renamed or removed.
- A plan shuts gates first, then moves swing gates, and then opens gates from the far end back.
- A plan prefers a route with few gates to open, and may pass through paddocks.
  No step can be left out, but another plan may be shorter. It leaves a harmless side gate open.
- An unknown gate on the route gets a step to open it.
- If any of several groups could be the one to move, the one that's last on the map is named.
- `move_first` doesn't say where to put a group, or which gates to open along `walk_route`.
- `walk_to` is the first place on the shortest way from which the gates can do the rest. `walk_route`
  takes to the road only if the map has no other way there, even if that means moving a group.
- If that way names a group, we take the shortest way that keeps clear of every group instead. If no place
  on it will do, `walk_to` is the nearest other place that will, or else it's `shut_first` with no groups.
- `open_to_road` is left out unless there's a `walk_to`. It changes neither the outcome nor the walk.
- Asking for a plan or for legs changes nothing, and neither is updated if somebody then reports a gate.
- A map's `holding` lists only paddocks, each once. Changing it loses no position or sighting.
- A leg has the steps and the route that `GET /plan` would give once the earlier legs had been reported.
- A group counts as gone from its `sweep` only when its whole leg is done.
- `shut_behind` shuts every plain gate by which the group could leave, and then turns each swing gate
  that can safely make the pen smaller by itself. No step can be left out.
- A pen is smaller if it has fewer places, even if some of them are new. Two swing gates that only make
  it smaller together aren't turned, and `pen` then shows the larger pen.
- Only if there would otherwise be no legs, an earlier leg may turn one swing gate that leaves its pen no
  smaller, or leave out a turn that would make it smaller. It takes the smallest pen that clears the way.
  A gate that isn't the group's own is turned only if nothing else will do. The last leg never does this.
  If all that helps is a plain gate that such a turn would have us shut, that's shut and the turn left out.
- Legs move as few groups as they can, even if more have to be shut in where they are. Then we take the
  fewest legs, and only then the best holding paddocks. So nobody gets a leg just to free a better
  paddock, when a worse one is ready. README.md has the rule for when there are too many to compare.
  Under it, if two groups could take the same paddock, the one that's first on the map does.
- A leg's `report` never has `all_shut` in it.
- Any group may have one earlier leg, and no more, and no leg can be left out. A group stays where it was
  seen if that serves, and otherwise goes to the first holding paddock that does.
- The same farm always gets the same legs.
- A name has 1 to 60 printable characters, and is matched exactly, including its case.
- If the database is edited by hand so that its gates and groups don't fit together, every request that
  loads them gets a 500 until the rows are mended. That includes `PUT /map`.
- `GET /healthz` says that the server is up, and doesn't ask the database.

# Gates Before Milking

An HTTP service that follows a dairy farm's lanes and open gates to see where each herd could wander,
and orders the gate changes for morning milking. A parent draws the map, and whoever does the chores
reports the gates and the animals. The service then lists the gates to swing, or says which group has
to be moved first. It can also plan the whole morning in legs, which move those groups out of the way
and shut each one in.

## Running it

`stet build` writes tmp/main. It needs an empty database on Postgres 14 or later, and makes its own
tables. `ADMIN_TOKEN` signs in the first parent. `HOST` and `PORT` default to 127.0.0.1 and 8080.

    export ADMIN_TOKEN=$(openssl rand -hex 16)
    DATABASE_URL=postgres://farm@localhost/farm tmp/main

To try it on a development database, run `kit/bin/with-database tmp/main` instead.

## A morning

    farm() { path=$1; shift; curl -s "127.0.0.1:8080$path" -H "Authorization: Bearer $ADMIN_TOKEN" "$@"; }

    farm /map -X PUT --json '{"version": 0, "map": {
      "places": [{"name": "Top", "kind": "paddock"}, {"name": "Bull pen", "kind": "paddock"},
                 {"name": "Lane", "kind": "lane"}, {"name": "Race", "kind": "lane"},
                 {"name": "Back lane", "kind": "lane"}, {"name": "Shed", "kind": "shed"},
                 {"name": "Spare", "kind": "paddock"}, {"name": "Road", "kind": "road"}],
      "gates": [{"kind": "plain", "name": "top gate", "between": ["Top", "Lane"]},
                {"kind": "plain", "name": "bull gate", "between": ["Bull pen", "Back lane"]},
                {"kind": "plain", "name": "spare gate", "between": ["Spare", "Lane"]},
                {"kind": "plain", "name": "road gate", "between": ["Lane", "Road"]},
                {"kind": "swing", "name": "fork", "left": ["Lane", "Race"], "right": ["Lane", "Back lane"]}],
      "gaps": [["Race", "Shed"]],
      "groups": ["cows", "bull"],
      "holding": ["Spare"]}}'

    farm /reports --json '{
      "gates": [{"gate": "top gate", "position": "closed"}, {"gate": "bull gate", "position": "closed"},
                {"gate": "spare gate", "position": "closed"}, {"gate": "fork", "position": "right_open"}],
      "groups": [{"group": "cows", "place": "Top"}, {"group": "bull", "place": "Bull pen"}]}'

    farm '/plan?group=cows'

Nobody has reported the road gate, so the plan begins there:

    {"outcome": "go", "say": "Do these in order, and the way is open for cows from Top to Shed.",
     "steps": [
       {"gate": "road gate", "position": "closed", "say": "Shut road gate."},
       {"gate": "fork", "position": "left_open",
        "say": "Swing fork so that Lane opens to Race, and Lane is shut off from Back lane."},
       {"gate": "top gate", "position": "open", "say": "Open top gate."}],
     "route": ["Top", "Lane", "Race", "Shed"], "could_stray_to": []}

Report each gate as you move it. Shutting a gate doesn't bring animals back, so a group could be
anywhere that it has been able to reach, until somebody reports where it is.

## A morning in legs

Suppose instead that the bull has been found in the lane. `GET /plan` would only say to move him first.

    farm /reports --json '{"gates": [{"gate": "road gate", "position": "closed"}],
                           "groups": [{"group": "bull", "place": "Lane"}]}'

    farm '/moves?group=cows'

He goes to the holding paddock, and then the cows come down:

    {"outcome": "go",
     "say": "Do these 2 legs in order, and send each one's report before the next. That brings cows from Top to Shed.",
     "legs": [
       {"group": "bull",
        "say": "Take bull from Lane to Spare. Shut them in, so that they have just Spare. Then look for stragglers in Lane and Back lane, and put any with the rest.",
        "steps": [{"gate": "spare gate", "position": "open", "say": "Open spare gate."}],
        "route": ["Lane", "Spare"],
        "shut_behind": [{"gate": "spare gate", "position": "closed", "say": "Shut spare gate."}],
        "pen": ["Spare"], "sweep": ["Lane", "Back lane"],
        "report": {"gates": [{"gate": "spare gate", "position": "open"}, {"gate": "spare gate", "position": "closed"}],
                   "groups": [{"group": "bull", "place": "Spare"}]}},
       {"group": "cows",
        "say": "Take cows from Top to Shed. Shut them in, so that they have just Race and Shed. Then look for stragglers in Top, Lane and Back lane, and put any with the rest.",
        "steps": [{"gate": "fork", "position": "left_open", "say": "Swing fork so that Lane opens to Race, …"},
                  {"gate": "top gate", "position": "open", "say": "Open top gate."}],
        "route": ["Top", "Lane", "Race", "Shed"],
        "shut_behind": [{"gate": "fork", "position": "right_open", "say": "Swing fork so that Lane opens to Back lane, …"}],
        "pen": ["Race", "Shed"], "sweep": ["Top", "Lane", "Back lane"],
        "report": {"gates": […], "groups": [{"group": "cows", "place": "Shed"}]}}]}

For each leg, do its `steps` and take the group along its `route`. Once they've arrived, do
`shut_behind`, which leaves them the places in `pen`. Check the places in `sweep` for stragglers. Only
then send its `report` to `POST /reports`, just as it stands, and begin the next leg.

## Going round afterward

Those legs left the top gate open, so the next one would have to sweep Top too. Once somebody has been
round and shut the gates, one report says so:

    farm /reports --json '{"all_shut": true}'

`GET /gates` now shows every plain gate as `closed`, with that report's sender and time. A swing gate
can't be shut, so the fork stays as it was last reported. If you turned one, or left a gate open on
purpose, list it. The round comes first, then `gates`, and then `groups`:

    farm /reports --json '{"all_shut": true,
      "gates": [{"gate": "fork", "position": "left_open"}, {"gate": "top gate", "position": "open"}],
      "groups": [{"group": "cows", "place": "Top"}]}'

## Routes

Each takes a bearer token, apart from `GET /healthz`. A write may have an `idempotency-key` header, so
that it's safe to send again.

| Route | Who | What it does |
|-|-|-|
| `POST /people` | a parent | Takes a `name` and a `role` (`parent` or `helper`), and returns an `id` and a `token` |
| `GET /people` | a parent | Lists them |
| `DELETE /people/:id/token` | a parent | Ends their access |
| `PUT /map` | a parent | Replaces the map, unless it has changed since `version` |
| `GET /map` | everyone | Returns the map and its `version` |
| `POST /reports` | everyone | Takes `all_shut` for a round, then `gates`, in the order that they were moved, and `groups`, as they were after that |
| `GET /gates` | everyone | Gives each gate's position, and who reported it when |
| `GET /groups` | everyone | Gives everywhere that each group could be, the gates it could pass, and its dangers |
| `GET /plan?group=…&to=…` | everyone | Plans a move. `to` can be left out if the map has just one shed |
| `GET /moves?group=…&to=…` | everyone | Plans the same move in `legs`, which clear the way first and shut each group in |

- A **plain** gate is `open` or `closed`. A **swing** gate closes one way by opening another, and is
  `left_open` or `right_open`. Either can be `unknown`. A **gap** is a way with no gate.
- Every group is kept from every other, unless the map lists the pair, as in
  `"may_mix": [["cows", "calves"]]`.
- If some of a group are elsewhere, add their places to its report, as in `"strays": ["Lane"]`.
- A map's `holding` lists the paddocks where a group may be put for a while, best first.
- A map can have 300 places, 500 gates, 500 gaps and 64 groups. A report can have 500 gates, and may
  move them again, up to 1,500 moves in all. A round counts toward neither.

| A plan's `outcome` | Means |
|-|-|
| `go` | Do the `steps` in order. Afterward, look for stragglers in `could_stray_to` |
| `move_first` | The `groups` have to be moved before `route` can be opened. If there's a `walk_to`, the herd itself has to be taken that far by hand along `walk_route`, as when it has to cross the road. `open_to_road` then has the places on that walk from which an animal could get to the road as the gates stand, so shut them off or post somebody there first |
| `shut_first` | The herd has to be taken by hand, but the place may be open to the road. Do the `steps` and ask again. If there are `groups` instead, move them first |
| `in_danger` | The `groups` could reach the road or each other already |
| `find_first` | Nobody has reported where the `groups` are |
| `no_way` | Moving other groups won't help. The map has no way there, or no safe steps shut the place off from the road |
| `too_tangled` | The search gave up, so there may or may not be a plan |

`GET /moves` gives the same answer as `GET /plan`, unless that's `go`, or `move_first` with no `walk_to`.
Then it's `go` with `legs`, or `too_tangled`, or else `no_room`. That means that no legs can clear the
`groups` out of the way, so list another holding paddock or move them by hand.

`shut_behind` usually turns a swing gate only to make the pen smaller. Where that would leave no legs, each
earlier leg may also turn one that doesn't, if that's safe, as when the bull's gate swings from the lane
to an orchard. **If only several such turns in one leg would do, the answer is still `no_room`.** It may be
too if the gate isn't open within that leg's pen, or if turning it keeps nobody out of anywhere until a
later leg, since those turns are tried only for a short while.

`holding` may list every paddock. Legs move as few groups as they can, and then use the best paddocks
overall. If comparing them all would take too long, one rule chooses instead: **each leg in turn takes the
first paddock on `holding` that a group can get to and that leaves a way to finish.** If it's slow even to
tell whether fewer groups would do, more may then be moved.

## Where the searches may give up

Each search has a limit on its tries, so that the largest map is answered within 10 seconds. The answer
is then `too_tangled`, which is never taken to mean that there's no plan. It can happen:
- to `GET /plan`, and so to `GET /moves`, if many routes each fail for a reason of their own, as in
  a maze of swing gates, or of groups that may mix with the herd but not with each other.
- to `GET /moves`, if there are well over 8 groups in the way, or if nearly all of 8 have to move and
  the paddocks that they can get to are few or lie behind one another.
- to `GET /moves`, now and then, on a farm with many swing gates where the groups can't be shut out of the
  way as usual. Finding whether a turn would help takes longer with more groups and holding paddocks.

Two searches give up without saying so, because there's already an answer to give. One is for the rarer
turns that are described above, and the answer is then `no_room`. The other is for a walk that needs nobody
moved. The herd is then walked the whole way if it can be, and otherwise the groups are named.

## What's proved, and what's only tested

All of this is about the farm as it was drawn and last reported. "The rules" are the code that works out
where animals could be.

**Proved**, for any map and any reports:
- A gate whose position is unknown lets animals through, on both sides if it's a swing gate. A swing
  gate never shuts both of its ways, and shuts exactly one if its position is known.
- The rules work on just the map that was drawn. They have all of its gates, gaps and roads, and no
  others, and keep two groups apart unless it says that they may mix. Their holding paddocks are the
  ones that it lists, in order, and each is a paddock.
- Each gate's position always suits its kind. A group's list always has the place where it was seen,
  or every place if it hasn't been, and no animal can walk out of the places on it.
- Once a report has been read, the rules refuse it exactly when it has a name that isn't on the map, a
  position that doesn't suit its gate, or the same group twice.
- A round counts as listing each plain gate as `closed`, one by one, ahead of the report's `gates`.
  With `all_shut` false or left out, only the `gates` count.
- After a report, each gate is in the last position that was given for it, with that report's sender
  and time. The others are just as they were, even a swing gate after a round. A group that wasn't
  named loses no place, and gains exactly those that an animal could have walked to, before, between or
  after those moves. One that was named has exactly the places that can be walked to from where it and
  its strays were seen.
- On a new map, in any order, a gate keeps its position if it's written just as before, and is
  otherwise unknown. A group keeps its sighting and its places, and gains just those that it can now
  walk to. If it's new or one of its places has gone, it could be anywhere.
- A group is shown with exactly the places on its list, the groups that it's kept from and could meet,
  and whether it could reach the road.
- A request for a plan is answered from the state that was loaded, for the group and the place that it
  names. The answer is `find_first` exactly when a group hasn't been seen, and otherwise `in_danger`
  exactly when one could reach the road or a group that it's kept from. Each names just those groups.
  A request for legs is answered from the same things, and all this holds when it gives a plan's answer.
- Reports and new maps take the farm's lock before they load it. Only they, adding a person and ending
  a token write to the database, and every route that writes needs a parent, apart from `POST /reports`.
  Every write follows the lock and then a second check of its sender's token, in the same transaction.

**Checked on every call.** The search isn't proved, so its answer goes through a check, and one that
failed would be a 500 and never be shown. It's proved that these hold of any answer that's given:
- For `go`, take the `gate` and `position` of each step as shown. Before the first and after every one,
  no animal can reach the road or a place where a group that it's kept from could be. Each puts a real
  gate in one of its two positions, and the `route` ends up known to be open. Anywhere that the herd
  could end up is in `route` or `could_stray_to`.
- For `move_first`, there's such a plan along `route` once the `groups` are off the farm, and the herd
  has been taken to any `walk_to`. `walk_route` follows the map there from where the herd was seen,
  and has no place where a group that it's kept from could be, apart from those `groups`. Its
  `open_to_road` has exactly the places on it, in order and apart from roads, from which an animal could
  get to the road as the gates stand.
- For `shut_first`, the `steps` are as safe as those of `go`.
- For `legs`, take each on the farm as the earlier ones' reports leave it. Its `steps` and then its
  `shut_behind` are as safe as those of `go`, wherever the stragglers are, and its `steps` open its
  `route`. Its `report` has those gates in order, the group at its destination, and no round. The rules
  take that report, and the group could then be in exactly its `pen`. Anywhere else that one of its
  animals could have got to is in `sweep`.
- The last leg takes the group that was asked about to the place that was asked for. No group has two
  earlier legs, and each earlier leg ends where its group was seen or in a holding paddock.

**Work by hand isn't checked for safety,** beyond those rules for `walk_route`. That goes for moving the
`groups`, walking the herd and fetching stragglers. A walk may cross the road, and other animals may
follow through the gates that you open. `open_to_road` doesn't allow for the gates that you move on the
way, and a swing gate may open to the road as you turn it.

Each time that the saved farm is loaded, its positions and lists are checked against the third proved
rule. The database also refuses a position that doesn't suit its gate, and a group that can't be where
it was seen.

**Where the proofs stop.** They begin at a request that has been read and a state that has been loaded,
and end at a new state and a reply that's yet to be written as JSON. They don't say that a report's new
state is the one that's saved, and of the `groups` in an answer they cover only the names. They know
nothing of what SQL does. Nor do they say that there's ever a plan: always answering `no_way`,
`too_tangled` or an empty `shut_first` on a safe farm would satisfy them. So would always answering
`no_room`, naming groups that needn't move, or giving legs that shut nothing behind and have a large `pen`.

**Only tested:**
- That a plan is found whenever there is one, unless the search says that it gave up. It's compared
  with a model that tries every order of every step, on 30,000 small farms.
- That the searches don't give up on drawn dairies whose gates are mostly plain, with up to 120 paddocks,
  8 groups and 4 holding paddocks. Plans are tried on 1,000, and legs on 1,500. Nor do they on 1,000
  drawn races of up to 120 paddocks, which have a swing gate at every paddock, the cows and a bull. Nor
  does choosing paddocks leg by leg, on 500 dairies with plain gates, up to 120 paddocks, 8 groups and any
  `holding`. The whole search for legs is tried on 20 of that kind.
- That each group that's named has to move. If the herd has to be walked, that none is named when a walk
  to any place would leave them all where they are. When some do have to move, another walk may need fewer.
- That `no_way` is right, that `shut_first` does shut the place off, that no step of a plan can be left
  out, and the order of its steps.
- That legs are found whenever there are any, with none needless and in the best places, and that each
  has the steps that `GET /plan` would give. They're compared with a model that tries every order of
  every leg, on about 1,700 small farms where a group is in the way. Where it finds none, it tries each
  leg again with each turn of any one swing gate.
- That when paddocks are chosen leg by leg, as few groups move as otherwise on small farms, and that on
  those 500 dairies no leg is needless or could have a better paddock.
- That `shut_behind` leaves no plain gate to get out by, and has no needless step. That it leaves no safe
  turn that would make the pen smaller and makes no other, unless it has to clear the way, and then makes
  at most one other. That `sweep` has no place too many, and that it and `pen` are in order.
- That `GET /moves` passes on a plan's answer unchanged, and just when it should, and whom `no_room`
  names. That a holding paddock can't be listed twice.
- The words of every `say`. The running service is compared with a plain model (src/model.tests) over
  drawn maps, reports and restarts, and the model does what each step's words tell it to.
- By the same model: saving and loading, that a sensible map is accepted, `GET /gates`, `could_pass`,
  that `GET /groups` and each answer show the right details, that `walk_route` takes to the road only
  if it must, and that no place too many is in `could_stray_to`.
- That the lock works, including for reports that race with each other or with a new map, and reports
  that crash or are sent twice.
- That nothing of a refused report is saved, including its round. That `all_shut` has to be `true` or
  `false`, and isn't written in a leg's `report`.
- Who counts as a parent, that the second check refuses a token that has been ended, that a token is
  shown just once and its hash never, and that a helper can't tell who else has been given one.
- The size limits, and the largest maps. Most of their requests take under 0.4 s, and their slowest plan
  about 1.4 s. The search's limit counts tries and not time, and a map that was made to defeat it took
  4 s to get `too_tangled`. The search for legs has a limit of the same kind. On a machine about six times
  as fast, the slowest of 1,400 requests for legs on tangled maps of 300 places took 1.8 s.

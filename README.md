# Gates Before Milking

Before dawn, a farming family has to bring the cows to the shed while keeping them from the bull, the
heifers and the road. This HTTP service tells them which gates to move, and in what order.

A parent draws a map of the farm, and whoever does the chores reports the gates and the animals. The
service works out everywhere that each group could have wandered to. It then lists the gates to move, or
says which group has to be moved first. It can also plan the whole morning in legs, which take those
groups out of the way and shut each one in.

## Running it

From the top of the project, these commands build the service and start it in the background, on a
development database that's kept in data/. `ADMIN_TOKEN` signs in the first parent.

    stet build
    export ADMIN_TOKEN=$(openssl rand -hex 16)
    kit/bin/with-database tmp/main &
    until curl -s 127.0.0.1:8080/healthz; do sleep 1; done

On a real farm, run tmp/main by itself, with `DATABASE_URL` naming an empty database on Postgres 14 or
later, such as `postgres://farm@localhost/farm`. It makes its own tables. `HOST` and `PORT` default to
127.0.0.1 and 8080.

## A morning

Run these examples in order, in the same shell, on a new database. First draw the map:

    farm() { route=$1; shift; curl -s "127.0.0.1:8080$route" -H "Authorization: Bearer $ADMIN_TOKEN" "$@"; }

    farm /map -X PUT --json '{"version": 0, "map": {
      "places": [{"name": "Top", "kind": "paddock"}, {"name": "Bull pen", "kind": "paddock"},
                 {"name": "Lane", "kind": "lane"}, {"name": "Race", "kind": "lane"},
                 {"name": "Back lane", "kind": "lane"}, {"name": "Shed", "kind": "shed"},
                 {"name": "Spare", "kind": "paddock"}, {"name": "Road", "kind": "road"}],
      "gates": [{"kind": "plain", "name": "top gate", "between": ["Top", "Lane"]},
                {"kind": "plain", "name": "bull gate", "between": ["Bull pen", "Back lane"]},
                {"kind": "plain", "name": "spare gate", "between": ["Spare", "Lane"]},
                {"kind": "plain", "name": "road gate", "between": ["Lane", "Road"]},
                {"kind": "swing", "name": "fork", "left": ["Lane", "Race"], "right": ["Lane", "Back lane"]}],
      "gaps": [["Race", "Shed"]],
      "groups": ["cows", "bull"],
      "holding": ["Spare"]}}'

Then report how the gates stand and where the animals are, and ask for a plan:

    farm /reports --json '{
      "gates": [{"gate": "top gate", "position": "closed"}, {"gate": "bull gate", "position": "closed"},
                {"gate": "spare gate", "position": "closed"}, {"gate": "fork", "position": "right_open"}],
      "groups": [{"group": "cows", "place": "Top"}, {"group": "bull", "place": "Bull pen"}]}'

    farm '/plan?group=cows'

Nobody has reported the road gate, so the plan begins there:

    {"outcome": "go", "say": "Do these in order, and the way is open for cows from Top to Shed.",
     "steps": [
       {"gate": "road gate", "position": "closed", "say": "Shut road gate."},
       {"gate": "fork", "position": "left_open",
        "say": "Swing fork so that Lane opens to Race, and Lane is shut off from Back lane."},
       {"gate": "top gate", "position": "open", "say": "Open top gate."}],
     "route": ["Top", "Lane", "Race", "Shed"], "could_stray_to": []}

Report each gate as you move it. Shutting a gate doesn't bring animals back, so a group could be
anywhere that it has been able to reach, until somebody reports where it is.

## A morning in legs

Suppose instead that the bull has been found in the lane. `GET /plan` would only say to move him first.

    farm /reports --json '{"gates": [{"gate": "road gate", "position": "closed"}],
                           "groups": [{"group": "bull", "place": "Lane"}]}'

    farm '/moves?group=cows'

He goes to the holding paddock, and then the cows come down:

    {"outcome": "go",
     "say": "Do these 2 legs in order, and send each one's report before the next. That brings cows from Top to Shed.",
     "legs": [
       {"group": "bull",
        "say": "Take bull from Lane to Spare. Shut them in, so that they have just Spare. Then look for stragglers in Lane and Back lane, and put any with the rest.",
        "steps": [{"gate": "spare gate", "position": "open", "say": "Open spare gate."}],
        "route": ["Lane", "Spare"],
        "shut_behind": [{"gate": "spare gate", "position": "closed", "say": "Shut spare gate."}],
        "pen": ["Spare"], "sweep": ["Lane", "Back lane"],
        "report": {"gates": [{"gate": "spare gate", "position": "open"}, {"gate": "spare gate", "position": "closed"}],
                   "groups": [{"group": "bull", "place": "Spare"}]}},
       {"group": "cows",
        "say": "Take cows from Top to Shed. Shut them in, so that they have just Race and Shed. Then look for stragglers in Top, Lane and Back lane, and put any with the rest.",
        "steps": [{"gate": "fork", "position": "left_open",
                   "say": "Swing fork so that Lane opens to Race, and Lane is shut off from Back lane."},
                  {"gate": "top gate", "position": "open", "say": "Open top gate."}],
        "route": ["Top", "Lane", "Race", "Shed"],
        "shut_behind": [{"gate": "fork", "position": "right_open",
                         "say": "Swing fork so that Lane opens to Back lane, and Lane is shut off from Race."}],
        "pen": ["Race", "Shed"], "sweep": ["Top", "Lane", "Back lane"],
        "report": {"gates": [{"gate": "fork", "position": "left_open"}, {"gate": "top gate", "position": "open"},
                             {"gate": "fork", "position": "right_open"}],
                   "groups": [{"group": "cows", "place": "Shed"}]}}]}

For each leg, do its `steps` and take the group along its `route`. Once they've arrived, do
`shut_behind`, which leaves them the places in `pen`. Check the places in `sweep` for stragglers. Only
then send its `report` to `POST /reports`, just as it stands, and begin the next leg.

## Going round afterward

Those legs leave the top gate open, so the next one would have to sweep Top too. Once somebody has been
round and shut the gates, one report says so. We call that a round.

    farm /reports --json '{"all_shut": true}'

`GET /gates` now shows every plain gate as `closed`, with that report's sender and time, even if it was
closed already. A swing gate can't be shut, so the fork keeps its position, its sender and its time. If you
turned one, or left a gate open on purpose, list it. The round comes first, then `gates`, and then `groups`:

    farm /reports --json '{"all_shut": true,
      "gates": [{"gate": "fork", "position": "left_open"}, {"gate": "top gate", "position": "open"}],
      "groups": [{"group": "cows", "place": "Top"}]}'

When you've finished, `kill $!` stops the service.

## Routes

Each route takes a bearer token, apart from `GET /healthz`. A write may have an `idempotency-key` header, so
that it's safe to send again.

| Route | Who | What it does |
|-|-|-|
| `POST /people` | a parent | Takes a `name` and a `role` (`parent` or `helper`), and returns an `id` and a `token` |
| `GET /people` | a parent | Lists them |
| `DELETE /people/:id/token` | a parent | Ends their access |
| `PUT /map` | a parent | Replaces the map, unless it has changed since `version` |
| `GET /map` | everyone | Returns the map and its `version` |
| `POST /reports` | everyone | Takes `all_shut` for a round, then `gates`, in the order that they were moved, and `groups`, as they were after that |
| `GET /gates` | everyone | Gives each gate's position, and who reported it when |
| `GET /groups` | everyone | Gives everywhere that each group could be, the gates it could pass, and its dangers |
| `GET /plan?group=…&to=…` | everyone | Plans a move. `to` can be left out if the map has just one shed |
| `GET /moves?group=…&to=…` | everyone | Plans the same move in `legs`, which clear the way first and shut each group in |

- A **plain** gate is `open` or `closed`. A **swing** gate closes one way by opening another, and is
  `left_open` or `right_open`. Either can be `unknown`. A **gap** is a way with no gate.
- Every group is kept from every other, unless the map lists the pair, as in
  `"may_mix": [["cows", "calves"]]`.
- If some of a group are elsewhere, add their places to its report, as in `"strays": ["Lane"]`.
- A map's `holding` lists the paddocks where a group may be put for a while, best first.
- A map can have 300 places, 500 gates, 500 gaps and 64 groups. A report can have 500 gates, and may
  move them again, up to 1,500 moves in all. A round counts toward neither.

| A plan's `outcome` | Means |
|-|-|
| `go` | Do the `steps` in order. Afterward, look for stragglers in `could_stray_to` |
| `move_first` | The `groups` have to be moved before `route` can be opened. If there's a `walk_to`, the herd itself has to be taken that far by hand along `walk_route`, as when it has to cross the road. `open_to_road` then has the places on that walk from which an animal could get to the road as the gates stand, so shut them off or post somebody there first |
| `shut_first` | The herd has to be taken by hand, but the place may be open to the road. Do the `steps` and ask again. If there are `groups` instead, move them first |
| `in_danger` | The `groups` could reach the road or each other already |
| `find_first` | Nobody has reported where the `groups` are |
| `no_way` | Moving other groups won't help. The map has no way there, or no safe steps shut the place off from the road |
| `too_tangled` | The search gave up, so there may or may not be a plan |

`GET /moves` gives the same answer as `GET /plan`, unless that's `go`, or `move_first` with no `walk_to`.
Then it's `go` with `legs`, or `too_tangled`, or else `no_room`. That means that no legs can clear the
`groups` out of the way, so list another holding paddock or move them by hand.

`shut_behind` usually turns a swing gate only to make the pen smaller. Where that would leave no legs, each
earlier leg may also turn one other, as when the bull's gate swings from the lane to an orchard. If only
several such turns in one leg would do, the answer is `no_room`.

`holding` may list every paddock. Legs move as few groups as they can, and then use the best paddocks
overall. If comparing them all would take too long, one rule chooses instead: each leg in turn takes the
first paddock on `holding` that a group can get to and that leaves a way to finish. If it's slow even to
tell whether fewer groups would do, more may then be moved.

## What to watch for

- Work by hand isn't checked for safety. That goes for moving a group that's in the way, walking the herd
  and fetching stragglers. A walk may cross the road, and `open_to_road` doesn't allow for the gates that
  you move on the way.
- A walk or a leg doesn't mention a group that may mix with the herd, one that's between the herd and its
  stragglers, or one that gets more room when a gate is turned behind the herd.
- A leg's report that's sent late replaces a newer sighting.
- Two groups that may mix can get `no_room` when one holding paddock would take both.
- An empty or misspelled `to` parameter, such as `too=Far`, means the shed.
- `GET /people` doesn't show whose access has ended.

## Where the searches may give up

Each search has a limit on its tries, which is meant to answer even the largest map within 10 seconds. If
it's reached, the answer is `too_tangled`, and there may or may not be a plan. That can happen:
- to `GET /plan`, and so to `GET /moves`, if many routes each fail for a reason of their own, as in
  a maze of swing gates, or of groups that may mix with the herd but not with each other.
- to `GET /moves`, if there are well over 8 groups in the way, or if nearly all of 8 have to move and
  the paddocks that they can get to are few or lie behind one another.
- to `GET /moves`, now and then, on a farm with many swing gates where the groups can't be shut out of the
  way as usual. Finding whether a turn would help takes longer with more groups and holding paddocks.

Two searches give up without saying so, because there's already an answer to give:
- A leg may turn a swing gate that's away from its pen, or one that keeps nobody out of anywhere until a
  later leg. Such turns are tried only for a short while, and the answer is then `no_room`.
- The search for a walk that needs nobody moved may be cut short. The herd is then walked the whole way if
  it can be, and otherwise the groups are named.

## What's proved, and what's only tested

All of this is about the farm as it was drawn and last reported. The proofs begin once a request has been
read and the farm has been loaded. They end before anything is saved or written as JSON.

**These are proved,** for any map and any reports:
- The service works from just the map that was drawn. An unknown gate lets animals through, and a swing
  gate never shuts both of its ways.
- No place that a group could have wandered to is left off its list, after a report or a new map.
- A report leaves each gate in the last position that it gives, and a round counts as listing each plain
  gate as `closed`. A new map keeps the position of each gate that's written just as before.
- A plan's answer is `find_first` exactly when a group hasn't been seen. Otherwise it's `in_danger` exactly
  when a group could reach the road or one that it's kept from.
- Every write follows the farm's lock and a second check of its sender's token. Every route that writes
  needs a parent, apart from `POST /reports`.

**These are checked on every call.** The searches aren't proved, so each answer goes through a check that
is. An answer that failed it would be a 500, and would never be shown.
- After every step of a plan, a leg or `shut_first`, no animal can reach the road or a group that it's kept
  from, wherever the stragglers are. The steps of a plan or a leg leave its `route` known to be open.
- After `go`, anywhere that the group could end up is in the plan's `route` or `could_stray_to`, or in the
  leg's `pen` or `sweep`. Once a leg's `report` is sent, its group could be in exactly its `pen`.
- The last leg brings the group that you asked about to the place that you asked for. Each earlier leg ends
  where its group was seen, or in a holding paddock.
- After `move_first`, there's a safe plan once the `groups` are off the farm and the herd is at any
  `walk_to`. The walk meets no other group that the herd is kept from, and `open_to_road` has each place on
  it from which an animal could get to the road as the gates stand.

**These are only tested.** The proofs don't say that a plan is ever found, or that it's a good one.
- Plans and legs are found when there are any, and `no_way` and `no_room` are right, apart from where the
  searches give up. They're compared with slow models on thousands of small farms.
- No step or leg is needless, and the holding paddocks are chosen as described above. Each group that's
  named has to move, though another walk by hand may need fewer.
- `shut_behind` does shut the group in, and `shut_first` does shut the place off from the road.
- The searches don't give up on the dairies that the tests draw, which have up to 120 paddocks and 8 groups,
  and mostly plain gates. Nor do they on a long race of swing gates with just the cows and a bull.
- The size limits hold, and a request for legs on the largest maps is answered in time.
- The words of each `say` and the other details of a reply are right, and what's reported is what's saved.
  The running service is compared with a plain model over drawn maps, reports and restarts.
- No report is lost or half saved, even if requests race, crash or are sent twice.
- A helper can't pass for a parent, an ended token is refused, and a token is shown just once.

`stet prove --thorough` checks the proofs, and `stet test --thorough --scripts` runs the tests. NOTES.md has
the finer rules, and AGENTS.md says where things are in the code.

# Reviews

## 2027-01-08, at b7f3dd8

Three bugs, all in the advice. No step that was given was unsafe, and no data was lost.

### Bugs, worst first

**1. A farm of 16 paddocks and two groups gets `too_tangled`.** It has one race, each paddock's gate
swings across the race, and neighboring paddocks on each side have a gate between them.
- The places are Shed, the lanes Lane0 to Lane16, and the paddocks P1 to P16. `holding` is P8.
- The plain gate `yard` (Lane0, Shed) is `closed`.
- For i from 1 to 16, a swing gate has the left (Lane i−1, Lane i) and the right (Lane i−1, P i), and is
  `right_open`.
- For i from 1 to 14, a plain gate (P i, P i+2) is `closed`.
- The cows were seen in P16 and the bull in Lane1.

`GET /plan?group=cows` should say to move the bull first, and `GET /moves?group=cows` should give two
legs. They exist: ask for the bull to P8, send that report, and the cows then get `go`. With 14 paddocks
the program gives just those answers. SPEC.md asks for a plan or the group to move, and README.md said
that neither search gives up on an ordinary farm of up to 120 paddocks.

Both requests got `too_tangled`, in under 0.1 s, with no word of the bull. So did 20 and 30 paddocks.
`GET /plan` also gave up with the bull seen in P2, and with him in P4 on a farm of 18.

**2. A farm of 29 paddocks gets `too_tangled` from `GET /moves`, in place of `no_room`.**
- The gates are a plain one (Lane, Shed), which is `closed`, and then, for i from 13 down to 1, a swing
  gate with the left (Lane, A i) and the right (Lane, B i). The one for i = 1 is `right_open`, and the
  rest are `left_open`.
- The places are in the order that those gates name them, and then Z0, Z1 and Z2, which have no gates.
  `holding` is A4, B1, A2, A3.
- The groups, in order, are the cows in A1, the bull in B3, the heifers in Shed, the calves in B2, the
  steers in Lane, and one each in Z0, Z1 and Z2.

`GET /moves?group=cows` should say `no_room`, which tells us to list another holding paddock. It does
with the swing gates listed from 1 up to 13. The ticket for legs ruled out `too_tangled` for an ordinary
dairy of up to 120 paddocks, 8 groups and 4 holding paddocks.

It said `too_tangled`, and "Ask for a nearer place", though the shed is two gates away. Without the last
three groups, which are in nobody's way, it says `no_room`.

**3. We're told to move the bull when he needn't be moved.** The places, in order, are Top, Road, Pen,
Shed and Lane. The plain gates are (Top, Road), (Road, Pen), (Pen, Shed), (Road, Lane) and (Lane, Shed),
all `closed`. The cows were seen in Top and the bull in Pen.

`GET /plan?group=cows` should say to walk the cows over the road to Lane, and name no group. That way is
just as short, and once they're reported in Lane the answer is `go`. SPEC.md asks which group *has* to be
moved, and README.md said that each group that's named had to move.

It said "Move bull first", and to take the cows into his pen by hand. So did `GET /moves`. The same farm
gets the right answer if Lane is listed before Pen.

### For the owner to decide

Each of these was seen, and NOTES.md or README.md allows it, but it could hurt.
- **A walk by hand can pass an open road gate, with no warning.** The cows were told to go by hand
  through Lane and Race, to get past a swing gate, while Lane's gate to the road was reported `open`.
  The answer didn't mention that gate.
- **A walk by hand ignores groups that may mix with the herd.** With the calves in the cows' paddock, or
  in one on the way, the cows are sent out through its gate to the road. The calves aren't mentioned.
- **A late leg's report wipes out a newer warning.** Ask for the cows' leg, report a stray cow on the
  road, and then send the leg's `report`. `in_danger` becomes `go`, with the cows in just Shed, though
  the road was never in the leg's `sweep`.
- **Fetching stragglers isn't planned.** With a stray cow in a paddock whose only gate leads into the
  bull's pen, the leg says to "put any with the rest", and doesn't mention the bull.
- **A round leaves a swing gate's old position trusted** (the open question in NOTES.md). After
  `all_shut`, a plan opens the cows into a lane that only that gate shuts off from the road.
- **A report is read by the newest map.** If a parent swaps a swing gate's left and right, a report made
  from the old map means the opposite. A lane that was open to the road then counted as shut off, and the
  plan let the cows into it.
- **A parent whose access is ended can keep it,** by a parent's token that they made earlier.
  `GET /people` doesn't say who made each, and allows a second person called `admin`.

### What was tried, on the running service

- 19,328 small drawn farms, against a separate model that tries every order of every step. It agreed on
  whether there's a plan, on the safety of each leg, on `pen` and `sweep`, and on the farm after a leg's
  report or a round. It didn't judge `no_room`, or which groups are named.
- About 9,600 drawn dairies of 10 to 120 paddocks, in six layouts with many swing gates, following every
  leg. Four got `too_tangled`, which led to bugs 1 and 2.
- Road crossings, strays, 30 odd names (such as `NULL`, quotes, braces and emoji), and misspelled, null
  or repeated fields.
- A stranger, a helper and an ended token. A round sent again with its key, before and after a restart.
- Eleven callers at once, with 2,200 new maps, rounds and reads between them. None failed, apart from
  the 409s for a stale map.
- 300 places, 500 gates and 64 groups, with a round and 1,500 moves. Each timed request took under 0.2 s.

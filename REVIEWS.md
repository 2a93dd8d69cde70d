# Reviews

## 2027-01-08, at b7f3dd8

Three bugs, all in the advice. No step that was given was unsafe, and no data was lost.

### Bugs, worst first

**1. A farm of 16 paddocks and two groups gets `too_tangled`.** It has one race, each paddock's gate
swings across the race, and neighboring paddocks on each side have a gate between them.
- The places are Shed, the lanes Lane0 to Lane16, and the paddocks P1 to P16. `holding` is P8.
- The plain gate `yard` (Lane0, Shed) is `closed`.
- For i from 1 to 16, a swing gate has the left (Lane i−1, Lane i) and the right (Lane i−1, P i), and is
  `right_open`.
- For i from 1 to 14, a plain gate (P i, P i+2) is `closed`.
- The cows were seen in P16 and the bull in Lane1.

`GET /plan?group=cows` should say to move the bull first, and `GET /moves?group=cows` should give two
legs. They exist: ask for the bull to P8, send that report, and the cows then get `go`. With 14 paddocks
the program gives just those answers. SPEC.md asks for a plan or the group to move, and README.md said
that neither search gives up on an ordinary farm of up to 120 paddocks.

Both requests got `too_tangled`, in under 0.1 s, with no word of the bull. So did 20 and 30 paddocks.
`GET /plan` also gave up with the bull seen in P2, and with him in P4 on a farm of 18.

**2. A farm of 29 paddocks gets `too_tangled` from `GET /moves`, in place of `no_room`.**
- The gates are a plain one (Lane, Shed), which is `closed`, and then, for i from 13 down to 1, a swing
  gate with the left (Lane, A i) and the right (Lane, B i). The one for i = 1 is `right_open`, and the
  rest are `left_open`.
- The places are in the order that those gates name them, and then Z0, Z1 and Z2, which have no gates.
  `holding` is A4, B1, A2, A3.
- The groups, in order, are the cows in A1, the bull in B3, the heifers in Shed, the calves in B2, the
  steers in Lane, and one each in Z0, Z1 and Z2.

`GET /moves?group=cows` should say `no_room`, which tells us to list another holding paddock. It does
with the swing gates listed from 1 up to 13. The ticket for legs ruled out `too_tangled` for an ordinary
dairy of up to 120 paddocks, 8 groups and 4 holding paddocks.

It said `too_tangled`, and "Ask for a nearer place", though the shed is two gates away. Without the last
three groups, which are in nobody's way, it says `no_room`.

**3. We're told to move the bull when he needn't be moved.** The places, in order, are Top, Road, Pen,
Shed and Lane. The plain gates are (Top, Road), (Road, Pen), (Pen, Shed), (Road, Lane) and (Lane, Shed),
all `closed`. The cows were seen in Top and the bull in Pen.

`GET /plan?group=cows` should say to walk the cows over the road to Lane, and name no group. That way is
just as short, and once they're reported in Lane the answer is `go`. SPEC.md asks which group *has* to be
moved, and README.md said that each group that's named had to move.

It said "Move bull first", and to take the cows into his pen by hand. So did `GET /moves`. The same farm
gets the right answer if Lane is listed before Pen.

### For the owner to decide

Each of these was seen, and NOTES.md or README.md allows it, but it could hurt.
- **A walk by hand can pass an open road gate, with no warning.** The cows were told to go by hand
  through Lane and Race, to get past a swing gate, while Lane's gate to the road was reported `open`.
  The answer didn't mention that gate.
- **A walk by hand ignores groups that may mix with the herd.** With the calves in the cows' paddock, or
  in one on the way, the cows are sent out through its gate to the road. The calves aren't mentioned.
- **A late leg's report wipes out a newer warning.** Ask for the cows' leg, report a stray cow on the
  road, and then send the leg's `report`. `in_danger` becomes `go`, with the cows in just Shed, though
  the road was never in the leg's `sweep`.
- **Fetching stragglers isn't planned.** With a stray cow in a paddock whose only gate leads into the
  bull's pen, the leg says to "put any with the rest", and doesn't mention the bull.
- **A round leaves a swing gate's old position trusted** (the open question in NOTES.md). After
  `all_shut`, a plan opens the cows into a lane that only that gate shuts off from the road.
- **A report is read by the newest map.** If a parent swaps a swing gate's left and right, a report made
  from the old map means the opposite. A lane that was open to the road then counted as shut off, and the
  plan let the cows into it.
- **A parent whose access is ended can keep it,** by a parent's token that they made earlier.
  `GET /people` doesn't say who made each, and allows a second person called `admin`.

### What was tried, on the running service

- 19,328 small drawn farms, against a separate model that tries every order of every step. It agreed on
  whether there's a plan, on the safety of each leg, on `pen` and `sweep`, and on the farm after a leg's
  report or a round. It didn't judge `no_room`, or which groups are named.
- About 9,600 drawn dairies of 10 to 120 paddocks, in six layouts with many swing gates, following every
  leg. Four got `too_tangled`, which led to bugs 1 and 2.
- Road crossings, strays, 30 odd names (such as `NULL`, quotes, braces and emoji), and misspelled, null
  or repeated fields.
- A stranger, a helper and an ended token. A round sent again with its key, before and after a restart.
- Eleven callers at once, with 2,200 new maps, rounds and reads between them. None failed, apart from
  the 409s for a stale map.
- 300 places, 500 gates and 64 groups, with a round and 1,500 moves. Each timed request took under 0.2 s.

## 2027-01-09, at 752095e

Two more bugs, both in `GET /moves`. This review looked where the last didn't, chiefly at `no_room` and
at long `holding` lists. The code hasn't changed since then, so that review's three bugs are still open.

### Bugs, worst first

**1. We're told `no_room` when there are legs.** The places, in order, are Top, Lane, Shed, Pen, Orchard,
Spare and Back. `holding` is Spare. The cows were seen in Top and the bull in Pen. The gates, in order, are:
- the plain gates (Top, Lane) and (Lane, Shed), both `closed`;
- a swing gate with the left (Pen, Lane) and the right (Pen, Orchard), which is `left_open`;
- a swing gate with the left (Spare, Lane) and the right (Spare, Back), which is `right_open`.

`GET /moves?group=cows` should give two legs. The first takes the bull to Spare and swings its gate back
behind him, so that he has Spare and Back, and the second brings the cows. The program gives just those
if the two swing gates are listed the other way round. Their reports, sent to the map as it's listed
above, leave nobody in danger and the cows in Shed. NOTES.md says that "`no_room` means that there are
none, and not that we gave up".

It said `no_room`: "There's nowhere to shut bull in that clears the way".

A smaller farm gets the same answer. Leave out Spare, Back and their gate,
and let `holding` be Pen. Swinging the bull's gate to Orchard clears the way: report that, with him in
Pen, and the cows get `go`. Here NOTES.md's rule for `shut_behind` rules out the turn, since Pen and
Orchard are no smaller than Pen and Lane. So the owner should say whether that rule is meant to cost us
the morning's legs.

**2. Listing more holding paddocks turns `go` into `too_tangled`.** Every gate is plain and `closed`.
- Gates join Top, P1, P2, P3, P4, Lane and Shed in a row, and join Lane to each of H1 to H20.
- The cows were seen in Top, and the bull, the heifers, the calves and the steers in P1 to P4, one in each.
- `holding` is H1 to H20, which are all empty.

`GET /moves?group=cows` should give five legs, which put those four groups in H1 to H4 and then bring the
cows. It gives those on the same farm with only H1 to H4, and still says `go` with up to H19. More spare
paddocks can't make the job harder for us. Nothing limits `holding`, it's natural to list every empty
paddock, and `no_room` itself tells us to list more.

It said `too_tangled` in 0.2 s, and "Ask for a nearer place", with no word of the groups or of `holding`.
With five groups in the row, 11 holding paddocks are enough for that, and with six, 7 are.

### For the owner to decide

Each of these was seen, and NOTES.md or README.md allows it or doesn't say, but it could hurt.
- **Shutting behind can let the bull out.** A swing gate has the left (Lane, Shed) and the right
  (Pen, Lane2), and is `left_open`, with the bull in Pen. The cows' leg turns it to shut them in Shed,
  which gives him Lane2. The step says that Pen opens to Lane2, but nothing mentions the bull.
- **Nobody is told to look for a group that runs with the herd.** With the calves in the cows' paddock,
  and allowed to mix, the cows' leg doesn't mention them. Afterward they could be in Top, Lane or Shed.
- **Two groups that run together can't be put in one holding paddock.** With the heifers and the calves
  in Lane, allowed to mix, and one empty holding paddock beside it, we get `no_room`. Report both there,
  and the cows get `go`. Given two holding paddocks, the legs split them up.
- **A mistyped `to` plans a move to the shed.** `&too=Far`, `&To=Far` and `&to=` all get `go`, with a
  route to Shed. A mistyped field in a body gets a 400.
- **`GET /people` doesn't show whose access has been ended,** so a parent can't check who can sign in.

### What was tried, on the running service

- 37,664 small drawn farms, with swing gates, gaps, strays and groups that may mix. For each of the 3,580
  that got `no_room`, I tried every order of the service's own single legs, and none cleared the way. I
  then asked again with the map shuffled twice, and five got `go`, which led to bug 1.
- On those farms, doing what we're told and asking again, where no other group was named. All 1,547 walks
  by hand led to `go`, and all 206 lists of `shut_first` steps led to `move_first`.
- 12,246 grids of up to 100 fields with no swing gates, up to 12 groups and up to every field in
  `holding`. `GET /plan` never gave up. `GET /moves` did on 155, all with more than 8 groups or more than
  4 holding paddocks. Its slowest answer took 2.3 s.
- Two servers on one database, with eight callers who sent about 17,000 reports and retried by key.
  Every second, one server was killed or the database's connections were cut. Each report that was read
  back after its 204 was there whole.
- The farm's lock held for 20 s, and reports during twelve callers' longest searches. All were saved.
- One idempotency key used by two people, with two bodies, and after a token had been ended. Odd queries,
  bodies, ids and versions. Nothing got a 500.

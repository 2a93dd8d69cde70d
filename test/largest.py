#!/usr/bin/env python3
"""Runs the largest and most awkward farms that the limits allow through the built program."""
import itertools
import json
import os
import random
import subprocess
import time
import urllib.error
import urllib.parse
import urllib.request

TOKEN = "the-admin-token-for-this-script"


def call(method, path, body=None, status=200):
    data = None if body is None else json.dumps(body, ensure_ascii=False).encode()
    headers = {"authorization": f"Bearer {TOKEN}", "content-type": "application/json"}
    request = urllib.request.Request(os.environ["URL"] + path, data, headers, method=method)
    began = time.monotonic()
    try:
        reply = urllib.request.urlopen(request, timeout=60)
    except urllib.error.HTTPError as refusal:
        reply = refusal
    text = reply.read()
    print(f"  {method} {path.split('?')[0]}: {len(text)} bytes in {time.monotonic() - began:.2f} s")
    assert reply.status == status, (reply.status, text[:300])
    return json.loads(text) if text else None


def name(label):
    """The longest name there can be: 60 characters, most of them of four bytes."""
    return str(label).ljust(60, "🐄")


def ends(way):
    return [name(place) for place in way]


def set_up(gates, seen_in, gaps=(), may_mix=(), holding=()):
    """Place 299 is the road. A gate is (position, way), or (position, left way, right way)."""
    drawn = [
        {"kind": "plain", "between": ends(ways[0])}
        if len(ways) == 1
        else {"kind": "swing", "left": ends(ways[0]), "right": ends(ways[1])}
        for _, *ways in gates
    ]
    farm_map = {
        "places": [{"name": name(at), "kind": "road" if at == 299 else "paddock"} for at in range(300)],
        "gates": [{"name": name(at), **gate} for at, gate in enumerate(drawn)],
        "gaps": [ends(gap) for gap in gaps],
        "groups": [name(at) for at in range(len(seen_in))],
        "may_mix": [ends(pair) for pair in may_mix],
        "holding": ends(holding),
    }
    call("PUT", "/map", {"version": call("GET", "/map")["version"], "map": farm_map})
    report = {
        "gates": [{"gate": name(at), "position": gate[0]} for at, gate in enumerate(gates)],
        "groups": [{"group": name(at), "place": name(place)} for at, place in enumerate(seen_in)],
    }
    call("POST", "/reports", report, 204)
    assert len(call("GET", "/gates")["gates"]) == len(gates)
    assert len(call("GET", "/groups")["groups"]) == len(seen_in)
    return farm_map


def plan(to):
    return call("GET", "/plan?" + urllib.parse.urlencode({"group": name(0), "to": name(to)}))


def moves(to):
    began = time.monotonic()
    answer = call("GET", "/moves?" + urllib.parse.urlencode({"group": name(0), "to": name(to)}))
    assert time.monotonic() - began < 10
    print("   ", answer["outcome"], len(answer.get("legs", [])))
    return answer


def do_legs(morning):
    for leg in morning["legs"]:
        call("POST", "/reports", leg["report"], 204)
    groups = {group["name"]: group for group in call("GET", "/groups")["groups"]}
    assert groups[leg["group"]]["could_be_in"] == leg["pen"]
    assert not any(group["could_reach_road"] or group["could_meet"] for group in groups.values())


def lane(position):
    """Gates that join places 0 to 298 in a row, listed from the far end, which is slowest."""
    return [(position, (at, at + 1)) for at in reversed(range(298))]


def every_limit_at_once():
    gates = lane("closed") + [("unknown", (at, 299)) for at in range(97, 299)]
    pairs = itertools.combinations(range(64), 2)
    farm_map = set_up(gates, [0] * 64, gaps=[(1, 2)] * 500, may_mix=pairs)
    assert len(plan(298)["steps"]) == 499

    one_too_many = {
        "places": {"name": "extra", "kind": "lane"},
        "gates": {"name": "extra", "kind": "plain", "between": ends((0, 1))},
        "gaps": ends((0, 1)),
        "groups": "extra",
    }
    for field, extra in one_too_many.items():
        too_large = {**farm_map, field: farm_map[field] + [extra]}
        assert call("PUT", "/map", {"version": 1, "map": too_large}, 400)["field"] == f"map.{field}"

    report = {"gates": [{"gate": name(0), "position": "closed"}] * 501}
    assert call("POST", "/reports", report, 400)["field"] == "gates"

    # All that's known is carried over to the same map, in the opposite order.
    backward = {field: items[::-1] for field, items in farm_map.items()}
    call("PUT", "/map", {"version": 1, "map": backward})
    assert len(plan(298)["steps"]) == 499
    do_legs(moves(298))


def a_leg_with_more_steps_than_there_are_gates():
    gates = lane("closed") + [("unknown", (at, 299)) for at in range(97, 299)]
    set_up(gates, [0] * 64, may_mix=itertools.combinations(range(64), 2))
    morning = moves(298)
    assert len(morning["legs"][0]["report"]["gates"]) == 501
    do_legs(morning)


def the_longest_report():
    set_up(lane("closed"), [0] * 64, gaps=[(1, 2)] * 500, may_mix=itertools.combinations(range(64), 2))
    gates = [{"gate": name(at % 298), "position": ["open", "closed"][at // 298 % 2]} for at in range(1500)]
    call("POST", "/reports", {"gates": gates}, 204)


def the_longest_report_after_a_round():
    gates = lane("open") + [("unknown", (at, 299)) for at in range(202)]
    set_up(gates, [0] * 64, gaps=[(1, 2)] * 500, may_mix=itertools.combinations(range(64), 2))
    moved = [{"gate": name(at % 500), "position": ["open", "closed"][at // 500 % 2]} for at in range(1500)]
    groups = [{"group": name(at), "place": name(0)} for at in range(64)]
    for report, position in [({}, "closed"), ({"groups": groups}, "closed"), ({"gates": moved}, "open")]:
        call("POST", "/reports", {"all_shut": True, **report}, 204)
        assert [gate["position"] for gate in call("GET", "/gates")["gates"]] == [position] * 500


def the_longest_plan_behind_an_obstacle():
    """The plan that moving the last group would leave has to be checked, for all the others."""
    gates = lane("closed") + [("unknown", (at, 299)) for at in range(96, 298)]
    pairs = itertools.combinations(range(63), 2)
    set_up(gates, [0] * 63 + [298], gaps=[(1, 2)] * 500, may_mix=pairs)
    assert [group["name"] for group in plan(298)["groups"]] == [name(63)]
    assert moves(298)["outcome"] == "no_room"


def every_group_loose():
    set_up(lane("unknown") + [("open", (at, 299)) for at in range(202)], range(64))
    assert len(plan(298)["groups"]) == 64
    assert moves(298) == plan(298)


def every_group_in_the_way():
    set_up(lane("closed"), range(0, 256, 4))
    assert len(plan(298)["groups"]) == 63
    assert moves(298)["outcome"] == "no_room"


def beside_a_lane(position):
    """Places 0 to 129 are in a row, and each has a paddock beside it, numbered from 150."""
    return lane("closed")[-129:] + [(position(at), (at, at + 150)) for at in range(130)]


def every_group_to_be_shut_in():
    gates = beside_a_lane(lambda at: "unknown" if at % 2 else "closed")
    set_up(gates, [0, *range(151, 277, 2)], holding=range(299))
    morning = moves(129)
    assert len(morning["legs"]) == 64
    do_legs(morning)


def groups_in_the_lane_and_every_paddock_for_holding():
    gates = beside_a_lane(lambda at: "closed")
    set_up(gates, [0, 40, 80], holding=range(150, 280))
    assert len(moves(129)["legs"]) == 3
    set_up(gates, range(0, 128, 2), holding=range(299))
    assert moves(129)["outcome"] == "too_tangled"


def too_few_holding_paddocks():
    """There are too many ways to share them out. Comparing them has to stop before memory does."""
    gates = [("closed", (at, at + 1)) for at in range(12)]
    gates += [("closed", (12, at)) for at in range(20, 30)]
    set_up(gates, range(12), holding=range(20, 30))
    assert moves(12)["outcome"] == "no_room"


def seven_groups_in_a_row_and_every_paddock_for_holding():
    row = [("closed", (at, at + 1)) for at in range(9)]
    set_up(row + [("closed", (8, at)) for at in range(10, 299)], range(8), holding=range(299))
    morning = moves(9)
    assert [leg["route"][-1] for leg in morning["legs"]] == ends([*range(10, 17), 9])
    do_legs(morning)

    # Here each paddock leads to the next, so the first group has to go the farthest.
    chain = [("closed", (8, 10))] + [("closed", (at, at + 1)) for at in range(10, 298)]
    set_up(row + chain, range(8), holding=range(299))
    assert [leg["route"][-1] for leg in moves(9)["legs"]] == ends([*range(16, 9, -1), 9])


def a_pen_with_a_swing_gate_on_every_side():
    # Each way has three gates, so no one turn makes the pen smaller, and all have to be tried.
    gates = [("unknown", (1, at), (at, at + 1)) for at in range(2, 298, 2)] * 3
    set_up([("closed", (0, 1))] + gates, [0] * 64, may_mix=itertools.combinations(range(64), 2))
    assert moves(1)["legs"][0]["pen"] == ends(range(1, 298))

    # With one gate on each way, every turn does.
    gates = gates[:148]
    set_up([("closed", (0, 1))] + gates, [0] * 64, may_mix=itertools.combinations(range(64), 2))
    assert moves(1)["legs"][0]["pen"] == [name(1)]


def a_race_of_swing_gates():
    race = [("right_open", (at, at + 1), (at, at + 150)) for at in range(140)]
    set_up(race, [0])
    assert len(plan(140)["steps"]) == 140
    assert moves(140)["legs"][0]["pen"] == [name(140)]

    # The last gate opens the shed to the road, or else lets the bull out onto it.
    set_up(race + [("left_open", (140, 299), (295, 299))], [0, 295])
    assert [group["name"] for group in plan(140)["groups"]] == [name(1)]
    assert moves(140)["outcome"] == "no_room"

    # One more gate opens the race to the road, at one end of it or the other.
    set_up(race + [("left_open", (1, 299), (140, 299))], [0])
    assert plan(140)["walk_to"] == name(2)
    assert moves(140) == plan(140)


def a_race_with_gates_between_its_paddocks():
    race = [("right_open", (at, at + 1), (at, at + 150)) for at in range(148)]
    race += [("closed", (at, at + 2)) for at in range(150, 296)] + [("closed", (0, 298))]
    set_up(race, [297, 1], holding=[157])
    assert [group["name"] for group in plan(298)["groups"]] == [name(1)]
    assert [leg["route"][-1] for leg in moves(298)["legs"]] == ends([157, 298])


def turns_to_clear_the_way():
    """Each group's gate swings from the lane to a second paddock."""
    pens = range(160, 280, 18)
    set_up(lane("closed")[-129:] + [("left_open", (at, at - 150), (at, at + 1)) for at in pens], [0, *pens])
    morning = moves(129)
    assert [leg["pen"] for leg in morning["legs"][:-1]] == [ends([at, at + 1]) for at in pens]
    do_legs(morning)

    # A pen with this many gates can be shut in too many ways, and none frees the lane.
    gates = [("closed", (0, 1)), ("closed", (1, 2))] + [("left_open", (3, 1), (3, at)) for at in (4, 5, 6)]
    set_up(gates + [("left_open", (3, at), (at, at + 1)) for at in range(8, 298, 2)], [0, 3])
    assert moves(2)["outcome"] == "too_tangled"


def a_long_walk_to_leave_every_group_alone():
    """Over the road, the short way has a group in each paddock. The long way is open to the road."""
    short = [("closed", way) for way in [(0, 299), (299, 1), *zip(range(1, 64), range(2, 65))]]
    long = [("unknown", way) for way in [(299, 297), *zip(range(64, 297), range(65, 298))]]
    set_up(short + long + [("closed", (100, 298))], range(64))
    answer = plan(64)
    assert answer["groups"] == [] and answer["walk_to"] == name(298)
    assert answer["open_to_road"] == ends(range(297, 99, -1))
    assert moves(64) == answer


def a_road_to_cross_at_the_far_end():
    set_up(lane("closed")[2:] + [("closed", (296, 299)), ("closed", (299, 297))], [0])
    assert plan(297)["walk_to"] == name(297)


def a_grid_of_paddocks():
    rng = random.Random(1)
    ways = [(at, at + 1) for at in range(255) if at % 16 != 15] + [(at, at + 16) for at in range(240)]
    rng.shuffle(ways)
    gates = [("left_open", ways[at], ways[at + 1]) for at in range(0, 60, 2)]
    gates += [("closed", way) for way in ways[60:]] + [("closed", (at, 299)) for at in range(16)]
    joined = {place for way in ways[:60] for place in way}
    others = rng.sample([at for at in range(1, 255) if at not in joined], 63)
    set_up(gates, [0] + others)
    assert plan(255)["outcome"] == "go"
    do_legs(moves(255))


def too_many_routes_to_try():
    """Every route passes through several groups that only the cows may mix with."""
    gates = []
    for stretch, run in itertools.product(range(12), range(11)):
        middle = 20 + stretch * 11 + run
        gates += [("closed", (stretch, middle)), ("closed", (middle, stretch + 1))]
    set_up(gates, [0, *range(20, 83)], may_mix=[(0, other) for other in range(1, 64)])
    assert plan(12) == {
        "outcome": "too_tangled",
        "say": "There are too many routes and settings of the gates to try them all. Ask for a nearer place.",
    }
    assert moves(12)["outcome"] == "too_tangled"


def wait_until_ready():
    for _ in range(600):
        try:
            return urllib.request.urlopen(os.environ["URL"] + "/healthz").close()
        except OSError:
            time.sleep(0.1)
    raise SystemExit("the server didn't start")


with open("server.log", "w") as log:
    env = {**os.environ, "ADMIN_TOKEN": TOKEN}
    server = subprocess.Popen([os.environ["PROGRAM"]], env=env, stdout=log, stderr=log)
try:
    wait_until_ready()
    for farm in [
        every_limit_at_once,
        a_leg_with_more_steps_than_there_are_gates,
        the_longest_report,
        the_longest_report_after_a_round,
        the_longest_plan_behind_an_obstacle,
        every_group_loose,
        every_group_in_the_way,
        every_group_to_be_shut_in,
        groups_in_the_lane_and_every_paddock_for_holding,
        too_few_holding_paddocks,
        seven_groups_in_a_row_and_every_paddock_for_holding,
        a_pen_with_a_swing_gate_on_every_side,
        a_race_of_swing_gates,
        a_race_with_gates_between_its_paddocks,
        turns_to_clear_the_way,
        a_long_walk_to_leave_every_group_alone,
        a_road_to_cross_at_the_far_end,
        a_grid_of_paddocks,
        too_many_routes_to_try,
    ]:
        print(farm.__name__)
        farm()
finally:
    server.terminate()
    server.wait()

#!/usr/bin/env python3
"""Sends the largest puzzle that's allowed through the built server. Then has testers of very
different speeds work through a book at once, and checks that the order is close to the truth,
and that the puzzles that are called easy are so.

To time a larger desk, set PUZZLES, TESTERS and TURNS (the number of puzzles for each tester).
"""
import http.client, json, math, os, random, subprocess, time
from concurrent.futures import ThreadPoolExecutor

PUZZLES = int(os.environ.get("PUZZLES", 120))
TESTERS = int(os.environ.get("TESTERS", 12))
TURNS = int(os.environ.get("TURNS", 50))
slowest = {}


def call(token, method, path, body=None, indent=None):
    connection = http.client.HTTPConnection("127.0.0.1", int(os.environ["PORT"]), timeout=60)
    headers = {"Content-Type": "application/json"}
    if token:
        headers["Authorization"] = f"Bearer {token}"
    began = time.monotonic()
    connection.request(method, path, body and json.dumps(body, indent=indent), headers)
    reply = connection.getresponse()
    text = reply.read()
    connection.close()
    route = f"{method} /{path.split('/')[1]}{'/…' if path.count('/') > 1 else ''}"
    slowest[route] = max(slowest.get(route, 0), time.monotonic() - began)
    assert reply.status < 300, (method, path, reply.status, text)
    return json.loads(text) if text else None


def log_in(name):
    return call(None, "POST", "/login", {"name": name, "password": f"{name} password"})["token"]


def add_tester(editor, name):
    call(editor, "POST", "/testers", {"name": name, "password": f"{name} password"})
    return log_in(name)


def make_puzzle(rng, box):
    side = box * box
    numbers = rng.sample(range(1, side + 1), side)
    shifts = [row * box + row // box for row in range(side)]
    solution = [[numbers[(shift + column) % side] for column in range(side)] for shift in shifts]
    clues = [[n if rng.random() < 0.5 else 0 for n in row] for row in solution]
    regions = [
        [(b // box * box + i // box, b % box * box + i % box) for i in range(side)]
        for b in range(side)
    ]
    return {"title": "A puzzle", "clues": clues, "regions": regions, "solution": solution}


def rank_correlation(ids, true_minutes):
    true_place = {id: place for place, id in enumerate(sorted(ids, key=true_minutes.get))}
    squares = sum((place - true_place[id]) ** 2 for place, id in enumerate(ids))
    return 1 - 6 * squares / (len(ids) ** 3 - len(ids))


def grade_a_book(editor, rng):
    solutions, true_minutes = {}, {}
    for _ in range(PUZZLES):
        puzzle = make_puzzle(rng, 3)
        id = call(editor, "POST", "/puzzles", puzzle)["id"]
        solutions[id], true_minutes[id] = puzzle["solution"], 5 * 8 ** rng.random()

    # A time is usually within a tenth of the truth, but one in twenty is tripled by a distraction.
    def work(number, token):
        luck, slowness, had = random.Random(number), 10 ** (number / TESTERS), set()
        for _ in range(TURNS):
            id = call(token, "POST", "/claims")["id"]
            assert id not in had
            had.add(id)
            noise = math.exp(luck.gauss(0, 0.1)) * (3 if luck.random() < 0.05 else 1)
            minutes = round(true_minutes[id] * slowness * noise, 2)
            sent = {"answer": solutions[id], "minutes": minutes}
            assert call(token, "POST", f"/claims/{id}/answer", sent) == {"valid": True}

    tokens = [add_tester(editor, f"tester{number}") for number in range(TESTERS)]

    # The easy section stays short, so every claim counts the votes. Its yardstick's slowness is 1.
    ids = {tester["name"]: tester["id"] for tester in call(editor, "GET", "/testers")["testers"]}
    setting = {"tester": ids["tester0"], "minutes": 12, "places": 1000}
    call(editor, "PUT", "/easy-section", setting)
    with ThreadPoolExecutor(12) as pool:
        list(pool.map(work, range(TESTERS), tokens))

    report = call(editor, "PUT", "/easy-section", setting)
    assert report == call(editor, "GET", "/easy-section")
    easy, in_doubt, not_easy = (
        [true_minutes[puzzle["id"]] for puzzle in report[name]]
        for name in ["easy", "in_doubt", "not_easy"]
    )
    print(f"{len(easy)} easy, up to {max(easy):.1f} minutes, and {len(in_doubt)} in doubt")
    assert len(easy + in_doubt + not_easy) == PUZZLES
    assert max(easy) < 12 * 1.25
    assert sum(t < 10 for t in easy) > 0.9 * sum(t < 10 for t in true_minutes.values())

    order = call(editor, "GET", "/running-order")
    held = [call(token, "POST", "/claims")["id"] for token in tokens]
    for number, id in enumerate(held):
        call(editor, "DELETE", f"/testers/{ids[f'tester{number}']}/claims/{id}")
    assert report == call(editor, "GET", "/easy-section")
    assert order == call(editor, "GET", "/running-order")

    [group] = order["groups"]
    assert len(group["puzzles"]) == PUZZLES
    assert sum(puzzle["solves"] for puzzle in group["puzzles"]) == TESTERS * TURNS
    agreement = rank_correlation([puzzle["id"] for puzzle in group["puzzles"]], true_minutes)
    print(f"rank correlation with the truth: {agreement:.3f}")
    assert agreement > 0.95
    call(editor, "DELETE", "/easy-section")
    call(editor, "GET", "/puzzles?limit=500")
    call(editor, "GET", "/testers")


def make_largest(rng):
    puzzle = make_puzzle(rng, 5)
    puzzle["title"] = "é" * 200
    where = lambda n: [(r, row.index(n)) for r, row in enumerate(puzzle["solution"])]
    places = [where(n) for n in range(1, 26)]
    puzzle["regions"] += [[rng.choice(cells) for cells in places] for _ in range(75)]
    return puzzle


def solve_the_largest(editor, rng):
    puzzle = make_largest(rng)
    id = call(editor, "POST", "/puzzles", puzzle, indent=4)["id"]

    # Two testers lose it first, one by name and one by being dismissed.
    for name, route in [("ill", f"/claims/{id}"), ("silent", "")]:
        call(add_tester(editor, name), "POST", "/claims")
        [holder] = [it for it in call(editor, "GET", "/testers")["testers"] if it["holding"]]
        assert (holder["name"], holder["holding"]) == (name, id)
        call(editor, "DELETE", f"/testers/{holder['id']}{route}")
        assert call(editor, "GET", f"/puzzles/{id}")["attempts"] == []

    tester = add_tester(editor, "last")
    sheet = call(tester, "POST", "/claims")
    assert sheet["id"] == id
    assert sheet["regions"] == sorted(sorted(map(list, cells)) for cells in puzzle["regions"])
    sent = {"answer": puzzle["solution"], "minutes": 100000}
    assert call(tester, "POST", f"/claims/{id}/answer", sent) == {"valid": True}
    assert len(call(editor, "GET", f"/puzzles/{id}")["regions"]) == 100
    call(editor, "DELETE", f"/puzzles/{id}")


def upload_the_largest_two_ways(editor, rng):
    puzzle = make_largest(rng)
    puzzle["clues"] = [[0] * 25] * 25
    copies = [call(editor, "POST", "/puzzles", puzzle) for _ in range(50)]
    assert not any(copy["ambiguous"] for copy in copies)
    assert [copy["copy_of"] for copy in copies] == [None] + [copies[0]["id"]] * 49

    other = [[26 - n for n in row] for row in puzzle["solution"]]
    mirrored = {
        "regions": [[(row, 24 - column) for row, column in cells] for cells in puzzle["regions"]],
        "solution": [row[::-1] for row in other],
    }
    id = call(editor, "POST", "/puzzles", puzzle | mirrored)["id"]
    mark = {"puzzle": copies[0]["id"], "tester": None, "answer": other}
    assert call(editor, "GET", f"/puzzles/{id}")["other_solution"] == mark


def main():
    env = os.environ | {"EDITOR_NAME": "edith", "EDITOR_PASSWORD": "edith password"}
    with open("server.log", "w") as log:
        server = subprocess.Popen([env["PROGRAM"]], env=env, stdout=subprocess.PIPE, stderr=log)
    try:
        assert server.stdout.readline(), "the server didn't start"
        editor, rng = log_in("edith"), random.Random(1)
        solve_the_largest(editor, rng)
        grade_a_book(editor, rng)
        upload_the_largest_two_ways(editor, rng)
        for route, seconds in slowest.items():
            print(f"slowest {route}: {seconds * 1000:.0f} ms")
    finally:
        server.terminate()
        server.wait()


main()

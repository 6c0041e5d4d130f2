#!/usr/bin/env python3
"""Runs the built server through thousands of orders from several callers at once, and checks that
the stock and the history add up, and that no search is costly. ORDERS sets how many. It then floods
FLOODED departments to their limit, and edits EDITED of the orders of each to theirs, and fills a
trolley of 500 beside them. Last, it gives hundreds of supplies their starting amounts."""
import http.client, json, os, subprocess, tempfile, time
from concurrent.futures import ThreadPoolExecutor

PORT = int(os.environ["PORT"])
ORDERS = int(os.environ.get("ORDERS", 2000))
FLOODED = int(os.environ.get("FLOODED", 1))
EDITED = int(os.environ.get("EDITED", 20))
CALLERS = 8
PACKING = {"pieces_per_box": 100, "boxes_per_carton": 10}
CARTONS = 10_000
QUERY = {"search": "", "filter": "", "sort": "", "page": 1, "page_size": 25}
cookie = ""


def post(export, **arguments):
    global cookie
    connection = http.client.HTTPConnection("127.0.0.1", PORT, timeout=60)
    headers = {"content-type": "application/json", "cookie": cookie}
    connection.request("POST", f"/_calls/{export}", json.dumps(arguments), headers)
    reply = connection.getresponse()
    body = reply.read()
    connection.close()
    cookie = (reply.getheader("set-cookie") or cookie).split(";")[0]
    return reply.status, body


def call(export, **arguments):
    status, body = post(export, **arguments)
    assert status == 200, (export, status, body)
    return json.loads(body)


def sign_in():
    for _ in range(300):
        try:
            return call("account/sign_in", email="admin@example.com", password="a-password")
        except ConnectionError:
            time.sleep(0.1)
    raise SystemExit("the server didn't start")


def order_and_fill(number):
    """Orders one supply again and again, and returns what's left of it in pieces."""
    supply = call("supplies/add", details={"name": f"Supply {number}", "location": "", **PACKING})
    call("stock/receive", id=supply, cartons=CARTONS, boxes=None, pieces=None)
    for _ in range(ORDERS // CALLERS):
        quantity = {"count": 137, "unit": "piece"}
        call("ordering/place", supply_id=supply, seen=PACKING, quantity=quantity, remark="")
        [line] = [it for it in call("pick_list/current")["ready"] if it["card"]["supply_id"] == supply]
        call("filling/fill", seen=line["card"]["terms"], seen_pick=line["plan"]["pick"])
    return call("supplies/one", id=supply)["listing"]["in_stock"]


def awkward_texts(size):
    """One long word, one that's slow to fold, and many words, filters and sorts."""
    yield "s" * size
    yield "é" * (size // 6)
    for item in ("supply ", "w{} ", "stage:{},", "field{}:x,", "-{},"):
        yield "".join(item.format(i) for i in range(size // 3))[:size]


def check_is_cheap(field, text):
    """The history has to answer or refuse in a few seconds, whatever it's asked."""
    start = time.monotonic()
    status, _ = post("history/page", query={**QUERY, field: text})
    seconds = time.monotonic() - start
    assert status in (200, 413) and seconds < 5, (field, len(text), status, seconds)


def check_fullest_forms():
    """The limit on a request's size leaves room for these, even at 12 bytes to a character."""
    was = {"name": "🧤" * 100, "location": "🚢" * 60, **PACKING}
    supply = call("supplies/add", details=was)
    call("supplies/update", id=supply, change={"was": was, "now": {**was, "name": "🧦" * 100}})
    quantity = {"count": 100_000, "unit": "carton"}
    call("ordering/place", supply_id=supply, seen=PACKING, quantity=quantity, remark="🩺" * 300)
    call("history/page", query={**QUERY, "search": "🧤" * 300})


def start_at(supply, quantity, department=None):
    """Sets a starting amount, or clears it with None. Returns how many orders that held and released."""
    target = {"supply_id": supply, "department_id": department}
    seen = call("starting_amounts/outlook", target=target, quantity=quantity)
    if quantity:
        call("starting_amounts/set", target=target, seen=seen, quantity=quantity)
    else:
        call("starting_amounts/clear", target=target, seen=seen)
    return seen["holds"], seen["releases"]


def flood(user_id, number):
    """Gives a new department all the open orders that it may have, with the longest notes."""
    department = call("departments/add", name=f"Deck {number}")
    call("departments/post", user_id=user_id, department_id=department)
    supply = call("supplies/add", details={"name": f"Flood {number}", "location": "", **PACKING})
    call("stock/receive", id=supply, cartons=CARTONS, boxes=None, pieces=None)
    quantities = [{"count": count, "unit": "piece"} for count in range(1, 53)]
    placing = {"supply_id": supply, "seen": PACKING, "quantity": quantities[0], "remark": "🩺" * 300}

    def edit_to_limit(order):
        edits = [{"was": was, "now": now} for was, now in zip(quantities, quantities[1:])]
        statuses = [post("ordering/change", id=order, edited=it, remark="🩺" * 300)[0] for it in edits]
        assert statuses == [200] * 50 + [400], statuses

    with ThreadPoolExecutor(CALLERS) as callers:
        replies = list(callers.map(lambda _: post("ordering/place", **placing), range(520)))
        assert sorted(status for status, _ in replies) == [200] * 500 + [400] * 20
        orders = [json.loads(body) for status, body in replies if status == 200]
        list(callers.map(edit_to_limit, orders[:EDITED]))

    # Only the edited orders are over four pieces.
    start = time.monotonic()
    assert start_at(supply, quantities[0]) == (EDITED, 0)
    assert len(call("pick_list/current")["held"]) == EDITED
    assert start_at(supply, {"count": 100_000, "unit": "carton"}) == (0, EDITED)
    print(f"starting amounts held and released {EDITED} of 500 orders in {time.monotonic() - start:.3f} s")

    # A list takes room for each order, and not for each edit.
    for export, arguments, listed in [
        ("pick_list/current", {}, 500 * (number + 1)),
        ("trolley/of_department", {"department_id": department}, 500),
        ("board/mine", {}, 500),
        ("board/workload", {}, 1),
        ("habits/slip", {"supply_id": supply}, 500),
    ]:
        start = time.monotonic()
        status, body = post(export, **arguments)
        assert status == 200 and len(body) < 3_000 * listed, (export, status, len(body))
        print(f"{export} sent {len(body)} bytes in {time.monotonic() - start:.3f} s")


def check_fullest_trolley(user_id):
    """Several callers accept the same question at once, and each stops at its first refusal."""
    department = call("departments/add", name="Theater")
    call("departments/post", user_id=user_id, department_id=department)
    others = call("pick_list/current")["ready"]  # What a card allows depends on where the caller is posted.
    supply = call("supplies/add", details={"name": "Swabs", "location": "", **PACKING})
    call("stock/receive", id=supply, cartons=5, boxes=None, pieces=None)
    for _ in range(500):
        call("ordering/place", supply_id=supply, seen=PACKING, quantity={"count": 1, "unit": "piece"}, remark="")

    start = time.monotonic()
    lines = call("trolley/of_department", department_id=department)

    def accept(_):
        for filled, line in enumerate(lines):
            status, _ = post("filling/fill", seen=line["card"]["terms"], seen_pick=line["turn"]["fill"])
            if status != 200:
                assert status == 403, status
                return filled
        return len(lines)

    with ThreadPoolExecutor(CALLERS) as callers:
        assert sum(callers.map(accept, range(CALLERS))) == 500
    print(f"a trolley of 500 was filled in {time.monotonic() - start:.3f} s")
    assert call("supplies/one", id=supply)["listing"]["stock"] == {"cartons": 4, "boxes": 5, "pieces": 0}
    assert call("pick_list/current")["ready"] == others


def check_flood_is_cleared():
    """No order is ever deleted, so the history has to bear a flood for good."""
    for line in call("pick_list/current")["ready"]:
        call("filling/turn_down", seen=line["card"]["terms"], reason="A flood")
    assert call("history/page", query={**QUERY, "search": "flood"})["total"] == 500 * FLOODED


def check_hundreds_of_supplies():
    """Each gets an amount for the ship and for every department, and then a corrected size."""
    details = [{"name": f"Item {number}", "location": "", **PACKING} for number in range(500)]
    departments = [None] + [it["id"] for it in call("departments/list")]

    def set_and_correct(supply, was):
        for department in departments:
            start_at(supply, {"count": 2, "unit": "box"}, department)
        change = {"was": was, "now": {**was, "pieces_per_box": 7}}
        stock = {"cartons": 0, "boxes": 0, "pieces": 0}
        call("supplies/resize", id=supply, seen=stock, change=change, reason="listed_wrong")

    with ThreadPoolExecutor(CALLERS) as callers:
        supplies = list(callers.map(lambda it: call("supplies/add", details=it), details))
        unset = len(call("starting_amounts/unset"))
        list(callers.map(set_and_correct, supplies, details))

    start = time.monotonic()
    assert len(call("starting_amounts/unset")) == unset - 500
    assert sum(habit["usual"] == 14 for habit in call("habits/list")) == 500
    rows = call("starting_amounts/of_supply", supply_id=supplies[0])
    assert [row["amount"]["pieces"] for row in rows] == [14] * len(departments)
    print(f"the amounts of 500 supplies were listed in {time.monotonic() - start:.3f} s")
    assert start_at(supplies[0], None) == (0, 0)


def check():
    sign_in()
    [admin] = call("people/list")
    call("departments/post", user_id=admin["id"], department_id=call("departments/add", name="Ward"))
    each = ORDERS // CALLERS
    with ThreadPoolExecutor(CALLERS) as callers:
        assert list(callers.map(order_and_fill, range(CALLERS))) == [CARTONS * 1000 - each * 137] * CALLERS

    for search, total in [("", each * CALLERS), ("supply 3", each)]:
        start = time.monotonic()
        assert call("history/page", query={**QUERY, "search": search})["total"] == total
        print(f"the history found {total} orders in {time.monotonic() - start:.3f} s")

    check_fullest_forms()

    # The sizes go past the largest request that a server takes by default.
    for size in (1_000 * 2**power for power in range(12)):
        for text in awkward_texts(size):
            for field in ("search", "filter", "sort"):
                check_is_cheap(field, text)

    for number in range(FLOODED):
        flood(admin["id"], number)
    check_fullest_trolley(admin["id"])
    check_flood_is_cleared()
    check_hundreds_of_supplies()


with tempfile.TemporaryDirectory() as data:
    settings = {"DATA": data, "ADMIN_EMAIL": "admin@example.com", "ADMIN_PASSWORD": "a-password"}
    server = subprocess.Popen([os.environ["PROGRAM"]], env={**os.environ, **settings}, stderr=subprocess.DEVNULL)
    try:
        check()
    finally:
        server.terminate()
        server.wait()

#!/usr/bin/env python3
"""Fills the built server with years of sales, and checks and times its lists."""
import os
import time
from concurrent.futures import ThreadPoolExecutor
from datetime import date, timedelta

from built_server import call, closing, invite, running, send, sign_in

MACHINES = int(os.environ.get("MACHINES", 5000))


def timed(cookie, export, **arguments):
    started = time.monotonic()
    result = call(cookie, export, **arguments)
    print(f"{export} {arguments}: {(time.monotonic() - started) * 1000:.0f} ms")
    return result


def add_machine(dealer, technician, number):
    """Every tenth machine gets a fault with the most stays allowed, which cover 21 days."""
    sale = {
        "serial": f"WM-{number:06}", "product": "Washer", "customer": f"Customer {number}",
        "sold_on": "2020-01-01", "parts_months": 240, "labor_months": 12,
    }
    machine_id = call(dealer, "sales/register", sale=sale)
    if number % 10 == 0:
        days = [str(date(2020, 6, 1) + timedelta(n)) for n in range(21)]
        stays = [{"id": str(n), "arrived_on": days[n], "left_on": days[n + 1]} for n in range(20)]
        fault = {"description": "x" * 300, "reported_on": days[0], "stays": stays}
        call(technician, "faults/record", machine_id=machine_id, fault=fault)
    return machine_id


def check_long_queries(dealer):
    """However long a list's query is, it's answered promptly."""
    numbers = [str(n) for n in range(100_000)]
    for export, column in [("machine_list/find", "dealership"), ("fault_list/find", "parts")]:
        for part, text in [
            ("search", "ж" * 300_000),
            ("search", " ".join(numbers)),
            ("sort", ",".join(numbers)),
            ("filter", ",".join(f"{column}:{n}" for n in numbers)),
        ]:
            started = time.monotonic()
            reply, _ = send(dealer, export, query={part: text})
            seconds = time.monotonic() - started
            assert seconds < 5, f"a long {part} kept {export} busy for {seconds:.0f} s"
            assert reply.status == (200 if part == "search" else 400)


def check_removed_sales(dealer, count=500):
    """A machine still opens after its sale, with the longest names, was removed many times."""
    sale = {
        "serial": "W" * 40, "product": "𝕎" * 100, "customer": "𝕎" * 100,
        "sold_on": "2020-01-01", "parts_months": 240, "labor_months": 240,
    }
    for _ in range(count):
        call(dealer, "sales/remove", id=call(dealer, "sales/register", sale=sale), seen=sale)
    machine = timed(dealer, "machine_details/get", id=call(dealer, "sales/register", sale=sale))
    assert [len(removed["history"]) for removed in machine["removed_sales"]] == [2] * count


def bill_three_times(technician, machine_id):
    """Leaves five documents, which come to 99,999.99 for parts and 0.01 for labor."""
    for labor in [99_999.99, 0, 0.01]:
        fault = closing(technician, machine_id)
        number = call(technician, "bills/close", **fault, costs={"parts": 99_999.99, "labor": labor})
        if labor != 0.01:
            call(technician, "bills/reopen", **fault | {"seen": number}, reason="𝕎" * 300)


def check_statement(dealer, technician, dealership_id, ids):
    """A statement of 2,500 lines, issued eight at a time, has each number and every cent."""
    for cost in [-1, 100_000, 1.005, "ten", None]:
        costs = {"parts": cost, "labor": 1}
        assert send(technician, "bills/close", **closing(technician, ids[0]), costs=costs)[0].status == 400

    # The month may end while this runs.
    months = {call(technician, "statements/overview")["month"]}
    with ThreadPoolExecutor(8) as pool:
        list(pool.map(lambda machine_id: bill_three_times(technician, machine_id), ids))
    months.add(timed(technician, "statements/overview")["month"])
    statements = [timed(dealer, "statements/get", dealership_id=dealership_id, month=m) for m in sorted(months)]
    assert [line["number"] for it in statements for line in it["lines"]] == list(range(1, 5 * len(ids) + 1))
    assert sum(round(it["owed"] * 100) for it in statements) == 10_000_000 * len(ids)
    assert timed(technician, "fault_list/find", query={"filter": "billing:billed"})["total"] == len(ids)
    return sorted(months)


def check_out_of_date(admin, dealership_id, ids, months):
    """Once no billed machine has a warranty for labor, each one's last bill is out of date."""
    for machine_id in ids:
        sale = call(admin, "machine_details/get", id=machine_id)["sale"]
        call(admin, "sales/correct", id=machine_id, change={"was": sale, "now": sale | {"labor_months": 0}})
    statements = [timed(admin, "statements/get", dealership_id=dealership_id, month=m) for m in months]
    overviews = [timed(admin, "statements/overview", month=m) for m in months]
    counts = [len(it["out_of_date"]) for it in statements]
    assert counts == [it["debts"][0]["out_of_date_count"] for it in overviews]
    assert sum(counts) == len(ids)


def check_moves(technician, machine_ids, count=500):
    """Eight at a time, technicians move a fault that has the most stays round three machines."""
    judged = call(technician, "machine_details/get", id=machine_ids[0])["faults"][0]

    def move(turn):
        ends = {"machine_id": machine_ids[turn % 3], "target_id": machine_ids[(turn + 1) % 3]}
        return send(technician, "faults/move", **ends, id=judged["id"], seen=judged["fault"])[0].status

    with ThreadPoolExecutor(8) as pool:
        statuses = list(pool.map(move, range(count)))
    assert set(statuses) <= {200, 404}
    moves = statuses.count(200)
    machines = [timed(technician, "machine_details/get", id=it) for it in machine_ids]
    assert [[it["fault"] for it in machine["faults"]] for machine in machines] == [
        [judged["fault"]] if at == moves % 3 else [] for at in range(3)
    ]
    entries = [entry for machine in machines for entry in machine["history"] if entry.get("other_machine")]
    assert len(entries) == 2 * moves > 0


def check():
    admin = sign_in("admin")
    dealership_id = call(admin, "dealerships/add", name="Northgate")
    dealer = invite(admin, "ann", 1, role="dealer", dealership_id=dealership_id)
    technician = invite(admin, "tess", 2, role="technician")
    with ThreadPoolExecutor(8) as pool:
        ids = list(pool.map(lambda n: add_machine(dealer, technician, n), range(MACHINES)))

    for query, total in [({}, MACHINES), ({"sort": "customer"}, MACHINES), ({"search": "wm000010"}, 1)]:
        assert timed(technician, "machine_list/find", query=query)["page"]["total"] == total
    assert timed(technician, "fault_list/find", query={})["total"] == MACHINES // 10
    assert timed(technician, "fault_list/in_workshop") == []
    coverage = timed(dealer, "machine_details/get", id=ids[0])["coverage"]
    assert (coverage["parts"]["ends_on"], coverage["labor"]["ends_on"]) == ("2040-01-21", "2021-01-21")
    check_long_queries(dealer)
    check_removed_sales(dealer)
    months = check_statement(dealer, technician, dealership_id, ids[::10])
    check_out_of_date(admin, dealership_id, ids[::10], months)
    check_moves(technician, [add_machine(dealer, technician, 10 * MACHINES + n) for n in range(3)])


with running():
    check()

#!/usr/bin/env python3
"""Measures in Chromium where text is drawn beside names that are written from right to left."""
from built_server import call, invite, running, sign_in
from chromium import open_tab

# How far from the left each text is drawn, in the first element that has them all.
POSITIONS = """(selector, texts) => {
  const element = [...document.querySelectorAll(selector)]
    .find(it => texts.every(text => it.textContent.includes(text)))
  const walker = document.createTreeWalker(element, NodeFilter.SHOW_TEXT), nodes = []
  while (walker.nextNode()) nodes.push(walker.currentNode)
  return texts.map(text => {
    const node = nodes.find(it => it.data.includes(text)), range = new Range()
    range.setStart(node, node.data.indexOf(text))
    range.setEnd(node, node.data.indexOf(text) + text.length)
    return range.getBoundingClientRect().left
  })
}"""


def expect_left_to_right(tab, selector, *texts):
    positions = tab.run(POSITIONS, selector, texts)
    assert positions == sorted(positions), f"{texts} are drawn at {positions}"


def washer(serial, product="Aqua 700 washer", customer="Rosa Marin"):
    return {
        "serial": serial, "product": product, "customer": customer,
        "sold_on": "2026-02-10", "parts_months": 24, "labor_months": 12,
    }


def correct(cookie, machine_id, **changes):
    sale = call(cookie, "machine_details/get", id=machine_id)["sale"]
    call(cookie, "sales/correct", id=machine_id, change={"was": sale, "now": sale | changes})


def check_correction_and_move(tab, dealer, technician):
    """An arrow points from the old name to the new, and a serial number reads as it was typed."""
    rosas = call(dealer, "sales/register", sale=washer("WM-1001"))
    sarahs = call(dealer, "sales/register", sale=washer("4471-2093", "غسالة", "שרה כהן"))
    correct(dealer, sarahs, customer="דוד לוי")
    call(technician, "faults/record", machine_id=rosas, fault={"description": "Belt", "reported_on": "2026-06-01"})

    tab.visit(technician, f"/machines/{sarahs}")
    expect_left_to_right(tab, ".history small", "שרה כהן", "→", "דוד לוי")

    tab.visit(technician, f"/machines/{rosas}")
    tab.click("[aria-label='Move Belt']")
    tab.wait_for("[role=option]")
    expect_left_to_right(tab, "[role=option]", "غسالة", "4471", "2093")
    tab.click("[role=option]:not([aria-disabled=true])")
    tab.click("dialog .primary")
    tab.wait_for(".history a")
    tab.visit(technician, f"/machines/{rosas}")
    expect_left_to_right(tab, ".history p", "غسالة", "4471", "2093", "דוד לוי")
    assert call(dealer, "machine_details/get", id=sarahs)["sale"] == washer("4471-2093", "غسالة", "דוד לוי")


with running(), open_tab() as tab:
    admin = sign_in("admin")
    dealer = invite(admin, "ann", 1, role="dealer", dealership_id=call(admin, "dealerships/add", name="Northgate"))
    check_correction_and_move(tab, dealer, invite(admin, "tess", 2, role="technician"))

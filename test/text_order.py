#!/usr/bin/env python3
"""Measures in Chromium where text is drawn beside names that are written from right to left."""
import sys

from built_server import call, closing, invite, running, sign_in
from chromium import open_tab

# How far from the left each text is drawn, in the first element that has them all.
POSITIONS = """(selector, texts) => {
  const element = [...document.querySelectorAll(selector)]
    .find(it => texts.every(text => it.textContent.includes(text)))
  const walker = document.createTreeWalker(element, NodeFilter.SHOW_TEXT), nodes = []
  while (walker.nextNode()) nodes.push(walker.currentNode)
  return texts.map(text => {
    const node = nodes.find(it => it.data.includes(text)), range = new Range()
    range.setStart(node, node.data.indexOf(text))
    range.setEnd(node, node.data.indexOf(text) + text.length)
    return range.getBoundingClientRect().left
  })
}"""


def expect_left_to_right(tab, selector, *texts):
    positions = tab.run(POSITIONS, selector, texts)
    assert positions == sorted(positions), f"{texts} are drawn at {positions}"


def washer(serial, product="Aqua 700 washer", customer="Rosa Marin"):
    return {
        "serial": serial, "product": product, "customer": customer,
        "sold_on": "2026-02-10", "parts_months": 24, "labor_months": 12,
    }


def correct(cookie, machine_id, **changes):
    sale = call(cookie, "machine_details/get", id=machine_id)["sale"]
    call(cookie, "sales/correct", id=machine_id, change={"was": sale, "now": sale | changes})


def check_correction_and_move(tab, dealer, technician):
    """An arrow points from the old name to the new, and a serial number reads as it was typed."""
    rosas = call(dealer, "sales/register", sale=washer("WM-1001"))
    sarahs = call(dealer, "sales/register", sale=washer("4471-2093", "غسالة", "שרה כהן"))
    correct(dealer, sarahs, customer="דוד לוי")
    call(technician, "faults/record", machine_id=rosas, fault={"description": "Belt", "reported_on": "2026-06-01"})

    tab.visit(technician, f"/machines/{sarahs}")
    expect_left_to_right(tab, ".history small", "שרה כהן", "→", "דוד לוי")

    tab.visit(technician, f"/machines/{rosas}")
    tab.click("[aria-label='Move Belt']")
    tab.wait_for("[role=option]")
    expect_left_to_right(tab, "[role=option]", "غسالة", "4471", "2093")
    tab.click("[role=option]:not([aria-disabled=true])")
    tab.click("dialog .primary")
    tab.wait_for(".history a")
    tab.visit(technician, f"/machines/{rosas}")
    expect_left_to_right(tab, ".history p", "غسالة", "4471", "2093", "דוד לוי")
    assert call(dealer, "machine_details/get", id=sarahs)["sale"] == washer("4471-2093", "غسالة", "דוד לוי")


# Each is tried as every name, description and reason. The later ones hold the invisible characters
# that turn text round, close or open an isolated stretch, or end a paragraph.
NAMES = [
    "שרה כהן", "غسالة 12", "34 مجفف", "\u202eאבג", "Zed\u202ebra",
    "דה\u2069\u202eו", "\u2067זח", "טי\u2029\u202eכ",
]
CORRECTED = "דוד לוי"

# The lines in which something is drawn to the left of what comes before it. A name counts as one
# piece, and any other character as its own. The title and the tooltips are drawn too.
MISORDERED = r"""names => {
  const extras = document.createElement("div")
  for (const text of [document.title, ...[...document.querySelectorAll("[data-tip]")].map(it => it.dataset.tip)]) {
    extras.appendChild(document.createElement("div")).textContent = text
  }
  document.body.append(extras)

  const unseen = /[\s\p{Cf}]/gu, blocks = new Map()
  const walker = document.createTreeWalker(document.body, NodeFilter.SHOW_TEXT)
  while (walker.nextNode()) {
    const node = walker.currentNode
    let block = node.parentElement
    while (["inline", "contents"].includes(getComputedStyle(block).display)) block = block.parentElement
    if (block.closest("[aria-hidden=true], .avatar")) continue
    if (!blocks.has(block)) blocks.set(block, [])
    for (let at = 0; at < node.length; at++) {
      const range = new Range()
      range.setStart(node, at)
      range.setEnd(node, at + 1)
      const box = range.getBoundingClientRect()
      if (box.width > 0 && !node.data[at].match(unseen)) blocks.get(block).push({ letter: node.data[at], box })
    }
  }

  const piece = new RegExp([...names.map(it => it.replace(unseen, "")), "."].join("|"), "g"), found = []
  for (const [block, letters] of blocks) {
    const pieces = [...letters.map(it => it.letter).join("").matchAll(piece)]
    const boxes = pieces.flatMap((it, order) =>
      letters.slice(it.index, it.index + it[0].length).map(({ box }) => ({ order, box })))
    const isSwapped = (a, b) => a.order < b.order && a.box.left > b.box.left
      && Math.abs(a.box.bottom - b.box.bottom) < a.box.height / 2
    if (boxes.some(a => boxes.some(b => isSwapped(a, b)))) found.push(block.textContent)
  }
  extras.remove()
  return found
}"""


def add_dealership(admin, name, number):
    """Returns its id, its dealer, its technician and a machine that has every kind of entry."""
    dealership_id = call(admin, "dealerships/add", name=name)
    dealer = invite(admin, f"dealer{number}", 2 * number + 1, name, role="dealer", dealership_id=dealership_id)
    technician = invite(admin, f"technician{number}", 2 * number + 2, name, role="technician")
    sale = washer("4471-2093", name, name)
    call(dealer, "sales/remove", id=call(dealer, "sales/register", sale=sale), seen=sale)
    machine_id = call(dealer, "sales/register", sale=sale | {"product": CORRECTED, "customer": CORRECTED})
    correct(dealer, machine_id, product=name, customer=name)

    other_id = call(dealer, "sales/register", sale=washer("5582-3104", name, name))
    fault = {"description": name, "reported_on": "2026-06-01", "stays": []}
    call(technician, "faults/record", machine_id=other_id, fault=fault)
    ids = {"machine_id": machine_id, "id": closing(technician, other_id)["id"]}
    call(technician, "faults/move", **ids | {"machine_id": other_id}, seen=fault, target_id=machine_id)
    bill = call(technician, "bills/close", **closing(technician, machine_id), costs={"parts": 1, "labor": 2})
    call(technician, "bills/reopen", **ids, seen=bill, reason=name)
    call(technician, "faults/correct", **ids, change={"was": fault, "now": fault | {"description": CORRECTED}})
    stays = [{"id": "1", "arrived_on": "2026-06-01"}]
    call(technician, "faults/record", machine_id=machine_id, fault=fault | {"stays": stays})
    return dealership_id, dealer, technician, machine_id


def check_every_screen(tab, admin):
    """Whatever a name holds, all that's around it is drawn in order, on screen and in print."""
    found = set()

    def look(media=("screen", "print")):
        for medium in media:
            tab.send("Emulation.setEmulatedMedia", media=medium)
            found.update(tab.run(MISORDERED, NAMES + [CORRECTED, "غسالة"]))
        tab.send("Emulation.setEmulatedMedia", media="")

    for number, name in enumerate(NAMES, 1):
        dealership_id, dealer, technician, machine_id = add_dealership(admin, name, number)
        for path in ["/", f"/statements/{dealership_id}", f"/bills/{dealership_id}/1", f"/bills/{dealership_id}/2"]:
            tab.visit(dealer, path)
            look()

        tab.visit(technician, f"/machines/{machine_id}")
        look()
        for button, form in [("Close and bill", "dialog .stats"), ("Move", "[role=option]")]:
            tab.click(f"[aria-label^='{button}']")
            tab.wait_for(form)
            look(["screen"])
            tab.click("dialog footer [type=button]")

        tab.visit(admin, "/people")
        tab.click(f"[aria-label='Manage dealer{number}@example.com']")
        tab.click("[role=menuitem]")
        tab.wait_for("dialog form")
        look(["screen"])
        tab.visit(admin, f"/?filter=dealership:{dealership_id}")
        look(["screen"])

    # This follows each link in the header, so it also covers a list that's added later.
    for path in tab.run("() => [...document.querySelectorAll('header nav a')].map(it => it.pathname)"):
        tab.visit(admin, path)
        look()

    if found:
        sys.exit(f"{len(found)} texts are drawn out of order:\n" + "\n".join(map(repr, sorted(found))))


def check_clashing_edits(tab, dealer):
    """Stet's own message quotes what a colleague saved, and site/catalogs/en.json isolates that."""
    machine_id, name = call(dealer, "sales/register", sale=washer("WM-1010")), "Zed\u202ebra"
    tab.visit(dealer, f"/machines/{machine_id}")
    tab.click("main > header button:last-child")
    tab.wait_for("dialog input[placeholder]")
    tab.run("() => document.querySelector('dialog input[placeholder]').select()")
    tab.send("Input.insertText", text="Oven")
    correct(dealer, machine_id, product=name)
    tab.click("dialog .primary")
    tab.wait_for(".field-error button")
    assert tab.run(MISORDERED, [name]) == []


with running(), open_tab() as tab:
    admin = sign_in("admin")
    dealer = invite(admin, "ann", 1, role="dealer", dealership_id=call(admin, "dealerships/add", name="Northgate"))
    check_correction_and_move(tab, dealer, invite(admin, "tess", 2, role="technician"))
    check_clashing_edits(tab, dealer)
    check_every_screen(tab, admin)

# Reviews

## January 8, 2027, at b09ef1e
I read the server and the page, and drove the built program by HTTP and in Chromium. I found three bugs, none of which loses data or miscounts a day or a cent.

These held up:
- A sale on February 29, faults on the last covered day and the next, and stays that overlap or begin a day late.
- Eight callers who moved, closed, reopened, checked in and handed back at once, through a `kill -9` and a restart. No fault was lost or doubled, the numbers had no gaps, and the statements matched the bills that stood.
- A visitor and another dealer, moves between dealerships, and inviting or joining with an address that's taken.
- Costs typed in English, German and French browsers, impossible and half-typed dates, blank names, searches in other alphabets, and odd pages and months.
- Double clicks, screens left open over midnight, a fault that's moved while it's being edited, a phone's width, and a reversed bill in print.

### Bugs
Each starts with three washers: WM-1001 (Rosa Marin, sold January 10, 2026), WM-1010 (Ivo Lind, January 25, 2026) and WM-1100 (Cy South, December 1, 2025). WM-1001 has the faults Door seal and Belt.

**1. In the move form, Enter picks a machine that doesn't match the search.**
- *Input:* Press Move on Door seal. Paste `WM-1100`, or type it as fast as a barcode scanner does, and press Enter at once.
- *Right:* WM-1100 is picked, or nothing is until it's been found. It's the only match, and NOTES.md says that the machine is found with the Machines list's search.
- *Seen:* The form asks "Move it to this machine?" of WM-1010, the latest sale, and "Move fault" moves it there. The form does show WM-1010, but doesn't warn that it isn't what was typed, and it exists because serial numbers look alike.
- It happened on loopback, and also when typing a key every 120 ms with 150 ms of latency. With 50,000 more machines, `WM-1010` at 10 ms a key picked XM-049799. Waiting for the list to change gives the right machine.

**2. Beside Hebrew or Arabic names, a correction reads backward and a serial number is scrambled.**
- *Input:* Register a sale to `שרה כהן`, correct the customer to `דוד לוי`, and read the history in Chromium.
- *Right:* The arrow points from the old name to the new one, since the history has to say what was there before and after.
- *Seen:* The new name is drawn on the left and the old one on the right, with "→" between them. So the arrow points from the new name to the old one.
- *Input:* Register the product `غسالة` with the serial number `4471-2093`, move Belt to it, and read WM-1001's history.
- *Right:* The entry names 4471-2093.
- *Seen:* It's drawn as 2093-4471, and so is that machine's row in the move form.
- What's saved is right in both cases, and so is the page's text, so it takes a picture to see this.

**3. A late closing undoes a reopening that was made on another machine.**
- *Input:* Tess presses "Issue bill" for Belt on WM-1001, and her request is held up. Meanwhile Tom moves Belt to WM-1010, closes it, reopens it and moves it back. Then her request arrives.
- *Right:* It's refused, as it is without the two moves. NOTES.md says "Being closed and reopened meanwhile counts as a change."
- *Seen:* It's accepted, and Belt is closed with a new bill. This will be rare, and only one bill stands.

### For the owner to decide
README.md or NOTES.md allows each of these. I tried them, and each could hurt someone.
- **A fault can be moved to a machine that the technician never saw.** Pick WM-1010 in the move form, and have its dealer correct that sale to Pia Holm's dryer, TD-77. The form still shows Ivo Lind's washer. Confirming moves the fault to the dryer, whose screen opens with "The fault has been moved to WM-1010." Should a change of names stop the move?
- **A dealer can keep a sale's earlier terms off its machine's screen by not removing it.** Register HID-1 with 6 months for parts, correct its serial number to JUNK-1, and register HID-1 with 60. The new machine shows no earlier sale and no warning. Should it show a sale that had its number and is still listed?
- **A dealer can make a machine's screen fail for good.** A script made 70,000 corrections with the longest names in two minutes. The server then refused that machine to technicians and admins with 507, and a history is never shortened. So did 300 faults of 20 stays. Should there be a limit?
- **A late move goes through if the fault was moved away and back meanwhile,** so it can undo a colleague's decision. Should that count as a change?

## January 8, 2027, second review, at fc55cf9
The code hasn't changed since the review above, so I looked where that one didn't, by HTTP and in Chromium, and didn't retry its findings. I found no wrong date, payer or amount, no leak, and no loss of saved data. The three bugs are all in how the page is laid out.

These held up:
- **Accounts:** two admins demoting each other at once, restarts with ADMIN_EMAIL naming a demoted or disabled admin or a dealer, withdrawn and disabled invitations, and a wrong code for joining.
- **Open screens:** a dealer who's moved to another dealership, a session that ends inside a form, a cookie that changes to another dealer's, and Back after signing out.
- **Forms:** editing a fault while a colleague hands it back, checks it in or removes a stay, two admins changing one role, a 21st stay, odd numbers of months, holding Enter on "Hand back today", a reload, and a 36-second outage.
- **Saved data:** upgrading from the release before moves with a form open, going back to it before and after a move, a second server on the same folder, a journal that's cut short, altered or missing, and a misspelled TZ.
- **Load:** 50,000 machines and 30 open Machines lists. Saves still took under 5 ms, though the open lists kept about two cores busy.
- **Reading:** scrolling a 340-line statement, and a shorter one at a phone's width, Ctrl+F in it, typing a month, and printing a bill, a statement, the overview and a machine to PDF. Also searches with curly apostrophes, ß, ø, ı and pasted invisible characters, and Persian, Thai and Arabic browsers.

### Bugs
**1. The Faults list prints its dates one character to a line.**
- *Input:* Register WM-1001, record Pump on January 5, 2027, open Faults, and print it from the browser on A4 or Letter, upright.
- *Right:* "Jan 5, 2027" can be read, as the dates can in a printed statement or Machines list. The day of the report decides who pays. This screen has no Print button, but it's the only list of the bills that are out of date.
- *Seen:* The column is one character wide, so the date runs down eight lines, as J, a, n, "5,", 2, 0, 2, 7. Its heading does likewise. The other columns are fine.

**2. At an upright tablet's width, an admin's account menu is off the screen.**
- *Input:* Sign in as an admin, in a window that's 780 to 834 pixels wide, and open any screen.
- *Right:* The header fits, as it does at 768 and at 920 pixels, and as a dealer's does. That menu is the only way to sign out.
- *Seen:* The menu's button ends at 898 pixels. At 820 none of it shows, and the whole page has to be scrolled sideways to reach it.

**3. A long name doesn't wrap in the form that changes a role.**
- *Input:* Invite someone whose name is 100 W's, and choose "Change role" for them, at 1,280 pixels.
- *Right:* The title wraps. NOTES.md says that a long name wraps, and that "Only the header's account button cuts a name short."
- *Seen:* It's cut off at the form's edge, and the form scrolls sideways. It still works, and a surname of 35 letters fits even a phone.

### For the owner to decide
Nothing in SPEC.md, README.md or NOTES.md rules these out. I tried them, and each could hurt someone.
- **A statement charges for an out-of-date bill with no warning.** Sell WM-1001 on January 1, 2026, with 24 months for parts and 12 for labor, and give Door seal a stay from June 1 to 7. Close Pump, reported on January 5, 2027, for 120.50 and 80, and then remove that stay. Pump's labor is now the customer's, and the fault is marked. But the bill, the statement and the overview still say that Northgate owes 200.50, with no mark. Should those say so too, since they're what gets sent and paid?
- **The history can't tell apart people who have the same name.** A stranger joined as "Admin" and was made a dealer. Their changes then read "Admin corrected the sale", just as the real admin's do. Each admin that ADMIN_EMAIL adds is called "Admin" too, and no screen can change a name once its account is in use. Should an entry give the role or the dealership, and should an admin be able to rename someone?
- **A disabled admin can come back by their own invitation.** An admin invited a spare address as an admin, and was then disabled. The link still worked, and gave a new admin. People marks that address as invited, but doesn't say by whom. Should disabling someone end the invitations that they sent?
- **One repair can be recorded and billed twice with no warning.** Tess had "Record a fault" open while Belt was recorded for the same machine and day. Her identical Belt was accepted too, and both were billed, at 50.00 each. README.md names this gap, but NOTES.md still says "No repair is charged twice". Should the form warn of a fault that's just alike?
- **A dealer can put a machine's history out of everyone's reach after a move.** Move the only fault off a sale that's within its 14 days, and have its dealer remove the sale. The move's link then tells even an admin "That machine isn't on your list", and no search finds it, unless that serial number is registered again. Should the desk be able to open a removed sale?

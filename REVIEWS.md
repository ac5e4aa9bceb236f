# Reviews

## January 8, 2027, at b09ef1e
I read the server and the page, and drove the built program by HTTP and in Chromium. I found three bugs, none of which loses data or miscounts a day or a cent.

These held up:
- A sale on February 29, faults on the last covered day and the next, and stays that overlap or begin a day late.
- Eight callers who moved, closed, reopened, checked in and handed back at once, through a `kill -9` and a restart. No fault was lost or doubled, the numbers had no gaps, and the statements matched the bills that stood.
- A visitor and another dealer, moves between dealerships, and inviting or joining with an address that's taken.
- Costs typed in English, German and French browsers, impossible and half-typed dates, blank names, searches in other alphabets, and odd pages and months.
- Double clicks, screens left open over midnight, a fault that's moved while it's being edited, a phone's width, and a reversed bill in print.

### Bugs
Each starts with three washers: WM-1001 (Rosa Marin, sold January 10, 2026), WM-1010 (Ivo Lind, January 25, 2026) and WM-1100 (Cy South, December 1, 2025). WM-1001 has the faults Door seal and Belt.

**1. In the move form, Enter picks a machine that doesn't match the search.**
- *Input:* Press Move on Door seal. Paste `WM-1100`, or type it as fast as a barcode scanner does, and press Enter at once.
- *Right:* WM-1100 is picked, or nothing is until it's been found. It's the only match, and NOTES.md says that the machine is found with the Machines list's search.
- *Seen:* The form asks "Move it to this machine?" of WM-1010, the latest sale, and "Move fault" moves it there. The form does show WM-1010, but doesn't warn that it isn't what was typed, and it exists because serial numbers look alike.
- It happened on loopback, and also when typing a key every 120 ms with 150 ms of latency. With 50,000 more machines, `WM-1010` at 10 ms a key picked XM-049799. Waiting for the list to change gives the right machine.

**2. Beside Hebrew or Arabic names, a correction reads backward and a serial number is scrambled.**
- *Input:* Register a sale to `שרה כהן`, correct the customer to `דוד לוי`, and read the history in Chromium.
- *Right:* The arrow points from the old name to the new one, since the history has to say what was there before and after.
- *Seen:* The new name is drawn on the left and the old one on the right, with "→" between them. So the arrow points from the new name to the old one.
- *Input:* Register the product `غسالة` with the serial number `4471-2093`, move Belt to it, and read WM-1001's history.
- *Right:* The entry names 4471-2093.
- *Seen:* It's drawn as 2093-4471, and so is that machine's row in the move form.
- What's saved is right in both cases, and so is the page's text, so it takes a picture to see this.

**3. A late closing undoes a reopening that was made on another machine.**
- *Input:* Tess presses "Issue bill" for Belt on WM-1001, and her request is held up. Meanwhile Tom moves Belt to WM-1010, closes it, reopens it and moves it back. Then her request arrives.
- *Right:* It's refused, as it is without the two moves. NOTES.md says "Being closed and reopened meanwhile counts as a change."
- *Seen:* It's accepted, and Belt is closed with a new bill. This will be rare, and only one bill stands.

### For the owner to decide
README.md or NOTES.md allows each of these. I tried them, and each could hurt someone.
- **A fault can be moved to a machine that the technician never saw.** Pick WM-1010 in the move form, and have its dealer correct that sale to Pia Holm's dryer, TD-77. The form still shows Ivo Lind's washer. Confirming moves the fault to the dryer, whose screen opens with "The fault has been moved to WM-1010." Should a change of names stop the move?
- **A dealer can keep a sale's earlier terms off its machine's screen by not removing it.** Register HID-1 with 6 months for parts, correct its serial number to JUNK-1, and register HID-1 with 60. The new machine shows no earlier sale and no warning. Should it show a sale that had its number and is still listed?
- **A dealer can make a machine's screen fail for good.** A script made 70,000 corrections with the longest names in two minutes. The server then refused that machine to technicians and admins with 507, and a history is never shortened. So did 300 faults of 20 stays. Should there be a limit?
- **A late move goes through if the fault was moved away and back meanwhile,** so it can undo a colleague's decision. Should that count as a change?

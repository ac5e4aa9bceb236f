# Warranty Time Remaining

A repair desk's web app. It tells whether an appliance is still covered once its days in the workshop are added back, who pays for the parts and the labor of each fault, and how each end date was reached. It bills each repair, and gives each dealership a monthly statement.

- **Dealers** register sales, have 14 days to correct them, and see only what their dealership sold and owes.
- **Technicians** look up any machine, record its faults, check it in and hand it back. They move a fault that was recorded on the wrong machine, close a fault with a bill, and reopen it with a credit note.
- **Admins** give roles, name dealerships and correct sales. They can demote or disable each other, which withdraws the invitations that the other sent and nobody has accepted. **Accounts that are already in use stay,** even an admin's, so look through People afterward for any that they let in or promoted.

[NOTES.md](NOTES.md) has the rules.

## Starting it
You need Stet, and Node 22.15 or later. The tests also need Chromium and Python 3.

    ADMIN_EMAIL=you@example.com ADMIN_PASSWORD=choose-one stet run --watch

Open the address that it prints, and sign in. Add a dealership, and then invite a dealer and a technician from People. Until mail is set up, their links are printed in the terminal. Anyone can also join by themselves, and sees nothing until an admin gives them a role.

    stet prove --thorough              # proves the claims
    stet test --thorough --scripts     # runs the tests, and the scripts in test/
    stet accept                        # records the saved types, after they change

## What's proved
All of the proofs below have these limits:
- **They stop at the server.** That the page shows what it's sent, and sends what was typed, picked and seen, is only tested. So is signing in.
- **They don't promise an answer.** They don't rule out a panic, or a reply that's too large to send. That a valid change is accepted, and that the lists and the overview open, is only tested.
- They take the store's word that it keeps and finds rows as it says.

A *mutation* is a request that changes what's saved.

### End dates, and who pays
These hold for any saved sale and faults, from the rows in the store to what the queries send to the page. Each answer uses the stays of all of the machine's faults, with the parts months for parts and the labor months for labor.
- **The original end date** is the eve of the same date that many months on, or the last day of a month that has no such date. It gives 28 to 31 days for each month, and is never earlier for a later sale or for more months.
- **The end date** is the one you'd get by crossing off a day of warranty for each day that the machine wasn't in the workshop. So overlapping stays add a day once, and no stay revives coverage that had ended. The days left, and a status such as "Ending soon", follow from it.
- **A fault's "End date when reported"** is the one that the workshop days before its report give. The warranty pays exactly when the day of the report is covered by that count, so no workshop day from then on changes who pays.
- **The working** has a line for each stay that had begun, in order of arrival and with its true dates, and adds up. A line says "Began after the coverage had ended", and adds nothing, exactly when no day was left. Any other line adds the days that no line above it has, and says "Overlaps an earlier stay" if that isn't all of them. The page's choice of those two phrases is proved too. Days are counted through today, or for a fault, through the eve of its report.

A machine's screen is sent every one of its faults. Each row of the Machines, Faults and Workshop lists has the right end dates, days left or payers. The Workshop list has every machine that's there and that the user may see. It's only tested that the other two leave no row out, and that the counts, names and serial numbers in the lists are right.

### Changes
For every mutation, including any that's added later:
- Only technicians change faults and workshop dates.
- Only a dealer registers a sale, and it stays with their dealership. A fault belongs to the dealership that sold the machine it's now on, so a move can take it to another.
- A sale is changed only by an admin, or by its dealership while it has no faults. A machine that has faults is never removed.
- After the 14th day from a sale's registering, only an admin changes or removes it. That the days are counted in the desk's time zone is only tested, and new code in src/state.stet could get around this rule.
- Only an admin changes dealerships, or who works for them.
- No new or changed name of a product, customer, dealership or person has a control character.
- Each change to a sale or a fault has a new entry in its machine's history, which holds just what was there before and after. Each new entry is a change that was really made, and has the caller's name and the time. No entry is changed or removed.

Each change that goes through src/history.stet, as all of today's do, gets exactly one entry, and a move gets one on each machine. A machine's screen is sent all of its entries as they were saved, though their order is only tested.

For each of today's mutations, if it succeeds:
- A new sale or fault is saved as it was sent. After a correction, the form is sent just what was saved, but that this is what was typed is only tested. No date in either is after today.
- A sale or a fault that's removed was just as the person saw it, and is gone.
- A check-in found just the stays that the technician saw. It keeps them, and adds one that's open from today.
- A hand-back ends all of the machine's open stays today, each of which the technician saw, and moves none of its faults' other dates.

A dealer's screen is sent the last day for corrections, and allows correcting and removing exactly while that hasn't passed and the machine has no faults or bills.

### Moving a fault
For every mutation, including any that's added later:
- **A move never loses or doubles a fault or a stay.** If a history says that a fault was moved to or from a machine, then just that fault, with all of its stays, left the one and reached the other. The other's history says so too, and no third machine's does.
- Each of the two entries has the other machine's product, serial number and customer as they then were.

For today's mutation:
- A refused move changes nothing.
- A move that succeeds takes the fault just as the technician saw it to the machine that was sent. The fault wasn't closed, and that machine had been sold by the day of the report. No other fault changes, and nothing is issued.

Nothing checks that the chosen machine still has the names that the technician saw.

### Bills and statements
For every mutation, including any that's added later:
- A bill or a credit note never changes or disappears. Only a technician issues one, or closes or reopens a fault.
- Each takes the next number of its machine's dealership, and is in that machine's history.
- A bill closes a fault that wasn't closed. A credit note reopens one, and repeats the bill that it was closed with.
- **No fault is charged twice.** For each payer and to the cent, a fault's bills less its credit notes come to the bill that it's closed with, or to nothing if it isn't closed. But a repair that's recorded as two faults can be billed as two.
- A closed fault has no open stay, and is never changed or removed.
- A billed machine's sale is never removed, and only an admin corrects it.

The rules on charging twice and on closed faults assume that every saved bill was issued by this app.

For today's mutations and queries, if they succeed:
- A bill is dated today, and has the costs that were sent. Its payers and end dates are the fault's verdicts, and its names are those that were saved then. The fault and its payers were just as the technician saw them. So was its count of bills and credit notes on all machines, which only grows, so it hadn't been closed anywhere since.
- A credit note is dated today, has the reason that was sent, and reverses the bill that the technician saw.
- A reversed bill's screen is sent the number of its credit note, and no other bill's is sent one.
- A fault is marked "Bill out of date" exactly while it's closed and a verdict differs from its bill's payer, for a cost above zero. That holds for a machine's screen and the Faults list.
- A bill's screen and its statement are told that it's out of date exactly while its fault is closed with it and has that mark. The overview counts the bills that the statement marks.
- A statement has a line for each of its dealership's documents that's dated in its month, and for no other. Each cost is in its payer's column, negative on a credit note. The totals add up the lines, and the dealership owes its parts and labor. The overview gives the same amounts for the month that it names.

It's only tested that lines are in order of number, that a machine's list has all of its documents, that the overview has every dealership and the month that was asked for, and that the Faults list's filters work.

### Removed sales
A machine's screen is sent the whole history of every removed sale of its dealership that ever had its serial number, and of no other. No end date or verdict depends on them, and no list has a row for one. It's only tested that each is sent once, with the latest removal first, that the counts leave them out, and that serial numbers are compared by just their letters and digits.

### Who sees what
- A machine's screen, a bill, a credit note or a statement opens for technicians, admins and its own dealership, and for nobody else. The overview opens for no dealer.
- No list, and no warning of a double, has a row for a machine that the user may not open.
- A dealer is sent only their own dealership's removed sales, and isn't sent a fault's count of bills on all machines.
- A move's entry names the other machine and links to it just for technicians, admins and the dealership that sold that machine. That holds in a removed sale's history too.
- Any query or mutation, including one that's added later, can read a saved sale, fault, bill, credit note or change only on behalf of someone who may see it.

That last rule doesn't cover the names of dealerships and people, who made a change and when, the indexes of serial numbers, which faults are closed, or documents' numbers and months and which were reversed. Nor is it proved that a count, a search or a refusal gives nothing away. Tests check that a dealer can't tell what another dealership has sold or been billed. An id shows when it was made.

### Long queries
No list is searched, sorted or filtered by text that's longer than the limits in src/list_query.stet. That those limits keep it quick is only tested.

## What's checked at run time
- The store checks on every change that no fault is dated before its sale, that no dealership has a serial number twice, that the history gains as many entries as there were changes, that closing or reopening issues just one document, and that only an admin sets someone else's name.
- It checks on every change by an admin that each open invitation's sender, if known, is still an admin who can sign in.
- As a fault comes in, it's checked that no stay begins before the report, or ends before it begins. Costs and reasons are checked against their limits likewise.

## What's only tested
- That valid changes are accepted, that corrections are saved as they were typed, and that the lists and their counts are complete. src/model.tests compares the server with a plain model after each of a generated run of sales, faults, corrections, moves, bills, credit notes, new days and restarts.
- Searches, sorting, how long a machine has been in the workshop, and accounts. src/invitations.tests compares whose links work with a plain model, as admins invite, disable and demote each other.
- All of the page, apart from when a line of the working says that it overlaps or began too late. Scenes read its figures back, and compare them with dates worked out by hand.
- That no text, however long, pushes a column out of view. src/long_text.tests measures each role's screens in Chromium, at 1,280 pixels.
- That no name, description or reason reorders the text around it. test/text_order.py measures each character in Chromium. Stet's own messages that quote a field, such as the one on clashing edits, are reworded for this in site/catalogs/en.json. A name can still turn the rest of one of those round, but only if it holds an unpaired U+2066 to U+2069, or U+2029.
- That a bill prints by itself, and a statement of 2,000 lines whole and within a sheet's width.
- That what an earlier release saved still opens, and that a control character in one of its names blocks no other change.
- People acting at once, screens that are out of date, lost replies, crashes and restarts.

The lists work out each visible machine afresh, and open screens do that again after each save. With 50,000 machines, a list took 0.1 to 0.25 s, and the server 120 MB. With 25,000 bills and credit notes in one month as well, their statement took 0.15 s, and the server 205 MB (test/busy_desk.py, with MACHINES=50000). With 5,000 open invitations, an admin's change took 10 ms, and withdrawing them all 0.1 s.

In Chromium, a statement of 2,000 lines opened in 0.3 s, and took 15 s to print on 106 sheets. Past 10,000 lines every row is drawn, so that it still prints whole, and 10,050 took 14 s to open.

A machine's screen is sent whole, and each fault's working lists every earlier stay. With 100 faults of 20 stays each it was 22 MB, and with 300 it didn't open. Nor did it after 70,000 corrections of a sale with the longest names. Its removed sales are sent whole too, and their entries count toward the same limit. With the longest names, 1,000 of them were 2 MB and 50,000 were 105 MB, and with 60,000 the server refused. Its bills and credit notes count too, and 10,000 with the longest texts were 50 MB. So do its moves, and 10,000 of the largest fault were 48 MB, at 2 ms for each move. 600 faults of 20 stays on one machine slowed the desk's fault lists to 1.2 s. Once they're billed, their month's statement and overview judge each of them too, and take about half as long again.

## Where things are
| | |
|-|-|
| src/extension.stet, coverage.stet | The warranty's arithmetic. Start here |
| src/machine.stet | A machine's answers, and what the claims mean by a right one |
| src/documents.stet | Bills and credit notes, and each payer's share |
| src/records.stet, state.stet, history.stet | What's saved, and the rules for changing it |
| src/access.stet | Who may see and do what |
| src/people.stet | Invitations, roles and disabling |
| src/names.stet | What a new name may hold |
| src/sales.stet, faults.stet, bills.stet | What dealers and technicians do |
| src/machine_list.stet, machine_details.stet, fault_list.stet, statements.stet | What the screens read |
| src/search.stet, list_query.stet | Searching a list, and how much it may be asked |
| test/earlier_data/, earlier_faults/ | What earlier releases saved, which src/earlier_data.tests starts from |
| site/src/ | The page, which starts in app.stet |

The page uses Stet's look, data tables, dialogs, menus, toasts, tooltips, avatars and icons. It leaves out three parts that might have fit:
- **data_table, for an end date's working.** That's a sum, which makes sense only whole and in order, so it's an ordered list.
- **combobox, for choosing a dealership.** A seller has few enough for a plain select. It's used for choosing the machine that a fault moves to.
- **tabs, on a machine's screen.** Its coverage and its faults are read and printed together.

## Putting it online
Stet's pages are experimental, and `stet doc KNOWN.pages` lists their known bugs.

Once a bill has been issued, a release from before there were bills refuses the data. The same goes for a move, and a release from before there were moves, and for an invitation, and a release from before senders were recorded. Upgrading withdraws no invitation, so if an admin was disabled or demoted in the week before, withdraw theirs from People.

For a hosting service, run `stet release --verify --target x86_64-linux-gnu` and then `stet deploy docker`, which adds a Dockerfile and out/backup. Ship everything in out/, and give it these settings. `stet doc DEPLOY BACKUPS` has the rest.
- HOST=0.0.0.0 serves other machines, and PORT is 8080 by default. HOSTS lists the names that people call it by, separated by commas, such as notes.example.com or a router's nas.lan or nas.fritz.box. The server refuses any other, apart from an address or a local name such as localhost.
- STET_BEHIND_PROXY=https says that a proxy in front of it handles TLS. With no proxy, as on a local network, set it to `none`. Passwords and cookies then travel unencrypted.
- DATA is the folder that it saves in, which has to be on a disk that lasts. After the first start, set DATA_THERE=1, so that it won't start empty if that disk is missing. Back it up with `out/backup --from FOLDER --to NEW_FOLDER`, and never with cp.
- TZ is the repair desk's time zone, such as Europe/Berlin, which decides when "today" begins. Without it, that's the machine's own zone, which in a container is usually UTC.
- ADMIN_EMAIL and ADMIN_PASSWORD add an admin. Use an address that's yours, since its mail can reset the password. If no admin can sign in, a new address adds another.
- SMTP is the mail relay's HOST:PORT, and SMTP_LOGIN is user:password@HOST if it needs a login. MAIL_FROM is the sender's address, and SITE_URL is where a mail's links lead.

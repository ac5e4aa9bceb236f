# Warranty Time Remaining

This is a web app for an appliance seller's repair desk. A machine's warranty is extended by the days that it spends in the workshop, so it's hard to tell by hand whether it's still covered. The app works that out. For each fault, it shows who pays for the parts and the labor, and how each end date was reached. It also bills each repair, and gives each dealership a monthly statement.

- **Dealers** register sales, and see only what their own dealership has sold and owes.
- **Technicians** record faults and stays in the workshop. They close a fault with a bill, reopen it with a credit note, and move one that was recorded on the wrong machine.
- **Admins** invite people, give roles, name dealerships and correct sales.

[SPEC.md](SPEC.md) is the owner's brief, and [NOTES.md](NOTES.md) has the rules.

## A worked example
You need Stet, and Node 22.15 or later. Start the app from this folder, where it saves its records in data/.

    ADMIN_EMAIL=admin@example.com ADMIN_PASSWORD=a-password stet run

**First, let in a dealer and a technician.**
1. Open http://127.0.0.1:8080, and sign in with that address and password.
2. Under Dealerships, type `Northgate` and press "Add".
3. Under People, press "Invite someone". Invite `Ann`, at `ann@example.com`, as a Dealer at Northgate. Then invite `Tess`, at `tess@example.com`, as a Technician.
4. Since mail isn't set up, their two links are printed in the terminal, in the lines marked `mail:`. Open each link, and set a password of at least 8 characters. Then press "Sign in with it".

**Next, register a sale.**

5. Sign in as Ann, and press "Register a sale". Enter the serial number `WM-1001`, sold on March 10, 2024, the product `Aqua 700 washer` and the customer `Rosa Marin`. Give it 24 months for parts and 12 for labor, and press "Register". Its screen shows that the last covered day for labor is Mar 9, 2025.

**Then record two faults.**

6. Sign out from the account menu, sign in as Tess, and open the washer from the list.
7. Press "Record a fault", and enter `Door seal`, reported on June 1, 2024. Press "Add a stay", and enter that it arrived on June 1, 2024 and left on June 7, 2024. Press "Record".
8. Record another fault, `Pump`, reported on March 14, 2025, with no stay.

**Now read who pays.** Pump was reported five days after the labor's 12 months had run out. But the earlier stay added seven days, so Pump's card says "Warranty pays" for both parts and labor. Under Labor, it shows why:

    Reported 2 days before the end date.
    12 months from Mar 10, 2024                  Mar 9, 2025
    Workshop, Jun 1 – Jun 7, 2024    +7 days    Mar 16, 2025
    End date when reported                      Mar 16, 2025

To bill the repair, press "Close and bill" on that card. The bill is then on Northgate's statement for this month.

## What's proved, and what's only tested
These commands check it all. The tests also need Chromium and Python 3.

    stet prove --thorough
    stet test --thorough --scripts

### Proved
The proofs are about what the server saves and answers. They don't promise that it answers, or that it accepts a valid change, and they trust Stet's store to keep and find rows.

- **End dates and payers are right,** on a machine's screen and in each row of a list. An end date is the one that you'd get by crossing off a day of warranty for each day outside the workshop. The warranty pays exactly when the day of the report is covered by that count, and the working adds up.
- **Only the right people make changes.** Only technicians change faults and issue bills, only a dealer registers a sale, and only an admin changes dealerships. A dealer can change only their own dealership's sale, within its 14 days, and only if it has no faults or bills.
- **A dealer can't open another dealership's** machines, bills, statements or removed sales, and no list has a row for one of its machines.
- **The history is true.** Each change to a sale or a fault is in it, under its author's name. It has no change that wasn't made, and no entry is ever altered. A move never loses or doubles a fault or a stay.
- **No fault is charged twice, or changed while it's closed,** provided that this app issued every saved bill. A bill has the payers that the fault had when it was closed, and no bill or credit note ever changes.
- **A statement has just its month's bills and credit notes,** and adds them up to the cent. A bill is marked as out of date exactly while its fault is closed with it and the payer of a cost above zero has changed.
- **A decision goes by what was seen.** A removal, move, check-in, hand-back, closing or reopening succeeds only if the sale, fault, stays or bill that it acts on are as the person saw them. That doesn't cover the machine that a fault is moved to.

### Checked on every change
The server refuses to save a change that breaks one of these rules, but they aren't proved.
- No fault is dated before its sale, and no stay begins before its report or ends before it begins.
- No dealership has a serial number twice.
- The history gains as many entries as there were changes, and a closing or a reopening issues just one document.
- Only an admin sets someone else's name. After an admin's change, each open invitation's sender, if known, is still an admin who can sign in.

### Only tested
- The page is only tested, apart from its choice of two phrases in the working. Tests read its figures back, and measure long names, right-to-left names and printed bills in Chromium.
- Tests compare the server with plain models, to check that valid changes are accepted and saved as they were sent, and that the lists and their counts are complete.
- Tests check that a count, a search or a refusal tells a dealer nothing about another dealership.
- Signing in, invitations, searching, sorting, time zones and opening an earlier release's data are only tested. So are people acting at once, lost replies, crashes and restarts.

## Known limits
**Sales and faults**
- One repair can be recorded as two faults and billed twice. The form doesn't warn of a fault that's just like another.
- If a sale is corrected while it's picked in the move form, the form goes on showing its old names. So a fault can be moved to a machine that the technician never saw.
- A move that arrives late goes through if the fault was moved away and back meanwhile, so it can undo a colleague's decision.
- A dealer can keep a sale's earlier terms off a machine's screen, by giving that sale another serial number and registering the first number again. Only removed sales are shown there.
- Once a machine's only fault has been moved away, its dealer can remove the sale within the 14 days. The move's link then leads nowhere, and nobody can read that history unless the dealership registers the serial number again.

**People**
- The history gives only a name, so it can't tell apart two people who have the same one. Each admin that ADMIN_EMAIL adds is called "Admin", and no screen can change a name once its account is in use.
- Any admin can demote or disable any other. The accounts that the other let in or promoted stay, so look through People afterward.
- Anyone can create an account, though it sees nothing until an admin gives it a role. A record's id shows when it was made.

**Layout**
- On upright A4 or Letter paper, the Faults list prints its dates one character to a line.
- In a window that's 780 to 834 pixels wide, an admin has to scroll sideways to reach the account menu, which is the only way to sign out.
- A very long name is cut off in the title of the form that changes a role.
- A name that holds an unpaired U+2066 to U+2069, or U+2029, can turn round the rest of one of Stet's own messages that quotes it, such as the one on clashing edits.
- Stet's pages are experimental, and `stet doc KNOWN.pages` lists their bugs.

**Size**
- There are no quotas, and a machine's screen is sent whole, so it can fail for good. A dealer can cause that with 70,000 corrections of one sale, or by removing it 60,000 times. It also fails with 300 faults of 20 stays each, and its bills and moves count toward the same limit.
- Each list works out every visible machine afresh. With 50,000 machines, a list took 0.1 to 0.25 seconds, and the server used 120 MB. One machine with 600 faults of 20 stays slowed the fault lists to 1.2 seconds, and slows its statements too.
- A statement of 2,000 lines opened in 0.3 seconds, and took 15 seconds to print. Past 10,000 lines every row is drawn, and 10,050 took 14 seconds to open.

**Upgrading**
- You can't always go back. Once a bill, a move or an invitation's sender has been saved, a release from before there were such records refuses the data.
- Upgrading from a release that didn't record senders withdraws no invitation. If an admin was disabled or demoted in the week before, withdraw theirs from People.

## Where things are
| Files | What they hold |
|-|-|
| src/extension.stet, coverage.stet | The warranty's arithmetic, which is the place to start |
| src/machine.stet | A machine's end dates and verdicts |
| src/records.stet, documents.stet | Sales, faults, bills and credit notes |
| src/state.stet | The tables that are saved |
| src/state/ | The rules that every change has to pass, and the indexes, with a file for each subject |
| src/history.stet | The functions that make a change and write it in the history |
| src/access.stet | Who may see and do what |
| src/access/ | The loaders of the machines and bills that someone may see |
| src/sales.stet, faults.stet, bills.stet | What dealers and technicians do, and a bill's screen |
| src/machine_list.stet, machine_details.stet, fault_list.stet, statements.stet | What the other screens read |
| src/out_of_date.stet | The mark on a bill that's out of date |
| src/search.stet, list_query.stet, names.stet, calendar.stet | Searching, and the limits on a search, a name and a date |
| src/people.stet, dealerships.stet, roles.stet | What admins manage |
| src/account.stet, reset.stet, account_mail.stet | Joining, signing in and passwords |
| src/main.stet, routes.stet, mail_settings.stet | Starting the server, its routes and its settings |
| src/*.tests | The tests, of which model.tests has the main plain model |
| src/helpers/ | The samples, people, forms and repair jobs that the tests share |
| test/ | Scripts that run the built server, and data that earlier releases saved |
| site/src/ | The page, which starts in app.stet. Screens end in `_screen` or `_screens`, and the other files are their parts |

The page uses Stet's look, data tables, dialogs, menus, toasts, tooltips, avatars and icons. It leaves out three parts that might have fit.
- An end date's working isn't a data_table, since it's a sum that makes sense only whole and in order.
- A dealership isn't chosen with a combobox, since there are few enough for a plain select. The move form does use one.
- A machine's screen has no tabs, since its coverage and its faults are read and printed together.

## Putting it online
For a hosting service, run `stet release --verify --target x86_64-linux-gnu` and then `stet deploy docker`, which adds a Dockerfile and out/backup. Ship everything in out/, and give it these settings. `stet doc DEPLOY BACKUPS` has the rest.
- HOST=0.0.0.0 serves other machines, and PORT is 8080 by default. HOSTS lists the names that people call it by, separated by commas, such as notes.example.com or a router's nas.lan or nas.fritz.box. The server refuses any other, apart from an address or a local name such as localhost.
- STET_BEHIND_PROXY=https says that a proxy in front of it handles TLS. With no proxy, as on a local network, set it to `none`. Passwords and cookies then travel unencrypted.
- DATA is the folder that it saves in, which has to be on a disk that lasts. After the first start, set DATA_THERE=1, so that it won't start empty if that disk is missing. Back it up with `out/backup --from FOLDER --to NEW_FOLDER`, and never with cp.
- TZ is the repair desk's time zone, such as Europe/Berlin, which decides when "today" begins. Without it, that's the machine's own zone, which in a container is usually UTC.
- ADMIN_EMAIL and ADMIN_PASSWORD add an admin. Use an address that's yours, since its mail can reset the password. If no admin can sign in, a new address adds another.
- SMTP is the mail relay's HOST:PORT, and SMTP_LOGIN is user:password@HOST if it needs a login. MAIL_FROM is the sender's address, and SITE_URL is where a mail's links lead.

# Warranty Time Remaining

A repair desk's web app. It tells whether an appliance is still covered once its days in the workshop are added back, who pays for the parts and the labor of each fault, and how each end date was reached.

- **Dealers** register sales, and see only what their dealership sold.
- **Technicians** look up any machine, record its faults, check it in and hand it back.
- **Admins** give roles, name dealerships and correct sales. They can demote or disable each other.

[NOTES.md](NOTES.md) has the rules, and the questions that the spec left open.

## Starting it
You need Stet, and Node 22.15 or later.

    ADMIN_EMAIL=you@example.com ADMIN_PASSWORD=choose-one stet run --watch

Open the address that it prints, and sign in. Add a dealership, and then invite a dealer and a technician from People. Until mail is set up, their links are printed in the terminal. Anyone can also join by themselves, and sees nothing until an admin gives them a role.

    stet prove --thorough              # proves the claims
    stet test --thorough --scripts     # runs the tests, and the scripts in test/
    stet accept                        # records the saved types, after they change

## What's proved
For any sale and any stays, in any order:
- A machine's end date is the one you'd get by crossing off a day of warranty for each day that the machine wasn't in the workshop. So overlapping stays add a day once, and no stay revives coverage that had ended.
- The warranty pays exactly when a fault was reported on a day that's covered by that count. No workshop day from the report onward changes who pays.
- The working adds up: the original end date plus the days on its lines is the end date that's given. The rest of what a line says is only tested.

Those take the warranty's length in days as given. Turning months into days is only tested, and so are gathering a machine's stays and picking its parts or labor months.

For every mutation, including any that's added later:
- Only technicians change faults and workshop dates.
- Only a dealer registers a sale, and it and its faults stay with their dealership.
- A sale is changed only by an admin, or by its dealership while it has no faults. A machine that has faults is never removed.
- Only an admin changes dealerships, or who works for them.
- Each change to a sale or a fault adds to the machine's history, in the caller's name, and no entry is changed or removed. What the entry says is only tested.

Queries and mutations can look inside a saved sale, fault or change through just one function, which opens it for technicians, admins and the dealership that sold the machine, and nobody else. That a count, a search or a refusal gives nothing else away is only tested. Ids begin with a counter, so a dealer could estimate how busy the whole desk is.

## What's only tested
- The store checks on every change that no fault is dated before its sale, and that no dealership has a serial number twice. A stay's dates are checked as they come in.
- Future dates, the days left, the lists, their counts and searches, and accounts.
- All of the page. Scenes read its figures back, and compare them with dates worked out by hand.
- People acting at once, screens that are out of date, lost replies, crashes and restarts.

The lists work out each visible machine afresh, and open screens do that again after each save. With 50,000 machines, a list took 0.1 to 0.25 s, and the server 114 MB (test/busy_desk.py, with MACHINES=50000).

## Where things are
| | |
|-|-|
| src/extension.stet, coverage.stet | The warranty's arithmetic. Start here |
| src/records.stet, state.stet, history.stet | What's saved, and the rules for changing it |
| src/access.stet | Who may see and do what |
| src/sales.stet, faults.stet | What dealers and technicians do |
| src/machine_list.stet, machine_details.stet, fault_list.stet | What the screens read |
| site/src/ | The page, which starts in app.stet |

The page uses Stet's look, data tables, dialogs, menus, toasts, tooltips, avatars and icons. It leaves out three parts that might have fit:
- **data_table, for an end date's working.** That's a sum, which makes sense only whole and in order, so it's an ordered list.
- **combobox, for choosing a dealership.** A seller has few enough for a plain select.
- **tabs, on a machine's screen.** Its coverage and its faults are read and printed together.

## Putting it online
Stet's pages are experimental, and `stet doc KNOWN.pages` lists their known bugs.

For a hosting service, run `stet release --verify --target x86_64-linux-gnu` and then `stet deploy docker`, which adds a Dockerfile and out/backup. Ship everything in out/, and give it these settings. `stet doc DEPLOY BACKUPS` has the rest.
- HOST=0.0.0.0 serves other machines, and PORT is 8080 by default. HOSTS lists the names that people call it by, separated by commas, such as notes.example.com or a router's nas.lan or nas.fritz.box. The server refuses any other, apart from an address or a local name such as localhost.
- STET_BEHIND_PROXY=https says that a proxy in front of it handles TLS. With no proxy, as on a local network, set it to `none`. Passwords and cookies then travel unencrypted.
- DATA is the folder that it saves in, which has to be on a disk that lasts. After the first start, set DATA_THERE=1, so that it won't start empty if that disk is missing. Back it up with `out/backup --from FOLDER --to NEW_FOLDER`, and never with cp.
- TZ is the repair desk's time zone, such as Europe/Berlin, which decides when "today" begins. Without it, that's the machine's own zone, which in a container is usually UTC.
- ADMIN_EMAIL and ADMIN_PASSWORD add an admin. Use an address that's yours, since its mail can reset the password. If no admin can sign in, a new address adds another.
- SMTP is the mail relay's HOST:PORT, and SMTP_LOGIN is user:password@HOST if it needs a login. MAIL_FROM is the sender's address, and SITE_URL is where a mail's links lead.

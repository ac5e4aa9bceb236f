# Notes

## Rules that must always hold

### Who may see and do what
| | Sees | Does |
|-|-|-|
| Someone who has just joined | Nothing | Waits for an admin to give them a role |
| Dealer | The machines that their dealership sold, with their faults, history and bills, and its statements | Registers its sales. Corrects or removes one that has no faults and was never billed, within its 14 days |
| Technician | Every machine, bill and statement, and the overview | Records, corrects and removes faults and workshop dates. Moves, closes and reopens faults |
| Admin | The same, and everyone's account | Gives roles and names dealerships. Corrects any sale, and removes one that has no faults and was never billed |

- A dealer never sees or learns anything of another dealership's sales, removed or not, or of its bills.
- Only technicians change faults and workshop dates, or move, close or reopen a fault. Not even an admin can.
- Only a dealer registers a sale, and it stays with their dealership.
- Once a machine has a fault, only an admin can correct its sale, since that can change who pays.
- Once a machine has been billed, its sale is never removed, and only an admin corrects it, even if the bill was reversed and its fault removed.
- Once a sale's 14 days are over, nobody but an admin can change or remove it, by any route.
- Only an admin decides who works for which dealership.
- Disabling or demoting an admin leaves no invitation of theirs that lets anyone in.

### Coverage
- Parts and labor each have their own length, their own end date and their own verdict.
- Coverage is judged on the day that a fault was reported. No workshop day from then on changes who pays for it.
- A day in the workshop is added only once, however many stays include it.
- A stay never revives coverage that had already ended.
- A customer never loses a day of warranty to the workshop, and never gains one.

### Records
- A dealership never has the same serial number twice.
- No fault is reported before its machine was sold. No stay begins before its fault was reported, or ends before it begins.
- A machine that has faults is never removed.
- A move never loses or doubles a fault or a stay.
- A refused move changes nothing on either machine.
- Every change to a sale or a fault is written in the machine's history, under the name of whoever made it, with what was there before and after. The history has nothing else, and is never rewritten.
- Removing a sale and registering it again never hides its earlier terms from those who may see the new one.

### Bills
- Once issued, a bill or a credit note never changes or disappears, and is on exactly one statement.
- No fault is charged twice: to the cent, a fault's bills less its credit notes come to its costs while it's closed, and to nothing for either payer otherwise.
- Each cost goes whole to whoever its verdict names when the fault is closed. The dealership that sold the machine bears the warranty's share.
- Each dealership's bills and credit notes share one run of numbers, from 1, with no gaps or repeats.
- A closed fault has no open stay, and can't be edited, moved, removed or checked in. Its stays still extend coverage.
- A bill is shown as out of date exactly while its fault is closed with it and has that mark.
- A closing is refused if the fault has been closed, on any machine of any dealership, since the technician saw it.
- Closing and reopening are changes to a fault, so they're in its machine's history.

## Other rules that a user would notice

### Invitations
- An invitation belongs to the admin who last sent it. Disabling that admin, or giving them another role, withdraws it unless it has been accepted, whatever its role. Enabling or promoting them again restores none.
- An invitation from before senders were recorded is withdrawn whenever any admin is disabled or demoted. Someone who has only been invited as an admin isn't one yet.

### Dealers and sales
- Each dealer's account belongs to one dealership, and colleagues share its machines.
- Two dealerships may register the same serial number, since refusing would tell one what the other has sold. The repair desk is warned of the double.
- A sale's 14 days run through the 14th day after the day it was registered, in the desk's time zone, whatever its date of sale. They cover every field, and no correction starts them again. A sale that's removed and registered again has 14 days of its own.
- A machine's screen tells its dealer the last day for corrections. After that it offers neither correcting nor removing, and says to ask an admin. A form that was left open is refused with the same advice. Once the machine has been billed, the screen says that in place of the last day.
- A machine's screen shows the whole history of each removed sale of its dealership that at any time had its present serial number. Each is set apart and marked as removed, the latest removal first, and a notice near the top says that there is one. Like the machine's own history, they aren't printed.
- A removed sale changes no end date and no verdict, and is in no list or count.

### Warranties and workshop days
- The day of the sale is the first covered day, so 12 months from March 10 run through March 9. If the last month is too short to have that date, they run through its last day.
- A warranty is 0 to 240 whole months. With 0, that part is never covered.
- "Days left" includes today. Coverage is "ending soon" with 30 days left or fewer.
- When a fault is covered, the app says "Warranty pays", and its bill charges that to the dealership.
- The day a machine arrives and the day it leaves both count, so a repair on the spot adds one day.
- A stay that begins in time adds all of its days, even if it runs past the end date.
- If a fault is reported in time, but the machine only arrives after the end date, the warranty pays for that fault and the stay adds nothing.
- A stay extends only the sale that its fault is now under, even if another has the same serial number.
- A stay with no leaving date counts through today, so the end date moves each day, and the machine stays on the Workshop screen, until someone ends it.
- Handing a machine back ends all of its open stays, whichever faults they're for. A leaving date that's typed for one fault doesn't end another's stay.
- A check-in or a hand-back is refused if a colleague has changed the stays that it's about since the screen showed them. The technician can then press again.
- A fault shows each end date as it stood when the fault was reported, so it counts only the workshop days before then.
- A line of the working gives its stay's true dates, or says that the machine is still in the workshop. If the stay ran into the day of the report, the line says that only the days before the report count, unless it began too late for any to count.

### Moving a fault
- A technician finds the other machine with the Machines list's search, and sees its product, serial number, customer and dealership before confirming. Its screen then opens. It may be another dealership's.
- Until a search's answer has come, no machine can be picked, and Enter does nothing.
- The fault keeps its description, report day and stays, even an open one, and they count for the new machine alone.
- Each machine's history gains one entry, with the fault and its dates. It names the other machine's product, serial number and customer as they were at the move, and links to it. If that machine is another dealership's, a dealer reads only "another machine".
- Moving issues nothing. Earlier bills and credit notes stay with the machine that they were issued for, which still counts as billed.
- A move is refused if the fault is closed, differs from what the technician saw or is no longer on that machine, or if the chosen sale has been removed. A closed fault has no button for moving.
- A move to a machine that was sold after the day of the report is refused, until one of those dates is corrected. No other correction to the chosen sale stops it.
- A press on a fault that's no longer on its machine says that it has been removed or moved.

### Closing, reopening and statements
- Closing a fault issues a bill, dated today at the desk. It keeps the dealership, customer, product, serial number, fault, report day, costs, payers and both end dates when reported, as they then were. A warranty of 0 months has no end date, and the bill says "Not included".
- Closing is refused if the fault or its payers have changed since the technician saw them. A fault with an open stay has no button for closing.
- Reopening a fault issues a credit note, dated today, with the bill's number and the reason. It repeats the bill's names and dates, whatever has been corrected since. It's refused unless the technician saw the bill that now stands.
- A bill that has been reversed has a notice above it, printed too, which names its credit note and links to it.
- A closed fault is marked "Bill out of date" while a verdict differs from its bill's payer, for a cost above zero. Nothing is issued until a technician reopens it.
- While a fault has that mark, its bill has a notice above it that links to the machine, and that bill's line is marked on the statement of its own month. The statement counts those bills beside what's owed, and so does the overview, unless there are none. All of these are printed, and no amount changes.
- A fault is just one of not closed, billed and bill out of date, so the filter "Billed" leaves out those that are marked.
- A machine's screen lists all of its bills and credit notes by number, even those of a removed fault. Each opens on a screen of its own, which prints without the app's header. A credit note's reason is printed too.
- A statement lists by number the bills and credit notes that are dated in its calendar month, with credit notes negative. Its heading has the dealership's present name, and its lines have the names on their bills.
- The overview has every dealership, even one that owes nothing for the month.

### What can be entered
- A cost is 0 to 99,999.99, with two decimals at most, and has no currency or tax. A reason for reopening is up to 300 characters, and isn't blank.
- No date can be entered that's after today or before 1990. "Today" is the server's, in the time zone TZ.
- Serial numbers are compared by their letters and digits alone, whatever their case. So in a search, a word that has no letter or digit rules nothing out.
- A search goes by its first 200 bytes. A list refuses a sort of over 200 bytes, or a filter of over 32,000, which is about 700 ticked dealerships.
- A new or changed name of a product, customer, dealership or person is refused, beside its field, if it holds U+0000 to U+001F or U+007F to U+009F. One that's already saved still opens, and blocks no other change.
- A long name, serial number or description wraps, so it pushes no column out of view. Only the header's account button cuts a name short.
- On screen and in print, a name, description or reason never reorders the text around it, even in Hebrew or Arabic, and an arrow points from old to new. What's saved stays as it was typed.
- A fault has at most 20 stays.
- There are no quotas, since an admin lets each account in and can disable it. README.md has the sizes at which screens fail.

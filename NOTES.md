# Notes

What a screen is said to show here, it shows up to the sizes that README.md gives under Known limits.

## Rules that must always hold

### Who may see and do what
Nobody sees or does more than this, by any route. So not even an admin can register a sale or change a fault.

| | Sees | Does |
|-|-|-|
| Someone who has just joined | Nothing | Waits for an admin to give them a role |
| Dealer | The machines that their one dealership sold, with their faults, history and bills, and its statements | Registers its sales. Corrects or removes one that has no faults and was never billed, within its 14 days |
| Technician | Every machine, bill and statement, and the overview | Records, corrects and removes faults and workshop dates. Moves, closes and reopens faults |
| Admin | The same, and everyone's account | Gives roles, names dealerships and decides who works for them. Corrects any sale, and removes one that has no faults and was never billed |

- A dealer never sees or learns anything of another dealership's sales, removed or not, or of its bills.
- A sale's 14 days run through the 14th day after it was registered, in the desk's time zone, whatever its date of sale. They cover every field, and no correction starts them again, though a sale that's removed and registered again has its own. The machine's screen tells its dealer the last day. After that it offers neither correcting nor removing, and both it and a form that was left open say to ask an admin.
- A machine that has been billed stays so, even if the bill is reversed and its fault moved or removed. Its dealer's screen says that in place of the last day.
- Disabling an admin, or giving them another role, withdraws for good each unaccepted invitation that they were the last to send, and each that has no recorded sender. Someone who has only been invited as an admin isn't one yet.

### Coverage
- Parts and labor each have their own length, their own end date and their own verdict.
- Coverage is judged on the day that a fault was reported, so its end dates count only the workshop days before then.
- A day in the workshop is added only once, however many stays include it.
- A stay never revives coverage that had already ended.
- A customer never loses a day of warranty to the workshop, and never gains one.

### Records
- A sale stays with the dealership that registered it, and no dealership has the same serial number twice.
- No fault is reported before its machine was sold. No stay begins before its fault was reported, or ends before it begins.
- A move never loses or doubles a fault or a stay, and a refused one changes nothing on either machine.
- Every change to a sale or a fault, including a move, a closing and a reopening, is written in the machine's history. It has the name of whoever made it, and what was there before and after. The history has nothing else, and is never rewritten.
- Removing a sale and registering it again never hides its earlier terms. A machine's screen shows the whole history of each removed sale of its dealership that ever had its present serial number.

### Bills
- Once issued, a bill or a credit note never changes or disappears, and is on exactly one statement.
- No fault is charged twice: to the cent, a fault's bills less its credit notes come to its costs while it's closed, and to nothing for either payer otherwise.
- Each cost goes whole to whoever its verdict names when the fault is closed. The dealership that sold the machine bears the warranty's share.
- Each dealership's bills and credit notes share one run of numbers, from 1, with no gaps or repeats.
- A closed fault has no open stay, and can't be edited, moved, removed or checked in.
- A closing is refused if the fault or its payers have changed since the technician saw them, or if it has since been closed on any machine. A reopening is refused unless they saw the bill that stands.
- A bill is out of date exactly while its fault is closed with it and a verdict differs from its payer, for a cost above zero. The fault then reads "Bill out of date" and not "Billed", in filters too. The bill has a notice that links to the machine, and its line is marked on its own month's statement. That statement and the overview count any such bills beside what's owed. The marks are printed too.

## Other rules that a user would notice

### Sales
- Two dealerships may register the same serial number, since refusing would tell one what the other has sold. The repair desk is warned of the double.
- A removed sale counts toward no end date, list or total. On a machine's screen each is set apart and marked, the latest removal first, and a notice near the top says that there is one. No history is printed.

### Warranties and workshop days
- The day of the sale is the first covered day, so 12 months from March 10 run through March 9. If the last month is too short to have that date, they run through its last day.
- "Days left" includes today. Coverage is "ending soon" with 30 days left or fewer.
- The day a machine arrives and the day it leaves both count, so a repair on the spot adds one day.
- A stay that begins in time adds all of its days, even if it runs past the end date. One that begins later adds nothing, though the warranty pays for its fault if that was reported in time.
- A stay extends only the sale that its fault is now under, whether or not the fault is closed.
- A stay with no leaving date counts through today, so the end date moves each day, and the machine stays on the Workshop screen, until someone ends it.
- Handing a machine back ends all of its open stays, whichever faults they're for. A leaving date that's typed for one fault doesn't end another's stay.
- A check-in or a hand-back is refused if a colleague has changed the stays that it's about since the screen showed them. The technician can then press again.
- A line of the working gives its stay's true dates, or says that the machine is still in the workshop. If the stay ran into the day of the report, the line says that only the days before the report count, unless it began too late for any to count.

### Moving a fault
- A technician finds the other machine, of any dealership, with the Machines list's search. Until the search has been answered, nothing can be picked, even by Enter. They confirm the product, serial number, customer and dealership that it found, and that machine's screen then opens.
- The fault keeps its description, report day and stays, even an open one. Its earlier bills and credit notes stay with the machine that they were issued for.
- Each machine's history gains one entry, with the fault and its dates. It names the other machine's product, serial number and customer as they were at the move, and links to it. If that machine is another dealership's, a dealer reads only "another machine".
- A move is refused if the fault differs from what the technician saw, or if the chosen sale has been removed or is dated after the report.
- A press on a fault that's no longer on its machine is refused, and says that it has been removed or moved.

### Bills and statements
- A bill is dated today at the desk. It keeps the dealership, customer, product, serial number, fault, report day, costs, payers and both end dates when reported, as they then were. For a warranty of 0 months, it says "Not included".
- A credit note is dated today, and has the bill's number and a reason, which is printed too. It repeats the bill's names and dates, whatever has been corrected since. The reversed bill gains a notice, printed too, which links to it.
- A closed fault's only button is "Reopen", and a fault with an open stay has none for closing.
- A machine's screen lists all of its bills and credit notes by number, even those of a removed fault. Each opens on a screen of its own, which prints without the app's header.
- A statement lists by number the bills and credit notes that are dated in its calendar month, with credit notes negative. Its heading has the dealership's present name, and its lines have the names on their bills.
- The overview has every dealership, even one that owes nothing for the month.

### What can be entered, and how it's shown
- A warranty is 0 to 240 whole months. With 0, that part is never covered.
- A fault has at most 20 stays.
- A cost is 0 to 99,999.99, with two decimals at most, and has no currency or tax. A reason for reopening is up to 300 characters, and isn't blank.
- No date can be entered that's after today at the desk, or before 1990.
- Serial numbers are compared by their letters and digits alone, whatever their case. So in a search, a word that has no letter or digit rules nothing out.
- A search goes by its first 200 bytes. A list refuses a sort of over 200 bytes, or a filter of over 32,000, which is about 700 ticked dealerships.
- A name of a product, customer, dealership or person is refused, beside its field, if it's new or changed and holds U+0000 to U+001F or U+007F to U+009F.
- In a list, and on the screen of a machine, a bill or a statement, a long name, serial number or description wraps, and pushes no column out of view.
- In the app's own wording, on screen and in print, a name, description or reason never reorders the text around it, even in Hebrew or Arabic, and an arrow points from old to new.

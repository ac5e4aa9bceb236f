# Notes

## Open questions
The spec leaves these open. Each has the answer that the app gives today.

1. **Do the day a machine arrives and the day it leaves both count?** Yes, so a repair on the spot adds one day.
2. **Does a stay that begins in time, and runs past the end date, add all of its days?** Yes. The warranty's clock stops while the machine is in the workshop.
3. **A fault is reported in time, but the machine only arrives after the end date. What then?** The warranty pays for that fault, and the stay adds nothing, since it would revive coverage.
4. **Is a dealer a person or a shop?** A shop. Each dealer's account belongs to one dealership, and colleagues share its machines.
5. **May two dealerships register the same serial number?** Yes, since refusing would tell one what the other has sold. The repair desk is warned of the double.
6. **Who pays when a fault is covered?** The app says "Warranty", and doesn't say whether the seller or the maker bears that.
7. **May a dealer change a warranty after the customer has complained?** Yes, until a technician records the fault. So a dealer who hears first can lengthen a warranty that has ended, and it then pays. The history shows the change. The alternative is that only an admin corrects a sale, some days after it was registered.
8. **Should anyone be able to read a removed sale's history?** Nobody can, though it's kept. So a dealer who removes a sale and registers it again, with other terms, leaves nothing on any screen but the new time of registering. The alternative is to show it with any later sale of that serial number.
9. **Do two sales of one serial number share their workshop days?** No. A stay extends only the sale that it was recorded under, so choosing the wrong one costs the customer those days.
10. **Does a leaving date that's typed for one fault end another fault's open stay?** No, only "Hand back today" ends them all. A stay that's left open goes on adding days, and the machine stays on the Workshop screen until someone ends it.
11. **Is there a limit on what one account may save?** No. A dealer's script could fill the server with sales, or correct one until its screen no longer opens, and a technician could do the same with hundreds of faults. The alternative is a quota, which would need the busiest dealer's figures.

## Rules that must always hold

### Who may see and do what
| | Sees | Does |
|-|-|-|
| Someone who has just joined | Nothing | Waits for an admin to give them a role |
| Dealer | The machines that their dealership sold, with their faults and history | Registers its sales. Corrects or removes one that has no faults |
| Technician | Every machine | Records, corrects and removes faults and workshop dates |
| Admin | Every machine, and everyone's account | Gives roles and names dealerships. Corrects any sale, and removes one that has no faults |

- A dealer never sees a machine that another dealership sold.
- Only technicians change faults and workshop dates. Not even an admin can.
- Only a dealer registers a sale, and it stays with their dealership.
- Once a machine has a fault, only an admin can correct its sale, since that can change who pays.
- Only an admin decides who works for which dealership.

### Coverage
- Parts and labor each have their own length, their own end date and their own verdict.
- Coverage is judged on the day that a fault was reported. No workshop day from then on changes who pays for it.
- A day in the workshop is added only once, however many stays include it.
- A stay never revives coverage that had already ended.
- A customer never loses a day of warranty to the workshop, and never gains one.

### Records
- A dealership never has the same serial number twice.
- No fault is reported before its machine was sold. No stay begins before its fault was reported, or ends before it begins.
- A machine that has faults is never removed.
- Every change to a sale or a fault is written in the machine's history, under the name of whoever made it, with what was there before and after. The history has nothing else, and is never rewritten.

## Other rules that a user would notice
- The day of the sale is the first covered day, so 12 months from March 10 run through March 9. If the last month is too short to have that date, they run through its last day.
- A warranty is 0 to 240 whole months. With 0, that part is never covered.
- "Days left" includes today. Coverage is "ending soon" with 30 days left or fewer.
- A stay with no leaving date counts through today, so the end date moves each day until the machine is handed back.
- Handing a machine back ends all of its open stays, whichever faults they're for.
- A check-in or a hand-back is refused if a colleague has changed the stays that it's about since the screen showed them. The technician can then press again.
- A fault shows each end date as it stood when the fault was reported, so it counts only the workshop days before then.
- No date can be entered that's after today or before 1990. "Today" is the server's, in the time zone TZ.
- Serial numbers are compared by their letters and digits alone, whatever their case. So in a search, a word that has no letter or digit rules nothing out.
- A search goes by its first 200 bytes. A list refuses a sort of over 200 bytes, or a filter of over 32,000, which is about 700 ticked dealerships.
- A fault has at most 20 stays.

# Reviews

## 2027-01-08, at 39f5f86
No bug was found.

### What was tried
- About 460,000 random runs of up to 16 services, against a model written for this review. They mixed bookings, bridges, `--max-group`, silent and dying agents, losses, delays and crashes. Groups, waves, their order, `booked` lines, bridges, suggestions and exit codes all agreed, and every refusal was true. With an agent unanswered, some impossible bookings weren't refused: see 1 and 2 below.
- About 59,000 pairs of runs with bookings and a silent agent, where the second had other faults and killed agents that had their waves. The plan or the refusal never changed.
- Odd text: a byte-order mark, stray line breaks, invisible characters, both forms of an accent, names like `@a`, `5` and `help`, and the same diagram twice. Odd waves for `--book`, and the other options at their limits. A link, a pipe, a file cut short, a full disk, and the program's own output as its input.
- 10,000 services as pairs, a hub, chains and random calls, some with every service booked, and 500 that all call each other. The slowest were the chains, at 65 and 79 s, which is in line with README.md.

### For the owner to decide
1. **With an agent unanswered, an impossible booking may be shown with no warning.** This is the open question in NOTES.md. `examples/bank.txt --silent fraud --book cards 5 --book payments 3` exits with 1 and shows both bookings, under groups with no wave. They're refused once fraud answers. The live agents already know enough, since cards is told that fraud calls it, but an agent's callers aren't used. No wrong wave is printed, but someone could hold a date that can't be kept.
2. **That can happen even when no answer could save the booking.** Give `a -> b`, `b -> x` and `x -> a`, with `--silent x --book a 3 --book b 3 --book x 1`. The reported calls let a and b share a wave only in a group with x, which is booked for another. It exits with 1 and shows a and b as booked. NOTES.md allows that, since neither is in a finished group. But README.md says under "Bookings" that a booking "is refused if the calls that were reported already rule it out", which promises more.
3. **An unanswered service's booking isn't shown at all.** `examples/bank.txt --silent web --book web 1` prints `Unanswered: web` and nothing about its booking, which is three waves too early. NOTES.md says so.
4. **A diagram that's cut short gives a "Complete" plan.** Cut examples/bank.txt just after `ledger     ->`, and accounts and ledger are put in different waves, with exit 0. Empty input, as from a command that failed earlier in a pipe, is "Complete: 0 services". Not every cut can be noticed, but a bare arrow or an empty diagram could be refused.
5. **A slip in a name hides a cycle.** `a -> b` with `b -> A`, or with a Cyrillic `а`, gives three waves and exit 0. README.md warns of it. The program could point out names that differ only in case or script.
6. **A long `--delay` takes much more memory than README.md gives.** For 10,000 services with four random calls each, it was 330 MB by default, 1.1 GB with `--delay 20`, and 2.5 GB with `--delay 100 --patience 1000`.

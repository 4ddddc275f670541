# Reviews

## 2027-01-08, at 39f5f86
No bug was found.

### What was tried
- About 460,000 random runs of up to 16 services, against a model written for this review. They mixed bookings, bridges, `--max-group`, silent and dying agents, losses, delays and crashes. Groups, waves, their order, `booked` lines, bridges, suggestions and exit codes all agreed, and every refusal was true. With an agent unanswered, some impossible bookings weren't refused: see 1 and 2 below.
- About 59,000 pairs of runs with bookings and a silent agent, where the second had other faults and killed agents that had their waves. The plan or the refusal never changed.
- Odd text: a byte-order mark, stray line breaks, invisible characters, both forms of an accent, names like `@a`, `5` and `help`, and the same diagram twice. Odd waves for `--book`, and the other options at their limits. A link, a pipe, a file cut short, a full disk, and the program's own output as its input.
- 10,000 services as pairs, a hub, chains and random calls, some with every service booked, and 500 that all call each other. The slowest were the chains, at 65 and 79 s, which is in line with README.md.

### For the owner to decide
1. **With an agent unanswered, an impossible booking may be shown with no warning.** This is the open question in NOTES.md. `examples/bank.txt --silent fraud --book cards 5 --book payments 3` exits with 1 and shows both bookings, under groups with no wave. They're refused once fraud answers. The live agents already know enough, since cards is told that fraud calls it, but an agent's callers aren't used. No wrong wave is printed, but someone could hold a date that can't be kept.
2. **That can happen even when no answer could save the booking.** Give `a -> b`, `b -> x` and `x -> a`, with `--silent x --book a 3 --book b 3 --book x 1`. The reported calls let a and b share a wave only in a group with x, which is booked for another. It exits with 1 and shows a and b as booked. NOTES.md allows that, since neither is in a finished group. But README.md says under "Bookings" that a booking "is refused if the calls that were reported already rule it out", which promises more.
3. **An unanswered service's booking isn't shown at all.** `examples/bank.txt --silent web --book web 1` prints `Unanswered: web` and nothing about its booking, which is three waves too early. NOTES.md says so.
4. **A diagram that's cut short gives a "Complete" plan.** Cut examples/bank.txt just after `ledger     ->`, and accounts and ledger are put in different waves, with exit 0. Empty input, as from a command that failed earlier in a pipe, is "Complete: 0 services". Not every cut can be noticed, but a bare arrow or an empty diagram could be refused.
5. **A slip in a name hides a cycle.** `a -> b` with `b -> A`, or with a Cyrillic `а`, gives three waves and exit 0. README.md warns of it. The program could point out names that differ only in case or script.
6. **A long `--delay` takes much more memory than README.md gives.** For 10,000 services with four random calls each, it was 330 MB by default, 1.1 GB with `--delay 20`, and 2.5 GB with `--delay 100 --patience 1000`.

## 2027-01-08, at b096de6
A second look, at what the review above left out. No bug was found.

### What was tried
- About 256,000 random runs of up to 70 services, with up to four agents silent or dying partway, against a new model. It checked sample cycles, "waiting for", that no live agent is called unanswered, that a result is withheld only when it depends on an unanswered agent, and the wave and the booking that a refusal names. All agreed with NOTES.md. With too little patience, the model objected, as it should.
- 10,000 services with a third of them silent, with one dying, with 90% loss, as a grid, with 10 or 30 calls each, and with thousands of groups over `--max-group`. None took more than 44 s or 462 MB. For four shapes the suggestions were pasted in, and the group sizes, waves and bridges all checked out.
- Diagrams in other notations, UTF-16, two files joined with a byte-order mark between them, and characters that NFC changes. Options that are misused or repeated, a folder as the file, and closed standard streams.

### For the owner to decide
1. **A bridge can be "not needed" while the suggestions below it rely on it.** Give `a -> b, c`, `b -> a, c`, `c -> a` and `a ~> c`, with `--max-group 1`. It prints `a ~> c: not needed`, and suggests `a ~> b`. Someone who follows both, dropping the first and adding the second, still has a and c in a group that's too large. With both bridges, `a ~> c` is needed from wave 1 to wave 2. Each line is true of the diagram as given, and a new run shows the change, but README.md doesn't say to keep such a bridge.
2. **Some other notations are read as a different diagram, and give a "Complete" plan.** All of these follow README.md's rules, and exit with 0.
   - Callees indented on the lines below their arrow are read as services with no calls. The four lines `a ->`, `  b`, `b ->` and `  a` give two groups in wave 1, and no cycle. Refusing a bare arrow, as in point 4 above, would catch this too.
   - `//` doesn't begin a comment. `//b -> a` adds a service named `//b`, and a line of just `//` adds one named `//`.
3. **The deepest diagrams in scope take about twice the longest time in README.md.** A ring of 10,000 took 184 s, and a chain of 9,999 with one more service that calls them all took 213 s. Both were timed with other runs going, and stayed under 250 MB. README.md does warn that long paths are slowest, and a real estate is unlikely to be that deep. One with 788 waves took 28 s.
4. **A booking can push its callers past wave 100,000.** `a -> b` with `--book b 100000` puts a in wave 100001, which can't itself be booked. The ticket limits only the booked wave.

# convoy

Convoy plans the order in which to move a bank's services to a new platform, so that no service moves before one that it calls.

Services that call each other in a circle, directly or through others, have to move together. They form a **group**, and any other service is a group by itself. A **wave** is one numbered step of the migration. Each group is put in the first wave that comes after those of all the groups that it calls, so the groups in one wave can move in any order.

Nobody in such a bank has a diagram of all the calls. So the plan is found by **agents**, one beside each service, which know only their own callers and callees and pass messages to them. The command simulates this. You give it a diagram, it tells each agent just its own part, and it prints what they find over a network that loses messages.

## Making a plan
Run `stet build`, which writes the program to tmp/main. Give it a diagram in a file, or on standard input. Each line names a service, and then the services that it calls.

    $ cat examples/small.txt
    web      -> login, payments
    payments -> fraud, ledger
    fraud    -> payments
    $ tmp/main examples/small.txt
    Wave 1
      Group 1: ledger
      Group 2: login
    Wave 2
      Group 3: fraud, payments
        cycle: fraud -> payments -> fraud
    Wave 3
      Group 4: web
    Complete: 5 services in 4 groups and 3 waves.
    Simulated 6 ticks, 78 messages (10 lost) and 0 crashes.

Here ledger and login call nothing, so they move first. Next come fraud and payments, which move together, and the `cycle` line shows why. Last comes web. The count of messages goes to standard error, and a tick is one step of simulated time.

| Exit code | Meaning |
|-|-|
| 0 | The plan is complete: every service has a wave. |
| 1 | The plan is incomplete. |
| 2 | The diagram or an option was refused, and there's no plan. |
| 3 | Some of the output couldn't be written. |

## When an agent doesn't answer
If an agent never answers, whatever depends on it is marked incomplete, and the rest of the plan is still given. `--silent` simulates that:

    $ tmp/main examples/small.txt --silent login
    Wave 1
      Group 1: ledger
    Wave 2
      Group 2: fraud, payments
        cycle: fraud -> payments -> fraud
    Incomplete: no wave yet
      Group 3: web
        members: finished
        waiting for: login
    Unanswered: login
    Incomplete: 3 of 5 services placed in a wave.
    Simulated 210 ticks, 308 messages (32 lost) and 14 crashes.
    An unanswered agent may only be slow. If it's running, try a greater --patience.

Nobody knows what login calls, so web can't be given a wave. Its group is **finished**, which means that all its members are known. If the unanswered agent might be hiding more of them, the line says `members: incomplete, there may be more`.

A slow agent can't be told from a dead one. So whenever a plan has an unanswered agent, a line on standard error suggests a greater `--patience`, which is how many ticks to wait without progress.

Given enough patience, lost, late and repeated messages and brief crashes only delay the plan. Some of each are on by default, and `--help` lists the options. These examples, and those that follow, use the twelve services in [examples/bank.txt](examples/bank.txt).

    tmp/main examples/bank.txt                                          # a complete plan
    tmp/main examples/bank.txt --loss 90 --crashes 20 --patience 2000   # the same plan, later
    tmp/main examples/bank.txt --stop ledger 6                          # an agent dies at tick 6

## Bridges
A bridge is a temporary link that lets a moved service call one that hasn't moved. A line such as `payments ~> fraud, cards`, anywhere in the diagram, marks those calls as bridged. Each has to be a call between two different services that a `->` line gives. The groups and waves are then as if those calls didn't exist, and the plan says when each bridge is needed:

    Bridges
      payments ~> fraud: needed from wave 3 to wave 5

It's `needed in wave 3` if both ends have that wave, in different groups. It's `not needed` if they're in one group that isn't too large, or the callee's wave is earlier. Between groups, it's `incomplete` if either end is unanswered or has no wave.

`--max-group N` gives the most services that can move together, and changes no group or wave. A larger group is marked `too large`, and if it's finished, it gets suggestions that can be pasted into the diagram:

    $ tmp/main examples/bank.txt --max-group 2
    ...
      Group 6: cards, fraud, payments
        cycle: cards -> payments -> fraud -> cards
        too large: 3 services
    ...
    Suggested bridges
      payments ~> fraud # group 6
    Complete: 12 services in 9 groups and 4 waves.

The suggestions rely on any bridges that are already inside the group. So a bridge with both ends in a group that's `too large`, finished or not, is listed as `keep it if group 6 is split` in place of `not needed`. Paste in a finished group's suggestions and drop every bridge that's `not needed`, and its members are in groups of N at most.

**These needn't be the fewest bridges.** None of them can be left out, but another choice may need fewer.

## Bookings
`--book NAME WAVE` puts a service in a wave from 1 to 100,000, and can be repeated. The rest of its group moves with it, and their callers move later. Every other service still moves as early as it can. An empty wave has no heading, but it's counted.

    $ tmp/main examples/bank.txt --book web 6
    ...
    Wave 4
      Group 8: mobile
    Wave 6
      Group 9: web
        booked: web for wave 6
    Complete: 12 services in 9 groups and 6 waves.

A booking that can't be used is bad input, and no plan is printed. That's an unknown name, a wave out of range, different waves for one service or one group, or a wave that leaves too few earlier ones for the groups that it calls:

    $ tmp/main examples/bank.txt --book web 6 --book login 6
    convoy: web is booked for wave 6, but can't move before wave 7, since it depends on login, which is booked for wave 6

Bridging a call lets its caller be booked sooner. But breaking up a group can take more waves, so a booking may be refused once suggestions are pasted in.

A plan shows each booking once. If its service has no wave, the line says `(not confirmed)`, under the service's group or, if it's unanswered, like this:

    $ tmp/main examples/bank.txt --silent web --book web 1
    ...
    Unanswered: web
      booked: web for wave 1 (not confirmed)

**A booking that's not confirmed may be impossible,** as that one is.

## Limits
Convoy is meant for up to 10,000 services, though it doesn't refuse more. Memory grows with the square of the number of services, and with the delay. Long chains of calls are slowest. These were measured on one core:

| Diagram | Options | Cost |
|-|-|-|
| 10,000 services with four random calls each | | 7 s and 330 MB |
| The same | `--delay 20` | 1.1 GB |
| The same | `--delay 100 --patience 1000` | 2.5 GB |
| The same | `--max-group N`, from 1 to 9,000 | 1 to 5 s more |
| The same with its suggestions pasted in, which gives 538 waves | `--max-group 100` | 26 s |
| 25,000 services with four random calls each | | 37 s and 1.9 GB |
| A ring of 8,000 | | 90 s |
| A ring of 10,000 | | 133 s |

A service can be booked for a wave from 1 to 100,000. A booking can push its callers past wave 100,000, into waves that can't themselves be booked.

A plan is only as good as its diagram, and two kinds of mistake get no warning:
- A diagram that's cut short after a whole line, or in or just after a name, is planned as it stands.
- A misspelled name, or one with a look-alike letter from another script, is read as a service of its own, and so can hide a cycle. Only a slip of case gets a warning.

## Fine print
**Names and comments.** A name is made of letters and digits of any script, with their accents, and the signs `_ - . / : @ $ +`, as in `/srv/db` or `https://pay/v2`. It can't begin with `-` or `//`, or end with `-`, `.` or `:`. A `#` begins a comment at the start of a line, or after a space or a tab. Anything else, such as `a-->b`, `b;`, `c#-api` or `//b`, is refused, with the line's number and what's at fault.

**Missing callees.** A service with no calls is written as its name alone. A line with no callee after `->` or a comma is refused, and so is a diagram with no services, since either may have been cut short.

**Case.** Names that differ only in case are different services, so a slip of case can hide a cycle. With any plan, each such set gets a warning on standard error, as in `These names differ only in case: A, a`. That goes by Unicode's simple case folding, so `ß` and `ss` aren't alike.

**Dead agents.** An agent that has reported its wave has answered, even if it dies afterwards. The exception is one that died before passing on something that a live agent with no wave still needs. That one is unanswered, so that the plan names the cause.

**How suggestions are chosen.** A member's load is how many unbridged calls come to it from other members. Those calls are sorted by the caller's load minus the callee's, lowest first, and then by name. Each is left unbridged unless that would make a group of more than N, and the rest are suggested.

**Bookings that aren't confirmed.** The check on bookings only counts waves along the calls that the answering agents say they make. It takes an unanswered service to call nothing, even if its callees know better, and it lets the two ends of a call share a wave if neither is in a finished group. So it can pass a booking that the reports are enough to rule out, which is then refused once every agent answers.

## How it works
1. The diagram is read, or else refused (src/reader.stet, src/names.stet, src/refusal.stet). The simulation starts an agent for each service (src/simulation.stet, src/network.stet).
2. Each agent passes labels forward to its callees and backward to its callers. It tracks which services have been named and which have been heard from, so it knows when there are no more (src/labels.stet).
3. The labels that come from both directions are its group. The members pool the waves of their calls out of the group, and take the next wave, or a member's booking if that's later (src/knowledge.stet, src/agent.stet).
4. An agent saves what it learns, and repeats its news until each neighbor confirms it (src/node.stet, src/version.stet).
5. A collector gathers the agents' reports, and never tells them anything. Each report names one call inside its group, and following those gives the sample cycle. A report also says which calls aren't settled yet, so the collector can tell whether a dead agent is still needed (src/collector.stet, src/answers.stet, src/plan.stet).
6. No labels pass over a bridged call. The advice on bridges and large groups is worked out once the plan is made (src/advice.stet). The bridges are listed from the diagram and the plan, so none is missed when its agents are unanswered (src/bridges.stet). Suggestions use only the calls that a group's members reported (src/suggestions.stet, src/paths.stet).
7. The bookings are checked against the calls that the agents reported, and only then is the plan printed (src/bookings.stet, src/printout.stet).

## What's proved and what's tested
In short, it's proved that the groups and waves that a run finds are right. It's only tested that the input is read correctly, that the agents do finish, and that the plan is printed as it was found. `stet prove --thorough` checks the proofs, and `stet test --thorough --scripts` runs the tests.

The proofs cover every diagram, seed and mix of faults. They start once the calls, bridges and bookings have been read, and stop before anything is printed. Here, a call means one that isn't bridged, and a service *reaches* another if a chain of calls leads to it.

These are proved of the plan (`run` in src/simulation.stet, with its terms in src/plan.stet and src/truth.stet):
- Every service is listed exactly once, in a group or as unanswered. A plan is complete exactly when every service has a wave.
- The members of a group all reach each other, and a finished group leaves out no service that belongs in it.
- If a group has a wave, every other group that it calls has an earlier one. The waves are listed in order.
- A group's wave is the earliest that its calls allow, with no service moved before its booking.
- A group with an unanswered member isn't finished, and one that reaches an unanswered agent has no wave.
- "Waiting for" names every unanswered agent that the group calls directly. It names only unanswered agents that the group reaches, or that might be members of it.
- A sample cycle is made of real calls between the group's listed members, and repeats none of them. A finished group that has a cycle shows one, with at least two services if the group has several.
- Two runs of the same diagram and bookings never disagree about a finished group's members or a service's wave, whatever their faults.

These are proved of bridges and suggestions (src/bridges.stet, src/suggestions.stet):
- No bridge is left out, though its answer may be "incomplete".
- If a bridge is "not needed" and its caller has a wave, the callee is in the same group or an earlier wave.
- A needed bridge runs from its caller's wave to its callee's, whatever the faults.
- Bridging all of a finished group's suggestions leaves its members in groups of N at most, and leaving out any one of them doesn't.
- They're still in groups of N at most if, along with that, any or all of the bridges that are "not needed" are dropped.
- Faults never change a finished group's suggestions.

These are proved of bookings (src/bookings.stet, and `run` in src/main.stet):
- No plan gives a booked service any wave but its booked one.
- If the check on bookings finds one too early, no choice of waves could keep them all, with each group together and after those that it calls.

These are proved of the agents, throughout every run:
- Each starts with exactly its own callers, callees and booking.
- Each sends only in its own name, and only to its callers, its callees and the collector. It hears only from its callers and callees.

The compiler also checks, by the limits in package.stet, that only the simulation makes an agent, and that an agent learns only through its node. Nothing but review would stop a change that handed the agents the whole diagram.

The proofs don't say that a run ends, that it never panics, or that it finds anything: a plan that called every agent unanswered would meet them. These are only tested:
- The diagram, its bridges and the options are read as they're written. That includes the rules for names, that each `--book` gets to the service that it names, and that two waves for one service are refused.
- All that's printed is right, and so is the exit code. That includes gathering the bridges and each group's suggestions, the warnings about case, the wording of a refusal, and which bookings it names.
- Given enough patience, the agents do finish, and faults don't change the sample cycles or the order within a wave.
- Given enough patience, only silent or dead agents are called unanswered, and not one that had reported its wave and passed on all that the others need. They hold up only what depends on them, and every group with no wave names one. With too little patience, live agents are called unanswered too.
- "Waiting for" also names the nearest unanswered agents that a group reaches through other services, and those that might be members of it.
- The right bridges are "incomplete". One inside a group is to be kept if the group is too large, and is otherwise "not needed".
- The suggestions follow the order of loads, and an unfinished group gets none. Apart from the bridges to keep, `--max-group` only adds lines to the plan.
- The right bookings are refused when their services have no wave. A plan shows each booking once, in its wave or as "not confirmed".
- The simulation does lose, delay and repeat messages, and crash and stop agents, as the options ask.

Plans for generated diagrams of seven services are compared with a plain model (src/model.tests), under storms, deaths and too little patience. All that the command prints is compared with a separate reference (test/reference.stet), for generated diagrams of up to 140 services, and through the built program for eleven large ones of up to 10,000. slow/estate.stet, which is run by hand, times the suggestions for 10,000 services and pastes them in.

Each module's tests are beside it. The tests of the whole command are in src/command_tests/, with a file for each subject.

# convoy

Finds the services that must move together, and numbers their migration waves. An agent beside each service knows only its direct callers and callees. The agents pass labels over a simulated network, retrying through losses and crashes, and the command prints what they find.

## Running it
Build it with `stet build`, which writes tmp/main. The input is a file, or standard input, with a line such as `payments -> accounts, fraud` for each service. Only the simulation sees all of it.

    $ tmp/main examples/bank.txt
    Wave 1
      Group 1: archive
        cycle: archive -> archive
      Group 2: audit
      Group 3: customers
    Wave 2
      Group 4: accounts, ledger
        cycle: accounts -> ledger -> accounts
      Group 5: login
    Wave 3
      Group 6: cards, fraud, payments
        cycle: cards -> payments -> fraud -> cards
      Group 7: statements
    Wave 4
      Group 8: mobile
      Group 9: web
    Complete: 12 services in 9 groups and 4 waves.

A name is made of letters and digits of any script, with their accents, and the signs `_ - . / : @ $ +`. It can't begin with `-`, or end with `-`, `.` or `:`. A `#` begins a comment at the start of a line, or after a space or a tab. Anything else, such as `a-->b`, `b;` or `c#-api`, is refused, with the line's number and the character at fault.

A misspelled name, or one with a look-alike letter from another script, can't be told from a real service. It's read as written, as a service of its own, and so can hide a cycle.

Some faults are on by default, and `--help` lists the options. A count of messages, losses and crashes goes to standard error.

    tmp/main examples/bank.txt --loss 90 --crashes 20 --patience 2000   # the same plan, later
    tmp/main examples/bank.txt --silent fraud                           # an agent never answers
    tmp/main examples/bank.txt --stop ledger 6                          # one dies at tick 6

In the last two, the groups that depend on that agent are listed as incomplete, with what they're waiting for. The exit code is 0 for a complete plan, 1 for an incomplete one, 2 for bad input and 3 if output was lost.

An agent that has reported its wave has answered, even if it dies afterwards. The exception is one that died before passing on something that a live agent with no wave still needs. That one is unanswered, so that the plan names the cause.

A slow agent can't be told from a dead one. So whenever a plan has an unanswered agent, a line on standard error suggests a greater `--patience`.

On one core, 10,000 services with four random calls each took 7 s and 330 MB, and 25,000 took 37 s and 1.9 GB. Memory grows with the square of the services. Long paths are slowest: one ring of 8,000 took a minute and a half.

## Bridges
A bridge is a temporary link that lets a moved service call one that hasn't moved. A line such as `payments ~> fraud, cards`, anywhere in the diagram, marks those calls as bridged. Each has to be a call between two different services that a `->` line gives. The groups and waves are then as if those calls didn't exist, and the plan says when each bridge is needed:

    Bridges
      payments ~> fraud: needed from wave 3 to wave 5

It's `needed in wave 3` if both ends have that wave, in different groups. It's `not needed` if they're in one group, or the callee's wave is earlier. Between groups, it's `incomplete` if either end is unanswered or has no wave.

`--max-group N` gives the most services that can move together, and changes no group or wave. A larger group is marked `too large`, and if it's finished, it gets suggestions that can be pasted into the diagram:

    $ tmp/main examples/bank.txt --max-group 2
    ...
      Group 6: cards, fraud, payments
        cycle: cards -> payments -> fraud -> cards
        too large: 3 services
    ...
    Suggested bridges
      payments ~> fraud # group 6
    Complete: 12 services in 9 groups and 4 waves.

**These needn't be the fewest bridges.** None of them can be left out, but another choice may need fewer. A member's load is how many unbridged calls come to it from other members. Those calls are sorted by the caller's load minus the callee's, lowest first, and then by name. Each is kept unless that would make a group of more than N, and the rest are suggested.

For 10,000 services with four random calls each, suggesting added between 1 and 5 s, for N from 1 to 9,000. Pasting the suggestions in makes a deeper diagram, which is slower to plan: with N = 100, it had 538 waves and took 26 s.

## Bookings
`--book NAME WAVE` puts a service in a wave from 1 to 100,000, and can be repeated. The rest of its group moves with it, and their callers move later. Every other service still moves as early as it can. An empty wave has no heading, but it's counted.

    $ tmp/main examples/bank.txt --book web 6
    ...
    Wave 4
      Group 8: mobile
    Wave 6
      Group 9: web
        booked: web for wave 6
    Complete: 12 services in 9 groups and 6 waves.

A booking that can't be used is bad input, and no plan is printed. That's an unknown name, a wave out of range, different waves for one service or one group, or a wave that leaves too few earlier ones for the groups that it calls:

    $ tmp/main examples/bank.txt --book web 6 --book login 6
    convoy: web is booked for wave 6, but can't move before wave 7, since it depends on login, which is booked for wave 6

Bridging a call lets its caller be booked sooner. But breaking up a group can take more waves, so a booking may be refused once suggestions are pasted in.

A booked service that's waiting for an unanswered agent gets no wave. Its booking is refused if the calls that were reported already rule it out. Otherwise it's shown, and may still be refused once that agent answers.

## How it works
1. Each agent passes labels forward to its callees and backward to its callers. It tracks which services have been named and which have been heard from, so it knows when there are no more (src/labels.stet).
2. The labels that come from both directions are its group. The members pool the waves of their calls out of the group, and take the next wave, or a member's booking if that's later (src/knowledge.stet, src/agent.stet).
3. An agent saves what it learns, and repeats its news until each neighbor confirms it (src/node.stet).
4. A collector gathers the agents' reports, and never tells them anything. Each report names one call inside its group, and following those gives the sample cycle. A report also says which calls aren't settled yet, so the collector can tell whether a dead agent is still needed (src/collector.stet, src/answers.stet, src/plan.stet).
5. No labels pass over a bridged call. The bridges are listed from the diagram and the plan, so none is missed when its agents are unanswered (src/bridges.stet). Suggestions use only the calls that a group's members reported (src/suggestions.stet, src/paths.stet).
6. Before a plan is printed, the bookings are checked against the calls that the agents reported (src/bookings.stet).

## What's proved and what's tested
These are proved of the plan from any run that ends, for every diagram, seed and mix of faults. The claims are on `run` in src/simulation.stet, and their terms are in src/plan.stet and src/truth.stet. Here, a call means one that isn't bridged.
- Every service is listed exactly once, in a group or as unanswered. A plan is called complete exactly when every service has a wave.
- A finished group has exactly the services that can each reach the other. An unfinished one never joins services that can't.
- A group's wave is the earliest possible with nothing moved before its booking, and the waves are listed in order. If a group has a wave, every other group that it calls has an earlier one, and is listed before it.
- A group that has an unanswered member isn't finished, and one that reaches an unanswered agent has no wave.
- A group is only ever "waiting for" unanswered agents that it depends on, and it names all those that it calls directly.
- A finished group of several services shows a cycle of at least two, and a single finished service that calls itself shows that. Each step of any sample cycle is a real call between the group's listed members, and none comes up twice.
- If two runs both finish a service's group, it has the same members, and if both give it a wave, that's the same too.

These are proved of such a plan's bridges and suggestions, in src/bridges.stet and src/suggestions.stet:
- Every bridge gets an answer. If it's "not needed" and its caller has a wave, the callee is in the same group or an earlier wave.
- A needed bridge's waves are those of its caller and its callee, so two runs that both call it needed give the same waves.
- Bridging all of a finished group's suggestions leaves its members in groups of N at most, and leaving out any one of them doesn't.
- Two runs that both finish a group give it the same suggestions.

These are proved of bookings, in src/bookings.stet and on `run` in src/main.stet:
- A plan that's passed on to be printed lists no booked service in any wave but its booked one.
- If a booking is refused because its service "can't move before" some wave, that's true. No choice of waves would keep all the bookings, with each group together and after those that it calls.

These are proved of the agents, throughout every run:
- Each is started with exactly its own callers, callees and booking.
- Its labels and receipts go out in its own name, and only to those neighbors, and it gets none from anyone else. Its only other messages are reports to the collector.

The limits in package.stet have the compiler check that only the simulation makes an agent, and that only its node hands it anything to learn. Nothing but review would stop a change that gave the agents' code the whole diagram as a new argument.

The proofs start from a list of calls between numbered services, and stop at the plan, before it's printed. They don't say that a run ends, or that it never panics, and a plan that called every agent unanswered would meet them. So the rest is only tested:
- The agents do finish, given enough patience, and then the sample cycles and the order within a wave don't depend on the faults either.
- Given enough patience, the agents that are called unanswered are just the silent or dead ones that reported no wave, or that a live agent with no wave still needs. They hold up only what depends on them, and every group with no wave names one. With too little, live ones are called unanswered too.
- An agent that dies once it has reported its wave and passed it on changes nothing in the plan.
- "Waiting for" also names the nearest unanswered agents that a group reaches through other services, and those that may be members of it.
- The simulation does lose, delay and repeat messages, and crash and stop agents, as the options ask.
- Which bridges are "incomplete", and that one inside a group is "not needed".
- The suggestions are those that the order of loads gives, and an unfinished group gets none. `--max-group` only adds lines to the plan.
- A booking is refused even when its group has no wave, if the reported calls rule it out. Which bookings a refusal names.
- Reading the diagram, its bridges and the options, printing the plan, its bookings, its bridges, its suggestions and the hint about `--patience`, and the exit code. That each name keeps to the rules above is checked on every run.

Plans for generated diagrams of seven services are compared with a plain model (src/model.tests), under storms, deaths and too little patience. All that the command prints is compared with a separate reference (test/reference.stet), for generated diagrams of up to 140 services, and through the built program for eleven large ones of up to 10,000. slow/estate.stet, which is run by hand, times the suggestions for 10,000 services and pastes them in.

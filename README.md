# convoy

Finds the services that must move together, and numbers their migration waves. An agent beside each service knows only its direct callers and callees. The agents pass labels over a simulated network, retrying through losses and crashes, and the command prints what they find.

## Running it
Build it with `stet build`, which writes tmp/main. The input is a file, or standard input, with a line such as `payments -> accounts, fraud` for each service. Only the simulation sees all of it.

    $ tmp/main examples/bank.txt
    Wave 1
      Group 1: archive
        cycle: archive -> archive
      Group 2: audit
      Group 3: customers
    Wave 2
      Group 4: accounts, ledger
        cycle: accounts -> ledger -> accounts
      Group 5: login
    Wave 3
      Group 6: cards, fraud, payments
        cycle: cards -> payments -> fraud -> cards
      Group 7: statements
    Wave 4
      Group 8: mobile
      Group 9: web
    Complete: 12 services in 9 groups and 4 waves.

Some faults are on by default, and `--help` lists the options. A count of messages, losses and crashes goes to standard error.

    tmp/main examples/bank.txt --loss 90 --crashes 20 --patience 2000   # the same plan, later
    tmp/main examples/bank.txt --silent fraud                           # an agent never answers
    tmp/main examples/bank.txt --stop ledger 6                          # one dies at tick 6

In the last two, the groups that depend on that agent are listed as incomplete, with what they're waiting for. The exit code is 0 for a complete plan, 1 for an incomplete one, 2 for bad input and 3 if output was lost.

On one core, 10,000 services with four calls each took 7 s and 300 MB, and 25,000 took 32 s and 1.4 GB. Memory grows with the square of the services. Long paths are slowest: one ring of 8,000 took a minute.

## How it works
1. Each agent passes labels forward to its callees and backward to its callers. It tracks which services have been named and which have been heard from, so it knows when there are no more (src/labels.stet).
2. The labels that come from both directions are its group. The members pool the waves of their calls out of the group, and take the next wave (src/knowledge.stet, src/agent.stet).
3. An agent saves what it learns, and repeats its news until each neighbor confirms it (src/node.stet).
4. A collector gathers the agents' reports, and never tells them anything. Each report names one call inside its group, and following those gives the sample cycle (src/collector.stet, src/plan.stet).

## What's proved and what's tested
These are proved of the plan from any run that ends, for every diagram, seed and mix of faults. The claim is on `run` in src/simulation.stet, and its terms are in src/plan.stet and src/truth.stet.
- A finished group has exactly the services that can each reach the other. An unfinished one never joins services that can't.
- A group's wave is the earliest possible, and is later than the wave of any other group that it calls.
- A group that has an unanswered member isn't finished, and one that reaches an unanswered agent has no wave.
- Each step of a sample cycle is a real call between services that can each reach the other.

A plan that marked everything incomplete would meet those, so the rest is only tested, mostly against a plain model on generated diagrams and faults:
- The agents do finish, with the same plan whatever the faults, and a silent agent holds up only what depends on it.
- Every service is listed once, the waves are listed in order, and if a group has a wave, so has everything that it calls.
- A finished group that has a cycle shows one, and an incomplete group names the agents that it's waiting for.
- Reading the diagram and the options, and printing the plan.

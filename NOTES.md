# Notes

## Open questions about the spec
None.

## Rules that must always hold
1. Groups, waves, sample cycles and "waiting for" are just as if the bridged calls didn't exist. Going by the calls that are left:
   - Two services share a finished group exactly when each can reach the other.
   - A group's wave is the earliest that comes after those of all the groups that it calls, and isn't before a member's booking.
   - Every step of a sample cycle is a real call inside its group, and a finished group that has a cycle shows one.
2. Nobody is told to move a service before one that it calls, unless that call is bridged and the plan lists it as needed or incomplete.
3. A result that depends on an unanswered agent is marked incomplete, and one that doesn't is still given. Given enough patience, every group that has no wave names an unanswered agent that it's waiting for.
4. A dead agent has answered, and its death changes nothing in the plan, if it had reported its wave and no live caller or callee with no wave still needs something from it. Otherwise it's unanswered, and its reports are set aside.
5. Lost, late or repeated messages and crashes can delay the plan, but never change it. That includes the waves in which a bridge is needed, and a finished group's suggestions.
6. An agent is told only its own callers, callees and booking, and learns the rest from their messages. Review is enough to stop a change that hands agents the whole diagram, so long as README.md says so.
7. A line is either read as just the calls or the bridges that it shows, or refused. An arrow needs a callee on its own line, and a diagram needs a service. A bridge never adds a service or a call.
8. Pasting in all of a group's suggestions breaks it into groups of `--max-group` at most, and leaving out any one of them doesn't. Dropping every bridge that's `not needed` as well leaves none of its members in a larger group. They're worked out from the agents' reports alone.
9. `--max-group` never changes the groups, the waves, the last line or the exit code.
10. Every plan shows just the bookings that were made, each exactly once: in its booked wave, or as not confirmed if its service has no wave. A booking that can't be kept along with rules 1 and 2 is refused as bad input, or else is shown as not confirmed.

## Other rules
- The time and memory that README.md gives under "Limits" are good enough.
- "Depends on" has its narrow reading. A group's wave depends on every service that it reaches. Its membership is in doubt only if a member is unanswered, or if it both reaches an unanswered agent and is reached by one, since those two may call each other unseen. So a group can be finished and still have no wave.
- A group of one has a cycle only if its service calls itself.
- A name's letters and digits are Unicode's categories L and Nd, so `²` is refused. Its accents are Mn and Mc, and have to follow a letter, a digit or another accent. An invisible character is refused whatever its category.
- The warnings about case come after the plan and before the count of messages, and don't change the exit code. The names in one are in byte order, and the lines are in order of their first names. Folded names are compared in NFC, so `ǰ` and `J̌` are alike. There's no warning if the plan couldn't be written.
- A refusal gives the first bad line's number and one character at fault, with its code. An invisible one is given by its code alone, and there's none for a missing name or callee, or a name that begins with `//`. That start is blamed before anything else in the name.
- A line with both arrows is refused like any other that doesn't read well, but an arrow in a comment doesn't count. Only once every line reads well is a `~>` line refused for naming no callee, a call to itself or a call that no `->` line gives. That refusal names the line's first such call, in place of a character. A diagram with only `~>` lines is refused for the first of them, and not for having no services.
- Bridges are listed in order of caller and then callee. One with both ends in the same group is never `incomplete`, even if that group is unfinished.
- Suggestions are in order of group number, caller and callee. The count in `too large` has commas, as the last line's do.
- A `--max-group` too large for a signed 64-bit integer is refused as out of range.
- Of several bookings that can't be kept, the refusal gives the first by name, with its earliest wave and any booking that sets that wave. A refusal is all that's printed, with no count of messages.
- The `booked` lines of a group, and those of the unanswered services, are in order of name. A wave's number has no commas.
- An accented letter is the same whether it's written as one character or two. Names are printed and sorted in Unicode's composed form, NFC.
- Lines end with LF or CR LF. Any other line break inside a line, such as a lone CR, is refused, even in a comment.
- A service that's only named as a callee has an agent too. A service may have several lines, and a repeated call counts once.
- Waves start at 1. Groups in a wave, and the members of a group, are in the byte order of their names.
- A sample cycle is found by starting at the group's first member, and following each service's first call inside the group, by name, until one comes up again. A call to itself is the last resort. So the cycle needn't be the shortest, or pass through every member. None is shown that goes through an unanswered agent, or a service that isn't listed in the group.
- An unfinished group may be listed as several smaller ones, each marked incomplete.
- A crash lasts from 1 to 10 ticks. It loses the agent's retries and the messages that arrive meanwhile, but not what it had learned.
- Retries and reports go out every 5 ticks. The run ends when every agent has reported a wave, or after `--patience` ticks in which no report said anything new.
- If patience runs out, an agent that wasn't heard in the second half of that wait is taken for dead. So heavy loss or long delays need more patience, or live agents may be called unanswered. With less than 10, that can happen with no faults at all.
- An agent needs the wave of each callee outside its group. From callees inside it, it needs the labels of all that the group reaches, and word that every member's calls are settled. From callers inside it, it needs the members' labels. Any dead neighbor that could have given it what it lacks is unanswered, even if it's also waiting for another agent.
- A group with no wave is "waiting for" the nearest unanswered agents that it reaches. If its members are in doubt, it also names the nearest that reach it, unless it had already heard from everything that it reaches. It may not know of one that lies behind another, and it never names one that it doesn't depend on. If it knows of none, it's waiting for more time.
- An unanswered service is in no group. A plan that has one is incomplete, even if no group depends on it.
- If an agent is given several stops, the earliest counts.

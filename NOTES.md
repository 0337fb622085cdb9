# Notes

## Open questions
- **Who may retract a step?** SPEC.md doesn't say. Any member may, so that a branch is never held up by someone who is away. Everyone is told who did it.
- **Who may supply rules?** Any member may, at any time, and nothing judges whether a rule is true. A finished proof is only as good as the rules that it names.
- **Is there one group or many?** A server is one group, with one set of members and rules. The group may work on several proofs, which share no unknowns.
- **Is a proof finished if it leaves an unknown unset?** Yes, since it then holds for any value.
- **Should a proof be removable, or a member's share limited?** Neither is. One member can use up the 10,000 proofs for good, and with the longest statements and rules the server then holds about 2 GB.
- **Should names that look alike be told apart?** A name is compared byte by byte, and may hold an invisible character such as U+200B. So two symbols can look the same and clash, and a `FINISHED` can look like another statement. The alternative is to normalize names, and refuse those characters.
- **Should a step be refused if its rule was replaced while it was in flight?** A name that's withdrawn can be given to a new rule, and APPLY uses whichever has it when the step arrives. If none has, it's `missing`, and doesn't say who withdrew it.
- **Should the server check every proof when it starts?** It doesn't, since at the limits that would take about 0.1 s for each. Damaged files stop it from starting, but sound files that another program wrote are trusted.

## What must always hold
1. A proof is shown as finished only when every step checks and no goal remains.
2. No unknown is ever set to an expression that contains itself.
3. Retracting a step removes exactly the substitutions that the remaining steps don't require.
4. A step that fits is never refused as a conflict. A refusal changes nothing, and names the earlier choice that really got in the way.
5. Everyone at a proof sees the same goals and substitutions, changing in the same order.
6. A step that was confirmed is never lost, even in a crash.
7. Only the group's members can read or change anything.

## Other rules
- A step is judged against the board as it is when the step arrives. If its goal has changed since the member saw it, and the rule still fits, it's accepted.
- A member is sent every update that came before their request's reply, and then the reply.
- A step's number is the revision that it made. So numbers skip after a retraction, and are never used twice.
- Of two unknowns that are made equal, the newer is set to the older. Within one step or statement, the name that sorts first counts as older.
- Of steps that are only in the way together, the latest is named.
- A step that's both too large and in conflict is refused as a `conflict` or a `mismatch`, unless it runs out of room before the clash is reached. Then it's `large`.
- A member who falls more than 64 updates or 256 KB behind is sent the whole board in their place. So is one whose next update isn't among the server's latest 1,024 and 32 MB, over all proofs. One who reads nothing for a minute while output waits is disconnected.
- A proof remembers who removed the last 2,000 of its steps to go. A goal of a forgotten step is `missing`.
- A rule is never edited. A proof is never removed or restated, and a finished one can be reopened by a retraction.
- A member may be silent for any length of time between requests, and may have several connections. Their mistakes don't close the connection, apart from a line that's too long or takes over a minute to arrive.
- A new connection has a minute to begin its `HELLO`, which has exactly one space before the token and none after.
- The members are read at startup, so removing one takes a restart.

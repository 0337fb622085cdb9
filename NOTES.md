# Notes

## What must always hold
1. A proof is shown as finished only when every step checks and no goal remains.
2. No unknown is ever set to an expression that contains itself.
3. Retracting a step removes exactly the substitutions that the remaining steps don't require, including steps that use hypotheses or lemmas.
4. A theorem's fixed unknowns are never set, so what's finished is exactly what was stated.
5. A lemma always has a finished proof, and every instance of it follows from the supplied rules that BASIS lists for it, with no circular argument, whatever members do at the same time.
6. A refusal changes nothing, and names the earlier choice that really got in the way. A step that fits is never refused as a conflict. A goal is called `retracted` only if it once existed, unless its step was removed by a version that didn't count goals.
7. Everyone at a proof sees the same goals and substitutions, changing in the same order.
8. A step or a drop that was confirmed is never lost, even in a crash.
9. A drop is all or nothing. It changes no other proof's board, and nothing that RULES lists.
10. Only the group's members can read or change anything.
11. No RULE, PROVE or THEOREM is accepted with an invisible character, or with an unknown that holds a character outside README.md's list.
12. Any rule that RULE accepts can be sent to a new server as RULES prints it, and is the same rule there.

## Other rules

### Members and connections
- A server is one group, with one set of members and rules. The members are read at startup, so removing one takes a restart.
- Any member may supply or withdraw a rule, publish or drop a proof, or retract anyone's step. Their share isn't limited, so one member can use up the 10,000 proofs, until some are dropped.
- `HELLO` has exactly one space before the token and none after.
- A member may be silent for any length of time between requests, and may have several connections. Their mistakes don't close the connection, apart from a line that's too long or takes over a minute to arrive.

### Names
- Names are compared byte by byte.
- An invisible character is reported before any other fault in the syntax of a RULE, PROVE or THEOREM.
- An unknown runs up to a space, a parenthesis or a comma, so `?n.3` is refused for its `.`. A character that isn't safe to print is given by its code.
- A hypothesis has just the one name, so `given.0` and `given.01` are `missing`, and plain `given` is a rule's name like any other.

### Rules, proofs and steps
- A rule can't be edited, or a proof restated, but a withdrawn name can be given to a new rule or lemma.
- A step is judged against the board and the rules as they are when it arrives. It's accepted if it fits, even if its goal has changed or its rule has been replaced since the member saw them. If no rule has the name by then, it's `missing`.
- A step's number is the revision that it made, so numbers skip after a retraction, and are never used twice. Publishing a proof, or withdrawing its lemma, makes no revision and sends no update.
- Proofs share no unknowns. When two unknowns of one step or statement are made equal, the name that sorts later is set to the other.
- A proof may be finished with an unknown left unset, since it then holds for any value. A retraction reopens a finished proof that isn't published.
- A proof remembers who removed the last 2,000 of its steps to go. A goal of a forgotten step is `missing`.
- Of steps that are only in the way together, the latest is named.
- A step that's both too large and in conflict is refused as a `conflict` or a `mismatch`, unless it runs out of room before the clash is reached. Then it's `large`.

### What members are sent
- A member is sent every update that came before their request's reply, and then the reply.
- A member who falls more than 64 updates or 256 KB behind is sent the whole board in their place. So is one whose next update isn't among the server's latest 1,024 and 32 MB, over all proofs. One who reads nothing for a minute while output waits is disconnected.
- A connection joins a proof, and not its name. So even if a new proof has the name by then, an APPLY or RETRACT that a drop overtakes is `unjoined`, and `DROPPED` names who dropped the one that was joined, however far behind the member is. If their next request is a JOIN, `DROPPED` comes before the new board.

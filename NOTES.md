# Notes

## Open questions
None.

## What must always hold
1. A proof is shown as finished only when every step checks and no goal remains.
2. No unknown is ever set to an expression that contains itself.
3. Retracting a step removes exactly the substitutions that the remaining steps don't require, including steps that use hypotheses or lemmas.
4. A step that fits is never refused as a conflict. A refusal changes nothing, and names the earlier choice that really got in the way.
5. Everyone at a proof sees the same goals and substitutions, changing in the same order.
6. A step that was confirmed is never lost, even in a crash.
7. Only the group's members can read or change anything.
8. A lemma always has a finished proof, and every instance of it follows from the supplied rules that BASIS lists for it, with no circular argument, whatever members do at the same time.
9. A theorem's fixed unknowns are never set, so what's finished is exactly what was stated.
10. Dropping a proof changes no other proof's board, and nothing that RULES lists.
11. A drop is all or nothing, and once confirmed it survives a crash.
12. No RULE, PROVE or THEOREM is accepted with an invisible character, or with an unknown that holds a character outside README.md's list.
13. Any rule that RULE accepts can be sent to a new server as RULES prints it, and is the same rule there.
14. A goal is called `retracted` only if it once existed, unless its step was removed by a version that didn't count goals.

## Other rules
- A server is one group, with one set of members and rules. Its proofs share no unknowns.
- Any member may supply or withdraw a rule, publish or drop a proof, or retract anyone's step. Nothing judges whether a supplied rule is true.
- A proof may be finished with an unknown left unset, since it then holds for any value.
- A member's share isn't limited, so one member can use up the 10,000 proofs, until some are dropped.
- Names are compared byte by byte. An invisible character is reported before any other fault in the syntax of a RULE, PROVE or THEOREM.
- What older versions saved is listed, applied, published, withdrawn and dropped by the same names, even if it would now be refused.
- An unknown runs up to a space, a parenthesis or a comma, so `?n.3` is refused for its `.`. A character that isn't safe to print is given by its code.
- A withdrawn name can be given to a new rule or lemma, and APPLY uses whichever has it when the step arrives. If none has, it's `missing`.
- A hypothesis has just the one name, so `given.0` and `given.01` are `missing`. A rule may still be called `given`.
- A step is judged against the board as it is when the step arrives. If its goal has changed since the member saw it, and the rule still fits, it's accepted.
- A member is sent every update that came before their request's reply, and then the reply.
- A step's number is the revision that it made. So numbers skip after a retraction, and are never used twice.
- Of two unknowns that are made equal, the newer is set to the older. Within one step or statement, the name that sorts first counts as older.
- Of steps that are only in the way together, the latest is named.
- A step that's both too large and in conflict is refused as a `conflict` or a `mismatch`, unless it runs out of room before the clash is reached. Then it's `large`.
- A member who falls more than 64 updates or 256 KB behind is sent the whole board in their place. So is one whose next update isn't among the server's latest 1,024 and 32 MB, over all proofs. One who reads nothing for a minute while output waits is disconnected.
- A proof remembers who removed the last 2,000 of its steps to go. A goal of a forgotten step is `missing`.
- A rule is never edited. A proof is never restated, and a finished one can be reopened by a retraction unless it's published.
- A connection joins a proof, and not its name. An APPLY or RETRACT that a drop overtakes is `unjoined`, even if a new proof has the name by then.
- However far behind a member is, `DROPPED` names who dropped the proof that they had joined. If their next request is a JOIN, it comes before the new board.
- Publishing a proof, or withdrawing its lemma, makes no revision and sends no update.
- A lemma's 4,096 bytes count the word `LEMMA` and its name, but not the line's end.
- Proofs aren't checked again at startup. Sound files that another program wrote are trusted.
- Damaged files stop the server, except one that's cut short when the server hadn't stopped cleanly. That can't be told from a write that a crash interrupted, so the server starts without the work that was cut off.
- A member may be silent for any length of time between requests, and may have several connections. Their mistakes don't close the connection, apart from a line that's too long or takes over a minute to arrive.
- A new connection has a minute to begin its `HELLO`, which has exactly one space before the token and none after.
- The members are read at startup, so removing one takes a restart.

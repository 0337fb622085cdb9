# Notes

## Open questions
- **Who may retract a step?** SPEC.md doesn't say. Any member may, so that a branch is never held up by someone who is away. Everyone is told who did it.
- **Who may supply rules?** Any member may, at any time, and nothing judges whether a rule is true. A finished proof is only as good as the rules that it names.
- **Is there one group or many?** A server is one group, with one set of members and rules. The group may work on several proofs, which share no unknowns.
- **Is a proof finished if it leaves an unknown unset?** Yes, since it then holds for any value.

## What must always hold
1. A proof is shown as finished only when every step checks and no goal remains.
2. No unknown is ever set to an expression that contains itself.
3. Retracting a step removes exactly the substitutions that the remaining steps don't require.
4. A step that fits is never refused as a conflict. A refusal changes nothing, and names the earlier choice that really got in the way.
5. Everyone at a proof sees the same goals and substitutions, changing in the same order.
6. A step that was confirmed is never lost, even in a crash.
7. Only the group's members can read or change anything.

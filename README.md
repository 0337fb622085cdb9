# Shared Proof Blackboard

A TCP server where mathematicians work on different branches of one proof. Members apply the group's inference rules to open goals, and the server matches them by unification. Filling in an unknown on one branch updates all the others, and a step that no longer fits is told whose choice got in its way. Rules and proofs are saved to disk.

## Running it
    stet build
    MEMBERS=ann:ann-0123456789abcdef,bo:bo-0123456789abcdef tmp/main --listen 127.0.0.1:7000 --data data

`MEMBERS` is the group, as `name:token` pairs. For real use, give each a random token, as from `openssl rand -hex 16`. Nothing is encrypted, so reach it from other machines through a tunnel such as SSH's.

Connect with a line client, such as `nc 127.0.0.1 7000`. Here `>` marks what Ann types:

    > HELLO ann-0123456789abcdef
    OK ann
    > RULE split and(?p, ?q) IF ?p, ?q
    OK
    > RULE even0 even(z)
    OK
    > RULE positive positive(s(?n))
    OK
    > PROVE demo and(even(?x), positive(?x))
    OK
    > JOIN demo
    BOARD demo 0
    GOAL root and(even(?x), positive(?x))
    OPEN 1
    OK
    > APPLY root split
    UPDATE 1 ann
    STEP 1 ann root split
    SET ?p.1 even(?x)
    SET ?q.1 positive(?x)
    UNGOAL root
    GOAL 1.1 even(?x)
    GOAL 1.2 positive(?x)
    OPEN 2
    OK 1

Bo joins and sends `APPLY 1.2 positive`, just before Ann takes the other branch:

    > APPLY 1.1 even0
    UPDATE 2 bo
    STEP 2 bo 1.2 positive
    SET ?x s(?n.2)
    SET ?p.1 even(s(?n.2))
    SET ?q.1 positive(s(?n.2))
    UNGOAL 1.2
    GOAL 1.1 even(s(?n.2))
    OPEN 1
    BLOCKER 2 bo 1.2 positive z would have to equal s(_)
    REFUSED conflict the rule doesn't fit what was chosen on another branch

## The protocol
A request is one line of UTF-8. An expression is an unknown (`?x`), a constant (`z`) or a symbol with arguments (`≤(?x, s(z))`). A name may have any printable characters except spaces and `( ) , ? .`

| Request | What it does |
|-|-|
| `HELLO token` | Signs in. It has to come first. |
| `RULE name conclusion [IF premise, …]` | Adds a rule. |
| `WITHDRAW name` | Removes a rule that no step uses. |
| `RULES`, `PROOFS` | Lists them, in `RULE` or `PROOF` lines. |
| `PROVE name statement` | Starts a proof. |
| `JOIN name` | Sends that proof's whole board, and then its updates, in place of any other's. |
| `APPLY goal rule` | Makes a step, and replies `OK` with its number. |
| `RETRACT step` | Removes a step, and the steps that stand on it. |
| `SHOW` | Draws the derivation, in `TREE` lines. |

The first goal is `root`. Goal `3.1` is the first premise of step 3, and `?n.3` is step 3's own copy of its rule's `?n`.

A board begins with `BOARD proof revision`, and replaces all that the client knew. An update begins with `UPDATE revision member`. Either may arrive at any time between replies, and ends with `OPEN count` or `FINISHED statement`. The lines in between add, replace or remove one thing each:

| Adds or replaces | Removes |
|-|-|
| `STEP number member goal rule` | `UNSTEP number` |
| `SET unknown value` | `UNSET unknown` |
| `GOAL goal statement` | `UNGOAL goal` |

Every reply ends with one line: `OK …`, `REFUSED word sentence`, or `UNSURE …` if the disk failed and the change may have been saved. Before a refusal, `BLOCKER number member goal rule reason` lines name the steps that got in the way. `BYE …` says why the server is closing the connection.

| Word | Why |
|-|-|
| `conflict` | Steps on other branches are in the way. Retracting all of the blockers removes the conflict. |
| `mismatch` | The rule wouldn't fit even with the other branches empty. The blocker is on the goal's own branch, and `root` has none. |
| `taken` | The blocker has already closed the goal. |
| `retracted` | The goal or step is gone. The sentence says who retracted what. |
| `large`, `full` | A limit was reached. |
| `syntax`, `missing`, `exists`, `used`, `unjoined` | The request is malformed, names nothing, reuses a name, withdraws a rule in use, or needs a `JOIN`. |
| `down` | The change couldn't be saved. |
| `stranger`, `later` | The token is wrong, or too many were. The connection is closed. |

**Limits.** A line has up to 4,096 bytes, a name 32 bytes, and a written expression 100 levels. A group has up to 2,000 rules and 10,000 proofs. A proof has up to 1,000 steps and 10,000 set unknowns, and once it's filled in, 4,000 symbols in one expression and 200,000 in all. Each change checks the whole proof again, which at those limits takes about 0.1 s, or 0.4 s for a refusal, while other requests wait.

## What's proved
These are about the code that works out a board from a proof's steps, and say nothing of a call that panics or never ends.
- A board is finished exactly when no goal remains. Every step then checks, and the statement follows from the steps' rules with no circular argument.
- No unknown is set to an expression that contains itself, or that contains any other unknown that's set.
- A board's substitutions make every step check, and each one is required: any other way of making the steps check agrees with it. They're applied to every open goal.
- A retraction removes that step and those that stand on it, and no others. The board is worked out afresh from the rest, so the line above holds of them.
- Steps that could check together are refused only as too large.
- In a `conflict`, the new step checks together with all the steps but the blockers, and doesn't if any one blocker is put back, unless that one was named for size. In a `mismatch`, it doesn't check with the steps that lead from the root to its goal, and the nearest one that it contradicts is named. None of those steps is ever a blocker in a `conflict`.

## What's only tested
- Against a plain model, on random sessions: that the commands use that code rightly, that each step gets fresh unknowns, that a client who applies the updates has the right board, and that retracting the blockers works.
- On a simulated network and disk: signing in, members who act at the same time, slow readers, and that a confirmed step survives a crash or a power loss.
- By examples: parsing, printing, and which step a `taken` names.
- On the built server: 100 members at once, and that the largest proofs within the limits are accepted and can be retracted.

## The code
`unify`, `proofs`, `board` and `obstacles` in src/ are the logic, and `fillings` defines what their claims mean. `commands` and `state` apply it to the saved data, and `feed` holds the updates. `talk`, `session`, `protocol`, `syntax`, `display` and `refusal` speak the protocol.

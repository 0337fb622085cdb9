# Shared Proof Blackboard

This is a TCP server on which a group of mathematicians work on different branches of one proof. The group supplies inference rules, and members apply them to open goals. The server matches a rule to a goal by unification, which finds the values for unknowns that make two expressions equal. Filling in an unknown on one branch updates all the others, and a member whose step no longer fits is told whose choice got in the way. A finished proof can be published as a lemma, for other proofs to use. Rules and proofs are saved to disk.

The server checks that a proof follows from the group's rules, and that check is [proved](#whats-proved). Reading requests, delivering replies and surviving a crash are [only tested](#whats-only-tested). Nothing judges whether a supplied rule is true.

## Running it
Build the server, and start it with its members, an address and a folder for its data.

    stet build
    MEMBERS=ann:ann-0123456789abcdef,bo:bo-0123456789abcdef tmp/main --listen 127.0.0.1:7000 --data data

`MEMBERS` is the group, as `name:token` pairs. For real use, give each a random token, as from `openssl rand -hex 16`. Nothing is encrypted, so reach it from other machines through a tunnel such as SSH's.

## A first proof
Start a new server as above, and connect from two terminals, one for Ann and one for Bo, with a line client such as `nc 127.0.0.1 7000`. Type what follows `ann>` in hers, and what follows `bo>` in his. The lines below each request are its reply. While both are at one proof, each `UPDATE` also appears on the other's terminal, without the `OK`.

A new connection has a minute to begin signing in. Once both have, Ann supplies four rules about numbers, in which `z` is zero and `s(?n)` is the number after `?n`. She then starts a proof that some number, the unknown `?x`, is both even and positive.

    ann> HELLO ann-0123456789abcdef
    OK ann
    bo> HELLO bo-0123456789abcdef
    OK bo
    ann> RULE split and(?p, ?q) IF ?p, ?q
    OK
    ann> RULE even0 even(z)
    OK
    ann> RULE even2 even(s(s(?n))) IF even(?n)
    OK
    ann> RULE positive positive(s(?n))
    OK
    ann> PROVE demo and(even(?x), positive(?x))
    OK
    ann> JOIN demo
    BOARD demo 0
    GOAL root and(even(?x), positive(?x))
    OPEN 1
    OK

Her first step closes the goal `root`, and opens two branches that share `?x`. Bo joins and takes the second, which changes the goal on the first.

    ann> APPLY root split
    UPDATE 1 ann
    STEP 1 ann root split
    SET ?p.1 even(?x)
    SET ?q.1 positive(?x)
    UNGOAL root
    GOAL 1.1 even(?x)
    GOAL 1.2 positive(?x)
    OPEN 2
    OK 1
    bo> JOIN demo
    BOARD demo 1
    STEP 1 ann root split
    SET ?p.1 even(?x)
    SET ?q.1 positive(?x)
    GOAL 1.1 even(?x)
    GOAL 1.2 positive(?x)
    OPEN 2
    OK
    bo> APPLY 1.2 positive
    UPDATE 2 bo
    STEP 2 bo 1.2 positive
    SET ?x s(?n.2)
    SET ?p.1 even(s(?n.2))
    SET ?q.1 positive(s(?n.2))
    UNGOAL 1.2
    GOAL 1.1 even(s(?n.2))
    OPEN 1
    OK 2

Ann tries zero, and is told that Bo's step is in the way. She could remove it with `RETRACT 2`, but she finishes the proof with two instead.

    ann> APPLY 1.1 even0
    BLOCKER 2 bo 1.2 positive z would have to equal s(_)
    REFUSED conflict the rule doesn't fit what was chosen on another branch
    ann> APPLY 1.1 even2
    UPDATE 3 ann
    STEP 3 ann 1.1 even2
    SET ?x s(s(?n.3))
    SET ?p.1 even(s(s(?n.3)))
    SET ?q.1 positive(s(s(?n.3)))
    SET ?n.2 s(?n.3)
    UNGOAL 1.1
    GOAL 3.1 even(?n.3)
    OPEN 1
    OK 3
    ann> APPLY 3.1 even0
    UPDATE 4 ann
    STEP 4 ann 3.1 even0
    SET ?x s(s(z))
    SET ?p.1 even(s(s(z)))
    SET ?q.1 positive(s(s(z)))
    SET ?n.2 s(z)
    SET ?n.3 z
    UNGOAL 3.1
    FINISHED and(even(s(s(z))), positive(s(s(z))))
    OK 4

She publishes the proof as a lemma. Bo applies it like a rule in a proof of his own, and asks what that proof rests on.

    ann> PUBLISH demo
    OK
    bo> PROVE reuse and(even(?y), positive(s(?w)))
    OK
    bo> JOIN reuse
    BOARD reuse 0
    GOAL root and(even(?y), positive(s(?w)))
    OPEN 1
    OK
    bo> APPLY root demo
    UPDATE 1 bo
    STEP 1 bo root demo
    SET ?w s(z)
    SET ?y s(s(z))
    UNGOAL root
    FINISHED and(even(s(s(z))), positive(s(s(z))))
    OK 1
    bo> BASIS reuse
    LEMMA demo and(even(s(s(z))), positive(s(s(z))))
    RULE even0 even(z)
    RULE even2 even(s(s(?n))) IF even(?n)
    RULE positive positive(s(?n))
    RULE split and(?p, ?q) IF ?p, ?q
    OK

## The protocol
A request is one line of UTF-8. An expression is an unknown (`?x`), a constant (`z`) or a symbol with arguments (`≤(?x, s(z))`). A name may have any printable characters except spaces, invisible ones and `( ) , ? .`, so a symbol, a rule or a proof may be called `n<n+1`. An unknown's name is stricter, as described below.

| Request | What it does |
|-|-|
| `HELLO token` | Signs in. It has to come first. |
| `RULE name conclusion [IF premise, …]` | Adds a rule. |
| `WITHDRAW name` | Removes a rule or lemma that no step uses. |
| `RULES`, `PROOFS` | Lists them, in `RULE`, `LEMMA` or `PROOF` lines. A `RULE` line can be sent to another server as it is, unless it's from [older data](#older-data). `LEMMA` isn't a request. |
| `PROVE name statement` | Starts a proof. |
| `THEOREM name conclusion [IF premise, …]` | Starts a proof of that rule. |
| `DROP name` | Removes a proof that isn't published, with all its steps. It can't be undone. It needs no `JOIN`. |
| `JOIN name` | Sends that proof's whole board, and then its updates, in place of any other's. |
| `APPLY goal rule` | Makes a step, and replies `OK` with its number. |
| `RETRACT step` | Removes a step, and the steps that stand on it. |
| `SHOW` | Draws the derivation, in `TREE` lines. A line that's more than 40 levels deep isn't indented further, and gives its depth, as in `(41)`. |
| `PUBLISH name` | Makes a finished proof into a lemma, which is a rule of the same name. It needs no `JOIN`. |
| `BASIS name` | Lists the rules and lemmas that the proof's steps use, and that those lemmas' proofs use, to any depth, as `RULES` would. It needs no `JOIN`. |

The first goal is `root`. Goal `3.1` is the first premise of step 3, and `?n.3` is step 3's own copy of its rule's `?n`.

**Unknowns.** An unknown's name holds only letters and accents of any script (Unicode's categories L and M), `0` to `9`, `₀` to `₉`, `_`, `'` and `′`. Anything else, as in `?n+1` or `?x²`, is `syntax`. The server gives those characters no meaning: `?2n`, `?xⁿ` and `?x'` are each one unknown, unrelated to `?n` or `?x`. A sum is written `+(?n, 1)`.

**Invisible characters.** A `RULE`, `PROVE` or `THEOREM` with an invisible character (Unicode's Default_Ignorable_Code_Point) in any name is `syntax`, even if it's a letter or an accent. The sentence gives its code, as in `U+200B`, and its column. Visible characters that look alike may still differ, as Latin `a` and Cyrillic `а` do, or `é` and an `e` with a separate accent.

**Theorems.** The unknowns written in a theorem are fixed. They mean "for all", so they're never set, and each matches like a constant that no rule can name. Its premises are hypotheses, which its own steps may apply as `given.1`, `given.2` and so on.

**Lemmas.** A theorem's lemma is the rule as written. A PROVE's is its finished statement, with the unknowns that remain renamed `?1`, `?2` and so on from the left. A published proof's steps can't be retracted until its lemma is withdrawn. A supplied rule that only shares a proof's name is no lemma.

**Dropping a proof.** A drop can't be undone. The name is free at once, and a new proof of that name remembers nothing of the old one. Each connection that had joined the proof is sent one line, `DROPPED name member`, which says who dropped it, and is then joined to nothing. Like an update, that line arrives unasked, and a member who is behind may get it in place of the updates that they missed. A drop never changes what `RULES` lists, so a published proof's lemma has to be withdrawn first. `DROP` takes whichever proof has the name when it arrives. So after `UNSURE` or a lost connection, look with `JOIN` before you repeat one, since someone may have used the name again.

**Boards and updates.** A board begins with `BOARD proof revision`, and replaces all that the client knew. A theorem's next line is `THEOREM` and the rule. An update begins with `UPDATE revision member`. Either may arrive at any time between replies, and ends with `OPEN count` or `FINISHED statement [IF hypothesis, …]`. The lines in between add, replace or remove one thing each:

| Adds or replaces | Removes |
|-|-|
| `STEP number member goal rule` | `UNSTEP number` |
| `SET unknown value` | `UNSET unknown` |
| `GOAL goal statement` | `UNGOAL goal` |

**Replies and refusals.** Every reply ends with one line: `OK …`, `REFUSED word sentence`, or `UNSURE …` if the disk failed and the change may have been saved. Before a refusal, `BLOCKER number member goal rule reason` lines name the steps that got in the way. An expression in a reason is cut to 1,000 bytes, and then ends in `…`. `BYE …` says why the server is closing the connection.

| Word | Why |
|-|-|
| `conflict` | Steps on other branches are in the way. Retracting all of the blockers removes the conflict. |
| `mismatch` | The rule wouldn't fit even with the other branches empty. The blocker is on the goal's own branch, and `root` has none. |
| `taken` | The blocker has already closed the goal. |
| `retracted` | The goal or step is gone. The sentence says who retracted what. A goal that the removed step never had is `missing`, except in [older data](#older-data). |
| `large` | The proof would be over a limit on its size. If the step would fit with the other branches empty, the blocker is the step that takes the last of its room. It names one blocker at a time, so later steps may be in the way too. For `RULE`, the rule's line in `RULES`, which has a space after each comma, would be over 4,096 bytes, not counting its end. For `PUBLISH`, the lemma's line there, with `LEMMA` and its name, would be over that size too, or deeper than a request may be. |
| `full` | There are too many steps, rules or proofs. |
| `used` | A step uses the rule that was to be withdrawn, the step that was to be retracted is in a lemma's proof, or the proof that was to be dropped is a lemma's. |
| `syntax`, `missing`, `exists`, `unfinished`, `unjoined` | The request is malformed, names nothing, reuses a name, publishes a proof with an open goal, or needs a `JOIN`. |
| `down` | The change couldn't be saved, as when the disk or the memory is full. |
| `stranger`, `later` | The token is wrong, or too many were. The connection is closed. |

## Limits and memory
A line has up to 4,096 bytes, a name 32 bytes, and a written expression 100 levels. A group has up to 2,000 rules, counting its lemmas, and 10,000 proofs. A proof has up to 1,000 steps and 10,000 set unknowns, and once it's filled in, 4,000 symbols in one expression and 200,000 in all.

Each change checks the whole proof again, while other requests wait. With the most steps, that takes about 0.1 s, or 0.7 s for a refusal. With nearly 200,000 open goals, it takes up to 1 s, or 3 s for a refusal.

All of the data is kept in memory. The server uses about 15 MB for 2,000 short rules and 10,000 short theorems, and 187 MB for 1,000 theorems of 4 KB each. The setting `STET_MEMORY` limits that. With `STET_MEMORY=256M`, about the 1,090th of those long theorems is refused as `down`, and `DROP` still works.

## Backing up
A damaged data file stops the server, with exit code 4, but there's a limit. A file that's cut short after a crash or a kill, or in a copy of a running server's folder, can't be told from a write that a crash interrupted. The server then starts without the work that was cut off. So only copy the folder after a clean stop:

1. Stop the server with SIGTERM, and wait for it to exit with 0. If it crashed or was killed, start it and stop it again.
2. Archive the whole folder, and keep the archive on another machine. The server can then be started again.

       (umask 077; tar -czf backup.tar.gz -C data .)

To restore, unpack the archive into a new folder, and start the server with `--data restored` and the same `MEMBERS`, which aren't in the backup. If the archive is damaged or cut short, `tar` fails, and that folder mustn't be used.

    mkdir restored && tar -xzf backup.tar.gz -C restored

## Older data
Back up before an upgrade, since an older version may refuse what a newer one has saved. What an older version saved is listed, applied, published, withdrawn and dropped by the same names, even if it would now be refused.

- **A saved rule such as `lt(?n, ?n+1)` still proves false things,** such as `lt(5, 0)`, because `?n+1` is one unknown, which matches anything. To find such rules, look through `RULES` for an unknown that holds an operator. Then send `BASIS` for each name in `PROOFS`. A proof, and its lemma if it has one, rests on the rule if the rule is listed there.
- A saved rule that would now be refused, for its characters or its length, can't be sent to another server as `RULES` prints it.
- Older versions didn't count the goals of a step that they removed. Any goal of such a step is called `retracted`, even one that it never had.

## What's proved
Everything in this section is proved, of the code that works out boards, refusals and changes to the data. The proofs take the store's word for what it does, and say nothing of a call that panics or never ends, except where a line says so. Nothing checks at startup that the data is valid, so they don't cover data that another program wrote. A change that's accepted may still fail to be saved.

**The mathematics**
- **Finished means proved.** A board is finished exactly when no goal remains. Every step then checks, and the statement follows from the group's rules and the hypotheses shown, with no circular argument.
- **No unknown is set to an expression that contains itself,** or any other unknown that's set.
- **A board has just the substitutions that its steps require,** also after a retraction. They reach every open goal, and of two equal unknowns the newer is set to the older. The same statement and steps always give the same board.
- **A theorem is finished exactly as stated,** since its fixed unknowns are never set.
- **A step uses a real rule,** with new unknowns of its own and none merged, or else one of its theorem's hypotheses, unchanged.
- **A lemma always has a finished proof,** which doesn't rest on that lemma. Every instance of it follows from the supplied rules that BASIS lists.
- **BASIS lists exactly what a proof rests on.** Each rule comes once, in the order of their names, and is called a lemma exactly if it is one.

**Changes**
- **Only members reach the data,** once the library has accepted their token. A change gets `OK` only after the store has said that it's saved.
- **The data stays valid.** Each saved step has a rule that exists and a goal that no other step closes, and each proof reads back as saved, with a board within the limits. So valid data never causes the panic for damaged data.
- **No RULE, PROVE or THEOREM has an invisible character,** or an unknown that fails the server's test of its characters. They're refused only for their syntax, a name in use or a limit.
- **RULE adds just the rule,** whose line in RULES has at most 4,096 bytes, or is refused as `exists`, `large` or `full`, in that order.
- **PUBLISH adds just the lemma,** or is refused as `missing`, `unfinished`, `exists`, `large` or `full`, in that order. The lemma is the theorem as written, or an instance of a PROVE's finished statement.
- **APPLY adds just the member's step, and RETRACT removes just a step and those that stand on it.** Any step can be retracted, unless its proof is published.
- **WITHDRAW removes a rule or lemma exactly when it exists and no step uses it.**
- **DROP removes a proof exactly when it exists and isn't published.** Nothing of it is left, who dropped it is recorded, and no rule, lemma or other board changes.

**Refusals**
- **A change that's refused for what it asks changes nothing.**
- **A step that fits is accepted.** Below 1,000 steps, a rule on an open goal is accepted exactly when the steps can then check within the limits. It's only a `conflict` or a `mismatch` if they can't at any size. If only other branches are in the way, a step on one is named.
- **A `conflict` names real blockers,** none of them on the goal's own branch. The step checks with all the other steps, and with any one blocker put back, they clash or go over a limit.
- **A `mismatch` names the nearest step on its own branch that it contradicts,** or the goal's opener if it doesn't even fit that step's premise.
- **A `large` names a blocker exactly when** the step would be accepted with the other branches empty.
- **A rule or hypothesis on a closed goal is `taken`,** and the step that closed it is named.
- **A goal is only `retracted` if its removed step had it,** except in [older data](#older-data).
- **A blocker's reason has at most 2,100 bytes.**

**Updates**
- **A client that reads a board's lines, or the next update's, has that board.** A line begins with `FINISHED` only if the board is finished.
- **Each change to a board raises its revision by one, and records the update.** An old update may be forgotten, but is never changed.
- **Catching up skips nothing.** It gives every update since a given revision, once and in order, or else the whole board.

## What's only tested
| Subject | These are tested, and not proved |
|-|-|
| Reading requests | A line is parsed, and reaches the right command with the right arguments. A refused name is given the right character and column. The test for unknowns allows just the listed characters. `given.2` means the second hypothesis. |
| Spelling replies | Lines, expressions, refusals and SHOW's tree are spelled as described, and the tree's size is bounded. No name can break a line. A blocker's reason shows the expressions that really clash. BASIS has the order of RULES. |
| Rules and lemmas | A `RULE` line of RULES reads back as the same rule. A PROVE's lemma is its whole statement, with the unknowns only renamed. A lemma is `large` just when it's too long or too deep. |
| Refusals | A small step that doesn't fit is never called `large`. A `large` names the step that takes the last of the room. After really retracting all of the blockers the step fits, though not if one is kept. Every goal of the last 2,000 steps to be removed is `retracted`, and not `missing`, and the right member is named. |
| Connections | Members can sign in, act at the same time and read slowly. Each is sent news unasked, from the revision that they last saw. The kept updates and drops take bounded memory. |
| Drops | `DROPPED` is sent once, with the right name, to just those who had joined. A request that a drop overtakes never reaches a new proof of that name. |
| Crashes | A confirmed step, theorem, lemma or drop survives a crash or a power loss, and so does a step that a refusal named. A drop is all or nothing. A change that fails to be saved is rightly called `down` or `UNSURE`. |
| The built server | The example above, backups and older data work. It handles 100 members at once, and 20 who drop and restate one name. The largest proofs are handled in time, without running out of stack, and BASIS takes under a second on a chain of 1,999 lemmas. |

Three things are checked as the server runs. A saved step that can't be read back, a step number that's already in use, or a step whose goal is missing in the search for a `large` blocker ends that request with a panic, and saves nothing.

## The code
To check a change, run `stet prove --thorough`, and then `stet test --thorough --scripts`.

| Where | What it does |
|-|-|
| `main`, `talk`, `session` | These start the server, sign a member in, and pass each request on. `session` answers RULES, PROOFS, JOIN and SHOW itself. |
| `protocol`, `syntax`, `refusal` | These read a request, and spell a refusal. |
| `commands` | This decides every change, and BASIS, with one function for each request. |
| `terms`, `unify`, `proofs`, `board`, `obstacles`, `lemmas` | These are the logic, and know nothing of saving or sending. |
| `state`, `basis`, `retractions`, `damage` | These hold the saved tables, search for what a proof rests on, remember removed steps, and panic at damaged data. |
| `feed`, `seats`, `news`, `display`, `lines` | These hold the updates and drops, know which proofs are joined, and work out what members are sent. |
| `fillings`, `copies`, `instances`, `limits`, `validity`, `foundations`, `clients` | These define what the claims mean, and are never run. |

Those files are in src/, with examples and generated inputs in the .tests files beside them. The other tests are of three kinds.

- src/scenes/ runs the whole server on a simulated network and disk, with a file for each subject. The helpers are in src/main.tests.
- src/agreement.tests plays random sessions on both the commands and the plain model in src/model.tests, and compares their boards, updates, refusals, RULES and BASIS.
- The scripts in test/ run the built server. So does slow/most_steps.py, which is run by hand, as its first lines say.

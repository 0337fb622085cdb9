# Reviews

## 2027-01-08, after DROP (f05776a)
**No bug found.** All of this was tried on the built server:
- 80 random sessions of 2,500 moves by four members, with kills, against a separate model of boards, blockers, lemmas, BASIS and drops.
- 30 connections racing to drop, restate, join, apply and publish two names, for 1.5 million requests. A drop with 3,000 joined, and one that a stalled reader heard of after the name was reused 50 times.
- A stranger, odd names and numbers, CRLF, lines of 4,096 and 4,097 bytes, a `DROP` cut off before its line's end, and news in the middle of a line.
- The limits: 10,000 proofs, 198,000 open goals, a tree 990 deep with expressions 3,900 deep, and expressions that double.
- Data from before DROP, a second server on the same folder or a link to it, files that can't grow, a folder replaced while in use, and each file removed, cut short or corrupted.

### For the owner to decide
1. **A published proof can't be dropped,** though the ticket makes no exception. It's `used` until its lemma is withdrawn, which needs every step that uses the lemma to go first. That keeps each lemma's proof, and is the open question in NOTES.md.
2. **A data file that's cut short after a crash still opens, without the later work.** After 300 PROVEs, a DROP and a kill, I cut `state.1` halfway through its contents. The server started with 139 of the 299 proofs, and logged only that it removed 45 bytes. It can't tell that from a write that the crash interrupted. After a clean stop, the same cut gives exit code 4. NOTES.md's "Damaged files stop the server" has no such exception, and README.md doesn't say how to back up safely.
3. **The largest boards are slower than README.md's 0.1 s, or 0.7 s for a refusal.** Take `RULE w a IF a,a,…` with 2,000 premises and `PROVE c a`, and apply `w` 99 times. A change then takes 0.5 to 0.9 s, and a 100th `w` takes about 3 s to be refused as `large`. Eight such refusals at once held up a PROVE of another name for 15 s. A real proof is unlikely to have so many goals.
4. **A `large` names one blocker at a time,** as README.md allows. Take `RULE fan top IF p(?x), ?x, …` with 100 of `?x`, and close 60 of those with `RULE any ?q`. A rule that sets `?x` to 1,501 symbols is blocked by step 33, then by 34 once that's retracted, then by 35. A member can't tell how much work has to go before they begin removing it.
5. **A request means whatever has the name when it arrives.** If Ann drops `t` and Bo states a new `t`, her repeated `DROP t` removes his for good. So after `UNSURE` or a lost connection, a DROP isn't safe to repeat without looking.

I also saw the two gaps that NOTES.md has as settled: names that look alike, and a rule that's replaced before an APPLY arrives. Both behave as it says.

## 2027-01-08, a second look (5c29561)
**No bug found.** I tried what the review above didn't, on the built server:
- 120 kills and stops among 1.8 million changes, by 16 connections that state, apply, publish, withdraw, retract and drop proofs whose names begin alike. Nothing confirmed was lost, and a clean stop never saved a change without saying `OK`.
- 2,000 rules and 10,000 theorems of about 4 KB each, through a kill, 9,999 drops and a rewrite of the log. Data from the first version and from before theorems still opens, and those versions refuse today's data without harming it.
- Memory filled with proofs, where new ones are `down` but RETRACT, DROP and a restart work. 150,000 connections that reset during their DROP left no leak.
- The one-minute limits in real time, 400 silent strangers with only 256 file descriptors, 300 wrong tokens before a right one, and empty or repeated tokens in `MEMBERS`.
- A silent member whose proof is dropped and restated unchanged at the same moment, 20,000 times. 100 members watching a board of 195,000 goals while four others change it.
- A piped script of 6,003 lines, RULES fed to a second server, 100,000 garbled requests, and rules or proofs called `IF`, `OK`, `root`, `given` and `1`.
- Nearly the most steps, unknowns and goals in one proof. Lemmas of 4,096 and 4,097 bytes, of 100 and 101 levels, and from a statement that already has `?1`. The 2,001st retracted step, after a kill.

### For the owner to decide
1. **An operator that's written against an unknown becomes part of its name, so a true rule can prove anything.** `RULE nonneg ?n≥0` is `OK`, and its whole conclusion is one unknown called `n≥0`. After `THEOREM oops false` and `JOIN oops`, `APPLY root nonneg` gives `FINISHED false`, and that can be published. Likewise `RULE succ lt(?n, ?n+1)` proves `lt(5, 0)`. README.md allows such names, but a mathematician could easily type them, and BASIS prints the rule as it was typed, so it still looks true. `?n ≥ 0` and `?a+?b` are `syntax`. Should an unknown's name be allowed to hold an operator?
2. **What RULES prints can't always be sent back.** It adds a space after each comma. So `RULE w a IF a,a,…` with 1,500 premises is accepted, but its line in RULES is over 4,096 bytes, and sending that to another server closes the connection. A `LEMMA` line is `syntax`. Nothing promises otherwise, but RULES is the only way to copy the rules out.
3. **The limits need more memory than a small machine has, and README.md gives no figure.** The 2,000 rules and 10,000 theorems above, 49 MB as typed, took 2.2 GB, and RULES then took 3 s. With `STET_MEMORY=256M`, the 1,085th such theorem was `down`, which doesn't tell a member that dropping proofs would help. With that limit, two of ten members who joined the board of 195,000 goals at once were cut off with no `BYE`. The server kept running, and a later JOIN worked.

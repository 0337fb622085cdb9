# Reviews

## 2027-01-08, after DROP (f05776a)
**No bug found.** All of this was tried on the built server:
- 80 random sessions of 2,500 moves by four members, with kills, against a separate model of boards, blockers, lemmas, BASIS and drops.
- 30 connections racing to drop, restate, join, apply and publish two names, for 1.5 million requests. A drop with 3,000 joined, and one that a stalled reader heard of after the name was reused 50 times.
- A stranger, odd names and numbers, CRLF, lines of 4,096 and 4,097 bytes, a `DROP` cut off before its line's end, and news in the middle of a line.
- The limits: 10,000 proofs, 198,000 open goals, a tree 990 deep with expressions 3,900 deep, and expressions that double.
- Data from before DROP, a second server on the same folder or a link to it, files that can't grow, a folder replaced while in use, and each file removed, cut short or corrupted.

### For the owner to decide
1. **A published proof can't be dropped,** though the ticket makes no exception. It's `used` until its lemma is withdrawn, which needs every step that uses the lemma to go first. That keeps each lemma's proof, and is the open question in NOTES.md.
2. **A data file that's cut short after a crash still opens, without the later work.** After 300 PROVEs, a DROP and a kill, I cut `state.1` halfway through its contents. The server started with 139 of the 299 proofs, and logged only that it removed 45 bytes. It can't tell that from a write that the crash interrupted. After a clean stop, the same cut gives exit code 4. NOTES.md's "Damaged files stop the server" has no such exception, and README.md doesn't say how to back up safely.
3. **The largest boards are slower than README.md's 0.1 s, or 0.7 s for a refusal.** Take `RULE w a IF a,a,…` with 2,000 premises and `PROVE c a`, and apply `w` 99 times. A change then takes 0.5 to 0.9 s, and a 100th `w` takes about 3 s to be refused as `large`. Eight such refusals at once held up a PROVE of another name for 15 s. A real proof is unlikely to have so many goals.
4. **A `large` names one blocker at a time,** as README.md allows. Take `RULE fan top IF p(?x), ?x, …` with 100 of `?x`, and close 60 of those with `RULE any ?q`. A rule that sets `?x` to 1,501 symbols is blocked by step 33, then by 34 once that's retracted, then by 35. A member can't tell how much work has to go before they begin removing it.
5. **A request means whatever has the name when it arrives.** If Ann drops `t` and Bo states a new `t`, her repeated `DROP t` removes his for good. So after `UNSURE` or a lost connection, a DROP isn't safe to repeat without looking.

I also saw the two gaps that NOTES.md has as settled: names that look alike, and a rule that's replaced before an APPLY arrives. Both behave as it says.

# Reviews

## 2027-01-08, after the casting vote (7704b25)

**No bug found.**

### What was tried
- 20,000 random motions with up to 9 members, against an independent model that searches every set of changes. Verdicts, tallies, casting votes (4,290 counted), sizes of reversals and the number of papers set aside all agreed. Each sitting gave the same report as JSON and as a sheet, with every separator, quoting and line ending.
- Casting votes at none each, without a quorum, on an empty roll, from a blank or unknown chair, from a chair whose ballots disagree, and twice in a motion or a column.
- JSON that's cut short, doubled or deeply nested, with repeated, unknown or `null` fields, or with shares near 2^63. Sheets that are cut short, doubled, in UTF-16 or with CR line endings. Names in several scripts, and names that try to forge a line. A full disk.
- A million members with a casting vote (2 s, 560 MB), 50,000 motions, 400,000 wrong marks, 16,384 columns, and 650 regions (about 1 s). A sheet with a million empty rows of 22 cells takes 2 s, but 1.4 GB.
- The library, from another project.

### For the owner to decide
These follow from rules that README.md, NOTES.md or the ticket gives, or are too doubtful to call bugs, but each could hurt a user. Worst first. The motions need more than 1/2 of yes and no votes.

1. **A chair who has voted can't break the tie.** Amara votes yes and Ben no, and Amara gives a casting yes. By the ticket it carries, 2 to 1. It fails, with `the chair has already voted`, and so it does if she only abstained. This is the open question in NOTES.md. A sheet hides the cause: if the clerk types `casting yes` over her `yes`, it fails 0 to 1, and the reason is `the vote wasn't tied`.
2. **With a casting vote on record, the report's reversal may not hold when a delegate reruns it.** The ticket asks for this, but the report doesn't say so. At 3 yes to 1 no, with the chair's casting yes set aside, it says "It would have failed with 1 vote changed to no". Make that change, and it carries, 3 to 2. At 1 yes to 3 no, it says "2 votes changed to yes, and no fewer", though one would carry it with the casting vote.
3. **Without a list of regions, a variant spelling changes a verdict with no warning.** Two yes votes in `Côte d'Or` and a no in `Côte d’Or`, with a curly apostrophe, fail a motion that needs every region. With one spelling it carries. Likewise `O'Neil` and `O’Neil` on a roll are two members with a vote each, and no list prevents that.
4. **A sheet that has lost its last rows is ruled on as a smaller parliament.** Rows marked yes, no and no fail, and the first alone carries, with its quorum. Nothing gives the roll's size to check against.
5. **A revoked proxy that's left on the list still votes.** A member names one holder and then another. The first holder's yes counts and decides the motion, and the second's no is listed as set aside.
6. **A heading with an unclosed bracket can hide a motion.** `[Draft] Buses (ordinary) [2]` is refused, as NOTES.md says. But `[Draft Buses (ordinary) [2]` and `[[Buses (ordinary)]` are taken for the clerk's own, so their marks get no ruling and no message, and the exit code is 0. It's arguable whether those are "all in one pair of square brackets".
7. **Two members can't share a name,** even in different regions, and `Ilgın` and `İlgin` are one name. The file is refused, so the clerk has to alter one.
8. **The library's `report` trusts the roll that it's given.** With the same members in another order, it says that Cy gave Ann's casting vote. Only a comment in carry.stet warns of this.

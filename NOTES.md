# Notes

## Rules that must always hold
1. Nobody votes twice. Each member has at most one vote, whether it's cast in person, by proxy or as the chair's casting vote. So a chair who has voted, even to abstain, has no casting vote.
2. My vote is counted as I cast it, and nobody casts it but me or the proxy that I named. A ballot with a blank `cast_by` is treated exactly as one without it.
3. A motion carries exactly when it has its quorum, its majority and the support of enough regions. Unanimous support doesn't make up for a quorum.
4. Every figure in a ruling is right for the votes, and the verdict follows from the figures. Majorities are compared as exact fractions, with abstentions treated as the standing orders direct.
5. A casting vote counts only on a tie, at a vote that has its quorum.
6. The vote changes in a ruling would really reverse it, and no fewer would, however long the search takes. They name each member once, and the recount is the count with just those changes. They start from the votes as counted, including any casting vote, without asking again whether there's a tie. If the motion has a casting vote, counted or set aside, its report says so.
7. Each member counts in the region that the roll gives them, even when they vote by proxy, and each region counts once. When the regions are listed, a ruling counts exactly those, including any with no members, and a member of any other region gets the file refused.
8. Spellings that match are one member, or one region, wherever they're typed.
9. Nothing is dropped unseen. Every ballot and every casting vote is shown as counted or as set aside, and every proxy stands or is listed as void.
10. Every mark in a sheet is read for its own row's member and its own column's motion, or the sheet is refused. None is guessed at. A motion that has been put then gets exactly the report that the same roll, attendance, proxies, ballots and casting vote get as JSON.
11. No title or kind can forge a line of a report, and no cell of a sheet can forge a line of a report or a message.

## Other rules

### Counting
- A member who is there counts toward the quorum, even if they abstain or their ballots disagree. So no change of votes reverses "without quorum", and that ruling says how many more members were needed.
- Unless a casting vote counts, a tie is decided by the share alone. It fails "more than 1/2" and meets "at least 1/2".
- A share is never met by nobody, though 0 is "at least 2/3" of 0. So a region where everybody abstains, or nobody is there, counts among the regions and gives no support.

### Ballots and proxies
- A stranger in the attendance, a void proxy or an invalid ballot doesn't get a file refused, and nor does a holder in a sheet who isn't on the roll. The motion is ruled on without what's set aside.
- A ballot doesn't mark its member present.
- Of a member's ballots that agree, the first is counted and the others are set aside.
- A later proxy doesn't revoke an earlier one, so take a revoked proxy off the list.

### The casting vote
- The chair is whoever a motion's casting vote names, and may differ from one motion to the next.
- A chair whose own ballots were all set aside still has a casting vote.
- A casting vote that's set aside has the chair's name as it was typed, as a ballot does.
- In a sheet, a casting mark takes the place of the chair's ballot. If it's set aside, the chair is present and not voting.

### Reversals
- If those present or represented couldn't have carried a motion, even with those who didn't vote, its report says so.
- Where several reversals are equally small, one is shown. To defeat a motion it names those who voted yes. To carry one it names, within a region, those who voted no, then those who abstained, then those who didn't vote, even where the base makes them equally useful. Among a region's members who voted alike, it names those who come first on the roll.

### Spellings
- A name or a region with nothing to see is blank, and a cell with nothing to see is empty.
- Any mark above or below a Greek letter is ignored as an accent is, including a breathing. The exception is the iota subscript, which is the letter ι, as it is in capitals. An accent that's typed beside a letter as a character of its own, such as U+0384, still counts.

### The JSON
- The whole file is refused for an unknown or repeated field, an unknown vote, a kind of motion that doesn't exactly match one in the standing orders, or a mistake in the roll or the list of regions. That's so even if no motion has a regional test.
- Of several mistakes in the list of regions or the roll, the first is named, and the list is looked at first.
- A share of 0, or one that can't be reached, such as "more than 1/1", is refused. A fixed number that's larger than the roll or the number of regions is accepted, and is never met.
- A `casting_vote` or `regions` of `null` is the same as none, but an empty list of regions is still a list.
- With a sheet, a field that the sheet replaces is refused even if it's empty or `null`.

### The sheet
- Empty rows above the headings, and empty columns before `Name`, are skipped like any others. A skipped row may have any number of cells.
- Spaces outside a cell's quotes are ignored. A quote in a cell that isn't quoted is broken quoting, and so is a CR inside such a cell.
- In the rule for ditto marks, a line break is LF, CR LF or a CR alone, and a plain space is U+0020. A cell whose quote isn't closed, or has text after it, is refused for that instead.
- A motion's heading needs a title. Its title and its kind may have parentheses of their own, but a heading that could be read as either of two kinds is refused. So is an unknown kind on a motion that's not yet put.
- A heading isn't the clerk's own if its first square bracket closes before the end. So `[Draft] Buses (ordinary) [2]` is refused, and not ignored.
- `by proxy` with no holder counts as a mistake in the mark, and the message names the mark's cell. Of mistakes that aren't in marks, only the first is named, looking at the JSON's fields, the encoding, the quoting, the headings, the rows' cells, and then the regions and the roll.

### Reports and messages
- A report shows a member's or a region's name without the spaces around it, and never shortens a name. A row with a cell of over 120 characters isn't lined up with the rest of its table.
- In a title, a kind, a name or a cell that's printed, line breaks, other control characters, and direction overrides, embeddings and isolates become U+FFFD. So do the direction marks U+200E, U+200F and U+061C in a message about a cell, but a report leaves those out.

# Notes

## Open questions about the spec
- **Should case 5 of examples.jsonl name Cy?** It expects a refusal that names Bartholomew, whose `Côte d’Or` differs from the listed `Côte d'Or` only in its apostrophe. But those match (rule 15), so the file is refused for Cy's `Jrua`. The case is taken to be out of date.

## Rules that must always hold
1. Nobody votes twice: each member contributes at most one vote, in person or by proxy. A casting vote is the chair's one vote, so a chair who has voted, even to abstain, has none.
2. My vote is counted as I cast it, and nobody casts it but me or the proxy that I named.
3. No motion carries without a quorum, even when support is unanimous.
4. Majorities are compared as exact fractions, with abstentions treated as the standing orders direct.
5. A motion that has a quorum carries exactly when it has its majority and the support of enough regions.
6. The vote changes in a ruling would really reverse it, and no fewer would. They name each member once, and the recount is the count with just those changes. They start from the votes as counted, including any casting vote, without asking again whether there's a tie. If the motion has a casting vote, counted or set aside, its report says so.
7. Every figure in a ruling is right for the votes, and the verdict follows from the figures.
8. Each member counts in the region that the roll gives them, and each region counts once. When the regions are listed, a ruling counts exactly those, and a member of any other region gets the file refused.
9. Nothing is dropped unseen: every ballot is counted or set aside, and every proxy stands or is listed as void. Every casting vote is shown, as counted or as set aside.
10. All of these hold just as well when a region has no members.
11. No title or kind can forge a line of a report, and no cell of a sheet can forge a line of a report or a message.
12. A sheet's motion that has been put gets exactly the report that the same roll, attendance, proxies, ballots and casting vote get as JSON.
13. Every mark in a sheet is read for its own row's member and its own column's motion, or the sheet is refused. None is guessed at, or dropped unseen.
14. A casting vote counts only on a tie, at a vote that has its quorum.
15. Spellings that match are one member with one vote, or one region, wherever they're typed.
16. A ballot with a blank `cast_by` is treated exactly as one without it.

## Other rules
- A member who abstains counts toward the quorum, which is about who is there and not how they vote. So no change of votes reverses "without quorum", and that ruling says how many more members were needed.
- Unless a casting vote counts, a tie is decided by the share alone. It fails "more than 1/2" and meets "at least 1/2".
- The chair is whoever a motion's casting vote names, and may differ from one motion to the next. A `casting_vote` of `null` is no casting vote.
- Only a ballot that's counted as the chair's own vote stops their casting vote. One that they cast as a proxy's holder doesn't, and nor do ballots of theirs that were set aside.
- A casting vote that's set aside has the chair's name as it was typed, as a ballot does.
- A share is never met by nobody. A motion or a region where everybody abstains fails, though 0 is "at least 2/3" of 0.
- A share of 0, or one that can't be reached, such as "more than 1/1", is refused. A fixed number that's larger than the roll or the number of regions is accepted, and is never met.
- A name with nothing to see is blank. Kinds of motion have to match exactly.
- Any mark above or below a Greek letter is ignored as an accent is, including a breathing. The exception is the iota subscript, which is the letter ι, as it is in capitals. An accent that's typed beside a letter as a character of its own, such as U+0384, still counts.
- If a sitting lists its `regions`, they are exactly those, in the list's order and spelled as it has them, without spaces around them. An empty list is still a list, but `null` is no list. Without one, they are those that the roll names.
- A list of regions with a blank name or a repeat is refused, before the roll is looked at. So is a member whose region isn't listed, even if no motion has a regional test. Of several mistakes in the list or the roll, the first is named.
- A region with nobody present, or with no members, counts among the regions and gives no support. No change of votes can win it.
- The whole file is refused for an unknown or repeated field, an unknown vote or kind of motion, a blank name or region on the roll, or a member who is on it twice.
- A name in the attendance that isn't on the roll, a void proxy and an invalid ballot are set aside and listed with the reason, and the motion is still ruled on.
- A ballot doesn't mark its member present. One from somebody who isn't marked present is set aside.
- A member who is present in person votes for themselves, and their proxy is void.
- If a member gave several proxies, or a holder has too many, the first usable one in the list stands. A later proxy doesn't revoke an earlier one, so take a revoked proxy off the list.
- A proxy's holder has to be present in person, so a proxy can't be passed on.
- A proxy vote counts in the region of the member who gave it.
- A member's repeated ballots count once if they agree. If they disagree, none counts, and the member is still present.
- A reversal changes only the votes of members who were present or represented, including those who didn't vote. If they couldn't have carried the motion, the ruling says so.
- A reversal is always the smallest, however long the search takes. Parliaments with many hundreds of regions are outside our use, and README.md has the times.
- Where several reversals are equally small, one is shown. To defeat a motion it names those who voted yes. To carry one it names, within a region, those who voted no, then those who abstained, then those who didn't vote, even where the base makes them equally useful. Among a region's members who voted alike, it names those who come first on the roll.
- A report never shortens a name. A row with a cell of over 120 characters isn't lined up with the rest of its table.
- A report leaves the direction marks U+200E, U+200F and U+061C out of titles, kinds and names. Line breaks, other control characters, and direction overrides, embeddings and isolates become U+FFFD.
- In a sheet, a cell with nothing to see is empty. Empty rows above the headings, and empty columns before `Name`, are skipped like any others. A skipped row may have any number of cells.
- Spaces outside a cell's quotes are ignored too. A quote in a cell that isn't quoted is broken quoting, and so is a CR inside such a cell.
- In the rule for ditto marks, a line break is LF, CR LF or a CR alone, and a plain space is U+0020. A cell whose quote isn't closed, or has text after it, is refused for that instead.
- A motion's heading needs a title. Its title and its kind may have parentheses of their own, but a heading that could be read as either of two kinds is refused. So is an unknown kind on a motion that's not yet put.
- A heading is the clerk's own only if it's all in one pair of square brackets. So `[Draft] Buses (ordinary) [2]` is refused, and not ignored.
- A holder in a sheet's `Proxy` column who isn't on the roll is no mistake. The proxy and its ballot are set aside, as they are in JSON.
- `by proxy` with no holder counts as a mistake in the mark, and the message names the mark's cell. Of any other mistakes, only the first is named, looking at the JSON's fields, the encoding, the quoting, the headings, the rows' cells, and then the regions and the roll.
- A casting mark takes the place of the chair's ballot. If the casting vote is set aside, the chair is present and not voting. It can't be given `by proxy`.
- With a sheet, JSON that has `roll`, `present`, `proxies` or `motions` is refused even if the field is empty or `null`.
- A message about a cell shows line breaks, other control characters and direction marks as U+FFFD.

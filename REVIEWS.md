# Reviews

## 2027-01-08, after the casting vote (7704b25)

**No bug found.**

### What was tried
- 20,000 random motions with up to 9 members, against an independent model that searches every set of changes. Verdicts, tallies, casting votes (4,290 counted), sizes of reversals and the number of papers set aside all agreed. Each sitting gave the same report as JSON and as a sheet, with every separator, quoting and line ending.
- Casting votes at none each, without a quorum, on an empty roll, from a blank or unknown chair, from a chair whose ballots disagree, and twice in a motion or a column.
- JSON that's cut short, doubled or deeply nested, with repeated, unknown or `null` fields, or with shares near 2^63. Sheets that are cut short, doubled, in UTF-16 or with CR line endings. Names in several scripts, and names that try to forge a line. A full disk.
- A million members with a casting vote (2 s, 560 MB), 50,000 motions, 400,000 wrong marks, 16,384 columns, and 650 regions (about 1 s). A sheet with a million empty rows of 22 cells takes 2 s, but 1.4 GB.
- The library, from another project.

### For the owner to decide
These follow from rules that README.md, NOTES.md or the ticket gives, or are too doubtful to call bugs, but each could hurt a user. Worst first. The motions need more than 1/2 of yes and no votes.

1. **A chair who has voted can't break the tie.** Amara votes yes and Ben no, and Amara gives a casting yes. By the ticket it carries, 2 to 1. It fails, with `the chair has already voted`, and so it does if she only abstained. This is the open question in NOTES.md. A sheet hides the cause: if the clerk types `casting yes` over her `yes`, it fails 0 to 1, and the reason is `the vote wasn't tied`.
2. **With a casting vote on record, the report's reversal may not hold when a delegate reruns it.** The ticket asks for this, but the report doesn't say so. At 3 yes to 1 no, with the chair's casting yes set aside, it says "It would have failed with 1 vote changed to no". Make that change, and it carries, 3 to 2. At 1 yes to 3 no, it says "2 votes changed to yes, and no fewer", though one would carry it with the casting vote.
3. **Without a list of regions, a variant spelling changes a verdict with no warning.** Two yes votes in `Côte d'Or` and a no in `Côte d’Or`, with a curly apostrophe, fail a motion that needs every region. With one spelling it carries. Likewise `O'Neil` and `O’Neil` on a roll are two members with a vote each, and no list prevents that.
4. **A sheet that has lost its last rows is ruled on as a smaller parliament.** Rows marked yes, no and no fail, and the first alone carries, with its quorum. Nothing gives the roll's size to check against.
5. **A revoked proxy that's left on the list still votes.** A member names one holder and then another. The first holder's yes counts and decides the motion, and the second's no is listed as set aside.
6. **A heading with an unclosed bracket can hide a motion.** `[Draft] Buses (ordinary) [2]` is refused, as NOTES.md says. But `[Draft Buses (ordinary) [2]` and `[[Buses (ordinary)]` are taken for the clerk's own, so their marks get no ruling and no message, and the exit code is 0. It's arguable whether those are "all in one pair of square brackets".
7. **Two members can't share a name,** even in different regions, and `Ilgın` and `İlgin` are one name. The file is refused, so the clerk has to alter one.
8. **The library's `report` trusts the roll that it's given.** With the same members in another order, it says that Cy gave Ann's casting vote. Only a comment in carry.stet warns of this.

## 2027-01-08, a second look, where the review above didn't (435dac3)

**One bug found.** It's in how names are matched, and affects only Greek. The sheets below use the standing orders of examples/orders.json.

### Bug: a Greek name doesn't match itself in capitals
Greek leaves out the stress mark in capitals, so Γιώργος is ΓΙΩΡΓΟΣ and Αττική is ΑΤΤΙΚΗ. ICU's Greek uppercasing gives the same.

    Name,Region,Proxy,Buses (ordinary)
    Γιώργος,North,,yes
    Ben,North,ΓΙΩΡΓΟΣ,yes by proxy
    Cy,North,,no

**The right answer** is carried, 2 to 1. NOTES.md says that names and regions "match whatever their case", as Turkish capitals already do, and README.md says of regions that case doesn't matter.

**The program** says failed, 1 to 1, and sets Ben's proxy aside because `the holder isn't on the roll`. It carries if the holder is typed `γιώργος`, or `ΓΙΏΡΓΟΣ`, which isn't how Greek is written. The same mismatch shows in three more ways, the first two with no warning:
- With no list of regions, two yes votes in `Αττική` and a no in `ΑΤΤΙΚΗ` fail a motion that needs two thirds and every region. With one spelling it carries.
- A roll with both `Γιώργος` and `ΓΙΩΡΓΟΣ` isn't refused, and he votes twice.
- If `Αττική` is listed, a member in `ΑΤΤΙΚΗ` gets the sheet refused.

### What was tried
- 4,500 random motions, three to a sitting, with 20 to 400 members in up to 40 regions, and some with their own attendance and proxies. Each printed region's row and roll call agreed with an independent count. All 4,165 printed reversals gave the stated verdict and votes when run again. Shuffling the roll, the regions and the papers changed no verdict, tally or size of a reversal. These had no casting votes, and no limit on proxies that could be reached.
- 4,327 copies of the example with one value removed, or replaced by another type or spelling. Shares written in 15 odd ways, fields repeated under an escaped name, and JSON with a byte order mark.
- Each character of Unicode 14 against its other cases and its composed and decomposed forms, and 100,000 random runs of letters and accents. Those differed only after a Greek iota subscript, which dfa623f already explains.
- Files reached through a link, a loop of links or a slow pipe, odd file names, closed standard streams, repeated options, and the program piped into itself.
- A sheet inside a sheet's cell, headings with line breaks, `sep=,`, two byte order marks, ditto marks, and columns that are partly filled in.
- A name with 400,000 accents, 300,000 proxies with one holder, 5,000 kinds, a carried motion in 100,000 regions, and failed ones in up to 200 regions with many abstentions. The slowest, with a million members, took about 2 s.

### For the owner to decide
These are besides the eight above. Each follows from a stated rule, or is too doubtful to call a bug. Worst first.

1. **A Hebrew region's figures can be shown under the wrong headings.** The report's text is right. But laid out by Unicode's rules for right-to-left text (tried with FriBiDi), the row for `צפון`, with 4 yes and 1 no, comes out reversed: `1/2  0  0  0  1  4`, and then the name. So Yes seems to be 0. A delegate would see that wherever those rules are followed, as in a browser or an email.
2. **Two ditto marks can swallow a member.** Ann, Ben and Cy vote yes, and Di and Ed no. With a bare `"` under `[Notes]` in Ben's row and in Cy's, Cy leaves the roll, and the motion fails 2 to 2 with no message. That's valid CSV for one cell of two lines, so it takes a sheet that's typed by hand or saved without quoting. It happens with tabs too.
3. **A column that's only partly filled in gets a ruling.** Mark a member who sent apologies `absent` for the whole day, and each motion still to come is `WITHOUT QUORUM`, not `NOT YET PUT`. With yes, yes and no typed so far for five members, the motion is `CARRIED`, and the other two are called absent.
4. **A few characters with nothing to see still make a new name.** `Ann`, and `Ann` followed by the blank Braille pattern U+2800, get a vote each, and look alike in the roll call. U+2800 alone is accepted as a name. A control character such as U+007F makes a new name too, though the report shows it as U+FFFD. NOTES.md says that "any invisible characters" are ignored, but Unicode doesn't list these as ignorable.
5. **A region's name can begin a line as a verdict does.** With no list of regions, a member whose region is `CARRIED: Terms (constitutional)` puts those words at the start of a line in the report of that motion, which failed. The region's figures follow them, so a reader can tell, but a search for lines that begin `CARRIED:` can't. See rule 11.
6. **An empty `cast_by` loses a member's own vote.** `"cast_by": ""`, as a form might export it, is set aside because `whoever cast it holds no valid proxy for the member`. With `null` it counts.
7. **With `--sheet` twice, the first is ignored,** with no message, even if there's no such file.
8. **A mistake in the standing orders doesn't name its kind.** The message has `standing_orders.*.majority.share`, so the clerk has to look through them all.

# Did the Motion Carry

This program rules on a youth parliament's votes under its standing orders. It reads the clerk's spreadsheet, and declares each motion **carried**, **failed** or **without quorum**. So that delegates can check a ruling for themselves, it shows the arithmetic, the fewest vote changes that would reverse the result, and everything that it set aside. It's a Stet library, with a small command that drives it.

## Ruling on a sheet

You need two files. The first has your [standing orders](#the-standing-orders), and you can start from [examples/orders.json](examples/orders.json). The second is the sheet, saved as "CSV UTF-8", with a row for each member and a column for each motion. This is [examples/sheet.csv](examples/sheet.csv):

    Name,Region,Proxy,[Notes],Free buses for under-18s (ordinary),Two-year terms (constitutional),Pizza at every sitting (ordinary)
    Amara,North,,chair,yes,yes,
    Ben,North,,,no,yes,
    Chloé,North,,,abstain,yes,
    Dev,North,Amara,,yes by proxy,yes by proxy,
    Elif,Coast,,,yes,yes,
    Finn,Coast,,,no,yes,
    Grace,Coast,,,present,abstain,
    Hamza,Islands,,,yes,no,
    Isla,Islands,,,yes,yes,
    Jun,Islands,,"ill, sends apologies",absent,,

In this folder, build the command and run it:

    stet build -o tmp/carry
    tmp/carry examples/orders.json --sheet examples/sheet.csv --brief

It prints this. Without `--brief`, each ruling also has a roll call.

    CARRIED: Free buses for under-18s (ordinary)
    5 yes, 2 no, 1 abstained, 1 not voting, 1 absent

    Test      Rule                                            Share             Needed  Had
    Quorum    more than 1/2 of members in person or by proxy  1/2 of 10 = 5          6    9  met
    Majority  more than 1/2 of yes and no votes               1/2 of 7 = 3 1/2       4    5  met

    It would have failed with 2 votes changed to no, and no fewer. For example:
      Amara  North  yes
      Dev    North  yes  proxy held by Amara
    That would make it 3 yes to 4 no: majority short by 1 (had 3, needed 4).

    ================================================================================
    FAILED: Two-year terms (constitutional)
    7 yes, 1 no, 1 abstained, 0 not voting, 1 absent

    Test      Rule                                   Share              Needed  Had
    Quorum    at least 2/3 of members in person      2/3 of 10 = 6 2/3       7    8  met
    Majority  at least 2/3 of votes and abstentions  2/3 of 9 = 6            6    7  met
    Regions   at least 3 regions                                             3    2  short by 1

    A region supports it with more than 1/2 of yes and no votes there:
    Region   Yes  No  Abstained  Not voting  Absent  Share         Needed
    North      4   0          0           0       0  1/2 of 4 = 2       3  met
    Coast      2   0          1           0       0  1/2 of 2 = 1       2  met
    Islands    1   1          0           0       1  1/2 of 2 = 1       2  short by 1

    It would have carried with 1 vote changed to yes, and no fewer. For example:
      Hamza  Islands  no
    That would make it 8 yes to 0 no: majority met (had 8, needed 6), regions met (had 3, needed 3).

    ================================================================================
    NOT YET PUT: Pizza at every sitting (ordinary)

A motion's heading is its title, and then its exact kind from the standing orders in parentheses. Under it, give each member a mark:

| Mark | What it means for that motion |
|-|-|
| `yes`, `no`, `abstain` | The member was there in person, and voted so. |
| `present` | They were there in person, and didn't vote. |
| One of those four, then `by proxy` | The holder under `Proxy` cast that vote for them or, for `present`, none. |
| `casting yes`, `casting no` | They were there in person as chair, and gave that [casting vote](#the-chairs-casting-vote). |
| `absent`, or nothing | They were neither there nor represented. |

You can run it between votes, since a motion with nothing but `absent` and empty cells is not yet put. With any other mark it's ruled on, and everybody who isn't marked counts as absent, so **finish a column before you rely on its ruling.**

If the sheet has a [mistake](#mistakes-in-a-sheet), no report is printed, and a message names the cell or the row.

## What is proved and what is only tested

**The counting is proved, for every possible vote. Reading your files and printing the report are only tested.**

These are proved:
- No member or region is on the roll twice, and each member counts in their own region. If you list the regions, a ruling has exactly those. A roll is refused exactly when it or the list has a blank or a repeat, or a member's region isn't listed.
- Each member is counted once. Their vote is the one on the ballots that they cast in person, or that the holder of their valid proxy cast. None counts if those disagree. A blank `cast_by` is the same as none.
- Proxies are taken in order. Each stands exactly when its member is neither present nor already represented, its holder is there in person, and the limits on number and region are kept.
- A casting vote counts exactly when the chair is a member who is there in person and has no ballot counted, and the vote is tied and has its quorum. It then puts its side ahead by one.
- Every ballot, proxy and casting vote either counts or is set aside with the right reason. A name in the attendance that isn't on the roll is listed too.
- A motion is without quorum exactly when the quorum is missed. Otherwise it carries exactly when it has its majority and enough regions, compared as exact fractions.
- Nothing carries without a yes, and where more than half is needed, yes has to outnumber no. A region with no members gives no support.
- Every count and base is the true one, every number needed is the least that would do, and the verdict follows from them.
- A reversal, which is the list of vote changes, names only members who were present or represented and didn't already vote that way, once each. Its recount is right, and no fewer changes of any kind to the votes as counted would reverse the verdict. A ruling has no reversal only if the motion couldn't have carried, however those members voted.
- Once a sheet's marks have been read, each member is counted as their mark says, unless their proxy or casting vote is set aside. If a holder is there in person, and from the right region, a proxy fails only when the holder is at the limit. No vote or proxy in the marks is lost.

That a reversal was found where one is possible, and that its recount gives the opposite verdict, is checked on every call. If either check failed, the call would panic and give no ruling.

These are only tested:
- The JSON and the sheet are read correctly, so each motion gets its own requirements, attendance and votes, and each mark goes to the right member. The right motions are not yet put, and each mistake is refused with the right message.
- The right spellings count as one name, or as blank.
- A motion gets the same report from a sheet as from JSON.
- The report has each figure and line in its place, and no title, kind, name or cell can forge a line of it. Nor can a cell forge a line of a message.
- A ruling is always returned, and shows the intended one of several equally small reversals. Reversals are tried on some 80,000 generated parliaments, and the small ones are compared with an exhaustive search.

## Limits

- Nothing notices that a sheet has lost its last rows. It's ruled on as a smaller parliament.
- A heading like `[[Buses (ordinary)]` is ignored as the clerk's own, with no message.
- Some [ditto marks](#mistakes-in-a-sheet) join rows unnoticed, so if you type CSV by hand, check the roll call.
- Two members can't share a name, even in different regions.
- The blank Braille pattern U+2800 and most control characters make another name.
- A right-to-left region's row may be shown reordered, as in a browser, with its figures under the wrong headings.
- A region's name begins its row, so one such as `CARRIED: Terms` can look like a verdict.
- The library's `report` needs the roll that was ruled on. With another, it may name the wrong members.

## Finer points

[NOTES.md](NOTES.md) has the rules that must always hold, and the rarer cases.

### The standing orders

The JSON's `standing_orders` has the requirements for each kind of motion, under a name of your choice:

| Requirement | What it holds |
|-|-|
| `quorum` | A `minimum` of the roll, and whether it `counts_proxies` |
| `majority` | The `share` of a `base` that must vote yes |
| `regional` (optional) | A minimum of `regions`, and the `majority` that's needed within each |
| `proxies` (optional) | The most that one member may hold, `max_held`, and optionally `same_region_only`. Without this, proxies aren't allowed |

A share is written `"more than 1/2"` or `"at least 2/3"`, and unanimity is `"at least 1/1"`. A minimum is a share, or a number such as `"at least 40"`. The base says what an abstention does:

| Base | Who is in it |
|-|-|
| `yes_and_no` | Those who voted yes or no, so an abstention has no effect |
| `yes_no_and_abstain` | Those who abstained as well, so an abstention weighs like a no |
| `present` | Everybody there in person or by proxy, whether or not they voted |
| `membership` | Everybody on the roll |

**List your regions** in the JSON's `regions`. Reports then have them in that order and spelling, even those with no members, and a member of any other region gets the file refused. Without a list, the regions are those that the roll names, so a misspelling such as "Nroth" makes a new one and can change a verdict.

### A sheet's columns

The first heading is `Name`, and the comma, semicolon or tab after it is the separator. `Region`, the motions and an optional `Proxy` follow in any order. A heading in square brackets, like `[Email]`, is your own, and its column is ignored. A row with nothing outside your own columns is skipped, and so is an empty column with no heading.

Motions are reported left to right, and two may share a heading. The rows give the order of the roll and of each motion's proxies. A holder matters only where the mark says `by proxy`.

The file may have a byte order mark, and either line ending. Spaces around a cell's text are ignored. Case, spacing and invisible characters don't matter in a mark, or in `Name`, `Region` and `Proxy`.

### Mistakes in a sheet

A sheet is refused for any of these. If the mistakes are all in marks, every one is listed, row by row.
- A heading or a mark is unknown, `Region` is missing, or `Name`, `Region` or `Proxy` is there twice.
- A column with no heading isn't empty, or a member's row has more or fewer cells than the headings.
- A member with no holder is marked `by proxy`, or a column has a second casting vote.
- A name or a region is blank, a member is there twice, a region isn't listed, or the list has a blank or a repeat.
- The text isn't UTF-8, or its quoting is broken.
- The JSON also has `roll`, `present`, `proxies` or `motions`.

A bare ditto mark, `"`, in each of two rows would make one quoted cell of all that's between them, and members would vanish. So in any column, a quoted cell is refused where it opens if its text has a line break, begins with the separator or a line break, and ends with the separator, ignoring plain spaces at either end. Reword a real note that fits this rule. The rule misses ditto marks in the first column, and those with text beside them, as in `" again`. One that a spreadsheet has saved, as `""""`, is just that character, and doesn't repeat the cell above.

### The chair's casting vote

A casting vote is the chair's one vote, so a chair who may need to break a tie casts no ballot of their own. They may still vote for others as a proxy's holder. It counts as one more yes or no in the chair's region, and the report adds a line such as `Tied at 3 each. Amara gave the casting vote: yes.` The usual tests then decide, so a motion that needs two thirds may still fail.

One that isn't in order is listed last under "Set aside", with the first of these reasons that fits:
1. The chair isn't on the roll.
2. The chair isn't present in person.
3. The motion has no quorum.
4. The vote wasn't tied. Only the yes and no votes that are counted matter, and none each is a tie.
5. The chair has already voted, even if only to abstain.

A reversal starts from the votes as counted, and doesn't ask again whether there's a tie. So if a motion has a casting vote, even one that was set aside, running it again with changed ballots may give another result. The reversal's last line warns of this.

### Which spellings match

Spellings that match are one member, or one region, wherever they're typed.
- Case, spacing around and between words, and invisible characters don't matter. Nor does whether an accent was typed with its letter or after it.
- The apostrophes `'` (U+0027), `‘` (U+2018), `’` (U+2019) and `ʼ` (U+02BC) are the same.
- Accents on Greek letters, including the diaeresis, are ignored, so `Γιώργος` is `ΓΙΩΡΓΟΣ`.
- So that Turkish capitals match, i, ı, I and İ are one letter.

Any other difference makes another name. `Chloe` isn't `Chloé`, `ONeil` isn't `O'Neil`, and a Latin `A` isn't a Greek `Α`.

### A sitting as JSON

Without `--sheet`, the JSON holds the whole sitting, as [examples/sitting.json](examples/sitting.json) does:

    tmp/carry examples/sitting.json

It has these fields beside `standing_orders` and any `regions`:

| Field | What it holds |
|-|-|
| `roll` | Each member's `name` and `region` |
| `present` | The names of those who are there in person |
| `proxies` (optional) | Each proxy's `member` and `holder` |
| `motions` | Each motion's `title`, `kind` and `ballots` |

A ballot has a `member` and a `vote`, which is `yes`, `no` or `abstain`. A proxy's ballot also names the holder, in `cast_by`. A motion may have its own `present` or `proxies`, which replace the sitting's for that motion. It may also have a `casting_vote`, such as `{"chair": "Amara", "vote": "yes"}`, whose vote has to be `yes` or `no`.

### Input and exit codes

If you name no JSON file, the command reads it from standard input. It exits with 0 whatever the verdicts are, with 1 for a mistake in the JSON or the sheet, and with 2 for a wrong option or a file that can't be read. If output couldn't be written it exits with 3, or with 141 if its reader closed the pipe.

### The library

Add it to a Stet project with `stet add DIR youth/carry`, where DIR is this folder and the scope is your choice, and then write `import youth/carry`. [carry.stet](carry.stet) lists what you get, and [examples/demo.stet](examples/demo.stet) is a whole program.

- `Roll.with_regions(entries, regions)` builds a roll, and fails with a `RollError` or a `RegionError` for what the command would refuse. `Roll.new(entries)` takes no list, so there a misspelling makes a region.
- `rule(roll, requirements, papers)` returns a `Ruling`, with the verdict, the arithmetic, each member's vote and the reversal as plain data. If the `Papers` have a `casting_vote`, the ruling's is `:counted(chair, vote, tied_at)`, where `chair` is a position on the roll, or `:set_aside(casting_vote, fault)`. One that counted is also in the chair's seat and in the count.
- `Sitting.from_json` reads a sitting and rules on it, and `report` writes a motion's ruling as text.
- `SheetSitting.from_csv(orders, sheet)` does the same for a sheet. Each motion is `:ruled` or `:not_yet_put`, and `report_sheet_motion` writes either. A mistake in the sheet is a `SheetError`, whose `mistakes` count rows and columns from 0. One in the JSON is a `json.Error`, `ExtraFields` or a `RegionError`.

### How long it takes

In three regions, a sheet of 380 members and 10 motions takes about 0.01 seconds, and one of 20,000 members and 50 motions about 1.5. A motion with a million members in 50 regions takes two or three seconds.

Parliaments with many hundreds of regions are outside our use. The search for a failed motion's reversal grows with about the cube of their number, and is slowest when many members abstain. With 4,000 regions it has taken about 100 seconds. These are the slowest smaller cases that have been tried, and worse ones may exist:

| Regions | Members | Time | Memory |
|-|-|-|-|
| 200 | 2,700 | 0.1 s | 7 MB |
| 650 | 5,900 | 2.5 s | 120 MB |
| 650 | 86,000 | 33 s | 860 MB |
| 2,000 | 20,000 | 21 s | 710 MB |

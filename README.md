# Did the Motion Carry

Rules on a youth parliament's votes under its standing orders. From the roll, attendance, proxies and ballots, it declares each motion **carried**, **failed** or **without quorum**. It shows the arithmetic, the fewest vote changes that would reverse the result, and everything that it set aside, so that delegates can check the ruling for themselves.

It's a Stet library, with a small command that drives it.

## Running it

    stet build -o tmp/carry
    tmp/carry examples/sitting.json

With no file it reads standard input. `--sheet SHEET` takes the members and their votes from [the clerk's spreadsheet](#the-clerks-spreadsheet), and `--brief` leaves out the roll calls, with or without a sheet. It exits with 0 whatever the verdicts are, with 1 for a mistake in the file or the sheet, with 2 for a wrong option or a file or sheet that can't be read, and with 3 if output couldn't be written, or 141 if its reader closed the pipe. One of the example's rulings begins:

    FAILED: Two-year terms (constitutional)
    7 yes, 1 no, 1 abstained, 0 not voting, 1 absent

    Test      Rule                                   Share              Needed  Had
    Quorum    at least 2/3 of members in person      2/3 of 10 = 6 2/3       7    8  met
    Majority  at least 2/3 of votes and abstentions  2/3 of 9 = 6            6    7  met
    Regions   at least 3 regions                                             3    2  short by 1

    A region supports it with more than 1/2 of yes and no votes there:
    Region   Yes  No  Abstained  Not voting  Absent  Share         Needed
    North      4   0          0           0       0  1/2 of 4 = 2       3  met
    Coast      2   0          1           0       0  1/2 of 2 = 1       2  met
    Islands    1   1          0           0       1  1/2 of 2 = 1       2  short by 1

    It would have carried with 1 vote changed to yes, and no fewer. For example:
      Hamza  Islands  no
    That would make it 8 yes to 0 no: majority met (had 8, needed 6), regions met (had 3, needed 3).

## The sitting file

Start from [examples/sitting.json](examples/sitting.json).

| Field | What it holds |
|-|-|
| `standing_orders` | The requirements for each kind of motion, under a name of your choice |
| `regions` (optional) | The name of each of the parliament's regions, in the order that reports show them |
| `roll` | Each member's `name` and `region` |
| `present` | The names of those who are there in person |
| `proxies` (optional) | Each proxy's `member` and `holder` |
| `motions` | Each motion's `title`, `kind` and `ballots`. It may have its own `present` or `proxies`, which replace the sitting's for that motion, and a [`casting_vote`](#the-chairs-casting-vote) |

**List the regions.** Without `regions`, the regions are those that the roll names, so a misspelling such as "Nroth" makes a region of its own and can change a verdict. The list prevents that: the file is refused if a member's region isn't on it. Regions [match as names do](#which-spellings-match). A listed region with no members counts among the regions, and gives no support.

A ballot has a `member` and a `vote`, which is `yes`, `no` or `abstain`. A proxy's ballot also names the holder, in `cast_by`. A `cast_by` with nothing to see, such as `""`, is the same as none.

| Requirement | What it holds |
|-|-|
| `quorum` | A `minimum` of the roll, and whether it `counts_proxies` |
| `majority` | The `share` of a `base` that must vote yes |
| `regional` (optional) | A minimum of `regions`, and the `majority` that's needed within each of them |
| `proxies` (optional) | The most that one member may hold, `max_held`, and optionally `same_region_only`. Without this, proxies aren't allowed |

A share is written `"more than 1/2"` or `"at least 2/3"`, and unanimity is `"at least 1/1"`. A minimum is a share, or a number such as `"at least 40"`. The base says what an abstention does:

| Base | Who is in it |
|-|-|
| `yes_and_no` | Those who voted yes or no, so an abstention has no effect |
| `yes_no_and_abstain` | Those who abstained as well, so an abstention weighs like a no |
| `present` | Everybody there in person or by proxy, whether or not they voted |
| `membership` | Everybody on the roll |

[NOTES.md](NOTES.md) has the finer points, such as which of two proxies stands.

## Which spellings match

Spellings that match are one member, or one region, wherever they're typed. These don't matter:
- Case, the spaces around and between words, invisible characters, and whether an accent was typed with its letter or after it.
- Which of four apostrophes is used: `'` (U+0027), `‘` (U+2018), `’` (U+2019) or `ʼ` (U+02BC).
- Accents on Greek letters, including the diaeresis, so `Γιώργος` is `ΓΙΩΡΓΟΣ`.
- The dot on an i. So that Turkish capitals match, i, ı, I and İ are one letter.

**Any other difference makes another name.** `Chloe` isn't `Chloé`, and `ONeil` isn't `O'Neil`. Nor do other characters match by looking alike, such as `´` for an apostrophe, or a Latin `A` for a Greek `Α`.

## The chair's casting vote

To record that the chair broke a tie, add this to the motion, or mark the chair `casting yes` or `casting no` in a sheet:

    "casting_vote": {"chair": "Amara", "vote": "yes"}

The name matches as members' names do. A vote other than `yes` or `no` gets the file refused.

A casting vote that's in order counts as one more yes or no, in the chair's region, and every part of the report includes it. A line after the tally shows it:

    CARRIED: Free buses (ordinary)
    4 yes, 3 no, 0 abstained, 0 not voting, 1 absent
    Tied at 3 each. Amara gave the casting vote: yes.

The usual tests then decide, so a motion that needs two thirds may still fail.

A casting vote that isn't in order is listed last under "Set aside", as `casting vote of Amara (yes)`, with the first of these reasons that fits:

| Reason | When |
|-|-|
| `the chair isn't on the roll` | The name matches no member's |
| `the chair isn't present in person` | They're absent, or only represented by a proxy |
| `the motion has no quorum` | The quorum is missed |
| `the vote wasn't tied` | Without it, the yes and no votes that are counted differ. None each is a tie |
| `the chair has already voted` | Their own ballot is counted, even if it's an abstention |

Changing ballots can make or break a tie, so running the motion again may give another result than its reversal says. If a motion has a casting vote, whether counted or set aside, any reversal therefore ends with this line:

    This starts from the votes as counted, and doesn't ask again whether there's a tie.

**A casting vote is the chair's one vote,** since no member has two. So a chair who may need to break a tie casts no ballot of their own. They may still vote for others as a proxy's holder.

## The clerk's spreadsheet

    tmp/carry examples/orders.json --sheet examples/sheet.csv

With `--sheet`, the JSON holds only `standing_orders` and any `regions`, as [examples/orders.json](examples/orders.json) does. The sheet has a row for each member, in the roll's order, and a column for each motion. This is [examples/sheet.csv](examples/sheet.csv):

    Name,Region,Proxy,[Notes],Free buses for under-18s (ordinary),Two-year terms (constitutional),Pizza at every sitting (ordinary)
    Amara,North,,chair,yes,yes,
    Ben,North,,,no,yes,
    Chloé,North,,,abstain,yes,
    Dev,North,Amara,,yes by proxy,yes by proxy,
    Elif,Coast,,,yes,yes,
    Finn,Coast,,,no,yes,
    Grace,Coast,,,present,abstain,
    Hamza,Islands,,,yes,no,
    Isla,Islands,,,yes,yes,
    Jun,Islands,,"ill, sends apologies",absent,,

Save it as "CSV UTF-8". It may have a byte order mark, and either line ending. The first heading is `Name`, and the comma, semicolon or tab after it is the separator. Spaces around a cell's text are ignored. The other columns come in any order:

| Heading | What's under it |
|-|-|
| `Region` | The member's region |
| `Proxy` (optional) | The holder whom the member named. It matters only where the mark says `by proxy` |
| A motion's title, then its exact kind in parentheses | Each member's mark. Motions are reported left to right, and two may share a heading |
| Your own, in square brackets, like `[Email]` | Anything. It's ignored |

A row with nothing outside your own columns is skipped, and so is an empty column with no heading.

| Mark | For that motion, the member |
|-|-|
| `yes`, `no`, `abstain` | Was there in person, and voted so |
| `present` | Was there in person, and didn't vote |
| One of those four, then `by proxy` | Wasn't there, but gave their holder a proxy. The holder cast that vote or, for `present`, none |
| `casting yes`, `casting no` | Was there in person, as chair, and gave that [casting vote](#the-chairs-casting-vote) |
| `absent`, or nothing | Was neither there nor represented |

Case, spacing and invisible characters don't matter in a mark, or in the headings `Name`, `Region` and `Proxy`.

A motion gets the report that it would get from JSON. Its proxies are checked in the order of the rows, so if a holder has left or has too many, the proxy and its ballot are set aside, and the motion is still ruled on.

You can run it between votes. A motion with nothing under its heading but `absent` and empty cells gets no ruling, and just this line:

    NOT YET PUT: Pizza at every sitting (ordinary)

**Finish a column before you rely on its ruling.** With any other mark in it, a motion is ruled on as it stands, and everybody who isn't marked yet counts as absent.

These mistakes exit with 1, and no report is printed:
- Any other heading or mark, a missing `Region` column, or `Name`, `Region` or `Proxy` twice.
- Anything in a column that has no heading.
- `by proxy` for a member with no holder.
- Any casting vote after the first in a column.
- A blank name or region, a member who is there twice, a region that isn't among the JSON's `regions`, or a blank or a repeat in that list.
- Broken quoting, including [ditto marks](#ditto-marks), or a member's row with more or fewer cells than the headings.
- Text that isn't UTF-8.
- JSON that also has `roll`, `present`, `proxies` or `motions`.

A message names any cell or row at fault as your spreadsheet does. If the mistakes are all in marks, every one is listed, row by row:

    carry: E2: "yse" isn't a mark. Write yes, no, abstain or present, with or without "by proxy", or absent. For a casting vote, write casting yes or casting no
    carry: F9: "no by proxy" needs a holder, but the member has none under Proxy

### Ditto marks

A bare `"` in each of two rows would make one quoted cell of all that's between them, and members would vanish. So in any column, even your own, a quoted cell is broken quoting if its text does all of these, ignoring plain spaces at either end:
- It has a line break.
- It begins with the sheet's separator or a line break.
- It ends with the separator.

The message names the cell where the quote opens. Other cells of several lines are read as usual. So is a ditto mark that's properly quoted, `""""`, as a spreadsheet saves it. That's just the character `"`, and doesn't repeat the cell above.

**The rule can't know what was meant.** It refuses a real note that fits it, so reword that. And it misses ditto marks that have other text beside them, as in `" again`, or that are in the sheet's first column. Those can still join rows with no message, so if you type a sheet by hand, check the roll call.

## The library

Add it to a Stet project with `stet add DIR youth/carry`, where DIR is this folder and the scope is your choice, and then write `import youth/carry`. [carry.stet](carry.stet) lists what you get.

`rule(roll, requirements, papers)` returns a `Ruling`, with the verdict, the arithmetic, each member's vote and the reversal as plain data. [examples/demo.stet](examples/demo.stet) is a whole program that calls it. `Sitting.from_json` reads the file above, and `report` writes a ruling as text.

To give a casting vote, put `casting_vote: CastingVote { chair: "Amara", vote: :yes }` in the `Papers`. The ruling's `casting_vote` is then `:counted(chair, vote, tied_at)`, where `chair` is a position on the roll, or `:set_aside(casting_vote, fault)`. One that counted is also in the chair's seat and in the count.

Build the roll with `Roll.with_regions(entries, regions)`, which refuses what the file would. It and `Sitting.from_json` fail with a `RegionError` for a blank or a repeat in the list, or a member whose region isn't listed. `Roll.new(entries)` takes no list, so there a misspelling makes a region.

`SheetSitting.from_csv(orders, sheet)` takes the bytes of the JSON and of a sheet. It returns the `roll` and the `motions`, each of which is `:ruled` or `:not_yet_put`, and `report_sheet_motion` writes either as text. For a mistake in the sheet it fails with a `SheetError`, whose `mistakes` each have a `row`, any `column` and the `problem`. Those count from 0, so A1 is row 0, column 0. For one in the JSON it fails with a `json.Error`, `ExtraFields` or a `RegionError`.

A sheet of 380 members and 10 motions takes about 0.01 seconds, and one of 20,000 members and 50 motions about 1.5, both in three regions. A motion with a million members in 50 regions takes two or three seconds. The search for a failed motion's reversal grows with about the cube of the number of regions, and is slowest when many members abstain. These are the slowest cases that have been tried, and worse ones may exist:

| Regions | Members | Time | Memory |
|-|-|-|-|
| 200 | 2,700 | 0.1 s | 7 MB |
| 650 | 5,900 | 2.5 s | 120 MB |
| 650 | 86,000 | 33 s | 860 MB |
| 2,000 | 20,000 | 21 s | 710 MB |

With 4,000 regions it has taken about 100 seconds.

## How sure it is

**Proved,** for every roll that's built:
- Each member is in the region that their entry names. No member or region is there twice.
- With a list of regions, the regions are exactly those listed, in its order and spelling. Without one, every region has members.
- A roll is refused exactly when a name or a region is blank, a member is there twice, or the list of regions repeats one or lacks a member's.

**Proved,** for every ruling that `rule` returns, even if some regions have no members:
- Each member is counted exactly once, and so has one vote at most.
- A member's vote is the one on their ballots, and none counts if those disagree. Only ballots from the member, when present, or from the holder of their valid proxy are looked at. The only other vote that a member can have is a casting vote, which never replaces a ballot that's counted.
- A ballot whose `cast_by` is blank is counted, or set aside and listed, just as one with none is.
- A casting vote counts exactly when the chair is on the roll, is present in person and has no ballot counted, and the vote is tied and has its quorum. It's then the chair's vote, and puts its side ahead by one. Any other is listed as set aside, with the first reason that fits, and changes no vote.
- A proxy stands only if the member named that holder and isn't present, the holder is present in person, and the limits on number and region are kept. Proxies are taken in the order of their list, and each that meets those conditions stands, unless the member already has one that does.
- Every ballot is either counted or set aside, and every proxy either stands or is listed as void, with the right reason. Every name in the attendance that isn't on the roll is listed.
- The verdict is "without quorum" exactly when the quorum is missed, however the votes went.
- Otherwise the motion carries exactly when it has its majority and enough regions. Each is compared as an exact fraction of the base that the standing orders name.
- Nothing carries without a yes. Where the majority's share is more than half, nothing carries unless yes outnumbers no, counting any casting vote.
- The arithmetic is right. For the quorum, the majority, each region and the number of regions, the count and the base are the true ones, and the number needed is the least that would do. The verdict follows from those figures.
- A region with no members never gives its support. It has no votes, and needs 1.
- A reversal, the list of vote changes that would reverse the verdict, names each member once. It names only members who were present or represented and didn't already vote that way. Its recount is the count of the votes with just those changes.
- No fewer changes to the votes as counted would reverse the verdict, with any number of regions. That covers every change by those present or represented: to yes, to no, to abstaining or to not voting.
- A ruling has no reversal only if the motion wouldn't carry however those present or represented voted.

What's proved of a reversal doesn't ask again whether there's a tie. So if a motion has a casting vote, even one that was set aside, running it again with changed ballots may give another result than the reversal says.

**Proved,** for a sheet's motion, once its marks and holders have been read from their cells:
- A member marked `yes`, `no`, `abstain` or `present` is counted as there in person, with the vote in their mark. One marked `absent`, or not at all, is absent.
- A member marked `by proxy` is either represented by their own holder, with the vote in their mark, or is absent. If the holder is there in person, and from the same region where that's required, the member is absent only if the holder is at the limit.
- A member with a casting mark is there in person, and has no other vote. The ruling has a casting vote, counted or set aside, exactly when one is marked, and it's that member's, for that side.
- Casting votes apart, the votes counted and the ballots set aside add up to the votes in the marks. The proxies that stand and those listed as void add up to the `by proxy` marks.

**Checked on every call:** that the search found a reversal where one is possible, and that its recount gives the opposite verdict. If not, the call panics and gives no ruling.

**Only tested:**
- That a ruling is always returned, and so that those checks never fail. Reversals are tried on some 80,000 generated parliaments, with members in up to 60 regions, and some with empty regions too. Those with members in up to eight are also compared with an exhaustive search.
- Which of several equally small reversals is shown.
- Which spellings count as one name, or as blank. To the proofs, two spellings that don't match, such as Chloe and Chloé, are two members or two regions.
- Reading the file, including its shares, its casting votes, its list of regions, and which requirements, attendance and proxies apply to each motion. Which mistake a refusal names, and its wording.
- Reading a sheet: its CSV and headings, what each mark's words mean, which member and motion each cell belongs to, which requirements apply to each motion, which motions aren't yet put, and what's refused and at which cell.
- That a sheet's motion gets the same report as it does from JSON, with its proxies in the order of the rows. Generated sittings are written both ways, and their reports compared.
- That no cell can forge a line of a report or a message.
- The report and the command. The proofs stop at the `Ruling`, so printing each figure in its place, each casting vote and the line about what a reversal starts from is only tested. So is the rule that no title, kind or name can forge a line, which is tried with every Unicode character.

# Notes

## Open questions about the spec
SPEC.md leaves these to the standing orders but doesn't say what the orders may choose. Each has the answer that the program gives today.

- **Does a member who abstains count toward the quorum?** Yes. A quorum is about who is there, and not how they vote. So no change of votes reverses "without quorum", and that ruling says how many more members were needed.
- **Which proxy stands, if a member gave several or a holder has too many?** The first usable one in the list. A later proxy doesn't revoke an earlier one, so take a revoked proxy off the list.
- **What if a member's ballots disagree?** None of them counts, since nothing says which was meant. The member is still present.
- **Is a region with nobody present left out of the regional test?** No. It counts among the regions, and gives no support.
- **Does the chair have a casting vote?** No. A tie fails "more than 1/2" and meets "at least 1/2".

## Rules that must always hold
1. Nobody votes twice: each member contributes at most one vote, in person or by proxy.
2. My vote is counted as I cast it, and nobody casts it but me or the proxy that I named.
3. No motion carries without a quorum, even when support is unanimous.
4. Majorities are compared as exact fractions, with abstentions treated as the standing orders direct.
5. A motion that has a quorum carries exactly when it has its majority and the support of enough regions.
6. The vote changes in a ruling would really reverse it, and no fewer would.

# Notes

## What must always hold
Rules 1 to 4 are about each open version of a job.

1. My job has exactly one alternative from each required choice, with all that those alternatives require.
2. My job never has, or points to, an option that I rejected.
3. My job has every operation that my order needs, and no other. I pay for each alternative and operation once, at its price for my quantity of its piece.
4. My job's lines charge a shared setup once if any of my pieces needs it, and otherwise not at all. Its portions add up to the cent, and each of those pieces bears its share.
5. I pay for a made setup exactly once, whatever I change, and never for an unmade one that I don't need.
6. Work that's started is never dropped or altered.
7. I get the estimate as I saw it when I ordered or changed my job. No saved version ever changes, whatever is edited or refunded later.
8. I owe what I last agreed to, less any refunds since, and my job's differences add up to that. A refund is the only version that I don't have to agree to, and it alters no line.
9. An estimate never becomes two jobs, even if the first is canceled. A canceled job is never reopened, and only a refund can follow its cancellation.
10. Only staff can take a mark back. A request takes back all of the marks that it names or none, and never another mark, on this job or any other.
11. If a post to a job was carried out, or got 409 or 422, retrying it within 24 hours never changes what came of it.
12. The report counts each order as it was placed, which is version 1, and nothing changes that later.
13. No other customer sees or orders from my estimate, or sees or changes any version of my job.
14. Once my token has been replaced, nothing more is saved with the old one, even by a request that was already on its way.

## Other rules

### Estimates and prices
- There are no drafts, so a customer sees each revision as soon as it's saved. Any estimator or manager may edit any estimate, even after it has become a job.
- Each alternative of an offer is checked alone. So an offer whose required choices contradict each other is saved, and every order from it is refused.
- A pick doesn't bring in what it requires. The picks are refused, and the reply names what's missing.
- Half a cent in a line's price rounds up. There's one currency, and no tax or discount.
- A setup's odd cents go to the portions that lost most by rounding down, and to the earlier piece in a tie.

### Changes and marks
- A change that alters nothing still adds a version, whose difference is 0.
- Across revisions, the same key means the same setup or piece. If a made setup's key has gone, or now names another kind of record, the setup is unused, unless the change gets `setup_rekeyed`. That names the first such setup in order of key.
- A made setup that a piece needs is charged at the price in that version's revision, and not at its marked cost.
- No record is kept of a mark that was taken back. If a setup is marked again, it takes its name and cost from the latest version.
- Taking back the mark of a free unused setup adds no refund, so the latest version still lists it, and the next doesn't.

### The report
- Alternatives are the same option if they have the same kind and name, whatever the case. Quantities go by their number.
- An option counts once for each choice that offered it, even at several prices, and as chosen if any of those was picked. Orders from before 8 January 2027 count it once for each alternative.
- Skipping an optional choice rejects all its alternatives. Those of a piece that was left out count as `piece_declined`, and not as offered or rejected.

### Accounts
- A manager sees each token that they issue, so could act as anyone.
- One account's writes take turns, apart from the admin's. A read that's under way when its token is replaced still gets its reply.
- Ids count up across all customers, so the gaps in one customer's ids show roughly how many estimates and jobs the others have.

### Keys and limits
- A key is 1 to 64 of a to z, 0 to 9, `-` and `_`. One that's repeated in `picks`, `started` or `made` counts once.
- Marks and unused setups are sorted by the bytes of their keys, so `-` comes before the digits, and `_` between those and the letters.
- An offer has at most 100 pieces, 100 setups and 2,000 alternatives, in a request of 4 MiB. A piece has at most 20 choices and 50 operations, a choice 100 alternatives, `requires` 20 keys and `needed_by` 200.
- An amount in an offer is 0 to 1,000,000,000 cents, and a quantity 1 to 100,000,000.
- A name or a title has up to 200 characters, and can't have a NUL. The 400 names each one that has a NUL, but only once every other field of the request fits its type, so a blank name is reported first.

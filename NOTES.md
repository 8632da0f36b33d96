# Notes

## Open questions
- **Should a 404 be kept for a retry, as a 409 or a 422 is?** Today it isn't. So if staff mark a job that doesn't exist yet, and an order then gets that id, their retry marks that job.

## What must always hold
Rules 1 to 4 and 8 are about each open version of a job.

1. My job has exactly one alternative from each required choice, with all that those alternatives require.
2. My job never has, or points to, an option that I rejected.
3. No operation that my order needs is left off the job, and I pay for none that it doesn't need.
4. My job's lines charge a shared setup once if any of my pieces needs it, and otherwise not at all. Its portions add up to the cent, and each of those pieces bears its share.
5. I get the estimate as I saw it when I ordered or changed my job, and no later edit alters my job. No saved version ever changes.
6. An estimate never becomes two jobs, even if the first is canceled.
7. No other customer sees or orders from my estimate, or sees or changes any version of my job.
8. I pay for each alternative and operation once, at its price for my quantity of its piece.
9. The report counts each order as it was placed, which is version 1, and nothing changes that later.
10. Once my token has been replaced, nothing more is saved with the old one, even by a request that was already on its way.
11. I pay for a made setup exactly once, whatever I change, and never for an unmade one that I don't need.
12. Work that's started is never dropped or altered.
13. I owe what I last agreed to, less any refunds since, and my job's differences add up to that.
14. Only staff can take a mark back.
15. A request takes back all of the marks that it names or none, and never another mark, on this job or any other.
16. A refund alters no line and no saved version, and never reopens my job. It's the only version that can follow a cancellation, and the only one that I don't have to agree to.
17. Retrying a post to a job within 24 hours never changes what came of it.

## Other rules
- A line's price is rounded to the nearest cent, and a half rounds up. There's one currency, and no tax or discount.
- A piece has to be ordered unless it's optional, and a required choice binds only in a piece that's ordered.
- A pick doesn't bring in what it requires. The picks are refused, and the reply names what's missing.
- A setup's odd cents go to the portions that lost most by rounding down, and to the earlier piece in a tie.
- A piece that needs a setup for several reasons still has one portion.
- A key that's repeated in `picks`, `started` or `made` counts once.
- An offer is refused if one of its alternatives, with all that it requires however indirectly, takes two picks from one choice. Each alternative is checked alone, so an offer whose required choices contradict each other is saved, and every order from it is refused.
- There are no drafts. A customer sees each revision as soon as it's saved, and can order only from the latest.
- Any estimator or manager may edit any estimate, even after it has become a job. Its customer can't be changed, and no estimate or revision is ever deleted.
- Staff can't order, change or cancel for a customer. But a manager issues each token and sees it, so could act as anyone.
- A canceled job is never reopened, and a reorder takes a new estimate.
- A change that alters nothing still adds a version, whose difference is 0.
- A made setup that a piece needs is charged at the price in that version's revision. Only an unused one is charged at its marked cost.
- Across revisions, the same key means the same setup or piece. If a made setup's key has gone, or now names another kind of record, the setup is unused, unless the change gets `setup_rekeyed`. That compares names byte for byte, goes by the name on the mark, and names the first such setup in order of key.
- A started piece's lines may change their order and their links. Its setup portions may change, come or go.
- Any estimator or manager may take back any mark, whoever made it. Only what the latest version charges is refunded. A free unused setup's mark goes with no refund, so that version still lists it, and the next doesn't.
- A piece or a setup whose mark was taken back counts as never started or made, and no record of the mark is kept. If a setup is marked again, it takes its name and cost from the latest version.
- A retry of marking or of taking back shows the marks as they were then.
- Keys are sorted by their bytes, so `-` comes before the digits, and `_` between those and the letters.
- Ids count up across all customers, so the gaps in one customer's ids show roughly how many estimates and jobs the others have.
- One account's writes take turns, apart from the admin's. A read that's under way when its token is replaced still gets its reply.
- The report counts only estimates that became jobs, at the revision that was ordered. An option counts once for each choice that offered it, even at several prices, and as chosen if any of those was picked. Orders from before 8 January 2027 count it once for each alternative.
- In the report, alternatives are the same option if they have the same kind and name, whatever the case. Quantities go by their number.
- Skipping an optional choice rejects all its alternatives. Those of a piece that was left out count as `piece_declined`, and not as offered or rejected.
- An offer has at most 100 pieces, 100 setups and 2,000 alternatives, in a request of 4 MiB. A piece has at most 20 choices and 50 operations, a choice 100 alternatives, `requires` 20 keys and `needed_by` 200.
- A name or a title can't have a NUL. The 400 names each one that does, but only once every other field of the request fits its type, so a blank name is reported first.
- An amount in an offer is 0 to 1,000,000,000 cents, a quantity 1 to 100,000,000, and a name or a title up to 200 characters. A key is 1 to 64 of a to z, 0 to 9, `-` and `_`.

# Notes

## Open questions
- **Should an offer that nobody can order be refused?** The spec doesn't say. Today each alternative is checked alone, with what it requires. So if every quantity requires matte and every alternative of a required finish requires gloss, the offer is saved, and each order is refused. Finding all such offers takes a search, which would have to give up on some large ones.
- **Should older orders be counted again for the report?** Those saved before 8 January 2027 count an option once for each alternative, and not for each choice. That only matters where a choice had a name or a quantity twice. Today they're left, since a migration would have to change decisions that are final.
- **Should a manager be able to act as anyone?** The spec has no sign-in. Today a manager issues each token and sees it, so could order as a customer, or replace another manager's token. The alternative is for people to set their own passwords.
- **May a customer leave out a whole piece?** The spec speaks of "any chosen piece", but also of "each required choice". Today a piece has to be ordered unless the estimator marks it optional, and a required choice binds only in a piece that's ordered.
- **How is a shared setup divided?** The spec only says that the portions add up. Today it's divided equally among the ordered pieces that need it, or by their quantities if the estimator says so.
- **Should a pick bring in what it requires?** Today it doesn't. The order is refused, and the reply names what's missing, so that nobody pays for an option that they didn't pick.
- **Can a job be canceled or reordered?** The spec has neither. Today a job is final, and a reorder needs a new estimate.
- **May a customer tell how busy the shop is?** The spec doesn't say. Today ids count up across all customers, so the gaps in one customer's ids show roughly how many estimates and jobs the others have, though nothing about them.

## What must always hold
1. My job has exactly one alternative from each required choice, with all that those alternatives require.
2. My job never has, or points to, an option that I rejected.
3. No operation that my order needs is left off the job, and I pay for none that it doesn't need.
4. I'm charged for a shared setup once if any of my pieces needs it, and otherwise not at all. Its portions add up to the cent, and each of those pieces bears its share.
5. I get the estimate as I saw it when I ordered, and no later edit alters my job.
6. An estimate never becomes two jobs.
7. No other customer sees or orders from my estimate, or sees my job.
8. I pay for each alternative and operation once, at its price for my quantity of its piece.
9. The report counts each order as it was placed, and nothing changes that later.
10. Once my token has been replaced, nothing more is saved with the old one, even by a request that was already on its way.

## Other rules
- A line's price is rounded to the nearest cent, and a half rounds up. There's one currency, and no tax or discount.
- A setup's odd cents go to the portions that lost most by rounding down, and to the earlier piece in a tie.
- A piece that needs a setup for several reasons still has one portion.
- A key that's repeated in `picks` counts once.
- An offer is refused if one of its alternatives, with all that it requires however indirectly, takes two picks from one choice.
- There are no drafts. A customer sees each revision as soon as it's saved, and can order only from the latest.
- Any estimator or manager may edit any estimate, even after it has become a job. Its customer can't be changed, and nothing is ever deleted.
- Staff can't order for a customer.
- One account's writes take turns, apart from the admin's. A read that's under way when its token is replaced still gets its reply.
- The report counts only estimates that became jobs, at the revision that was ordered. An option counts once for each choice that offered it, even at several prices, and as chosen if any of those was picked.
- In the report, alternatives are the same option if they have the same kind and name, whatever the case. Quantities go by their number.
- Skipping an optional choice rejects all its alternatives. Those of a piece that was left out count as `piece_declined`, and not as offered or rejected.
- An offer has at most 100 pieces, 100 setups and 2,000 alternatives, in a request of 4 MiB. A piece has at most 20 choices and 50 operations, a choice 100 alternatives, `requires` 20 keys and `needed_by` 200.
- An amount in an offer is 0 to 1,000,000,000 cents, a quantity 1 to 100,000,000, and a name or a title up to 200 characters. A key is 1 to 64 of a to z, 0 to 9, `-` and `_`.

# Reviews

## 8 January 2027, at 1e3426f

**I found no bug.** I ran the built server on Postgres, and tried:

- 667 random jobs against a model written for this review, with about 20,000 marks, unmarks, changes and cancellations among edits to their estimates. They had ties, free setups, the largest prices, and keys that changed kind between revisions. Lines, amounts, marks, traces and old versions all agreed.
- A stranger and another customer, malformed JSON and ids, odd names and keys, an idempotency key reused on another route or job, and the report a row at a time.
- Two servers on one database, with 200 races between a change, a cancellation and two unmarks, one request sent ten times at once, and two managers replacing each other's tokens. Each ended as if one request came first.
- Killing the server eight times during 300 jobs whose requests were retried. Nothing was lost or done twice.
- Upgrading a database that the build from before versions had filled.
- The largest offers, also just after Postgres had analyzed nearly empty tables, and a job with 1,500 versions. The slowest request, a change to the largest job, took 1.5 to 4.7 s.

### For the owner to decide

Each of these follows NOTES.md or a ticket, but could hurt someone. The costliest are first. The jobs are the example press kit, ordered with foil for 76500.

1. **A customer can be left paying for a setup that was never made.** `block` is marked by mistake, and Ann cancels, agreeing to 7500. Taking the mark back gets 409 `canceled`, so she owes that for good. If she drops the foil instead, it gets 422, which is the open question in NOTES.md. The way round that's given there works, but once `folder` is started, her change back to foil gets 409 `piece_started`.
2. **A made setup is charged twice if an edit changes its key.** `die` is made, and revision 2 only changes its key to `die-2`. The same picks at revision 2 owe 86500, with "Cutting die" both in the lines and as unused. Nothing warns the estimator.
3. **A made setup's price can still rise.** `block` is made at 7500, and revision 2 prices it at 90000. The same picks at revision 2 owe 159000. Ann can stay at revision 1, but then can't have anything that only revision 2 offers.
4. **The shop can't charge for a setup that it marks too late.** If Ann drops the foil after the block is made but before it's marked, marking it gets 422.
5. **Taking back a true mark leaves no record in the database.** Once any estimator takes back `folder` and `die`, Ann cancels for 0, and the job doesn't show that they were ever marked.
6. **A customer can add what the shop has withdrawn.** Revision 2 removes the hang tag, and Ann's job is still offered it at revision 1's price, with no time limit.
7. **A manager can act as any customer,** and so agree to an amount for them, by issuing their token.
8. **An offer that nobody can order is saved without a warning,** as when every folder quantity requires `matte` and every insert quantity requires `gloss`.
9. **Ids count up across all customers,** so a customer can tell roughly how much business the shop has.

# Reviews

## 8 January 2027, at 1e3426f

**I found no bug.** I ran the built server on Postgres, and tried:

- 667 random jobs against a model written for this review, with about 20,000 marks, unmarks, changes and cancellations among edits to their estimates. They had ties, free setups, the largest prices, and keys that changed kind between revisions. Lines, amounts, marks, traces and old versions all agreed.
- A stranger and another customer, malformed JSON and ids, odd names and keys, an idempotency key reused on another route or job, and the report a row at a time.
- Two servers on one database, with 200 races between a change, a cancellation and two unmarks, one request sent ten times at once, and two managers replacing each other's tokens. Each ended as if one request came first.
- Killing the server eight times during 300 jobs whose requests were retried. Nothing was lost or done twice.
- Upgrading a database that the build from before versions had filled.
- The largest offers, also just after Postgres had analyzed nearly empty tables, and a job with 1,500 versions. The slowest request, a change to the largest job, took 1.5 to 4.7 s.

### For the owner to decide

Each of these follows NOTES.md or a ticket, but could hurt someone. The costliest are first. The jobs are the example press kit, ordered with foil for 76500.

1. **A customer can be left paying for a setup that was never made.** `block` is marked by mistake, and Ann cancels, agreeing to 7500. Taking the mark back gets 409 `canceled`, so she owes that for good. If she drops the foil instead, it gets 422, which is the open question in NOTES.md. The way round that's given there works, but once `folder` is started, her change back to foil gets 409 `piece_started`.
2. **A made setup is charged twice if an edit changes its key.** `die` is made, and revision 2 only changes its key to `die-2`. The same picks at revision 2 owe 86500, with "Cutting die" both in the lines and as unused. Nothing warns the estimator.
3. **A made setup's price can still rise.** `block` is made at 7500, and revision 2 prices it at 90000. The same picks at revision 2 owe 159000. Ann can stay at revision 1, but then can't have anything that only revision 2 offers.
4. **The shop can't charge for a setup that it marks too late.** If Ann drops the foil after the block is made but before it's marked, marking it gets 422.
5. **Taking back a true mark leaves no record in the database.** Once any estimator takes back `folder` and `die`, Ann cancels for 0, and the job doesn't show that they were ever marked.
6. **A customer can add what the shop has withdrawn.** Revision 2 removes the hang tag, and Ann's job is still offered it at revision 1's price, with no time limit.
7. **A manager can act as any customer,** and so agree to an amount for them, by issuing their token.
8. **An offer that nobody can order is saved without a warning,** as when every folder quantity requires `matte` and every insert quantity requires `gloss`.
9. **Ids count up across all customers,** so a customer can tell roughly how much business the shop has.

## 8 January 2027, at d0b8503

**I found one bug, in retries.** I ran the built server on Postgres, and tried what the review above didn't:

- Retries of refused requests, of a day-old request, and of issuing a token. Also one key used by two customers, and a retry with a replaced token.
- Cutting the server's connections to Postgres 1,800 times during 300 jobs whose requests were retried. Nothing was lost or done twice.
- 9,000 reads and previews of a job while it was changed, marked and unmarked. None mixed two states.
- 45,000 jobs. Ordinary requests took under 0.1 s and the report 0.2 s, and paging each list gave every row once. Among those jobs, the largest took under 2 s to order or change, and twelve such orders at once took 9 s.
- Other shapes of the largest offer: the longest keys, names that are all escapes, 600,000 links, and 2,000 alternatives in one piece. Also 4 MiB of bad JSON.
- Keys that mean something to SQL, such as `null`, misspelled and repeated fields, and saving an offer just as it was shown.
- A dump and a restore, after which every job and the report read the same, and paging the report with its names in an English collation. I didn't try a whole database in that collation.

### The bug

**A retry of a refused request is carried out, and can take back a mark that was made since.** The job is the example press kit, ordered with foil for 76500, with `folder` started.

1. An estimator posts `{"version": 1, "started": ["folder"]}` to `/jobs/:id/unmark` twice, with the idempotency keys `a` and `b`. `a` gets 200, and `b` gets 422 `invalid_progress`.
2. A manager marks `folder` started again.
3. The estimator retries `b`, with the same key and body, as a client would if that reply had been lost.

- **The right answer** is the same 422, with `folder` still started. NOTES.md says that "a retry with the same idempotency key gets the first reply and changes nothing", and its only exception is for marks over 1 MiB.
- **The program** gave 200, and took back the manager's mark. Ann then canceled for 0, and got 201.

That sentence was also false for these:

- A cancellation that got 409 `piece_started` got 201 when it was retried after the mark had been taken back.
- A retry of an unmark that had succeeded took back a newer mark, once its key was over 24 hours old. I aged the key in the database to see that.
- A retry of `POST /accounts/:id/token` issued another token, and ended the one in the first reply. A manager who is replacing their own token gets 401 for the retry, so needs another manager or the admin if the first reply was lost.

The tickets don't promise as much as NOTES.md does. They say that a refusal saves nothing, and their cases only retry requests that succeeded. So it may be that sentence which should change.

### For the owner to decide

These are in addition to the nine above, and each follows NOTES.md or a ticket.

1. **An estimate that's saved for the wrong customer can't be withdrawn.** It can't be moved or deleted, and after staff overwrite it, that customer still reads the first offer and its prices at `/estimates/:id/revisions/1`.
2. **The shop can go unpaid for a made setup.** `block` is made at 7500, and revision 2 prices it at 0. At revision 2, Ann owes 69000 with the foil, and 69500 without it.
3. **Repricing a started piece shuts its job out of that revision.** `folder` is started, and revision 2 only raises the price of `gloss`. The same picks at revision 2 get 409 `piece_started`, so Ann can't have anything that it or a later revision adds for her other pieces, unless the old price is put back.
4. **The report counts an option as rejected when another pick ruled it out.** If a foil requires silk paper and the customer picks bond, the foil shows as 100% rejected.
5. **Orders that arrive between two pages of the report can repeat or hide rows.** With three options, two to a page, and two orders in between, both pages had the same two, and neither had the third.

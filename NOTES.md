# Notes

## Open questions
- **May a customer leave out a whole piece?** The spec speaks of "any chosen piece", but also of "each required choice". Today a piece has to be ordered unless the estimator marks it optional, and a required choice binds only in a piece that's ordered.
- **How is a shared setup divided?** The spec only says that the portions add up. Today it's divided equally among the ordered pieces that need it, or by their quantities if the estimator says so.
- **Should a pick bring in what it requires?** Today it doesn't. The order is refused, and the reply names what's missing, so that nobody pays for an option that they didn't pick.
- **Can a job be canceled or reordered?** The spec has neither. Today a job is final, and a reorder needs a new estimate.

## What must always hold
1. My job has exactly one alternative from each required choice, with all that those alternatives require.
2. My job never has, or points to, an option that I rejected.
3. No operation that my order needs is left off the job, and I pay for none that it doesn't need.
4. I'm charged for a shared setup once if any of my pieces needs it, and otherwise not at all. Its portions add up to the cent.
5. I get the estimate as I saw it when I ordered, and no later edit alters my job.
6. An estimate never becomes two jobs.
7. No other customer sees or orders from my estimate.

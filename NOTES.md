# Notes

## Open questions
The spec is a brief, so these were decided here. Each takes the side that hides more.

- **Is a name inside a longer word a name?** Yes, so that `acmecorp.com` doesn't give Acme away.
- **Which is "the longest match" when two names overlap?** The one that starts first, and of those
  that start at the same place, the longest.
- **Who reads error output?** Anyone may read the relay's own, so it has only tokens. Each audience
  gets its own copy, with the names that it may see.

## Rules that must always hold
1. No listed name or alias reaches an analysis command, however the input is divided between reads.
2. All of a customer's names get the same token in every run, and no other customer gets it.
3. An audience gets only the names that it may see, in its report's input and in error output.
4. Only a customer's exact token is restored. A damaged or invented one is listed, and never guessed.
5. Results that were cut short are never passed off as complete.

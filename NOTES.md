# Notes

## Open questions
- **Is a directory's name a "known name" in free text?** Here it is, so that `/srv/falcon` also
  hides "deploying falcon". The price is that `/var/log` hides the word "log", until the team lists
  it in `ordinary_words`.
- **Should `/a/x` and `/b/x` visibly end in the same name?** Here they do, and `/home/alice` ends in
  the stand-in of the account `alice`. That shows a reviewer more than ancestry alone.
- **May a reviewer catch up after a break?** The spec only says "live". Here it may, from a bounded
  backlog, so the broker's disk holds recent records as they were published.

## Rules that must always hold
1. A reviewer never gets a field that its policy doesn't keep or replace.
2. For one reviewer, the same original always has the same stand-in, even after a crash.
3. For one reviewer, different originals never share a stand-in, and the team can look up the
   original behind any stand-in that was sent.
4. Two replaced addresses share exactly as many leading bits as the originals did, and a replaced
   path is inside another exactly when the original was.
5. Replaced free text never shows a known name or an address.
6. Only the team can look up an original, and a reviewer gets no feed but its own.
7. A reviewer gets every confirmed record once and in order, or is told which ones it missed.

# Notes

## Open questions
- **Should a port be shown everywhere in text?** With the account `1001` known,
  `http://10.0.0.1:1001/` shows it, as the owner ruled. But `10.0.0.1:1001` outside a path hides it,
  since what was hidden was to stay hidden.
- **Should an account or a path be split at the backslash of an escape?** The account `Jos\u00e9` is
  two parts with an alias each, and so is that spelling inside a path. Elsewhere in text it's one
  alias, until both parts are known names, and from then on it matches the account. That one change
  is against rule 2. Joining the parts would change stand-ins that were already sent, and always
  splitting would give a name that's all escapes an alias for each letter.

## Rules that must always hold
1. A reviewer never gets a field that its policy doesn't keep or replace.
2. For one reviewer, the same original always has the same stand-in, in text as in any other field,
   even after a crash.
3. For one reviewer, different originals never share a stand-in. The team can look up every
   stand-in from the moment it's sent, even if the broker is killed right after, or upgraded.
4. Two replaced addresses share exactly as many leading bits as the originals did, and a replaced
   path is inside another exactly when the original was. An address has its one stand-in in
   brackets, with a zone, in a list and as a URL's host too.
5. Replaced free text never shows a known name or an address, even with its characters escaped, a
   space as `+` or its accents separate. But a port belongs to its address, and in a path or a URL
   it's shown even if it's a known name, as it is in an address field.
6. Only the team can look up an original, and a reviewer gets no feed but its own.
7. A reviewer gets every confirmed record once and in order, or is told which ones it missed.

## Other rules
- A directory's name is a known name, so `/srv/falcon` also hides "deploying falcon", and `/var/log`
  hides "log" unless it's in `ordinary_words`.
- A path's part has the same alias in every directory, so `/a/x` and `/b/x` visibly end alike, and
  `/home/alice` ends in the stand-in of the account `alice`.
- A reviewer may replay any record in the backlog, even one that it has had, so the disk holds
  recent records as they were published. Eight replays delay a publisher about as little as one
  does.
- Names have no quota, and are never forgotten. Once memory is full, publishers get `ERR not_saved`,
  and a feed that needs a new stand-in gets `ERR try_later`, until the broker is given more.
- A record with half of a surrogate pair is refused, since reading each half as U+FFFD would give
  different names one stand-in.
- A name in text is found unless it begins or ends inside a run of ASCII letters or of digits. A
  capital after a small letter, and the end of an escape, break a run. So `alice` is found in
  `alice2`, `aliceBackup` and `CORP\x5Calice`, and not in `malice`.
- The escapes are those like `%2F`, `%252F`, `\n`, `\x5C`, `\u003c`, `\U0000003c`, `\040` and
  `#011`, and a terminal's control sequences, such as `\033[32m`. An address takes in an escape's
  digits if it can, so `%208.8.8.8` gets the stand-in of `208.8.8.8`.
- A name is also found where any of its characters are escaped, as UTF-8, Latin-1 or code points, or
  a space is written `+` or `%2B`. Each such spelling is an original of its own. A control sequence
  stands for no character, so a name that has one inside it isn't found.
- An address in text is found where a name would be. But after a letter or a digit, an IPv6 address
  needs a first group of four digits, as in `ip2001:db8::1`. `::` alone is taken for punctuation,
  unless it's a URL's host. So `ipfe80::1` is shown, as is `ip-10-0-0-1`, and `10.0.0.1.443` is a
  name.
- An address with escapes in it gets its usual stand-in, which looks up to its standard spelling. It
  doesn't take in the digits of a like escape before it, so `%208%2E8%2E8%2E8` has `8.8.8.8`. A
  whole address doesn't take in a zone that's a known name, as in `fe80::1%31`, or a port from 1024
  up that follows `#`, as in BIND's logs.
- A name of one or two bytes is found only as a whole word, and one that's all ASCII punctuation
  never is.
- Only whole names and whole parts of paths are known, so `alice@corp` doesn't make `alice` known,
  and `db.internal:5432` doesn't hide `db.internal`.
- `ALICE` and `alice` are different originals, with different stand-ins.
- A letter whose cases aren't a simple pair is found where the whole name is in capitals or in small
  letters, as `STRASSE` is for `Straße`. Accents have to match, so `Jose` isn't `José`, but they may
  be separate characters or not, up to 30 on a letter.
- Names and addresses that overlap in text get one stand-in together. A name of over 256 bytes takes
  the rest of the text with it. Where 16 or more known names nearly match some text, as much of
  it as might be a name is hidden. Where names nearly match escaped text so often that the search
  takes about 16 lookups for each byte, the rest of the text is hidden.
- In text, a path begins at a slash that doesn't follow a visible word, and ends at white space, a
  quote, a comma or a semicolon. Its parts don't become known names. `plan.txt:12` is one part,
  whose alias isn't that of `plan.txt`.
- A URL's host follows `://` and the last `@` before any `/`, `?` or `#`. If it's an address, it
  gets that address's stand-in, and what's on either side is replaced as a path's part is. An
  address with escapes in it anywhere else in a path is part of a name.
- Text is searched as it's sent, so a replay hides names that became known later. Whatever is
  replaced gets its real stand-in, whenever and however the name became known.
- `.`, `..` and empty parts of a path stay as they are, and paths aren't normalized.
- An account is split at slashes as a path is. A part that spells an address in the standard way
  gets that address's stand-in. So the account `0::1` gets an alias, though in text that's `::1`.
- In an address field, either kind of address may have brackets or a zone, but only IPv6 has a port
  after brackets. A zone ends at `]` or `/`, and has no space or comma. The items of a list have one
  comma between them. Anything else, such as `10.0.0.1 10.0.0.2`, is treated as a name.
- Text hides a value like `[2001:db8::1]` as a name if it's known as one, from an account or from an
  earlier release.
- An address has one stand-in however it's spelled, but `::ffff:10.0.0.1` is an IPv6 address and
  differs from `10.0.0.1`. IPv4 and IPv6 addresses are compared from their first bits.
- Every address is the stand-in of some address, so looking one up doesn't show that it was sent.
- A replaced number becomes a string. Booleans and nulls in a replaced field stay as they are.
- A reviewer gets no record from before its policy was first loaded, and a replay follows today's
  policy. It gets `{}` for a record of which it may see nothing.
- A reviewer's keys belong to its name, and outlast its removal. Give a new reviewer a new name.
- A reviewer's name is one word. It may have eight connections, and sending a line during a feed,
  or closing its sending side, ends that feed.
- A connection is closed after ten silent minutes, unless it's a feed. A feed is closed if the
  reviewer stops reading for a minute while records wait.
- A publisher has to read its replies. The broker stops reading once the network's buffers are full
  of them, which took some 300,000 in a trial, and closes the connection a minute later.
- A record that's sent again after `ERR maybe_saved`, or after no reply, may appear twice.
- Each successful lookup is logged with who asked, and without the original.
- The broker won't start if a token has two roles, a reviewer's token has no policy, or a policy
  replaces an undeclared field.

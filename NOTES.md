# Notes

## Open questions
- **Should a reviewer from before loopback was shown see it too?** It doesn't, until it's given a
  new name. Under its keys each loopback address is already the stand-in of some other address, and
  the broker doesn't record which it has sent. Showing loopback would give two originals one
  stand-in, or change a stand-in and its lookup, against rules 2 and 3.
- **Is it all right that `0.0.0.0`, `0.0.0.1` and `::` are their own stand-ins where loopback is
  shown?** Rules 3 and 4 leave them no other, since only `::1` may be sent as `::1`. For the same
  reason every stand-in shows how many leading bits its original shares with loopback, as below.

## Rules that must always hold
1. A reviewer never gets a field that its policy doesn't keep or replace.
2. For one reviewer, the same original always has the same stand-in, in text as in any other field,
   even after a crash, and whatever domains are listed or unlisted. The one exception is a name with
   backslash escapes, below. An internal host is one original in any case.
3. For one reviewer, different originals never share a stand-in. The team can look up every
   stand-in from the moment it's sent, even if the broker is killed right after, or upgraded.
4. Two replaced addresses share exactly as many leading bits as the originals did, and a replaced
   path is inside another exactly when the original was. An address has its one stand-in in
   brackets, with a zone, in a list and as a URL's host too.
5. Replaced free text never shows a known name or an address, even with its characters escaped, a
   space as `+` or its accents separate. But a port belongs to its address, and in a path or a URL
   it's shown even if it's a known name, as it is in an address field. And an address may be its own
   stand-in, as under "Loopback addresses".
6. Only the team can look up an original, and a reviewer gets no feed but its own.
7. A reviewer gets every confirmed record once and in order, or is told which ones it missed.
8. Replaced text never shows a label or the user of an internal host or email address where it
   stands, whether or not a field has had it.
9. Two internal hosts' stand-ins end in exactly as many equal labels as the originals did, unless
   one keeps an earlier alias.
10. A loopback address that's sent as it is looks up to itself, and a reviewer that gets loopback as
    it is gets no other address as a loopback one.
11. A name next to a loopback address, or attached to one, is hidden as it is with any address.

## Other rules
- A directory's name is a known name, so `/srv/falcon` also hides "deploying falcon", and `/var/log`
  hides "log" unless it's in `ordinary_words`.
- A path's part has the same alias in every directory, so `/a/x` and `/b/x` visibly end alike, and
  `/home/alice` ends in the stand-in of the account `alice`.
- A reviewer may replay any record in the backlog, even one that it has had, so the disk holds
  recent records as they were published. Eight replays delay a publisher about as little as one
  does.
- Names have no quota, and are never forgotten. Once memory is full, publishers get `ERR not_saved`,
  and a feed that needs a new stand-in gets `ERR try_later`, until the broker is given more.
- A record with half of a surrogate pair is refused, since reading each half as U+FFFD would give
  different names one stand-in.
- A name in text is found unless it begins or ends inside a run of ASCII letters or of digits. A
  capital after a small letter, and the end of an escape, break a run. So `alice` is found in
  `alice2`, `aliceBackup` and `CORP\x5Calice`, and not in `malice`.
- The escapes are those like `%2F`, `%252F`, `\n`, `\x5C`, `\u003c`, `\U0000003c`, `\040` and
  `#011`, and a terminal's control sequences, such as `\033[32m`. An address takes in an escape's
  digits if it can, so `%208.8.8.8` gets the stand-in of `208.8.8.8`.
- A name is also found where any of its characters are escaped, as UTF-8, Latin-1 or code points, or
  a space is written `+` or `%2B`. Each such spelling is an original of its own. A control sequence
  stands for no character, so a name that has one inside it isn't found.
- An address in text is found where a name would be. But after a letter or a digit, an IPv6 address
  needs a first group of four digits, as in `ip2001:db8::1`. `::` alone is taken for punctuation,
  unless it's a URL's host. So `ipfe80::1` is shown, as is `ip-10-0-0-1`, and `10.0.0.1.443` is a
  name.
- An address with escapes in it gets its usual stand-in, which looks up to its standard spelling. It
  doesn't take in the digits of a like escape before it, so `%208%2E8%2E8%2E8` has `8.8.8.8`. A
  whole address doesn't take in a zone that's a known name, as in `fe80::1%31`, or a port from 1024
  up that follows `#`, as in BIND's logs.
- A name of one or two bytes is found only as a whole word, and one that's all ASCII punctuation
  never is.
- Only whole names and whole parts of paths are known, so `alice@corp` doesn't make `alice` known,
  and `db.other:5432` doesn't hide `db.other`. Internal hosts and email addresses differ, as below.
- Outside a path or a URL, text hides a port that's a known name, as in `10.0.0.1:1001` once the
  account `1001` is known.
- An account or a path is split at the backslash of an escape, so the account `Jos\u00e9` is two
  parts with an alias each. Outside a path, text gives that spelling one alias until both parts are
  known names, and from then on it matches the account. So does the user of an email address.
- `ALICE` and `alice` are different originals, with different stand-ins.
- A letter whose cases aren't a simple pair is found where the whole name is in capitals or in small
  letters, as `STRASSE` is for `Straße`. Accents have to match, so `Jose` isn't `José`, but they may
  be separate characters or not, up to 30 on a letter.
- Names and addresses that overlap in text get one stand-in together. A name of over 256 bytes takes
  the rest of the text with it. Where 16 or more known names nearly match some text, as much of
  it as might be a name is hidden. Where names nearly match escaped text so often that the search
  takes about 16 lookups for each byte, the rest of the text is hidden.
- In text, a path begins at a slash that doesn't follow a visible word, and ends at white space, a
  quote, a comma or a semicolon. Its parts don't become known names. `plan.txt:12` is one part,
  whose alias isn't that of `plan.txt`.
- A URL's host follows `://` and the last `@` before any `/`, `?` or `#`. If it's an address or
  an internal host, it gets its usual stand-in, and what's on either side is replaced as a path's
  part is. One with escapes in it anywhere else in a path is part of a name.
- Text is searched as it's sent, so a replay hides names that became known later. Whatever is
  replaced gets its real stand-in, whenever and however the name became known.
- `.`, `..` and empty parts of a path stay as they are, and paths aren't normalized.
- An account is split at slashes as a path is. A part that spells an address in the standard way
  gets that address's stand-in. So the account `0::1` gets an alias, though in text that's `::1`.
- In an address field, either kind of address may have brackets or a zone, but only IPv6 has a port
  after brackets. A zone ends at `]` or `/`, and has no space or comma. The items of a list have one
  comma between them. Anything else, such as `10.0.0.1 10.0.0.2`, is treated as a name.
- Text hides a value like `[2001:db8::1]` as a name if it's known as one, from an account or from an
  earlier release.
- An address has one stand-in however it's spelled, but `::ffff:10.0.0.1` is an IPv6 address and
  differs from `10.0.0.1`. IPv4 and IPv6 addresses are compared from their first bits.
- Every address is the stand-in of some address, so looking one up doesn't show that it was sent.
- A replaced number becomes a string. Booleans and nulls in a replaced field stay as they are.
- A reviewer gets no record from before its policy was first loaded, and a replay follows today's
  policy. It gets `{}` for a record of which it may see nothing.
- A reviewer's keys belong to its name, and outlast its removal. Give a new reviewer a new name.
- A reviewer's name is one word. It may have eight connections, and sending a line during a feed,
  or closing its sending side, ends that feed.
- A connection is closed after ten silent minutes, unless it's a feed. A feed is closed if the
  reviewer stops reading for a minute while records wait.
- A publisher has to read its replies. The broker stops reading once the network's buffers are full
  of them, which took some 300,000 in a trial, and closes the connection a minute later.
- A record that's sent again after `ERR maybe_saved`, or after no reply, may appear twice.
- Each successful lookup is logged with who asked, and without the original.
- The broker won't start if a token has two roles, a reviewer's token has no policy, or a policy
  replaces an undeclared field.

### Loopback addresses
- Loopback is `127.0.0.0/8` and `::1`, and not `::ffff:127.0.0.1`. It's its own stand-in wherever an
  address is found, even if one of its numbers is a known name. What's treated as a name still is.
- That's for a reviewer whose name was first loaded by a release that shows loopback. An earlier one
  keeps every stand-in that it had, so a `127.0.0.1` in its feed stands for some other address.
- Rule 4 holds for loopback too, so an address keeps the leading bits that it shares with a loopback
  address, and the next one. So `10.0.0.0/8` stays within `8.0.0.0/5`, `126.0.0.0/8` keeps its 126,
  and an IPv6 address in the unassigned `7f00::/8` keeps 32 bits. The rest are replaced as usual.

### Internal domains
- A host's case is ignored in a path too, so `/a/DB.corp.example` and `/a/db.corp.example` are one
  original and share a stand-in.
- A user may have accents, separate or not, and the digits of any script. It gets the stand-in that
  it would as an account, even if it spells an address or an internal host.
- A value or a part with anything more than a port attached stays one name, as `db.corp.example.`,
  `db.corp.example:022` and a list of hosts do. A zone that's an internal host is sent as one.
- In text, one takes in all the labels and the whole user before it, and ends with the last listed
  domain that no ASCII letter or digit follows. So `corp.example.evil.net` and `corp.example登录`
  have one, and `corp.examples` doesn't.
- There an escape counts as its character, read from left to right, so `\\files.corp.example` has no
  `\f`. But a `#` may always follow one, as in BIND's `ns.corp.example#14325`, and a terminal's
  control sequence ends a label or a user.
- So `CORP\bob@corp.example` in text has a backspace and the user `ob`, and shows its `b`, unless
  `bob` is a known name.
- An escaped host or `@` is sent as it would be unescaped, unless that very spelling had an alias.
  An escaped user is a spelling of its own.
- A known name, an address or an ordinary word that's wholly inside one makes no difference. One
  that reaches outside is joined with it, and so are two email addresses that overlap.
- When `names` or a field other than text has one, its user and the labels before its longest listed
  domain become known names. Listing a domain does the same for those that were known already.
- A spelling that had an alias when its domain was first listed keeps it, and so does one with a
  port. A host keeps its alias before a new port or after a new user. `bob:pw@git.corp.example` is
  neither a host nor an email address, so a URL has it split even if it had an alias.
- Once a domain is listed, `LOOKUP` takes any aliases that are joined as a host's or an email
  address's are, whether or not they were sent that way.

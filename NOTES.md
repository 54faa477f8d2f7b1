# Notes

There are no open questions about the spec.

## Rules that must always hold
1. A reviewer never gets a field that its policy doesn't keep or replace.
2. For one reviewer, the same original always has the same stand-in, in text as in any other field,
   even after a crash, and whatever domains are listed or unlisted. An address has that stand-in in
   brackets, with a zone, in a list, as a URL's host, and next to a backslash if it's whole as it's
   written. An internal host is one original in any case. The one exception is a name with backslash
   escapes, which README.md warns of.
3. For one reviewer, different originals never share a stand-in. The team can look up every
   stand-in from the moment it's sent, even if the broker is killed right after, or upgraded.
4. Two replaced addresses share exactly as many leading bits as the originals did, and a replaced
   path is inside another exactly when the original was.
5. Replaced free text never shows a known name or an address, even after a terminal's control
   sequence, or with its characters escaped. Nor does it show a name that's quoted, or has a space
   as `+` or its accents separate. The exceptions are a port in a path or a URL, and an address
   that's its own stand-in.
6. Only the team can look up an original, and a reviewer gets no feed but its own.
7. A reviewer gets every confirmed record once and in order, or is told which ones it missed.
   Whatever `backlog_bytes` is changed to, that holds and publishing goes on.
8. Replaced text never shows a label or the user of an internal host or email address where it
   stands, whether or not a field has had it, even after a control sequence or before a backslash.
9. Two internal hosts' stand-ins end in exactly as many equal labels as the originals did, unless
   one keeps an earlier alias.
10. A reviewer that's shown loopback gets each loopback address as it is, even if one of its numbers
    is a known name, and gets no other address as a loopback one. It looks up to itself, and a name
    that's next to it or attached to it is hidden as with any address.

## Other rules

### Reviewers and connections
- The broker won't start if a token has two roles, a reviewer's token has no policy, a reviewer's
  name isn't one word, a policy replaces an undeclared field, or `ordinary_words` repeats a word.
- A reviewer's keys belong to its name, and outlast its removal. Give a new reviewer a new name.
- A reviewer may replay any record in the backlog since its policy was first loaded, even one that
  it has had. A replay follows today's policy and hides the names that are known today, each with
  its real stand-in. Eight replays delay a publisher about as little as one does.
- A reviewer gets `{}` for a record of which it may see nothing.
- A reviewer may have eight connections. Sending a line during a feed, or closing its sending side,
  ends that feed.
- A connection is closed after ten silent minutes, unless it's a feed. A feed is closed if the
  reviewer stops reading for a minute while records wait.
- A publisher has to read its replies. The broker stops reading once the network's buffers are full
  of them, which took some 300,000 in a trial, and closes the connection a minute later.
- A record that's sent again after `ERR maybe_saved`, or after no reply, may appear twice.
- Each successful lookup is logged with who asked, and without the original.

### Accounts, paths and address fields
- A replaced number becomes a string. Booleans and nulls in a replaced field stay as they are.
- `ALICE` and `alice` are different originals, and so is each escaped or quoted spelling of a name.
- An account is split at slashes as a path is. A part has the same alias in every directory, so
  `/a/x` and `/b/x` visibly end alike, and `/home/alice` ends in the stand-in of the account
  `alice`. A part that spells an address in the standard way gets that address's stand-in.
- `.`, `..` and empty parts of a path stay as they are, and paths aren't normalized.
- Each whole name and each whole part of a path becomes known. So `/srv/falcon` also hides
  "deploying falcon", but `alice@corp` doesn't make `alice` known.
- In an address field, either kind of address may have brackets or a zone, but only IPv6 has a port
  after brackets. A zone ends at `]` or `/`, and has no space or comma. The items of a list have one
  comma between them. Anything else, such as `10.0.0.1 10.0.0.2`, is treated as a name.
- An address has one stand-in however it's spelled or escaped, which looks up to its standard
  spelling. But `::ffff:10.0.0.1` is an IPv6 address and differs from `10.0.0.1`. IPv4 and IPv6
  addresses are compared from their first bits, so where loopback is shown, an IPv6 address in the
  unassigned `7f00::/8` keeps 32 of them.
- Every address is the stand-in of some address, so looking one up doesn't show that it was sent.
- A port stays as it is, unless it's a known name in text outside a path or a URL. So the text
  `10.0.0.1:1001` has an alias for its port once the account `1001` is known.
- In an address field, a prefix length has to fit its address and have no leading zero. In text, any
  number up to 128 is taken for one. Anything else after the slash is a part of a path.

### Escapes and control sequences in text
- The escapes are those like `%2F`, `%252F`, `\n`, `\x5C`, `\u003c`, `\U0000003c`, `\040` and
  `#011`. They may give a character as UTF-8, as Latin-1 or as a code point.
- A control sequence is `ESC[`, any characters from space to `?` and one from `@` to `~`, or else
  `ESC(` or `ESC)` and a letter or a digit. `ESC` is the byte 0x1b, which may be escaped. A sequence
  stands for no character, so a name that has one inside it isn't found.
- A color's code is `[`, only digits and semicolons, and a letter. Before a name, an address or a
  path, any escape will do for its `ESC`. Before an internal host or email address, its own
  characters may be escaped.
- A name, a path or an address that begins inside a sequence is still hidden, as in `ESC[alice`. If
  the text could also be a whole sequence and then an address, only an address of a usual form takes
  in the sequence's end. That's IPv4, or IPv6 whose first group has four digits. So `ESC(110.0.0.1`
  has `110.0.0.1` and `ESC[fe80::1` has `fe80::1`, but `ESC(B::1` has `::1`. Before an internal host
  or email address, the sequence comes first.

### Names in text
- A name is found unless it begins or ends inside a run of ASCII letters or of digits. So `alice` is
  found in `alice2` and not in `malice`. A capital after a small letter breaks a run, and so does
  the end of an escape or a control sequence, as in `aliceBackup` and `CORP\x5Calice`. An escape
  with `#` does so only if its first digit is 0.
- A name of one or two bytes is found only as a whole word, and one that's all ASCII punctuation
  never is.
- A name is also found where any of its characters are escaped, or a space is written `+` or `%2B`.
- A name is found where it's quoted, too: with a backslash before a space or ASCII punctuation, a
  doubled apostrophe, `&amp;`, `&lt;`, `&gt;`, `&quot;`, `&apos;`, a number as in `&#39;` and
  `&#xE9;`, or an escape whose backslash is doubled. Addresses and internal hosts aren't. A
  backslash before a name's first character stays outside its spelling, as in `CORP\_svc`, unless
  it doubles an escape or the name has another like it, as in `\(ops\)`.
- Outside a path, a spelling with backslashes has one alias until all its parts are known names, and
  is then split as an account is. That goes for a quoted name and an email address's user too. A
  spelling that has an address for a part is always split.
- A letter whose cases aren't a simple pair is found where the whole name is in capitals or in small
  letters, as `STRASSE` is for `Straße`. Accents have to match, so `Jose` isn't `José`, but they may
  be separate characters or not, up to 30 on a letter.
- Names and addresses that overlap get one stand-in together. That includes a known name with an
  address inside it, such as the account `[2001:db8::1]`.
- A name of over 256 bytes takes the rest of the text with it. Where 16 or more known names nearly
  match some text, as much of it as might be a name is hidden. Where names nearly match escaped text
  so often that the search takes about 16 lookups for each byte, the rest of the text is hidden.

### Addresses, paths and URLs in text
- An address is found where a name would be. But after a letter or a digit, an IPv6 address needs a
  first group of four digits, as in `ip2001:db8::1`. `::` alone is taken for punctuation, unless
  it's a URL's host.
- An address takes in an escape's digits if it can, so `%208.8.8.8` has `208.8.8.8`. It doesn't if
  it has a like escape of its own, so `%208%2E8%2E8%2E8` has `8.8.8.8`.
- Some things next to a whole address aren't read as escapes. They are a backslash on either side,
  as in `\\64.12.1.9\64bit`, a zone that's a known name, as in `fe80::1%31`, and a port from 1024 up
  that follows `#`, as in BIND's logs. An address with a leading zero isn't whole after a backslash,
  so `\061\060.0.0.1` is `10.0.0.1`. Nor is the `::ffff:10` of `::ffff:10\x2e0\x2e0\x2e1`.
- A path begins at a slash that doesn't follow a visible word, and ends at white space, a quote, a
  comma or a semicolon. Its parts don't become known names.
- A URL's host follows `://` and the last `@` before any `/`, `?` or `#`. If it's an address or
  an internal host, it gets its usual stand-in, and what's on either side is replaced as a path's
  part is. One with escapes in it anywhere else in a path is part of a name.

### Internal hosts and email addresses
- A user may have accents, separate or not, and the digits of any script. It gets the stand-in that
  it would as an account, even if it spells an address or an internal host.
- A value or a part with anything more than a port attached stays one name, as `db.corp.example.`,
  `db.corp.example:022` and a list of hosts do. A zone that's an internal host is sent as one.
- In text, one takes in all the labels and the whole user before it, and ends with the last listed
  domain that no ASCII letter or digit follows. So `corp.example.evil.net` and `corp.example登录`
  have one, and `corp.examples` doesn't.
- There an escape counts as its character, read from left to right, so `\\files.corp.example` has no
  `\f`. But a `#` or a backslash may always follow one, as in BIND's `ns.corp.example#14325` and
  `\\files.corp.example\x64`, and a control sequence ends a label or a user.
- An escaped host or `@` is sent as it would be unescaped, unless that very spelling had an alias.
  An escaped user is a spelling of its own.
- A known name, an address or an ordinary word that's wholly inside one makes no difference. One
  that reaches outside is joined with it, and so are two email addresses that overlap.
- When `names` or a field other than text has one, its user and the labels before its longest listed
  domain become known names. Listing a domain does the same for those that were known already.
- A spelling that had an alias when its domain was first listed keeps it, even if it has a port. A
  host keeps its alias before a new port or after a new user. `bob:pw@git.corp.example` is neither a
  host nor an email address, so a URL has it split even if it had an alias.
- Once a domain is listed, `LOOKUP` takes any aliases that are joined as a host's or an email
  address's are, whether or not they were sent that way.

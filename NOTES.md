# Notes

## Open questions
- **Is it all right that an address of a usual form takes in the end of a control sequence?**
  `ESC(110.0.0.1` may be `ESC(1` and `10.0.0.1`, but gets the stand-in of `110.0.0.1`. Reading the
  sequence first would show the start of `ESC[2001:db8::1`, and all of `ESC(10.0.0.1`, against rule
  5. An internal host or email address can't be told apart that way, so there the sequence comes
  first, and `ESC(db.corp.example` shows its `d`.

## Rules that must always hold
1. A reviewer never gets a field that its policy doesn't keep or replace.
2. For one reviewer, the same original always has the same stand-in, in text as in any other field,
   even after a crash, and whatever domains are listed or unlisted. The one exception is a name with
   backslash escapes, below. An internal host is one original in any case.
3. For one reviewer, different originals never share a stand-in. The team can look up every
   stand-in from the moment it's sent, even if the broker is killed right after, or upgraded.
4. Two replaced addresses share exactly as many leading bits as the originals did, and a replaced
   path is inside another exactly when the original was. An address has its one stand-in in
   brackets, with a zone, in a list and as a URL's host too. A backslash next to an address that's
   whole as it's written never changes its stand-in.
5. Replaced free text never shows a known name or an address, even after a terminal's control
   sequence, or with its characters escaped. Nor does it show a name that's quoted, or has a space
   as `+` or its accents separate. But a port belongs to its address, and in a path or a URL it's
   shown even if it's a known name, as it is in an address field. And an address may be its own
   stand-in, as under "Loopback addresses".
6. Only the team can look up an original, and a reviewer gets no feed but its own.
7. A reviewer gets every confirmed record once and in order, or is told which ones it missed.
   Whatever `backlog_bytes` is changed to, that holds and publishing goes on.
8. Replaced text never shows a label or the user of an internal host or email address where it
   stands, whether or not a field has had it, even after a control sequence or before a backslash.
9. Two internal hosts' stand-ins end in exactly as many equal labels as the originals did, unless
   one keeps an earlier alias.
10. A loopback address that's sent as it is looks up to itself, and a reviewer that gets loopback as
    it is gets no other address as a loopback one.
11. A name next to a loopback address, or attached to one, is hidden as it is with any address.

## Other rules
- A directory's name is a known name, so `/srv/falcon` also hides "deploying falcon", and `/var/log`
  hides "log" unless it's in `ordinary_words`.
- A path's part has the same alias in every directory, so `/a/x` and `/b/x` visibly end alike, and
  `/home/alice` ends in the stand-in of the account `alice`.
- A reviewer may replay any record in the backlog, even one that it has had, so the disk holds
  recent records as they were published. Eight replays delay a publisher about as little as one
  does.
- Names have no quota, and are never forgotten. Once memory is full, publishers get `ERR not_saved`,
  and a feed that needs a new stand-in gets `ERR try_later`, until the broker is given more.
- A record with half of a surrogate pair is refused, since reading each half as U+FFFD would give
  different names one stand-in.
- A name in text is found unless it begins or ends inside a run of ASCII letters or of digits. A
  capital after a small letter, and the end of an escape, break a run. So `alice` is found in
  `alice2`, `aliceBackup` and `CORP\x5Calice`, and not in `malice`.
- The escapes are those like `%2F`, `%252F`, `\n`, `\x5C`, `\u003c`, `\U0000003c`, `\040` and
  `#011`, and a terminal's control sequences. An address takes in an escape's digits if it can, so
  `%208.8.8.8` gets the stand-in of `208.8.8.8`.
- A control sequence is `ESC[`, any characters from space to `?` and one from `@` to `~`, or else
  `ESC(` or `ESC)` and a letter or a digit. `ESC` is the byte 0x1b, which may be escaped. Any escape
  will do before `[` if only digits, semicolons and a letter follow.
- A name, a path or an address that begins inside a sequence is still hidden, as in `ESC[alice`. But
  if an address follows the sequence, only an IPv4 address or one whose first group has four digits
  takes in its end. So `ESC(B::1` has `::1`, and `ESC[fe80::1` has `fe80::1`.
- A name is also found where any of its characters are escaped, as UTF-8, Latin-1 or code points, or
  a space is written `+` or `%2B`. Each such spelling is an original of its own. A control sequence
  stands for no character, so a name that has one inside it isn't found.
- A name is found where it's quoted, too: with a backslash before a space or ASCII punctuation, a
  doubled apostrophe, `&amp;`, `&lt;`, `&gt;`, `&quot;`, `&apos;`, a number as in `&#39;` and
  `&#xE9;`, or an escape whose backslash is doubled. Addresses and internal hosts aren't. A
  backslash before a name's first character stays outside its spelling, as in `CORP\_svc`, unless
  it doubles an escape or the name has another like it, as in `\(ops\)`.
- An address in text is found where a name would be. But after a letter or a digit, an IPv6 address
  needs a first group of four digits, as in `ip2001:db8::1`. `::` alone is taken for punctuation,
  unless it's a URL's host. So `ipfe80::1` is shown, as is `ip-10-0-0-1`, and `10.0.0.1.443` is a
  name.
- An address with escapes in it gets its usual stand-in, which looks up to its standard spelling. It
  doesn't take in the digits of a like escape before it, so `%208%2E8%2E8%2E8` has `8.8.8.8`. A
  whole address doesn't take in a zone that's a known name, as in `fe80::1%31`, or a port from 1024
  up that follows `#`, as in BIND's logs.
- A backslash next to a whole address stays, and isn't read as an escape, so `\\64.12.1.9\64bit` has
  `64.12.1.9`. One with a leading zero isn't whole after a backslash, so `\061\060.0.0.1` is
  `10.0.0.1`. Nor is the `::ffff:10` of `::ffff:10\x2e0\x2e0\x2e1`.
- A name of one or two bytes is found only as a whole word, and one that's all ASCII punctuation
  never is.
- Only whole names and whole parts of paths are known, so `alice@corp` doesn't make `alice` known,
  and `db.other:5432` doesn't hide `db.other`. Internal hosts and email addresses differ, as below.
- Outside a path or a URL, text hides a port that's a known name, as in `10.0.0.1:1001` once the
  account `1001` is known.
- An account or a path is split at the backslash of an escape, so the account `Jos\u00e9` is two
  parts with an alias each. Outside a path, text gives that spelling one alias until both parts are
  known names, and from then on it matches the account. So does the user of an email address, and a
  name that's quoted with backslashes. A spelling that has an address for a part is always split.
- `ALICE` and `alice` are different originals, with different stand-ins.
- A letter whose cases aren't a simple pair is found where the whole name is in capitals or in small
  letters, as `STRASSE` is for `Straße`. Accents have to match, so `Jose` isn't `José`, but they may
  be separate characters or not, up to 30 on a letter.
- Names and addresses that overlap in text get one stand-in together. A name of over 256 bytes takes
  the rest of the text with it. Where 16 or more known names nearly match some text, as much of
  it as might be a name is hidden. Where names nearly match escaped text so often that the search
  takes about 16 lookups for each byte, the rest of the text is hidden.
- In text, a path begins at a slash that doesn't follow a visible word, and ends at white space, a
  quote, a comma or a semicolon. Its parts don't become known names. `plan.txt:12` is one part,
  whose alias isn't that of `plan.txt`.
- A URL's host follows `://` and the last `@` before any `/`, `?` or `#`. If it's an address or
  an internal host, it gets its usual stand-in, and what's on either side is replaced as a path's
  part is. One with escapes in it anywhere else in a path is part of a name.
- Text is searched as it's sent, so a replay hides names that became known later. Whatever is
  replaced gets its real stand-in, whenever and however the name became known.
- `.`, `..` and empty parts of a path stay as they are, and paths aren't normalized.
- An account is split at slashes as a path is. A part that spells an address in the standard way
  gets that address's stand-in. So the account `0::1` gets an alias, though in text that's `::1`.
- In an address field, either kind of address may have brackets or a zone, but only IPv6 has a port
  after brackets. A zone ends at `]` or `/`, and has no space or comma. The items of a list have one
  comma between them. Anything else, such as `10.0.0.1 10.0.0.2`, is treated as a name.
- Text hides a value like `[2001:db8::1]` as a name if it's known as one, from an account or from an
  earlier release.
- An address has one stand-in however it's spelled, but `::ffff:10.0.0.1` is an IPv6 address and
  differs from `10.0.0.1`. IPv4 and IPv6 addresses are compared from their first bits.
- Every address is the stand-in of some address, so looking one up doesn't show that it was sent.
- A replaced number becomes a string. Booleans and nulls in a replaced field stay as they are.
- A reviewer gets no record from before its policy was first loaded, and a replay follows today's
  policy. It gets `{}` for a record of which it may see nothing.
- A reviewer's keys belong to its name, and outlast its removal. Give a new reviewer a new name.
- A reviewer's name is one word. It may have eight connections, and sending a line during a feed,
  or closing its sending side, ends that feed.
- A connection is closed after ten silent minutes, unless it's a feed. A feed is closed if the
  reviewer stops reading for a minute while records wait.
- A publisher has to read its replies. The broker stops reading once the network's buffers are full
  of them, which took some 300,000 in a trial, and closes the connection a minute later.
- A record that's sent again after `ERR maybe_saved`, or after no reply, may appear twice.
- Each successful lookup is logged with who asked, and without the original.
- The broker won't start if a token has two roles, a reviewer's token has no policy, or a policy
  replaces an undeclared field.

### Loopback addresses
- Loopback is `127.0.0.0/8` and `::1`, and not `::ffff:127.0.0.1`. It's its own stand-in wherever an
  address is found, even if one of its numbers is a known name. What's treated as a name still is.
- That's for a reviewer whose name was first loaded by a release that shows loopback. An earlier one
  keeps every stand-in that it had, so a `127.0.0.1` in its feed stands for some other address. It
  sees loopback only once it's given a new name, since anything else would break rule 2 or 3.
- Where loopback is shown, `0.0.0.0`, `0.0.0.1` and `::` are their own stand-ins. Rules 3 and 4
  leave them no other.
- Rule 4 holds for loopback too, so an address keeps the leading bits that it shares with a loopback
  address, and the next one. So `10.0.0.0/8` stays within `8.0.0.0/5`, `126.0.0.0/8` keeps its 126,
  and an IPv6 address in the unassigned `7f00::/8` keeps 32 bits. The rest are replaced as usual.

### Internal domains
- A host's case is ignored in a path too, so `/a/DB.corp.example` and `/a/db.corp.example` are one
  original and share a stand-in.
- A user may have accents, separate or not, and the digits of any script. It gets the stand-in that
  it would as an account, even if it spells an address or an internal host.
- A value or a part with anything more than a port attached stays one name, as `db.corp.example.`,
  `db.corp.example:022` and a list of hosts do. A zone that's an internal host is sent as one.
- In text, one takes in all the labels and the whole user before it, and ends with the last listed
  domain that no ASCII letter or digit follows. So `corp.example.evil.net` and `corp.example登录`
  have one, and `corp.examples` doesn't.
- There an escape counts as its character, read from left to right, so `\\files.corp.example` has no
  `\f`. But a `#` or a backslash may always follow one, as in BIND's `ns.corp.example#14325` and
  `\\files.corp.example\x64`, and a terminal's control sequence ends a label or a user.
- So `CORP\bob@corp.example` in text has a backspace and the user `ob`, and shows its `b`, unless
  `bob` is a known name.
- An escaped host or `@` is sent as it would be unescaped, unless that very spelling had an alias.
  An escaped user is a spelling of its own.
- A known name, an address or an ordinary word that's wholly inside one makes no difference. One
  that reaches outside is joined with it, and so are two email addresses that overlap.
- When `names` or a field other than text has one, its user and the labels before its longest listed
  domain become known names. Listing a domain does the same for those that were known already.
- A spelling that had an alias when its domain was first listed keeps it, and so does one with a
  port. A host keeps its alias before a new port or after a new user. `bob:pw@git.corp.example` is
  neither a host nor an email address, so a URL has it split even if it had an alias.
- Once a domain is listed, `LOOKUP` takes any aliases that are joined as a host's or an email
  address's are, whether or not they were sent that way.

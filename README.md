# Audit feed with stand-ins

This broker lets outside reviewers watch a security team's audit events without learning its
internal names. Services publish records to it over TCP, and each reviewer gets a live feed in which
its policy keeps, drops or replaces each field. A reviewer always gets the same stand-in for the
same name, address or path, and the team can look up the original behind any stand-in.

## Running it

Build the broker, and start it with a token for each client. Each variable is a comma-separated list
of `name:token`, or `{}` for none. Real tokens should be random.

    stet build
    export PUBLISHER_TOKENS=billing:example-publisher-token
    export REVIEWER_TOKENS=acme:example-reviewer-token
    export TEAM_TOKENS=tess:example-team-token
    tmp/main --listen 127.0.0.1:9000 --config config.example.json --data data

Then paste this into another bash. It publishes a record, reads it as the reviewer, and looks up the
user's stand-in as a member of the team.

    exec 3<>/dev/tcp/127.0.0.1/9000 4<>/dev/tcp/127.0.0.1/9000 5<>/dev/tcp/127.0.0.1/9000
    echo 'AUTH publisher example-publisher-token' >&3
    echo 'PUBLISH {"user":"alice","action":"read","from":"10.1.2.3","file":"/home/alice","pin":7,"message":"alice left falcon"}' >&3
    printf 'AUTH reviewer example-reviewer-token\nWATCH 1\n' >&4
    record=$(grep -m1 RECORD <&4) && echo "$record"
    stand_in=$(echo "$record" | cut -d'"' -f4)
    printf 'AUTH team example-team-token\nLOOKUP acme %s\n' "$stand_in" >&5
    head -2 <&5 | tail -1

It prints two lines like these, though your stand-ins will differ. The policy keeps `action`, and
drops `pin`.

    RECORD 1 {"user":"kobit-sanul","action":"read","from":"13.77.9.140","file":"/dihov-rupam/kobit-sanul","message":"kobit-sanul left zafud-migos"}
    OK "alice"

### The config file

The broker reads this file and the tokens when it starts.

| Key | What it does |
|-|-|
| `fields` | It says whether each field holds an `account`, an `address`, a `path` or `text`. Declare a field even if no reviewer gets it, so that its names are hidden in text. |
| `reviewers` | It has each reviewer's policy, which gives fields `keep`, `drop` or `replace`. A field that isn't mentioned is dropped, and a kept one is sent with any names in it. |
| `names` | It lists more names to hide in text, such as projects. |
| `domains` | It lists internal domains, such as `corp.example`. Each is labels of ASCII letters, digits, `-` and `_`, joined by dots, and the last isn't all digits. A domain stays listed even if it leaves the config. |
| `ordinary_words` | It lists words to show in text even though they're names, such as the `log` of `/var/log`. |
| `backlog_bytes` | It limits the backlog, which keeps the latest records for replays. The default is 64 MiB, and they're all in memory, so leave room for them. |

### The protocol

Each message is a line of UTF-8. The first is `AUTH role token`, which gets `OK` or `ERR denied`.

- **A `publisher`** sends `PUBLISH json`, and needn't wait for the reply before it sends more. It
  gets `OK number` once the record is on disk, or `ERR` with `not_json`, `not_flat`, `not_saved` or
  `maybe_saved`. A record is a JSON object whose values are strings, numbers, booleans, nulls or
  lists of those, and its line may take 64 KiB.
- **A `reviewer`** sends `WATCH` for new records, or `WATCH number` to replay from that one. It gets
  `OK number`, then `RECORD number json` for each record, and `LOST first last` for those that have
  left the backlog. A number beyond the next record's gets `ERR future`. If a new stand-in can't be
  saved, as on a full disk, the feed ends with `ERR try_later` just before the record that needs it.
  Another `WATCH` can go on from there.
- **The `team`** sends `LOOKUP reviewer stand-in`, where the stand-in is the rest of the line. It
  gets `OK` and the original as a JSON string, or `ERR` with `no_reviewer` or `not_found`.

The connection is closed after a refused `AUTH` or `WATCH`, and after `ERR unknown`, `ERR too_long`
or `ERR busy`. A client that gets `ERR busy` may try again.

## What gets replaced

- A name becomes an alias such as `kobit-sanul`. A path is replaced part by part, at `/` and `\`.
- An IPv4 or IPv6 address becomes another, as in Crypto-PAn. An address field may also have a port,
  a prefix length, brackets, a zone or a list, as in `[fe80::1%eth0]:22, 10.0.0.1`. The zone is a
  name, and the rest of those stay.
- A loopback address, which is `::1` or any in `127.0.0.0/8`, is sent as it is, in its standard
  spelling. `localhost` and `::ffff:127.0.0.1` are replaced.
- An internal host has two labels or more, and ends in a listed domain, in any case. Each label gets
  the alias of that name in small letters, and the dots and any port stay. An internal email address
  has its user's stand-in, `@` and its host's. Both are found as an address field's value, as a
  whole part of an account or a path, and anywhere in text. `LOOKUP` takes the whole stand-in or any
  alias in it.
- In text, the broker also replaces addresses, what look like Unix paths or URLs, and known names in
  upper or lower case. It sees through spellings like `bob%40corp`, `Red+Kite` and `R&amp;D`, and
  past a terminal's control sequences. NOTES.md has the finer rules.

## Warnings

### Running the broker
- **There's no TLS,** so put a TLS proxy between the broker and outside reviewers.
- **Back up the data folder, and keep it secret.** It has the reviewers' keys, every name and the
  latest records as they were published. A plain copy of a running broker's folder may silently lack
  records and lookups. So stop the broker with SIGTERM, wait for it to exit and copy the whole
  folder. To restore it, put the copy in the folder's place while the broker is stopped.
- **Set `DATA_THERE=1` after the first start,** or a broker that can't find its data starts afresh
  with new stand-ins.
- **List your domains before any record has them.** A host or an email address that already has an
  alias keeps it, and so never shows its domain or its user. And until `corp.example` is listed,
  text shows the `vault` of `vault.corp.example`. The start that first lists a domain reads every
  name, and takes about ten seconds and 90 MB more if a million are under it.
- **Names have no quota, and stay in memory for good.** A million take about 70 MB at 24 bytes each,
  and 260 MB at 100. A million new parts of paths in text take about 45 MB at 24 bytes, so anyone
  who can get a URL logged can use memory up. Then publishers get `ERR not_saved`, and no new
  stand-in can be saved, until the broker is given more.
- **A lower `backlog_bytes` takes effect in steps,** oldest records first, even if nothing is
  published. That takes about five seconds for each GiB on a fast disk, and goes on after a restart.
  Publishing and feeds continue meanwhile, and a feed may get several `LOST` lines.
- **A publisher has to escape a file name that isn't UTF-8,** as Python's
  `urllib.parse.quote(os.fsencode(name))` does. Otherwise Python writes half of a surrogate pair,
  such as `\udc80`, and the record gets `ERR not_json`.
- **An older release may refuse the data folder.** One from before `domains` does so once a domain
  is listed, and one from before loopback was shown does so once a reviewer has been added.
- **A reviewer that was added before loopback was shown doesn't see it.** It keeps its stand-ins, so
  a `127.0.0.1` in its feed stands for some other address. To change that, give it a new name.

### What a reviewer can learn
A reviewer that's given a new name has new stand-ins and can't replay anything from before. Its old
reports still look up under the old name.

- **Stand-ins don't hide patterns.** A reviewer who recognizes one address learns how many leading
  bits every other shares with it. Reviewers who compare feeds can match them up by record number.
- **Every reviewer who sees loopback recognizes it.** So each address keeps the leading bits that it
  shares with loopback, and the next one. That's one bit of `192.168.0.1`, five of `10.0.0.1`, and
  all of `0.0.0.0`, `0.0.0.1` and `::`.
- **A replay can give away a stand-in.** A reviewer who read `alice left` before that name was known
  can replay the record and see her stand-in. The same goes for a domain that's listed later, and
  for a field that its policy once kept. To prevent that, list `names` early and keep the backlog
  small. Once it has happened, give the reviewer a new name.
- **A reviewer that's removed and put back can replay what was published meanwhile,** unless it's
  put back under a new name.
- **A reviewer who can get a URL logged learns the stand-in of anything that it guesses.** One
  request for `/bob/carol/10.0.0.5` gives it all three.

### What text still shows
- It shows a name that neither the config nor a declared field has had. It also shows a piece of a
  known name, such as `db.other` when only `db.other:5432` is known, until you list that piece in
  `names` or its domain in `domains`.
- It shows other disguises of a name, such as `&eacute;`, Turkish capitals (`ÇELİK` for `Çelik`),
  and `%1B%5B32malice`, where a control sequence's bracket is escaped too.
- It shows addresses that are written like `10[.]0[.]0[.]1`, `10\.0\.0\.1`, `ip-10-0-0-1` or
  `ipfe80::1`.
- It shows the unknown parts of a Windows path, as in `C:\Users\dave\merger.docx`, or of an escaped
  one, as in `%2Fsrv%2Fosprey`. So it does after a space in a path, as in `/srv/Project Osprey`.
- It shows a port in a path or a URL even if that's a known name, and so does an address field.
- Around an internal host or email address, what looks like an escape or a control sequence is read
  as one. So text shows the `b` of `CORP\bob@corp.example` unless `bob` is known, the `d` of
  `\033(db.corp.example`, and all of `db.corp.example%41` and `\033[corp.example`. It also shows
  what comes before a sequence inside one, or before a character that can't be in one, as in
  `münchen.corp.example` and `WS01$@corp.example`.

### Where a feed can mislead
- Whoever can choose an account name, as in a failed login, can hide that phrase in text. After the
  user `Accepted password`, those words get an alias until they're put in `ordinary_words`.
- A name with backslash escapes can change its stand-in in text. The account `Jos\u00e9` is split at
  its backslash into two aliases, but outside a path, text gives it one until both parts are known.
- Paths that differ only in the case of an internal host share a stand-in, as `/a/DB.corp.example`
  and `/a/db.corp.example` do. And `/srv/plan.txt:12` doesn't end in the alias of `plan.txt`.
- Some addresses don't get their usual stand-ins. That goes for the account `0::1`, a reverse DNS
  name, `10.0.0.1.443` and `%278.8.8.8` in text, and one with something else attached in a path or
  a field, as in `/srv/x|10.0.0.1`. Text reads `ip%3D::1` and `::1:5432` as other addresses.

## What's proved, and what's only tested

`stet prove` checks the proofs, and `stet prove --list-claims` lists them. They don't rule out a
panic or running out of memory, and they trust the store and the standard library.
`stet test --scripts` runs the tests.

**Stand-ins in account, path and address fields.** For one reviewer, these are proved:
- Looking up a stand-in gives back its original, so no two originals share one. An address comes
  back in its standard spelling, and a value with an internal host or email address may come back
  with its ASCII letters in another case.
- With the same domains listed, a value keeps its stand-in, whatever names are added later.
- Two replaced addresses share exactly as many leading bits as the originals did.
- One replaced path is inside another exactly when the original was, apart from case if the outer
  one has an internal host or email address.
- Two internal hosts with no user or port have stand-ins that end in exactly as many equal labels as
  they did, ignoring case, unless one keeps an earlier alias.
- With keys that show loopback, a loopback address is sent as it is and looks up to itself, and no
  other address is sent as a loopback one.
- Nothing is shown but aliases, addresses' stand-ins, ports, prefix lengths, the parts `.` and `..`,
  and the punctuation between them.

It's only tested that `LOOKUP` reads its line, picks the keys and writes its reply rightly, and that
only new reviewers get keys that show loopback. So is reading an address that has a zone, is in
brackets with no port or is in a list. So are recognizing an internal host or email address, keeping
its user's case, and listing a domain without changing a stand-in.

**Free text** is proved to hide things, but not to give them the right stand-ins. Apart from ports
and the punctuation of paths and URLs, each stretch that's shown matches a stretch of the original
that has no byte of these, in the places where NOTES.md says that they're found:
- It has none of a plainly written known name of up to 256 bytes, unless that's an ordinary word.
- It has none of a plainly written address of up to 45 bytes. Loopback counts as replaced by itself,
  and the `B::1` of `\033(B::1` doesn't count as an address.
- It has none of an internal host or email address that was found.

It's only tested that a name or an address has the same stand-in in text as in a field, that no
stretch is lost or moved, and that a field's names become known and stay known. The proof takes the
code's word for where words, escapes and control sequences begin and end. Finding internal hosts,
email addresses, longer names, paths and a URL's host is only tested. So is finding what's escaped
or quoted, or differs in its case, spaces or accents.

**A reviewer's view of a record** is proved to have just the fields that the policy keeps or
replaces, once each and in order. A kept field is unchanged, and each string or number in a replaced
one is its stand-in. Dropped fields make no difference to the view, though a declared one makes its
names known and a large one pushes records out of the backlog. Reading and writing JSON are only
tested.

**A feed** is proved to use the policy and the keys of the reviewer whose token was given. From the
number in its `OK` on, it has each record once and in order, or a `LOST` line for just those that
have left the backlog. Every stand-in is saved before it's sent. A record waits only for that save,
and needs no other unless a further name becomes known. It's only tested that a feed starts where it
was asked to, wakes for a new record and stays open.

**Every change to what's saved** is proved to keep each name's alias, each reviewer's keys, each
listed domain and the list of spellings that keep an earlier alias, and never to use a record's
number again. Those are also checked on every save. No change alters a record in the backlog or
leaves a gap there, but a data folder isn't checked for that when it's opened.

**The backlog** is proved to drop little at a time. A new record pushes out at most two others, and
one more for each 100 bytes of its JSON. A step of shrinking drops records exactly when there are
several and they don't fit, and then at most one, and one more for each 100 bytes of the step. It's
only tested that the backlog counts its size rightly, drops the right records and shrinks without
holding publishers up. slow/shrink.py tries that at 4 GiB, and has to be run by hand.

**The compiler checks** that only the team's `LOOKUP` turns a stand-in back into its original, and
that only a reviewer's feed makes a view.

**The rest is only tested.** That includes the config's checks, sending `OK` only once a record is
on disk, surviving crashes and starting on an earlier release's data. It also includes speed during
replays, with a hundred domains, and with names that were chosen to be slow. That stand-ins differ
from their originals and between reviewers, apart from the bits that loopback fixes, and can't be
reversed without the keys, rests on SipHash. No cryptographer has reviewed this use of it.

# Audit feed with stand-ins

A broker that gives each outside reviewer a live audit feed, with its own consistent replacements
for account names, addresses and paths. Services publish records over TCP, a policy says what each
reviewer sees of them, and the security team can look up the original behind any stand-in.

## Running it

Build it with `stet build`. Each variable is a comma-separated list of `name:token`, or `{}` for
none. Real tokens should be random.

    export PUBLISHER_TOKENS=billing:example-publisher-token
    export REVIEWER_TOKENS=acme:example-reviewer-token
    export TEAM_TOKENS=tess:example-team-token
    tmp/main --listen 127.0.0.1:9000 --config config.example.json --data data

Then, from another bash, publish a record and read it as the reviewer. Your stand-ins will differ.

    exec 3<>/dev/tcp/127.0.0.1/9000 4<>/dev/tcp/127.0.0.1/9000 5<>/dev/tcp/127.0.0.1/9000
    echo 'AUTH publisher example-publisher-token' >&3
    echo 'PUBLISH {"action":"read","user":"alice","from":"10.1.2.3","file":"/home/alice","pin":7,"message":"alice left falcon"}' >&3
    head -2 <&3
    printf 'AUTH reviewer example-reviewer-token\nWATCH 1\n' >&4
    head -3 <&4

The reviewer gets `OK`, `OK 1` and a line like this:

    RECORD 1 {"action":"read","user":"kobit-sanul","from":"13.77.9.140","file":"/dihov-rupam/kobit-sanul","message":"kobit-sanul left zafud-migos"}

Look up one of the stand-ins that you got, and the reply is `OK "alice"`:

    printf 'AUTH team example-team-token\nLOOKUP acme kobit-sanul\n' >&5
    head -2 <&5

**Back up the data folder, and keep it secret.** It has the reviewers' keys, every name and the
latest records. **A plain copy of a running broker's folder may silently lack records and lookups.**
To back it up, stop the broker with SIGTERM, wait for it to exit, copy the whole folder and start it
again. To restore it, put the copy in the folder's place while the broker is stopped.

After the first start, set `DATA_THERE=1`, or a broker that can't find its data starts afresh with
new stand-ins. There's no TLS, so put a TLS proxy between the broker and outside reviewers. Once a
domain is listed, a release from before `domains` refuses the data folder. So does one from before
loopback was shown, once a reviewer has been added.

## The config file

It's read at startup, as the tokens are.

| Key | What it is |
|-|-|
| `fields` | What each field holds: `account`, `address`, `path` or `text`. Declare a field even if no reviewer gets it, so that its names are hidden in text. |
| `reviewers` | Each reviewer's policy, which gives fields `keep`, `drop` or `replace`. A field that it doesn't mention is dropped. A kept field is sent as it is, with any names in it. |
| `names` | More names to hide in text, such as projects and hosts. |
| `domains` | Internal domains, such as `corp.example` or `internal`. Each is labels of ASCII letters, digits, `-` and `_`, joined by dots, and the last isn't all digits. One stays listed even if it leaves the config. |
| `ordinary_words` | Words to show in text even though they're names, such as `log` in `/var/log`. |
| `backlog_bytes` | How much of the latest records to keep for catching up. It's 64 MiB by default. They're kept in memory, so leave room for them. |

**A lower `backlog_bytes` takes effect in steps,** oldest records first, from when the broker
listens and whether or not anything is published. Publishing and feeds go on meanwhile, and a feed
may get several `LOST` lines. Each step drops about 1 MiB and waits for the disk, so the backlog
reaches its new size after about five seconds for each GiB that it's over, on a fast disk. After a
stop or a kill, it goes on at the next start.

**List your domains early, before any record has them.** A host or an email address that already has
an alias keeps it, since a reviewer may be following it, and so it never shows its domain or its
user. And until the domain is listed, text shows the `vault` of `vault.corp.example`, which a replay
can then match with its alias. The start that first lists a domain reads every name, and takes about
ten seconds and 90 MB more if a million of them are under it.

## The protocol

Each message is a line of UTF-8. The first is `AUTH role token`, which gets `OK` or `ERR denied`.

| Role | Sends | Gets |
|-|-|-|
| `publisher` | `PUBLISH json` | `OK number` once it's on disk, or `ERR` and `not_json`, `not_flat`, `not_saved` or `maybe_saved`. It needn't wait for a reply before it sends more. |
| `reviewer` | `WATCH` for new records, or `WATCH number` to go on from that one | `OK number`, then `RECORD number json` for each record, and `LOST first last` for those that have left the backlog. A number beyond the next record's gets `ERR future`. |
| `team` | `LOOKUP reviewer stand-in` | `OK` and the original as a JSON string, or `ERR` and `no_reviewer` or `not_found`. |

A record is a JSON object whose values are strings, numbers, booleans, nulls or lists of those. Its
line may take 64 KiB. One with half of a surrogate pair, such as `\udc80`, gets `ERR not_json` and
reaches no reviewer. Python writes file names that aren't UTF-8 that way, so **a publisher has to
escape such names,** as `urllib.parse.quote(os.fsencode(name))` does.

A lookup's stand-in is the rest of its line, so it may be a list of addresses with spaces in it.

The connection is closed after any refused `AUTH` or `WATCH`, and after `ERR unknown`,
`ERR too_long` or `ERR busy`. A client that gets `ERR busy` or `ERR try_later` may try again.

A feed may have to save a new stand-in before it can send a record. If it can't, say because the
disk or memory is full, the reviewer gets the records before that one and then `ERR try_later`, and
the feed is closed. Nothing is skipped, so send `WATCH` with the next number to go on.

## Stand-ins

- **A name** becomes an alias such as `kobit-sanul`.
- **A path** is replaced part by part, at `/` and `\`, so its ancestry shows.
- **An address,** IPv4 or IPv6, becomes another, as in Crypto-PAn. A port or a prefix length stays.
  An address field may also have brackets, a zone or a list, as in `[fe80::1%eth0]:22, 10.0.0.1`.
  The punctuation stays, and a zone is a name.
- **A loopback address,** which is `::1` or any in `127.0.0.0/8`, is sent as it is, in its standard
  spelling, wherever an address is found. It looks up to itself, and no other address is sent as
  one. A zone or any other name around it is still replaced, and so are `localhost` and
  `::ffff:127.0.0.1`. **A reviewer that an earlier release added doesn't get this.** It keeps all
  its stand-ins, and a `127.0.0.1` in its feed stands for some other address. To show it loopback,
  give it a new name. It then has new stand-ins and can't replay anything from before, and its old
  reports still look up under the old name.
- **An internal host** has two labels or more, and ends in a listed domain, in any case. Each label
  becomes the alias of that name in small letters, and the dots and any port stay. **An internal
  email address** has its user's stand-in as an account, `@` and its host's. They're found as an
  address field's value, as a whole part of an account or a path, as a URL's host, and anywhere else
  in text, escaped or not, even if no field has had them. `LOOKUP` takes the whole stand-in or any
  alias in it, and labels come back in small letters.
- **In text,** known names are replaced in upper or lower case, as are addresses and what look like
  Unix paths or URLs. That includes spellings like `bob%40corp`, `Red+Kite`, `Jos\u00e9` and
  `2001%3Adb8%3A%3A1`, accents that are separate characters, quoted names like `Doe\, Jane`,
  `o''brien` and `R&amp;D`, and whatever follows a terminal's control sequence. Each spelling of a
  name has a stand-in of its own. A name is known once the config or a declared field has had it, so
  **a name that has only ever been in text is shown.** NOTES.md has the finer rules.

## Limits

- **Stand-ins don't hide patterns.** A reviewer who recognizes one address learns how many leading
  bits every other shares with it, and reviewers who compare feeds can match them up by record
  number.
- **Loopback is an address that a reviewer recognizes.** So where it's shown, every address keeps
  the leading bits that it shares with loopback, and the next one. That's one bit of `192.168.0.1`
  and five of `10.0.0.1`, and all of `0.0.0.0`, `0.0.0.1` and `::`, which are sent as they are.
- **A replay can give away a stand-in.** A reviewer who read `alice left` before that name was known
  can replay the record, see her stand-in and follow it in every other record. The same goes for a
  field that its policy once kept. To prevent that, list names in the config's `names` before any
  text has them, and keep `backlog_bytes` small. Once it has happened, give the reviewer a new name.
  It then has new stand-ins, and can't replay anything from before.
- **A reviewer who can get a URL logged learns the stand-in of any name or address that it
  guesses.** One request for `/bob/carol/10.0.0.5` gives it all three.
- **Whoever can choose an account name, as in a failed login, can hide that phrase in text.** After
  the user `Accepted password`, reviewers get an alias for those words, until they're put in
  `ordinary_words`.
- **A reviewer that's removed and put back can replay what was published meanwhile,** as far back as
  the backlog goes. To prevent that, put it back under a new name.
- **A plain copy of a running broker's data folder may silently lack records and lookups.** Stop the
  broker before you copy it, as under "Running it".
- **Text shows other disguises of a name or an address,** such as `&eacute;`, Turkish capitals
  (`ÇELİK` for `Çelik`), `10[.]0[.]0[.]1` and `10\.0\.0\.1`. It also shows the unknown parts of a
  Windows path, as in `C:\Users\dave\merger.docx`, or of an escaped one, as in `%2Fsrv%2Fosprey`.
- **Text still shows** `ip-10-0-0-1`, `ipfe80::1` and a piece of a known name, such as `db.other`
  when only `db.other:5432` is known. List such a piece in `names`, or its domain in `domains`, to
  hide it. A port in an address field, a path or a URL is shown even if it's a known name.
- **What looks like an escape is read as one** around an internal host or email address. So text
  shows the `b` of `CORP\bob@corp.example` unless `bob` is known, and all of `db.corp.example%41`.
  It also shows a first letter that would end a control sequence, as in `\033(db.corp.example`, and
  what comes before a sequence inside one, or before a letter that no label may have, as in
  `münchen.corp.example`.
- **A name with backslash escapes can change its stand-in in text.** The account `Jos\u00e9` is
  split at its backslash, into two aliases. Outside a path, text gives that spelling one alias until
  both parts are known names, and from then on it matches the account.
- **Paths that differ only in the case of an internal host share a stand-in,** as
  `/a/DB.corp.example` and `/a/db.corp.example` do.
- **Some spellings don't match up.** The account `0::1`, and `10.0.0.1.443` in text, get aliases, so
  their networks are lost. `/srv/plan.txt:12` doesn't end in the alias of `plan.txt`.
- **Some addresses don't match up.** `%278.8.8.8` gets an alias, and `ip%3D::1` and `::1:5432` are
  read as other addresses. A reverse DNS name doesn't get its address's stand-in, and neither does
  an address with something else attached in a path or a field, as in `/srv/x|10.0.0.1`.
- **Names have no quota, and stay in memory for good.** A million names of 24 bytes take about 70
  MB, and of 100 bytes about 260 MB. Each new part of a path in text counts too, at about 45 MB for
  a million of 24 bytes, so anyone who can get a URL logged can use memory up. Once it's full,
  nothing can be published until the broker is given more.

## What's proved

`stet prove --list-claims` lists the claims. They're about calls that return, so they don't rule out
a panic or running out of memory, and they take the store's and the standard library's word.

**Stand-ins** (src/disguises.stet), for one reviewer, in account, path and address fields:
- Looking up the stand-in of an account or a path gives back exactly that original, so no two share
  one. The same goes for an address or a list of them, with any brackets, zone, port or prefix
  length. Each address comes back in its standard spelling. If the value has an internal host or
  email address, it comes back apart from the case of ASCII letters.
- Two replaced addresses share exactly as many leading bits as the originals did.
- For a reviewer that this release added, a loopback address is sent as it is and looks up to
  itself, and no other address is sent as a loopback one.
- Two internal hosts' stand-ins end in exactly as many equal labels as the hosts did, ignoring case,
  unless one keeps an earlier alias. That's for hosts with no user or port.
- One replaced path is inside another exactly when the original was. If the outer one has an
  internal host or email address, the originals may differ in case.
- With the same domains listed, a value keeps its stand-in, whatever names are added later.
- Each name becomes an alias, and each address its stand-in, which may be itself, as loopback's is.
  All else that's shown is separators, the parts `.` and `..`, brackets, a zone's `%`, a list's
  commas and spaces, a port, a prefix length, and the dots and `@` of an internal host or email
  address.

These are only tested:
- Reading the `LOOKUP` line, choosing the reviewer's keys for it and writing the reply.
- Reading an address that has a zone, is in brackets with no port, or is in a list.
- Recognizing an internal host or email address, and keeping its user's case.
- That listing a domain changes no stand-in.
- That a new reviewer gets the keys that show loopback, and an earlier one keeps its addresses'
  stand-ins.

**A reviewer's view of a record** (src/views.stet):
- It has just the fields that the policy keeps or replaces, once each and in order. A kept field is
  unchanged, and each string or number in a replaced one is its stand-in.
- A record always has a view once its names have been learned, until another name becomes known.
- Given the same known names, dropped fields make no difference to it. They can still show in other
  ways: a declared one makes its names known, and a large one pushes records out of the backlog.

These are about records that have been parsed. Reading and writing JSON are only tested.

**Free text** (src/free_text.stet) is proved to hide things, but not to give them the right
stand-ins. Each stretch that's shown reads the same as a stretch of the original with no byte of:
- A known name of up to 256 bytes that's written plainly, unless it's in `ordinary_words`.
- An address of up to 45 bytes that's written plainly. Loopback counts as replaced, by itself. That
  leaves out an IPv6 address that's a control sequence's end and another address, as `B::1` is in
  `\033(B::1`.
- An internal host or email address that was found.

That leaves out a port and the punctuation of a path or a URL, and covers names and addresses only
where NOTES.md says that they're found. These are only tested:
- **That a name or an address has the same stand-in in text as in a field.** So the rules under
  "Stand-ins" aren't proved of text.
- Where words, escapes and control sequences begin and end, for which the proof takes the code's
  word.
- Finding a name or an address that's escaped or quoted, or whose case, spaces or accents differ.
- Finding internal hosts and email addresses, longer names, paths and a URL's host.
- That a field's names become known and stay known.
- That each stretch is shown in its own place, and none is lost.

**A feed** (src/watching.stet, src/batches.stet):
- A client's role and name come from a token in that role's list. Its feed is made with the policy
  and the keys that have that name.
- From the number in its `OK` on, a feed has each record once and in order, or a `LOST` line for
  just those that have left the backlog.
- Every stand-in is saved before it's sent.
- A record is held up only by a name whose stand-in hasn't been saved. The feed then saves it, and
  the record needs no other save unless a further name becomes known.

It's only tested that a feed starts where it was asked to, wakes for a new record, and stays open.

**Every change to what's saved** (src/state.stet) keeps each name's alias, each reviewer's keys,
each listed domain, and the list of spellings that keep an earlier alias. It never uses a record's
number again. Those are also checked at run time, on every save. No change alters a record in the
backlog or leaves a gap there, which isn't checked of a data folder when it's opened.

**The backlog** (src/backlog.stet), whatever `backlog_bytes` is or was:
- A new record pushes out at most two others, and one more for each 100 bytes of its JSON.
- Each step of shrinking drops a record if there are several and they don't fit, and drops none
  otherwise. It drops at most one, and one more for each 100 bytes of the step's size.

It's only tested that the backlog counts its size rightly, that the steps run and that publishers
aren't held up. slow/shrink.py does that at 4 GiB, and has to be run by hand.

**The compiler checks** that only the team's `LOOKUP` calls the function that turns a stand-in back
into its original, and that only a reviewer's feed makes a view.

The rest is only tested. That includes the config's checks, that a publisher gets `OK` only once its
record is on disk, which records leave the backlog, surviving crashes, starting on an earlier
release's data, that replays don't hold up publishers, what a hundred domains cost, and that chosen
names can't make other names slow to find. That stand-ins differ from their originals and
between reviewers, apart from the bits that loopback fixes, and can't be reversed without the keys,
rests on SipHash. No cryptographer has reviewed this use of it.

# Audit feed with stand-ins

A broker that gives each outside reviewer a live audit feed, with its own consistent replacements
for account names, addresses and paths. Services publish records over TCP, a policy says what each
reviewer sees of them, and the security team can look up the original behind any stand-in.

## Running it

Build it with `stet build`. Each variable is a comma-separated list of `name:token`. Real tokens
should be random.

    export PUBLISHER_TOKENS=billing:example-publisher-token
    export REVIEWER_TOKENS=acme:example-reviewer-token
    export TEAM_TOKENS=tess:example-team-token
    tmp/main --listen 127.0.0.1:9000 --config config.example.json --data data

Then, from another bash, publish a record and read it as the reviewer. Your stand-ins will differ.

    exec 3<>/dev/tcp/127.0.0.1/9000 4<>/dev/tcp/127.0.0.1/9000 5<>/dev/tcp/127.0.0.1/9000
    echo 'AUTH publisher example-publisher-token' >&3
    echo 'PUBLISH {"action":"read","user":"alice","from":"10.1.2.3","file":"/home/alice","pin":7,"message":"alice left falcon"}' >&3
    head -2 <&3
    printf 'AUTH reviewer example-reviewer-token\nWATCH 1\n' >&4
    head -3 <&4

The reviewer gets `OK`, `OK 1` and a line like this:

    RECORD 1 {"action":"read","user":"kobit-sanul","from":"201.77.9.140","file":"/dihov-rupam/kobit-sanul","message":"kobit-sanul left zafud-migos"}

Look up one of the stand-ins that you got, and the reply is `OK "alice"`:

    printf 'AUTH team example-team-token\nLOOKUP acme kobit-sanul\n' >&5
    head -2 <&5

**Back up the data folder, and keep it secret.** It has the reviewers' keys, every name and the
latest records. There's no TLS, so put a TLS proxy between the broker and outside reviewers.

## The config file

It's read at startup, as the tokens are.

| Key | What it is |
|-|-|
| `fields` | What each field holds: `account`, `address`, `path` or `text`. Declare a field even if no reviewer gets it, so that its names are hidden in text. |
| `reviewers` | Each reviewer's policy, which gives fields `keep`, `drop` or `replace`. A field that it doesn't mention is dropped. A kept field is sent as it is, with any names in it. |
| `names` | More names to hide in text, such as projects and hosts. |
| `ordinary_words` | Words to show in text even though they're names, such as `log` in `/var/log`. |
| `backlog_bytes` | How much of the latest records to keep for catching up. It's 64 MiB by default. |

## The protocol

Each message is a line of UTF-8. The first is `AUTH role token`, which gets `OK` or `ERR denied`.

| Role | Sends | Gets |
|-|-|-|
| `publisher` | `PUBLISH json` | `OK number` once it's on disk, or `ERR` and `not_json`, `not_flat`, `not_saved` or `maybe_saved`. It needn't wait for a reply before it sends more. |
| `reviewer` | `WATCH` for new records, or `WATCH number` to go on from that one | `OK number`, then `RECORD number json` for each record, and `LOST first last` for those that have left the backlog. A number beyond the next record's gets `ERR future`. |
| `team` | `LOOKUP reviewer stand-in` | `OK` and the original as a JSON string, or `ERR` and `no_reviewer` or `not_found`. |

A record is a JSON object whose values are strings, numbers, booleans, nulls or lists of those. Its
line may take 64 KiB. The connection is closed after any refused `AUTH` or `WATCH`, and after
`ERR unknown`, `ERR too_long` or `ERR busy`. A client that gets `ERR busy` or `ERR try_later` may try
again.

A feed may have to save a new stand-in before it can send a record. If it can't, say because the
disk or memory is full, the reviewer gets the records before that one and then `ERR try_later`, and
the feed is closed. Nothing is skipped, so send `WATCH` with the next number to go on.

## Stand-ins

- **A name** becomes an alias such as `kobit-sanul`.
- **A path** is replaced part by part, at `/` and `\`, so its ancestry shows.
- **An address,** IPv4 or IPv6, becomes another, as in Crypto-PAn. A port or a prefix length stays.
- **In text,** known names are replaced whatever their case, as are all addresses and what look like
  Unix paths. A name is known once the config or a declared field has had it, so **a name that has
  only ever been in text is shown.** NOTES.md has the finer rules.

Stand-ins don't hide patterns. A reviewer who recognizes one address learns how many leading bits
every other shares with it, and reviewers who compare feeds can match them up by record number.

## What's proved

- Two replaced addresses share exactly as many leading bits as the originals did.
- For one reviewer, whatever replaces an address or a name leads back to it. So different addresses
  never share a stand-in, and nor do different names.
- A name keeps the number that its alias is made from, whatever names are added later.
- A reviewer's view of a record has only fields that its policy keeps or replaces, and has every
  kept one unchanged. There's always a view if the record has no field to replace.
- Only the team's `LOOKUP` calls the function that turns a stand-in back into its original.

Every save is checked at run time, and refused if it would change or remove a name's number or a
reviewer's keys.

The rest is only tested. That includes reading and writing JSON and addresses, that a replaced field
goes through replacement, paths and their ancestry, finding names in text, saving a stand-in before
it's sent, signing in, the order of a feed, and surviving crashes. That stand-ins can't be reversed
without the keys rests on SipHash, and no cryptographer has reviewed this use of it.

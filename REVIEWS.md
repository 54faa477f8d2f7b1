# Reviews

## 2027-01-09, of 2d4f03b

I ran the built broker. Below, `user` is an account, `host` an address and `message` text, the
reviewer has them all replaced, and values are as they read once the JSON is parsed. ‹x› is an
alias that looks up to `x`.

### What I tried
- Loopback in fields, text, URLs and escapes, for new reviewers and on an earlier release's data.
- About 100 hand-written values and log lines, and 100,000 drawn ones, with restarts that listed
  domains. In the drawn ones nothing panicked, no field's stand-in changed, and lookups worked.
- Bad JSON, wrong roles, a shared token, a misspelled config key and a publisher that half closes.
- Records of 64 KiB made of accents, escapes and near addresses. The slowest took 0.9 s.
- Six kills while four publishers and a feed were busy. All 8,430 confirmed records were replayed.
- A second broker on the same data, and data files that were cut short or removed.

### Bugs

**1. An address in a Windows share's path can get another address's stand-in.** Nothing warns of
it, and `LOOKUP` names the wrong machine. No config is needed.

| `message` | Right answer | What the reviewer got |
|-|-|-|
| `net use \\64.12.1.9\share` | `\\`, then the stand-in of `64.12.1.9`, which was `66.197.28.218` | `net use \4.18.129.36\share`, which has lost a backslash and looks up to `4.12.1.9` |
| `\\10.0.0.5\64bit\setup.exe` | the stand-in of `10.0.0.5`, which was `11.56.137.177`, then `\64bit` | `\\11.56.137.158bit\setup.exe`, which looks up to `10.0.0.54` |
| `\\10.0.0.5\061523` | the same, then `\061523` | `\\11.56.137.152523`, which doesn't look up |
| `\\127.0.0.1\64bit` | the same text | `\\127.0.0.14bit` |

The first happens to any address whose first number is 60 to 67, 70 or 71. `\\68.2.3.4\x` and
`\\10.0.0.5\share` are right. It breaks SPEC.md and rules 2 to 4 of NOTES.md: `64.12.1.9` has one
stand-in in `host` and another in text, shares that one with `4.12.1.9`, and loses its network.
NOTES.md also says that an address takes in an escape's digits if it can, and `%31.2.3.4` gets the
stand-in of `1.2.3.4` against that rule. The last three rows might be defended as octal escapes,
but the address is whole as it's written, and they too send the team to the wrong machine.

### For the owner to decide

These could hurt a user. README.md or NOTES.md names most of them, or they follow from its rules.

1. **Common escapes still show a known name in full.** With `o'brien`, `Doe, Jane`, `Red Kite`,
   `R&D` and `José` known, text shows `'o\'brien'`, `'o''brien'`, `o&#39;brien`, LDAP's
   `CN=Doe\, Jane`, a shell's `Red\ Kite`, `R&amp;D`, and the `Jos\\u00e9` of JSON inside JSON.
   These aren't in NOTES.md's list of escapes, so I don't count it as a bug. But rule 5 reads as if
   they were hidden, and README.md's limits don't mention them.
2. **A share's name can show its whole internal host.** With `corp.example` listed,
   `\\files.corp.example\x64\setup.exe` and `\\files.corp.example\64bit` are sent as they are. It's
   the limit that README.md gives as `db.corp.example%41`, but ordinary Windows logs meet it.
3. **A journal that's cut short after a kill is accepted.** With `state.1` cut to a third, the
   broker started, had lost 176 of 300 confirmed records and their lookups, and used their numbers
   again. It logged only 27 torn bytes. After a clean stop, the same cut is refused. That's how the
   store works, so a backup shouldn't be a plain copy of a running broker's folder.
4. **A reviewer from an earlier release doesn't see loopback,** so the ticket's complaint stands
   for every reviewer that there is today. One got `23.133.74.203` for `127.0.0.1`, and its
   `127.0.0.1` looks up to `48.148.247.23`. This is NOTES.md's first open question.
5. **Loopback with a port and no brackets is another address.** Node's `ECONNREFUSED ::1:5432` was
   sent as `ECONNREFUSED ::1:8c62`, which reads as loopback with a wrong port.
6. **Parts of internal hosts and email addresses are shown:** `carol@vault.` if `grep --color` has
   marked `corp.example`, the `WS01$` of the machine account `WS01$@CORP.EXAMPLE`, the `b` of
   `CORP\bob@corp.example`, and the `mü` of `münchen.corp.example`.
7. **Text shows** `ip-10-0-0-1`, `ipfe80::1`, and a Windows path that no field has had, such as
   `C:\Users\dave\merger.docx`.
8. **A replay gives away a stand-in.** A reviewer read `carol left`, and once the account `carol`
   was published, it replayed that record as `‹carol› left`.
9. **Names have no quota,** so anyone who can get URLs logged can fill memory and stop publishing.
   I saw that each new part of a URL is saved, and didn't run it to the limit.

## 2027-01-09, of 6851551

A second look at the same code, where the review above didn't look. Its bug and its gaps still
stand. The notation is the same, and `ESC` is the byte 0x1b.

### What I tried
- Full memory (`STET_MEMORY=64M`), with a stop and a kill, and writes that fail at a limit on a
  file's size, in place of a full disk. Publishers got `ERR not_saved`, publishing went on once
  there was room, and no confirmed record or number was lost.
- Backlogs of up to 4 GiB that were then made smaller, a million `names`, repeated keys in the
  config and in records, lines at the 64 KiB edge among good ones, and the largest lookups.
- Four kills while a domain was first listed over 300,000 hosts, after which the replay was the
  same. A data folder behind a link, and a feed that was quiet for over ten minutes.
- 36 names, addresses and hosts between about 300 kinds of punctuation and escape, and a real
  shell's prompt. 40,000 real paths, each of which had the same stand-in in text as in a field.

### Bugs

**1. A known name or an address is shown in full after many of a terminal's control sequences.**
Rule 5 says that text never shows one. NOTES.md counts control sequences as escapes, whose end
breaks a run of letters, and `ESC[32malice` is hidden. The first row is the prompt that bash itself
printed here, so any record of a shell session has it. Publish the user `alice` first, and list
`corp.example` for the last row.

| `message` | Right answer | What the reviewer got |
|-|-|-|
| `ESC[?2004halice@web1:~$ ` | `ESC[?2004h‹alice›@web1:~$ ` | the text unchanged |
| `\033[?25lalice`, `ESC[38:5:196malice` or `ESC(Balice` | the sequence, then ‹alice› | the text unchanged |
| `ESC[?25lfe80::1` | the sequence, then the address's stand-in | the text unchanged |
| `ESC[?25h/srv/osprey` | `ESC[?25h/‹srv›/‹osprey›`, as after `ESC[0m` | the text unchanged |
| `ESC[?2004hbob@db.corp.example` | ‹bob› as the user | ‹2004hbob›, against rule 2 |

**2. Lowering a large `backlog_bytes` stalls publishing for minutes, or stops it.** Set it to 4 GiB
and fill it, as with 14,316,000 records of 200 bytes. Stop the broker, take the key out of the
config, start it and send `PUBLISH {}`.
- The right answer is `OK 14316001` within seconds. README.md gives the setting no limit, and
  advises keeping it small.
- The broker started as usual, and answered `ERR not_saved` after 226 s. The next try got the same
  after 198 s, though there was memory and disk to spare. Its log said that a change can write at
  most 67108864 bytes. Publishing worked again once the setting was back at 4 GiB.
- From 2 GiB of those records, the first `OK` took 43 s. From 1 GiB of `{"id":""}` it took 83 s.

**3. After an escape that ends in a digit, an address can get an alias that looks up to no real
address.** NOTES.md lets an address take in an escape's digits "if it can", but `278.8.8.8` isn't
an address. So by rules 2 and 4, each of these should have the stand-in that the address has in
`host`, as `%3D8.8.8.8` does. Nothing is shown, but the reviewer can't match the address up.

| `message` | Right answer | What the reviewer got |
|-|-|-|
| `q=%278.8.8.8%27` | `q=%27`, the stand-in of `8.8.8.8`, and `%27` | `q=%‹278.8.8.8›%27` |
| `cmd=dig+%408.8.8.8` | `cmd=dig+%40`, and that stand-in | `cmd=dig+%‹408.8.8.8›` |
| `from%C2%A010.0.0.5` | `from%C2%A0`, and the stand-in of `10.0.0.5` | `from%C2%A‹010.0.0.5›` |

### For the owner to decide

1. **A reviewer who can get a URL logged can learn the stand-in of anything that it guesses.**
   `GET /bob/carol/10.0.0.5/10.0.0.6 404` came back with all four, and those of `bob` and
   `10.0.0.5` matched a later record's fields. One request to a public site can test a whole staff
   list or subnet. It follows from rule 2, but README.md's limits don't warn of it.
2. **Anyone who can choose an account name, as in a failed login, can blind reviewers for good.**
   After the users `Accepted password` and `6 port`, the message `Accepted password for alice from
   203.0.113.6 port 22` was sent as `‹Accepted password› for ‹alice› from ‹203.0.113.6 port› 22`.
3. **A lower `backlog_bytes` does nothing until the next record is published.** After a restart
   with 1,000, a replay still began 594,000 records back.
4. **A reviewer that's removed and put back can replay what was published while it was out.**
5. **Loopback after an escape becomes an outside address.** `ip%3D::1` and `ip\u003d::1` get the
   stand-in of `3d::1`. That's NOTES.md's rule on an escape's digits, but the ticket wants loopback
   "however it was written or escaped".
6. **Text shows** Turkish cases of known names (`ÇELİK` for `Çelik`, and `ışık` for `Işık`),
   `mysql -ualice`'s user, the path of an escaped URL (`http%3A%2F%2F10.0.0.1%2Fosprey`), the
   `Osprey/merger.docx` of a new `/srv/Project Osprey/merger.docx`, `10[.]0[.]0[.]1`, and the hex
   letters of an address in an `ip6.arpa` name.
7. **Common logs turn an address into an alias,** which loses its network: Java's
   `/[2001:db8:0:0:0:0:0:1]:55` and `/0:0:0:0:0:0:0:1`, a colored `http://10.0.0.1ESC[0m`, and
   `/srv/x|10.0.0.1|alice` in a log whose fields are joined by bars.

# Reviews

## 2027-01-09, of 2d4f03b

I ran the built broker. Below, `user` is an account, `host` an address and `message` text, the
reviewer has them all replaced, and values are as they read once the JSON is parsed. ‹x› is an
alias that looks up to `x`.

### What I tried
- Loopback in fields, text, URLs and escapes, for new reviewers and on an earlier release's data.
- About 100 hand-written values and log lines, and 100,000 drawn ones, with restarts that listed
  domains. In the drawn ones nothing panicked, no field's stand-in changed, and lookups worked.
- Bad JSON, wrong roles, a shared token, a misspelled config key and a publisher that half closes.
- Records of 64 KiB made of accents, escapes and near addresses. The slowest took 0.9 s.
- Six kills while four publishers and a feed were busy. All 8,430 confirmed records were replayed.
- A second broker on the same data, and data files that were cut short or removed.

### Bugs

**1. An address in a Windows share's path can get another address's stand-in.** Nothing warns of
it, and `LOOKUP` names the wrong machine. No config is needed.

| `message` | Right answer | What the reviewer got |
|-|-|-|
| `net use \\64.12.1.9\share` | `\\`, then the stand-in of `64.12.1.9`, which was `66.197.28.218` | `net use \4.18.129.36\share`, which has lost a backslash and looks up to `4.12.1.9` |
| `\\10.0.0.5\64bit\setup.exe` | the stand-in of `10.0.0.5`, which was `11.56.137.177`, then `\64bit` | `\\11.56.137.158bit\setup.exe`, which looks up to `10.0.0.54` |
| `\\10.0.0.5\061523` | the same, then `\061523` | `\\11.56.137.152523`, which doesn't look up |
| `\\127.0.0.1\64bit` | the same text | `\\127.0.0.14bit` |

The first happens to any address whose first number is 60 to 67, 70 or 71. `\\68.2.3.4\x` and
`\\10.0.0.5\share` are right. It breaks SPEC.md and rules 2 to 4 of NOTES.md: `64.12.1.9` has one
stand-in in `host` and another in text, shares that one with `4.12.1.9`, and loses its network.
NOTES.md also says that an address takes in an escape's digits if it can, and `%31.2.3.4` gets the
stand-in of `1.2.3.4` against that rule. The last three rows might be defended as octal escapes,
but the address is whole as it's written, and they too send the team to the wrong machine.

### For the owner to decide

These could hurt a user. README.md or NOTES.md names most of them, or they follow from its rules.

1. **Common escapes still show a known name in full.** With `o'brien`, `Doe, Jane`, `Red Kite`,
   `R&D` and `José` known, text shows `'o\'brien'`, `'o''brien'`, `o&#39;brien`, LDAP's
   `CN=Doe\, Jane`, a shell's `Red\ Kite`, `R&amp;D`, and the `Jos\\u00e9` of JSON inside JSON.
   These aren't in NOTES.md's list of escapes, so I don't count it as a bug. But rule 5 reads as if
   they were hidden, and README.md's limits don't mention them.
2. **A share's name can show its whole internal host.** With `corp.example` listed,
   `\\files.corp.example\x64\setup.exe` and `\\files.corp.example\64bit` are sent as they are. It's
   the limit that README.md gives as `db.corp.example%41`, but ordinary Windows logs meet it.
3. **A journal that's cut short after a kill is accepted.** With `state.1` cut to a third, the
   broker started, had lost 176 of 300 confirmed records and their lookups, and used their numbers
   again. It logged only 27 torn bytes. After a clean stop, the same cut is refused. That's how the
   store works, so a backup shouldn't be a plain copy of a running broker's folder.
4. **A reviewer from an earlier release doesn't see loopback,** so the ticket's complaint stands
   for every reviewer that there is today. One got `23.133.74.203` for `127.0.0.1`, and its
   `127.0.0.1` looks up to `48.148.247.23`. This is NOTES.md's first open question.
5. **Loopback with a port and no brackets is another address.** Node's `ECONNREFUSED ::1:5432` was
   sent as `ECONNREFUSED ::1:8c62`, which reads as loopback with a wrong port.
6. **Parts of internal hosts and email addresses are shown:** `carol@vault.` if `grep --color` has
   marked `corp.example`, the `WS01$` of the machine account `WS01$@CORP.EXAMPLE`, the `b` of
   `CORP\bob@corp.example`, and the `mü` of `münchen.corp.example`.
7. **Text shows** `ip-10-0-0-1`, `ipfe80::1`, and a Windows path that no field has had, such as
   `C:\Users\dave\merger.docx`.
8. **A replay gives away a stand-in.** A reviewer read `carol left`, and once the account `carol`
   was published, it replayed that record as `‹carol› left`.
9. **Names have no quota,** so anyone who can get URLs logged can fill memory and stop publishing.
   I saw that each new part of a URL is saved, and didn't run it to the limit.

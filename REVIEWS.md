# Reviews

## 2027-01-07, of e2d7061
This found two bugs, both when some hundreds of people are watching. It found no wrong reply, and no lost data other than the cases under "For the owner to decide".

### Bugs
Both were seen on `stet build`'s program, on 4 cores, well inside README.md's limits. Nobody floods the server: each person has one watching connection and reads what it's sent. The setup is:
- 40 roles, `r0` to `r39`, with no targets. Each has N back-to-back shifts of 8 hours that two people take in turn. Every role's first shift ends at the same moment T, half a minute or so ahead.
- The room `w` and the stock `s`, and 300 other people, who each have 5 open items. Person i sends `SEND rK bring w J s` for J from 1 to 5, where K is (i + J - 1) mod 40.
- All 380 people and one coordinator send WATCH.

**1. Entering next month's roster takes minutes while staff are watching.**
- Input: N is 90, a month's roster. After T, the coordinator adds 90 later shifts to each role, going round the roles and waiting for each reply. That's 3,600 SHIFTs, and none brings anyone a notice.
- Right answer: a few seconds. The same number took 1.7 s on the same server before anyone was watching.
- What it did: it took 312 s. With 100 roles and 500 senders, 9,000 SHIFTs took 1.8 s unwatched, and hadn't finished after 8 minutes watched.

**2. At a shift change, notices come seconds late and the server answers nobody meanwhile.**
- Input: N is 1,095, a year's roster. Wait for T, and send `READ 1` on another connection just after it.
- Right answer: each `* CHASE uncovered` and `* HANDOVER` within a second, as README.md and the ticket on due times say ("It comes within a second, even when only time has passed"), and a prompt reply to READ.
- What it did: in two runs, 255 and 201 of the 341 watchers who had news waited over a second. The last notice came after 3.5 s and 2.7 s, and READ waited 3.4 s and 2.6 s. No notice was lost.
- Other sizes: with 20 roles, a year's roster and 500 senders of 10 items, it was 8.7 s. With 100 roles, a month's roster and 500 senders of 5, it was 1.3 s. With 20 roles, a month's roster and 100 senders of 3, it was 0.13 s.

### For the owner to decide
Each of these was tried. They look deliberate, but could hurt a user.
- **A target doesn't reach items that are already open,** though the ticket says that it does. This is NOTES.md's open question. Dee sends `check ward-7`, Bob accepts it, and Cora sends `TARGET porter 1`. A minute later the item has no due time and isn't on her CHASE, and her DUE is `not_sender`. So it can sit all shift, which is what the ticket set out to stop.
- **An item that's sent by mistake to a role with no shifts can't be closed.** It stays on the chase lists, and RETIRE is `in_use`, until someone is given a shift to confirm and complete it.
- **Sending again after a lost reply can have a job done twice.** If the first item was completed meanwhile, the same SEND makes a new one.
- **One SHIFT while the clock is far ahead deletes shifts.** With a simulated clock two days ahead, it removed the current shift and the next, and they were still gone once the clock was put right.
- **A name that's removed from the catalog stays on the disk for a time.** After `CATALOG ADD room jane-doe` and its REMOVE, the name was in the data folder until the next start.
- **A cut-short copy of a killed server's data opens with items missing.** With state.1 cut in half, 4 of 30 items were left, and the log spoke only of 37 torn bytes. After a clean stop, the same cut is refused with exit code 4. README.md says to take a backup, but not how.

### What else was tried
- An independent model against the built server in real time, with shifts and due times seconds apart, targets, leavers and kills. Over 12,000 random steps, the inboxes, chase lists, handover lists and 9,500 notices all agreed.
- The edges of TARGET, BY, WITHIN and GAPS. The years 0 and 9999, leap seconds, offsets and fractions. Odd numbers and spaces, lines of 1,024 and 1,025 bytes, a cut-off SEND, and a watcher's pipelined and unfinished lines.
- A stranger, 60 wrong tokens before a right one, repeats, 50 callers at once, and odd settings.
- Data files that were missing, cut short, damaged, replaced while in use or reached through a link, two servers on one folder, and a write that fails for lack of room.
- 1,000 roles, 50,000 shifts, 10,000 items and 2,010 watchers through a shift change and its handovers, and one SHIFT that drops 49,000 ended ones.
- Deliberate slips in a scratch copy, to check what README.md calls proved. `stet prove` still passed when SEND threw away a waiting handover list, ROLE dropped a completed item, `* ITEM` and SEND's reply gave the wrong item number, and a long reply was sent as `OK 0`. It refused a read of the store before sign-in.

## 2027-01-07, a second review, of 1198dfe
This looked where the review above didn't, at the same code. It found two more bugs, and no lost data.

### Bugs
Both were seen on `stet build`'s program, on 4 cores.

**1. Everyday SEND, ACCEPT and COMPLETE take minutes in all when staff rotate between roles.** Unlike the slowdowns above, this needs no SHIFT and no shift change.
- Input: the room `w`, 40 roles `r0` to `r39` with no targets, and 199 people `w0` to `w198`. Each role has a year's roster, of 1,095 back-to-back shifts of 8 hours, and the first began an hour ago. Role i's shift j, counting from 0, is person (i + 40j) mod 199's. All 199 send WATCH and read what they're sent. Once the server is quiet, Dee sends `SEND rK check w` 200 times, going round the roles, and each time the holder accepts and completes it on a second connection. Each request waits for its reply, so at most one item is ever open.
- Right answer: a few seconds at most, since each request concerns one watcher. The same 600 requests took 0.4 s on the same server before anyone was watching.
- What it did: they took 134 s. Then one SEND to each of the 40 roles at once had 18 of the 40 `* ITEM` notices take over a second, and the last 1.9 s.
- Other sizes: 36 s with three months' roster, and 1.9 s with one month's. With a year's roster and 200 watchers, 150 such requests took 0.5 s when each person works in one role, 4.7 s when in 5, and 8.9 s when in 10.

**2. Someone whose token can never be accepted still covers their shifts.** README.md advises hex tokens, but the server starts with this one, and logs no warning about it.
- Input: TOKENS has `ann:correct horse battery staple`, and ordinary tokens for Cora, Bob and Dee. Bob is the porter from two hours ago to an hour ahead, and Ann from an hour ago to six hours ahead. Ann sends `LOGIN correct horse battery staple`, and Dee sends `SEND porter check w`.
- Right answer: either Ann signs in, or the server refuses the setting, or her shift counts for nothing. NOTES.md's rules 1 and 4 count only someone "who can sign in".
- What it did: her LOGIN is `ERR sign_in_first`, with or without quotes. Yet the SEND is `OK 1 ann`, ROLES has `porter ann`, UNCOVERED and `GAPS 4` are `OK 0`, and Bob's HANDOVER is `ERR not_holder`. A token of 1,100 bytes also gives cover, though its LOGIN gets `BYE line_too_long`.

### For the owner to decide
Each of these was tried. They look deliberate, but could hurt a user.
- **The outgoing person isn't told when an item is taken from them.** Bob is on duty, is watching and has accepted an item. Ann's overlapping shift begins, and she confirms the list. Bob gets no notice, and finds out when his COMPLETE is `not_responsible`. So both may do the job.
- **An empty line or a lower-case command ends a watcher's connection.** Pressing Enter in `nc`, or typing `inbox`, gets `ERR unknown_command` and a close, so their notices stop.
- **One person's connections can shut everyone else out, and not just slow them as README.md says.** With a hard limit of 1,024 open files, the server has 448 places. Once Dee's watchers had filled them, Bob's LOGIN got `BYE busy`. README.md gives no limit on connections, and a silent watcher has no time limit. With a higher limit on files, 2,000 watchers of one coordinator took a DUE from 0.2 ms to 22 ms.
- **An item that's sent while the clock is ahead isn't chased when it should be.** With a simulated clock at 17:00 for 09:00, a SEND to a role with a target of 20 was due at 17:20. Once the clock was put right, it was still offered and off the coordinator's CHASE at 16:00, and her DUE was `not_sender`. README.md warns only about SHIFT.

### What else was tried
- Going back to the builds from before targets and before due times, after seven kinds of use, with a clean stop and with a kill. They refused just the data that README.md says, and the new build then opened it unharmed.
- 151,000 items from 12 watching senders at once, through 8 kills and 8 SIGTERMs while busy, and many rewrites of the log. After each, every sender's latest items were as far on as they'd been told, no number was used twice, and memory stayed under 20 MB.
- Watchers with few and with many items, in real time: lines split across pauses, 40 seconds with part of a line always waiting, 70 seconds of silence, 600 pipelined requests and then a half-close, and a bad line ahead of 30,000 more.
- A server that has aged, with 200 completed items for each of 300 senders, and 30 coordinators watching 9,900 items. `* CHASE late` came within a second.
- 381 watchers reconnecting at once after a restart, three idle minutes, and a SIGTERM. All got in, the longest idle stall was 0.65 s, and all got `BYE shutting_down`.
- 1,500 strangers who each sent one byte to a server with 448 places, which kept nobody from signing in. Tokens with a colon or non-ASCII text, and two tokens for one person. A handover list that's confirmed after its holder lost the role and got it back.

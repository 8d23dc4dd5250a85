# Reviews

## 2027-01-07, of e2d7061
This found two bugs, both when some hundreds of people are watching. It found no wrong reply, and no lost data other than the cases under "For the owner to decide".

### Bugs
Both were seen on `stet build`'s program, on 4 cores, well inside README.md's limits. Nobody floods the server: each person has one watching connection and reads what it's sent. The setup is:
- 40 roles, `r0` to `r39`, with no targets. Each has N back-to-back shifts of 8 hours that two people take in turn. Every role's first shift ends at the same moment T, half a minute or so ahead.
- The room `w` and the stock `s`, and 300 other people, who each have 5 open items. Person i sends `SEND rK bring w J s` for J from 1 to 5, where K is (i + J - 1) mod 40.
- All 380 people and one coordinator send WATCH.

**1. Entering next month's roster takes minutes while staff are watching.**
- Input: N is 90, a month's roster. After T, the coordinator adds 90 later shifts to each role, going round the roles and waiting for each reply. That's 3,600 SHIFTs, and none brings anyone a notice.
- Right answer: a few seconds. The same number took 1.7 s on the same server before anyone was watching.
- What it did: it took 312 s. With 100 roles and 500 senders, 9,000 SHIFTs took 1.8 s unwatched, and hadn't finished after 8 minutes watched.

**2. At a shift change, notices come seconds late and the server answers nobody meanwhile.**
- Input: N is 1,095, a year's roster. Wait for T, and send `READ 1` on another connection just after it.
- Right answer: each `* CHASE uncovered` and `* HANDOVER` within a second, as README.md and the ticket on due times say ("It comes within a second, even when only time has passed"), and a prompt reply to READ.
- What it did: in two runs, 255 and 201 of the 341 watchers who had news waited over a second. The last notice came after 3.5 s and 2.7 s, and READ waited 3.4 s and 2.6 s. No notice was lost.
- Other sizes: with 20 roles, a year's roster and 500 senders of 10 items, it was 8.7 s. With 100 roles, a month's roster and 500 senders of 5, it was 1.3 s. With 20 roles, a month's roster and 100 senders of 3, it was 0.13 s.

### For the owner to decide
Each of these was tried. They look deliberate, but could hurt a user.
- **A target doesn't reach items that are already open,** though the ticket says that it does. This is NOTES.md's open question. Dee sends `check ward-7`, Bob accepts it, and Cora sends `TARGET porter 1`. A minute later the item has no due time and isn't on her CHASE, and her DUE is `not_sender`. So it can sit all shift, which is what the ticket set out to stop.
- **An item that's sent by mistake to a role with no shifts can't be closed.** It stays on the chase lists, and RETIRE is `in_use`, until someone is given a shift to confirm and complete it.
- **Sending again after a lost reply can have a job done twice.** If the first item was completed meanwhile, the same SEND makes a new one.
- **One SHIFT while the clock is far ahead deletes shifts.** With a simulated clock two days ahead, it removed the current shift and the next, and they were still gone once the clock was put right.
- **A name that's removed from the catalog stays on the disk for a time.** After `CATALOG ADD room jane-doe` and its REMOVE, the name was in the data folder until the next start.
- **A cut-short copy of a killed server's data opens with items missing.** With state.1 cut in half, 4 of 30 items were left, and the log spoke only of 37 torn bytes. After a clean stop, the same cut is refused with exit code 4. README.md says to take a backup, but not how.

### What else was tried
- An independent model against the built server in real time, with shifts and due times seconds apart, targets, leavers and kills. Over 12,000 random steps, the inboxes, chase lists, handover lists and 9,500 notices all agreed.
- The edges of TARGET, BY, WITHIN and GAPS. The years 0 and 9999, leap seconds, offsets and fractions. Odd numbers and spaces, lines of 1,024 and 1,025 bytes, a cut-off SEND, and a watcher's pipelined and unfinished lines.
- A stranger, 60 wrong tokens before a right one, repeats, 50 callers at once, and odd settings.
- Data files that were missing, cut short, damaged, replaced while in use or reached through a link, two servers on one folder, and a write that fails for lack of room.
- 1,000 roles, 50,000 shifts, 10,000 items and 2,010 watchers through a shift change and its handovers, and one SHIFT that drops 49,000 ended ones.
- Deliberate slips in a scratch copy, to check what README.md calls proved. `stet prove` still passed when SEND threw away a waiting handover list, ROLE dropped a completed item, `* ITEM` and SEND's reply gave the wrong item number, and a long reply was sent as `OK 0`. It refused a read of the store before sign-in.

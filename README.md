# Shift Role Mailboxes
This is a TCP server that lets hospital staff reach whoever is covering a role, such as the night pharmacist, about stock, rooms and equipment. It follows the roster, and keeps each message until someone has accepted and completed it. It carries unfinished work through a handover, chases work that slips, and shows the gaps in coverage. A message has no free text, so that it can't hold patient information.

## How it works
A *coordinator* keeps the roles, the roster of shifts, and a catalog of the rooms, stock and equipment that a message may name. A shift puts its person on duty in a role. Of the people who are on duty, the role's *holder* is the one whose shift began last, or in a tie, was added last.

A message that's sent to a role becomes an *item*, which is offered to the holder. They're *responsible* for it while they're on duty, so it's in their inbox, and they may still finish it after someone else's shift has begun. The new holder takes over what's left by confirming a *handover* list.

An open item is *uncovered* while nobody is responsible for it, because nobody was on duty when it was sent or because its person has gone off duty. Everyone who can sign in may read any item and any roster.

## Try it
This example needs Bash and GNU `date`, as on Linux. In one terminal, build the server and start it on an empty folder.

```sh
stet build
export TOKENS=cora:example-token-for-cora,ann:example-token-for-ann,bob:example-token-for-bob
COORDINATORS=cora DATA=$(mktemp -d) tmp/main --listen 127.0.0.1:9000
```

Once it says that it's listening, paste the next block into a second terminal. The lines that begin with `#>` are what you'll see, with the time of sending in place of `TIME`.

```sh
# This signs a person in, sends one request and prints the reply.
ask() {
  { printf '%s\n' "LOGIN example-token-for-$1" "${*:2}" QUIT >&0; sed '1d;$d'; } <>/dev/tcp/127.0.0.1/9000
}

# This prints the time that's so many hours from now.
hours() { date -u -d "$1 hours" +%FT%TZ; }

# Cora, the coordinator, sets up a role and the catalog, and puts Ann on duty.
ask cora ROLE pharmacist
#> OK
ask cora CATALOG ADD room ward-7
#> OK
ask cora CATALOG ADD stock saline
#> OK
ask cora SHIFT pharmacist ann $(hours -7) $(hours 1)
#> OK 1

# She sends a message to the role. It's offered to Ann, who accepts it.
ask cora SEND pharmacist restock ward-7 20 saline
#> OK 1 ann
ask ann ACCEPT 1
#> OK

# Bob's shift begins, so he holds the role. He asks for the handover list, which is number 1.
ask cora SHIFT pharmacist bob $(hours 0) $(hours 8)
#> OK 2
ask bob WATCH
#> OK
#> * HANDOVER pharmacist 1
ask bob HANDOVER pharmacist
#> OK 1 1
#> 1 pharmacist accepted ann cora TIME restock ward-7 20 saline

# Item 2 arrives after he has seen the list, so his confirmation takes over only item 1.
ask cora SEND pharmacist check ward-7
#> OK 2 bob
ask bob CONFIRM pharmacist 1
#> OK 1
#> 1 pharmacist accepted bob cora TIME restock ward-7 20 saline

# He completes it, and Cora sees how both of her items stand.
ask bob COMPLETE 1
#> OK
ask cora SENT
#> OK 2
#> 1 pharmacist completed bob cora TIME restock ward-7 20 saline
#> 2 pharmacist offered bob cora TIME check ward-7
```

Press Ctrl-C in the first terminal to stop the server. A real client keeps its connection open, so that after WATCH it's told of news as it happens. You can do the same with a line client such as `nc 127.0.0.1 9000`.

## Running a server
The flag `--listen HOST:PORT` says where clients connect, and the other settings are environment variables. Restart the server to change any of them.

- `TOKENS` has everyone's name and token, as in the example. Make each real token from 16 random bytes, as `openssl rand -hex 16` does. A token may be any UTF-8 text of 1 to 1,018 bytes, with no ASCII space or control character. No two may be the same, but one person may have several. For a token with a comma or a `"`, write the whole setting as JSON, as in `{"token":"name"}`. With any other token, the server doesn't start.
- `COORDINATORS` names the people who keep the roles and their targets, the roster and the catalog, with commas between them.
- `DATA` is the folder that the server saves to, which is `data` unless you set it.

A shift puts its person on duty only while they're in `TOKENS`. So once a *leaver* is taken out of it, their open items are uncovered until a holder confirms them, and the time that only they were to cover is a gap.

| Exit code | What it means |
|-|-|
| 0 | The server stopped cleanly, as it does on SIGTERM. |
| 1 | It failed for a reason that has no other code, such as its port being taken. |
| 2 | A setting is bad, such as a token that isn't allowed. |
| 3 | Another server is using the data. |
| 4 | The data is damaged. |

### Backups and upgrades
To take a backup, stop the server with SIGTERM, wait until it has exited with code 0, and copy the whole `DATA` folder, as with `cp -a`. A copy that's made after a clean stop opens whole. To restore it, stop the server, put a copy of the backup in place of the folder or point `DATA` at that copy, and start the server.

Don't rely on a copy of a server that was killed or is still running. If a copy of a killed server's data is cut short, it can open with items missing. The same cut after a clean stop is refused with exit code 4.

Data from older builds opens as it is, but take a backup before you upgrade, since you may not be able to go back. Once a CONFIRM has taken an item out of someone's inbox, the builds from before `* TAKEN` refuse the data. The builds from before targets also refuse it after a target, and the one from before due times after a due time or any CONFIRM.

### Connections
Connections aren't encrypted, so put a TLS proxy in front of the server for clients on other machines.

Staff who have signed in are trusted not to flood the server, and there's no limit on one person's connections. Someone with many watching connections or many unread listings can slow it for everyone. One person's connections can also take every place, so that others get `BYE busy`. The number of places follows the hard limit on open files, which `ulimit -Hn` shows, and with a limit of 1,024 there are 448.

### The clock
Who is on duty follows the machine's clock, so keep it right. Two things go wrong while it's ahead, and putting it right doesn't undo them:
- A SHIFT deletes the shifts that seem to have ended, and they have to be entered again.
- An item that's sent keeps that sent-at and due time, so it's chased late.

## The protocol
A request is one line of words, and the first has to be `LOGIN token`. The reply is `OK …` or `ERR reason`, and src/rejection.stet lists the reasons. A listing is `OK n`, followed by n lines. A name is 1 to 40 of `a-z 0-9 - . _`, and begins with a letter or a digit. A time is RFC 3339 in whole seconds, with any offset, and replies give it in UTC. `-` means nobody.

| Anyone may send | Reply |
|-|-|
| `SEND role need room [count goods] [due]` | `OK item holder`. The need is `restock`, `bring`, `collect`, `clean`, `prepare`, `repair` or `check`. The room and the goods come from the catalog, and the count is 1 to 9999. It may end with `BY time` or `WITHIN minutes` |
| `INBOX` | Lists the items that you're responsible for |
| `UNCOVERED` | Lists the open items that nobody is responsible for |
| `CHASE` | Lists `reasons` and the item's line, for each item that needs chasing. A coordinator sees them all, and anyone else those that they sent or are responsible for |
| `SENT` | Lists your open items, and the last 200 that were completed |
| `READ item` | Lists that item |
| `ROLES` | Lists `role holder` |
| `TARGETS` | Lists `role minutes` for each role that has a target, in the order of their names |
| `ROSTER role` | Lists `shift person start end`, for the shifts that haven't ended |
| `GAPS hours [role]` | Lists `role start end`, for the next 1 to 8784 hours |
| `CATALOG` | Lists `kind name` |
| `WATCH` | `OK`. From then on, `* ITEM …` announces each item that comes into your inbox, offered or accepted, `* HANDOVER role count` a handover that's waiting for you, `* TAKEN …` each item that someone else's CONFIRM takes out of your inbox, `* SENT …` each item of yours that's accepted, taken over or completed, and `* CHASE …` each item that comes onto your chase list or gains a reason. They come between replies, beginning with all that's in your inbox, waiting in a handover or on your chase list now |
| `QUIT` | `OK`, and the connection closes |

An item's line is `item role status person sender sent-at need room [count goods] [BY time]`. Its status is `offered`, `accepted`, `uncovered` or `completed`.

A due time has to be after now and at most a week ahead, or it's `bad_due`. The minutes are 1 to 10080, and count from the sent-at that the line shows. A due time plays no part in whether a SEND is a `duplicate`. INBOX, UNCOVERED and CHASE list the soonest due first, and items with no due time last. Ties, and the other listings of items, go by item number.

A role may have a target, which is its standard response time. An item that's sent to it without `BY` or `WITHIN` is due that many minutes after its sent-at. That's a due time like any other, which the sender may move or remove. Setting, changing or removing a target leaves the items that are already open as they are.

An open item needs chasing while it has any of these reasons, which are given in this order and joined by commas:
- `late`: its due time has been reached.
- `uncovered`: it's on the uncovered list.
- `unanswered`: it's `offered`, and 15 minutes have passed since its sent-at. If half of the time from its sent-at to its due time, rounded down to a second, is shorter, that's the wait.

Notices that come together are in the order HANDOVER, ITEM, TAKEN, SENT, CHASE. `* TAKEN` and `* SENT` go by item number, and have the item's latest line. The other items come in INBOX's order. An item that leaves your inbox for any other reason brings no `* TAKEN`, and nor does one that was uncovered when it was confirmed. Losing a reason to chase brings no notice, but gaining it again does. An item isn't announced again while it stays in your inbox, or when you confirm it from a handover that was announced. But it is announced again when its due time changes while it's there.

| An open item's sender may send | Reply |
|-|-|
| `DUE item time`, `DUE item -` | `OK`. This sets, moves or removes its due time, and changes nothing else |

| The responsible person may send | Reply |
|-|-|
| `ACCEPT item` | `OK` |
| `COMPLETE item` | `OK`, if it has been accepted. This closes it |

| The role's holder may send | Reply |
|-|-|
| `HANDOVER role` | `OK n list`, and the n open items that were left with someone else or with nobody |
| `CONFIRM role list` | Takes over and accepts those that are still open, and lists them |

| A coordinator may send | Reply |
|-|-|
| `ROLE role`, `RETIRE role` | `OK`. A role can be retired once it has no open items and no shifts to come, and its target goes with it |
| `TARGET role minutes`, `TARGET role -` | `OK`. This sets, changes or removes the role's target, which is 1 to 10080 minutes |
| `SHIFT role person start end` | `OK shift`. Shifts may overlap, and each ends just before its `end` |
| `SWAP shift person shift person` | `OK`. Name who has each shift now, and they're exchanged |
| `CANCEL shift` | `OK` |
| `CATALOG ADD kind name`, `CATALOG REMOVE name` | `OK`. The kind is `room`, `stock` or `equipment` |

After `ERR not_saved`, `ERR maybe_saved` or a lost reply, send the request again. If the first took effect, the second is harmless, and may get a reason such as `duplicate ID`. The exceptions are a SEND whose item has been completed meanwhile, which SENT shows, and a change that another coordinator or device has since altered or undone, which would be made again.

The server closes the connection after a failed LOGIN or an unknown command. An empty line and a command in lower case both count as unknown. It sends `BYE reason` and closes if it's busy or stopping, a line is over 1,024 bytes or takes over 30 seconds to arrive, or a client is silent for 30 seconds before LOGIN or for 30 minutes after it. A watcher may stay silent between lines.

`ERR full` means one of these limits: 1,000 roles, 50,000 shifts (2,000 in a role), 20,000 catalog entries, or 10,000 open items (200 from a sender).

## What's proved and what's tested
Stet's compiler proves the claims that are written in the code, for every input. In short, these things are proved:
- Every open item is in the inbox of exactly one person, who is on duty, or else it's on the uncovered list.
- An item closes only when the person who is responsible for it has accepted and completed it. It changes hands only when the role's holder confirms a list that has it.
- The gaps and the chase lists are exact, and each check for a watcher's news finds what's new to them.
- Nobody acts without signing in, and only a coordinator changes the roles, the roster or the catalog.

The proofs begin once a request has been parsed, end at the text of the reply, and trust Stet's libraries. So it's only tested that requests are read correctly, that replies and notices arrive on time, that an OK survives a crash, and that the server is fast enough. The rest of this section has the detail, including each limit of the proofs.

### What's proved, in detail
Here "staff" means the people in TOKENS, a "watcher" is a connection that has sent WATCH, and a "look" is one check by the server for a watcher's news.

**Responsibility**
- At any moment, an open item is either on the uncovered list or in exactly one inbox, whose owner is on the staff and on duty in the item's role. INBOX and UNCOVERED reply with a line for every item on those lists.
- An item's line shows its true status, and the person who is responsible for it. If the item has a due time, the line ends with it.
- A role has a holder exactly when one of the staff has a shift under way in it. Of those people, it's the one whose shift began last, or in a tie, was added last.
- SEND succeeds exactly when the message is valid, new and within the limits, and any due time is within its bounds. The item is in the caller's name, and is offered to the holder, in whose inbox it is at once. It's uncovered only if nobody is on duty.

**Accepting, completing and handing over**
- An item becomes accepted only by its own ACCEPT, or by a CONFIRM of a list that has it. ACCEPT succeeds exactly when the caller is responsible for the item.
- Only COMPLETE closes an item. It succeeds exactly when the item has been accepted and the caller is responsible for it. A query, such as READ, saves nothing.
- HANDOVER succeeds exactly for the holder. It shows the list that CONFIRM will use, which has exactly the role's open items that aren't the holder's. Nothing joins that list later.
- The holder can confirm their latest list once. That the list is still there after other requests, such as a later SEND, is only tested.
- CONFIRM transfers every open item on the list and touches no other, and nothing else makes an item change hands. The reply lists exactly the items that moved, and each is then in the holder's inbox.

**Due times and chasing**
- An item gets the due time that its SEND gave. If SEND gave none, it's due by its role's target, and with no target it has no due time. Turning `BY` or `WITHIN` into a time is only tested.
- An open item's due time changes only by a DUE from its sender, and the item is completed with the one that it had.
- DUE succeeds exactly for an open item's sender, with a time that's within the bounds or with none, and changes nothing else.
- A person's chase list has exactly the open items that are late, uncovered or unanswered, each with just the reasons that hold: all such items for a coordinator, and for anyone else those that they sent or are responsible for. CHASE replies with a line for each.
- So an open item is on the lists of its sender and of every coordinator if it's overdue, uncovered, or still not accepted after 15 minutes.
- INBOX, UNCOVERED and CHASE list the soonest due first, then those with no due time, and ties by item number.
- Neither CHASE nor watching saves anything, so being chased never closes an item or changes who is responsible for it.

**Targets**
- An item that's sent to a role with a target begins with a due time, which is after now and at most a week ahead.
- A target changes only by a coordinator's TARGET for that role, or by their RETIRE, which always removes it.
- TARGET succeeds exactly for a coordinator and a role that exists. The role then has the target that was asked for, and no other target and no item has changed.

**The roster**
- Within the hours that were asked for, GAPS lists exactly the times when none of the staff has a shift, with the earliest first.
- SHIFT stores its shift, and drops or changes none that has yet to end. CANCEL removes its shift and no other. SWAP exchanges two people, changes nothing else, and never opens a gap. None of them makes a duplicate shift.
- The roster takes every valid SHIFT, CANCEL and SWAP that's within the limits. That a coordinator's request reaches the roster is only tested.
- A shift or an item is given only to one of the staff. Commands, queries and notices all go by the same list of staff. That it has just the names in TOKENS is only tested.

**Notices**
- A look announces an item in the watcher's inbox exactly when it's new to them or its due time has changed. It's new if the last look found it neither in their inbox nor in a handover. For an item from a handover, only a change since its CONFIRM counts.
- A look announces a handover exactly when it has an item that it didn't have at the last look.
- A look announces every reason on the watcher's chase list that the last look didn't find, and an item is chased again only for a new reason.
- An item is recorded as taken from a person exactly when it goes from their inbox to someone else, and that record lasts as long as the item is stored. A look announces `* TAKEN` for exactly the stored items that have been taken from the watcher since the last look. A connection's first WATCH begins with none, and a later one loses none. That WATCH is given the connection's last look is only tested.
- `* SENT` announces exactly those of the watcher's items that have got further since the last look. That this means accepted, taken over or completed, and that WATCH doesn't begin with old news of them, are only tested.
- WATCH begins with no item, handover or reason counted as announced. After each look, every item in the watcher's inbox has been announced, by itself or in a handover. While a role has a holder, each of its open items is in their inbox or waiting for them in a handover.
- The next look is set for at most a minute ahead, and no later than the next shift change or deadline that could bring news. That holds for the whole roster, though a look reads only the shifts around today. A rest after a long look is set for at most a quarter of a second.
- That the server does look then, and after a save, is only tested. So is a notice coming within a second.

**Access and storage**
- Requests are served only after the token library has accepted a token, and they run in its owner's name. No other code of ours reaches the store.
- Only someone on the list of coordinators changes the roles, the roster or the catalog.
- An open item's message never changes, and its role, room and goods all existed when it was sent. The item leaves the open ones only once it's accepted, and is then recorded as completed. The store also checks these on every change. That the record is kept afterwards is only tested.
- Commands, queries and notices all take their time from one clock, and each query and each look reads the saved data afresh.
- A query or a command that succeeds has the reply that was worked out for it, and a command has it only once it's saved.

### Where the proofs stop
- They take the libraries' word for how tables behave, how tokens are checked and that a finished save is on disk.
- They're about requests that finish, so one that "succeeds" above may still fail to be saved.
- No index, sum or conversion of ours can panic, but four `panic` calls and the libraries still could. That would end the connection and save nothing, or in one place in the store's library, end the server.
- They begin once a request has been parsed and the clock read, and end at the reply's text. Sending that reply to the client is only tested.
- Of an item's line they cover the first four words and the due time at its end, but not how a time is written. They cover that each gap, chased item and notice gets a line, but not what that line says, nor the words of SEND's reply.
- Three rules assume that the saved data is consistent (`State.is_valid`): that CONFIRM's items have all moved to the holder's inbox, that just those from an inbox are recorded as taken, and that a tie goes to the shift that was added last. It's proved that new data is consistent and that every change keeps it so, but data that's already on disk isn't checked.

### What's only tested
The tests check each of these, but no proof covers them.
- Everyone on the staff can sign in, since the server doesn't start with a token that LOGIN can't take.
- Shifts that are weeks away don't slow a look or wake anyone but a coordinator. A shift of over a day may be read from up to eight times its length away, and one of over 512 days always is. test/watchers.py times a year's roster with hundreds of watchers.
- The settings are read and requests are parsed correctly, the rest of the wording is right, and a refusal gives the right reason.
- The replies to ROLES, TARGETS, ROSTER, SENT and CATALOG are right, and so is the rest of what ROLE, RETIRE and CATALOG do.
- Notices and an item's reasons come in the right order, and a list has no item twice.
- A coordinator who watches 10,000 items doesn't hold up other clients.
- Data from before there were due times or targets opens, and so does a copy that's made after a clean stop. A second server can't use data that's in use.
- An OK survives a crash or a power failure, a repeated request is harmless, and clients who act at once don't interfere.
- Tokens, and the words of a refused request, reach neither the disk nor the log.
- The limits other than SEND's hold. test/largest.py runs the built server at all of the limits.

Replies and notices are also compared with a plain model on random histories, in which people leave and are put back, both directly and through the whole server on a simulated network.

Nothing can stop a coordinator from putting a patient's name in the catalog or using it for a role, and removing it doesn't erase it from the disk.

## The code
NOTES.md has the rules that must always hold, and the smaller ones that this page leaves out. To check a change, run `stet prove --thorough` and then `stet test --thorough --scripts`.

| In src/ | What it does |
|-|-|
| main, talk, staff | These start the server, serve each connection's requests and sign people in. |
| protocol, replies, rejection | These read requests and word replies. |
| commands, promises | The first carries out each request, and the second says what's proved of commands, by rule and by command. |
| state, items, names, context | These have the stored tables, the rules for changing them, and the types that other modules share. |
| scheduling, catalog | These keep the roles, the roster and the catalog. |
| coverage, roster, shift_index | These work out who is on duty. Only shift_index knows how today's shifts are found. |
| mailbox, handover, chase | These take an item from its sending to its completion, hand it over and chase it. |
| notices, progress, takings | These work out what to tell a watcher. |
| watching, pace | These send the notices, and decide how often to look for more. |

A module's tests are beside it, and src/model.tests has the plain model. src/scenes/ tests the whole server on a simulated network, with a file for each subject. The scripts in test/ run the built server, and the two folders there have data that older builds saved.

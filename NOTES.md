# Notes

## Rules that must always hold
Comments in the code refer to these by number.

1. Every open item has exactly one responsible person, who is on duty in its role and can sign in, or else it's on the uncovered list. It's never both.
2. An item stays open until the person responsible for it has accepted it and then completed it. Reading it or chasing it never closes it.
3. An item changes hands only when the incoming person confirms a handover list that has it, so being chased never changes who is responsible for it. Later arrivals are offered separately.
4. Everyone who counts as cover can sign in with their token, and the gaps that I'm shown are exactly the times when nobody who can sign in is on the roster.
5. Once the server has said OK, it doesn't forget, even if the power fails.
6. Nothing that staff type about a patient can be stored.
7. Nobody acts without signing in, and only a coordinator changes the roles, their targets, the roster or the catalog.
8. While I'm watching, every item in my inbox has been announced to me, by itself or in a handover, and I'm told of each item that someone takes out of it.
9. While an open item is late, uncovered or unanswered, it's on the chase list of its sender and of every coordinator, and each of them who is watching has been told of each reason.
10. Only the sender changes an open item's due time. A handover, a roster change, a restart or a TARGET never does.
11. An item that's sent to a role with a target always begins with a due time: the sender's, or else the target's.
12. Shifts that are weeks away don't make watching slow the server, and no notice is lost to gain that speed.

## Other rules
These are the ones that neither SPEC.md nor README.md gives.

### The roster
- One person may be on duty in several roles at once, and a swap may be between roles.
- A swap or a cancellation takes effect at once, even during the shift. Items don't move with it, and are uncovered until the new holder confirms them.
- A shift may begin in the past, but not end there. Shifts that have ended are deleted at the next SHIFT, so the roster isn't a record of who worked.
- SHIFT and SWAP refuse to put the same shift on the roster twice, as a `duplicate`.
- A leaver's shift stays stored. ROSTER lists it, it counts against the limits, and RETIRE is `in_use`. SHIFT and SWAP refuse a leaver with `no_such_person`, so their shifts are replaced by CANCEL and SHIFT.

### Items
- A sender can't take a message back, and it stays open even if they leave. So an item that's sent by mistake to a role with no shifts stays on the chase lists, and keeps the role `in_use`, until someone is given a shift and completes it.
- A sender can't have two open items with the same role and words. The second is refused as a `duplicate`.
- SEND is refused for its role, its catalog names, being a `duplicate`, `bad_due` and `full`, in that order. DUE is refused for `no_such_item` or `already_completed`, whoever asks, then `not_sender`, and then `bad_due`.
- Removing a catalog entry leaves the items that name it as they are.
- The wait before an item is `unanswered` counts from the sent-at that its line shows, and follows the due time as it is now. So moving the due time can bring that reason or take it away.

### Handovers
- A person's items are theirs whenever they're on duty in the role, with no confirmation, until someone else takes them over. That holds if they work on into another shift, come back for a later one, or are put back in TOKENS after leaving.
- When a short shift inside a longer one ends, the longer one's person is the holder again, and takes back any items by a handover.
- A role has one handover list at a time, so a new one makes the last `stale_list`. Asking again for an unchanged list gives the same number.

### Notices
- The server looks for a watcher's news at each save, shift change and deadline that concerns them, with these exceptions:
  - It doesn't look while it's still making the last look, or while their connection is held up.
  - A watcher with over 100 items to follow, counting stored ones that were taken from them, or a coordinator on a server with over 100 items and shifts, rests for up to a quarter of a second between looks. So a notice may come after the reply to a later request.
  - After the machine's clock is set, news of shifts and deadlines can be up to a minute late.
- Notices say what has changed between two looks, and not each thing that happened in between:
  - A change that was undone brings none. That covers an item that left the inbox and came back, a due time that was moved and moved back, and an item that stopped being uncovered or unanswered and became so again. An item that's late for a new due time always brings one.
  - An item that was confirmed from another device before its handover was announced gets `* ITEM`.
  - An item that was taken gets one `* TAKEN`, even if it was taken twice, had yet to be announced, or is the watcher's again, as its line then shows.
  - A completed item that has been forgotten, since 200 more of its sender's were completed, gets no `* TAKEN` or `* SENT`.
- Each WATCH starts afresh, even on the same connection, so it repeats all that's waiting or needs chasing. It doesn't lose a `* TAKEN` or a `* SENT` that the connection had yet to be told.

# Notes

## Rules that must always hold
1. Every open item has exactly one responsible person, who is on duty in its role and can sign in, or else it's on the uncovered list. It's never both.
2. An item stays open until the person responsible for it has accepted it and then completed it. Reading it never closes it.
3. An item changes hands only when the incoming person confirms a handover list that has it. Later arrivals are offered separately.
4. The gaps that I'm shown are exactly the times when nobody who can sign in is on the roster.
5. Once the server has said OK, it doesn't forget, even if the power fails.
6. Nothing that staff type about a patient can be stored.
7. Nobody acts without signing in, and only a coordinator changes the roles, the roster or the catalog.
8. While I'm watching, every item in my inbox has been announced to me, by itself or in a handover.
9. While an open item is late, uncovered or unanswered, it's on the chase list of its sender and of every coordinator, and each of them who is watching has been told of each reason.
10. Being chased never closes an item, or changes who is responsible for it.
11. Only the sender changes a due time. Handovers, roster changes and restarts leave it as it is. So does TARGET: a target applies when an item is sent, and never to one that's already open.
12. An item that's sent to a role with a target always begins with a due time: the sender's, or else the target's.
13. Only a coordinator sets, changes or removes a target.
14. Everyone who counts as cover can sign in with their token.
15. Shifts that are weeks away don't make watching slow the server, and no notice is lost to gain that speed.
16. While I'm watching, I'm told of each item that someone takes out of my inbox.

## Other rules
- The person whose shift began last holds the role, and of two shifts that begin at the same moment, it's the one that was added last. The outgoing person may still finish their own items.
- An unconfirmed item is uncovered once its owner goes off duty.
- A message has no free text. It's a fixed verb, a count, and names from the catalog.
- A sender can't take a message back.
- SEND is refused for its role, its catalog names, being a `duplicate`, `bad_due` and `full`, in that order. DUE is refused for `no_such_item` or `already_completed`, whoever asks, then `not_sender`, and then `bad_due`.
- The wait before an item is `unanswered` counts from the sent-at that its line shows, and follows the due time as it is now. So moving the due time can bring that reason or take it away.
- Only coordinators change the roster, even for a swap that both people have agreed to.
- There's no limit on one person's connections.
- When a short shift inside a longer one ends, the longer one's person is the holder again, and takes back any items by a handover.
- A person who works on into another shift in the same role keeps their items. If nobody took their items over while they were away, those are theirs again when they come back on duty, with no confirmation.
- Each WATCH starts afresh, even on the same connection, so it repeats all that's waiting or needs chasing. It doesn't lose a `* TAKEN` or a `* SENT` that the connection had yet to be told.
- Notices say what has changed since the server last looked for that watcher. It looks at each save, shift change and deadline that concerns them, unless it's still making or resting from the last look, their connection is held up or the clock jumps. So an item that left the inbox and came back between two looks isn't announced again, and one that was confirmed from another device before its handover was announced gets `* ITEM`.
- In the same way, a due time that's moved and moved back between two looks brings no notice, and nor does an item that stops being uncovered or unanswered and becomes so again. An item that's late for a new due time always brings one.
- A watcher with over 100 items to follow, counting stored ones that were taken from them, or a coordinator on a server with over 100 items and shifts, rests for up to a quarter of a second between looks. So a notice may come after the reply to a later request.
- A completed item that's forgotten before the server looks, since 200 more of its sender's were completed, gets no `* TAKEN` or `* SENT`.
- `* TAKEN` comes even for an item that was taken before it could be announced, or that's the watcher's again by the next look, as its line then shows. One that's taken twice between two looks brings one notice.
- After the machine's clock is set, a watcher's news of shifts and deadlines can be up to a minute late.
- A handover list is fixed when the holder asks for it. A role has one list at a time, so a new one makes the last `stale_list`. Asking again for an unchanged list gives the same number.
- A swap or a cancellation takes effect at once, even during the shift. Items don't move with it, and are uncovered until the new holder confirms them.
- One person may be on duty in several roles at once, and a swap may be between roles.
- A shift may begin in the past, but not end there. Shifts that have ended are deleted at the next SHIFT, so the roster isn't a record of who worked.
- A sender can't have two open items with the same role and words, and a roster can't be given the same shift twice, by SHIFT or by SWAP. Each is refused as a `duplicate`.
- Removing a catalog entry leaves the items that name it as they are.
- Everyone who can sign in may read any item and any roster.
- A leaver's shift stays stored. ROSTER lists it, CANCEL removes it, it counts against the limits, and RETIRE is `in_use`. The items that a leaver sent stay open.
- When a leaver is put back in TOKENS, their shifts count again, and any items that nobody took over are theirs again.
- SHIFT and SWAP refuse someone who isn't in TOKENS, with `no_such_person`. So a leaver's shifts are replaced by CANCEL and SHIFT.
- Who is on duty follows the machine's clock.

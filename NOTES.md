# Notes

## Questions about the spec
None is open.

## Rules that must always hold
1. No cleared route takes a dog into a space where one of its foes is, or is cleared to go, whether that foe is in its own group or not.
2. No cleared route takes a dog into a space that would then be over its capacity, counting every member of each group.
3. A handler is never cleared to leave a yard understaffed, or to make it so by leading a group in, whichever of the other cleared moves happen first.
4. A report of where dogs really are always gets accepted, for all of them at once. It cancels the clearances that it makes unsafe, and no safe one.
5. If there's a clear route, the handler gets it. If there isn't, they're told what must move first.
6. Every handheld shows the same positions and routes as the server.
7. What the server has confirmed as saved is still there after a crash.
8. A report changes only what it says. So a rename moves nobody and leaves as many dogs boarded, and foes stay foes, through any series of renames, until someone says otherwise.
9. A cleared route follows the gates, and leaves out no space on its way.
10. A client who hasn't signed in can't see or change the board.
11. A report and its cancellations don't wait for the disk, and nor do `PING` and `HELLO`. With the memory that README.md asks for, neither a dead old connection nor a long refusal keeps a handler from reporting a dog or hearing a cancellation. The only exceptions are the waits that README.md names, and the wait for a large board (below).
12. Only a sign-in with a handler's own token replaces their connection, and it cancels no route. After it, nothing from the old connection changes the board.
13. A command that was carried out is never answered with `ERR`, and one that's refused changes nothing.
14. A clearance never goes on after its handler reports passing a gate with a dog that it doesn't cover.

## Other rules

### Routes
- A clearance frees each space when the handler reports the next. It doesn't expire, and outlasts a lost connection or a restart.
- Handlers don't count toward a capacity, and a group may leave a space that's too small for it.
- Foes that a report has put together can be cleared to leave separately, by routes that don't meet.
- If every route is blocked, the handler is told about the one that needs the fewest moves, added up space by space. The request isn't queued, so they ask again.

### Yards
- A yard is understaffed when it has more dogs than its handlers may watch. So the only handler in a yard can take two dogs home together, but can't take just one of them until someone else has come.
- Going through a yard counts as leaving it, so an understaffed one can't be gone through. It can be gone to, except by a group that has extra dogs there.
- A handler who is cleared to leave a yard, or hasn't yet arrived, doesn't count toward its staff. One whose handheld is off still counts, until someone reports them elsewhere.

### Reports
- There are no roles. Anyone who has signed in may send any report, and cancel any clearance.
- A handler may skip or repeat a gate's report, and needs no clearance to send one.
- A `PASSED` whose list has an empty name, `-` or any other bad name is refused whole.
- A dog that's reported apart from its handler ends their whole clearance, even if it's further along the route. `STAFF` moves only the handler.
- A pair is forgotten only at `ALLOW`, so those of dogs that have gone home count toward the limit. A dog that comes back is solo again.
- A pair that a dog's new name already has isn't sent again, or counted again toward the limit.
- A resent `RENAME` can get `ERR` while the first is still unsaved.

### Connections
- Two tokens with the same name are one handler, so a sign-in with either replaces the other's connection.
- A handheld's lines aren't read while it isn't taking what the server sends.
- A replaced connection is still sent updates while its last replies wait for the disk. Its lines that weren't carried out get no replies of their own.
- If memory is short, a handheld that needs a large board waits for it, as it may for the 2 s that a replaced connection has to finish one. It may then get `ERR try_later`, or be cut off if it stops reading. Before that `ERR`, it gets the replies that it's owed, without their updates. If it has had `OK name`, it has still replaced the older connection.

### Restarts
- A handler starts outside. One who is removed from `TOKENS` leaves the board at the next start.
- If the site file is edited, the next start drops any route that's no longer possible or safe, and puts a handler whose space has gone outside. It refuses to start if a dog's space has gone.
- After a crash, a route that an unsaved report had canceled is shown again, until a handheld resends that report.

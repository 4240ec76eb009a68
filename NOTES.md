# Notes

## Questions about the spec
None is open. The owner has settled these:
- A yard is understaffed when it has more dogs than its handlers may watch. So the only handler in a yard can take two dogs home together, but can't take just one of them until someone else has come.
- There are no roles. Anyone who has signed in may report on any dog or handler, cancel any clearance, and say which dogs must stay apart.
- A report of an unknown dog checks it in as solo, and dogs have no limit. So a misspelled name adds a dog, which `HOME` removes.
- Clearances outlast a restart, and the handheld resends a report that got `OK unsaved`. After a crash, a route that such a report canceled is shown again until then.
- A `PASSED` with an unknown or wrong gate is refused, and cancels nothing.
- A pair of foes is forgotten only at `ALLOW`, so the pairs of dogs that have gone home count toward the limit of 10,000.
- A large real site has 50 handlers on routes of 20 gates. The limits and times in README.md will do.
- A replaced connection has 2 s to finish a large board, and the new one may have to wait that long for the memory.
- If a dog's new name still has pairs from a dog that has gone home, the rename is accepted, and those pairs apply to it. It cancels the clearances that they make unsafe, whether they're the dog's own or a foe's.
- A resent `RENAME` is a new command. So it can act twice, or get `ERR` while the first is still unsaved.
- A mistyped `--data` starts an empty board.

## Rules that must always hold
1. No cleared route takes a dog into a space where a dog that it must stay apart from is, or is cleared to go, whether that foe is in its own group or not.
2. No cleared route takes a dog into a space that would then be over its capacity, counting every member of each group.
3. A handler is never cleared to leave a yard understaffed, whichever of the other cleared moves happen first.
4. A report of where a dog really is always gets accepted. It cancels the clearances that it makes unsafe, and no safe one.
5. If there's a clear route, the handler gets it. If there isn't, they're told what must move first.
6. Every handheld shows the same positions and routes as the server.
7. What the server has confirmed as saved is still there after a crash.
8. A report changes only what it says. Foes stay foes until someone says otherwise.
9. A cleared route follows the gates, and leaves out no space on its way.
10. A client who hasn't signed in can't see or change the board.
11. A report and its cancellations don't wait for the disk, and nor do `PING` and `HELLO`. README.md names the waits that remain.
12. Once a handler has signed in again, nothing from their old connection changes the board.
13. Only a sign-in with a handler's own token replaces their connection, and it cancels no route.
14. A command that was carried out is never answered with `ERR`.
15. Leading a group along its cleared route never makes a yard understaffed, whichever cleared moves happen first.
16. A gate's report of several dogs is accepted for all of them at once.
17. A rename moves no dog or handler, and leaves as many dogs boarded as before.
18. A refused rename changes nothing.
19. A clearance never goes on after its handler reports passing a gate with a dog that it doesn't cover.
20. No series of renames makes a dog lose a foe.
21. With the memory that README.md asks for, neither a slow disk, a dead old connection nor a long refusal keeps a handler from reporting a dog or hearing a cancellation, apart from the limit on owed replies and the wait for a large board (below).

## Other rules
- A clearance holds all that's left of its route, and frees each space when the handler reports the next. It doesn't expire, and outlasts a lost connection or a restart.
- A route may go through a passage or a yard, but never through a kennel. Going through a yard counts as leaving it, so an understaffed one can't be gone through. It can be gone to, except by a group that has extra dogs there.
- A handler who is cleared to leave a yard, or hasn't yet arrived, doesn't count toward its staff. One whose handheld is off still counts, until someone reports them elsewhere.
- Handlers don't count toward a capacity.
- Foes that a report has put together can be cleared to leave separately, by routes that don't meet.
- If every route is blocked, the handler is told about the one that needs the fewest moves, added up space by space. The request isn't queued, so they ask again.
- If a report leaves only one of two clearances safe, the older one goes on.
- A handler may skip or repeat a gate's report, and needs no clearance to send one. If its gate doesn't open on its space, it's refused, since it doesn't say where they are.
- A `PASSED` whose list has an empty name, `-` or any other bad name is refused whole, and moves nobody. Its list has no limit but the 512 bytes of a line, which hold at least 13 dogs.
- A group may leave a space that's too small for it.
- A dog that's reported apart from its handler ends their whole clearance, even if it's further along the route. `STAFF` moves only the handler.
- A report is refused if it names a space that isn't in the site.
- A pair of foes is remembered after a dog goes home, until `ALLOW`. A dog that comes back is solo again.
- A renamed dog stays solo or social, and keeps its foes and its clearance, which is as old as it was. The old name's pairs stay listed too.
- A pair that a dog's new name already has isn't sent again, or counted again toward the limit.
- A handheld's lines aren't read while it's owed 256 replies, or 64 KB of them, or while it isn't taking what the server sends.
- A replaced connection is still sent updates while its last replies wait for the disk. Its lines that weren't carried out get no replies of their own.
- Two tokens with the same name are one handler, so a sign-in with either replaces the other's connection.
- If memory is short, a handheld that needs a large board waits for it, and may get `ERR try_later`, or be cut off if it stops reading. Before that `ERR`, it gets the replies that it's owed, without their updates. If it has had `OK name`, it has still replaced the older connection.
- A handler starts outside. One who is removed from `TOKENS` leaves the board at the next start.
- If the site file is edited, the next start drops any route that's no longer possible or safe, and puts a handler whose space has gone outside. It refuses to start if a dog's space has gone.
- A shutdown gives the disk 5 s to save the latest changes. If it can't, the server says so and exits with 1.

# Notes

## Open questions about the spec
- **What is "understaffed"?** The spec gives no measure. Each yard has a number of dogs that one handler may watch, and it's understaffed when it has more dogs than its handlers may. So the only handler in a yard can't take one of two dogs home until someone else has come.
- **Who may do what?** The spec names no roles. Anyone who has signed in may report on any dog or handler, cancel any clearance, and say which dogs must stay apart.
- **Is a report of a dog that nobody checked in accepted?** Yes. It joins the board, and is kept from every other dog until someone says that it may mix. So a misspelled name adds a dog, which `HOME` removes.

## Rules that must always hold
1. No cleared route takes a dog into a space where a dog that it must stay apart from is, or is cleared to go.
2. No cleared route takes a dog into a space that would then be over its capacity.
3. A handler is never cleared to leave a yard understaffed, whichever of the other cleared moves happen first.
4. A report of where a dog really is always gets accepted. It cancels the clearances that it makes unsafe, and no safe one.
5. If there's a clear route, the handler gets it. If there isn't, they're told what must move first.
6. Every handheld shows the same positions and routes as the server.
7. What the server has confirmed as saved is still there after a crash.

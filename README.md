# Kennel Yard Traffic Board

A TCP server that mirrors where every boarded dog is, and clears handlers' routes so that dogs who must stay apart never share a passage. A handler asks for a move, and gets the shortest clear route or is told what must move first. Every handheld is sent each change as it happens.

## Running it

    stet build
    export ANN=$(openssl rand -hex 16) BEN=$(openssl rand -hex 16)
    TOKENS=ann:$ANN,ben:$BEN tmp/main --listen 127.0.0.1:7000 --site site.json --data data

`TOKENS` lists the handlers. The connection isn't encrypted, so use a network that you trust.

[site.json](site.json) is an example of a site. Each kennel, passage and yard has a capacity in dogs, and a yard also says how many dogs one handler may watch. A gate joins two spaces. Every site also has the space `outside`, which has no gates, for a handler who is off duty or a dog that got out. A name is 1 to 32 of `a-z`, `0-9` and `-`, and doesn't begin with `-`.

Connect with any line-based client, and send `HELLO` and Ann's token. After the board, a session looks like this, where `>` marks what she sends:

    > DOG rex k1
    DOG rex k1 solo
    OK
    > DOG bo hall
    DOG bo hall solo
    OK
    > STAFF ann k1
    STAFF ann k1
    OK
    > MOVE rex meadow
    FIRST hall foe_inside bo
    ERR blocked
    > DOG bo k2
    DOG bo k2 solo
    OK
    > MOVE rex meadow
    ROUTE ann rex k1 k1-door hall fire-door lobby green-gate meadow
    OK
    > PASSED k1-door hall rex
    DOG rex hall solo
    STAFF ann hall
    ROUTE ann rex hall fire-door lobby green-gate meadow
    OK
    > DOG bo lobby
    CANCELED ann blocked lobby foe_inside bo
    DOG bo lobby solo
    OK

Dogs that get along can be walked together. Here Rex is in k1 with Ann, Bo is in k2, and both are social. She gathers them in the hall, and then takes them out:

    > MOVE rex hall
    ROUTE ann rex k1 k1-door hall
    OK
    > PASSED k1-door hall rex
    ARRIVED ann
    DOG rex hall social
    STAFF ann hall
    OK
    > MOVE - k2
    ROUTE ann - hall k2-door k2
    OK
    > PASSED k2-door k2 -
    ARRIVED ann
    STAFF ann k2
    OK
    > MOVE bo hall
    ROUTE ann bo k2 k2-door hall
    OK
    > PASSED k2-door hall bo
    ARRIVED ann
    DOG bo hall social
    STAFF ann hall
    OK
    > MOVE rex,bo meadow
    ROUTE ann rex,bo hall fire-door lobby green-gate meadow
    OK
    > PASSED fire-door lobby rex,bo
    DOG rex lobby social
    DOG bo lobby social
    STAFF ann lobby
    ROUTE ann rex,bo lobby green-gate meadow
    OK

## The protocol

Each message is one line of words. Below, `dogs` is one name, several joined by commas, or `-` for none.

| Command | Meaning |
|-|-|
| `HELLO token` | Signs in, and has to come first. The reply is `OK name`, and then the board. It replaces that handler's older connection. |
| `MOVE dogs space` | Asks to take up to four dogs from the space that you're all in. |
| `PASSED gate space dogs` | Reports that you've gone through a gate into that space, with those dogs. They may be in any order, and as many as fit on the line. If one isn't in your clearance, that ends the clearance. |
| `DOG dog space`, `STAFF handler space` | Reports where a dog or a handler really is. A new dog is checked in. |
| `CANCEL handler` | Cancels that handler's clearance. |
| `HOME dog` | Checks a dog out. |
| `RENAME dog name` | Corrects a boarded dog's name. |
| `SOLO dog`, `SOCIAL dog` | A solo dog is kept from all others, and a social one only from its foes. A new dog is solo. |
| `APART dog dog`, `ALLOW dog dog` | Makes two boarded dogs foes, or undoes that. |
| `PING` | Checks that the connection is alive. |

Each command is carried out as it arrives, so a handheld needn't wait between them. Each gets one reply, in order, and after any updates that it caused:
- `OK` means that it was carried out and saved.
- `OK unsaved` means that it was carried out, but the disk is slow or failing. The server keeps trying to save it, and it's lost if the server stops before then.
- `ERR word` means that nothing changed. [src/refusal.stet](src/refusal.stet) lists the words. `ERR unknown`, `ERR sign_in`, `ERR replaced`, `ERR try_later` and `ERR too_long` (over 512 bytes) close the connection.

Before `ERR blocked` comes a line for each thing that must move:

| Line | Meaning |
|-|-|
| `FIRST space foe_inside dog` | That dog has to leave the space. |
| `FIRST space foe_coming dog` | That dog is cleared into the space, and has to be out of it again. |
| `FIRST space full n dog…` | Any n of those dogs have to be out of the space. |
| `FIRST yard understaffed n` | n more handlers have to come and stay. |

They're in the order of the route, and stop after the line that brings them to 65,536 bytes or more, counting line ends. So a handler who has moved all of those may be told of more.

**A group** of two to four dogs gets one clearance. A foe of any member blocks it, and every member counts toward capacity.
- It gets `ERR too_many` if there are more than four, `ERR same_dog` if one is repeated, and `ERR foes` if two are foes or one is solo.
- Its route never enters a space whose capacity is less than the group. If there's no other way, it gets `ERR too_narrow`.
- Its *extra dogs* in a yard are those beyond the number that one handler may watch there. If it has any, it's cleared into or through that yard only if the handlers who stay can watch those and all the other dogs that stay. They never keep it from leaving the yard where it is.
- For everyone else's route, its extra dogs count as staying in each yard on what's left of its route, including the first and the last.

**A renamed dog** keeps its place, its foes and its clearance, and stays solo or social. Handhelds get `HOME` for the old name, `DOG` for the new one, an `APART` for each added pair, and then the `ROUTE` if the dog is being led.
- It gets `ERR no_such_dog` if the dog isn't boarded, `ERR name_taken` if a boarded dog has the new name, even the dog itself, `ERR foes` if its present name is paired with the new one, and `ERR too_many` if there would be more than 10,000 pairs. The first that applies is sent.
- So a dog can't take the name of one of its own foes, even one who has gone home. `ALLOW` for the two names lifts that limit.
- The old name's pairs stay listed, as after `HOME`. A `DOG` or `PASSED` with the old name checks in a new dog.
- If the new name still has pairs from a dog that has gone home, they apply to this dog. Any clearance that they make unsafe is canceled, and those `CANCELED` lines come first.

Updates go to every handheld, at any time:

| Update | Meaning |
|-|-|
| `BOARD` … `READY` | Forget everything, and show what's between these. It's sent after signing in, and to a handheld that has fallen far behind. |
| `SPACE name kind capacity [dogs-per-handler]`, `GATE name space space` | The map. |
| `DOG dog space solo`, `DOG dog space social`, `HOME dog`, `STAFF handler space` | Where everyone is. |
| `APART dog dog`, `ALLOW dog dog` | A pair of foes was added or removed. |
| `ROUTE handler dogs space gate space …` | A clearance, or what's left of one. Its dogs are in the request's order. |
| `ARRIVED handler` | That route is finished. |
| `CANCELED handler why` | Stop. The reason is `off_route`, `separated` (from any of the dogs), `foes` (two of them must now stay apart), `joined` (by another dog), `by handler`, or `blocked` and the words of a `FIRST` line, without a full space's dogs. |

**A handler who picks up a dog has to ask again.** If their own `PASSED` lists a dog that's outside their clearance, they get `joined` even with no foe ahead, since nothing holds the route for that dog. `separated`, `ARRIVED` and `off_route` take precedence over `joined`, and `joined` over `blocked`.

**A handler is cleared only while their handheld is connected and shows their route.** A handheld that's cut off can't hear a cancellation, so it should `PING` every few seconds, and tell its handler to stop if there's no reply. After it reconnects, it should send any report that's still true and had no reply, or had `OK unsaved`.

**A handler has one connection at a time, and the latest sign-in wins.** Once it has had `OK name`, nothing more from their older connections is carried out, even if it has already arrived. What they had carried out stands, and the handler keeps their route. The old connection gets the replies to those commands, then `ERR replaced`, and is closed. If it isn't reading, it's closed within about a minute, since the server gives up on a handheld that takes nothing for 60 s. One that's partway through a large board (over about 3,000 lines) has only 2 s to take the rest, since the new connection may need that memory. And one that's replaced a second time has only 2 s more to finish, so that dead connections can't pile up.
- A handheld that gets `ERR replaced` shouldn't sign in again by itself, or two devices would keep replacing each other.
- A second device, such as a desk screen, needs a name of its own in `TOKENS`.
- The server goes by the order of arrival. So one handler's late report can still overwrite another's newer one. A late `HELLO` counts as the latest too, so a handheld should wait for `OK name` before it reports.

The limits are 2,000 spaces, of which 200 may be passages or yards, 5,000 gates, 200 handlers and 10,000 pairs of foes. Dogs have no limit, since a report of one is always accepted. At all of the limits at once, with 1,000 dogs and every handler leading one to four of them on a route of 200 gates, a report takes up to about 0.3 s. Reports take turns, so if all 200 handlers then report at once, a cancellation can be 50 s late. With 50 handlers on routes of 20 gates, that's 0.15 s.

Give the server 2 MB of memory for each handler who connects, and at least 48 MB. That has room for three connections each, so a handler who loses their link can sign in again at once, even if everyone else does too. If they all do so several times within 2 s, a sign-in can get `ERR try_later` for that long. It can also get that after `OK name`, if many links were lost partway through a large board. Either way, the handheld should try again.

**No command, update or sign-in waits for the data folder,** since the board is saved on a thread of its own. These waits for a slow disk remain:
- A change's reply waits up to 1 s to say whether it was saved, and later replies on that connection, even to `PING`, come after it. A handheld that's owed 256 replies, or 64 KB of them, has no more lines read until it has had them.
- A start reads the data before it listens. A shutdown gives the latest changes 5 s to be saved, but a call that's stuck in the disk can delay the exit further.
- The log goes to standard error. If that's a file on a slow disk, a warning from Stet's runtime or libraries holds up every handheld until it's written, so send the log to a pipe or a socket. Keep the program itself and any swap off such a disk too.

Data from the version without groups opens as it is. That version can't open it again afterward, so keep a copy if you may need to go back.

## What's proved

The proofs cover how the server works out the new board after a command. That it then keeps that board, saves it and sends the right updates, including `CANCELED`, is only tested.

**Routes.** These hold for every board that the server can have, including one that it has read back after a restart:
- No cleared route goes into a space where a foe of any of its dogs is, or is cleared to go, and no group has two foes in it. A solo dog counts as every dog's foe.
- No cleared route takes a dog into a space that would be over capacity, counting every dog that's there or is cleared into it.
- Every yard that a cleared route leaves has enough handlers staying for the dogs that stay. So no dog is left alone there.
- A yard has enough handlers after a cleared handler leaves it or brings in extra dogs, whichever of the other cleared moves happen first.
- A route starts where its handler and dogs are, has four dogs at most, follows the gates, and cuts through no kennel. No handler or dog has two routes.
- The route that the server finds for a `MOVE` is refused only if it would break one of these rules. That it finds a clear one whenever there is one is only tested, and so are a refusal's `FIRST` and `ERR` lines.

**Reports.** A report is any command but `HELLO`, `PING`, `MOVE` and `CANCEL`.
- A `DOG` or `PASSED` line that names a dog and a real space is accepted, and puts the dog there, whatever that breaks. The dog may be new. A `PASSED` does that for its sender and every dog in its list at once. Its gate has to open on that space, and the sender has to be on the roster.
- After an accepted `PASSED`, its sender has no clearance that leaves out a dog in its list.

The next four rules assume that the line was read correctly, so that `SOLO` isn't taken for `SOCIAL`, say. That's only tested.
- A report is refused only if it's about an unknown dog, handler or pair, pairs a dog with itself, gives a dog a name that's taken or that it's paired with, or would go over the limit on pairs.
- It changes just what it says. So two boarded foes stay foes until `SOCIAL` names one of them or `ALLOW` names both, and a new dog is everyone's foe.
- It ends a clearance only if the handler has arrived, left the route, been parted from a dog or brought another through a gate, if two of its dogs are now foes, or if it's no longer safe beside the older clearances that go on. Every other clearance keeps what's left of its route.
- The reason that's recorded for an ending is true. Which obstacle a `blocked` one names is only tested.

**Renaming.** A `RENAME` is a report too.
- It moves no dog or handler, leaves each dog solo or social as it was, and leaves as many boarded as before. One that's refused changes nothing.
- Two dogs that were paired are still paired under the names that they now have, even if one has gone home. So no series of renames makes a dog lose a foe.
- Every clearance goes on, with the same route, order of dogs and age, unless the new name was already paired with a boarded dog that wasn't this dog's foe.

**Other commands.** A `MOVE` that's accepted adds one clearance, for that handler and space, and just those dogs in that order. `CANCEL` removes the named handler's if they have one. Neither changes anything else on the board.

**Panics.** After signing in, no line but a `MOVE` can cause a panic while it's parsed, carried out and turned into updates, and nor can writing out the whole board. That leaves out the search for a route, and the code that answers `PING`, shares the board, sends it and saves it.

**Signing in.** A connection doesn't read or change the board until its token has been accepted, and then sends commands only in the name of that token's owner. Checking the token is a library's job.
- A sign-in replaces all of that handler's earlier ones and nobody else's, and changes nothing on the board. That it does so before `OK name` is sent, and that the old connection is closed, are only tested.
- A command from a replaced connection changes nothing, and nor does one that's refused.
- A connection gets the replies that it's owed before `ERR replaced`, `ERR try_later` or `ERR too_long`. The proof shows only that none is left waiting at the end, unless a write has failed. That the right replies are sent, and sent first, is only tested.

**The disk.** The code that serves handhelds never calls the store, and uses no file but the log and standard output. That it runs on another thread than the saving is only tested.

The proofs take the site as it was read, and the positions that staff have reported. They assume that Stet's libraries keep their own claims, and that memory doesn't run out.

## What's only tested

- On random days, with and without groups, at the example site and at random small ones:
  - against a ledger of what staff said, that each line is parsed as the right report, and that handhelds show the map, the positions and the foes
  - against a model that tries every order in which handlers could walk, that the shortest clear route is found whenever there is one, and that the updates add up to the server's board
  - that the `FIRST` lines are exactly what blocks a route that needs the fewest moves, and that doing as they say unblocks it
  - that a saved board reads back the same
- On crowded routes of random sizes, that a long refusal has the model's lines up to the limit.
- By examples: the order of a rename's updates and of its refusals, the obstacle in a `CANCELED` line, bad commands, bad or edited site files, opening data that was saved before there were groups, and choosing the longest possible route.
- On a simulated network and disk: signing in, signing in again while commands are held up or waiting their turn, twenty sign-ins at once, handlers who work at once and all see the same board, a handheld that stops reading, that a slow sync or a failing disk holds up no report and no shutdown, and that what got `OK` survives a crash.
- With the built server: all of the limits at once, with single dogs, with groups of four and with a rename, and that a report gets through while slow handhelds use up the connections and the spare memory. While memory is short, a report still gets its `OK`, and a handler's old connections don't lock them out.
- With the built server and no more memory than is asked for above: that 16, 50 or 200 handlers who keep losing their links can sign in again within 5 s, and that the longest refusals, even 100 at once, leave their connections open.
- With the built server, if `strace` is installed: that a slow write, or any other slow call on the data files, holds up no cancellation, `PING` or `HELLO`. Also that the largest board works in 48 MB with slow writes, lost links and a long refusal at once.

Nothing tests what happens when the board itself nearly fills the memory. A command can then end its connection with no reply.

## The code

In src/, `site` is the building and `facts` is what staff have reported. `board` holds the `clearance`s. `routes` proposes a route, `commands` carries out a line, and `updates` writes the lines that go out. `live` shares the board among connections and has it written to `saved` on another thread, and `talk` handles one connection.

The claims use the definitions in `safety` (the rules for routes), `reports` (what a report does to the facts), `renewal` (what it does to the clearances) and `renaming` (why a rename keeps them), none of which runs.

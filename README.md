# Kennel Yard Traffic Board

This is a TCP server for a boarding kennel. It knows where every dog is, and it makes sure that dogs who must stay apart are never sent into the same passage or yard. Handlers carry handhelds, on which they ask to move dogs and report each gate that they pass. The server gives them the shortest clear route, or tells them what must move first, and it sends every change to every handheld.

This page uses a few words in a special way:
- A **space** is a kennel, a passage or a yard, and a **gate** joins two spaces.
- Two dogs are **foes** if they must stay apart. A **solo** dog is every other dog's foe, and a new dog is solo until someone says otherwise. A **social** dog may mix with other social dogs, unless staff have listed the two as a **pair** of foes.
- A **clearance** is permission for one handler to walk one route, alone or with up to four dogs. It holds what's left of that route until the handler arrives or it's canceled.
- A **report** tells the server a fact, such as where a dog really is. It cancels any clearance that it makes unsafe.
- The **board** is all that the server knows: the map, the positions, the pairs and the clearances.

## Trying it

Run these lines in bash. They start a server on the example site, and sign in as a handler called Ann.

    stet build
    ANN=$(openssl rand -hex 16)
    TOKENS=ann:$ANN tmp/main --listen 127.0.0.1:7000 --site site.json --data "$(mktemp -d)" &
    sleep 2
    exec 3<>/dev/tcp/127.0.0.1/7000
    send() { echo "$*" >&3; while read -r -t 1 line <&3; do echo "$line"; done; }
    send HELLO $ANN

The server answers `OK ann`, and sends the board. Now Ann wants to take Rex to the meadow, but Bo is in the way:

    $ send DOG rex k1
    DOG rex k1 solo
    OK
    $ send DOG bo hall
    DOG bo hall solo
    OK
    $ send STAFF ann k1
    STAFF ann k1
    OK
    $ send MOVE rex meadow
    FIRST hall foe_inside bo
    ERR blocked

Once Bo is in his kennel, she's cleared and sets off. When he turns up ahead of her, she's told to stop:

    $ send DOG bo k2
    DOG bo k2 solo
    OK
    $ send MOVE rex meadow
    ROUTE ann rex k1 k1-door hall fire-door lobby green-gate meadow
    OK
    $ send PASSED k1-door hall rex
    DOG rex hall solo
    STAFF ann hall
    ROUTE ann rex hall fire-door lobby green-gate meadow
    OK
    $ send DOG bo lobby
    CANCELED ann blocked lobby foe_inside bo
    DOG bo lobby solo
    OK

Stop the server with `kill $!`.

## For an operator

| Setting | Meaning |
|-|-|
| `--listen HOST:PORT` | Handhelds connect here. The connection isn't encrypted, so use a network that you trust. |
| `--site FILE` | This file lists the spaces and gates. |
| `--data FOLDER` | The board is saved here, or in `data` by default. A missing folder is created, so **a mistyped `--data` starts an empty board.** |
| `DATA_THERE=1` | This variable prevents that, by refusing to start without saved data. Set it after the first run. |
| `TOKENS=name:token,…` | This variable lists the handlers and their secret tokens. A second device, such as a desk screen, needs a name of its own. |

[site.json](site.json) is an example of a site. Each space has a capacity in dogs, and a yard also says how many dogs one handler may watch. Every site also has the space `outside`, which has no gates, for a handler who is off duty or a dog that got out. Any name is 1 to 32 of `a-z`, `0-9` and `-`, and doesn't begin with `-`.

A site may have 2,000 spaces, of which 200 may be passages or yards, 5,000 gates, 200 handlers and 10,000 pairs. Dogs have no limit, since a report of one is always accepted.

**Give the server 2 MB of memory for each handler who connects, and at least 48 MB.** Send its log, which goes to standard error, to a pipe or a socket. Stop it with SIGTERM or SIGINT.

| Exit code | Meaning |
|-|-|
| 0 | It shut down with everything saved. |
| 1 | It couldn't listen, couldn't save the latest changes at a shutdown, or failed in some other way. |
| 2 | A setting or the site file is wrong, or `DATA_THERE=1` found no data. |
| 3 | Another server is using the data folder. |
| 4 | The data is damaged. |
| 101, 102, 143 | Stet's runtime ended it, after a panic (101), for lack of memory (102), or because a shutdown interrupted a write (143). |

## For a handheld's programmer

Each message is one line of words. A command may have 512 bytes, not counting its LF or CR LF. Below, `dogs` is one name, several joined by commas, or `-` for none.

### Commands

Every command but the first four is a report.

| Command | What it does |
|-|-|
| `HELLO token` | Signs in, and has to come first. The reply is `OK name`, and then the board. It replaces that handler's older connection. |
| `PING` | Checks that the connection is alive. |
| `MOVE dogs space` | Asks for a clearance, from the space that you and the dogs are all in. |
| `CANCEL handler` | Cancels that handler's clearance. |
| `PASSED gate space dogs` | Says that you've gone through a gate into that space, with those dogs. They may be in any order, and as many as fit on the line. |
| `DOG dog space`, `STAFF handler space` | Says where a dog or a handler really is. A new dog is checked in. |
| `HOME dog` | Checks a dog out. |
| `RENAME dog name` | Corrects a boarded dog's name. |
| `SOLO dog`, `SOCIAL dog` | Makes a dog solo or social. |
| `APART dog dog`, `ALLOW dog dog` | Lists two boarded dogs as a pair of foes, or removes a pair. |

### Replies

Each command is carried out as it arrives, so a handheld needn't wait between them. Each gets one reply, in order, and after any updates that it caused:
- `OK` means that it was carried out and saved.
- `OK unsaved` means that it was carried out, but the disk is slow or failing. The server keeps trying to save it, and it's lost if the server stops before then.
- `ERR word` means that nothing changed.

| Word | Meaning |
|-|-|
| `arguments` | The command has the wrong number of words. |
| `bad_name` | A name isn't valid. |
| `no_such_dog`, `no_such_handler`, `no_such_space`, `no_such_gate`, `no_such_pair` | It isn't on the board. |
| `wrong_gate` | The gate doesn't open on that space. |
| `same_dog` | A `MOVE` or an `APART` names a dog twice. |
| `name_taken` | A boarded dog already has the new name. |
| `too_many` | A `MOVE` has over four dogs, or there would be over 10,000 pairs. |
| `foes` | Two dogs in a `MOVE` are foes, or a dog is paired with its new name. |
| `already_cleared` | You already have a clearance. |
| `not_cleared` | There's no clearance to cancel. |
| `dog_taken` | Another handler is cleared to move the dog. |
| `not_with_dog` | You and the dog are in different spaces. |
| `already_there` | You're already in that space. |
| `no_route` | No route leads there, however much is moved. |
| `too_narrow` | Every route enters a space that's too small for that many dogs. |
| `blocked` | Something has to move first. |

These five also close the connection:

| Word | Meaning |
|-|-|
| `sign_in` | The first line wasn't `HELLO` with a valid token. |
| `unknown` | The line isn't a command, or is a second `HELLO`. |
| `too_long` | The line is over 512 bytes. |
| `replaced` | The handler has signed in on another connection. |
| `try_later` | The server is short of connections or memory, or has had too many wrong tokens from your address. |

Before `ERR blocked` comes a line for each thing that must move, in the order of the route:

| Line | Meaning |
|-|-|
| `FIRST space foe_inside dog` | That dog has to leave the space. |
| `FIRST space foe_coming dog` | That dog is cleared into the space, and has to be out of it again. |
| `FIRST space full n dog…` | Any n of those dogs have to be out of the space. |
| `FIRST yard understaffed n` | n more handlers have to come and stay. |

### Updates

These go to every handheld, at any time.

| Update | Meaning |
|-|-|
| `BOARD` … `READY` | Forget everything, and show what's between these. It's sent after signing in, and to a handheld that has fallen far behind. |
| `SPACE name kind capacity [dogs-per-handler]`, `GATE name space space` | These give the map. |
| `DOG dog space solo`, `DOG dog space social`, `HOME dog`, `STAFF handler space` | These say where everyone is. |
| `APART dog dog`, `ALLOW dog dog` | A pair was added or removed. |
| `ROUTE handler dogs space gate space …` | This is a clearance, or what's left of one. Its dogs are in the request's order. |
| `ARRIVED handler` | That route is finished. |
| `CANCELED handler why` | Stop. The reason is `off_route`, `separated` (from any of the dogs), `foes` (two of them must now stay apart), `joined` (by another dog), `by handler`, or `blocked` and the words of a `FIRST` line, without a full space's dogs. |

### What a handheld has to do

**A handler is cleared only while their handheld is connected and shows their route,** since one that's cut off can't hear a cancellation.
- Send `PING` every few seconds, and tell the handler to stop if there's no reply.
- Wait for `OK name` before you report, since a `HELLO` that arrives late still counts as the latest.
- After `ERR try_later`, sign in again, even if you've already had `OK name`.
- After `ERR replaced`, don't sign in again by yourself, or two devices would keep replacing each other.
- After you reconnect, resend any report that's still true and had no reply, or had `OK unsaved`.
- **Look at the new board before you resend a `RENAME`,** since one can act twice. If three renames swapped two dogs' names, sending them again swaps the names back.

### Walking dogs together

A group of two to four dogs gets one clearance. If they start in different kennels, gather them in a passage first. A foe of any member blocks the group, and every member counts toward capacity.

A group's *extra dogs* in a yard are those beyond the number that one handler may watch there. If it has any, it's cleared into or through that yard only if the handlers who stay can watch those and all the other dogs that stay. They never keep it from leaving the yard where it is. For everyone else's route, they count as staying in each yard on what's left of the group's route, including the first and the last.

## What's proved

The proofs cover how the server works out the new board after a command. That it then keeps that board, saves it and sends the right updates, including `CANCELED`, is only tested. The proofs take the site as it was read, and the positions that staff have reported. They assume that Stet's libraries keep their own claims, and that memory doesn't run out.

**Cleared routes are safe,** on every board that the server can have, even one that it has read back after a restart.
- No cleared route goes into a space where a foe of any of its dogs is, or is cleared to go, and no group has two foes in it.
- No cleared route takes a dog into a space that would be over capacity, counting every dog that's there or is cleared into it.
- A yard has enough handlers after a cleared handler leaves it or brings in extra dogs, whichever of the other cleared moves happen first. So no dog is left alone there.
- A route starts where its handler and dogs are, has four dogs at most, follows the gates, and cuts through no kennel. No handler or dog has two routes.
- The route that the server finds for a `MOVE` is refused only if it would break one of these rules.
- A `MOVE` that's accepted adds one clearance, for that handler and space, and just those dogs in that order. `CANCEL` removes the named handler's if they have one. Neither changes anything else.

**A report of where a dog is gets accepted.**
- A `DOG` or `PASSED` line that names a real space puts its dogs there, even new ones, whatever that breaks. A `PASSED` moves its sender at the same time. Its gate has to open on that space, and the sender has to be one of the handlers.
- After an accepted `PASSED`, its sender has no clearance that leaves out a dog in its list.

**A report does just what it says.** These rules assume that the line was read correctly, so that `SOLO` isn't taken for `SOCIAL`, say.
- It's refused only if it's about an unknown dog, handler or pair, pairs a dog with itself, gives a dog a name that's taken or that it's paired with, or would go over the limit on pairs.
- Two boarded foes stay foes until `SOCIAL` names one of them or `ALLOW` names both, and a new dog is everyone's foe.
- It ends a clearance only if the handler has arrived, left the route, been parted from a dog or brought another through a gate, if two of its dogs are now foes, or if it's no longer safe beside the older clearances that go on. The reason that's recorded is true, and every other clearance keeps what's left of its route.

**A rename changes only a name.**
- It moves no dog or handler, leaves each dog solo or social as it was, and leaves as many boarded as before.
- Two dogs that were paired are still paired under the names that they now have, even if one has gone home. So no series of renames makes a dog lose a foe.
- Every clearance goes on, with the same route, order of dogs and age, unless the new name was already paired with a boarded dog that wasn't this dog's foe.

**Only a handler's latest connection acts for them.**
- A connection doesn't read or change the board until a library has accepted its token, and then sends commands only in the name of that token's owner.
- A sign-in replaces all of that handler's earlier ones and nobody else's, and changes nothing on the board.
- A command from a replaced connection changes nothing, and nor does one that's refused.
- No reply is left waiting when a connection ends with `ERR replaced`, `ERR try_later` or `ERR too_long`, unless a write has failed.

**After signing in, no line but a `MOVE` can cause a panic** while it's parsed, carried out and turned into updates, and nor can writing out the whole board. That leaves out the search for a route, and the code that answers `PING`, shares the board, sends it and saves it.

**The code that serves handhelds never calls the store,** and uses no file but the log and standard output.

## What's only tested

- Random days at small sites are compared with a ledger of what staff said, and with a model that tries every order in which handlers could walk. They test that each line is read correctly, that the shortest clear route is found whenever there is one, that the `FIRST` lines are exactly what's in the way, that the updates add up to the board, and that a saved board reads back the same.
- Examples test the `ERR` words, the order of a rename's updates, the obstacle in a `CANCELED` line, bad or edited site files, and old data. Crowded routes of random sizes test where a long refusal is cut off.
- A simulated network and disk test that handlers who work at once see the same board, that neither a stalled handheld nor a failing disk holds up a report, and that what got `OK` survives a crash. They also test that a sign-in replaces the old connection before `OK name`, and that a connection gets the right replies before it's closed.
- The built server is run at all of the limits at once, and with no more memory than this page asks for. Those scripts test that a report of where a dog is gets through while memory is short, that handlers who keep losing their links can sign in again within 5 s, and that the longest refusals leave their connections open.
- If `strace` is installed, the scripts also test that a slow call on the data files holds up no cancellation, `PING` or `HELLO`, and that the largest board works in 48 MB with slow writes and lost links.

Nothing tests what happens when the board itself nearly fills the memory. A command can then end its connection with no reply.

To check all of this, run `stet prove --thorough` and then `stet test --thorough --scripts`.

## The code

- **The rules.** In src/, `site` is the building, `facts` is what staff have reported, and `board` holds the `clearance`s. `search` proposes a route, `commands` carries out a line or gives a `refusal`, and `updates` writes the lines that go out.
- **The server.** `main` starts it. `talk` handles one connection, including how it ends, and `replies` holds what that connection is owed. `live` shares the board's `history` and the `sign_ins` among connections. `saver` writes the board on another thread, in the form that `saved` gives.
- **The claims.** `safety` says when clearances are safe, `reports` what a report does to the facts, and `renewal` what it does to the clearances. `promises` has the claims about whole lines, and `renaming` those about `RENAME`. None of these runs.
- **The tests.** Most are beside their module. `handhelds` tests several connections together, and `day` plays random days against `model` and `ledger`. The helpers are in `example` and `scene`, and test/ has the scripts that run the built server.

## Rare cases

### For an operator

**No command, update or sign-in waits for the data folder,** since the board is saved on a thread of its own. These waits for a slow disk remain:
- A change's reply waits up to 1 s to say whether it was saved, and later replies on that connection, even to `PING`, come after it.
- A start reads the data before it listens. A shutdown gives the latest changes 5 s to be saved, but a call that's stuck in the disk can delay the exit further.
- If the log is a file on a slow disk, a warning from Stet's runtime or libraries holds up every handheld until it's written. Keep the program itself and any swap off such a disk too.

**The very largest sites are slow.** At all of the limits at once, with 1,000 dogs and every handler leading one to four of them on a route of 200 gates, a report takes up to about 0.3 s. Reports take turns, so if all 200 handlers then report at once, a cancellation can be 50 s late. At a large real site, with 50 handlers on routes of 20 gates, that's 0.15 s.

**A change to the pairs needs spare memory.** If there are thousands of pairs, and slow handhelds have used up that memory with copies of the board, an `APART`, `ALLOW` or `RENAME` can end its connection with no reply.

**Data from the version without groups opens as it is.** That version can't open it again afterward, so keep a copy if you may need to go back.

### For a handheld's programmer

**A handler who picks up a dog has to ask again.** If their own `PASSED` lists a dog that's outside their clearance, they get `joined` even with no foe ahead, since nothing holds the route for that dog. `separated`, `ARRIVED` and `off_route` take precedence over `joined`, and `joined` over `blocked`.

**A renamed dog keeps its place, its foes and its clearance.** Handhelds get `HOME` for the old name, `DOG` for the new one, an `APART` for each added pair, and then the `ROUTE` if the dog is being led.
- A refused rename gets the first that applies of `no_such_dog`, `name_taken` (even by the dog itself), `foes` and `too_many`. So a dog can't take the name of a dog that it's paired with, even one who has gone home, until `ALLOW` removes the pair.
- The old name's pairs stay listed, as they do after `HOME`. A `DOG` or `PASSED` with the old name checks in a new dog.
- If the new name still has pairs from a dog that has gone home, they apply to this dog. Any clearance that they make unsafe is canceled, and those `CANCELED` lines come first.

**The server goes by the order of arrival,** so one handler's late report can overwrite another's newer one.

**The latest sign-in wins.** Once it has had `OK name`, nothing more from that handler's older connections is carried out, even if it has already arrived. What they had carried out stands, and the handler keeps their route. An old connection gets the replies to those commands, then `ERR replaced`, and is closed. It has only 2 s to finish if it's partway through a large board (over about 3,000 lines), or once it's replaced a second time.

**A sign-in can get `ERR try_later`.** The memory that this page asks for has room for three connections for each handler, so all of them can lose their links and sign in again at once. If they all do so several times within 2 s, a sign-in can be refused for that long. It can also be refused after `OK name`, if many links were lost partway through a large board.

**A handheld has to keep reading.** The server gives up on one that takes nothing for 60 s, whether it's replaced or not. One that's owed 256 replies, or 64 KB of them, has no more lines read until it has had them.

**A long refusal is cut short.** Its `FIRST` lines stop after the one that brings them to 65,536 bytes or more, counting line ends. So a handler who has moved all of those may be told of more.

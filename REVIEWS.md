# Reviews

All four bugs below have since been fixed, and so has the route that went on after its handler picked up a dog. The owner has let the other behaviors stand.

## 2027-01-08, at be33c2e

Two bugs, both in uncommon cases. Each was seen with the program from `stet build`.

### 1. Two renames can lose a foe, and the dog is then cleared into that foe's space
On the example site, Ann gives Mack the name of his departed foe by mistake, and then corrects it. Later that foe comes back.

    DOG max k1
    DOG mack k2
    SOCIAL max
    SOCIAL mack
    APART max mack
    HOME max
    RENAME mack max
    RENAME max mac
    DOG max hall
    SOCIAL max
    STAFF ann k2
    MOVE mac hall

**The right answer** to the last line is `FIRST hall foe_inside max` and `ERR blocked`, as it is if the two renames are replaced by `RENAME mack mac`. Nobody sent `ALLOW`. NOTES.md says that a pair is forgotten only at `ALLOW` and that foes stay foes (rule 8), and README.md says that a renamed dog keeps its foes. NOTES.md also says that the first rename doesn't pair the dog with itself, but not that the foe is then lost.

**The program** answered `ROUTE ann mac k2 k2-door hall` and `OK`. Both renames got `OK`, with no warning. The second sent `APART mac mack`, which pairs the dog with its own old name, and no `APART mac max`. Renaming it back to `mack` does keep the foe.

### 2. At the largest site, a blocked `MOVE` can reset its connection, with the memory that README.md asks for
Use the site and the 32-byte names of test/largest.py, with 1,000 social dogs and 10,000 pairs. Handlers lead groups of four from the first passage to the last yard. Another handler is in a kennel with a solo dog, and sends `MOVE` for it to the last yard.

**The right answer** is the `FIRST` lines and `ERR blocked`, or at worst `ERR try_later`. README.md says that each command gets one reply, and that 2 MB for each connection, and at least 32 MB, is enough. Its warning about a board that nearly fills the memory doesn't apply, since this one takes about 9 MB.

**The program** reset the connection with no reply, and logged that it was stopping tasks for lack of memory. A handheld that's cut off has to tell its handler to stop.

| Groups under way | Connections | `STET_MEMORY` | Blocked requests | Result |
|-|-|-|-|-|
| 199 | 1 | 32M or 40M | 1 | It was reset. With 48M, it got 13 MB of `FIRST` lines. |
| 100 | 200 | 400M | 100 at once, all reading | 59 were reset, in each of two runs. |

The server stayed up, and other handlers' reports got `OK` meanwhile. It didn't happen at the size that NOTES.md calls a large real site.

### For the owner to decide
These are as the ticket, README.md or NOTES.md says, but could hurt someone.
- **A resent rename can act twice.** `RENAME rex tmp`, `RENAME max rex` and `RENAME tmp max` swap two names. If a handheld loses the replies and sends them again, all get `OK`, and the names are swapped back. Should README.md tell a handheld to look at the new board before it resends a rename?
- **A gate's report can cross a rename.** Ann is cleared with rxe from k1, Ben sends `RENAME rxe rex`, and her `PASSED k1-door hall rxe` arrives next. She gets `CANCELED ann separated`, and the board has rex in k1 and a new rxe in the hall. After `HOME rxe`, the hall looks empty though the dog is in it.
- **A late report from another handler wins.** After Ben's `DOG rex hall`, Ann's older `DOG rex k1` arrives. Ben's `MOVE max hall` is then cleared, though Rex is a foe.
- **A handler whose handheld is off still counts as staff.** Ben reports himself in the meadow and disconnects. Ann is then cleared to leave a dog there, whether he's still there or not.
- **Dogs have no limit, but memory does.** With 32 MB, the report that passed about 65,000 dogs had its connection reset. A handler who then signed in was cut off before `READY`, so couldn't send `HOME`. Only a faulty handheld would add that many.

### Also tried, with no bug found
- 944 random days of 500 commands, on the example site and random small ones, against a separately written model that tries every route and every set of handlers who could be in a space. They had about 8,000 renames and 2,800 kills with a restart. Clearances, cancellations, their ages and a listening handheld's board all agreed.
- Eight handlers renaming at once while the server was killed or stopped, 40 times. Nothing that got `OK` was lost.
- Strangers, 100 wrong tokens, blank, cut-off and 512-byte lines, tabs, CR LF, bad UTF-8, a handheld that's silent for over a minute, and bad site files.
- Each data file cut short, emptied, removed or with a bit flipped, a second server on the same folder and through a link, and writes that fail and then work again. The server kept everything, refused to start, or said `OK unsaved`.
- The data folder removed or replaced while in use, which soon gives `OK unsaved`. One report just after a replacement still got `OK`, and was saved only in the folder that had been moved away.
- 180,000 commands in 32 MB, and a burst of 120 reports at the largest site, which didn't hold up another handheld's cancellation.

### What's called proved
In a scratch copy, `stet prove` still passed with all four of these slips: `SOLO` read as `SOCIAL`, no `CANCELED` line ever written, an accepted command's board not always kept, and `ERR replaced` sent before the replies that are owed. README.md now says that those jobs are only tested.

## 2027-01-08, at ab83d81

This one looked where the review above didn't, mostly at slow disks, lost links and edited sites. It found two more bugs, each seen with the program from `stet build`. The code hasn't changed, so bugs 1 and 2 are still open.

### 3. A slow write to the disk holds up reports and their cancellations
On the example site, Ann sends these, and gets `OK` for each:

    DOG rex k1
    STAFF ann k1
    MOVE rex meadow

Then make each write to the data file take 8 s, with `strace -f -p PID -e inject=pwrite64:delay_enter=8s`. That stands in for a stalled drive or network folder, which wasn't tried. Ben sends `DOG bo k2`, and 0.2 s later `DOG bo lobby`.

**The right answer** is that Ann gets `CANCELED ann blocked lobby foe_inside bo` at once. NOTES.md says that a report and its cancellations don't wait for the disk (rule 11), and README.md says that a slow disk holds up no report.

**The program** sent that line after 7.8 s in one run and 23.8 s in another. Until then, Ann's route still led into the lobby. A third handler's `PING` also took 7.8 s, so a handheld that pings would notice. When the same delay was put on `fsync` and `fdatasync` instead, the cancellation took 1 ms.

### 4. A handler's dead connection can lock them out for 16 minutes, with the memory that README.md asks for
On the example site, have 16 handlers and `STET_MEMORY=32M`, and sign them all in. Ben sends `DOG bo k2` and `STAFF ben k2`. Ann loses her link without closing it, which a filter that drops every packet (`SO_ATTACH_FILTER`) does on her socket. Ben sends `MOVE bo meadow`. Ann connects again and sends `HELLO`, every 5 s.

**The right answer** is `OK ann` and the board. README.md asks for 2 MB for each connection, and says that a handler has one at a time, that the latest sign-in wins, and that while memory is short, a handler's old connections don't lock them out.

**The program** turned her away with `ERR try_later` for 946 s, so she could neither report a dog nor hear a cancellation. If the board didn't change after she lost her link, it took 195 s. A second sign-in was also refused with 20 handlers in 40 MB, 50 in 100 MB, 100 in 200 MB and 200 in 400 MB.

The refusal is the listener's usual one when it's full, and counts as a bug only because README.md rules it out. With 34 MB, or with no `STET_MEMORY`, all 16 handlers lost their links together and signed in again, one after another, with no wait.

### For the owner to decide
These are as README.md or NOTES.md says, or are the store's default, but could hurt someone.
- **A route goes on when its handler reports a dog that isn't in the clearance.** Rex and Bo are solo, and Bo is in the lobby. Ann is cleared from k1 with `MOVE - meadow`, and sends `PASSED k1-door hall rex`. She gets `ROUTE ann - hall fire-door lobby green-gate meadow` and `OK`, which leads her to Bo with Rex beside her. Should that cancel her route?
- **A resent report can get `ERR` while it's still unsaved.** With the disk failing, `RENAME rxe rex` gets `OK unsaved`, and sending it again gets `ERR no_such_dog`. A handheld would then stop resending it, but after a crash the dog is rxe again.
- **A mistyped `--data` starts an empty board,** with no dogs or foes, and only the log says so. With `DATA_THERE=1` the server refuses to start instead, which README.md doesn't mention.

### Also tried, with no bug found
- 400 restarts with random edits to capacities, gates, kinds of space and the roster, against a separately written model. It agreed on the 903 routes that were kept and the 288 that were dropped.
- The ages of 188 routes across a restart, data from before groups with a kill at 200 moments of its first start, and a start that fails on a busy port with the wrong roster.
- Syncs that are slow or fail, and writes that fail as on a full or read-only disk. Reports got `OK unsaved`, and were saved once the disk was back.
- A large real site with 300 dogs and 10,000 pairs, with 50 handlers in 100 MB and 16 in 32 MB. They all signed in at once, reading quickly or slowly, and then sent 88,000 commands in all. Each got `OK` within about 0.3 s, and the data folder didn't keep growing.
- Lines that arrive in pieces, or are cut off, while a reply is owed, two gates between the same spaces, odd paths for `--data`, and signals.
- Odd tokens. One with a space inside, or too long for a line, is accepted at the start but can't sign in.

# hotcold

hotcold keeps an append-only log with years of history behind a small local disk. You give it lines,
and it numbers them. When the disk runs low, it moves the older lines to cold storage, and it
removes a local copy only after it has read the remote one back and verified it. You read any line
by its number, wherever it's kept.

A store has two folders. HOT is on the local disk. COLD imitates a bulk storage service, so it's
slow, it sometimes fails, and it charges for each request and each byte.

These words are used below:

- A **record** is one line of the log. Records are numbered from 0.
- A **frame** is a record as it's stored, with its length before it and a checksum after it.
- A **segment** is a file of frames in HOT. Appends go to the *open* segment. When that's full it's
  *sealed*, and takes no more. The **budget** is the most that the segments may take together.
- A **bundle** is some sealed segments joined into one file in COLD. It's uploaded in **parts**, and
  it's *verified* once it has been read back. Its segments may then be *dropped* from HOT.
- An **index** is a small file in HOT that says where each **block** of a bundle's records is. It
  lets a read fetch only the blocks that it needs.
- The **catalog** is the file in HOT that holds the settings and lists every segment and bundle.

## Keeping a log

Build the program with `stet build -o tmp/hotcold`, and put it on your PATH. The examples follow on
from one another, so run them in order, starting in an empty folder. They pass `--fail-percent 0`,
since otherwise two requests in 100 fail at random, and trying those again changes the bill.

First make a store, and append 2,000 lines. The sizes are tiny here, so that the log outgrows its
budget. `append` prints each range of records once it's safely on the disk.

    $ hotcold hot cold init --budget 8K --segment-size 2K --bundle-size 4K --block-size 256
    $ seq 0 1999 | hotcold hot cold --fail-percent 0 append
    appended 0-268
    appended 269-524
    appended 525-780
    appended 781-1031
    appended 1032-1258
    appended 1259-1485
    appended 1486-1712
    appended 1713-1939
    appended 1940-1999
    cold storage: 8 requests (0 failed), 24528 bytes, cost 424528

The last line is the bill, which goes to standard error whenever a command has used cold storage.
This append had to upload and drop the oldest segments to make room, as `status` shows.

    $ hotcold hot cold status
    records    2000
    dropped    0-1258, in cold storage only
    verified   1259-1485, in both places
    sealed     1486-1939, local only
    open       1940-1999, local only
    local      6.5 KiB in 4 segments
    cold       12.0 KiB in 2 bundles
    space      budget 8.0 KiB, keep free 16.0 MiB
    sizes      segment 2.0 KiB, bundle 4.0 KiB, part 8.0 MiB, block 256 B
    prices     50000 a request, 1 a byte

Now read some records from both places. Records 7 and 100 come in one request, because the bytes
between them cost less than a second request would.

    $ hotcold hot cold --fail-percent 0 read 7 100-101 1998-
    7
    100
    101
    1998
    1999
    cold storage: 1 request (0 failed), 778 bytes, cost 50778

## Commands

Every command begins with the two folders, as in `hotcold HOT COLD status`.

| Command | What it does |
|-|-|
| `init` | It makes a store. `hotcold HOT COLD init --help` lists the sizes and prices that you can set. |
| `set` | It changes those settings later, as in `set --budget 2G`. |
| `append` | It adds the lines of standard input. When space is low it drops verified segments, and uploads first if it has to. |
| `read` | It prints the given records and inclusive ranges, or the whole log. `-n` adds their numbers. |
| `status` | It shows which records are at each stage. |
| `offload` | It uploads and verifies full bundles, or with `--all` every sealed segment, and it resumes an interrupted upload. Run it regularly, so that appends needn't wait for uploads. A damaged segment stops it, unless you add `--accept-damage`. |
| `seal` | It closes the open segment before it's full. |
| `trim` | It drops the oldest segments until the rest take at most a given size. |
| `recover` | It rebuilds the catalog and the indexes from cold storage and whatever is left in HOT. |

The options `--latency` (20ms), `--fail-percent` (2), `--corrupt-percent` (0) and `--seed` say how
cold storage behaves during a command. Commands may run at the same time. They exit with 1 on a
failure, with 2 for a wrong command line, and with 3 if `recover` prints `lost`.

## Getting space back

A lower budget only takes effect at the next append. `trim SIZE` frees the space now, and changes no
setting.

    $ hotcold hot cold --fail-percent 0 trim 3K
    dropped 1259-1712
    cold storage: 4 requests (0 failed), 8172 bytes, cost 208172

It removes whole segments, the open one included, and no more than it has to. `trim 0` removes them
all. Each needs a verified copy, so it seals and uploads first if it has to. If cold storage is down
or a segment is damaged, it prints what it could drop, says why it stopped, and exits with 1.

## Recovering a store

Run `recover` if the catalog is lost, damaged or old, if an index is lost, or if HOT is gone. This
example destroys the catalog and the first bundle. The settings were in the catalog, so it gives the
budget again, and the others go back to their defaults.

    $ rm hot/catalog cold/*/00000000000000000-*
    $ hotcold hot cold --fail-percent 0 recover --budget 8K
    lost 0-780
    recovered 781-1999
    next record 2000
    cold storage: 4 requests (0 failed), 10212 bytes, cost 210212

It prints the records that have no intact copy, those that the catalog has gained, and the next
append's number. A loss is printed once, whether or not the catalog had the records. `status` then
shows them as lost, and a read stops at them. If you find a good copy of a file, put it back and run
`recover` again before anything else.

## What's proved

`stet prove` checks these rules for every input. Each also names the work that's only tested.
The proofs share three gaps:

- Each is about one command. None covers others running beside it, or a disk in a power cut.
- They go by the catalog. It isn't proved that the files still have the sizes and the contents that
  it says. Apart from 7 to 9, they also trust it to be the latest.
- They say what a command may do, and what's so if it succeeds. That it does succeed is only tested.

Some of them mention HOT/count. That file holds how many records the log has had, so that an old
catalog gives itself away.

1. **Removal.** A segment's file is removed only if the catalog has it as sealed and verified. Only
   the open segment is cut or written to, and its committed bytes stay as they are.
   - An upload counts as verified only after all of it was fetched back, with the SHA-256 of what
     was read from its segments. So "verified" means a faithful copy, and with `--accept-damage`
     that's a copy of the damage too. A recovery can also mark segments as verified, as 8 describes.
   - That no segment is passed over, and so counts as verified with no upload, is checked on every
     call. That cold storage refuses a damaged part is only tested.
2. **Reading.** A read that succeeds prints each record in your ranges exactly once and in order,
   and no others. One that fails has printed the start of that. Each record is printed as it was
   stored, and only if its checksum fits its bytes and its number.
   - Undamaged bytes give back the records that were appended. The checksum, a CRC-32C, misses about
     one random damage in 2^32.
   - What each range's text means is proved. Splitting the command line into them is only tested.
   - That a read finds an intact copy when there is one isn't proved, and the first of the limits
     below is a case where it doesn't.
3. **Joining.** A read asks cold storage only for blocks with a record that it still needs, and only
   if that record's segment isn't local or has been tried. It joins neighboring fetches exactly when
   the bytes between them cost less than a request. Leaving retries aside, that never costs more
   than fetching each block alone.
   - Any extra fetch is of one of those blocks. That only damage causes one is only tested, as are
     the blocks' sizes and the printed bill.
4. **Durability.** `append` acknowledges records in the order given, and only after they're synced
   under those numbers and the catalog and HOT/count have been saved. Except in a recovery, the
   catalog never forgets a bundle or an unverified segment.
   - Splitting the input into lines, and the text of `appended`, are only tested.
5. **Budget.** An append writes only what keeps the local segments within the budget.
6. **Damage.** As in 2, a record is only given if its checksum fits. That the search finds the
   intact records around damage, and isn't misled by frames inside a line, is only tested.
7. **Acknowledged records.** While the catalog has fewer records than HOT/count, no command but
   `recover` changes a segment or replaces the catalog. A segment's file that has another hard link
   is copied before it's written to.
   - No segment is cut, written to or bundled without a check that damage hasn't pushed its records
     past its committed size. That the check tells this from a crash's leftovers is only tested.
   - HOT/count is only ever set to the count of the catalog just saved, or to 0. `init` sets it to 0
     even if it was higher. That nothing else does, and that it reads back, are only tested.
8. **Recovery.** `recover` changes nothing in cold storage. It cuts and removes no segment, and
   replaces one only by its own bytes. If it refuses, it hasn't touched the segments or the catalog.
   - That it keeps each intact record, in a bundle or in a segment that won't be dropped without an
     upload, is checked on every call. That check counts a bundle that wasn't fetched as intact.
   - The report that it works out has every record that it newly marks as lost. Which records those
     are, the rest of the report, printing it and the exit code are only tested.
   - Finding the intact records, comparing copies and the cost are only tested.
9. **Numbers.** After a recovery, the next number is past every record that the old catalog,
   HOT/count or the indexes have, and past every intact record that was found. While a recovery is
   unfinished, no other command changes a segment.
   - Reading those files, and counting the records in a damaged end, are only tested.
10. **Trimming enough.** When `trim` succeeds, the local segments take at most SIZE, apart from what
    was appended meanwhile. It changes no setting, and the next record's number stays the same.
    - Reading SIZE's text, what it prints and its exit code are only tested.
11. **Trimming no more.** It removes a segment only if that and the later ones take more than SIZE.
12. **Good copies.** A bundle is only uploaded as intact if its segments passed the test of their
    checksums. A recovery only lets an upload go on if a check says it's as good as its segments.
    - That those two checks are right, and that `recover` fetches any other bundle before letting it
      stand in for a segment, are only tested. So it's only tested that a good copy stays safe.
13. **Waiting.** `append` never waits more than a second at a time for another command's upload.
    - That it then finds the room and goes on, and that the other command finishes, are only tested.

## What's only tested

`stet test --scripts` tries these, on a simulated machine and with the built program.

- Acknowledged records survive a kill, a power cut or a disk error at each file operation of a
  simulated machine, also while requests fail and bytes are corrupted. They survive several crashes
  in a row, and real kills of the built program. Interrupted uploads resume.
- The program agrees with a plain list while requests fail and bytes are corrupted. When nothing
  fails, each read's bill is exactly what the list predicts.
- Writers, uploads and readers can run at once: five commands in hundreds of orders, and two with
  one held up at each of its file operations, even when a segment is dropped under a reader.
- `recover` agrees with a plain list when files are missing, damaged, cut short or doubled. It can
  be run again after a crash at each file operation, a real kill or an outage, and beside other
  commands.
- Bytes that are added or removed cost only the records that they touched, and no command destroys
  a record that an edit has spared. A good copy that's put back and recovered outlives any upload.
- `trim` agrees with the plain list. It can be run again after a crash at each file operation, and
  works after a recovery, beside other commands and under an append that never ends.
- The tests also cover the reserve of free disk space, the cold folder's imitation of a service,
  lost output, lines that outgrow the budget, damaged files, and stores that are copied, linked,
  replaced or restored. One of them runs the examples on this page.

## Limits

- **A read can fail on an old damaged bundle, though a newer one is intact.** That can happen after
  a recovery has had some segments uploaded again, since reads still go to the old bundle. Nothing
  is lost. Run `recover` again, and the read works.
- **`trim` and `append` drop verified segments without looking at cold storage again.** If a bundle
  has gone or been damaged since it was verified, its records are then lost. If you doubt cold
  storage, run `recover` first, which notices a bundle that's missing or has the wrong size.
- **A bundle that decays but keeps its size still stands in for its segments,** even after
  `recover`. To have every bundle fetched and checked, remove HOT/index and then run `recover`.
- **A good copy is safe only once `recover` has seen it.** Until then, a segment that you put back
  may be dropped for a bundle that has the damage. So run `recover` before any other command.
- **A resumed recovery can report a loss in a bundle that was put right,** because it goes by what
  the interrupted run found. The next `recover` prints those records as recovered.
- **If HOT and COLD are one folder, a resumed recovery needs `--store`** when there's no catalog,
  because it takes HOT/recovery for a second store. Its refusal lists the real store's name.
- **`init` takes over a fully trimmed store that has lost its catalog,** and numbers start again at
  0. Run `recover` there, and not `init`. If it's too late, the old bundles are still in COLD, and
  `recover --store NAME` with a spare folder as HOT brings them back. NAME is their folder in COLD.
- **With no catalog, `recover` accepts the wrong COLD** if that has just one store, and it
  contradicts nothing. Remove the new HOT/catalog, and run `recover` with the right one. If the
  other store had more records, their numbers are then reported as lost.
- **A read can mix two stores if HOT is swapped under it,** and still exit with 0. Let reads finish
  before you move or replace HOT.
- **An upload that `recover` cancels leaves its parts in COLD,** and `status` doesn't count them.
  They're in a folder whose name ends in `.parts`, which you can remove when no command is running.
- **`trim` only counts the segments that the catalog has,** as the budget does. So it leaves a file
  that `recover` didn't take in, such as one with no intact record, or one that only repeats
  another's.
- **An upload needs a little room** for its index and the catalog. On a disk that's completely full,
  `trim` can only drop what's already verified.
- **At a request price of 0, no fetches are joined,** not even those of blocks that touch, so a long
  read is slow. Any price above 0 joins those.

## More about recovery

- **It recovers the catalog's store.** With no catalog, it takes the only store in COLD, or the one
  that you name with `--store NAME`.
- **It takes the same settings as `init`.** With no catalog, give them again, or you get the
  defaults.
- **It costs** a listing or two, and one fetch of each bundle that the catalog lacks, has no index
  for or knows to be damaged. A damaged bundle takes at least four, to tell its damage from
  corruption on the way. Bundles that overlap are fetched again to be compared. It holds a few
  bundles in memory at most.
- **To rehearse,** give it a spare folder as HOT. It changes nothing in COLD, and doesn't even clear
  away an unfinished upload's parts. Don't append to the rehearsal, which would upload there too.
- **If it's interrupted,** run it again, with the same options. Nothing can change the store until
  it finishes. To abandon it, remove HOT/recovery.
- **A file that can't be read at all** stops it, with its name. Mend it, or set it aside as below.
- **If two copies of a record differ,** it refuses and names both files. Set aside the one that you
  don't want, by adding `.aside` to its name or moving it out of its folder, and run it again. Set
  aside that copy's later files too, since nothing shows whose they are once they overlap no others.
  A copy of the store that's still in use needs its bundles, so recover from a copy of COLD instead.

There are some things that the files can't settle:

- **What only a dead disk knew can't be counted.** Records that were never uploaded leave no trace,
  and nor do the last bundles if they're gone too, or the part that was cut off the last. Their
  numbers are used again, unless the catalog, HOT/count, an index or a later file shows them.
- **Damage at the end of the log** is counted by its lengths if they lead to the end of the file,
  and as one record if it's the start of one. Otherwise, if nothing shows what follows, it counts as
  one lost record for every 5 bytes, which skips numbers rather than use one twice.
- **A torn record looks like a damaged one.** What follows the last segment's last intact record is
  taken as torn if it's beyond HOT/count. With no count, it's torn if it's zeros or one record's
  start.
- **No file says which store it's from.** Whatever is in HOT and the store's folder in COLD is taken
  as this store's if it contradicts nothing. That includes the bundles of a copy that went further,
  and indexes that an earlier store left in HOT, whose numbers are reported as lost.
- **Local segments that overlap,** as when two copies' files are mixed, are cut where the later one
  begins, or that one is ignored if it adds nothing. The budget doesn't count the bytes left over.
  If either way would lose a record, it refuses. Then set the later one aside, and run `recover`,
  `seal` and `offload --all`. Swap the two, and `recover` again, which brings back what the first
  reported as lost.

## Backups and copies

A backup of the catalog saves `recover` from fetching the bundles that it has. It only knows the
records and bundles that there were when it was made. If the log has had more records since, only
`read`, `status` and `recover` work under it, and the newer records can't be read. The others say
that it's older, and change nothing.

To keep the newer records, run `recover`. **To give them up,** remove HOT/count. If a refusal names
a segment, move that file and the later ones out of HOT/segments. The records' numbers will be used
again, so also discard any backup, bundle or index that has them, or a later `recover` will find it.

HOT/count is what tells newer records from the leftovers of an append that crashed, so don't restore
it with the catalog. Without it, an old catalog is noticed only if a later segment is on the disk,
and otherwise the next append, seal or trim may cut off the newer records. That's so if the count
was lost, damaged or restored too, and for records that an earlier version appended, until this
version first changes the store.

A store may be copied, even with hard links (`cp -al`), and both copies used. Neither writes to a
file that the other shares. Make the copy while no command is changing the store, or it may be torn.
A dropped segment frees no disk space while a linked copy still has it.

## Damage

A read stops at a damaged record. The intact ones around it can still be read, from a local segment
or from cold storage: the next sound frame is searched for, and its checksum gives its number. That
takes about a second for each 5 MB of damage. If damage has added or removed bytes, the records
after it have moved, and a read may fail at them until you run `recover`. A segment that's damaged
and longer than the store left it, as after an edit by hand, may have intact records where a crash's
leftovers would be. So a command that would cut it, write to it or upload it leaves it as it is,
exits with 1, and tells you to run `recover`.

There are some limits, where the bytes can't settle which record is which. `recover` reports a
record that it can't place as lost.

- **One record alone between two damaged stretches** reads as damaged if either has enough noise to
  hold a false frame by chance. The bound is about 2 million, for its bytes times its records, such
  as 12 KB of 70-byte lines. Zeros don't count, and nor does damage that spared the lengths. If
  bytes were removed, the bound is for both stretches together, and zeros count. Below that bound,
  noise can pass for a record: about once in 20,000 for a 4 KB block of such lines, and once in
  1,000 at worst.
- **A few records after a great many that were removed.** Each sound record in a row vouches for
  16,384 removed ones, up to 268 million in all, so it takes 62 to show that a million have gone.
  Any number will do if they end where the catalog, HOT/count or the next segment says, and none if
  they begin past the last two. A file's last record, if it's damaged, passes for a later one about
  once in 260,000 when neither of those rules that out.
- **Records that moved, in a file whose end is damaged too,** may need the catalog or HOT/count to
  show that their numbers were given out. That's so of a single one, and of a few that could be the
  text of a torn last line. Without those files, their numbers may be used again.
- **A byte belongs to one record.** If a record's last byte is removed, and the next record begins
  with the same value, it's the next one that's lost.
- **Sound frames that contradict each other,** in a segment that's damaged in several places, read
  as damaged unless their neighbors show which are real. That takes a stray or repeated copy of
  other records, or a damaged line that holds frames as its text.
- **A line that was made to hold other records' frames,** checksums and all, can pass for them once
  it's damaged itself. A CRC only guards against accidents.

## The files and the code

    HOT/catalog             every segment and bundle, and the upload under way; saving it commits
    HOT/count               how many records the log has had, saved before they're acknowledged
    HOT/segments/FIRST      a segment, named for its first record
    HOT/index/FIRST         a bundle's index, about 350 KB for each GB of history
    HOT/recovery/           what an unfinished recovery has found so far
    COLD/STORE/FIRST-HASH   a bundle

To read the code, start with src/main.stet and src/catalog.stet, and go on to writer, offload,
space, trim and reader. For `recover`, read recovery, inventory, trust and rebuild. For finding
records around damage, read salvage, which calls search, chance and disputes. NOTES.md has the rules
that must always hold, and the smaller ones that this page leaves out.

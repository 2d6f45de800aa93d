# Reviews

## 2027-01-07, at 288cf71

Below, `h` is `hotcold hot cold --fail-percent 0`, and each case starts in an empty folder with:

    S=hot/segments/00000000000000000
    hit() { printf X | dd of=$1 bs=1 seek=$2 conv=notrunc; }  # byte 10 is in record 1, 2 in record 0
    h init; printf 'aaa\nbbb\nccc\n' | h append; h seal

### What I tried
- About 4,400 random histories of the built program, against a model that searches the files for
  each record's frame. They mixed `append`, `seal`, `offload`, `trim` and `recover` with files that
  were removed, cut, flipped, zeroed or put back, and with old catalogs, an old HOT and a dead disk.
  Reports and reads agreed. They never used `--accept-damage`, always ran `recover` after damage, and
  removed the indexes first when a bundle was damaged.
- 600 MB of lines, a 300 MB line and 4,600 small segments, through `trim` and `recover`. None took
  over 15 s.
- Three trims and a reader beside a running append, with failing and corrupted requests. Sixty trims
  that were killed unless they finished first. `read | append` on one store.
- Twenty spellings of SIZE, empty and binary records, output to a full device, and a `cp -al` copy.
  A symbolic link that leads out of HOT or COLD is refused with an error.

### Bugs

**1. After `--accept-damage`, `recover` takes the damaged bundle for intact, and a good copy that was
put back is then destroyed.**

    cp $S good; hit $S 10
    h offload --all --accept-damage   # verified 0-2
    cp good $S; h recover             # next record 3
    h read                            # aaa, bbb, ccc
    h trim 0                          # dropped 0-2, exit code 0, no upload
    h read 1                          # record 1 is damaged, exit code 1

The last read should print `bbb`. README.md says to put a good copy back and run `recover`, and
rules 1 and 8 then keep the record. NOTES.md lets `recover` trust only a bundle with "no known
damage", and this one was uploaded as damaged on purpose. Instead, the store's only intact copy of
record 1 was removed, with no warning.

**2. After `--accept-damage`, `recover` doesn't report the loss.**

    hit $S 10; h offload --all --accept-damage
    h recover                         # next record 3, exit code 0
    h status                          # verified 0-2, in both places

It should print `lost 1-1` and exit with 3, since the catalog had record 1, neither copy is intact,
and the loss was never reported. It's the same after `trim 0`, and if the segment's whole file was
missing at the upload. The loss is printed once `hot/index/*` is removed.

**3. A read fails on an old bundle, though the record's newer, verified copy is intact.**

    h offload --all; B=$(ls cold/*/*); truncate -s 20 $B
    h recover; h trim 0               # uploads 0-2 again, verifies them and drops them
    hit $B 2; h read                  # record 0 is damaged, exit code 1
    rm $B; h read                     # cold storage has lost a bundle, exit code 1

Both reads should print all three records. NOTES.md says that a record with two copies fails only if
both are damaged. It also happens to the sound bundles that are uploaded again because an earlier
one went missing. Nothing is lost, and another `recover` mends it, but the error doesn't say so.

### Gaps for the owner to decide
README.md or NOTES.md names each of these, or the rule that leads to it.

- **`trim` drops a segment without looking at cold storage again.** After `h offload --all; rm -r
  cold`, `h trim 0` prints `dropped 0-2` and exits with 0, and the records are gone. So it does if
  the bundle has been damaged since. A listing would catch the first for one request.
- **`recover` doesn't notice a bundle that's damaged but has its size.** After `h offload --all; hit
  $S 10; hit cold/*/* 10`, it exits with 0 and `status` says "verified", though record 1 has no
  intact copy. If only the bundle is damaged, it doesn't have the good segment uploaded again. No
  option asks for a full check, and the way round, removing the indexes, isn't documented.
- **`init` takes over a trimmed store that has lost its catalog.** After `h trim 0; rm hot/catalog`,
  `h init` succeeds and resets the count, where it refuses if any segment is left. Numbers start
  again at 0. A `recover` straight after prints the old records as lost, though they're intact in
  the old store's folder in COLD, and refuses `--store` for that one.
- **`trim 0` can succeed and leave a segment's file.** After `printf aaa > $S; h recover`, it exits
  with 0 and the file stays, since the catalog doesn't count it. I only saw a few bytes left so.

## 2027-01-07, second review, at 21d8975

The code is the same, so the bugs and gaps above are still open, and the numbers go on from theirs.
`h`, `S` and `hit` are as above. A case that has its own `init` skips the three records.

### What I tried
- A good file put back in the middle of an upload or a recovery. Damage that removes or adds bytes.
- An append that needs room while `offload` runs, and HOT swapped under a read.
- Noise in a 74 MB bundle and a 1 GB one, a read of 100,000 ranges, and prices of 0.
- The wrong COLD, a copy of the store that went further, and one folder as both HOT and COLD.
- These showed nothing wrong: binary lines that trickle in across the one-second commits, signals in
  the middle of a line, closed standard streams, and odd names for HOT.

I didn't try a full disk or a power cut either.

### Bugs

**4. A record that `recover` has just brought back is destroyed, if an upload was unfinished.** Unlike
bug 1, this needs no `--accept-damage`.

    cp $S good; hit $S 10; h recover                          # lost 1-1
    timeout 1.5 hotcold hot cold --fail-percent 0 --latency 1s offload --all   # 1 of 1 part sent
    cp good $S; h recover                                     # recovered 1-1
    h read                                                    # aaa, bbb, ccc
    h trim 0                                                  # dropped 0-2, exit code 0
    h read 1                                                  # record 1 is damaged, exit code 1

The last read should print `bbb`, by rules 1 and 8. These are the steps that README.md advises, and
NOTES.md lets an upload go on only if its segments are as they were. Instead the damaged bytes were
verified, and the only intact copy was removed with no warning. A later `recover` exits with 0 and
reports no loss. It's the same with `timeout 2.5`, which stops at "to be read back". If the first
`offload` finishes, the record survives.

**5. When a block is missing from the middle of a file, every record after it is reported lost.** That's
what `dd conv=noerror` leaves when it copies a file off a failing disk.

    h init; seq -f 'line %g' 0 9999 | h append; h seal
    cp $S good; { head -c 4096 good; tail -c +8193 good; } > $S
    h recover                         # lost 323-9999
    h read 5000                       # record 5000 is lost, exit code 1

It should print `lost 323-638`, as the frames of the other 9,361 are whole. Rules 6 and 8 say so,
and this isn't one of README.md's three limits. It's the same for a bundle. The bytes are kept, and
`recover` finds the records once the gap is filled with 4,096 zeros, but nothing tells the user that.

**6. If damage makes the open segment longer, `append` cuts into an intact, acknowledged record.**

    h init; printf 'aaa\nbbb\nccc\n' | h append
    sed -i s/aaa/aaaaa/ $S            # as when someone edits a line by hand
    echo ddd | h append               # appended 3-3, exit code 0
    h recover                         # lost 0-0, lost 2-2

Only record 0 should be lost, by rules 6 and 7. A `recover` before the append prints just `lost 0-0`,
and `bbb` and `ccc` then read. The append overwrote the end of record 2, with no warning.

**7. An append that needs room waits out the whole of a running `offload`.**

    h init --budget 100K --segment-size 1K --bundle-size 1K
    seq -f 'line %094g' 1 984 | h append
    h --latency 500ms offload & sleep 1
    seq -f 'line %094g' 1 1 | h --latency 500ms append        # 108 s, in five runs of five

It should take about 2 s, as it does with no `offload` running, since the first bundle frees enough.
It waited for all 54, and after 10 s it advised ending the run that has the lock. README.md says to
run `offload` "so that appends needn't wait for uploads".

**8. In a large bundle, 1 MB of noise takes `recover` two minutes.**

    h init --bundle-size 1G --budget 2G
    seq -f 'line number %.0f of an ordinary log, with some text after it' 1 15000000 | h append
    h trim 0; dd if=/dev/urandom of=$(ls cold/*/*) bs=1M seek=1 count=1 conv=notrunc
    rm -r hot; h recover              # 127 s

README.md says about a second for each 5 MB of damage. The same bundle with one wrong byte takes
5 s, and 1 MB of noise in a 74 MB bundle takes 1 s.

**9. A recovery that's run again reports a loss in a bundle that has been put right.**

    h trim 0; echo d | h append; h trim 0; B=$(ls cold/*/* | head -1)
    cp $B good; hit $B 10; rm -r hot
    h recover > /dev/full             # or kill it after the first bundle
    cp good $B; h recover             # lost 1-1, exit code 3

It should print `recovered 0-3` and exit with 0, since every record is intact. `read` does print
them all, and one more `recover` prints `recovered 1-1`.

**10. If HOT and COLD are one folder, an interrupted recovery can't be run again as it was.** `init`
accepts `hotcold . .`. After two rounds of `append` and `trim 0`, remove the catalog, and kill
`recover` once it has a file in `recovery/`. README.md says to run it again with the same options,
but it then refuses: "the cold folder has several stores", of which one is `recovery`.

### Gaps for the owner to decide
README.md or NOTES.md names each of these, or the rule that leads to it.

- **A read can mix two stores, and exit with 0.** I made two stores of 300,000 lines of one length,
  with 1M segments, and moved the second to HOT while a `read` waited on its pipe. It printed 65,536
  records of the first and 234,464 of the second. It only looks for another store when it reads the
  catalog.
- **`recover` on a healthy store takes in a copy's records.** After `cp -a hot two`, append to `two`
  and trim it to 0. `h recover` then prints that record as recovered, and it's in this log too.
- **With no catalog, the wrong COLD binds HOT to someone else's store,** if that's the only one there
  and it contradicts nothing. `recover` prints the dropped records as lost, and then refuses the right
  COLD. Removing the new catalog mends it, but the error doesn't say so.
- **Restoring HOT/count with an old catalog loses records silently.** The next append overwrites the
  open segment's newer records and takes their numbers, and `recover` then reports nothing.
- **After a dead disk, `recover` exits with 0 and uses numbers again,** if the last records were never
  uploaded. It can't know of them, but it gives no warning that there may have been some.
- **A line that holds another store's segment can pass for records.** With that line cut short and
  HOT/count gone, `recover` printed one of the frames inside it as recovered, and `read` gave it.
- **An upload that `recover` cancels leaves its parts in COLD.** They were still there after the
  same records were uploaded again, and `status` doesn't count them.
- **At a request price of 0, nothing is joined,** not even blocks that touch. That's SPEC.md's rule to
  the letter, but reading 5 MB took 317 requests and 6 s.

## Since then

Bugs 1, 2 and 4 to 8 are fixed. Bugs 3, 9 and 10 and the gaps are still open.

# Reviews

## 2027-01-07, at 288cf71

Below, `h` is `hotcold hot cold --fail-percent 0`, and each case starts in an empty folder with:

    S=hot/segments/00000000000000000
    hit() { printf X | dd of=$1 bs=1 seek=$2 conv=notrunc; }  # byte 10 is in record 1, 2 in record 0
    h init; printf 'aaa\nbbb\nccc\n' | h append; h seal

### What I tried
- About 4,400 random histories of the built program, against a model that searches the files for
  each record's frame. They mixed `append`, `seal`, `offload`, `trim` and `recover` with files that
  were removed, cut, flipped, zeroed or put back, and with old catalogs, an old HOT and a dead disk.
  Reports and reads agreed. They never used `--accept-damage`, always ran `recover` after damage, and
  removed the indexes first when a bundle was damaged.
- 600 MB of lines, a 300 MB line and 4,600 small segments, through `trim` and `recover`. None took
  over 15 s.
- Three trims and a reader beside a running append, with failing and corrupted requests. Sixty trims
  that were killed unless they finished first. `read | append` on one store.
- Twenty spellings of SIZE, empty and binary records, output to a full device, and a `cp -al` copy.
  A symbolic link that leads out of HOT or COLD is refused with an error.

### Bugs

**1. After `--accept-damage`, `recover` takes the damaged bundle for intact, and a good copy that was
put back is then destroyed.**

    cp $S good; hit $S 10
    h offload --all --accept-damage   # verified 0-2
    cp good $S; h recover             # next record 3
    h read                            # aaa, bbb, ccc
    h trim 0                          # dropped 0-2, exit code 0, no upload
    h read 1                          # record 1 is damaged, exit code 1

The last read should print `bbb`. README.md says to put a good copy back and run `recover`, and
rules 1 and 8 then keep the record. NOTES.md lets `recover` trust only a bundle with "no known
damage", and this one was uploaded as damaged on purpose. Instead, the store's only intact copy of
record 1 was removed, with no warning.

**2. After `--accept-damage`, `recover` doesn't report the loss.**

    hit $S 10; h offload --all --accept-damage
    h recover                         # next record 3, exit code 0
    h status                          # verified 0-2, in both places

It should print `lost 1-1` and exit with 3, since the catalog had record 1, neither copy is intact,
and the loss was never reported. It's the same after `trim 0`, and if the segment's whole file was
missing at the upload. The loss is printed once `hot/index/*` is removed.

**3. A read fails on an old bundle, though the record's newer, verified copy is intact.**

    h offload --all; B=$(ls cold/*/*); truncate -s 20 $B
    h recover; h trim 0               # uploads 0-2 again, verifies them and drops them
    hit $B 2; h read                  # record 0 is damaged, exit code 1
    rm $B; h read                     # cold storage has lost a bundle, exit code 1

Both reads should print all three records. NOTES.md says that a record with two copies fails only if
both are damaged. It also happens to the sound bundles that are uploaded again because an earlier
one went missing. Nothing is lost, and another `recover` mends it, but the error doesn't say so.

### Gaps for the owner to decide
README.md or NOTES.md names each of these, or the rule that leads to it.

- **`trim` drops a segment without looking at cold storage again.** After `h offload --all; rm -r
  cold`, `h trim 0` prints `dropped 0-2` and exits with 0, and the records are gone. So it does if
  the bundle has been damaged since. A listing would catch the first for one request.
- **`recover` doesn't notice a bundle that's damaged but has its size.** After `h offload --all; hit
  $S 10; hit cold/*/* 10`, it exits with 0 and `status` says "verified", though record 1 has no
  intact copy. If only the bundle is damaged, it doesn't have the good segment uploaded again. No
  option asks for a full check, and the way round, removing the indexes, isn't documented.
- **`init` takes over a trimmed store that has lost its catalog.** After `h trim 0; rm hot/catalog`,
  `h init` succeeds and resets the count, where it refuses if any segment is left. Numbers start
  again at 0. A `recover` straight after prints the old records as lost, though they're intact in
  the old store's folder in COLD, and refuses `--store` for that one.
- **`trim 0` can succeed and leave a segment's file.** After `printf aaa > $S; h recover`, it exits
  with 0 and the file stays, since the catalog doesn't count it. I only saw a few bytes left so.

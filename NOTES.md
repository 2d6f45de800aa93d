# Notes

## Rules that must always hold
1. A local segment is removed only after its remote copy has been read back and verified.
2. A read gives me every record that I asked for exactly once, in order, wherever it's kept. If it
   can't, it stops and says so. It never skips a record, or gives me one that's damaged or under the
   wrong number.
3. Two fetches are joined only when the extra bytes cost less than another request, so joining
   never raises my bill.
4. Once I'm told that a record was appended, no crash, power cut or failed request loses it. No
   command cuts it off or overwrites it, within the limits that README.md gives.
5. An append never takes the local segments over their budget.
6. Damage costs me only the records that it touched, even when it adds or removes bytes, within the
   limits that README.md gives.
7. Recovery gives me back every intact record under its own number, and never destroys one, wherever
   it's interrupted. Once it has found an intact copy, no later command removes the last intact one.
8. Recovery uses no number again if anything that survives shows that it was given out. Until it
   finishes, no append takes a number that's still to be recovered.
9. When `trim` succeeds, the local segments take at most SIZE, apart from what was appended
   meanwhile. It never removes a segment once the rest fit.
10. An append that needs room doesn't wait for a running `offload` to finish once enough is verified.

## Other rules

### Appending
- A record is a line's bytes without its LF, so a CR is kept. It may be empty, and the last line
  needs no LF.
- A record that's larger than a segment gets its own. One that's larger than the budget is refused
  as soon as that much of it has come, and the rest of the input isn't read. A budget that's lowered
  in the middle of a line is only noticed at its end, or at the old budget.
- `append` commits a group of records at least about once a second, and at the end of each segment.
  Two appends at once may interleave at those points. One that fails has stored all that it
  acknowledged, and perhaps one group more. `status` gives the count.
- An append seals an open segment whose file has another hard link, and begins the next. One whose
  file was cut short or lost takes no more records until `seal` or `recover` closes it.

### Space
- Space is low when an append would take the local segments over their budget, or leave the disk
  with less free space than a set reserve. If cold storage is down then, the append is refused. The
  catalog and the indexes come out of the disk's free space, and not out of the budget.
- An append or `trim` that needs room while another command is uploading looks again five times a
  second, and prints nothing while it waits.
- `trim` drops what's verified before it uses cold storage. It seals the open segment only if that
  has to go too, and then before it uploads, so it stays sealed if the upload fails. It cuts off what
  a crash left after the open segment's records, if that would be over SIZE.
- `trim` counts the segments that had a record when it began, at their latest sizes. It prints its
  lines at the end, and leaves out segments that another command dropped meanwhile.

### Cold storage
- Stores may share a cold folder. A store uploads only to the folder that it was made with, which
  may be moved.
- A bundle takes whole segments until it reaches the bundle size. A smaller one is made only by
  `offload --all`, when an append or `trim` needs room, or before a gap that `recover` found in the
  segments. So `trim` may upload segments that it keeps.
- Cold storage is relied on to refuse a part that doesn't have its SHA-256. The read-back alone isn't
  enough, since a bit that flipped on the way up may flip again on the way back.
- A request is tried ten times, and so is an upload that arrives damaged or reads back wrong. A block
  that arrives damaged is fetched again by itself, and given up on after ten more tries.
- Each request and each byte has a price, and by default a request costs as much as 50,000 bytes. A
  listing costs one request and no bytes. Failed requests are charged too, and a joined fetch is
  charged in full, even if its reply is lost or the read stops partway through it. A bill is for one
  command, and no total is kept.

### Reading
- Overlapping ranges are merged, and records come in the log's order. A read that names a record
  that doesn't exist yet prints nothing and fails, but `N-` may start just past the end.
- A read fetches whole blocks, of about 16 KiB by default, and `--block-size 1` makes it exact. No
  fetch spans two bundles, and none is made for a record that's known to be lost.
- A verified cold copy silently stands in for a local segment that's damaged, missing or
  unreadable. If that's so of a bundle's index, a read warns and fetches the whole bundle. A record
  with two copies fails only if both are damaged, within the limits that README.md gives.
- A command whose output can't be written fails. A read stops before its next segment or bundle.

### Damaged segments
- A damaged segment with no cold copy stops uploads, until it's restored or
  `offload --all --accept-damage` sends it as it is. If its upload had already begun, the first try
  only cancels that. Damage that `recover` has already found stops nothing. `trim` uploads and drops
  the segments before the damaged one, at its first try.
- Not even `--accept-damage` uploads a segment that's damaged and longer than the store left it. Once
  `recover` has seen it, a crash's leftovers that follow its last record are cut off, if that record
  is intact and there's no new damage.

### Recovery
- A folder in COLD is a store if `init` could have named it, or if it has a bundle. Its size is that
  of its bundles.
- A bundle that the catalog has is trusted without a fetch if it's listed with its size, has its
  index, has no known damage and overlaps nothing new. Damage that `--accept-damage` uploaded is
  known. An earlier version didn't note it, so each of that version's bundles that still has a local
  segment is fetched once.
- A segment that `recover` finds with no verified copy, as when its bundle is missing, is uploaded
  again. So are the later ones, since segments are verified oldest first.
- The newest segment is the open one after `recover`, unless it's known to have been sealed or has
  lost its last records. An upload goes on if its index and its segments' sizes are as they were,
  and either it's intact or their bytes haven't changed.
- `recover` keeps an index that survived if it fits its bundle and has smaller blocks than a new one.
- If a lost record's file is put back, the next `recover` prints it as recovered.
- A recovery is unfinished until its report is printed, so a report may come twice but is never lost.
  Meanwhile only `read`, `status` and `recover` start, and an append that was already running waits.
  A refusal leaves it unfinished if it was already, or if two copies differ, unless the catalog has
  that record and agrees with the count.
- A store mustn't be moved in the middle of a write. A running command fails once it finds another
  store in its folder, and it looks each time that it reads the catalog.

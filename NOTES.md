# Notes

## Open questions
- Should rule 12 cover a bundle that decays in cold storage and keeps its size? Noticing that means
  fetching every bundle that has a local segment, at each `recover` or before each drop. I kept a
  healthy store's recovery at one request, so such a bundle still stands in for its segments.
- Should a good copy be safe as soon as it's put back? I took rule 12 to begin when `recover` has seen
  that copy. Before then, it can be dropped for a bundle that has the damage.

## Rules that must always hold
1. A local segment is removed only after its remote copy has been read back and verified.
2. A read gives me every record that I asked for exactly once, in order, wherever it's kept. If it
   can't, it stops and says so. It never skips a record or gives me a damaged one.
3. Two fetches are joined only when the extra bytes cost less than another request, so joining
   never raises my bill.
4. Once I'm told that a record was appended, no crash, power cut or failed request loses it.
5. An append never takes the local segments over their budget.
6. Damage costs me only the records that it touched, even when it adds or removes bytes, and I'm
   never given a damaged record, or one under the wrong number. README.md gives the limits.
7. No command cuts off or overwrites an acknowledged record, within the limits that README.md gives.
8. Recovery gives me back every intact record under its own number, and never destroys one, wherever
   it's interrupted.
9. Recovery uses no number again if anything that survives shows that it was given out. Until it
   finishes, no append takes a number that's still to be recovered.
10. When `trim` succeeds, the local segments take at most SIZE, apart from what was appended
    meanwhile.
11. `trim` never removes a segment once the rest fit.
12. Once `recover` has found an intact copy of a record, no later command removes the last intact one.
13. An append that needs room doesn't wait for a running `offload` to finish once enough is verified.

## Other rules
- A record is a line's bytes without its LF, so a CR is kept. It may be empty, and the last line
  needs no LF.
- A record that's larger than a segment gets its own. One that's larger than the budget is refused
  as soon as that much of it has come, and the rest of the input isn't read. A budget that's lowered
  in the middle of a line is only noticed at its end, or at the old budget.
- `append` commits at least about once a second, and at the end of each segment. Two appends at once
  may interleave at those points.
- An append that fails has stored the start of its input: all that it acknowledged, and perhaps one
  group more. `status` gives the count.
- Space is low when an append would take the local segments over their budget, or leave the disk
  with less free space than a set reserve. If cold storage is down then, the append is refused.
- An append or `trim` that needs room while another command is uploading looks again five times a
  second, and prints nothing while it waits.
- The budget counts segments only. The catalog and the indexes come out of the disk's free space. A
  lower budget takes effect at the next append, and `trim` frees space without waiting for one.
- `trim` drops what's verified before it uses cold storage. It seals the open segment only if that
  has to go too, and then before it uploads, so it stays sealed if the upload fails.
- `trim` counts the segments that had a record when it began, at their latest sizes. It prints its
  lines at the end, and leaves out segments that another command dropped meanwhile.
- `trim` cuts off what a crash left after the open segment's records, if that would be over SIZE.
- A bundle takes whole segments until it reaches the bundle size. A smaller one is made only by
  `offload --all`, when an append or `trim` needs room, or before a gap that `recover` found in the
  segments. So `trim` may upload segments that it keeps.
- Cold storage is relied on to refuse a part that doesn't have its SHA-256. The read-back alone isn't
  enough, since a bit that flipped on the way up may flip again on the way back.
- A cold copy is verified once, and isn't fetched again before the local one is dropped.
- The index has an entry for each block of about 16 KiB, and a read fetches whole blocks.
  `--block-size 1` makes it exact.
- Each byte has a price, as each request does. By default a request costs as much as 50,000 bytes.
- A request is tried ten times, and so is an upload that arrives damaged or reads back wrong. Failed
  requests are charged too. A bill is for one command, and no total is kept.
- A block that arrives damaged is fetched again by itself, and given up on after ten more tries. A
  joined fetch is charged in full, even if its reply is lost or the read stops partway through it.
- A command whose output can't be written fails. A read stops before its next segment or bundle.
- A gap that costs exactly as much as a request isn't fetched. No fetch spans two bundles.
- Overlapping ranges are merged, and records come in the log's order. A read that names a record
  that doesn't exist yet prints nothing and fails, but `N-` may start just past the end.
- A verified cold copy silently stands in for a local segment that's damaged, missing or
  unreadable. If that's so of a bundle's index, a read warns and fetches the whole bundle. A record
  with two copies fails only if both are damaged.
- A damaged segment with no cold copy stops uploads, until it's restored or
  `offload --all --accept-damage` sends it as it is. Its damaged records still fail to read. If its
  upload had already begun, the first try only cancels that. Damage that `recover` has already
  found stops nothing. `trim` still uploads and drops the segments before the damaged one, at
  its first try.
- A lone record between two stretches of noise is read unless the chance of a false one is above
  about 1 in 1,000.
- A segment that's damaged and longer than the store left it isn't cut, written to or uploaded, even
  with `--accept-damage`, until `recover` has seen it. After that, a crash's leftovers that follow its
  last record are cut off as usual, if that record is intact and there's no new damage.
- An open segment whose file was cut short or lost takes no more records until `seal` or `recover`
  closes it.
- Only `recover` brings an old catalog up to date, so until then newer records can't be read.
- A folder in COLD is a store if `init` could have named it, or if it has a bundle. Its size is that
  of its bundles. A listing costs one request and no bytes.
- `recover` reports a loss once, whether or not the catalog had the record, and a read fetches
  nothing for it. If a lost record's file is put back, the next `recover` prints it as recovered.
- A bundle that the catalog has is trusted without a fetch if it's listed with its size, has its
  index, has no known damage and overlaps nothing new. If it's missing, its local segments are
  uploaded again. Damage that `--accept-damage` uploaded is known. An earlier version didn't note
  it, so each of that version's bundles that still has a local segment is fetched once.
- Segments are verified oldest first. So once `recover` finds one with no verified copy, the later
  ones are uploaded again too.
- The newest segment stays open after `recover`, unless it's known to have been sealed or has lost
  its last records. An upload goes on if its index and its segments' sizes are as they were, and
  either it's intact or their bytes haven't changed.
- `recover` keeps an index that survived if it fits its bundle and has smaller blocks than a new one.
- While a recovery is unfinished, only `read`, `status` and `recover` start. An append that was
  already running waits for it. A refusal leaves it unfinished if it was already, or if two copies
  differ, unless the catalog has that record and agrees with the count.
- A recovery is unfinished until its report is printed, so a report may come twice but is never lost.
- A store mustn't be moved in the middle of a write. A running command fails once it finds another
  store in its folder, and it looks each time that it reads the catalog.
- An append seals an open segment whose file has another hard link, and begins the next.
- Stores may share a cold folder. A store uploads only to the folder that it was made with, which
  may be moved.

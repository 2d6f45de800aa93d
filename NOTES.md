# Notes

## Open questions
- **How exact is "only the needed bytes"?** An entry for each record would let the index outgrow a
  small disk, so it has one for each block of about 16 KiB, and a read fetches whole blocks.
  `--block-size 1` makes it exact.
- **What do extra bytes cost?** The spec only names a charge per request. Here each byte has a price
  too, in the same made-up unit. By default a request costs as much as 50,000 bytes.
- **When does space run low?** When an append would take the local segments over their budget, or
  leave the disk with less free space than a set reserve.
- **What if space is low and cold storage is down?** The append is refused. Nothing unverified is
  dropped, and the budget isn't broken.

## Rules that must always hold
1. A local segment is removed only after its remote copy has been read back and verified.
2. A read gives me every record that I asked for exactly once, in order, wherever it's kept. If it
   can't, it stops and says so. It never skips a record or gives me a damaged one.
3. Two fetches are joined only when the extra bytes cost less than another request, so joining
   never raises my bill.
4. Once I'm told that a record was appended, no crash, power cut or failed request loses it.
5. An append never takes the local segments over their budget.

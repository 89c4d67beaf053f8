# Notes

## Open questions
SPEC.md leaves these open. Each has the answer that the program gives today.

- **When is evidence thin?** Below 10 dual-coded records of one old code. `--min-records` changes it.
- **Is a row that isn't in a table a zero?** No, it's missing. An office whose tables leave out their
  zeros has to write them in.
- **What is the old total where a figure is missing or withheld?** Nobody knows, so the sum is kept
  for the published counts. A new figure that lacks a part has a blank count, and the part that is
  known goes in a column of its own.
- **Is a code split if it only splits in other regions?** Yes. The year that was coded both ways
  doesn't show that it never split here. So all its new codes are estimates in every region, and
  all of them lose their count when it's missing or withheld.
- **Is a code exact if its few records all went one way?** No. If even the national evidence is thin,
  it's still used, but the figure is an estimate.

## Rules that must always hold
1. No business is lost or invented: for every region and year, the new counts plus the unassigned
   remainder equal the old total exactly.
2. Any figure that relies on a split is marked as estimated.
3. A missing or withheld figure is never treated as zero.
4. A region's own shares are used when it has enough records, and the national ones when it hasn't.
5. Each part of a split is a whole number, less than one business away from its exact share.
6. A count is left unassigned only if no record shows where its code went, and it's always reported.
7. A run that fails leaves the output file as it was, and no run overwrites one of its inputs.

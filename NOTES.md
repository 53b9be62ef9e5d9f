# Notes

## Open questions about the spec
- **What does it mean for the trend test to fail?** Here it fails when it finds a rise: at most 5%
  of the orderings of the same readings rise as much as the record does. A fall never fails it.
- **What is a risk target?** Here it's the largest acceptable chance that a level is exceeded in
  even one of the coming years. A user may allow some exceedances. A risk equal to the target meets it.
- **Does "once, twice or more" mean exactly or at least?** The report gives both.
- **Do ties put bounds on the trend test too?** Here they don't. The test counts the orderings of
  the readings as they are, so its result is exact, and a tied pair neither rises nor falls.

## Rules that must always hold
1. The odds are exact: each is the share of all orderings of past and future years in which it happens.
2. I'm only ever recommended a level that's in my record, so never one above the highest reading.
3. The recommended level meets my risk target however its ties are broken, and no lower one does.
4. If no level meets my target, I'm told the shortest record that would.
5. The odds of a tied level lie between the stated bounds, however the tie is broken.
6. A missing year counts for nothing, and a damaged line is never taken for a missing year.
7. When the trend test fails, every recommendation warns me that its assumption is in doubt.

# Notes

## Open questions about the spec
- **When is an overlap "needed"?** Taken to be always, unless the economist states the factor, as for
  a change from persons to thousands.
- **How do the overlapping periods set the scale?** Taken to be the ratio of the two series' totals
  over them, with the old series moved onto the successor's scale.
- **Who corrects a flagged threshold?** Taken to be an economist, since the spec only says to flag
  it. Until one has reviewed the flag, no table that depends on it can be published.
- **Can a mistake be undone?** The spec says that observations never change, so a mistyped one can't
  be corrected. It doesn't speak of undoing a splice, so there's a preview and no undo.

## Rules that must always hold
1. A joined series has at most one value per period, and the successor wins wherever both have one.
2. A splice is refused when frequencies differ or a needed overlap is missing, and a refused splice
   changes nothing.
3. Original observations never change.
4. Published tables never change.
5. After a splice, no formula or draft table is left reading either of the two series.
6. A fixed threshold never ends up against another scale without a flag.
7. Every value shows its source and its conversion, and they give exactly that value.

# Notes

## Open questions
- **Is "each star" those of one catalog, or of both?** Both. A matched pair gets two lines, one
  from each side.
- **Is a star of the same catalog a "confusing neighbor"?** SPEC.md only rules out a second
  counterpart, but a telescope could lock on to either star. So a one-to-one match with such a
  neighbor isn't called unambiguous. It's called `crowded`, for those who want to accept it.
- **Does "nearest counterpart" look beyond the radius?** No. A star with none inside is `unmatched`.
- **What's a catalog?** SPEC.md gives no format. It's CSV with the columns `id,ra,dec`, and an id
  is a catalog number, not a name.

## Rules that must always hold
1. I get the same matches as if every pair had been checked with the same distance test, at the
   poles and across zero too.
2. Each star is listed exactly once.
3. A star with two counterparts inside the radius is never called unambiguous, and nor is either
   of those counterparts.
4. The counterpart that's listed is the nearest one, and the separation is the true one.
5. Larger catalogs take more disk, and not more memory.
6. A damaged catalog or a failing disk never gives me a list that passes for a complete one.

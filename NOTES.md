# Notes

## Open questions
- May artists see the picture once it's complete? The spec says that no artist sees beyond the
  strips, and gives no end to that. So only the curator ever gets the picture, to publish as they
  like, and a curator can't draw in their own quilt.
- Do tiles that only touch at a corner adjoin? Here they don't: neighbors share an edge.
- What is a hole? Here it's an unclaimed tile with no path of unclaimed tiles to the picture's rim.

## Rules that must always hold
1. Tiles that share an edge are never being drawn at the same time.
2. Apart from starting tiles, a turn opens only beside a finished tile.
3. No artist gets two adjoining tiles.
4. No artist sees beyond the border strips of finished neighbors.
5. No booking encloses an unclaimed hole.
6. Nobody is booked outside the region and the free days that they gave.
7. A missed deadline releases its tile and shifts the turns that depended on it, and finished work
   is never lost.

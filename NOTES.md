# Notes

## Open questions
- The spec promises delivery only in a connected network. A network in several parts is accepted,
  the promises hold within each part, and a packet for another part is dropped where it starts.
- The spec doesn't say whether links have lengths. They may, and a link without one has length 1, so
  that a route's length is then its number of hops.

## Rules that must always hold
1. Every packet arrives, if any path joins its two routers.
2. No route is more than three times as long as the shortest one.
3. Each hop is decided from only the current router's table and the destination's label.
4. A router has entries for only the landmarks and its own cluster.
5. The table bits that I'm shown are the bits that the routers really use, with nothing left out.
6. The same network, options and seed always give me the same output.

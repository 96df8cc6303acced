# Notes

## Open questions about the spec
- **How is a river projected past its newest reading?** The spec doesn't say. The board carries a
  rise on in a straight line, and never counts on a fall.
- **When is a reading stale, and what does a silent river do?** Both depend on the river, so the map
  says for each gauge. A stale gauge keeps its countdowns running, and doesn't close its roads at
  once.
- **Should a departure have a safety margin?** The spec asks for the latest departure, so none is
  added. Volunteers who want one can put it in their travel times.

## Rules that must always hold
1. If I leave by the time shown, every road on my route stays open under the forecast until I'm all
   the way across it, and the route ends at a shelter.
2. The time shown is the latest there is. No village is called cut off while it has a way out.
3. Nobody is sent down a road that's marked lost or reported closed, whatever the forecast says.
4. A stale reading never makes a countdown longer, and the screen says when one rests on it.
5. The most urgent village that isn't cleared is at the top.
6. What we've marked is still marked after a restart.

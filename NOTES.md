# Notes

## Open questions about the spec
1. **Can a container be cross-lashed?** The spec gives each cell one rod code, so here it can't. A
   cell is one container, and no two containers share a casting. So the only ways to ask for two
   rods on a casting are two codes in a cell, a tier with two rows or a stack with two columns, and
   all three are refused. If a cell should take a left and a right rod, the grid has to change.
2. **Does an eye overrule the loaded height?** The spec accepts a rod "exactly when" there's an eye
   for it, but also allows none above the load. Here a rod has to pass both tests.
3. **Can one eye take several rods?** The spec only asks that an eye reaches, so here it can.
4. **Where does a rod's length come from?** The spec doesn't say. Here each row of the bridge's
   table gives one, and if several rows reach a rod, the first of them counts.

## Rules that must always hold
1. A rod on a loaded container is accepted exactly when the bridge has an eye for its stack, tier
   and angle.
2. No saved pattern has a rod above its stack's loaded height.
3. No corner casting gets two rods pulling the same way.
4. A printed grid reads back as the same pattern, cell for cell.
5. The old pattern is backed up before the new one is saved.
6. The gang's count has every saved rod once, under its length.
7. Nobody's work is dropped without a word: not a saved rod, not a planner's edits, and not a pattern
   that someone else saved meanwhile.

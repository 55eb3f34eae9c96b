# Notes

## Open questions about the spec
- **Who may read?** The spec names readers, but not who they are. Shipboard data is usually held back from the public, so an admin has to give someone a role first. Everyone who has a role sees everything.
- **Where is a core that a scale doesn't mention?** Any sample has to be served on any scale, so such a core stays at its drilled depth, and replies say that the scale didn't place it. For the same reason a scale isn't tied to one site.
- **May a scale or a continuous record be edited?** The spec doesn't say. Here they can't be, so a depth that someone has quoted stays true. A revision gets a new name.
- **How is a mistaken sample put right,** when its section and offset never change? It's withdrawn with a reason, and recorded again.
- **What's a gap?** Here it's a stretch between two pieces of a continuous record. What lies above the first piece or below the last is outside the record, which reports its own top and bottom. Voids inside a section aren't recorded.

## What must always hold
1. My sample's recorded section and offset never change, and a sample that was accepted is never lost.
2. No scale reverses the order of samples within a core. One that would is refused.
3. A continuous record takes each depth from exactly one core.
4. A continuous record reports every gap that it leaves, and none that it doesn't.
5. I can have any sample on any scale, and reading page by page gives me each one once, in order of depth.
6. A depth that I quoted from a scale is still the same tomorrow.
7. Only lab leads define measurement types, only technicians record, and only correlators define scales and continuous records. Someone with no role sees nothing.

# Notes

## Open questions
1. **Is an opened vial ever kept for a later session?** We assume not: what's left at the end of a day's session is lost. That's right for vaccines that are mixed, such as BCG and measles. It overstates the need for a liquid vaccine that a clinic may keep open for 28 days.
2. **Which vaccine gets a full refrigerator?** An allocation is for one vaccine, and counts the space that all the others take. So the one that the manager allocates first gets the space.
3. **May one vaccine's syringes be used for another?** We assume not. Syringes and mixing liquid are counted with the vaccine that they came for, so none is promised twice.

## Rules that must always hold
1. The depot never promises a vial, a syringe or mixing liquid that it doesn't have, and never promises the same one twice.
2. A clinic is never sent more vials than fit in its refrigerator, beside all that it holds and all that's on its way.
3. Each next vial goes to the eligible clinic with the fewest days of supply. None is held back while a clinic is eligible.
4. No vial is sent unless the clinic will have the syringes and the mixing liquid to use every dose in it.
5. A small session is counted as the whole vials that it has to open, and a clinic's need is never marked down because it ran out.
6. Stock is never lost or counted twice in the books, even if requests are repeated or arrive together.
7. A clinic sees and changes only its own records. Only a manager changes the depot's stock or allocates it.

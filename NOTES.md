# Notes

## Open questions about the spec
- The spec gives no file formats. README.md defines one for sheets and one for logs, so a real
  controller's export will need converting.
- Is the logger's clock right? It's taken to be. If it drifts, the controller gets the blame.
- A log can't show whether anybody was waiting, so a stage that may be skipped is never questioned
  when it is.

## Rules that must always hold
1. Every logged second belongs to exactly one cycle or one marked gap.
2. Variation within a plan's allowed limits is never called a fault.
3. A pedestrian or clearance interval that's shorter than its approved minimum is always reported,
   even during manual control, and no interval that met its minimum is.
4. Every cycle that departs from the sheet is counted in exactly one reported departure.
5. A second counts toward the driving window only if a driver who sets off then meets a green at
   every junction.
6. A sheet or a log that can't be understood is refused with the reason. No row is skipped.

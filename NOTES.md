# Notes

## Open questions about the spec
- **Wind exactly at the threshold.** The spec places maneuvers in hours "below" the threshold, and forbids those that "exceed" it. An hour exactly at it isn't used, which meets both.
- **"A set number of degrees".** It's taken to be one setting for the farm, `turn_back`. A plan has at most one maneuver for each turbine, and one that's still due afterward is in the next plan.
- **A controller that doesn't answer.** Nobody knows how far its nacelle turned, so no twist is guessed. The maneuver stays on record as unconfirmed and keeps its outage slot, and a later run ends it when the controller answers.

## Rules that must always hold
1. No maneuver is lost. Each one that starts ends as completed or abandoned, with its remaining twist recorded, even if the tool is killed partway.
2. No more turbines are out for untwisting at once than the farm's cap.
3. After a maneuver, a turbine's recorded twist is its twist before, less the degrees that it really turned in the planned direction.
4. No maneuver is scheduled into an hour whose forecast wind exceeds the threshold.
5. A maneuver never twists a cable further, and never turns it past center.
6. No movement of a nacelle is counted twice, however often its yaw log is read, and whether or not the log shows its maneuvers.

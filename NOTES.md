# Notes

## Open questions
SPEC.md is a short brief. These are the choices that the owner is likeliest to want to change.

- **What happens while there's no standby?** The spec lets no command leave before a standby holds
  its state, so a controller never runs unprotected, even just after a takeover. To keep the barn
  going, there's a third controller as a spare. With two of the three down, the cows wait.
- **What survives a crash?** "Safely copied" is taken to mean that a controller's last complete
  checkpoint and its term are on a disk, and are replaced in one step. The arbiter's record is on a
  disk too. Running memory, held commands and half-received checkpoints are lost.
- **When is an order acknowledged?** When the command that confirms it is released. An order that
  a crash discards before then isn't in force until the barn has sent it again.
- **How does a diversion end?** Each order names its end, as a medicine's withdrawal period does.
  Nothing lifts or shortens it.

## Rules that must always hold
1. No command leaves before the standby holds the state that caused it.
2. A partial checkpoint is never loaded.
3. After a takeover, every acknowledged order to divert a cow's milk is still in force.
4. Nobody takes over without the arbiter's leave, and no term has two primaries.
5. If a cow arrives after an order for her was acknowledged, and before it ends, her milk never
   goes into the tank.
6. No cow is milked at two visits that are less than six hours apart.
7. Once the faults stop, every waiting cow and order gets an answer.

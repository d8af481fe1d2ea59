# Notes

## Open questions
- **What if the camera already shows a private area?** Any move from there would begin with a view
  that breaks rule 1, so it's refused. The app has to cut the stream, lift that area, move away and
  mark it again.
- **Which protocol?** The spec names none. Two slots and stepped speeds describe VISCA, so the driver
  speaks that, to one camera at address 1.
- **Can the slack be measured?** We take it that a position reply counts the motor's turns, and so
  can't show the slack. The app gives an upper bound for it.
- **What shape is a picture?** We take it to be an upright rectangle in pan and tilt, and pan doesn't
  wrap around. A real picture covers more pan at a steep tilt, so an area there has to be marked
  wider, and one behind the camera has to be marked at both ends of the pan range.

## Rules that must always hold
1. No planned view overlaps a private area at its planned zoom.
2. A stop request goes ahead of every waiting command.
3. Each completion is matched to the command that occupied its slot.
4. A saved view is always approached from the same direction.
5. A move starts and ends gently, its axes finish together, and it turns more slowly when zoomed in.
6. Nothing that arrives on the line crashes the driver.

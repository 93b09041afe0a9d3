# Notes

## Open questions about the spec
- **Which simulator reads the output?** The spec names none, so the export is a flat JSON file with
  the unit in each name.
- **Which fields?** The spec says "distances, heights, speeds and winds". The form covers a straight
  descent along the runway's centerline in a steady wind, over flat ground, in aviation units.
  Airspeed is true and horizontal, so there's no temperature, pressure or indicated airspeed.
- **May an incomplete setup be exported?** The spec only forbids a contradictory one. A simulator
  can't start from an unknown value, so an incomplete one is refused too, and nothing has a default.

## Rules that must always hold
1. A value that I typed stays exactly as I typed it, until I retype, clear or release it.
2. Each field says whether it's typed, derived or undetermined, and a derived one names the entries
   that produced it.
3. When I clear an entry, nothing that relied only on it is left behind.
4. The form never guesses. A derived value is the only one that my entries allow.
5. When my entries conflict, I'm told which, and I choose the one to release.
6. A contradictory setup is never exported. The file describes one approach that can be flown, with
   the values that the screen shows.

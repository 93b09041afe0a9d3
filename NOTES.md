# Notes

## Open questions about the spec
None.

## Rules that must always hold
1. A value that I typed stays exactly as I typed it, until I retype, clear or release it.
2. Each field says whether it's typed, derived or undetermined, and a derived one names every entry
   that it relies on. If I type just those into a blank form, in the same order, I get the same
   value.
3. When I clear an entry, nothing that relied only on it is left behind.
4. The form never guesses, or chooses between two flights that both fit my entries. A derived value
   is the only one that they allow.
5. When my entries conflict, I'm told which, and I choose the one to release. If releasing one entry
   would leave no conflict, that entry is marked, named in a conflict's sentence, and offered.
6. A contradictory setup is never exported. The file describes one approach that can be flown, with
   the values that the screen shows.
7. Either value that the form suggests for a field can be typed as it's shown, without a conflict.
8. If the form says that no result relies on an entry, clearing it changes no derived value and
   causes no conflict.
9. The form never assumes a temperature. A result that depends on the air names the entries that
   fixed it, and goes when they do.
10. An exported file's airspeeds, temperatures and heights describe the same air.
11. Temperature, ISA deviation and Indicated airspeed are the *air fields*. If I type none of them,
    I get the same values, conflicts and offers as from a form without them, and the same file, byte
    for byte.
12. A reopened entry has exactly the value that the file gives it.
13. A file that's refused leaves nothing in the form, and stays as it was.
14. A value that's accepted is all that I typed into it, less what I erased.
15. Choosing between two suggested values gives the same flight, whichever field I choose in.

## Other rules
- The form covers a straight descent along the runway's centerline in a steady wind, over flat
  ground, in aviation units. Both airspeeds are horizontal.
- The air fields are optional as a group. Until one is typed they aren't counted as undetermined,
  and their names aren't in the file. After that, all three are needed.
- Temperature and ISA deviation give each other at the runway's elevation. At the aircraft's
  altitude, any two of ISA deviation and the airspeeds give the third. Neither relation is solved
  backward for its height.
- While an air field is typed, an Altitude or Runway elevation that would be shown outside -2000 to
  36000 ft is a conflict, whose sentence gives that range. If its entries are in another conflict
  too, that one may be reported first.
- Time to runway, Descent angle, Runway elevation, ISA deviation, Indicated airspeed, Headwind and
  Crosswind give the flight that fits them within the ranges, and conflict if none does. If two do,
  True airspeed shows both. If three do, it stays undetermined and suggests none.
- The export is one flat JSON object. An incomplete setup is refused, and nothing has a default.
- A field has a fixed number of decimal places, and a value with more is refused, not rounded.
- Distance, height, time, descent angle, descent rate, ground speed and airspeeds have to be above
  zero, and the descent and crab angles below 90°. No value has more than six whole digits.
  Temperature and ISA deviation are from -80.0 to 60.0°C. A typed value outside its range is
  refused, and entries that would derive one are a conflict.
- Extra entries agree if some of the entries, taken as exact, give each of the others once rounded.
  The earliest are taken as exact wherever that works, and a result doesn't name an entry that
  only agrees with its sources. If several were rounded, there may be no such choice, and a small
  difference is reported as a conflict. Clearing an entry can bring that about too, or change which
  ones are exact, which can move a result that didn't name it.
- Making a result an entry may move other results within rounding, with no notice.
- A typed Wind speed of 0 is exact wherever the entries fit that way, whenever it was typed. So is
  an entry that chooses a suggested calm in another field, such as a Crab angle of 0.
- A selected entry that's not in a conflict lists the results that name it. It adds that clearing it
  would cause a conflict, if that would put an entry into one that isn't in one now. Otherwise it
  lists any other results that would change or become undetermined. Delete doesn't ask first.
- Two entries that no third could reconcile are a conflict at once, such as a headwind above the
  airspeed. But a contradiction with an air field may wait until Altitude and Runway elevation have
  values.
- A wind direction, an aircraft heading and a crosswind conflict at once if the crosswind is from
  the opposite side, or isn't zero with the wind exactly on the nose or tail. Just those three are
  blamed. But they fit if other entries give a runway heading, and show that the wind was only
  rounded to the nose or tail.
- Nothing is derived from an entry while it's in a conflict.
- Offers that leave the fewest conflicts come first, and then the oldest entries.
- While I choose among the offers, the selected one and the whole sentence of its conflict can both
  be read. If there's no room for every offer as well, the list scrolls.
- A notice of several lines replaces the help line, if it would otherwise hide a field's row.
- A notice goes at the next key that has a use, even one that says that the file differs.
- An entry that gets a new value becomes the newest. One that's accepted unchanged keeps its place.
- If the entries allow two values, such as a crosswind from either side, the field stays
  undetermined and shows both, or just one if they're shown alike. One that's typed as it's shown
  stands for the unrounded value. A result or a conflict that uses that value names the entries
  behind it, as well as the one that was typed.
- A value that just one of the two would derive chooses it in the same way, in any field. A result
  then also names any entry that links that field to the two, such as the runway heading.
- An entry that only chooses between two flights counts as rounded, even if it would fit as exact.
  It stays exact if that changes no value, or if a newer entry would be exact in its place.
- A value that both flights show alike chooses neither. Once it's typed, the fields that
  they show alike are derived, and each of the others shows both of its values, until an entry tells
  the flights apart. A value at an exact tie agrees with a flight whichever way that's rounded.
- If it takes further entries to make one stand for an unrounded value, a result that would differ
  without them names those too. So does a conflict with that result.
- The runway heading is derived from the wind direction and wind angle, from the aircraft heading
  and crab angle, or from the aircraft heading, the wind's direction and speed, and the airspeed or
  ground speed. In rarer combinations it has to be typed.
- Any wind that's shown as 0.0 kt is a calm, and no direction is derived from its speeds. It needs
  no wind direction or wind angle, and one that has no value is exported as null.
- Directions share one north, true or magnetic. A derived north is 360°, and 0 can be typed too.
- A space of any kind, such as a no-break or zero-width one, starts no value. Ordinary spaces around
  a number or a paste are ignored.
- A time can be typed as 2:30, and is shown in seconds.
- Only a file that's named on the command line is opened, and so approach.json isn't by default.
- The file doesn't say in which order its entries were typed. They reopen in the form's order if
  that gives the file's other values, and otherwise in an order that does.
- If no order gives them, the file opens with what its entries give, and a notice of what differs.
- A reopened lesson counts as exported only if the form has just the file's values. Either way, `q`
  doesn't ask until an entry changes.
- A file's entry has to be a JSON number, written in any way, that's in its field's range and needs
  no more places. A file that gives a name twice is refused, and so is a folder, a pipe or a device.
  Unknown names outside `typed` are ignored, and aren't exported again.
- A file whose entries conflict or are incomplete opens, and can't be exported until that's mended.

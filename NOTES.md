# Notes

## Open questions about the spec
None.

## Rules that must always hold
1. An entry has exactly the value that I gave it, until I retype, clear or release it. That's all
   that I typed into it, less what I erased, or the number in the file that it was reopened from.
2. Each field says whether it's typed, derived or undetermined, and a derived one names every entry
   that it relies on. If I type just those into a blank form, in the same order, I get the same
   value.
3. When I clear an entry, nothing that relied only on it is left behind. If the form says that no
   result relies on it, clearing it changes no derived value and causes no conflict.
4. The form never guesses, or chooses between two flights that both fit my entries. A derived value
   is the only one that they allow. I can type either suggested value as it's shown without a
   conflict, and I get the same flight whichever field I choose in.
5. The form never assumes a temperature. A result that depends on the air names the entries that
   fixed it, and until I type an air field, none of them affects the form or the file.
6. When my entries conflict, I'm told which, and I choose the one to release. If releasing one entry
   would leave no conflict, that entry is marked, named in a conflict's sentence, and offered.
7. A contradictory setup is never exported. The file has the values that the screen shows, and they
   describe one approach that can be flown, with the same air for its airspeeds, temperatures and
   heights.
8. A file that's refused leaves nothing in the form, and stays as it was.

## Other rules
These are the ones that neither SPEC.md nor README.md gives.

**Typing**
- A time can be typed as 2:30, and is shown in seconds. A derived north is 360°, and 0 can be typed
  too.
- A no-break, zero-width or other Unicode space starts no value, like an ordinary one. Ordinary
  spaces around a number or a paste are ignored.

**Exact and rounded entries**
- The oldest entries are taken as exact wherever that works. An entry that gets a new value becomes
  the newest, and one that's accepted unchanged keeps its place.
- Clearing an entry, or making a result an entry, can change which ones are exact. That may move
  other results within rounding, even those that didn't name it, with no notice afterward.
- A result doesn't name an entry that only agrees with its sources. But if it takes further entries
  to make one stand for an unrounded value, a result that would differ without them names those too,
  and so does a conflict with that result.
- Any wind that's shown as 0.0 kt is a calm, and no direction is derived from its speeds. A typed
  Wind speed of 0 is exact wherever the entries fit that way, whenever it was typed. So is an entry
  that chooses a suggested calm in another field, such as a Crab angle of 0.

**Two flights**
- A field that has two possible values suggests both, or just one if they're shown alike. Once that
  one is typed, the fields that the flights show alike are derived, and each of the others suggests
  both of its values. A value at an exact tie agrees with a flight whichever way it's rounded.
- An entry that only chooses a flight counts as rounded, and stands for the unrounded value, even if
  it would fit as exact. It stays exact if that changes no value, or if a newer entry would be exact
  in its place. A result or a conflict that uses the value names that entry, those behind the two
  flights, and any that links them, such as the runway heading.
- If two flights fit a timed descent within the fields' ranges, True airspeed suggests both. If
  three do, it suggests none.

**Deriving and conflicts**
- The runway heading is derived from the wind direction and wind angle, from the aircraft heading
  and crab angle, or from the aircraft heading, the wind's direction and speed, and the airspeed or
  ground speed. In rarer combinations it has to be typed.
- Nothing is derived from an entry while it's in a conflict.
- Two entries that no third could reconcile are a conflict at once, such as a headwind above the
  airspeed.
- A crosswind is from the wrong side if the wind is on the other side of the nose, or if it isn't
  zero with the wind exactly on the nose or tail. Just the wind direction, the aircraft heading and
  the crosswind are blamed. But they fit if other entries give a runway heading, and show that the
  wind was only rounded to the nose or tail.
- The air's range of heights applies to a height as it would be shown, and the conflict's sentence
  gives the range. If its entries are in another conflict too, that one may be reported first.

**The screen**
- A selected entry that's not in a conflict lists the results that name it. It adds that clearing it
  would cause a conflict, if that would put an entry into one that isn't in one now. Otherwise it
  lists any other results that would change or become undetermined. Delete doesn't ask first.
- Offers that leave the fewest conflicts come first, and then the oldest entries. The selected one
  and the whole sentence of its conflict can always be read, and the list scrolls if it has to.
- A notice of several lines replaces the help line, if it would otherwise hide a field's row. Any
  notice goes at the next key that has a use, even one that says that the file differs.

**Reopening**
- A file's entries reopen in the form's order if that gives the file's other values, and otherwise
  in an order that does, if there is one. They're older than any that's typed next.
- A reopened lesson counts as exported only if the form has just the file's values. Either way, `q`
  doesn't ask until an entry changes.
- A file's entry has to be a JSON number, which can be written in any way. A file that gives a name
  twice is refused, and so is a folder, a pipe or a device.
- A file whose entries conflict or are incomplete still opens.

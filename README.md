# Simulator Approach Setup

A full-screen form for the starting state of a simulated landing. Type whichever distances, heights,
temperatures, speeds and winds you know, and the rest fill themselves in. Each field is marked as
typed, derived or undetermined, and the selected one shows its formula and the entries that produced
it, or for an entry, what clearing it would do. If entries conflict, the form says why and offers
them for release.

## Running it
    stet build
    tmp/main lesson.json

The argument is the file to export to, and is reopened if it exists. Without one, the form starts
blank and exports to approach.json. The screen is laid out for a terminal of at least 80 by 24.

| Key | What it does |
|-|-|
| ↑ ↓, Tab, Shift-Tab | Moves between fields |
| Any character but a space, `r`, `x`, `q`, `y` or `n` | Starts a new value. Enter or a move accepts it if it's a number, and Esc drops it |
| Enter | Edits the value that's shown. Enter again makes a derived value an entry |
| Delete, Backspace | Clears the entry. Ctrl-H always counts as Backspace |
| `r` | Lists the entries that conflict, why, and what each would become if you released it |
| `x` | Exports, and asks before it replaces a file |
| `q` | Quits, and asks first if the entries aren't in the file. Ctrl-C doesn't ask |

Try Distance 5 and Descent angle 3, which give a Height of 1592 ft. Type 2000 over that, press `r`,
and release Distance, which becomes 6.28 NM. Add Runway elevation 400, True airspeed 140, Runway
heading 240 and Wind speed 0, and press `x`.

The file is one JSON object. It has each field as the screen shows it, under a name with its unit,
such as `"distance_nm": 6.28`, and a list of the fields that were `"typed"`.

## Choosing between two flights
Ground speed 130, True airspeed 140 and Wind speed 20 fit a wind from either side, so Crosswind
suggests -17.9 or 17.9 kt. Type one, or type any value that just one of them would derive, such as
Crab angle 7.4. The flight is the same either way.

**A value that both show alike chooses neither.** In a light wind, both crosswinds may be 0.0 kt.
Typing that leaves Wind angle undetermined, and it suggests its own two values.

## Reopening a lesson
Quit, and name the file again:

    tmp/main lesson.json

The notice says "Opened lesson.json.", and the form is as you exported it. To give that lesson
another wind, type Wind direction 210 and Wind speed 20, and press `x` and then `y`. The file
doesn't change until that `y`. To keep the old lesson too, copy the file first, and open the copy.

- The reopened entries are like any others, and count as older than those that you type next. The
  file doesn't record their order, so the form looks for one that gives the file's other values.
- **Results always come from the entries.** If the file has other values, the notice says which, as
  in "Opened lesson.json, but Altitude differs from the file." That can happen if it was edited by
  hand. Rarely, it happens to an older lesson with a Wind speed of 0, which used to count as rounded
  and is now exact wherever the entries fit that way, or to one with a light wind whose direction
  its entries don't settle.
- The form starts blank, with a notice of what's wrong, if the file can't be read, isn't one JSON
  object with a `"typed"` list, or lists a field that's unknown, repeated, or without a number that
  you could type. Spacing and the order of names don't matter.

## Indicated airspeed and temperature
In a blank form, try Distance 5, Descent angle 3, Runway elevation 5434, Temperature 30, Indicated
airspeed 140, Runway heading 170 and Wind speed 0. That starts at an Altitude of 7026 ft, with an
ISA deviation of 25.8°C and a True airspeed of 162.7 kt.

**Temperature, ISA deviation and Indicated airspeed are optional, as a group.** Until you type one,
they don't hold back an export, and the file doesn't mention them. After that all three are needed,
and the file has `temperature_c`, `isa_deviation_c` and `indicated_airspeed_kt` after `altitude_ft`.

**No temperature is assumed.** For a standard day, type an ISA deviation of 0.

With heights in feet, and S = 288.15 − 0.0019812 × Altitude:

    ISA deviation      = Temperature − (15 − 0.0019812 × Runway elevation)
    density ratio      = (S ÷ 288.15)^5.25588 × 288.15 ÷ (S + ISA deviation)
    Indicated airspeed = True airspeed × √(density ratio)

- Temperature is the runway's, and the ISA deviation is alike at every height. Pressure is standard,
  and compressibility and instrument error are ignored.
- Both temperature fields go from -80.0 to 60.0°C. While any of the three is typed, an Altitude or
  Runway elevation outside -2000 to 36000 ft is a conflict.
- The relations aren't solved backward for Runway elevation or Altitude, since a tenth of a degree
  or knot would move those by some 50 ft. So a contradiction with the three may go unnoticed until
  both heights have values.
- With a time in place of the distance, as in "two minutes out on a 3° slope", the altitude and the
  true airspeed depend on each other. The form fills in the flight once Time to runway, Descent
  angle, Runway elevation, ISA deviation, Indicated airspeed, Headwind and Crosswind have values.
  It's a conflict if no flight fits, and if several do, you have to type one more value. Other such
  circles may stay undetermined.

## Conflicts that may surprise you
**Several rounded values copied from one real flight can be called a conflict.** The form takes some
entries as exact, so that you can check a result by hand, and those have to give each of the others
once rounded. Wind angle -156, Crosswind -15.5 and Headwind -34.7 all come from a wind of 38 kt, but
no two of them give the third, so they conflict.

**Clearing an entry can cause this.** With Wind speed 38 typed as well, those three fit, and
clearing it makes them conflict. A selected entry warns you with "Clearing it would cause a
conflict."

**If it happens,** press `r` and release one of the values. The form derives it from the others, and
the offer shows what it will become. Or type the entry that you cleared again. It's rarer if you
type only the fields that are still undetermined, but can still happen near a limit. True airspeed
140, Wind speed 15 and Crab angle 6.2 conflict, since taken as exact they need a crosswind of
15.1 kt.

**Some contradictions wait for the runway heading.** A crosswind from the wrong side of the nose is
a conflict at once. But Wind direction and Aircraft heading can contradict other entries unnoticed
until the runway heading is typed or derived, as 240 and 240 do a Headwind of -10. The form doesn't
suggest a runway heading for them, and such a setup is incomplete, so it can't be exported.

## What's proved
**What you type**
- An action changes only the entry that you're acting on. That entry gets a new value only from what
  you typed, and never goes away without a notice of what it was. Only Enter, Delete, Backspace and
  the keys that move can change one. Which of those does what is only tested.
- Outside a dialog, every character that you type starts a value or is added to its end, except that
  a space, `r`, `x`, `q`, `y` and `n` don't start one. Erasing is only tested.
- An action that changes no entry's value changes no result.
- A number is stored exactly as you wrote it, or refused. Every number that's in the field's range
  and fits its places is accepted, and so is every value in range as the form shows it.
- A field counts as typed exactly when it has an entry, and then has that entry's value. Unless
  you're editing it, the text of its row has its value and unit, if it has a value, and says whether
  it's typed, derived or undetermined. Laying the rows out on the screen is only tested.

**Results**
- Results come only from the entries that are there now, so nothing is kept from one that you
  cleared. Working them out always ends.
- A result is what its formula gives, rounded. Each number that goes into it is exactly as you typed
  it, or is another formula's unrounded answer.
- A result names at least one entry, and all those behind its formula's inputs, including those
  behind a suggested value. It never names an entry in a conflict, or a field that isn't typed. That
  it names the entry that chose that value, and no more than it needs, is only tested.
- Temperature, ISA deviation and Indicated airspeed have no value until you type one of them, and a
  derived one names one that you typed.
- If no conflict is reported, the values, before they're rounded, obey every formula whose inputs
  are known, to a hundredth of the last place. This leaves out a formula where it has two answers.
- For a selected entry that's not in a conflict, the form always knows whether clearing it would
  cause one, and if not, which results would change although they don't name it. Turning that into a
  sentence, such as "No result relies on it", is only tested.

That the formulas are the right physics is only tested, and so is the arithmetic that rounds and
compares their answers.

**Conflicts**
- A conflict names at least one entry, and only entries. Each of those is offered for release, with
  the value that it would really get and the number of conflicts that would be left. The order of
  the offers is only tested.
- If releasing one entry would leave no conflict, that entry is offered.

It isn't proved that every conflict is a real contradiction, or that every contradiction is reported
at once. "Conflicts that may surprise you" has exceptions to both.

**Checked while it runs**
- The form solves again with just the entries that a result names. If they don't give the same
  value, it names more, up to every entry that's not in a conflict.
- It also solves again with just the entries that a conflict names. If they fit, it names others, up
  to every entry that's not in an earlier conflict. A crosswind from the wrong side skips this check.

The checks themselves are proved. That results and conflicts go through them, and that you'd get the
same by typing those entries into a blank form in the same order, are only tested.

**Exporting**
- The file is written only at `x`, or at `y` when you're asked about replacing it, and only that `y`
  can replace one. Nothing else in the program uses a file, except that opening reads one.
- Nothing is written while there's a conflict or a needed field has no value. Otherwise `x` tries to
  write the file, unless you're typing a value or in a dialog.
- The file is JSON with exactly the values that the form has then, and a list of the typed fields.
- If Temperature, ISA deviation or Indicated airspeed is typed, the file has a value for all three.
  If none is, it has none. That it then matches earlier versions byte for byte is only tested.
- `q` doesn't quit with entries other than those last saved or opened, unless you agree. It doesn't
  look at whether the file has changed since.

**Reopening**
- Once a file is opened, the entries are just the fields that it lists as typed, each with exactly
  the file's number.
- If a result isn't exactly the file's number, the setup doesn't count as exported. That the same
  goes for an undetermined field that has a number in the file is only tested.
- A file that's refused leaves no entry in the form.

It's only tested that each field has the right name in the file, for both writing and reading. So is
that the command line's file is opened, which files are refused, what the notice says, and that an
exported lesson reopens with the same results. The search for its order gives up after 200 tries,
and the most that half a million drawn setups needed was 28.

The proofs assume the claims of Stet's libraries, and say nothing of a key at which the program
panics. That solving and drawing don't panic is only tested, as is the view's passing on of keys.
The limit on files, to approach.json and the one on the command line, is checked at run time.

## What's only tested
Besides what's named above, the fields' ranges, the sentences, the dots that mark a result's
sources, that either suggested value can be typed without a conflict, that entries which fit do so
in any order, that a calm is exact wherever it can be, and that the form fills in all that it can.

Where a formula has two answers and exact entries leave one, the step that chooses it is proved to
do so only if the other leads to a conflict. Choosing by a rounded entry is only tested, and so it
isn't proved that no result is a guess. Drawn setups check that every field chooses as the suggested
value does, and drawn pairs of flights that nothing is shown that's true of only one.

Generated flights are worked out by a separate vector model, and compared with each rule and with
the form. Each formula that's shown in symbols is read and worked out for one such flight, and
exported files are checked against the textbook equations. The flights that fit a timed descent are
compared with a scan of every height, and the quick search that rules out long lists of entries with
the full one. A script drives the built program with every field typed, and with one of the
slowest forms that are known, which it then reopens.

## Where things are
| File in src/ | What it has |
|-|-|
| fields, rules | The fields with their units and ranges, and the relations between them |
| timed_descent | The flights that fit a time, a slope and an indicated airspeed |
| proofs/digits | Why numbers are read and shown exactly |
| derivation, field_set | What follows from exact values, and from which of them |
| choosing | The flights that are left where a formula has two answers, and what chooses one |
| solver, dead_ends | Rounding and conflicts, and a quick way to show that entries don't fit |
| reordering | An order of the entries that gives a file's results |
| form, export, lesson | The entries, their results and the offers, and writing and reading the file |
| app, keys, view, wording, main | The interface |

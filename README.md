# Simulator Approach Setup

This is a full-screen form in which a flight instructor sets up the starting state of a simulated
landing. You type whichever distances, heights, temperatures, speeds and winds you know, and the
rest fill themselves in. When the setup is complete and consistent, you export it as a JSON file for
the simulator.

## A first lesson
Build the program, and start it in a terminal of at least 80 by 24:

    stet build
    tmp/main

To type a value, move to its field with ↑ and ↓, type the number, and press Enter.

1. Type Distance 5 and Descent angle 3. The form derives a Height of 1592 ft.
2. Type 2000 over that Height. The three entries now conflict, and the form says why.
3. Press `r` to see what you can release, and press Enter to take the first offer. Distance becomes
   6.28 NM.
4. Type Runway elevation 400, True airspeed 140, Runway heading 240 and Wind speed 0.
5. Press `x` to export, and `q` to quit.

The folder now has approach.json:

    {
      "distance_nm": 6.28,
      "height_ft": 2000,
      "descent_angle_deg": 3.00,
      "time_to_runway_s": 161.5,
      "ground_speed_kt": 140.0,
      "descent_rate_fpm": 743,
      "runway_elevation_ft": 400,
      "altitude_ft": 2400,
      "true_airspeed_kt": 140.0,
      "runway_heading_deg": 240.0,
      "wind_direction_deg": null,
      "wind_speed_kt": 0.0,
      "wind_angle_deg": null,
      "headwind_kt": 0.0,
      "crosswind_kt": 0.0,
      "crab_angle_deg": 0.0,
      "aircraft_heading_deg": 240.0,
      "typed": [
        "height_ft",
        "descent_angle_deg",
        "runway_elevation_ft",
        "true_airspeed_kt",
        "runway_heading_deg",
        "wind_speed_kt"
      ]
    }

The file has each field as the screen shows it, and lists the fields that you typed. A calm needs no
wind direction or wind angle, so those are null here. Nothing has a default, and a setup that's
incomplete or has a conflict can't be exported.

## Using the form
A value that you typed is an *entry*, and one that the form derived is a *result*. Each field is
marked as typed, derived or undetermined. If you select a result, the side panel shows its formula
and the entries that produced it. If you select an entry, it says what clearing that would do.

| Key | What it does |
|-|-|
| ↑ ↓, Tab, Shift-Tab | Moves between fields |
| Any character but a space, `r`, `x`, `q`, `y` or `n` | Starts a new value. Enter or a move accepts it if it's a number, and Esc drops it |
| Enter | Edits the value that's shown. Enter again makes a result an entry |
| Delete, Backspace | Clears the entry. Ctrl-H always counts as Backspace |
| `r` | Lists the entries that conflict, why, and what each would become if you released it |
| `x` | Exports, and asks before it replaces a file |
| `q` | Quits, and asks first if the entries haven't been exported. Ctrl-C doesn't ask |

### Reopening a lesson
If you name a file, the form opens it if it exists, and exports to it. Without a name, the form
always starts blank.

    tmp/main approach.json

The notice at the bottom says "Opened approach.json.", and the form is as you exported it. To give
the lesson a wind, type Wind direction 210 and Wind speed 20, and press `x` and then `y`. The file
doesn't change until that `y`. To keep the old lesson too, copy the file first, and open the copy.

**A name that you add to a file by hand is dropped at the next export,** with no warning. A
`"note"`, for example, is ignored when the file is opened, and isn't written again.

**Results always come from the entries.** If the file has other values, the notice names up to three
of them, as in "Opened approach.json, but Altitude differs from the file." If there are more, it
only counts them. This can happen to a file that was edited by hand. Rarely, it happens to a lesson
from an older version that has a calm, or a light wind whose direction its entries don't settle.

The form starts blank, with a notice of what's wrong, if the file can't be read or isn't one JSON
object with a `"typed"` list. It does so too if that list has a field that's unknown, repeated, or
without a number that you could type. Spacing and the order of names don't matter.

### Choosing between two flights
Ground speed 130, True airspeed 140 and Wind speed 20 fit a wind from either side, so Crosswind
suggests -17.9 or 17.9 kt. You can type one of those, or any value that just one of them would
derive, such as Crab angle 7.4. The flight is the same either way.

A value that both flights show alike chooses neither. In a light wind, both crosswinds may be
0.0 kt. If you type that, Wind angle stays undetermined, and suggests its own two values.

### Indicated airspeed and temperature
In a blank form, try Distance 5, Descent angle 3, Runway elevation 5434, Temperature 30, Indicated
airspeed 140, Runway heading 170 and Wind speed 0. That flight starts at an Altitude of 7026 ft,
with an ISA deviation of 25.8°C and a True airspeed of 162.7 kt.

Temperature, ISA deviation and Indicated airspeed are the *air fields*, and they're optional as a
group. Until you type one, they don't count as missing, and the file doesn't mention them. After
that all three are needed, and the file has `temperature_c`, `isa_deviation_c` and
`indicated_airspeed_kt` after `altitude_ft`. No temperature is assumed, so for a standard day, type
an ISA deviation of 0.

The form solves these equations for any of their temperatures and airspeeds. Heights are in feet,
and S is 288.15 − 0.0019812 × Altitude.

    ISA deviation      = Temperature − (15 − 0.0019812 × Runway elevation)
    density ratio      = (S ÷ 288.15)^5.25588 × 288.15 ÷ (S + ISA deviation)
    Indicated airspeed = True airspeed × √(density ratio)

If you give a time in place of the distance, as in "two minutes out on a 3° slope", the altitude and
the true airspeed depend on each other. The form fills in the flight once Time to runway, Descent
angle, Runway elevation, ISA deviation, Indicated airspeed, Headwind and Crosswind have values. It's
a conflict if no flight fits, and if several do, you have to type one more value. Other values that
depend on each other in this way may stay undetermined.

## Limits
- The form covers a straight descent along the runway's centerline, over flat ground and in a steady
  wind. Both airspeeds are horizontal, and all directions share one north, true or magnetic.
- Temperature is the runway's, and the ISA deviation is the same at every height. Pressure is
  standard, and compressibility and instrument error are ignored.
- Each field has a fixed number of decimal places, and a value with more is refused, not rounded.
- Distance, height, time, descent angle, descent rate, ground speed and the airspeeds have to be
  above zero, and the descent and crab angles below 90°. Both temperature fields go from -80.0 to
  60.0°C, and no value has more than six whole digits. A value outside its range is refused if you
  type it, and is a conflict if your entries would derive it.
- While an air field is typed, an Altitude or a Runway elevation outside -2000 to 36000 ft is a
  conflict.
- The air never gives a Runway elevation or an Altitude, since a tenth of a degree or a knot would
  move those by some 50 ft. So a contradiction with an air field may go unnoticed until both heights
  have values.
- At 80 by 24, a notice of three lines hides a row of the form until the notice goes. A very long
  file name can cause that, and a taller terminal avoids it.
- The form doesn't notice if something else changes the file. It still says that the setup was
  saved, and `q` quits without asking.

### Conflicts that may surprise you
**Several rounded values copied from one real flight can be called a conflict.** The form takes some
entries as exact, so that you can check a result by hand, and those have to give each of the others
once rounded. Wind angle -156, Crosswind -15.5 and Headwind -34.7 all come from a wind of 38 kt, but
no two of them give the third, so they conflict.

Clearing an entry can cause this. With Wind speed 38 typed as well, those three fit, and clearing it
makes them conflict. A selected entry warns you with "Clearing it would cause a conflict."

If it happens, press `r` and release one of the values, or type the entry that you cleared again.
It's rarer if you type only the fields that are still undetermined, but it can still happen near a
limit. True airspeed 140, Wind speed 15 and Crab angle 6.2 conflict, since taken as exact they need
a crosswind of 15.1 kt.

**Some contradictions wait for the runway heading.** A crosswind from the wrong side of the nose is
a conflict at once. But Wind direction and Aircraft heading can contradict other entries unnoticed
until the runway heading is typed or derived, as 240 and 240 do a Headwind of -10. The form doesn't
suggest a runway heading for them, and such a setup is incomplete, so it can't be exported.

## What's proved
`stet prove --thorough` proves everything in this section, for all inputs. The proofs assume the
claims of Stet's libraries, and say nothing of a key at which the program panics.

**What you type**
- An action changes only the entry that you're acting on. That entry gets a new value only from what
  you typed, and never goes away without a notice of what it was. Only Enter, Delete, Backspace and
  the keys that move can change one.
- Outside a dialog, every character that you type starts a value or is added to its end, except that
  a space, `r`, `x`, `q`, `y` and `n` don't start one.
- An action that changes no entry's value changes no result.
- A number is stored exactly as you wrote it, or refused. Every number that's in the field's range
  and fits its places is accepted, and so is every value in range as the form shows it.
- A field counts as typed exactly when it has an entry, and then has that entry's value. Unless
  you're editing it, the text of its row says whether it's typed, derived or undetermined, and has
  any value with its unit.

**Results**
- Results come only from the entries that are there now, so nothing is kept from one that you
  cleared. Working them out always ends.
- A result is what its formula gives, rounded. Each number that goes into it is exactly as you typed
  it, or is another formula's unrounded answer.
- A result names at least one entry, and all those behind its formula's inputs, including those
  behind a suggested value. It never names an entry in a conflict, or a field that isn't typed.
- The air fields have no value until you type one of them, and a derived one names one that you
  typed.
- If no conflict is reported, the values, before they're rounded, obey every formula whose inputs
  are known, to a hundredth of the last place. This leaves out a formula where it has two answers.
- Where a formula has two answers, the step that picks one from exact entries does so only if the
  other leads to a conflict.
- For a selected entry that's not in a conflict, the form always knows whether clearing it would
  cause one, and if not, which results would change although they don't name it.

**Conflicts**
- A conflict names at least one entry, and only entries. Each of those is offered for release, with
  the value that it would really get and the number of conflicts that would be left.
- If releasing one entry would leave no conflict, that entry is offered.

**Exporting**
- The file is written only at `x`, or at `y` when you're asked about replacing it, and only that `y`
  can replace one. Nothing else in the program uses a file, except that opening reads one.
- Nothing is written while there's a conflict or a needed field has no value. Otherwise `x` tries to
  write the file, unless you're typing a value or in a dialog.
- The file is JSON with exactly the values that the form has then, and a list of the typed fields.
  It has all three air fields if one is typed, and otherwise has none.
- `q` doesn't quit with entries other than those last saved or opened, unless you agree.

**Reopening**
- Once a file is opened, the entries are just the fields that it lists as typed, each with exactly
  the file's number.
- If a result isn't exactly the file's number, the setup doesn't count as exported.
- A file that's refused leaves no entry in the form.

## What's checked while it runs
The first two of these checks are proved to do what's said here.
- The form solves again with just the entries that a result names. If they don't give the same
  value, it names more, up to every entry that's not in a conflict.
- It also solves again with just the entries that a conflict names. If they fit, it names others, up
  to every entry that's not in an earlier conflict. A crosswind from the wrong side skips this
  check.
- Stet's runtime denies the program every file but approach.json and the one that you name.

## What's only tested
`stet test --thorough --scripts` tests everything in this section, and none of it is proved.

**The physics.** Tests check that the formulas are right, along with the fields' ranges and the
arithmetic that rounds and compares answers. A separate vector model works out generated flights,
which are compared with each rule and with the form. Each formula that's shown in symbols is read
and worked out for one such flight, and exported files are checked against the textbook equations.
The flights that fit a timed descent are compared with a scan of every height.

**Results.** Tests check that the form fills in all that it can, and that a calm is exact wherever
it can be. They check that a result names no more entries than it needs, that it goes through the
check above, and that typing those entries into a blank form in the same order gives it again.

**Choosing between two flights.** It isn't proved that no result is a guess, because choosing by a
rounded entry is only tested. Tests check that either suggested value can be typed without a
conflict, that every field chooses as the suggested value does, and that a result names the entry
that chose. Generated pairs of flights check that nothing is shown that's true of only one.

**Conflicts.** It isn't proved that every conflict is a real contradiction, or that every
contradiction is reported at once, and "Conflicts that may surprise you" has exceptions to both.
Tests check that entries which fit do so in any order, that a conflict's entries conflict in a blank
form too, and that the offers come in the right order. The quick search that rules out long lists of
entries is compared with the full one.

**The screen and the keys.** Tests check that the view passes keys on, what Enter, Delete, Backspace
and the moves each do, and how a character is erased. They check the layout of the rows, the dots
that mark a result's sources, and the sentences and notices, such as "No result relies on it". They
also check that solving and drawing don't panic.

**Files.** Tests check the file's exact layout, and each field's name in it, for both writing and
reading. They check that the command line's file is opened, which files are refused, and that a
setup doesn't count as exported if the file has a number for an undetermined field.

They also check that an exported lesson reopens with the same results. The file doesn't record the
order of its entries, which decides the exact ones, so the form searches for an order. It gives up
after 200 tries, and the most that half a million generated setups needed was 28.

**The built program.** A script types every field into it. It then types one of the slowest forms
that are known, exports it and reopens it.

## Where things are
| File in src/ | What it has |
|-|-|
| fields, rules | The fields with their units and ranges, and the relations between them |
| timed_descent | The flights that fit a time, a slope and an indicated airspeed |
| proofs/digits | Why numbers are read and shown exactly |
| derivation, field_set | What follows from exact values, and from which of them |
| solver | Whether the entries fit. It's the place to start, and the next seven rows are its parts |
| search | Which entries are exact and which are rounded, with calms as a special case |
| choosing | The flights that are left where a formula has two answers, and what chooses one |
| dead_ends, reach | A quick way to show that entries don't fit, and which fields the rules might reach |
| wrong_side | A crosswind from the wrong side, before there's a runway heading |
| blame | The entries that a conflict names |
| results | The results, their sources and the suggestions |
| reordering | An order of the entries that gives a file's results |
| form, export, lesson | The entries, their results and the offers, and writing and reading the file |
| app, keys, view, wording, main | The interface |

A file's tests are beside it, as blame.tests is for blame.stet, though export.tests covers lesson
too. The interface is tested mostly in src/screens, which types keys and reads the screen, with a
file for each subject. The tests share their flights and entries through samples.tests, and their
checks of a form through form_checks.tests. The script is test/run.stet.

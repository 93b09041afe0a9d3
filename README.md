# Simulator Approach Setup

A full-screen form for the starting state of a simulated landing. Type whichever distances, heights,
speeds and winds you know, and the rest fill themselves in. Each field is marked as typed, derived
or undetermined, and the selected one shows its formula and the entries that produced it. If entries
conflict, the form says why and offers them for release.

## Running it
    stet build
    tmp/main lesson.json

The argument is the file to export to, and is approach.json if it's left out. The screen is laid out
for a terminal of at least 80 by 24.

| Key | What it does |
|-|-|
| ↑ ↓, Tab, Shift-Tab | Moves between fields |
| A digit, `-` or `.` | Starts a new value. Enter or a move accepts it, and Esc drops it |
| Enter | Edits the value that's shown. Enter again makes a derived value an entry |
| Delete, Backspace | Clears the entry |
| `r` | Lists the entries that conflict, and what each would become if you released it |
| `x` | Exports, and asks before it replaces a file |
| `q` | Quits, and asks first if the entries weren't exported. Ctrl-C doesn't ask |

Try Distance 5 and Descent angle 3, which give a Height of 1592 ft. Type 2000 over that, press `r`,
and release Distance, which becomes 6.28 NM. Add Runway elevation 400, True airspeed 140, Runway
heading 240 and Wind speed 0, and press `x`.

The file is one JSON object. It has each field as the screen shows it, under a name with its unit,
such as `"distance_nm": 6.28`, and a list of the fields that were `"typed"`.

## What's proved
- An action changes only the entry that you're acting on. That entry gets a new value only from what
  you typed, and never goes away without a notice of what it was. Which key is which action, reading
  the digits and drawing the screen are only tested.
- A field counts as typed exactly when it has an entry, and then has that entry's value.
- The results are always the solver's answer for the entries that are there now, so nothing is kept
  from one that was cleared.
- An export writes no file while the solver reports a conflict or a needed field has no value, and
  otherwise always tries to write one. Finding the conflicts is only tested.

## What's only tested
The geometry, which entries a result names, the offers, the file's contents, and asking before a file
is replaced. Generated flights are worked out by a separate vector model and compared with the form,
and exported files are checked against the textbook equations. A script drives the built program
with every field typed.

## Where things are
| File in src/ | What it has |
|-|-|
| fields, rules | The fields with their units and ranges, and the relations between them |
| derivation, field_set | What follows from exact values, and from which of them |
| solver | Rounding and conflicts |
| form, export | The entries, their results and the offers, and the file |
| app, keys, view, wording, main | The interface |

# Reviews
The bugs below have since been fixed. Of the questions, the owner had a stray first character
refused, and left the rest as they are.

## 2027-01-08, after "Reopen an exported lesson" (5cddcd7)
Two small bugs, both seen in the built program at 80 by 24. Entries are typed in the order given.

### Bugs
**1. The form guesses which side a light wind is on, and exports the guess.**
- Input: Distance 5, Time to runway 182, True airspeed 99.9 and Wind speed 1. Crosswind says "Type
  0.0 kt", so type 0. Add Descent angle 3, Runway elevation 400 and Runway heading 240, and press `x`.
- Right answer: no entry tells left from right, so Wind angle 2.7° fits just as well as -2.7°, and
  the form accepts 2.7 if it's typed. By rule 4 of NOTES.md, it mustn't derive either one.
- What it did: it showed Wind angle -2.7° and Wind direction 237.3° as derived, and exported them.
- It also guesses between ahead and behind. True airspeed 85, Crab angle 0.2, Wind speed 0.3 and the
  suggested Headwind 0 give Wind angle 98.5°, though 81.5° fits as well. I saw neither guess in a
  wind above 1 kt.

**2. A notice with a file name in wide characters hides the last row.**
- Input: open `羽田空港の横風着陸訓練第三回.json`, which holds `{"a":1}`.
- Right answer: all twenty rows. NOTES.md says that a notice of two lines replaces the help line.
- What it did: it kept the help line, and Aircraft heading was out of view while the notice showed.

### For the owner to decide
- **Should an older calm lesson reopen with other values?** This is the open question in NOTES.md.
  With the build from before the ticket, export its case 7 plus Descent angle 3 and Runway elevation
  400. It reopens with a notice, and `x`, `y` changes the file's heading from 239.9 to 240.0. Of
  334,000 drawn calm lessons from that version, 34 differed, and all could still be exported.
- **Should "differs from the file" last beyond one key?** In the file of case 1, edit `altitude_ft`
  to 7000, open it and press ↓. The notice goes, and `x`, `y` writes 7026 with no further warning.
- **Should names that were added to a file be dropped silently?** A lesson with a `"note"` added
  opens with "This setup was saved", and `x`, `y` removes the note.
- **Should the form notice that its file was replaced?** Open one lesson in two terminals. Export
  Distance 7 from the first, and 8 from the second, which asks only the usual "already exists". The
  first still says "This setup was saved", and `q` quits at once, so its setup is lost.
- **Should a stray first character be refused?** Typing `M05` into Temperature, as a weather report
  writes -5, gives 5.0°C. Typing `−10` with a typographic minus gives a Crosswind of 10.0 kt.

### What I tried, and found sound
- **Files, in the built program:** cut short, doubled, nested, 24 MB long, with a byte-order mark,
  CR LF, exponents, escapes or control characters. Also links, a pipe, a folder, a missing folder,
  a paste with a line break, and resizing under a dialog.
- **Drawn forms, through a scratch caller of the same solver and reader:** 131,000 ordinary finished
  setups and 219,000 with extreme values all reopened with the same values, and the ordinary ones
  met separately written equations. In 790,000 partial forms, each result came back from the entries
  that it names, and suggested and derived values could be typed. Nothing panicked. One unreal setup,
  at some 85,000 kt, fitted in one order and not in another.
- **Speed:** a search for slow forms got `r` up to 1.9 s with all twenty fields typed, just inside
  the two seconds that were asked for. The slowest made-up file took 4.5 s to open.

## 2027-01-08, a second look at the same code (345e4a8)
Three more bugs, all seen in the built program at 80 by 24. The two above are still open.

### Bugs
**1. A right Crab angle or Aircraft heading is called a conflict, and so is every other value.**
- Input: Ground speed 130, True airspeed 140 and Wind speed 20. Crab angle says "Undetermined. Type
  it", so type 7.4.
- Right answer: no conflict, and a Crosswind of 17.9 kt. The three speeds, taken as exact, give
  ±7.36°, and the form itself derives 7.4° if that Crosswind is typed instead. NOTES.md says that
  entries agree if some, taken as exact, give the others once rounded. It also says that a field
  with two possible values shows both, and that one which is typed stands for the unrounded value.
  README.md's exception is for several rounded values, and here there's one.
- What it did: it suggested neither value, and then marked all four entries, with "Headwind can't be
  both 8.846 kt … and 8.834 kt". With Distance 5, Descent angle 3, Runway elevation 400 and Runway
  heading 240 added, `x` is refused.
- The same goes for those speeds with Runway heading 240 and Aircraft heading 247.4, and for True
  airspeed 140, Wind speed 10, Headwind 5 and Crab angle 3.5. Through a scratch caller, no value at
  all of the last field fitted in any of the three. The right Crab angle conflicted with 136 of 396
  sets of the three speeds, and with 122 of 396 that had a Headwind, all in multiples of 5 kt.

**2. Backspace is ignored on a terminal that sends it as Ctrl-H, so a wrong number is accepted.**
- Input: after `stty erase '^H'`, type `12`, Backspace (byte 8), `5` and Enter into Wind speed.
- Right answer: 15.0 kt, since Backspace erases a draft's last character.
- What it did: it took 125.0 kt, with no notice.

**3. README.md's way to avoid a false conflict doesn't always work, even apart from bug 1.**
- Input: True airspeed 140, Wind speed 15 and Crab angle 6.2, as in a direct crosswind (6.15°).
- Right answer: no conflict, since README.md says "To avoid it, type only the fields that are still
  undetermined", and each of them was. They do fit once Wind angle 90 is added.
- What it did: it said "No value of Headwind fits". Following that advice with the rounded values of
  12,000 drawn flights, many with the wind along or across the runway, gave a conflict in 834. That
  count includes bug 1.

### For the owner to decide
- **Should making a derived value an entry move other results?** Type Crab angle 2.3, Ground speed
  57.9, Wind speed 5 and Headwind 4.3, and press Enter twice on True airspeed. Wind angle goes from
  30.2° to 30.0°, with no notice. Some result moved a little in 61 of 11,166 drawn setups.
- **Should a common mistake get a clearer sentence?** Ground speed 150, True airspeed 140 and Wind
  angle 0 rightly conflict. But the form says that Headwind can't be both -10.0 kt and 10.0 kt, and
  names the same three entries for each.

### What I tried, and found sound
- **Guesses:** 40,000 forms of two to four round entries for the wind and speeds, through a scratch
  caller, against a separate numerical search for flights. It found no flight for a form in conflict,
  and none with a value other than those derived or suggested. The contradictions that the form
  missed were those that wait for the runway heading, as README.md says.
- **Rounded entries, through that caller:** 48,000 forms each fitted in both of two orders or in
  neither. All 14,666 suggested values could be typed, and accepting derived values caused no
  conflict. Nothing panicked there, or in 60,000 forms with values swapped in from other flights.
- **The terminal, in the built program:** Ctrl-Z and `fg`, Esc followed at once by a digit, an empty
  paste, a 40 by 12 screen, a long path with spaces, odd arguments, and changing the wind after
  fixing one of its results.

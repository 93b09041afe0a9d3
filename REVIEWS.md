# Reviews

## 2027-01-08, after "Reopen an exported lesson" (5cddcd7)
Two small bugs, both seen in the built program at 80 by 24. Entries are typed in the order given.

### Bugs
**1. The form guesses which side a light wind is on, and exports the guess.**
- Input: Distance 5, Time to runway 182, True airspeed 99.9 and Wind speed 1. Crosswind says "Type
  0.0 kt", so type 0. Add Descent angle 3, Runway elevation 400 and Runway heading 240, and press `x`.
- Right answer: no entry tells left from right, so Wind angle 2.7° fits just as well as -2.7°, and
  the form accepts 2.7 if it's typed. By rule 4 of NOTES.md, it mustn't derive either one.
- What it did: it showed Wind angle -2.7° and Wind direction 237.3° as derived, and exported them.
- It also guesses between ahead and behind. True airspeed 85, Crab angle 0.2, Wind speed 0.3 and the
  suggested Headwind 0 give Wind angle 98.5°, though 81.5° fits as well. I saw neither guess in a
  wind above 1 kt.

**2. A notice with a file name in wide characters hides the last row.**
- Input: open `羽田空港の横風着陸訓練第三回.json`, which holds `{"a":1}`.
- Right answer: all twenty rows. NOTES.md says that a notice of two lines replaces the help line.
- What it did: it kept the help line, and Aircraft heading was out of view while the notice showed.

### For the owner to decide
- **Should an older calm lesson reopen with other values?** This is the open question in NOTES.md.
  With the build from before the ticket, export its case 7 plus Descent angle 3 and Runway elevation
  400. It reopens with a notice, and `x`, `y` changes the file's heading from 239.9 to 240.0. Of
  334,000 drawn calm lessons from that version, 34 differed, and all could still be exported.
- **Should "differs from the file" last beyond one key?** In the file of case 1, edit `altitude_ft`
  to 7000, open it and press ↓. The notice goes, and `x`, `y` writes 7026 with no further warning.
- **Should names that were added to a file be dropped silently?** A lesson with a `"note"` added
  opens with "This setup was saved", and `x`, `y` removes the note.
- **Should the form notice that its file was replaced?** Open one lesson in two terminals. Export
  Distance 7 from the first, and 8 from the second, which asks only the usual "already exists". The
  first still says "This setup was saved", and `q` quits at once, so its setup is lost.
- **Should a stray first character be refused?** Typing `M05` into Temperature, as a weather report
  writes -5, gives 5.0°C. Typing `−10` with a typographic minus gives a Crosswind of 10.0 kt.

### What I tried, and found sound
- **Files, in the built program:** cut short, doubled, nested, 24 MB long, with a byte-order mark,
  CR LF, exponents, escapes or control characters. Also links, a pipe, a folder, a missing folder,
  a paste with a line break, and resizing under a dialog.
- **Drawn forms, through a scratch caller of the same solver and reader:** 131,000 ordinary finished
  setups and 219,000 with extreme values all reopened with the same values, and the ordinary ones
  met separately written equations. In 790,000 partial forms, each result came back from the entries
  that it names, and suggested and derived values could be typed. Nothing panicked. One unreal setup,
  at some 85,000 kt, fitted in one order and not in another.
- **Speed:** a search for slow forms got `r` up to 1.9 s with all twenty fields typed, just inside
  the two seconds that were asked for. The slowest made-up file took 4.5 s to open.

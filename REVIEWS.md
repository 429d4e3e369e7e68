# Reviews

## 2027-01-08, at d996c75

The built page was driven in Chromium, with a mouse, keys and emulated touch.

- **The proved rules,** on 80 random farms with gaps and shifts, were checked from outside the page: the unknown marks, the running account, each stated saving, the blower, hours, rests and pins after "Move all" and planning, planning twice, and a shift against an earlier start. None broke.
- **Pasting:** about 40 odd logs, with zones, decimal commas, units, fillers, a log cut short and one pasted twice. Shifts at and past their limits, and odd pen names in the form and the file.
- **Saved work:** Undo and Redo, two tabs, full storage, and a save that's cut short or breaks the blower's rule. Keys in dialogs, double clicks, and leaving a field half typed.
- **Size:** 1,441 rows at 128 depths, 12 deep pens of 12 meals, and "Move all" on 150 clips. No step took 2 s.

### Bugs, worst first

**1. On a touch screen, a typed setting goes to another clip, even a pinned one.**
- Input: on a first visit, at 1024×1366 with touch, pin Inner's clip at 06:40. Tap Middle's clip at 08:10, tap the figure beside Repeat, and type 7, without Enter. Touch and hold Inner's clip until it lifts, let go, and tap the page's title.
- Right answer: Middle's clip has 7 pulses, as it does if Inner's is tapped, and not held. At worst the 7 is dropped. Inner's keeps its 66, since nothing was typed for it.
- What it did: Inner's pinned clip went from 66 pulses to 7, and from 264.0 kg to 28.0. Middle's kept 66. That was saved, with no warning. A typed rate goes astray too, and so does either if the held clip is dragged. With a mouse it's right.

**2. A double click on a dialog's button can add a clip.**
- Input: on a first visit, at 1920×1080, scroll down 100 px. Click Inner's name, and double-click Save, with 150 ms between the clicks.
- Right answer: the form closes, and the six clips are as they were. README.md says that changing a pen changes nothing else, and no lane was double-clicked.
- What it did: it added and saved a clip of 312.0 kg for Outer at 15:26, so Outer "eats 762 of 600 kg". Cancel does the same. It happens when the button lies over a lane, and was also seen at 1440×900 and 1366×768. Undo takes the clip away, if it's noticed.

**3. A heading in inches a second is read as cm/s.**
- Input: a pen as in the ticket's cases (60 m pipe, catch 100%), and a clip of 10 pulses at 10:00. With cm/s chosen, paste `time,Speed 2 m (in/s)`, `09:50,16` and `10:10,16`.
- Right answer: it's refused, as "ft/s" is. README.md refuses "a heading that names a unit of speed other than the chosen one". The water runs at 40.6 cm/s, where the clip loses 12.0 kg.
- What it did: it accepted the log with no warning, as "up to 16 cm/s", and the clip loses 0.0 kg, "measured". The units "ms⁻¹", "m/sek" and "knop" are accepted as cm/s too, though those get "That's very still. Is the unit right?"

### For the owner to decide

Each of these follows from a rule in README.md, or isn't ruled out by one, and could still hurt.

1. **Should planning warn of a pinned clip in unknown water?** It counts as eating nothing, so the pen gets its whole ration on top. In the ticket's pen and tide, pin 10 pulses at 06:00 and plan: the other meal has 13 pulses. With a shift of 50 it has 20, so 120 kg is sent for a ration of 80. The notice says "Every pen gets its ration", and "eats 80 of 80 kg" isn't amber. A positive shift does this to any pinned clip at the start of the log.
2. **Should a UTC log be allowed to cross midnight?** The ticket offers the shift for UTC loggers, but one local day spans two UTC dates, and that's refused. At UTC+11, a whole day's log leaves 00:00–11:00 unknown. Also, "Z" is the only zone that's read. Stamps that end in "+00:00", " UTC" or ".000Z" get "isn't a time", though README.md says "whatever zone they name".
3. **Should a clip that's mostly in a gap be told "There's nothing better"?** Take the ticket's pen, and water at 5 cm/s, but 0 at 10:00 and 10:10, and blank at 10:20 and 10:30. A clip of 60 pulses at 10:00 loses up to 188 kg of 240. It's offered nothing, though at 10:45 it loses none.
4. **Should an open readings form overwrite another tab's readings?** Open it in one tab, paste a new day in another, and then type just a shift in the first. The old readings replace the new, with no warning. Undo brings them back until a reload. The pen form closes in this case.
5. **Do these choices still stand?** An earlier ticket settled them, and each still passes for "measured".
   - "Temperatur 5 m" and "Retning 5 m" are read as speeds. Beside 40 cm/s at 2 m, a temperature of 6.5 cut a clip's loss from 25.4 kg to 17.4.
   - In a day of 40 cm/s, an hour of -9.99, or of 0 from a stuck sensor, is slack water, and planning puts the meal there.
   - With the interval blank and rows at 06:00, 06:10, 06:20, 07:00, 07:40, 08:20 and 09:00, a meal can be planned at 06:30, in the logger's silence.

## 2027-01-08, a second review, at 6ab915c

The code is the same as above, so those bugs and questions still stand. This review looked elsewhere, again at the built page in Chromium.

- **The model,** which is only tested, was compared with one written outside the page, on 1,836 clips in 60 random farms. Those had pens at their limits, all three units, gaps, shifts, and saves with no hours, meals or pins. The file's rows, even past the table's first page, and the side view's speeds agreed. Four clips, all at 10 g/s and a catch of 1%, had about 5% less eaten, which is 0.6 kg at most.
- **Gestures that meet:** typing and then dragging, keys after the selection has moved, Ctrl+Z in a field, zooming, swipes, and drags at 29 widths from 320 to 1920 px. Bugs 1 to 4 came from these.
- **Saved work:** a page that's left and reached again by Back, a frozen tab, and storage that's blocked. Nothing was lost without a warning.
- **Pasting:** from the clipboard, with spreadsheet line ends, mixed separators, and far too much. A day of readings a second apart, 86,400 rows, was refused in 8 s.

### Bugs, worst first

Each begins on a first visit, at 1440×900 with a mouse unless it says otherwise. Each wrong change is saved with no warning.

**1. A sideways drag gives a meal to another pen, or moves it by hours, if a typed setting hasn't been entered.**
- Input: press "Plan the day", and leave its notice up. Type 350 for the selected clip's rate, without Enter. Drag Inner's clip at 07:00 by 10 px, straight to the right.
- Right answer: it's Inner's clip at 07:12, as it is if Enter is pressed first or nothing is typed. The pointer never moved up or down.
- What it did: the clip became Middle's. Inner "eats 251 of 500 kg", and Middle "eats 718 of 500 kg". It's the same at 1920×1080 and 1366×768.
- Also: choose "3 h", type a start of 15:00 without Enter, and drag Middle's clip at 08:10 by 30 px to the right. It should go to 08:15, as it does after Enter. It went to 14:03.

**2. On a touch screen, scrolling the page changes a clip's feed, even a pinned one's.**
- Input: at 390×844 with emulated touch, pin the selected clip, which is Outer's at 09:25. Scroll down with a straight upward swipe that begins on the Repeat slider's track, 50 px left of its middle.
- Right answer: the page scrolls, and the clip keeps its 78 pulses. Nothing was slid or tapped, and the four sliders take up over half of the screen's width.
- What it did: the page scrolled, and the clip went to 30 pulses, from 312.0 kg to 120.0. It happens at 1024×768 too. A bare slider in this Chromium does the same, and no real phone was tried.

**3. The arrow keys and Delete go to different clips.**
- Input: pin Inner's clip at 06:40, and click it. Press "." for the next clip, which selects Middle's at 08:10. Press Shift+Right.
- Right answer: Middle's clip goes to 08:25. It's the one that's selected and shown, and the help offers "." and the arrow keys for this.
- What it did: Inner's pinned clip went to 06:55, and Middle's stayed. After D, too, the arrows move the original and not the selected copy.
- The other way round: click Inner's pinned clip, press Tab twice so that Outer's at 09:25 has the focus ring, and press Delete. Inner's is deleted, though an arrow key there would move Outer's. Either rule could be right, but not one for each key.

**4. A double click on a clip can add another, when the timeline is zoomed.**
- Input: choose "3 h", and scroll until just the first 80 px of Middle's clip at 16:45 show at the right edge. Double-click that part, with 150 ms between the clicks.
- Right answer: the clip is selected, and there are still six. README.md adds a clip for a double click on a lane, and this was on a clip.
- What it did: it added a clip of 256.0 kg at 18:28, so Middle "eats 627 of 500 kg". This is like bug 2 of the first review, but with no dialog.

### For the owner to decide

1. **Should a height above the seabed be refused?** An instrument on the bottom may head its columns that way, and the page takes them for depths, which turns the water upside down. Paste `time,Speed 5 m above seabed,Speed 35 m above seabed`, with 5 and 40 cm/s all day. It's accepted with no warning, and the sample's clips lose 35.5 kg, "measured". In 40 m of water those depths are 35 m and 5 m, and they lose 952.1 kg.
2. **Should a refusal outlast the click that caused it?** Type a rate of 1001, or a start at which the blower is busy, and click another clip without pressing Enter. The change is refused, but no reason is left on the page, so it can pass for accepted.
3. **Should the lanes stay still when planning's notice goes?** The first change after planning removes it, and the lanes rise by one row. Two clicks on Inner's +, a second apart and without moving the mouse, add one clip for Inner and one for Middle.

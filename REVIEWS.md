# Reviews

## 2027-01-09, of 6b85cb4 (the setting-out step)

One bug was found, and it needs the browser's storage to be full. No figure or check was found to break README.md's rules.

### What was tried

All of it was on the released page, in Chromium.

- 400 random layouts, with classes, lanes and all five steps, against a separate model of README.md's rules. Every piece's place and verdict, the plots that pass, the land for building and the CSV's figures agreed.
- 1,500 random clicks, keys, row drags and grip drags, compared with the same model after each, and then undone. Nothing differed or panicked.
- Files with odd steps, numbers and repeated or unknown names. Odd entries in fields, class names and titles. An entry left unfinished before a drag, a tap or an example. Keys pressed in a select and behind the sheet. Going Back to a tab after another tab's change.
- The limits: 12 levels through a trial and a file, and nearly 2,000 plots or roads, which took under a second to open. The sheet of 1,960 plots printed to PDF in 12 s. With 16,000 left-over strips, opening took 5 s.

### Bugs

**1. When storage is too full for another trial, opening an example destroys the saved layout.**

- Input: open a layout of 1,960 plots that are each a part of their own (about 170 KB as it's saved). Change its title and keep it as a trial, 30 times. Title it "My work" and reload, which shows that it's safely saved. Choose Start from, "An uncut site", and reload again. It also happens to the first example, edited, if something else at the same address has filled the storage.
- Right answer: "My work" can still be had, or the example isn't opened. README.md says that opening an example "first keeps the layout that was open as a trial".
- What it did: it saved the example over "My work". It showed "Your changes couldn't be saved on this device", which doesn't say that work which was already saved has gone, and Trials listed "31. My work" as if it were kept. After the reload, the layout is "New layout", the trials end at 30, Undo is disabled, and "My work" is nowhere in storage. In the same state, "Keep this layout as a trial" changes to "This layout is kept", though it isn't.

### For the owner to decide

Each of these follows README.md, and could still hurt a planner. Requirements are the typical ones unless given.

1. **A strip that the step leaves over takes away a corner plot's margin from its road.** In the first example, fix West wing at 72.2 m and choose 50 cm. A 0.2 m strip now lies between plot 8 and Main Road, so the plot keeps 1 m there and not 3 m, and may build 1.2 m from the road. It passes, with 73.5 m² to build where it had 52.81. The total rises from 5,879 to 5,986 m². The strip is reported, but nothing says that the margin has gone.
2. **Such a strip can cut off the whole site.** Take a site of 50 by 24.3 m, cut across into a row of seven plots (one share) and a 9 m road, with the entrance on the south. At 1 cm, 7 of 7 pass. At 50 cm, a 0.3 m strip lies between the road and the entrance, and none do. A split can do it too: at 10 cm, plots 15.24 m deep on the north of a road are split across, and a 4 cm strip parts them from it.
3. **A lane may be reached only through a narrower lane.** Let EWS need a 6 m road, and a class with no plots need 4.5 m. Seven EWS plots are on a 6 m lane, whose only way in is a 4.5 m one beside a park. The page says "This layout meets every requirement."
4. **Plots pass behind a road that's too narrow.** Seven plots on a 9 m street, whose only way in is a 4.5 m road, are "7 of 7" and count in full for building. The narrow road fails, but the street and its plots don't. An entrance of 4.5 m onto a 9 m street fails nothing at all.
5. **Unbroken road can be called cut off.** With a junction width of 6 m, cut a 9 m street in two lengthwise, and each half in two across. The ground is the same, but the far half has "no junction", and 3 of 7 plots pass.
6. **A tie for the front changes the land for building.** A 15 m square plot with roads on three sides has 94.5 m² if the fourth side is the south, and 99 m² if it's the east.

### Blemishes

- A double click on the outline's Delete button deletes the part and then its whole parent. On North Street in the first example, all of East wing goes. Undo brings it back.
- The Delete key deletes the selected part while the Start from menu is open.
- Once there's a class, the schedule cuts a size such as 22.91 × 15.25 down to "22.91 × 15…".
- The sheet's first page, printed to PDF, has stray specks down its right edge.
- At 320 px wide, the page is 4 px wider than the screen.

## 2027-01-09, of eb10744 (a second look at the same code)

Three bugs were found, all in the page's controls and none in its rules. The bug above is still open, since no code has changed.

### What was tried

All of it was on the released page, in Chromium, and was chosen for what the review above left out. Touch was emulated, and no real phone was used.

- Undo by its key from inside fields, a number field's arrow keys and the wheel, and double clicks on trials and classes.
- Windows from 360 to 1,400 px wide, short ones among them, and taps and grip drags by touch. Grips while zoomed in.
- The sheet printed to PDF in dark mode, from a phone, with long class names and large figures, and with 1,600 plots. Scrolling through a sheet of 400 failing plots, and sorting the schedule. No row or figure was seen to be lost.
- Files that are empty, cut short, doubled, 100,000 brackets deep or UTF-16, which were refused, and ones with a byte order mark or CR LF, which opened. Titles with slashes or in Hindi as file names. Storage that's blocked, or unreadable twice over, which lost no text that had been set aside.
- Slow cases for the searches: a chain of 2,000 roads, one of 1,990 parks, and a grid and a diamond of roads with a required width of 900 and 2,000 m. No step took over 1.5 s, and nothing panicked.

### Bugs

**1. Ctrl+Z in one field can take back a requirement that was entered in another, and so pass a failing layout.**

- Input: in the first example, open Site and rules, and enter a Frontage of 10 m. Now 26 of 73 plots pass. Select Main Road, click its Width, and press the up arrow and Enter, which makes it 13 m. Press Ctrl+Z, and click Checks.
- Right answer: the road is 12 m again, the frontage is still 10 m, and 26 of 73 pass. "How it works" gives Ctrl+Z as Undo, and the road's width was the last change.
- What it did: the road stayed at 13 m, and the frontage went back to 6 m, with no notice. The page said "This layout meets every requirement", with 73 of 73, and the 6 m was saved. It does the same after a Turn or a Mirror, if the cursor is then in Name or Shares. The Undo button brings the 10 m back, for a planner who notices.
- A milder form: enter a Width of 15 for Main Road, and press Ctrl+Z. The field says 12, but the figures stay those of 15 m until the cursor leaves it.

**2. In a short window under 1,040 px wide, the plan shrinks to a speck.**

- Input: open the first example on a phone that's held sideways (844 × 390 or 800 × 360), or in a window of 911 × 420, which is about a small laptop's at 150% zoom.
- Right answer: a plan that can be read, even if the page has to scroll. SPEC.md says that the page draws the result, and an upright phone gets 242 × 182 px.
- What it did: it drew the whole site 13 × 10 px, so no plot can be seen or picked. The hint below it, "Click a plot…", got ten times that height. At 960 × 600 the site is 90 × 68 px, and at 1024 × 640 it's 119 × 89.

**3. A grip can't be dragged by touch until the plan is zoomed in.**

- Input: on a touch screen of 390 × 700, 768 × 1024 or 1400 × 900, tap Main Road in the first example, and drag its west grip 30 px to the west.
- Right answer: the road gets wider. README.md says "Drag a grip to change a width", and at 768 × 1024 the same drag with a mouse makes it 38 m.
- What it did: the drag was dropped, and the road stayed at 12 m. So it was with the east grip, with North Street's south grip, and after a long press. After one tap on Zoom in, the drag works.

### For the owner to decide

None of these breaks README.md. Requirements are the typical ones, but the first two require no open space.

1. **A 9 m street may narrow to 4.5 m at a jog.** Cut a site of 60 by 54 m lengthwise in two, and give each half a 9 m street between rows of three plots. One street is 15 m from the north, at the entrance, and the other is 19.5 m. They share only 4.5 m, and the page says "This layout meets every requirement."
2. **The way in may be drawn along a road that isn't fit for it.** Join two 9 m streets by a 6 m EWS lane near the entrance, and by a 9 m road at their far end. A General plot on the second street is shown coming in by the lane. With a 4.5 m road in the lane's place, it's shown coming in by that road, which fails its check.
3. **An unbroken park can count for nothing.** Give Gulmohar Park four copies. The ground is the same, but each strip is 7.5 m wide, and open space falls from 11.3% to 0.0%. A road in strips is measured as a whole.

### Blemishes

- A number field drops what isn't part of a number as it's typed, and takes the rest with no notice. So 7,5 is 75 m, and 30'6 is 306 m.
- Opening site/dist/index.html straight from the disk shows no plan. It has to be served, which README.md doesn't say of the release.
- Duplicate Main Road, keep the layout as a trial, and open the same layout from a file. Trials then offers to keep it again.
- Printing without opening Sheet gives the working screen, with the checks cut off at the right.

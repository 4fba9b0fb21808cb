# Reviews

## 2027-01-09, of 6b85cb4 (the setting-out step)

One bug was found, and it needs the browser's storage to be full. No figure or check was found to break README.md's rules.

### What was tried

All of it was on the released page, in Chromium.

- 400 random layouts, with classes, lanes and all five steps, against a separate model of README.md's rules. Every piece's place and verdict, the plots that pass, the land for building and the CSV's figures agreed.
- 1,500 random clicks, keys, row drags and grip drags, compared with the same model after each, and then undone. Nothing differed or panicked.
- Files with odd steps, numbers and repeated or unknown names. Odd entries in fields, class names and titles. An entry left unfinished before a drag, a tap or an example. Keys pressed in a select and behind the sheet. Going Back to a tab after another tab's change.
- The limits: 12 levels through a trial and a file, and nearly 2,000 plots or roads, which took under a second to open. The sheet of 1,960 plots printed to PDF in 12 s. With 16,000 left-over strips, opening took 5 s.

### Bugs

**1. When storage is too full for another trial, opening an example destroys the saved layout.**

- Input: open a layout of 1,960 plots that are each a part of their own (about 170 KB as it's saved). Change its title and keep it as a trial, 30 times. Title it "My work" and reload, which shows that it's safely saved. Choose Start from, "An uncut site", and reload again. It also happens to the first example, edited, if something else at the same address has filled the storage.
- Right answer: "My work" can still be had, or the example isn't opened. README.md says that opening an example "first keeps the layout that was open as a trial".
- What it did: it saved the example over "My work". It showed "Your changes couldn't be saved on this device", which doesn't say that work which was already saved has gone, and Trials listed "31. My work" as if it were kept. After the reload, the layout is "New layout", the trials end at 30, Undo is disabled, and "My work" is nowhere in storage. In the same state, "Keep this layout as a trial" changes to "This layout is kept", though it isn't.

### For the owner to decide

Each of these follows README.md, and could still hurt a planner. Requirements are the typical ones unless given.

1. **A strip that the step leaves over takes away a corner plot's margin from its road.** In the first example, fix West wing at 72.2 m and choose 50 cm. A 0.2 m strip now lies between plot 8 and Main Road, so the plot keeps 1 m there and not 3 m, and may build 1.2 m from the road. It passes, with 73.5 m² to build where it had 52.81. The total rises from 5,879 to 5,986 m². The strip is reported, but nothing says that the margin has gone.
2. **Such a strip can cut off the whole site.** Take a site of 50 by 24.3 m, cut across into a row of seven plots (one share) and a 9 m road, with the entrance on the south. At 1 cm, 7 of 7 pass. At 50 cm, a 0.3 m strip lies between the road and the entrance, and none do. A split can do it too: at 10 cm, plots 15.24 m deep on the north of a road are split across, and a 4 cm strip parts them from it.
3. **A lane may be reached only through a narrower lane.** Let EWS need a 6 m road, and a class with no plots need 4.5 m. Seven EWS plots are on a 6 m lane, whose only way in is a 4.5 m one beside a park. The page says "This layout meets every requirement."
4. **Plots pass behind a road that's too narrow.** Seven plots on a 9 m street, whose only way in is a 4.5 m road, are "7 of 7" and count in full for building. The narrow road fails, but the street and its plots don't. An entrance of 4.5 m onto a 9 m street fails nothing at all.
5. **Unbroken road can be called cut off.** With a junction width of 6 m, cut a 9 m street in two lengthwise, and each half in two across. The ground is the same, but the far half has "no junction", and 3 of 7 plots pass.
6. **A tie for the front changes the land for building.** A 15 m square plot with roads on three sides has 94.5 m² if the fourth side is the south, and 99 m² if it's the east.

### Blemishes

- A double click on the outline's Delete button deletes the part and then its whole parent. On North Street in the first example, all of East wing goes. Undo brings it back.
- The Delete key deletes the selected part while the Start from menu is open.
- Once there's a class, the schedule cuts a size such as 22.91 × 15.25 down to "22.91 × 15…".
- The sheet's first page, printed to PDF, has stray specks down its right edge.
- At 320 px wide, the page is 4 px wider than the screen.

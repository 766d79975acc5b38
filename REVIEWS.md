# Reviews

## 2027-01-08, of 0fd9833

I found two small bugs, and no wrong water level, wrong chronicle entry or panic.

**Tried,** on the built page in Chromium with a software GPU:

- About 700 random keys, clicks, resizes and reloads, which called 36 showers and planted 16 trees. Nothing kept was lost, and all 31 years' water, carvings and showers agreed with a separate model of the rules. In that model, 150 seeds each showed all seven carvings by year 46, with no showers, random ones and unbroken ones.
- Kept wells of 600 to a million years, some with thousands of showers; one kept in the middle of a twelve-day shower; text cut short or of a later version; and full storage.
- Two tabs, the browser's Back and Forward, odd addresses, keys inside the chronicle, and a double click on Find another well in eight sizes of window.
- Pictures of the highest and lowest carvings, and of a phone's screen.

Not tried: a real GPU or phone, Firefox or Safari.

### Bugs

1. **Called rain can wipe a monsoon's flood line off the wall.**
   - Input: the ticket's case 3. Open `/?seed=7&day=400`, where year 1's monsoon has left its line at 14.591 m. Call the rain, call it again on day 420, and run on to day 900, when the wall is dry there.
   - Right: the line is still at 14.591 m, whether or not the showers leave one of their own. README.md says that "each monsoon of the last sixty years has left its line on the wall", at its crest, and SPEC.md has old flood lines staining the walls.
   - Seen: that line is gone, and there's one at 16.508 m in its place, which that monsoon never reached. With no call, it stays.
2. **A well that opens on the day that a carving is first whole gives it no rest.**
   - Input: open `/?seed=7&day=227`, the fish's first day. Day 277 does the same for the lotuses.
   - Right: a rest of seven seconds and the caption, as from `day=226`. README.md says that time always rests for a carving that you haven't seen, and that only those "whole before that day count as seen".
   - Seen: the water leaves the ledge on the first frame, with no rest and no caption, and the list names the fish as seen.

### For the owner to decide

- **A kept well that can't be read is written over at once.** With its last character missing, or a later version's number, a well of 139 years was replaced by a new one, and no copy was left. The page says so, as README.md has it, but only when it's too late. Rolling back a release that changed the saved form would do this to each returning viewer.
- **What's done in one tab while another is opening is dropped.** A well of 10,000 years takes a second or two to open. A shower and a tree that the first tab saved in that time were missing once the second took over. The first then says that it's a visit, and still offers Keep this well.
- **A well that passes a million years is saved, and then thrown away as unreadable** on the next reload. One just short of that took 103 seconds to open. At 50,000 years, which is two days of Hurry, opening takes 7 seconds, and going back one year stops the page for 5.
- **An address that's out of range opens another well or day without saying so.** `day=300000` opens day 216,000, a limit that README.md doesn't give. `seed=4294967296` opens a random well.
- **A viewer who has zoomed in elsewhere can miss a carving's only rest,** as README.md says. The caption shows, and the chronicle can go back to it.
- **After a click on the chronicle's "The year before",** the arrow keys, Page Up, Home and End choose no year. They work on the bars and the slider.

## 2027-01-08, of 01190e1

A second look, where the review above didn't go. I found three small bugs, all in what a click or a touch lands on, and no panic. The code hasn't changed, so the two bugs above are still open.

**Tried,** on the built page in Chromium with a software GPU:

- Double clicks and taps on nine buttons, in seven sizes of window. Two-finger taps, a cancelled touch, and drags onto and off a button.
- The chronicle opened while a caption or a lasting notice is up, and many captions at once.
- Ctrl, Alt and Meta with the page's keys, Caps Lock, and Escape and Enter in the question about replacing a well.
- No GPU, a GPU lost behind the chronicle, storage that's blocked altogether, and a tab that's frozen while another takes the well.
- Large browser text, and windows from 1 by 1 to 2000 by 20. Pictures of the same day with and without a planted tree.

Not tried: a real GPU or phone, Firefox or Safari. I didn't check the water's figures again.

### Bugs

1. **On a phone that's on its side, a hidden notice keeps the chronicle's × from working.**
   - Input: on a touch screen of 844 by 390, open `/`, and then open `/` in a second tab. In the first, leave the notice that it's now a visit, tap Chronicle, and tap its ×.
   - Right: the chronicle closes. It fills the screen and a phone has no Escape, so its only other buttons that leave it go to another day.
   - Seen: three taps, ten seconds apart, did nothing, and nothing shows why. Only about a ninth of the button, at its edge, still takes a touch. It's the same at 667 by 375 and 932 by 430. The notice that the kept well couldn't be read does it too, and so does the welcome caption, for its five seconds. An upright phone is fine.
2. **A double click on a button that goes away also calls the rain, for good.**
   - Input: at 1280 by 800, open `/?seed=7&day=1100`, pause, press C, and double-click the chronicle's ×. Or, on a touch screen of 390 by 800, go back a year and double-tap Return to the present.
   - Right: the button does its own job, and the well stays paused, with no rain called. README.md says that Return to the present arrives paused, and the viewer meant no touch on the sky.
   - Seen: time runs at Flow, a thirty-day shower begins, and the year says "You called the rain". A kept well saves it, and it can't be taken back. A caption's × does the same, and a double click beside the help, over a field, plants a tree.
3. **A touch on a pavilion's dome plants a tree that can't be seen.**
   - Input: at 1280 by 800, open `/?seed=7&day=1100`, pause, and click the middle dome at (640, 185), which is 29.2 m above the floor.
   - Right: nothing is planted, as with the other stonework. README.md plants on "a field or the top meter of soil", and an earlier ticket called a tree "out of sight and for good" a fault.
   - Seen: the chronicle says "You planted 1 tree", which is one of the eighteen. The picture is the same as without it, pixel for pixel, on that day and five years later. By the tenth year some of it shows.

### For the owner to decide

- **Without a GPU, the page still changes the kept well.** While it shows only "This page needs WebGPU.", a click near the top saved a shower, and T saved a tree.
- **After Keep this well fails, the help stops warning that this is a visit.** With storage full, the page says once that it can't keep the well. The help then drops both its warning and the button, though nothing has been saved and the address is still the visit's.
- **A caption outlasts going back.** Go to year 34's Cranes in well 7, and at once to year 3's first day. The cranes' caption stays for the rest of its seven seconds, over a well that has never shown them.
- **A short, wide window can hide years and the slider too.** At 1366 by 500, `/?seed=7&day=12700` has years 1 to 3 off the chart's left edge, with no slider or scroll bar. The keys and "The year before" are still there.

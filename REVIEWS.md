# Reviews

## 2027-01-08, of 0fd9833

I found two small bugs, and no wrong water level, wrong chronicle entry or panic.

**Tried,** on the built page in Chromium with a software GPU:

- About 700 random keys, clicks, resizes and reloads, which called 36 showers and planted 16 trees. Nothing kept was lost, and all 31 years' water, carvings and showers agreed with a separate model of the rules. In that model, 150 seeds each showed all seven carvings by year 46, with no showers, random ones and unbroken ones.
- Kept wells of 600 to a million years, some with thousands of showers; one kept in the middle of a twelve-day shower; text cut short or of a later version; and full storage.
- Two tabs, the browser's Back and Forward, odd addresses, keys inside the chronicle, and a double click on Find another well in eight sizes of window.
- Pictures of the highest and lowest carvings, and of a phone's screen.

Not tried: a real GPU or phone, Firefox or Safari.

### Bugs

1. **Called rain can wipe a monsoon's flood line off the wall.**
   - Input: the ticket's case 3. Open `/?seed=7&day=400`, where year 1's monsoon has left its line at 14.591 m. Call the rain, call it again on day 420, and run on to day 900, when the wall is dry there.
   - Right: the line is still at 14.591 m, whether or not the showers leave one of their own. README.md says that "each monsoon of the last sixty years has left its line on the wall", at its crest, and SPEC.md has old flood lines staining the walls.
   - Seen: that line is gone, and there's one at 16.508 m in its place, which that monsoon never reached. With no call, it stays.
2. **A well that opens on the day that a carving is first whole gives it no rest.**
   - Input: open `/?seed=7&day=227`, the fish's first day. Day 277 does the same for the lotuses.
   - Right: a rest of seven seconds and the caption, as from `day=226`. README.md says that time always rests for a carving that you haven't seen, and that only those "whole before that day count as seen".
   - Seen: the water leaves the ledge on the first frame, with no rest and no caption, and the list names the fish as seen.

### For the owner to decide

- **A kept well that can't be read is written over at once.** With its last character missing, or a later version's number, a well of 139 years was replaced by a new one, and no copy was left. The page says so, as README.md has it, but only when it's too late. Rolling back a release that changed the saved form would do this to each returning viewer.
- **What's done in one tab while another is opening is dropped.** A well of 10,000 years takes a second or two to open. A shower and a tree that the first tab saved in that time were missing once the second took over. The first then says that it's a visit, and still offers Keep this well.
- **A well that passes a million years is saved, and then thrown away as unreadable** on the next reload. One just short of that took 103 seconds to open. At 50,000 years, which is two days of Hurry, opening takes 7 seconds, and going back one year stops the page for 5.
- **An address that's out of range opens another well or day without saying so.** `day=300000` opens day 216,000, a limit that README.md doesn't give. `seed=4294967296` opens a random well.
- **A viewer who has zoomed in elsewhere can miss a carving's only rest,** as README.md says. The caption shows, and the chronicle can go back to it.
- **After a click on the chronicle's "The year before",** the arrow keys, Page Up, Home and End choose no year. They work on the bars and the slider.

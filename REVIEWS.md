# Reviews

## 2027-01-08, at 9f08a45

I drove the released page in Chromium, and ran the rules on 600 draws of the sample family for each of eight sequences of changes. I tried wishes at the limit (joined emoji, accents, odd spaces, markup, a long link, Hebrew), wishes mixed with dropouts, stand-ins, Undo and reloads, two tabs, backups that were old or cut short, removing everyone after the draw, and printing to an A4 PDF. With 200 people, drawing, changing wishes and a dropout each took under a second. I saw no draw that broke a rule, no slip with someone else's wishes, and no panic. I didn't try real paper or another browser.

### Bugs, worst first

1. **Wishes that are undone, and typed again after a dropout, give away that person's giver.**
   - Input: try the sample family, draw, and print all the slips. Set Ada's wishes to "A scarf", and Undo, as she might on seeing that it costs three slips. Drop Ben out, and print the new slips. Then set Ada's wishes to "A scarf" again.
   - Right: the same three are listed both times, since Ada's giver hasn't changed. README.md says that another change "lists the same three", and SPEC.md that pairings stay hidden until they're deliberately revealed.
   - Seen: first Carol, Hans and Yumi, and then Carol, Aunt Bea and Xander. Carol, the only name on both lists, has Ada. That happened in 8 of 14 runs in Chromium, and in 432 of 557 draws with other people in place of Ada and Ben. Whenever just one name was on both lists, it was the giver's.
   - With three other people's wishes and reprints in place of the dropout, it happened in 83 of 600 draws.
   - It can happen with no Undo. Change wishes at random eight times, then change Ada's, reprinting each time, and then drop Ada out. Her giver was the only name on both her list and the mend's in 8 of 600 draws, with other people in Ada's place.

2. **Undo can take back a draw whose slips another tab has just printed.**
   - Input: with Ada, Ben, Cleo, Dev and Eve living alone, draw, print all five and say that they printed. Choose Draw again. In a second tab, choose Print slips and Print 5 slips, and leave "Did they print?" unanswered. Press Undo in the first tab.
   - Right: Undo is disabled. README.md says that it "stops at the last time that a slip was printed or opened".
   - Seen: Undo brings back the old draw, and all five are shown as having their slip, with no warning. The five slips at the printer are from a draw that the page no longer goes by.

3. **A second change of wishes can list five people, where README.md promises the same three.**
   - Input: try the sample family, draw, and print all. Set Ada's wishes to "A scarf". Let one of the three who are listed open their new slip on the screen. Then set Ada's wishes to "A red scarf".
   - Right: "Another change to that person's wishes lists the same three."
   - Seen: first Grandpa Joe, Paloma and Ursula, and then those three with Victor and Yumi. Two more were added in all 600 draws. The three also differed in 515 of 600 draws when only about half had their slip at the first change, and all at the second. Neither case pointed to the giver, so the owner may prefer to change the promise.

4. **A printed slip can be taller than the rest, which shows whose name is in it.**
   - Input: Ada, Ben, Cleo, Dev, Eve and "Great-Grandmother Wilhelmina Featherstonehaugh", whose wishes are "Wool socks, size 44". Draw, and print on A4.
   - Right: a slip's height doesn't depend on its recipient, as README.md says under Wishes.
   - Seen: her giver's slip is 35 mm tall, and the other four with short names outside are 29 mm. With short names only, wishes of 120 🎁 give 58 mm against 51 mm. Ordinary names and wishes gave even slips.

5. **A pairing by hand between two right-to-left names is shown backward.**
   - Input: add דנה (Dana), יוסי (Yossi), Ada and Ben. Set Dana to give to Yossi.
   - Right: the arrow points from Dana to Yossi, as it does from Ada to Ben, and as the wreath's ribbon does.
   - Seen: in By hand's list, Yossi is on the left and Dana on the right, so the arrow points from Yossi to Dana. The pairing that's saved is right.

### For the owner to decide

These are gaps that README.md names or leaves open. I tried each, and each could hurt someone.

- **A stand-in who's typed over someone that's sitting out gets no gift.** Print all, switch Ben off, rename him Zed, and switch Zed on. Nothing is asked, and everyone "has their slip", though the giver's says Ben. Should the page ask who it is then too?
- **A stand-in who's typed before any slip is out takes the old person's wishes.** Nothing is asked, so Zed's giver is told of Ben's socks, unless she clears the field. The ticket says that a stand-in starts with none.
- **An older backup opens with no warning about slips in a browser that's empty or has no draw.** That's just when a backup is needed. Save a copy after printing, change Ben's wishes, reprint, and open the copy in a new browser. It has his old wishes, and says that everyone has their slip.
- **Changing the note lists nobody for a new slip.** After a new budget or date, everyone still "has their slip". README.md doesn't say whether that's meant.
- **A few pairings by hand are enough to lose the even draw.** README.md put that down to tight rules. For the sample family, the hat gave up in 0, 107, 289 and 299 of 300 draws with none, one, two and three pairings by hand. The bias that I could measure is small. With two households of twelve and six people living alone, those six drew each other about a tenth less often than they should.
- **A past gift that's entered by mistake shows whether that pair was drawn.** Once the slips were out, mending listed four people if it was, and nobody if it wasn't. Undo then brings that pairing back.
- **With Ada → Ben → Cleo set by hand, Ben's dropping out gives Ada Cleo,** so the organizer can work out Ada's new name.

# Reviews

Five of these findings have since been fixed: bugs 1 and 4 of the first review, and bugs 2 and 4 and the first gap of the second. Bug 1 is fixed for two changes of wishes, and not for a change that's followed by that person's dropout. The owner has accepted the rest as limits.

## 2027-01-08, at 9f08a45

I drove the released page in Chromium, and ran the rules on 600 draws of the sample family for each of eight sequences of changes. I tried wishes at the limit (joined emoji, accents, odd spaces, markup, a long link, Hebrew), wishes mixed with dropouts, stand-ins, Undo and reloads, two tabs, backups that were old or cut short, removing everyone after the draw, and printing to an A4 PDF. With 200 people, drawing, changing wishes and a dropout each took under a second. I saw no draw that broke a rule, no slip with someone else's wishes, and no panic. I didn't try real paper or another browser.

### Bugs, worst first

1. **Wishes that are undone, and typed again after a dropout, give away that person's giver.**
   - Input: try the sample family, draw, and print all the slips. Set Ada's wishes to "A scarf", and Undo, as she might on seeing that it costs three slips. Drop Ben out, and print the new slips. Then set Ada's wishes to "A scarf" again.
   - Right: the same three are listed both times, since Ada's giver hasn't changed. README.md says that another change "lists the same three", and SPEC.md that pairings stay hidden until they're deliberately revealed.
   - Seen: first Carol, Hans and Yumi, and then Carol, Aunt Bea and Xander. Carol, the only name on both lists, has Ada. That happened in 8 of 14 runs in Chromium, and in 432 of 557 draws with other people in place of Ada and Ben. Whenever just one name was on both lists, it was the giver's.
   - With three other people's wishes and reprints in place of the dropout, it happened in 83 of 600 draws.
   - It can happen with no Undo. Change wishes at random eight times, then change Ada's, reprinting each time, and then drop Ada out. Her giver was the only name on both her list and the mend's in 8 of 600 draws, with other people in Ada's place.

2. **Undo can take back a draw whose slips another tab has just printed.**
   - Input: with Ada, Ben, Cleo, Dev and Eve living alone, draw, print all five and say that they printed. Choose Draw again. In a second tab, choose Print slips and Print 5 slips, and leave "Did they print?" unanswered. Press Undo in the first tab.
   - Right: Undo is disabled. README.md says that it "stops at the last time that a slip was printed or opened".
   - Seen: Undo brings back the old draw, and all five are shown as having their slip, with no warning. The five slips at the printer are from a draw that the page no longer goes by.

3. **A second change of wishes can list five people, where README.md promises the same three.**
   - Input: try the sample family, draw, and print all. Set Ada's wishes to "A scarf". Let one of the three who are listed open their new slip on the screen. Then set Ada's wishes to "A red scarf".
   - Right: "Another change to that person's wishes lists the same three."
   - Seen: first Grandpa Joe, Paloma and Ursula, and then those three with Victor and Yumi. Two more were added in all 600 draws. The three also differed in 515 of 600 draws when only about half had their slip at the first change, and all at the second. Neither case pointed to the giver, so the owner may prefer to change the promise.

4. **A printed slip can be taller than the rest, which shows whose name is in it.**
   - Input: Ada, Ben, Cleo, Dev, Eve and "Great-Grandmother Wilhelmina Featherstonehaugh", whose wishes are "Wool socks, size 44". Draw, and print on A4.
   - Right: a slip's height doesn't depend on its recipient, as README.md says under Wishes.
   - Seen: her giver's slip is 35 mm tall, and the other four with short names outside are 29 mm. With short names only, wishes of 120 🎁 give 58 mm against 51 mm. Ordinary names and wishes gave even slips.

5. **A pairing by hand between two right-to-left names is shown backward.**
   - Input: add דנה (Dana), יוסי (Yossi), Ada and Ben. Set Dana to give to Yossi.
   - Right: the arrow points from Dana to Yossi, as it does from Ada to Ben, and as the wreath's ribbon does.
   - Seen: in By hand's list, Yossi is on the left and Dana on the right, so the arrow points from Yossi to Dana. The pairing that's saved is right.

### For the owner to decide

These are gaps that README.md names or leaves open. I tried each, and each could hurt someone.

- **A stand-in who's typed over someone that's sitting out gets no gift.** Print all, switch Ben off, rename him Zed, and switch Zed on. Nothing is asked, and everyone "has their slip", though the giver's says Ben. Should the page ask who it is then too?
- **A stand-in who's typed before any slip is out takes the old person's wishes.** Nothing is asked, so Zed's giver is told of Ben's socks, unless she clears the field. The ticket says that a stand-in starts with none.
- **An older backup opens with no warning about slips in a browser that's empty or has no draw.** That's just when a backup is needed. Save a copy after printing, change Ben's wishes, reprint, and open the copy in a new browser. It has his old wishes, and says that everyone has their slip.
- **Changing the note lists nobody for a new slip.** After a new budget or date, everyone still "has their slip". README.md doesn't say whether that's meant.
- **A few pairings by hand are enough to lose the even draw.** README.md put that down to tight rules. For the sample family, the hat gave up in 0, 107, 289 and 299 of 300 draws with none, one, two and three pairings by hand. The bias that I could measure is small. With two households of twelve and six people living alone, those six drew each other about a tenth less often than they should.
- **A past gift that's entered by mistake shows whether that pair was drawn.** Once the slips were out, mending listed four people if it was, and nobody if it wasn't. Undo then brings that pairing back.
- **With Ada → Ben → Cleo set by hand, Ben's dropping out gives Ada Cleo,** so the organizer can work out Ada's new name.

## 2027-01-08, a second look, at 91069df

I looked where the review above didn't: circles and pairs after the draw, names and typed lists, the fields for choosing people, and the next year. All of it was on the released page in Chromium, and the bugs above aren't repeated here.

I also played 132 random sessions of up to twelve people, some 5,300 steps in all, against a separate brute-force model. Every verdict, stuck group, label in By hand, suggested fix and filed year agreed with it. All 853 mends changed the fewest names, and nobody was shown as having a slip that was for the wrong person or had old wishes. Nothing panicked. Double clicks and taps, a frozen tab, going back to a cached page, a full store, resaved backups and a Letter PDF from dark mode were all fine. With 200 people, the slowest step was choosing a giver in By hand, at 3 seconds. I didn't try real paper, a real phone or another browser.

### Bugs, worst first

1. **Once a circle has been deleted, a single list of new slips can give a giver away.**
   - Input: try the sample family, and make a circle of Chidi, Zara, Emily, Finn, Ingrid, Oscar, Victor and Yumi. Draw, and print all the slips. Delete the circle, which leaves the draw standing. Drop Jack out, who was never in it, and print the new slips. Then set Yumi's wishes to "Lego".
   - Right: all three who are listed are children. The organizer knows that Yumi was drawn among the children, and that only an adult's gap has been mended since. README.md says that a list "has at least three people who might be that giver", and calls that proved for one list at a time.
   - Seen: Chidi, Nina and Ursula. Chidi, the only child, has Yumi. Just one child was listed in 30 of 40 runs, and was the giver every time. With the circle kept, that happened in none of 8.

2. **When a second Ben joins, two slips say "Ben", and none names the first one.**
   - Input: try the sample family, draw, and print all. Add a household "Ben", which is refused with "Add an initial or a nickname, so that their slips can't be mixed up". Rename the first Ben to "Ben O.", and answer Same person. Add "Ben", mend, and print the new slips.
   - Right: no two slips that count have the same name, or else the page warns that one with "Ben" is already out. SPEC.md says that everyone receives exactly one gift. README.md spares a respelling a new slip, but here the old name has become someone else's.
   - Seen: Aunt Bea's slip and Sam's both say "Ben", none says "Ben O.", and everyone "has their slip". One Ben may get two gifts, and the other none.

3. **Start next year promises that the draw won't be repeated, when it can be.**
   - Input: Ada, Ben and Cleo live alone, and 2026 has Ada → Ben and Ben → Ada. Take the page's one fix, Allow repeats. Draw, choose Start next year, and draw again.
   - Right: either the gifts aren't repeated, or the question says that repeats are still allowed. It says "The draw for 2027 will be on show under Past years, and won't be repeated."
   - Seen: 2028's draw was the same as 2027's in 3 of 4 tries, and Past years shows no gifts. Only that step says that repeats are allowed, so a fix for one tight year lasts unnoticed. For the sample family with a look back of None, 11 of 20 draws repeated a gift.

4. **Typing someone's whole name and pressing Enter can choose someone else.**
   - Input: Ada, Eve, Beverly, Ian and Brian live alone. Draw, choose Someone dropped out, type "Ian", and press Enter twice, to choose him and to confirm.
   - Right: Ian drops out, since that's exactly his name.
   - Seen: Brian drops out and the draw is mended, with a message that names nobody. His chip does show between the two presses. Under Keep apart, "Eve" likewise keeps Ada from Beverly.

5. **A pasted line that looks empty can become a person with no name.**
   - Input: add the four lines "Ada", "Ben", a lone U+200E and "Cleo". That's the left-to-right mark, which can come with text that's copied from a chat. "Ben," followed by the mark adds such a person too.
   - Right: three people, as when the line has a zero-width space, or a refusal as for any blank name.
   - Seen: four take part, and one has a blank chip. Ben's printed slip says "You're giving to" and nothing more, and the slip for Ben's own giver is addressed to nobody, so he gets no gift.

### For the owner to decide

I tried each of these, and each could hurt someone.

- **The screen that's passed round shows the pairings by hand.** In the sample's Draw step, the wreath has an arrow from Nana Rose to Lucy, so Lucy sees who has her when she comes to open her slip. SPEC.md hides only drawn pairings. Should that step hide these too, as it does pairs?
- **A name that's typed but not picked from the list is dropped without a word.** Pick Ada, type "Ben", and press Drop out and mend: only Ada drops out. A circle is likewise saved without its last member.
- **Last year's draw can be mended before it's filed, and then the record is wrong.** With an old year's draw, add a newcomer before moving on. The page offers Mend the draw beside its reminder. It then filed Zara → Zed, which never happened, in place of Zara → Ingrid, which can now be repeated.
- **Unpairing after the draw leaves that pairing in it.** Unpair Nana Rose → Lucy, and the arrow goes, with nothing to mend. She still gives to Lucy, and nothing says so.
- **Undoing a dropout to add their partner gives a strong hint.** In the sample, Quinn gives to Grandpa Joe by hand. Print all, drop Quinn out, Undo, and drop out Quinn and Ravi. Just one name was on both lists in 32 of 40 runs, and in 17 of those it was Grandpa Joe's new giver.
- **Some ordinary lists are read as the wrong people.** "王明，李华", "أحمد، فاطمة" and "Cy + Di" are each one person. "Sam Davis, Jr." is two, and a spreadsheet row that starts with the household's name makes that a person too. "Okafors:" on a line of its own refuses the whole list with "Type a name first", and doesn't say where.
- **A pasted note is cut at 100 characters with no message,** though long wishes are refused with one. One that ended "on December 24 at 6 pm." went on every slip without the time.

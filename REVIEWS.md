# Reviews

## 2027-01-09, at 428399d
Three bugs were found. None is in the floor's rules or in Fill singles.

### What was tried
All of it was on the built page, in Chromium.
- 764 random positions, in every room and on 90 new cuts, against a separate model and search. Every count, mark, hint and press of Fill singles agreed, and so did its Undo and Redo. The slowest hint took 73 ms, and the slowest cut 200 ms.
- Held keys, double clicks (through a closing dialog too), keys with the focus in odd places, and an input method's half-typed text.
- Two and three windows, a hidden tab, a frozen tab, and the Back button.
- Full storage, damaged saves and albums, and an album of 200 Large floors, scrolled to its end.
- Screens 320, 360, 390 and 1280 pixels wide.

### Bugs, worst first
**1. With three windows on screen, help is lost and a silver attempt finishes as gold.**
- Input: start with nothing saved. In window 1, in the Doorstep, turn off "Show the words that fit". Open window 2 and go to the Pantry, and window 3 and go to the Porch, with all three on screen. In window 1, turn the switch on: all three show their words and say "Silver in reach". Turn it off again. In windows 2 and 3, go to the Kitchen and back (or reload), and finish the floor by typing.
- Right answer: both finishes are silver. Rule 5 says that a finish never shows less help than its attempt took, and README.md says that reloading and changing rooms never take help back.
- What it did: one of the two rooms went back to "Gold in reach", finished as "Gold, 0 hints", and was kept in the album as gold. There was no warning. One room's help was missing from the save in 10 tries of 10, and which room varied. With two windows it was right in 5 of 5.
- README.md warns of two tabs that save within a few milliseconds, but here the player makes just one click, in one window.

**2. Coming back to a page by Back, or to a tab that was frozen, costs gold though no help was taken.**
- Input: start with nothing saved. Turn the switch off, and lay BACK at the Doorstep's top left. It says "Gold in reach". Leave that tab for another address. In a second tab, go to the Pantry and turn the switch on. In the first tab, press Back, which restores the page from the browser's cache. Turn the switch off, and finish the Doorstep.
- Right answer: gold. No word was laid with the switch on, and it wasn't turned on while the Doorstep was showing. README.md says that coming into a room with the switch on is free. It does stay gold if the first tab was only hidden, or if the page is loaded afresh.
- What it did: it said "Silver in reach" as soon as the page came back, before any click, and saved that. The finish was silver. A background tab that's frozen and then brought forward drops to silver too (tried with DevTools' `Page.setWebLifecycleState`). Only Start over gets gold back.

**3. One room named twice in the save costs every room its work.** This takes a save that was edited or damaged, so it's minor.
- Input: set the key `fish-to-fowl` to the text below, and load the page.

      {"last_room":"pantry","floors":{"pantry":[". HARD . HAWK",". YARD HARD .","CARP . . ."],"porch":[],"porch":[]}}

- Right answer: the Pantry, with YARD down, as it is with a single damaged `"porch"`. README.md says that the other rooms keep their work "unless the save isn't a JSON object at all", and this is one.
- What it did: it opened at the Doorstep, and the Pantry had 0 of 8 laid, with no warning. The next save replaced the text, leaving a copy under `fish-to-fowl.unread` that the page never reads.

### For the owner to decide
Each of these was seen, and each may be what you want.
1. **When storage is full, should a finish still say "The album kept this finish."?** It does, while a notice says "Your changes couldn't be saved on this device." With room for the floor but not for its album entry, Start over and a reload then lose the finish for good, despite rule 6.
2. **Should a player be told when the album can't be read?** With its last character cut off, the whole album was empty, and nothing said so. README.md allows that. Only floors that are still lying finished come back.
3. **Should Play again ask before it replaces unfinished work?** From the Pantry, Play again on the Doorstep replaced a half-laid floor that wasn't on screen. After a reload, Undo couldn't bring it back. You settled this for Start over and a new cut, where the player can see what will go.
4. **Should gold be possible after reading the offer?** Turn the switch on in another room, come back, read the words, turn it off and type one. That's free each time, and the finish is gold. It follows the rules as written.

## 2027-01-09, at b7b7976
A second review, of what the first didn't try. Five more bugs were found: one loses a finish, and four are small faults of display. None is in the floor's rules. The code hasn't changed, so the three above are still open.

### What was tried
All of it was on the released page, in Chromium. Phones and high contrast were emulated.
- The creatures: 36,710 pictures on tiles and in the offer, against separately counted ladders. Each was the one that How to play's slider draws for its share of the way.
- Hints on 2,500 floors with stray words, on every room's plan and 60 new cuts. A separate search agreed each time on whether the floor could be finished, and with every "Lift …, and there is a way". No search gave up.
- Quitting and killing the browser, storage that's blocked or cleared, plain HTTP, and a tab left open on the page from before medals. That tab can no longer save, says so, and erases nothing.
- Double clicks and double taps on controls that move or vanish, swiping the offer, editing the middle of a typed word, keys behind each dialog, and resizing a scrolled album.
- Short and sideways phones, dark mode, high contrast and a large default font.

### Bugs, worst first
**1. A finish that the album "kept" is lost if the browser is killed soon after.**
- Input: in a new profile, turn off "Show the words that fit". Finish the Doorstep as BACK BUCK DUCK / BASK BUSK DUSK / BASS BASK BUSK, a word every few seconds. It says "Gold, 0 hints" and "The album kept this finish." Wait 20 seconds, kill the browser (SIGKILL, as a force quit does), and open the page again.
- Right answer: the album has the finish. The page said so, and by rule 6 nothing that you do loses a floor from it. README.md warns of two tabs saving at once, but not of this.
- What it did: the album said "Not finished yet", and the floor had only BACK down, with no warning. That happened in 3 tries of 3, and also when the browser was made to crash. The finish survived a normal quit, and a crash 70 seconds later.

**2. On a phone held sideways, Hint scrolls its own answer off the screen.**
- Input: on a touch screen of 844 by 390, lay FISH at the Doorstep's top left. Scroll down to the panel, and tap Hint.
- Right answer: the player sees "The floor can't be finished as it stands. Lift FISH, and there is a way.", having just paid for it with a medal.
- What it did: the page jumped to the top, where only the floor shows. FISH was selected with no word of why, and the sentence was 157 pixels below the screen. It's the same at 667 by 331, and in the Great Hall. Scrolling down again finds it.

**3. The offer stays scrolled when another tile is selected, so Enter lays a word that isn't showing.**
- Input: on a touch screen of 390 by 844, with nothing saved, tap row 2, column 1. Swipe the offer left until BASH to BOSS show. Tap row 1, column 2, tap the field, and press Enter.
- Right answer: the new tile's offer starts at its first word, and the word that Enter will lay is in view.
- What it did: it showed DUSK, LUCK, MUCK, PUCK and RUCK, with the first five of the 13 words off to the left. Enter laid BUCK, one of those five.

**4. In high contrast, fixed tiles look just like the player's.**
- Input: with `forced-colors: active`, as in Windows' contrast themes, lay BACK at the Doorstep's top left.
- Right answer: DUCK can be told from BACK. How to play says "Tiles with a dark label are fixed."
- What it did: every label was black on white, with no other mark. A tile has to be selected to learn whether it's fixed.

**5. The Dismiss button on the notice about saving can hardly be read.**
- Input: in light mode, block the site's data in the browser's settings, and lay a word.
- Right answer: a readable button beside "Your changes couldn't be saved on this device."
- What it did: its label was white on pale cream.

### For the owner to decide
1. **Should Ctrl+Z undo a word that was laid from the field?** Click the field, type BASK and press Enter. The focus stays in the empty field, where Ctrl+Z does nothing, though How to play gives it as Undo with no exception. It works once a tile has the focus.

# From Fish to Fowl

This page is a word ladder spread over a tiled floor. A fish word is fixed in the bottom left corner, a bird word in the top right, and a few more between them. You fill the rest, so that each tile is one letter from every tile that it borders. Each word's creature is drawn by its distance from the two ends, so a finished floor shows fins turning into wings.

There are nine rooms, from 3 by 3 to 6 by 6, and a courtyard that cuts as many new floors as you like. Each finish earns a medal, and the **Album** keeps your best finish of every floor. Your work is saved in the browser.

## Running it
It's written in Stet, and needs Node 22.15 or later. The tests need Chromium too.

    stet run --watch       # serves it at http://127.0.0.1:8080
    stet test --scripts
    stet prove
    stet release           # writes the site to site/dist

## Playing
The page first opens on the Doorstep, with the tile between BASS and BUSK selected. Type BASK, BUSK, BASK, BACK, BUCK and DUSK, and press Enter after each. The selection moves on by itself, and the floor on the left becomes the one on the right.

    ....  ....  DUCK        BACK  BUCK  DUCK
    ....  ....  ....        BASK  BUSK  DUSK
    BASS  ....  BUSK        BASS  BASK  BUSK

The page then says "Fins into wings!" and "Silver, 0 hints". It's silver because of *the offer*, which is the list of words that fit the selected tile. *The switch*, "Show the words that fit", turns the offer on and off. For gold, turn it off before your first word.

Click a tile or use the arrows to select one. Escape clears the letters that you've typed, and Backspace or Delete lifts a word. **Hint** (?) says whether your floor can still be finished, and points to a word to lay or a tile to lift. **Fill singles** (!) fills each *single*, which is an empty tile that says "1 word fits". Ctrl+Z undoes a move and Ctrl+Shift+Z redoes it, except in the word field, which keeps those keys for itself.

## The rules
1. Every pair of filled tiles that share an edge differs in exactly one position.
2. Every word is on the built-in list, and appears at most twice. Fixed tiles count.
3. Each floor is cut from a completed *arrangement*, and its fixed tiles never change. Any way of filling it that keeps the rules finishes it.
4. An empty tile is marked impossible only when no listed word fits its filled neighbors.
5. A medal counts all the help that its attempt took, and none that it didn't.
6. A finish that the page calls kept stays in the album, whatever you do in any tab, until a better one replaces it.
7. Every floor in the album is complete, keeps rules 1 and 2, and has its puzzle's fixed words.
8. A press of Fill singles fills only tiles that said "1 word fits", each with that word, and changes no other tile.
9. A press is one move, so one Undo lifts everything that it laid, and one Redo puts it all back.

### Words, creatures and hints
- A word that would break a rule is refused, with the reason.
- An empty tile's count leaves out words that are already down twice. If only those fit, it's marked "used up".
- The offer goes back to its first word whenever another tile is selected or its words change. Otherwise it stays where it was scrolled.
- A word's distance from an end is the length of the shortest ladder through the list. One that's 1 step from the fish and 3 from the bird is a quarter bird. A word that no ladder reaches, such as ECHO, is drawn as an egg.
- A floor's ends are at least four steps apart, so neighboring creatures differ by at most a quarter. Only the Pantry changes by thirds, since CARP is three steps from HAWK.
- A hint says that a floor can't be finished only when that's known. If its search gives up, it says that no way has turned up.
- Where one lift isn't enough, a hint goes through only those of your words that differ from the arrangement. It takes them in reading order, and names the first that leaves no way to finish.

### Fill singles
- A press goes by the counts that are showing, even on a floor that can't be finished, so a tile that only then becomes a single waits for the next. Holding the key is one press. With no single, the button is disabled and the key does nothing.
- Singles are laid in reading order, and one is left empty if its word would now break rule 1 or 2. That only happens on a floor that already couldn't be finished.
- A press clears typed letters and any hint. The selection moves on only if its tile was filled, as it does after a word. The panel says how many tiles were laid, until you select a tile, take a hint or move.

### Attempts and medals
- Each room has its own *attempt*, which is one try at its floor. Start over, a new cut and Play again each begin a new one with no help, and don't ask first. Undo takes them back, until you reload or leave the room, or another tab moves there. Start over works whenever a word is down or help has been taken.
- Every move that leaves the floor complete is a finish. It earns gold for no help, silver for using the offer but no hint, and bronze for any hint.
- Each hint counts one, unless the same hint is still showing. It shows until you select a tile or move.
- You use the offer by laying a word with the switch on, by pressing Fill singles even with it off, or by turning it on over an unfinished floor. That includes the floor in every other window that's on screen, however soon the switch goes off again. While gold is in reach and the switch is on, a line says to turn it off.
- A refused word, Redo, and the counts and marks on empty tiles are free. So is coming into a room with the switch on, even if you read the offer. So is returning to a page that was hidden, frozen or left for another address when the switch was turned on.
- Lifting, Undo, Redo, reloading and changing rooms never take help back. When Undo or Redo crosses to another attempt, that one returns with all the help that it had.
- An attempt with your words down and no sound record of its help, as in a save from before medals, earns bronze and shows "help not recorded". It stays that way even if you lift them all.
- A finish leads on to the first room that's unfinished, or else to the courtyard.

### The album
- It keeps the best finish of each room, and of each courtyard floor. Courtyard floors are the same when their size and fixed tiles are.
- The better finish has the better medal, then fewer hints, then more different words. A tie keeps the older. One whose help wasn't recorded ranks below all the rest, and two of those go by their different words.
- The nine rooms come first, in order. Courtyard floors follow, with the last one added first, and a better finish doesn't move one.
- Play again goes to an entry's room and sets out that floor with only its fixed tiles. One Undo brings back what the room had.
- A finish is called kept whenever the album has the same words with as good a result, even from an earlier attempt. If those couldn't be stored, it says "This finish couldn't be saved on this device." Each move tries again, until the page is closed or reloaded.

### Saving
- Tabs share each room's attempt, the switch and the album. A tab follows what another does in the same room, even a new cut. If it only finds out as you move, it shows the newer floor and asks you to move again.
- A damaged floor is dropped, and a damaged courtyard arrangement gives way to the courtyard's first. An album entry is dropped if it's damaged, or isn't a true finish of its floor. None of these costs any other work.
- A floor that's lying finished enters the album when the page opens, even from a save that was made before medals. A tab that still runs the page from before medals can't erase the album.
- Words, help and finishes that are five seconds old survive a *kill*, which is a force quit or a crash of the browser. They come back from a backup a moment after the page opens, in the room that was last played. That costs no help, even if the switch comes back on.

## Known limits
- Stet's pages are experimental, and this one has only been tried in Chromium.
- The list of 2,232 four-letter words wasn't checked against a dictionary, so a tile can be marked impossible though a real word would fit.
- On a phone held sideways, Hint's sentence is below the screen.
- In high contrast, fixed tiles look like the player's.
- If the offer has been swiped along, Enter in the empty field still lays its first word, which may be out of sight.
- Hints may not lead to the fewest lifts. If a search gives up, a hint may name a tile that isn't in the way.
- While storage is full, a notice says so, and words and help only last until the page is closed or reloaded.
- A save that names a room twice, or isn't a JSON object, loses every room's work. An album that isn't JSON starts again from the floors that are lying finished, without a notice.
- If you move in two tabs within a few milliseconds, one move can be lost.
- A tab that still runs the page from before backups can't save its floors once today's page has turned the switch on. It says so, and a reload mends it. Its finishes still reach the album.
- After a kill, a move that's made before your work is back gives way to it. Its help still counts, and a finish stays in the album, with the medal that was showing.
- A kill can still lose the last minute or so, with no warning, if the browser refuses IndexedDB, has no room in it, or can't read the backup. It can also lose a move made just as the last tab closes, or work in a tab from before backups while no newer one is open. A power cut hasn't been tried.

## What's proved
These are proved of the code that the page runs, for every floor and every move. The proofs don't show that the page never panics, or that a search ends.

- **Floors.** Rules 1 and 2 always hold. A word is accepted exactly when it keeps them and its tile isn't fixed. A refused word changes nothing, and laying or lifting one changes no other tile. Terms such as "one letter apart", "neighbor" and "finished" mean what they say.
- **Empty tiles.** A tile is found impossible exactly when no listed word fits its filled neighbors, and the words found for it are exactly those that the floor would accept. While there's a way to finish, no tile is found impossible, and no word of that way is refused.
- **Puzzles.** Each holds a completed arrangement from a fish to a bird, and its fixed tiles always have that arrangement's words. A new one keeps just the two ends and the tiles that were chosen. Once a saved floor has been read, it's restored exactly if it has the puzzle's size and fixed words, and is otherwise ignored.
- **New floors and creatures.** A new floor has the size that was asked for. Given the ladder distances, its ends are at least four steps apart, and a word's share of bird is its share of the way, rounded down.
- **Fill singles.** A single has a filled neighbor, and accepts one word and no other. A press changes only the singles, gives each its word, and leaves one empty only if the rules then refuse it. Every way of finishing the floor is still open afterward, and if there is one, every single is laid.
- **Hints.** A hint says "can't be finished" only if no finished floor has all of your tiles, supposing that the table of words one letter apart misses no pair. It never says to lift a fixed tile, or one that matches the arrangement. Given the floor that the last hint led toward, it keeps to that one while your tiles match it.
- **Hinted floors.** A hinted word belongs to a finished floor that has all of your tiles. When one lift is said to be enough, a finished floor has all of your other tiles. Where the search found that floor, both are checked on every call, and the page would panic rather than give a false hint.
- **Medals.** The medal matches the help on record, and more help never earns a better one. A new attempt has only its fixed tiles and no help. Recording a hint adds exactly one, and adding to a record never takes help away. An attempt with no record is "help not recorded" exactly when it's opened with a word of yours down.
- **The album.** Rule 7 holds, whatever is saved. Given their counts of different words, one finish beats another exactly as the rules say. Adding a finish leaves an entry for its floor, changes no other, and only ever replaces an entry with a better one. That the new entry can be read back is checked on every call. When a backup's album is joined to a later one, none of the backup's floors is lost or left with a worse finish.

## What's only tested
- **The page.** All that it shows and does is only tested, including its marks, sentences, keys, Undo and rule 9. So are its fit on a phone, and a contrast of 4.5 to 1 on every button. The marks and Fill singles are compared with a plain model over runs of random moves, which also shows that every "1 word fits" is a single, and which of two singles is laid when they can't both be.
- **Ladders.** Tests check the table of words one letter apart for every pair, and the distances from every fish and bird. They check that neighbors differ by at most a quarter for all ends four or more steps apart. The drawings, and the ends that they're drawn from, are tested on examples.
- **The search.** It's compared with trying every word. Tests check that it finds a way before it gives up, that it keeps a floor even, that a tile to lift is in the way, and that following the hints finishes a floor. They also check that the page remembers where the last hint led.
- **Floors.** Tests check that the built-in rooms can be read, that the courtyard always finds a new floor, and which tiles it fixes.
- **Rule 5.** That just the help that you took gets on record, and stays there through Undo, reloads, kills and other tabs, is only tested. Two tabs' medals and album are compared with a plain model, and a script tries three real windows, Back and a frozen tab.
- **Rule 6.** That every finish reaches the saved album with its own words and medal, replaces a worse one, and is called kept only once it's stored, is only tested. So are the count of different words, which floors are the same, the album's order, Play again, and that a room's entry is checked against that room's puzzle.
- **Saving.** Tests try damaged saves, full storage and kills, and that finishes made since a backup are joined to it. A script kills a real Chromium.
- **Speed.** A test checks that the album draws only the rows near the screen, and its speed was measured by hand. With 200 Large floors it opens in 0.2 to 0.5 s, or just under a second on a phone's screen with the processor slowed fourfold. A move takes as long as with an empty album.

## The code
It's all in site/src.

| Files | What they have |
|-|-|
| words, floor, puzzle, fairness | The floor's rules and their proofs |
| medals, attempt, finish, album, verdict | Help, medals and the best finishes |
| rooms, cutter, solver, proofs/solver, hints | The built-in floors, new floors, the search and the advice |
| ladder, anatomy, glaze, creature | From a word's distances to its picture |
| save_format, saves, offer_notes, album_store | What's stored. These never change the game, which asks them for news |
| switch, presence | The switch, and when it costs gold |
| game, offer, keys | The moves, following other tabs, the offer and the keyboard |
| backup | Backing up what's stored, and restoring it after a kill |
| app, board, panel, bench, finale, house, how_to_play, album_dialog, medallion, titled_dialog, phrases | The views, and their sentences |

Each file's tests are beside it, and share helpers.tests. Those that cross several files are in fill_singles.tests, two_tabs.tests and two_tabs_model.tests. The scripts in test/ play the built page in Chromium, for what a page test can't do.

The page uses Stet's look, icons, dialog, combobox, shortcuts, tooltips and extra/undo. It leaves out toasts, since a refusal or a hint should stay beside its word, and list_keys, which moves along only one axis. It leaves out extra/zoomable, since the largest floor fits a phone, and extra/data_table, since the album is a gallery with nothing to sort. backup.stet says why it doesn't use the `:unsent` storage area.

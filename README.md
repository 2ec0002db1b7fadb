# From Fish to Fowl

A word ladder spread over a whole floor. A fish word is fixed in the bottom left corner, a bird word in the top right, and a few more between them. You fill the rest, so that each tile is one letter from every tile that it borders. Each word's creature is drawn by its distance from the two ends, so a finished floor shows fins turning into wings.

Choose a tile, and then type a word or pick one of those on offer. For a harder game, turn the offer off. **Hint** says whether your floor can still be finished, and points to a word to lay or a tile to lift. **Fill singles** lays the word on each tile that says "1 word fits". There are nine rooms, from 3 by 3 to 6 by 6, and a courtyard that cuts as many new floors as you like. Your work is kept in the browser.

Each finish earns a medal, by how little help it took. The **Album** keeps your best finish of every floor, and lets you play it again.

    stet run --watch       # serves it at http://127.0.0.1:8080
    stet test --scripts    # needs Node 22.15 or later, and Chromium
    stet prove
    stet release           # writes the site to site/dist

## The rules
1. Every pair of filled tiles that share an edge differs in exactly one position.
2. Every word is on the built-in list, and appears at most twice. Fixed tiles count.
3. Each floor is cut from a completed arrangement, and its fixed tiles never change. Any way of filling it that keeps the rules finishes it.
4. An empty tile is marked impossible only when no listed word fits its filled neighbors.
5. A medal counts all the help that its attempt took, and none that it didn't.
6. A finish that the page calls kept stays in the album, whatever you do in any tab, until a better one replaces it.
7. Every floor in the album is complete, keeps rules 1 and 2, and has its puzzle's fixed words.
8. A press of Fill singles fills only tiles that said "1 word fits", each with that word, and changes no other tile.
9. One Undo lifts everything that a press laid, and one Redo puts it all back.

The brief leaves these open, and this is what was decided.
- A word that would break a rule is refused, with the reason, and is never laid.
- If some words fit a tile but each is already down twice, it's marked "used up" and not "impossible". The count on an empty tile leaves such words out.
- A word's distance from an end is the length of the shortest ladder through the list. One that's 1 step from the fish and 3 from the bird is a quarter bird. A word that no ladder reaches, such as ECHO, is drawn as an egg.
- A floor's ends are at least four steps apart, so a creature differs from its neighbor by at most a quarter of the way. The Pantry is the exception: CARP is three steps from HAWK, so it changes by thirds.
- A hint says that a floor can't be finished only when that's known. If its search gives up, it says that no way has turned up.
- Where one lift isn't enough, a hint goes through those of your words that differ from the arrangement, in reading order, and names the first that leaves no way to finish.
- A tab follows what another does in the same room, even when that cuts a new floor. If it only finds out as you move, it shows the newer floor and asks you to move again.
- A saved floor that's damaged is dropped, and a damaged courtyard plan gives way to the courtyard's first floor. The other rooms keep their work.
- Start over, a new cut and Play again don't ask first. Undo takes them back, until you reload or leave the room, or another tab moves there.
- The offer goes back to its first word whenever another tile is selected or its words change. Otherwise it stays where it was scrolled.
- In the word field, Ctrl+Z belongs to the field.

### Fill singles
- A single is an empty tile that says "1 word fits". A press, of the button or of !, goes by the counts that are showing, even on a floor that can't be finished. A tile that only then becomes a single waits for the next press. Holding the key is one press. With no single, the button is disabled and the key does nothing.
- Singles are laid in reading order. One is left empty if its word would now break rule 1 or 2, because it clashes with a single beside it or would be down a third time. That only happens on a floor that already couldn't be finished.
- A press is one move. The panel says how many tiles it laid, until you select a tile, take a hint or move.
- It clears typed letters and any hint. If it fills the selected tile, the selection moves on as it does after a word is laid there. Otherwise it stays.

### Attempts and medals
- Each room has its own attempt, which tabs share. Start over, a new cut and Play again each begin a new one, with no help taken. Start over works whenever a word is down or help has been taken.
- Each hint counts one, unless the same hint is still showing. It stops showing when you select a tile or move.
- The offer is used once a word is laid with "Show the words that fit" on, or the switch is turned on while the room's unfinished floor is showing. Tabs share the switch, so that includes the floor in every other window that's on screen, however soon the switch goes off again. A refused word, Redo, and the counts and marks on empty tiles are all free. So is coming into a room with the switch on, even if you read the offer, and so is returning to a page that wasn't on screen when it was turned on, whether that was hidden, frozen or left for another address.
- Fill singles uses the offer too, whether the switch is on or off. It isn't a hint.
- While gold is in reach and the switch is on, a line under the medal says to turn it off.
- Lifting, Undo, Redo, reloading and changing rooms never take help back. When Undo or Redo crosses to another attempt, that one returns with all the help that it had.
- Gold is for no help, silver for the offer but no hint, and bronze for any hint. Every move that leaves the floor complete is a finish.
- An attempt with your words down and no sound record of its help, as in an older save, earns bronze and shows "help not recorded". It stays that way even if you lift them all.

### The album
- It keeps one best finish for each of the nine rooms, and for every courtyard floor that's been finished. Courtyard floors are the same when their size and fixed tiles are.
- The better finish has the better medal, then fewer hints, then more different words. A tie keeps the older. One whose help wasn't recorded ranks below all the rest, and two of those go by their different words.
- The nine rooms come first, in order. Courtyard floors follow, with the last one added first. A better finish of a floor doesn't move it.
- Play again goes to an entry's room and sets out that floor with only its fixed tiles. One Undo brings back what the room had.
- A floor that's lying finished in any room enters the album when the page opens, which is how an older save's get there.
- An entry that's damaged, or isn't a true finish of its floor, is dropped and costs nothing else. The album is saved apart from the rooms, so a tab that still runs an older page can't erase it.
- The finish says that the album kept it whenever the album has the same words with as good a result, even from an earlier attempt. If those couldn't be stored, as when storage is full, it says "This finish couldn't be saved on this device." Each move tries again, until the page is closed or reloaded.

### If the browser is killed
- Words, help and finishes that are five seconds old survive a force quit or a crash. Each save is backed up to a file in the browser's storage, which is usually on disk in a fraction of a second.
- They come back a moment after the page opens, and it goes to the room that was last played. That costs no help, even if the switch comes back on.

## Known limits
- Stet's pages are experimental, and this one has only been tried in Chromium.
- The list of 2,232 four-letter words was written for this page and not checked against a dictionary. A tile can be marked impossible though a real word would fit.
- On a phone held sideways, Hint's sentence is below the screen.
- In high contrast, fixed tiles look like the player's.
- If the offer has been swiped along, Enter in the empty field still lays its first word, which may be out of sight.
- Hints may not lead to the fewest lifts. If a search gives up, a hint may name a tile that isn't in the way.
- While storage is full, a notice says so, and words and help only last until the page is closed or reloaded.
- A save that isn't a JSON object, or that names a room twice, loses every room's work. An album that isn't JSON starts again from the floors that are lying finished, without a notice.
- If you move in two tabs within a few milliseconds, one move can be lost.
- A tab that still runs the page from before backups can't save its floors once today's page has turned the switch on. It says so, and a reload mends it. Its finishes still reach the album.
- After a kill, a move that's made before your work is back gives way to it. Its help still counts, and a finish stays in the album, with the medal that was showing.
- A kill can still lose the last minute or so, with no warning, if the browser refuses IndexedDB, has no room in it, or can't read the backup. So can a move in the instant before the last tab closes, or in a tab from before backups while no newer one is open. A power cut hasn't been tried.

## What's proved
The proofs cover the game's rules, in the code that the page runs, for every floor and every move. What the page does around them is only tested: what it shows, its buttons and keys, Undo, saving and other tabs. The proofs also don't show that the page never panics, or that a search ends.

**Floors**
- Rules 1 and 2 are always true of a floor. A word is accepted exactly when it keeps them and its tile isn't fixed. A refused one changes nothing, and laying or lifting one changes no other tile.
- A tile is found impossible exactly when no listed word fits its filled neighbors. The words found for a tile are exactly those that the floor would accept.
- While there's a way to finish your floor, no tile is found impossible, and no word of that way is refused.
- The terms that these rest on, such as "listed", "one letter apart", "neighbor" and "finished", are proved to mean what they say.

**Puzzles**
- Every puzzle holds a completed arrangement from a fish to a bird, and its fixed tiles always have that arrangement's words.
- A new puzzle keeps the two ends and the tiles that were chosen to be fixed, and no others.
- Once a saved floor has been read, it's restored exactly if it has the puzzle's size and fixed words, and is otherwise ignored.
- A new floor in the courtyard has the size that was asked for, and its ends are at least four steps apart. A word that's 1 step from the fish and 3 from the bird is 25% bird, and so on, rounded down. Counting the steps is only tested.

**Fill singles**
- A single is an empty tile with a filled neighbor, where the floor would accept one word and no other.
- A press changes only the tiles that were singles, and gives each its word. It leaves one empty only if the rules then refuse that word.
- A press never spoils a floor. Every way of finishing it is still open afterward, and if there is one, every single is laid.
- That every tile that says "1 word fits" is taken for a single is only tested. So are rule 9, and which of two singles is laid when they can't both be.

**Hints**
- A hint says "can't be finished" only if no finished floor has all of your tiles. The proof supposes one thing: that the table of words one letter apart misses no pair. A test checks that for every pair in the list.
- A hinted word belongs to a finished floor that has all of your tiles. When a hint says that one lift is enough, a finished floor has all of your other tiles. Where the search found that floor, both are checked on every call, and the page would panic rather than give a false hint.
- A hint never says to lift a fixed tile, or one that matches the arrangement.
- Hints keep leading toward the same finished floor for as long as your tiles match it. That the page remembers that floor between hints is only tested.

**Medals and the album**
- The medal matches the help on record: gold for none, silver for the offer alone, and bronze for any hint or for help that wasn't recorded. More help never earns a better medal.
- A new attempt has only its fixed tiles and no help. Recording a hint adds exactly one, and adding to an attempt's record never takes help away.
- Rule 5 as a whole isn't proved. That just the help that you took gets on record, and stays there through Undo, reloads, kills and other tabs, is only tested.
- An attempt that was saved with no record of its help counts as "help not recorded" exactly when it's opened with a word of yours down.
- One finish beats another exactly as the rules above say. Counting their different words is only tested.
- After a finish is added, the album has an entry for its floor, and no other entry has changed. An entry is only ever replaced by a better one. That the new entry can be read back is checked on every call.
- When two albums are joined, as after a kill, none of the older one's floors is lost or left with a worse finish. That the later one's finishes get in is only tested.
- Rule 6 as a whole isn't proved, since saving the album and loading it are only tested. It's also only tested that an entry has the words that you laid, that a better finish replaces a worse one and keeps its own medal, and which floors count as the same.
- Whatever the save holds, every floor in the album is complete, keeps rules 1 and 2, and has its puzzle's fixed words. That a room's entry is checked against that room's own puzzle is only tested.

## What's only tested
- The ladder distances, from every fish and every bird to every word, and the drawings that are made from them.
- That a floor changes gradually. For every pair of ends that are four or more steps apart, and every two words that may be neighbors, the creatures differ by at most a quarter. The order in which the search tries words, which keeps a floor even, is tested on examples.
- That the search finds a way before it gives up, and that following the hints finishes a floor. The search is compared with trying every word.
- That the tile to lift is in the way, so that some of your other tiles could be finished without it and not with it.
- That the built-in rooms can be read, that the courtyard always finds a new floor, and how many tiles it fixes and where.
- All that the page shows and does, since the proofs stop at the functions that it calls: which ends the creatures are drawn from, the marks and counts, a hint's sentence, the keys, Undo, saving, two tabs at once, damaged saves and a phone's screen. The marks, and Fill singles with its Undo and Redo, are compared with a plain model over runs of random moves.
- That every finish reaches the saved album, from any tab or an older save, and the album's order and Play again. Two tabs' medals and album are compared with a plain model over runs of random moves.
- That one click of the switch costs gold in every window on screen, and in no other. A script tries three real windows, Back and a frozen tab. Page tests have them hear late, and their saves land at the worst moment.
- That a finish is only called kept once it's stored, and that every button's label has a contrast of 4.5 to 1, in light and dark.
- That work survives a kill. A script kills a real Chromium, and page tests take back its latest saves after runs of random moves.
- That the album draws only the rows near the screen. Its speed was measured by hand: with all nine rooms and 200 Large floors, it opens in 0.2 to 0.5 s, or just under a second on a phone's screen with the processor slowed fourfold. A move takes as long as with an empty album.

## The code
It's all in site/src. The scripts in test/ play the built page in Chromium, for what a page test can't do.

| Files | What they have |
|-|-|
| words, floor, puzzle, fairness | The rules and their proofs |
| medals, attempt, finish, album | Help, medals and the best finishes, with their proofs |
| rooms, cutter, solver, hints | The built-in floors, new floors, the search and the advice |
| proofs/solver | Why the search's dead ends are real |
| ladder, anatomy, glaze, creature | From a word's distances to its picture |
| game, switch, presence, saves, backup, keys | The page's state |
| app, board, panel, bench, finale, house, help, album_dialog, medallion, titled_dialog, phrases | The views, and their sentences |

Saves are backed up by backup.stet and not by Stet's `:unsent` area, which would move them to other keys, and would let a move in the first moment overwrite what a kill took.

The page uses Stet's look, icons, dialog, combobox, shortcuts, tooltips and extra/undo. It leaves out toasts, since a refusal or a hint should stay beside the word that it's about. It leaves out list_keys, which moves along one axis where the floor has two, and extra/zoomable, since the largest floor fits a phone, in the album too. The album is a gallery in a fixed order, with no columns to sort or filter, so it leaves out extra/data_table and uses a loop's `row_height`.

# From Fish to Fowl

A word ladder spread over a whole floor. A fish word is fixed in the bottom left corner, a bird word in the top right, and a few more between them. You fill the rest, so that each tile is one letter from every tile that it borders. Each word's creature is drawn by its distance from the two ends, so a finished floor shows fins turning into wings.

Choose a tile, and then type a word or pick one of those on offer. For a harder game, turn the offer off. **Hint** says whether your floor can still be finished, and points to a word to lay or a tile to lift. There are nine rooms, from 3 by 3 to 6 by 6, and a courtyard that cuts as many new floors as you like. Your work is kept in the browser.

    stet run --watch    # serves it at http://127.0.0.1:8080
    stet test           # needs Node 22.15 or later, and Chromium
    stet prove
    stet release        # writes the site to site/dist

It's written in Stet, whose pages are experimental. It has only been tried in Chromium.

## The rules
1. Every pair of filled tiles that share an edge differs in exactly one position.
2. Every word is on the built-in list, and appears at most twice. Fixed tiles count.
3. Each floor is cut from a completed arrangement, and its fixed tiles never change. Any way of filling it that keeps the rules finishes it.
4. An empty tile is marked impossible only when no listed word fits its filled neighbors.

The brief leaves these open, and this is what was decided.
- A word that would break a rule is refused, with the reason, and is never laid.
- If some words fit a tile but each is already down twice, it's marked "used up" and not "impossible". The count on an empty tile leaves such words out.
- A word's distance from an end is the length of the shortest ladder through the list. One that's 1 step from the fish and 3 from the bird is a quarter bird. A word that no ladder reaches, such as ECHO, is drawn as an egg.
- The list has 2,232 four-letter words. It was written out for this page and not checked against a dictionary, so it lacks some real ones.

## What's proved
These hold for every floor and every move, in the code that the page runs.
- Rules 1 and 2 are always true of a floor. A word is accepted exactly when it keeps them, a refused one changes nothing, and laying or lifting one changes no other tile.
- Every puzzle holds a completed arrangement from a fish to a bird, and its fixed tiles always have that arrangement's words.
- A tile is found impossible exactly when no listed word fits its filled neighbors. The words found for a tile are exactly those that the floor would accept.
- While the tiles that are down belong to some finished floor, no tile is found impossible, and the rules allow each of that floor's other words.
- A hinted word belongs to a finished floor that has all of your tiles. Where a search found that floor, this is checked on every call. A hint never says to lift a fixed tile, or one that matches the arrangement.
- Given a word's two distances, the fish is 0% bird, the bird is 100%, and a word that's nearer the fish is under 50%.

## What's only tested
- The ladder distances, and the drawings that are made from them.
- That the search finds a way when there is one. So a hint's "can't be finished", and its promise that one lift is enough, are tested and not proved. The search is compared with trying every word, and it says so if it gives up.
- That the built-in rooms can be read, and that the courtyard always finds a new floor.
- All that the page shows and does: the marks and counts, the keys, Undo, saving, two tabs at once, damaged saves and a phone's screen.

## The code
It's all in site/src.

| Files | What they have |
|-|-|
| words, floor, puzzle, fairness | The rules and their proofs |
| rooms, cutter, solver, hints | The built-in floors, new floors, the search and the advice |
| ladder, anatomy, glaze, creature | From a word's distances to its picture |
| game, saves, keys | The page's state |
| app, board, panel, bench, finale, house, help, titled_dialog, phrases | The views, and their sentences |

The page uses Stet's look, icons, dialog, combobox, shortcuts, tooltips and extra/undo. It leaves out toasts, since a refusal or a hint should stay beside the word that it's about. It leaves out list_keys, which moves along one axis where the floor has two, and extra/zoomable, since the largest floor fits a phone.

# Notes

## Rules that must always hold
1. In any formation, I'm told that my dance progresses exactly when everyone ends one place along from their own starting spot, on the same side, with new neighbors. I never get a green tick for a dance that calls a third couple.
2. What I watch is what was judged, in any round and at the ends too. Nobody jumps, no two dancers end up on one spot, and a slide never parts a couple.
3. If a figure needs a busy hand or someone out of reach, I'm told the beat and the dancers.
4. A figure that's out of reach is judged and shown as a pause of that length, at the ends of the set too, and the neighbors don't change.
5. If a figure is rushed, drags or runs across a phrase, or the dance doesn't fit the tune, I'm told.
6. No warning ever stops me from editing or saving, and `A` saves just what `S` would.
7. A couple that reaches the end waits out one round and comes back in the other way. They stand on the sides where they'll be needed, and are never partway through crossing over when a round lines up.
8. A card that I saved, or that was rescued, opens as the same dance, in the same formation, with the same notes.
9. I never lose a dance without saying so: not by saving another, by leaving, by a closed terminal or by the file that rescues it. Pressing `N` counts as saying so for an unsaved dance.
10. Once I'm told that a dance was saved, `S` writes to the file that I was told of.
11. No title can make `A` write outside `dances`.

## Other rules

### Dancing
- The ones always progress down the hall. Becket is duple improper circled one place left, and counterclockwise Becket is circled one place right.
- The next neighbors are in reach once both ones are further down the hall than both twos. Once a figure with them or a slide has been danced, "neighbors" means them for the rest of the round. So does "next", except while both ones are further down the hall than those twos too, when it means a third couple.
- A slide takes each couple one place to their own left or right, in any formation. It's out of reach if the neighbors have already changed in this round, if the partners aren't side by side in one line with the robin on the right, or if it would take the ones up the hall. Its warning names all four dancers, and the first of those reasons that applies.
- Turning on the spot is free, so the way that a dancer faces never causes a warning or spoils a progression.
- After a swing, two larks or two robins face across if they're on a side or on the diagonal. If they're straight across from each other, the one faces down and the two up.
- The verdict is taken after the last figure, even if that isn't beat 64, and the next round starts right then. If it progresses with figures left undanced, it says so. In Becket someone can end "one place back", which it lists before its other faults.
- Only an allemande, a star, a swing or a California twirl leaves a hand busy. Only an allemande, a star, a chain or a twirl needs one at once. The same hand may stay with the same person.
- A figure with a busy hand is still danced. A pause, or sitting a figure out, frees the hand. Hands are also checked from the last figure into the first, once a dance fills the tune and progresses.
- Warnings name the dancers of couple 1's hands four in the first round: couples 1 and 2, and then 1 and 4 once they've moved on. A warning about reach names the dancers that the figure called, so it can name couple 4 though couple 1 stays with couple 2.

### Waiting out
- A waiting couple crosses over, unless the dance brings both larks to the next neighbors in one line. They do so halfway through their wait, and take an eighth of it. If a round would line up meanwhile, they set off once it has.
- A couple that slides round the end waits across it with the robin on the right, and doesn't cross over. They count as out from the first beat of that slide, and as back in from the first beat of the next round's.
- In a Becket dance with no slide, couple 5 waits as they would for a slide if the neighbors never change. If the neighbors change by passing, they wait as in duple improper, so they may line up before they've crossed over.

### Editing and playing
- A figure takes 1 to 64 beats, and goes round at most twice. A new swing after a balance is with the same person, for 12 beats.
- `F` changes only the formation. Only `N` clears the notes, and it goes back to duple improper.
- Playing goes at 120 beats a minute. It stops after a round that doesn't progress, or when everyone is home, after two rounds for each couple.
- Editing or selecting a figure goes back to the first round. Playing from the end of a round starts that round again, or the first one if everyone is home.

### Cards
- A card's second line is "Duple improper contra", "Becket contra" or "Counterclockwise Becket contra", in any case. Any other is refused, with a message that names all three.
- A file with a line that isn't part of a card is refused, by that line's number, and left as it is. So is one with a run of `>` lines that doesn't begin with "Progresses", "Doesn't progress" or "Warning.". Any line without a `>` ends such a run, even a blank one or a note.
- `Note:` may be in any case, but can't follow a phrase heading on the same line. Notes are saved word for word, as one paragraph between the figures and the verdict.
- In a printed card, a control character or a direction mark in a note shows as �, though a tab stays. `v` wraps a note that's wider than the screen.

### Saving
- Only `N` makes a dance another one, whatever its title, and undo and redo go back to the dance that was there. A card is of the dance that was opened from it, or last saved to it.
- No save asks if there's no file, or the file already holds just what it would write. Otherwise `A` asks unless it's the open card, as you left it, with this dance under the same title.
- Each question names its file. After Escape, another dance that's on that card still counts as saved. The program stays open after `R`, even if the save was on the way out.
- After a failed save the dance counts as unsaved, even if the edits are undone, since the file may have been replaced.
- Only an `A` that saves changes which card is open. After one that doesn't, the open card counts as it did before, unless that's the same file.
- The name that `A` makes is the title in lower case. Letters of any alphabet, their accents and digits are kept, and apostrophes are dropped. Each run of other characters becomes a hyphen, or is dropped at either end.
- There, an accent is a visible mark that follows a letter, and stays as it was typed, joined to the letter or apart. Any other mark counts as punctuation, and so does a number such as ½ that isn't a digit.
- `A` makes `dances` if need be, in the folder where the program was started. It may be a link to another folder, but not to that one or its parent. A link inside it that leads out of it is denied, even when it's named on the command line.

### Leaving
- If leaving finds that the card has gone, differs by a byte or can't be read, or a save finds it changed, the dance counts as unsaved until it's saved. An untouched sample or empty dance that never had a file isn't unsaved.
- Only the key counts as Ctrl-C, so a SIGINT from elsewhere rescues the dance as any other signal does.
- A rescue leaves the open card alone. It prints the card too, after the file's name or the reason that it couldn't be written. A title that's still being typed isn't rescued.
- A rescue's name is taken if anything has it, even a folder or a broken link. A name that was only given on the command line, and has no file yet, is free.

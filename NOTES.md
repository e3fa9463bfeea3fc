# Notes

## Rules that must always hold
1. In any formation, I'm told that my dance progresses exactly when everyone ends one place along from their own starting spot, on the same side, with new neighbors. I never get a green tick for a dance that calls a third couple.
2. What I watch is what was judged: nobody jumps, and no two dancers end up on one spot. That holds for a slide, which never parts a couple either, at the ends too, in any round.
3. If a figure needs a busy hand or someone out of reach, I'm told the beat and the dancers.
4. If a figure is rushed, drags or runs across a phrase, or the dance doesn't fit the tune, I'm told.
5. No warning ever stops me from editing or saving.
6. A couple that reaches the end waits out one round and comes back in the other way. A waiting couple stands on the sides where they'll be needed, which nearly always means crossing over, unless a slide took them there.
7. A card that I saved, or that was rescued, opens as the same dance, in the same formation, with the same notes. My work isn't thrown away unless I say so: not by a closed terminal, and not by the file that rescues it.
8. No title can make `A` write outside `dances`.
9. `A` saves just what `S` would, whatever the warnings.
10. Once I'm told that a dance was saved, `S` writes to the file that I was told of.
11. I never lose a dance without saying so, either by saving another or by leaving.
12. A figure that's out of reach leaves everyone where a pause would, with the same neighbors.
13. When a round lines up, no couple is partway through crossing over.

## Other rules
- A dance is duple improper, Becket or counterclockwise Becket, and the ones always progress down the hall. A round changes neighbors only once. Waves are left out.
- Around a figure that's out of reach, the dance is judged and shown as with a pause of that length, at the ends of the set too.
- The walk-through stops after a round that doesn't progress, since there are no new hands fours to take.
- Turning on the spot is free, so the way that a dancer faces never causes a warning or spoils a progression.
- After a swing, two larks or two robins face across if they're on a side or on the diagonal. If they're straight across from each other, the one faces down and the two up.
- Only an allemande, a star, a swing or a California twirl leaves a hand busy. Only an allemande, a star, a chain or a twirl needs one at once. The same hand may stay with the same person.
- A figure with a busy hand is still danced. A pause, or sitting a figure out, frees the hand.
- Hands are also checked from the last figure into the first, once a dance fills the tune and progresses.
- Warnings name the dancers of couple 1's hands four in the first round: couples 1 and 2, and then 1 and 4 once they've moved on. Every other hands four has the same trouble. A warning about reach names the dancers that the figure called, so it can name couple 4 though couple 1 stays with couple 2.
- The next neighbors are in reach once both ones are further down the hall than both twos. Once a figure with them or a slide has been danced, "neighbors" means them for the rest of the round. So does "next", except while both ones are further down the hall than those twos too.
- A slide is out of reach if the neighbors have already changed in this round, if the partners aren't side by side in one line with the robin on the right, or if it would take the ones up the hall. Its warning names all four dancers, and the first of those reasons that applies.
- A waiting couple crosses over halfway through their wait, and takes an eighth of it. If a round would line up while they were crossing, they set off once it has.
- A couple that slides round the end counts as out from the first beat of that slide, and as back in from the first beat of the next round's.
- In a Becket dance with no slide, couple 5 waits as they would for a slide if the neighbors never change. If the neighbors change by passing, they wait as in duple improper, so they may line up before they've crossed over.
- In Becket someone can end "one place back", which the verdict lists before its other faults.
- The verdict is taken after the last figure, even if that isn't beat 64, and the next round starts right then. If it progresses with figures left undanced, it says so.
- A figure takes 1 to 64 beats, and goes round at most twice. A new swing after a balance is with the same person, for 12 beats.
- Playing goes at 120 beats a minute, and stops when everyone is home, after two rounds for each couple. Editing or selecting a figure goes back to the first round. Playing from the end of a round starts that round again, or the first one if everyone is home.
- Quitting with unsaved changes asks first, and names the file that `y` writes. Only the key counts as Ctrl-C, so a SIGINT from elsewhere rescues the dance as any other signal does.
- Leaving in any way first reads the card that was opened or saved. If it has gone, differs by a byte or can't be read, the dance counts as unsaved until it's saved. An untouched sample or empty dance that never had a file isn't unsaved.
- A rescue's name is taken if anything has it, even a folder or a broken link. A name that was only given on the command line, and has no file yet, is free. A title that's still being typed isn't rescued.
- A card's second line names its formation, in any case. Any other is refused, with a message that names all three.
- A file with a line that isn't part of a card is refused, by that line's number, and left as it is.
- Any line without a `>`, even a blank one or a note, ends a run of `>` lines. A note can't follow a phrase heading on the same line.
- A note is saved with every character that it has. In a printed card, a control character or a direction mark in it shows as �, though a tab stays. `v` wraps a note that's wider than the screen.
- After a failed save the dance counts as unsaved, even if the edits are undone, since the file may have been replaced.
- If something else has changed the file since it was opened or saved, a save asks before replacing it, and the dance counts as unsaved until it's saved. A file that was deleted is just written again.
- `N` begins another dance, whatever its title. Undo and redo go back to the dance that was there, and other edits leave it the same dance. A card is of the dance that was opened from it, or last saved to it.
- Pressing `N` counts as saying that an unsaved dance may go. Undo brings it back, but leaving doesn't ask about it or rescue it.
- A save that would replace one dance's card with another's asks first, and names the file. After Escape, the dance on that card still counts as saved. The program stays open after `R` too, even if the save was on the way out.
- No save asks if there's no file, or the file already holds just what it would write.
- If `A` fails, or isn't allowed to replace a file, the open card counts as it did before, unless that's the same file.
- In a name that `A` makes, an accent is a visible mark that follows a letter, and stays as it was typed, joined to the letter or apart. Any other mark counts as punctuation, and so does a number such as ½ that isn't a digit.
- `dances` may be a link to another folder. A link inside it that leads out of it is denied, even when it's named on the command line.

# Reviews

## 2027-01-08, at 4f39d6e

One bug, in how the page looks. None was found in the scripts, the exam, the marks or the leftover words.

### Bug: with a dark high-contrast theme, the inked signs all but vanish

- **Input.** Open `/?colony=wood-7` in Chromium with forced colors and a dark scheme, which is what a dark contrast theme in Windows asks for. I emulated it, with `forced-colors: active` and `prefers-color-scheme: dark`. Look at the notebook, at a vowel's tab in the theory, at "Strokes as buttons" in the last question, and at the result.
- **Right answer.** The signs are as legible as the text beside them. SPEC.md has the player compare the shapes, and while a question waits the notebook is where the earlier ones are.
- **What it did.** The paper turns black and the text white, but the signs stay dark brown: rgb(43, 32, 24) on black, a contrast of 1.3 to 1. That goes for the notebook, the theory's pictures of turns and marks, the wrong answers and the final chart. The twenty buttons for a shape's strokes look alike until they're pressed, since only their guide lines show clearly. The sand and the tracing paper are fine, and so is ordinary dark mode.

### For the owner to decide

Each of these can cost a player a mark or some work.

1. **A tab with the previous page disagrees about a mark.** Open wood-7 in a tab with the page of 50e5064, and in one with today's. In today's, sit the exam, answer "tosu" and dictate "pumoka". In the old one, press "Next word", which shows pumoka, and answer "pumoka". It says "Right", while today's says "Not quite. These signs say “mutapi”". README.md said only that an old tab ignores leftover words.
2. **A rare older save loses a mark,** though the ticket says that older saves open as they were. The same moves, stored by hand, open as ✓ ✓ at 50e5064 and as ✓ ✗ today. README.md says how an earlier version could have saved them.
3. **A browser that's killed loses its latest moves.** I dictated "pa", then "pi" 12 seconds later, and killed Chromium 2 seconds after that. Both words were gone. Stet's guide says that up to a minute can be lost, which README.md didn't mention.
4. **Two tabs that save at the same instant lose a move,** even at different colonies. That happened in 10 tries of 10, by script. A person is unlikely to be so quick.
5. **The 101st colony erases the oldest visit,** with no notice. Its exam was half done, and began afresh.

### What else was tried

- The built page in Chromium, by mouse, keyboard and touch, from 360 to 1920 wide: whole visits, double clicks, a held Enter, Back and Forward, a frozen tab, a draft in Back's cache, full storage, a damaged save, 25 odd addresses, and odd or huge typed words.
- 300 random changes to a theory's vowels, with reloads, against a plain model.
- The proved rules, in 600 random visits that kept dictating the exam's own words. Each stroke was traced in both directions and tapped. slow/every_colony.stet passes.
- Three planted mistakes, which `stet prove` passed: saved moves replayed backward, a theory's shape flipped before its vowel's effect, and typed words refused at five letters. The tests weren't run on them.
- Not tried: a screen reader, another browser, or a real phone.
